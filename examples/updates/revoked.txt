1. B, party of 2: granted
  choice 1, from South Gate
    2027-07-10  8 km to Alder Flat
    2027-07-11  8 km to Birch Creek
    next day    16 km to North Gate
2. C, party of 2: granted
  choice 1, from South Gate
    2027-07-10  8 km to Alder Flat
    2027-07-11  8 km to Birch Creek
    next day    16 km to North Gate
3. A, party of 2: unsuccessful
  choice 1, defeated by 2027-07-10: Alder Flat has too little room
4. D, party of 2: unsuccessful
  choice 1, defeated by 2027-07-10: Alder Flat has too little room
2 granted, 2 unsuccessful, 0 set aside
update 1, 2027-07-01: Birch Creek closed from 2027-07-11 to 2027-07-12
B: revoked
C: revoked
B, party of 2: granted
  choice 1, from South Gate
    2027-07-10  8 km to Alder Flat
    2027-07-11  16 km to Cedar Pass, in place of Birch Creek
    next day    8 km to North Gate
C, party of 2: unsuccessful
  choice 1, defeated by 2027-07-11: Birch Creek is closed
A, party of 2: granted
  choice 1, from South Gate
    2027-07-10  8 km to Alder Flat
    next day    8 km to South Gate
update 2, 2027-07-02: B cancelled
D, party of 2: granted
  choice 1, from South Gate
    2027-07-10  8 km to Alder Flat
    next day    8 km to South Gate
now 2 with permits, 1 waiting
