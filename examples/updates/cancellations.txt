1. B, party of 2: granted
  choice 1, from South Gate
    2027-07-10  8 km to Alder Flat
    next day    8 km to South Gate
2. C, party of 2: granted
  choice 1, from South Gate
    2027-07-10  8 km to Alder Flat
    next day    8 km to South Gate
3. A, party of 4: unsuccessful
  choice 1, defeated by 2027-07-10: Alder Flat has too little room
4. D, party of 2: unsuccessful
  choice 1, defeated by 2027-07-10: Alder Flat has too little room
5. E, party of 2: unsuccessful
  choice 1, defeated by 2027-07-10: Alder Flat has too little room
2 granted, 3 unsuccessful, 0 set aside
update 1, 2027-06-01: B cancelled
D, party of 2: granted
  choice 1, from South Gate
    2027-07-10  8 km to Alder Flat
    next day    8 km to South Gate
update 2, 2027-06-02: C cancelled
E, party of 2: granted
  choice 1, from South Gate
    2027-07-10  8 km to Alder Flat
    next day    8 km to South Gate
update 3, 2027-06-02: D cancelled
update 4, 2027-06-05: E cancelled
A, party of 4: granted
  choice 1, from South Gate
    2027-07-10  8 km to Alder Flat
    next day    8 km to South Gate
now 1 with permits, 0 waiting
