1. B, party of 3: granted
  choice 1, from South Gate
    2027-07-10  8 km to Alder Flat
    next day    8 km to South Gate
2. C, party of 4: unsuccessful
  choice 1, defeated by 2027-07-10: Alder Flat has too little room
3. A, party of 3: unsuccessful
  choice 1, defeated by 2027-07-10: Alder Flat has too little room
4. D, party of 2: unsuccessful
  choice 1, defeated by 2027-07-10: Alder Flat has too little room
1 granted, 3 unsuccessful, 0 set aside
update 1, 2027-06-01: C changed to a party of 3
update 2, 2027-06-02: B cancelled
C, party of 3: granted
  choice 1, from South Gate
    2027-07-10  8 km to Alder Flat
    next day    8 km to South Gate
update 3, 2027-06-03: D changed to a party of 1
D, party of 1: granted
  choice 1, from South Gate
    2027-07-10  8 km to Alder Flat
    next day    8 km to South Gate
now 2 with permits, 1 waiting
