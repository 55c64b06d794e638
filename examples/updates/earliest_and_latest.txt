1. B, party of 4: granted
  choice 1, from South Gate
    2027-07-10  8 km to Alder Flat
    2027-07-11  8 km to Birch Creek
    next day    16 km to South Gate
2. C, party of 3: unsuccessful
  choice 1, defeated by 2027-07-10: Alder Flat has too little room
3. A, party of 2: unsuccessful
  choice 1, defeated by 2027-07-10: Alder Flat has too little room
1 granted, 2 unsuccessful, 0 set aside
update 1, 2026-10-04: C cancelled
update 2, 2027-07-11: Birch Creek closed from 2027-07-09 to 2027-07-11
B: on the trail
now 1 with permits, 1 waiting
