1. B, party of 4: granted
  choice 1, from South Gate
    2027-07-10  8 km to Alder Flat
    2027-07-11  0 km to Alder Flat
    next day    8 km to South Gate
2. C, party of 2: unsuccessful
  choice 1, defeated by 2027-07-10: Alder Flat has too little room
3. A, party of 2: unsuccessful
  choice 1, defeated by 2027-07-10: Alder Flat has too little room
1 granted, 2 unsuccessful, 0 set aside
update 1, 2027-07-10: B cancelled
A, party of 2: granted
  choice 1, 1 day later, from South Gate
    2027-07-11  8 km to Alder Flat
    next day    8 km to South Gate
update 2, 2027-07-10: L-1 applied
L-1, party of 2: granted
  choice 1, defeated by 2027-07-09: Birch Creek can no longer be booked
  choice 2, 1 day later, from South Gate
    2027-07-11  8 km to Alder Flat
    next day    8 km to South Gate
now 2 with permits, 1 waiting
