1. B, party of 2: granted
  choice 1, from South Gate
    2027-07-10  8 km to Alder Flat
    2027-07-11  8 km to Birch Creek
    next day    16 km to South Gate
1 granted, 0 unsuccessful, 0 set aside
update 1, 2027-06-01: B changed to a party of 4
update 2, 2027-06-02: L applied
L, party of 1: unsuccessful
  choice 1, defeated by 2027-07-10: Alder Flat has too little room
update 3, 2027-06-03: B cancelled
L, party of 1: granted
  choice 1, from South Gate
    2027-07-10  8 km to Alder Flat
    2027-07-11  8 km to Birch Creek
    next day    16 km to South Gate
now 1 with permits, 0 waiting
