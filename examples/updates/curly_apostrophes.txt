1. B, party of 4: granted
  choice 1, from South Gate
    2027-07-10  8 km to Alder Flat
    2027-07-11  8 km to Birch Creek
    next day    16 km to South Gate
2. A, party of 2: unsuccessful
  choice 1, defeated by 2027-07-10: Alder Flat has too little room
C: set aside, as O’Neil entered on B
1 granted, 1 unsuccessful, 1 set aside
update 1, 2027-06-01: D applied
D: set aside, as o‘neil entered on B
update 2, 2027-06-01: E applied
E, party of 2: granted
  choice 1, from South Gate
    2027-07-24  8 km to Alder Flat
    2027-07-25  8 km to Birch Creek
    next day    16 km to South Gate
now 2 with permits, 1 waiting
