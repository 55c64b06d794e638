1. A-3, party of 3: unsuccessful
  choice 1, defeated by 2027-07-12: Birch Creek has too little room
2. A-1, party of 4: granted
  choice 1, from South Gate
    2027-07-10  11 km to Alder Flat
    2027-07-11  8.5 km to Birch Creek, in place of Cedar Pass
    2027-07-12  18.7 km to Dipper Lake
    next day    13.8 km to North Gate
3. A-2, party of 2: granted
  choice 1, defeated by 2027-07-08: Dipper Lake is closed
  choice 2, 1 day later, from South Gate
    2027-07-11  11 km to Alder Flat
    2027-07-12  15 km to Cedar Pass
    2027-07-13  12.2 km to Dipper Lake
    next day    13.8 km to North Gate
A-4: set aside, as bo entered on A-1
2 granted, 1 unsuccessful, 1 set aside
