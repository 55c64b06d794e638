1. A, party of 2: granted
  choice 1, defeated by 2027-09-16: Birch Creek is out of season
  choice 2, defeated by 2027-07-11: Birch Creek has room, but no permitted route leads through it
  choice 3, 1 day earlier, from South Gate
    2027-07-09  8 km to Alder Flat
    next day    8 km to South Gate
1 granted, 0 unsuccessful, 0 set aside
