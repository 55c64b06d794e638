1. B, party of 1: granted
  choice 1, from South Gate
    2027-07-10  8 km to Alder Flat
    2027-07-11  8 km to Birch Creek
    next day    16 km to North Gate
2. C, party of 1: granted
  choice 1, from South Gate
    2027-07-09  16 km to Birch Creek
    2027-07-10  8 km to Alder Flat
    next day    8 km to South Gate
3. A, party of 1: granted
  choice 1, from South Gate
    2027-07-11  16 km to Birch Creek
    next day    16 km to South Gate
4. D, party of 1: granted
  choice 1, from South Gate
    2027-07-10  16 km to Birch Creek
    next day    16 km to South Gate
4 granted, 0 unsuccessful, 0 set aside
update 1, 2027-07-10: Birch Creek closed from 2027-07-09 to 2027-07-11
A: revoked
B: on the trail
D: on the trail
A, party of 1: granted
  choice 1, 1 day later, from South Gate
    2027-07-12  16 km to Birch Creek
    next day    16 km to South Gate
now 4 with permits, 0 waiting
