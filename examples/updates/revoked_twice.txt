1. B, party of 2: granted
  choice 1, from South Gate
    2027-07-11  8 km to Alder Flat
    2027-07-12  8 km to Birch Creek
    2027-07-13  8 km to Alder Flat
    next day    8 km to South Gate
2. A, party of 2: granted
  choice 1, from South Gate
    2027-07-09  8 km to Alder Flat
    2027-07-10  8 km to Birch Creek
    2027-07-11  8 km to Alder Flat
    next day    8 km to South Gate
2 granted, 0 unsuccessful, 0 set aside
update 1, 2027-07-09: Alder Flat closed from 2027-07-11 to 2027-07-11
B: revoked
A: on the trail
B, party of 2: granted
  choice 1, 1 day later, from South Gate
    2027-07-12  8 km to Alder Flat
    2027-07-13  8 km to Birch Creek
    2027-07-14  8 km to Alder Flat
    next day    8 km to South Gate
update 2, 2027-07-10: Birch Creek closed from 2027-07-10 to 2027-07-13
B: revoked
A: on the trail
B, party of 2: granted
  choice 1, 2 days later, from South Gate
    2027-07-13  8 km to Alder Flat
    2027-07-14  8 km to Birch Creek
    2027-07-15  8 km to Alder Flat
    next day    8 km to South Gate
update 3, 2027-07-10: B cancelled
now 1 with permits, 0 waiting
