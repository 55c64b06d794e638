1. B, party of 3: granted
  choice 1, from South Gate
    2027-07-10  8 km to Alder Flat
    next day    8 km to South Gate
2. C, party of 2: granted
  choice 1, 1 day later, from South Gate
    2027-07-11  8 km to Alder Flat
    next day    8 km to South Gate
2 granted, 0 unsuccessful, 0 set aside
update 1, 2027-06-01: C changed to a party of 1
update 2, 2027-06-02: Alder Flat closed from 2027-07-11 to 2027-07-11
C: revoked
C, party of 1: granted
  choice 1, from South Gate
    2027-07-10  8 km to Alder Flat
    next day    8 km to South Gate
now 2 with permits, 0 waiting
