1. B, party of 2: granted
  choice 1, from South Gate
    2027-07-10  8 km to Alder Flat
    next day    8 km to South Gate
1 granted, 0 unsuccessful, 0 set aside
update 1, 2027-06-01: B changed to a party of 1
update 2, 2027-06-02: L applied
L, party of 3: granted
  choice 1, from South Gate
    2027-07-10  8 km to Alder Flat
    next day    8 km to South Gate
now 2 with permits, 0 waiting
