1. B, party of 4: granted
  choice 1, from South Gate
    2027-07-10  8 km to Alder Flat
    2027-07-11  8 km to Birch Creek
    next day    16 km to South Gate
2. A, party of 2: unsuccessful
  choice 1, defeated by 2027-07-10: Alder Flat has too little room
C: set aside, as bo⠀ entered on B
D: set aside, as flo𝅙lee entered on B
E: set aside, as a￹nn entered on A
1 granted, 1 unsuccessful, 3 set aside
update 1, 2027-06-01: F applied
F: set aside, as flo⠀lee entered on B
now 1 with permits, 1 waiting
