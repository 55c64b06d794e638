1. B, party of 4: granted
  choice 1, from South Gate
    2027-07-10  8 km to Alder Flat
    next day    8 km to South Gate
2. A, party of 2: unsuccessful
  choice 1, defeated by 2027-07-10: Alder Flat has too little room
C: set aside, as ann entered on A
1 granted, 1 unsuccessful, 1 set aside
update 1, 2027-06-01: L-1 applied
L-1: set aside, as ANN entered on A
update 2, 2027-06-02: L-2 applied
L-2, party of 2: unsuccessful
  choice 1, defeated by 2027-07-10: Alder Flat has too little room
update 3, 2027-06-03: A cancelled
update 4, 2027-06-03: L-3 applied
L-3, party of 4: unsuccessful
  choice 1, defeated by 2027-07-10: Alder Flat has too little room
update 5, 2027-06-04: B cancelled
L-2, party of 2: granted
  choice 1, from South Gate
    2027-07-10  8 km to Alder Flat
    next day    8 km to South Gate
update 6, 2027-06-05: L-4 applied
L-4, party of 1: granted
  choice 1, from South Gate
    2027-07-20  8 km to Alder Flat
    next day    8 km to South Gate
now 2 with permits, 1 waiting
