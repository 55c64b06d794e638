permit-draw: update 2: application "B" can't grow, as 2027-07-10 can no longer be booked
