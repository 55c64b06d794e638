permit-draw: update 1: application "B" can't grow, as "Birch Creek" has too little room on 2027-07-11
