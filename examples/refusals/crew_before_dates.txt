permit-draw: crew "Saws": "Cedar Pass" has too little room on 2027-07-06
