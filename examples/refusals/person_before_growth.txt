permit-draw: update 1: application "B" can't list "CY", who is on application "C"
