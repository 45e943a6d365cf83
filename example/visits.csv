tail,station,inspection,starts,ends
G-NSAA,LGW,A-check,2027-01-13 20:00,2027-01-14 05:00
G-NSAC,EDI,Weekly,2027-01-13 20:30,2027-01-14 00:30
