tail,type,station,as_of
G-NSAA,E190,LGW,2027-01-11 00:00
G-NSAB,E190,LGW,2027-01-11 00:00
G-NSAC,E190,LGW,2027-01-11 00:00
