flight,tail,from,to,departs,arrives
NS101,G-NSAA,LGW,JER,2027-01-11 08:00,2027-01-11 09:00
NS102,G-NSAA,JER,LGW,2027-01-11 17:00,2027-01-11 18:00
NS101,G-NSAA,LGW,JER,2027-01-12 08:00,2027-01-12 09:00
NS102,G-NSAA,JER,LGW,2027-01-12 17:00,2027-01-12 18:00
NS101,G-NSAA,LGW,JER,2027-01-13 08:00,2027-01-13 09:00
NS102,G-NSAA,JER,LGW,2027-01-13 17:00,2027-01-13 18:00
NS101,G-NSAA,LGW,JER,2027-01-14 08:00,2027-01-14 09:00
NS102,G-NSAA,JER,LGW,2027-01-14 17:00,2027-01-14 18:00
NS101,G-NSAA,LGW,JER,2027-01-15 08:00,2027-01-15 09:00
NS102,G-NSAA,JER,LGW,2027-01-15 17:00,2027-01-15 18:00
NS201,G-NSAB,LGW,INV,2027-01-12 09:00,2027-01-12 10:40
NS211,G-NSAB,INV,SYY,2027-01-13 08:30,2027-01-13 09:15
NS212,G-NSAB,SYY,INV,2027-01-13 16:00,2027-01-13 16:45
NS211,G-NSAB,INV,SYY,2027-01-14 08:30,2027-01-14 09:15
NS212,G-NSAB,SYY,INV,2027-01-14 16:00,2027-01-14 16:45
NS202,G-NSAB,INV,LGW,2027-01-15 07:00,2027-01-15 08:40
NS301,G-NSAC,LGW,EDI,2027-01-11 18:45,2027-01-11 20:05
NS302,G-NSAC,EDI,LGW,2027-01-12 06:30,2027-01-12 07:50
NS301,G-NSAC,LGW,EDI,2027-01-13 18:45,2027-01-13 20:05
NS302,G-NSAC,EDI,LGW,2027-01-14 06:30,2027-01-14 07:50
