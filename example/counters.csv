tail,inspection,hours,landings,last_done
G-NSAA,Weekly,,,2027-01-09 02:00
G-NSAA,Gear,,120,
G-NSAA,A-check,743:00,571,2026-10-02 05:00
G-NSAB,Weekly,,,2027-01-10 03:00
G-NSAB,Gear,,96,
G-NSAB,A-check,118:25,96,2026-12-20 04:00
G-NSAC,Weekly,,,2027-01-06 05:00
G-NSAC,Gear,,31,
G-NSAC,A-check,352:10,270,2026-11-18 04:30
