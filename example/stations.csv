station,type,inspection,days,opens,closes
LGW,E190,Weekly,daily,00:00,24:00
LGW,E190,Gear,daily,00:00,24:00
LGW,E190,A-check,daily,19:00,06:00
EDI,E190,Weekly,Mon-Fri,06:00,22:00
