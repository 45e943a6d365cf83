type,inspection,hours,landings,days,ground_time,includes
E190,Weekly,,,8,3:00,
E190,Gear,,250,,2:00,
E190,A-check,750,600,120,8:00,Weekly;Gear
