# duecheck

Flies each aircraft's planned week on paper, and finds where an inspection would fall due at an airport or an hour where it can't be done. For each aircraft it reports the first flight that breaks a limit, and the last earlier chance to do the work.

## Running it

    stet release -o out/duecheck
    out/duecheck example

`--swap TAIL,TAIL,TIME` tries out a swap first: the two aircraft exchange every flight that departs at or after that time. Counters and booked visits stay with each aircraft. It can be repeated, and changes no file.

    out/duecheck example --swap G-NSAA,G-NSAB,2027-01-12T06:00

That swap on Tuesday leaves G-NSAA in Inverness on Friday:

    G-NSAA BREAKS A LIMIT on NS202 INV-LGW, Fri 2027-01-15 07:00 to Fri 2027-01-15 08:40
      A-check: 751:20 flying hours, against a limit of 750:00
        It can't be done just before this flight: INV isn't qualified for it
        Last chance: A-check at LGW before NS201, Mon 2027-01-11 22:00 to Tue 2027-01-12 06:00
      The A-check visit on Wed 2027-01-13 20:00 resets nothing: the aircraft isn't at LGW then

An aircraft that has flown its last flight is watched up to the fleet's last landing, or up to a later time such as `--until 2027-01-17T23:59`. It's reported as grounded if an inspection with no visit falls due while its station is unqualified or closed.

The exit code is 0 if all is clear, 1 if a flight breaks a limit or an aircraft is grounded, 2 if the plan or an option is refused, and 3 if the report couldn't be written.

## The plan

A plan is a folder of six CSV files, like [example/](example). **Every time is UTC,** as in `2027-01-11 06:30`. Lengths of time are hours, as in `750` or `743:20`. Every column has to be there, in any order, and other columns are ignored.

| File | Columns | What it says |
|-|-|-|
| inspections.csv | type, inspection, hours, landings, days, ground_time, includes | Each aircraft type's limits. Leave a limit blank if there's none. `includes` lists smaller inspections, as in `Weekly;Gear`, and takes in whatever they include. |
| stations.csv | station, type, inspection, days, opens, closes | What a station is qualified for, and when. `days` is `daily`, or like `Mon-Wed;Sat`. A shift may run past midnight, and a second shift is a second row. A station that isn't listed can do nothing. |
| aircraft.csv | tail, type, station, as_of | Where each aircraft stands when its plan starts. |
| counters.csv | tail, inspection, hours, landings, last_done | What it had flown by `as_of` since each inspection. A cell may be blank if there's no such limit. |
| flights.csv | flight, tail, from, to, departs, arrives | Each flight adds one landing, and the minutes between its two times. |
| visits.csv | tail, station, inspection, starts, ends | The maintenance that's booked. |

## What's proved

These hold for every plan, once it has been read.

- The flight that's blamed does break a limit, and no earlier flight of that aircraft breaks one. If none is blamed, none breaks one. Minutes and landings are counted exactly.
- A visit counts if, and only if, the aircraft is at that station, the station is qualified, and it's open for the whole ground time within the booking and one stop.
- A visit that counts resets its own inspection and those that it includes, and no others.
- A last chance fits its stop and the station's hours, and keeps that inspection within its limits until the flight has landed. No such visit could start later, and if none is offered, there's none.
- A swap gives each flight to the right aircraft, loses none, and leaves the counters and visits alone.

## What's only tested

- Reading the files, which includes joining up a station's shifts, following `includes` through several levels, and refusing a plan that can't be flown.
- The report: its words, times and exit code, which inspections it lists under a flight, and the reasons that it gives.
- Finding what falls due after the last flight, and whether that grounds the aircraft.
- Working out each stop's station and times from the flights, which the proof of the last chance takes as given.

The findings are compared with a separate hour-by-hour model on 5,000 random plans. A week for 2,000 aircraft, with 112,000 flights, takes about half a second.
