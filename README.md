# duecheck

duecheck is a command for an airline's controllers. It flies each aircraft's planned week on paper, and finds where an inspection would fall due at an airport or an hour where it can't be done. For each aircraft, it reports the first flight that breaks a limit, and the last earlier chance to do the work. It can also try out a swap of two aircraft, check hangar space, and propose the week's visits. It never changes your files.

## Checking a plan

A plan is a folder of six CSV files, and **every time in it is UTC.** The one in [example/](example) has a week for three aircraft.

Its inspections.csv gives each inspection's limits in flying hours, landings and days, and how long the work takes:

    type,inspection,hours,landings,days,ground_time,includes
    E190,Weekly,,,8,3:00,
    E190,Gear,,250,,2:00,
    E190,A-check,750,600,120,8:00,Weekly;Gear

Its stations.csv says where and when that work can be done:

    station,type,inspection,days,opens,closes
    LGW,E190,Weekly,daily,00:00,24:00
    LGW,E190,Gear,daily,00:00,24:00
    LGW,E190,A-check,daily,19:00,06:00
    EDI,E190,Weekly,Mon-Fri,06:00,22:00

Its visits.csv lists the maintenance that's booked:

    tail,station,inspection,starts,ends
    G-NSAA,LGW,A-check,2027-01-13 20:00,2027-01-14 05:00
    G-NSAC,EDI,Weekly,2027-01-13 20:30,2027-01-14 00:30

Its flights.csv lists the flights. This is only the part for the aircraft G-NSAC:

    flight,tail,from,to,departs,arrives
    NS301,G-NSAC,LGW,EDI,2027-01-11 18:45,2027-01-11 20:05
    NS302,G-NSAC,EDI,LGW,2027-01-12 06:30,2027-01-12 07:50
    NS301,G-NSAC,LGW,EDI,2027-01-13 18:45,2027-01-13 20:05
    NS302,G-NSAC,EDI,LGW,2027-01-14 06:30,2027-01-14 07:50

The other two files say where each aircraft starts, and what it has flown since each inspection. G-NSAC starts at LGW, and had its last Weekly on 6 January at 05:00.

To build the program and check that plan, run these in the project's folder:

    stet release -o out/duecheck
    out/duecheck example

This is the whole output of the second command:

    G-NSAC BREAKS A LIMIT on NS302 EDI-LGW, Thu 2027-01-14 06:30 to Thu 2027-01-14 07:50
      Weekly: its limit of 8 days runs out on Thu 2027-01-14 05:00
        It can't be done just before this flight: EDI is open for only 2:25 of that time
        Last chance: Weekly at LGW before NS301, Wed 2027-01-13 15:45 to Wed 2027-01-13 18:45
      The Weekly visit on Wed 2027-01-13 20:30 resets nothing: EDI is open for only 1:30 of that time

    G-NSAA is clear

    G-NSAB is clear

    Trouble for 1 of 3 aircraft, up to Fri 2027-01-15 18:00

G-NSAC's Weekly runs out on Thursday, before NS302 leaves Edinburgh. A visit is booked for the night before, but EDI closes at 22:00 with the work half done, so it resets nothing. The last chance is at Gatwick on Wednesday afternoon. If you move the visit there, all three aircraft are clear.

Each aircraft has a paragraph, which says that it `is clear`, that it `BREAKS A LIMIT` on a flight, or that it `IS GROUNDED` after its last one. The soonest trouble comes first, and then the clear aircraft in the order of aircraft.csv.

The exit code is 0 if all is clear, 1 if a flight breaks a limit, an aircraft is grounded or a hangar is overbooked, 2 if the plan or an option is refused, and 3 if the report couldn't be written.

## Trying out a swap

With `--swap TAIL,TAIL,TIME`, two aircraft first exchange every flight that departs at or after that time. Counters and booked visits stay with each aircraft.

    out/duecheck example --swap G-NSAA,G-NSAB,2027-01-12T06:00

That swap on Tuesday leaves G-NSAA in Inverness on Friday. This is only its part of the output:

    G-NSAA BREAKS A LIMIT on NS202 INV-LGW, Fri 2027-01-15 07:00 to Fri 2027-01-15 08:40
      A-check: 751:20 flying hours, against a limit of 750:00
        It can't be done just before this flight: INV isn't qualified for it
        Last chance: A-check at LGW before NS201, Mon 2027-01-11 22:00 to Tue 2027-01-12 06:00
      The A-check visit on Wed 2027-01-13 20:00 resets nothing: the aircraft isn't at LGW then

## Proposing visits

With `--propose`, the program books last chances for you, on paper. It prints them as rows for visits.csv, and then reports on the plan as if they were booked.

    out/duecheck example --propose

This is the whole output:

    Proposed, and not yet booked:
    tail,station,inspection,starts,ends
    G-NSAC,LGW,Weekly,2027-01-13 15:45,2027-01-13 18:45

    G-NSAA is clear

    G-NSAB is clear

    G-NSAC is clear
      The Weekly visit on Wed 2027-01-13 20:30 resets nothing: EDI is open for only 1:30 of that time

    Trouble for 0 of 3 aircraft, up to Fri 2027-01-15 18:00

To leave time to tow each aircraft to the stand and board it, add `--margin MINUTES`. With `--margin 30`, that Weekly is proposed for 15:15 to 18:15, which is half an hour before NS301 departs.

## Writing your own plan

A plan has these six files, and may have hangars.csv too. Times are written as in `2027-01-11 06:30`. Lengths of time are hours, as in `750` or `743:20`. Every column has to be there, in any order, and other columns are ignored.

| File | Columns | What it says |
|-|-|-|
| inspections.csv | type, inspection, hours, landings, days, ground_time, includes | It gives each aircraft type's limits. Leave a limit blank if there's none. `includes` lists smaller inspections, as in `Weekly;Gear`, and takes in whatever they include. |
| stations.csv | station, type, inspection, days, opens, closes | It says what a station is qualified for, and when. `days` is `daily`, or like `Mon-Wed;Sat`. A shift may run past midnight, and a second shift is a second row. A shift that opens and closes at the same time is refused: a whole day is `00:00` to `24:00`. A station that isn't listed can do nothing. |
| aircraft.csv | tail, type, station, as_of | It says where each aircraft stands when its plan starts. |
| counters.csv | tail, inspection, hours, landings, last_done | It says what each aircraft had flown by `as_of` since each inspection. A cell may be blank if there's no such limit. |
| flights.csv | flight, tail, from, to, departs, arrives | Each flight adds one landing, and the minutes between its two times. |
| visits.csv | tail, station, inspection, starts, ends | It lists the maintenance that's booked. |
| hangars.csv | station, bays, inspections | It says how many bays a station has, from 1 up, and which inspections need one, as in `Weekly;Gear`. Each station has one row, and has to be in stations.csv. |

**Each row is one line.** A cell that holds a line break is refused, even if it's quoted or its column is ignored, since two ditto marks (`"`) would otherwise hide the rows between them. The message names the file and the line on which that row starts, as in `flights.csv:19`. Quoted commas and doubled quotes are read as usual.

## Fine points

### After the last flight

An aircraft that has flown its last flight is watched up to the fleet's last landing, or up to a later time such as `--until 2027-01-17T23:59`. That time is called the end of the watch. The aircraft is reported as grounded if an inspection falls due when its station can't do it, and no visit has finished the work by the end of the watch. The report says when a later visit would finish it.

A station "can do it then" only if it's open for that work, without a break, from that minute for the whole ground time. Closing just as the work ends is enough. Otherwise it isn't qualified, is closed, or "closes too soon". Shifts that touch or overlap count as one, also across midnight and from Sunday into Monday, and may run on past the end of the watch. A larger inspection that includes it serves too, by its own hours and its own ground time.

### Booked visits

Booked visits and last chances may pause while a station is closed. So an inspection that's longer than any of a station's shifts can never be done there "then", and has to be booked.

A visit that resets nothing is always mentioned, with the reason. If a visit counts, but the aircraft's next departure after the work is finished is before the visit `ends`, that's always said too, among the `resets nothing` lines. It isn't trouble, and changes no counter or bay. A visit that ends just as the flight departs gets no line. This is one such line, and only part of a report:

      The A-check visit on Thu 2027-01-14 19:00 counts, but NS201 departs 45:00 before it ends

### Swaps

`--swap` can be repeated, and the swaps are made in the order given. The plan has to be flyable before the first and after each one. A swap is refused if neither aircraft has a flight to exchange, in the plan as any earlier swaps left it. If only one has, the other takes over as a spare.

### Hangars

If the plan has a hangars.csv, a visit at a station that's listed there needs a bay if its inspection is listed, or includes one that is. All types share the bays, and other stations have no limit.

A visit holds its bay from `starts`, or its aircraft's `as_of` if that's later, until `ends`, even while it's paused and even if it resets nothing. An aircraft holds at most one of a station's bays at a time, and visits that are back to back don't clash. Each unbroken stretch with more aircraft than bays, even after the watch, adds a line at the end of the report, with the soonest first. It names every aircraft that holds a bay during the stretch. This is one such line, and only part of a report:

    LGW IS OVERBOOKED, Tue 2027-01-12 04:00 to Tue 2027-01-12 05:00: G-NSAA, G-NSAB

A last chance that needs a bay is the latest for which other aircraft leave one free throughout. If only bays rule out every chance, it's `none with a bay free`. Nothing else in an aircraft's paragraph depends on bays, not even "can do it then".

### How visits are proposed

Visits are proposed after any swaps, and up to the end of the watch. A booked visit is never moved or dropped.

The output starts with rows for visits.csv, or with `No visits are proposed`. The report and the exit code are those of the plan with the rows booked. The rows always have the columns tail, station, inspection, starts and ends, in that order, so rearrange them if your visits.csv differs. Each starts when its work starts and ends when that's finished, and may pause in between.

Aircraft take turns, in the order of the report without `--propose`. In its turn:

1. An aircraft takes the first last chance that its paragraph offers, passing over any "none", and is checked again, until it's offered no more. So work that merely "needs a visit" gets no proposal.
2. It gives up its earliest proposal without which it would be clear, or its trouble would start no sooner, until there's no such proposal. Trouble starts when the bad flight departs, or when the aircraft is grounded.

What it keeps holds bays against later turns. **Another order might clear more aircraft,** so `none with a bay free` doesn't mean that the week can't be done. Booking that aircraft's visit yourself puts it ahead of every proposal.

### Leaving a margin

The MINUTES of `--margin` is a whole number from 0, which is the default, to 4,294,967,295.

A last chance that already leaves the margin, or that no flight follows, is taken as it is. If it ends less than the margin before the aircraft's next departure, after any swaps, in its place comes the first of these that leaves the margin, has any bay that it needs, and isn't too early to help:

1. The same inspection, as late as it can be in the same stop.
2. The latest other chance, which may be another inspection that does the work, or in an earlier stop.

If there's neither, it's passed over like a "none". So **an aircraft that's clear without a margin may have trouble with one.** Its paragraph then shows the last chance, which you can book yourself.

With a margin of 30, a Weekly from 06:00 to 09:00, for a 09:00 flight, becomes 05:30 to 08:30 if the station is open then. The aircraft is checked again with that visit, so its next one may fall due sooner.

The margin is only for proposals. A booked visit may end as the flight departs, and `Last chance` lines take no account of it. Without `--propose` it changes nothing.

## Limits

- "Clear" doesn't promise enough hours to fly back to a hangar after the last flight.
- Counters are taken as given, even past a limit or at odds with `includes`.
- A misnamed hangars.csv, or a file that's cut off between rows, isn't noticed.
- Without `--propose`, two aircraft may be offered the same bay, and booking both would overbook the hangar.
- A swap whose time is typed too early, as with the wrong year, exchanges all of both aircraft's flights, if that can be flown.
- With `--propose` and a far `--until`, a parked aircraft may get only the last visit before the watch ends, and be called clear though it's out of date for weeks.
- An aircraft that's grounded before any chance to do the work gets no proposal, though a later visit might clear it.
- If `--until` or `--margin` is given twice, only the last is read.
- Proposing far beyond a week may be slow.

A week for 2,000 aircraft, with 112,000 flights, takes under half a second. Proposing its visits takes about as long with four inspections, and a few seconds with twenty that all fall due, or with a programme of 101 that's listed item by item. For 30 aircraft with 401 it takes under a second, and up to a few when checks are nested and bays are short. It's slower if every one of hundreds of inspections includes the one before it.

[NOTES.md](NOTES.md) has the rules that must always hold, and the smaller ones that this page leaves out.

## What's proved

In short, it's proved that the flight that's blamed is the first to break a limit, and that no aircraft with such a flight is called clear. It's also proved that a last chance gets its one inspection past the trouble that's shown, and that each proposal counts, overbooks no hangar and puts some trouble off. Reading the files, most of the report's wording and the choice of proposals are only tested.

Apart from one about line breaks, the proofs start from the plan and the options as they were read. They cover every run that doesn't crash. They're about what the checker finds. Printing it correctly is only tested, apart from what's under "The report and the exit code". That goes for `Last chance` lines and proposed rows too.

**The plan that's checked**
- No row that's read into it has a cell with a line break. That's only tested of headings, as is the line that's named.
- It can be flown, before and after each swap: every flight leaves from where its aircraft is, once it's there.
- Every swap is made, in order. Its two aircraft exchange just their later flights, and nothing else changes. Every swap that's accepted moves at least one flight. Once its aircraft and time have been read, a swap is refused only if it has no flights to exchange, or the result can't be flown.
- Joining up a station's shifts neither adds nor loses a minute of the week.

**Each aircraft,** against the inspections of its own type
- The flight that's blamed does break a limit, and no earlier flight of that aircraft breaks one. Every inspection that it breaks is found, and no other, with minutes and landings counted exactly. If no flight is blamed, none breaks a limit.
- A visit counts if, and only if, the aircraft is at that station, the station is qualified, and its open minutes within the booking and one stop add up to the ground time. It counts in the first such stop, from the minute that it has had its ground time.
- A visit that counts resets its own inspection and those that it includes, and no others.
- A visit is found to reset nothing if, and only if, it doesn't count, and the reason that's found is true. Time on the ground is blamed only if the booking itself is long enough.
- A visit that counts is found to be left early if, and only if, any flight departs once its work is done and before it ends. The flight that's found is the one that ends that stop.
- If no flight is blamed, every inspection that's still due when the watch ends is found, and no other, with the soonest first. Only work that's finished by then is credited. The aircraft is grounded if, and only if, its station can't do one of those when it falls due. So an aircraft that's clear may have been out of date on the ground for a time.
- A station is found able to do an inspection then if, and only if, it's open without a break from that minute for the whole ground time of that inspection, or of one that includes it. That's just when work begun at that minute would be finished by the time that it next closes.

**Last chances,** each for one inspection
- A last chance counts if it's booked for its times.
- It keeps that inspection within its limits on every flight up to and including the one that's blamed. For a grounded aircraft, it puts off the minute at which that inspection falls due.
- If it needs a bay, other aircraft leave one free throughout.
- No visit that does all that, and is finished by that flight or that minute, could start later. If none is found, there's none.
- When there's none, bays are blamed if, and only if, there would be one with no limit on bays.

**Hangars**
- Every unbroken stretch with more aircraft than bays is found, and no other. Each aircraft is counted once.

**Proposals**
- They're made only with `--propose`, after the swaps. The plan that's then checked has the proposals added to each aircraft's visits, and is otherwise unchanged.
- Each proposal counts as a visit. It starts when its work starts, and ends when that's finished.
- No hangar is overbooked in any minute for which a proposal needs one of its bays. No hangar becomes overbooked, or more so.
- Leaving out any one proposal would put its aircraft in trouble, or bring its trouble sooner.
- Each proposal lies within one stop, and ends at least the margin before any later departure of its aircraft.
- The search for a visit keeps a last chance as it is if it already leaves the margin, as it always does if that's 0. It finds a visit whenever some chance leaves the margin and has any bay that it needs. That the visit it finds is then proposed is only tested.

**The report and the exit code**
- The report has a title for every aircraft, which says rightly whether it `is clear`, `IS GROUNDED` or `BREAKS A LIMIT`, and gives the bad flight's number.
- It has a line for every visit that resets nothing or is left early. The line's words and its place are only tested.
- Apart from `--help`, the exit code is 0 or 1 only if the whole report was printed. It's then 1 if any aircraft has trouble or any hangar is overbooked, and otherwise 0.
- If the plan's rows or a swap are refused, the exit code is 2 and there's no report.

## What's only tested

- Reading the files and the options is only tested. The tests check that a sound plan is accepted, that every row and number gets into it, that a missing count is refused, which aircraft and time a `--swap` names, and which values `--margin` accepts. That includes dates and their weekdays, and following `includes` through several levels.
- So is the rest of the report. That means the route, date, times and station in a title, the other lines under it, which of a visit's reasons is given, the reason that work can't be done just before a flight, when a late visit is finished, how times are written, the order of the aircraft, the `Trouble for` line, and that nothing else is in it.
- The stations, times, aircraft, wording and order of the `IS OVERBOOKED` lines are only tested.
- The choice of visits to propose is only tested. That covers whether any are proposed, the order of the turns, which last chances are taken and which are given up, just where a visit is brought forward to, and that the search ends. It also covers how the rows are written and ordered, and that pasting them into visits.csv gives the same report.
- It's only tested that the program doesn't crash. Indexes and sums are checked as it runs, and a crash exits with 101, so it can't pass for a clear plan.

The command's whole report and exit code are compared with those of a separate minute-by-minute model, on 6,000 fixed random plans and more that are generated. Each has up to three aircraft of two types, weekly shifts, and sometimes swaps or a broken route. Another 1,500 have up to five aircraft and some hangars, and are compared without `--propose`, with it, and with a margin too. Proposals are also compared on 500 whose types have eight inspections, and not three.

## Working on the program

Run `stet prove --thorough` for the proofs, and `stet test --thorough --scripts` for the tests. The command is in src/main.stet, and each module's own tests are beside it. The tests of the whole command are in src/scenes/, with a file for each feature, and the slow model is src/model.tests. The scripts in test/ run the built program, mostly on very large plans.
