# Reviews

## 2027-01-09, at 3a8ed6d

**No bug was found.**

### What was tried
- A new model, in Python, on 20,000 random plans in whole hours, with up to four aircraft, nested inspections, shifts, bookings, hangars, long watches and margins. It agreed on every verdict, last chance, overbooking, exit code and proposed row (13,094 rows). Pasting the rows always gave the same report, and no aircraft's proposals brought its trouble sooner. Swaps were tried only by hand.
- Files: cut at every byte, doubled, empty, linked, in UTF-16, with a byte-order mark, CR or CR LF, repeated headings and stray quotes, and the program's whole output pasted into visits.csv.
- Odd times, options, folder names and tails (commas, quotes, `=` and accents), a full disk and a closed output.
- Size: proposing for 2,000 aircraft took 0.3 s for a week with 200 hangars, and 2 s for a month with none.

### For the owner to decide
Each of these was seen, and none breaks a written rule. The worst is first.

1. **Should `--propose` leave a parked aircraft out of date for weeks, and call it clear?** G-A stands at EDI, which is open Mon-Fri 06:00 to 22:00. Its 7-day Weekly, of 3 hours, runs out on Sat 16 January at 12:00. With `--until 2027-01-17T23:59`, a visit on Fri 15 January is proposed. With `--until 2027-02-28T23:59`, the only one proposed is on 26 February. The report says just `G-A is clear`, and exits with 0, though it couldn't fly for those six weeks. This follows from the rule that work may fall due on the ground.
2. **Should a cell be allowed to run over several lines?** Add a `notes` column to the example's flights.csv, with a bare ditto mark (`"`) on lines 19 and 21. CSV reads that as one long note, so two flights vanish, including the one that breaks a limit. The exit code goes from 1 to 0, with no warning. A file that's cut off after line 19 does the same. The report doesn't say how many flights were read.
3. **Should a misnamed hangars.csv be noticed?** A plan with an overbooked hangar exits with 1. With the file named `hangar.csv` or `Hangars.csv`, it exits with 0, and nothing says that bays weren't checked.
4. **Should "can do it then" need a bay?** G-B holds LGW's only bay until 31 January, and the Weekly of G-A, parked there, falls due on the 12th. G-A `is clear`, `LGW can do it then`, nothing is proposed, and the exit code is 0.
5. **Should two inspections share the same hours?** For a 3-hour stop, `--propose` books a 3-hour Weekly and a 3-hour Gear, both from 06:00 to 09:00, and calls the aircraft clear.
6. **Should a doubtful swap get a warning?** An E190 takes over an A350's 13-hour flight, and is clear. A year typed as 2026 is accepted, and exchanges the whole week.
7. **Should `--propose` try harder before it leaves trouble?** In both of these, the trouble is shown and the exit code is 1.
   - With one bay, G-A takes 06:00 to 09:00, and G-B, which is there only from 06:00 to 09:30, gets `none with a bay free`. Both would be clear if G-A took 03:00 to 06:00.
   - With `--margin 30`, the aircraft in 5 gets no proposal and breaks a limit. That's the open question in NOTES.md.
8. **Should a visit that's moved for the margin keep its pause?** At a station that's open 06:00 to 22:00, a Weekly from 19:20 to 06:20 becomes 18:50 to 05:50. It holds its bay for eight hours after the work is done.
9. **Should a repeated `--until` be refused?** As with `--margin`, only the last is read, even if the first is later or isn't a time. NOTES.md says so only of `--margin`.
10. **Does `--propose` have to be quick far beyond a week?** For 30 aircraft with four inspections, one of them every 2 days, it took 0.7 s on three months of flights, 8 s on six and 93 s on a year. On one week with `--until 9999-12-31T23:59`, it took 206 s.

## 2027-01-09, at fb679e9

**One bug was found, in speed.** No wrong answer was found.

### Bug: `--propose` takes minutes on one week, if a type lists a hundred inspections or more
**Input.** A week with six flights a day for each aircraft, a base that's always open, and no hangars or bookings. The maintenance programme is listed item by item: a 2-day Daily that includes K small items, and 4K separate items of 3 to 30 days. In an empty folder, run this with the number of aircraft and K, such as `2000 20`, and then `duecheck . --propose`.

```python
import sys, datetime as d
N, K = map(int, sys.argv[1:])  # aircraft, and items of each kind
T = lambda m: f"{d.datetime(2027, 1, 11) + d.timedelta(minutes=m):%F %R}"
def w(name, head, rows): open(name + ".csv", "w").write("\n".join([head, *rows]) + "\n")
I = [(f"D{k}", 2, "0:10", "") for k in range(K)]
I += [("Daily", 2, "2:00", ";".join(i[0] for i in I))]
I += [(f"X{k}", [3, 7, 14, 30][k % 4], "0:30", "") for k in range(4 * K)]
w("inspections", "type,inspection,days,ground_time,includes,hours,landings", (f"M,{n},{y},{g},{c},," for n, y, g, c in I))
w("stations", "station,type,inspection,days,opens,closes", (f"HUB,M,{i[0]},daily,00:00,24:00" for i in I))
w("aircraft", "tail,type,station,as_of", (f"T{t},M,HUB,{T(0)}" for t in range(N)))
w("counters", "tail,inspection,last_done,hours,landings", (f"T{t},{i[0]},{T(-1440 * ((t + k) % (i[1] - 1)))},," for t in range(N) for k, i in enumerate(I)))
w("flights", "flight,tail,from,to,departs,arrives", (f"F{n},T{t},{'OUT,HUB' if n % 2 else 'HUB,OUT'},{T(m)},{T(m + 100)}" for t in range(N) for n in range(42) for m in [n // 6 * 1440 + 420 + n % 6 * 150]))
w("visits", "tail,station,inspection,starts,ends", [])
```

**The right answer** is the same rows, in seconds. The ticket that added `--propose` (cd7618d) says "A week for 2,000 aircraft should take seconds", and nothing limits the number of inspections. README.md gives times only for up to twenty, so a short list like the example's isn't affected.

**What it did,** in a release build. Each of these runs that finished cleared every aircraft. Without `--propose`, each plan took under half a second, as it did with those rows booked.

| Aircraft | K | Inspections | `--propose` |
|-|-|-|-|
| 30 | 20 | 101 | 4 s |
| 30 | 40 | 201 | 39 s |
| 30 | 80 | 401 | no output when it was stopped at 400 s |
| 2,000 | 10 | 51 | 31 s |
| 2,000 | 20 | 101 | 290 s |

### What was tried
- 20,000 random plans in single minutes, with two types, up to six swaps, hangars, margins and long watches. A new model agreed on every verdict, with and without the proposals. It didn't choose last chances or proposals itself. All 48,230 proposed rows left the margin and gave the same report when pasted, and each aircraft's rows together put its trouble off.
- Each of those plans gave the same output with its swaps made by hand, its columns and most rows shuffled, its shifts split at midnight, and its dates moved by whole weeks (to the years 1, 1900, 1969, 2028, 2100 and 9999, among others).
- Spreadsheet leftovers (blank columns and lines, invisible spaces), odd numbers, dates, weekdays and options, and programmes of up to 1,084 inspections.

### For the owner to decide
Each of these was seen, and none plainly breaks a written rule. The worst is first, and the numbers go on from the last review's. They use the example's inspections.csv and stations.csv.

11. **Should an aircraft be clear if it can't get back to a hangar?** G-A has flown 748:19 since its 750-hour A-check, and its last flight, of 1:40, takes it to INV, which can do nothing. With one minute left it can't fly anywhere. It `is clear`, nothing is proposed, and the exit code is 0, even with `--until` at Sunday night. With 748:20, an A-check is proposed at LGW.
12. **Should a flight in the middle of a booked visit be mentioned?** The spare G-B is booked for an A-check at LGW from Thursday 19:00 to Sunday 06:00. A swap gives it a flight to INV on Friday at 09:00. It has had its 8 hours by then, so it `is clear`, and nothing says that it leaves 45 hours before its booking ends.
13. **Should counters that are already past a limit be mentioned?** G-A starts with 800 hours, against 750. With an A-check booked before its first flight, the report says just `G-A is clear`. Either the count is mistyped, or it has flown 50 hours too many.
14. **Should two aircraft be offered the same bay?** LGW has one bay, and G-A and G-B each need a Weekly before 09:00 on Friday. Without `--propose`, both get `Last chance` from 06:00 to 09:00, and booking both overbooks the hangar. Rule 13 in NOTES.md holds only if "need" means "have booked".
15. **Should a grounded aircraft be offered a visit after the work falls due?** G-A is parked at EDI from Monday 00:00, and its Weekly runs out at 03:00, before EDI opens. With `--propose --until 2027-01-17T23:59`, it `IS GROUNDED` with `Last chance: none in this plan`. Yet booking Monday 06:00 to 09:00 makes it clear, and a visit is proposed if it has a flight on Tuesday.
16. **Should a short booking be blamed on the booking?** G-A stands at LGW for four days, and its 3-hour Weekly is booked for two. The reason given is `2:00 on the ground at LGW is too short`, which points at the flights.
17. **Should counters.csv be checked against `includes`?** G-A's A-check, which includes the Weekly, was done on 10 January, but its Weekly's row still says 3 January. The rows are taken as they are, and its flight on the 15th is blamed for the Weekly.
