# Reviews

## 2027-01-09, at 3a8ed6d

**No bug was found.**

### What was tried
- A new model, in Python, on 20,000 random plans in whole hours, with up to four aircraft, nested inspections, shifts, bookings, hangars, long watches and margins. It agreed on every verdict, last chance, overbooking, exit code and proposed row (13,094 rows). Pasting the rows always gave the same report, and no aircraft's proposals brought its trouble sooner. Swaps were tried only by hand.
- Files: cut at every byte, doubled, empty, linked, in UTF-16, with a byte-order mark, CR or CR LF, repeated headings and stray quotes, and the program's whole output pasted into visits.csv.
- Odd times, options, folder names and tails (commas, quotes, `=` and accents), a full disk and a closed output.
- Size: proposing for 2,000 aircraft took 0.3 s for a week with 200 hangars, and 2 s for a month with none.

### For the owner to decide
Each of these was seen, and none breaks a written rule. The worst is first.

1. **Should `--propose` leave a parked aircraft out of date for weeks, and call it clear?** G-A stands at EDI, which is open Mon-Fri 06:00 to 22:00. Its 7-day Weekly, of 3 hours, runs out on Sat 16 January at 12:00. With `--until 2027-01-17T23:59`, a visit on Fri 15 January is proposed. With `--until 2027-02-28T23:59`, the only one proposed is on 26 February. The report says just `G-A is clear`, and exits with 0, though it couldn't fly for those six weeks. This follows from the rule that work may fall due on the ground.
2. **Should a cell be allowed to run over several lines?** Add a `notes` column to the example's flights.csv, with a bare ditto mark (`"`) on lines 19 and 21. CSV reads that as one long note, so two flights vanish, including the one that breaks a limit. The exit code goes from 1 to 0, with no warning. A file that's cut off after line 19 does the same. The report doesn't say how many flights were read.
3. **Should a misnamed hangars.csv be noticed?** A plan with an overbooked hangar exits with 1. With the file named `hangar.csv` or `Hangars.csv`, it exits with 0, and nothing says that bays weren't checked.
4. **Should "can do it then" need a bay?** G-B holds LGW's only bay until 31 January, and the Weekly of G-A, parked there, falls due on the 12th. G-A `is clear`, `LGW can do it then`, nothing is proposed, and the exit code is 0.
5. **Should two inspections share the same hours?** For a 3-hour stop, `--propose` books a 3-hour Weekly and a 3-hour Gear, both from 06:00 to 09:00, and calls the aircraft clear.
6. **Should a doubtful swap get a warning?** An E190 takes over an A350's 13-hour flight, and is clear. A year typed as 2026 is accepted, and exchanges the whole week.
7. **Should `--propose` try harder before it leaves trouble?** In both of these, the trouble is shown and the exit code is 1.
   - With one bay, G-A takes 06:00 to 09:00, and G-B, which is there only from 06:00 to 09:30, gets `none with a bay free`. Both would be clear if G-A took 03:00 to 06:00.
   - With `--margin 30`, the aircraft in 5 gets no proposal and breaks a limit. That's the open question in NOTES.md.
8. **Should a visit that's moved for the margin keep its pause?** At a station that's open 06:00 to 22:00, a Weekly from 19:20 to 06:20 becomes 18:50 to 05:50. It holds its bay for eight hours after the work is done.
9. **Should a repeated `--until` be refused?** As with `--margin`, only the last is read, even if the first is later or isn't a time. NOTES.md says so only of `--margin`.
10. **Does `--propose` have to be quick far beyond a week?** For 30 aircraft with four inspections, one of them every 2 days, it took 0.7 s on three months of flights, 8 s on six and 93 s on a year. On one week with `--until 9999-12-31T23:59`, it took 206 s.
