# Notes

## Open questions
None.

## Rules that must always hold
1. No flight that takes an aircraft past a limit in hours, landings or days goes unnoticed, and the flight that I'm shown is the first one.
2. A flight that stays within every limit is never blamed.
3. A visit resets nothing unless the aircraft is there, the station is qualified, and the ground time while it's open is long enough.
4. A visit resets its own inspection and those that it includes, and no others.
5. Minutes and landings are counted exactly, and stay with the aircraft that flew them, even after a swap.
6. The last chance that I'm offered really gets the aircraft through that flight, and there's no later one that has a bay free, or needs none.
7. A plan that can't be read, or can't be flown, is never called clear.
8. The report and the exit code show trouble whenever any aircraft has it, by the limits of its own type.
9. Work that isn't finished when the watch ends never makes an aircraft clear.
10. I'm told that a station "can do it then" if, and only if, work begun at that minute would be finished by the time that it next closes.
11. Every swap that's accepted moves at least one flight.
12. If I add the proposed rows to visits.csv and run the same command without `--propose`, each of those visits counts, and I get the same report and exit code.
13. No last chance or proposal ever takes a bay that other aircraft have booked or been proposed, and an overbooked hangar never exits with 0.
14. Leaving out any one proposal would put its aircraft in trouble, or bring its trouble sooner.
15. No proposal ends less than the margin before its aircraft's next departure.
16. Proposed rows have the columns tail, station, inspection, starts and ends, in that order, whatever my visits.csv has.
17. No line of a plan is ever read as part of another line's cell.
18. If an aircraft leaves before the end of a visit that counts, once the work is done, I'm told.
19. Every proposal starts when its work starts, and ends when that's finished.

## Other rules that a user would notice
- A flight may land exactly on a limit. The inspection is then due, and the next flight breaks the limit.
- A day is 24 hours from the minute that the work was finished, and doesn't run on to midnight. A flight has to land by the time that its days run out.
- Every minute between a flight's two times counts as flying, whether they're off-blocks or airborne. So block times bring an inspection due early.
- An inspection may fall due on the ground where or when it can't be done, and nothing is said, as long as a visit finishes it before the next flight, or by the end of the watch if there's none.
- Two inspections can be worked on at once. Each visit is judged alone, and staff aren't counted.
- A visit in an overbooked hangar still counts, and its aircraft may be called clear. The hangar has its own line, and isn't counted in `Trouble for`.
- Whether a visit includes an inspection that's listed in hangars.csv goes by its aircraft's own type.
- A last chance that needs a bay needs it while the work is paused too. The aircraft's own bookings are never in its way.
- An aircraft that `--propose` can't clear keeps the proposals that put its trouble off. Its paragraph may still offer a last chance that wouldn't.
- If `--margin` is given twice, only the last is read.
- A hangars.csv with only its headings sets no limit. One that's a link to nothing is refused.
- A booked visit or a last chance may pause while the station is closed. Only the open minutes count, and they needn't be in one shift, but they have to be in one stop.
- A visit that's booked for less than its ground time is said to be `booked for only` that long, unless it's over by `as_of`, the aircraft isn't there or the station isn't qualified.
- Work that's under way at `as_of` counts only from then, and the report says so if the visit resets nothing.
- Work starts as soon as the aircraft, the booking and the station's hours allow. Days count from when it has had its ground time, and not from the end of the booking.
- A booking that spans several stops is done once, in the first that it fits. If it fits none, the reason given is that of the longest.
- No last chance is offered before `as_of`, and a flight before then is refused.
- A large inspection that's cut short resets nothing, not even the smaller ones in it.
- Being qualified for a large inspection doesn't qualify a station for a smaller one alone. The large one may be offered as the last chance.
- A last chance is for one inspection and the trouble that's shown. Nothing is reported after an aircraft's first bad flight, so check again once the visit is booked.
- A visit that resets nothing is always mentioned, but isn't trouble by itself. Nor is work that falls due after the last flight at a station that can do it then.
- A station "closes too soon" if it's open at that minute for the inspection, or for one that includes it, but could finish none of them. The hours of two inspections are never added together.
- The soonest trouble is printed first, and then the clear aircraft in the order of aircraft.csv.
- Swaps are made in the order given, and the plan has to be flyable before the first and after each one.
- Aircraft of different types may be swapped. Each keeps its own type's inspections, and nothing checks that it suits the route.
- A repeated heading is refused, and so is a row with more or fewer cells than the headings.
- A file has to be UTF-8. It may be a link only to another file in the plan's folder.
- Names have to match exactly, apart from spaces around them. Headings and weekdays may be in any case.
- A shift that runs past midnight belongs to the day on which it opens.
- Decimal hours, seconds and offsets from UTC are refused. So is a count of minutes, landings, days or bays above 4,294,967,295.
- Only the first mistake in a plan is reported, and then there's no report.
