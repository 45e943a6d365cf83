# Notes

## Rules that must always hold
1. The flight that I'm shown is the first that takes its aircraft past a limit in hours, landings or days. No such flight goes unnoticed, and a flight that stays within every limit is never blamed.
2. A visit resets nothing unless the aircraft is there, the station is qualified, and the ground time while it's open is long enough. It then resets its own inspection and those that it includes, and no others.
3. Minutes and landings are counted exactly, and stay with the aircraft that flew them, even after a swap.
4. The last chance that I'm offered really gets the aircraft through that flight, and there's no later one that has a bay free, or needs none.
5. A plan that can't be read, or can't be flown, is never called clear. No line of a plan is ever read as part of another line's cell.
6. The report and the exit code show trouble whenever any aircraft has it, by the limits of its own type. An overbooked hangar never exits with 0.
7. Work that isn't finished when the watch ends never makes an aircraft clear.
8. I'm told that a station "can do it then" if, and only if, work begun at that minute would be finished by the time that it next closes.
9. If an aircraft leaves before the end of a visit that counts, once the work is done, I'm told.
10. Every swap that's accepted moves at least one flight.
11. No last chance or proposal ever takes a bay that other aircraft have booked or been proposed.
12. If I add the proposed rows to visits.csv and run the same command without `--propose`, each of those visits counts, and I get the same report and exit code.
13. Leaving out any one proposal would put its aircraft in trouble, or bring its trouble sooner.
14. Every proposal starts when its work starts, and ends when that's finished, which is never less than the margin before its aircraft's next departure.

## Other rules that a user would notice
Neither SPEC.md nor README.md gives these.

### Limits
- A flight may land exactly on a limit. The inspection is then due, and the next flight breaks the limit.
- A day is 24 hours from the minute that the work has had its ground time, and not from the end of the booking. It doesn't run on to midnight. A flight has to land by the time that its days run out.
- A flight's two times may be off-blocks or airborne, and block times bring an inspection due early.
- An inspection may fall due on the ground where or when it can't be done, and nothing is said, as long as a visit finishes it before the next flight, or by the end of the watch if there's none.

### Visits and last chances
- Work starts as soon as the aircraft, the booking and the station's hours allow.
- Two inspections can be worked on at once. Each visit is judged alone, and staff aren't counted.
- A large inspection that's cut short resets nothing, not even the smaller ones in it.
- Being qualified for a large inspection doesn't qualify a station for a smaller one alone. The large one may be offered as the last chance.
- Nothing happens before `as_of`. Work that's under way counts only from then, and the report says so if the visit resets nothing. No last chance is offered before then, and a flight before then is refused.
- A visit that resets nothing is given the first of these reasons that's true: it's over by `as_of`, the aircraft isn't there, the station isn't qualified, it's `booked for only` part of its ground time, the time on the ground is too short, or the station isn't open for long enough. If the booking spans several stops, the last two go by the stop that has most of it.
- A visit that resets nothing isn't trouble by itself. Nor is work that falls due after the last flight at a station that can do it then.
- A station "closes too soon" if it's open at that minute for the inspection, or for one that includes it, but could finish none of them. The hours of two inspections are never added together.
- A last chance is for one inspection and the trouble that's shown. Nothing is reported after an aircraft's first bad flight, so check again once the visit is booked.

### Hangars, swaps and proposals
- A visit in an overbooked hangar still counts, and its aircraft may be called clear. The hangar isn't counted in `Trouble for`.
- Whether a visit includes an inspection that's listed in hangars.csv goes by its aircraft's own type.
- A last chance that needs a bay needs it while the work is paused too. The aircraft's own bookings are never in its way.
- Aircraft of different types may be swapped. Each keeps its own type's inspections, and nothing checks that it suits the route.
- An aircraft that `--propose` can't clear keeps the proposals that put its trouble off. Its paragraph may still offer a last chance that wouldn't.

### The plan's files
- A file has to be UTF-8. It may be a link only to another file in the plan's folder.
- A hangars.csv with only its headings sets no limit. One that's a link to nothing is refused.
- A repeated heading is refused, and so is a row with more or fewer cells than the headings.
- Names have to match exactly, apart from spaces around them. Headings and weekdays may be in any case.
- A shift that runs past midnight belongs to the day on which it opens.
- Decimal hours, seconds and offsets from UTC are refused. So is a count of minutes, landings, days or bays above 4,294,967,295.
- Only the first mistake in a plan is reported.
