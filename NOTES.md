# Notes

## Open questions
SPEC.md leaves these open. Each has the answer that the program gives today.

1. **May a flight land exactly on a limit?** Yes. The inspection is then due, and the next flight breaks the limit.
2. **Does a limit in days run to midnight?** No. A day is 24 hours from the minute that the work was finished, which is the stricter reading. A flight has to land by then.
3. **Can two inspections be worked on at once?** Yes. Each visit is judged alone, and hangar space and staff aren't counted.
4. **Can work pause while a station is closed?** Yes. Only the open minutes count, and they needn't be in one shift, but they have to be in one stop.

## Rules that must always hold
1. No flight that takes an aircraft past a limit in hours, landings or days goes unnoticed, and the flight that I'm shown is the first one.
2. A flight that stays within every limit is never blamed.
3. A visit resets nothing unless the aircraft is there, the station is qualified, and the ground time while it's open is long enough.
4. A visit resets its own inspection and those that it includes, and no others.
5. Minutes and landings are counted exactly, and stay with the aircraft that flew them, even after a swap.
6. The last chance that I'm offered really gets the aircraft through that flight, and there's no later one.
7. A plan that can't be read, or can't be flown, is never called clear.
