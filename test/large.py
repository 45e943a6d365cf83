#!/usr/bin/env python3
"""Runs the built program on a week for a fleet that's larger than any real airline's."""
from plans import propose_and_book, run, time, write

SECONDS = 60  # For each run.
AIRCRAFT = 2000
FLIGHTS = 56  # Eight a day, of 90 minutes each, between HUB and an outstation.
INSPECTIONS = 20


def flight(tail, number):
    route = f"S{tail % 200},HUB" if number % 2 else f"HUB,S{tail % 200}"
    departs = number // 8 * 1440 + 360 + number % 8 * 120
    return f"F{number},T{tail},{route},{time(departs)},{time(departs + 90)}"


# Each inspection includes the one before it. Only I0 is booked, on every night.
tails = range(AIRCRAFT)
kinds = range(INSPECTIONS)
write("inspections", "type,inspection,hours,landings,days,ground_time,includes",
      (f"M,I{k},900,1000,30,{k + 1}:00,{f'I{k - 1}' if k else ''}" for k in kinds))
write("stations", "station,type,inspection,days,opens,closes",
      (f"HUB,M,I{k},daily,20:00,06:00" for k in kinds))
write("aircraft", "tail,type,station,as_of", (f"T{t},M,HUB,{time(0)}" for t in tails))
write("flights", "flight,tail,from,to,departs,arrives",
      (flight(t, n) for n in range(FLIGHTS) for t in tails))
write("visits", "tail,station,inspection,starts,ends",
      (f"T{t},HUB,I0,{time(d * 1440)},{time(d * 1440 + 300)}" for t in tails for d in range(7)))

# An odd tail has one landing too few left for its week, and an even one has one to spare.
write("counters", "tail,inspection,hours,landings,last_done",
      (f"T{t},I{k},0,{1000 - FLIGHTS + (1 if t % 2 else -1)},{time(0)}"
       for t in tails for k in kinds))

exit_code, output = run(seconds=SECONDS)
assert exit_code == 1
assert output.count("BREAKS A LIMIT on F55 ") == AIRCRAFT // 2
overruns = output.count("1,001 landings, against a limit of 1,000")
assert overruns == AIRCRAFT // 2 * (INSPECTIONS - 1)
assert output.count(" is clear\n") == AIRCRAFT // 2


def propose(bays, visits, margin=0):
    """Returns how many visits are proposed, and how many aircraft are then clear."""
    write("hangars", "station,bays,inspections", [f"HUB,{bays},I0"])
    write("visits", "tail,station,inspection,starts,ends", visits)
    options = ["--margin", str(margin)] if margin else []
    rows, report = propose_and_book(*options, seconds=SECONDS)

    # The hub is open only at night, so each visit's next departure is at 06:00.
    for row in rows:
        assert not time(360 - margin)[-5:] < row[-5:] <= "20:00", row

    assert "resets nothing" not in report and "OVERBOOKED" not in report
    return len(rows), report.count(" is clear\n")


# Now every inspection is short enough for a night, and every aircraft needs them all by Friday.
# Each takes 20 last chances on the night before, and then gives up all but the largest.
write("inspections", "type,inspection,hours,landings,days,ground_time,includes",
      (f"M,I{k},900,32,30,{1 + k // 6}:{k % 6}0,{f'I{k - 1}' if k else ''}" for k in kinds))
write("counters", "tail,inspection,hours,landings,last_done",
      (f"T{t},I{k},0,0,{time(0)}" for t in tails for k in kinds))
assert propose(AIRCRAFT, []) == (AIRCRAFT, AIRCRAFT)

# With too few bays, and bookings that start at every minute of the night, some aircraft miss out.
staggered = [f"T{t},HUB,I0,{time(d * 1440 + t % 300)},{time(d * 1440 + t % 300 + 60)}"
             for t in tails for d in range(7)]
for margin in [0, 30]:
    proposed, clear = propose(AIRCRAFT // 4, staggered, margin)
    assert proposed > 0 and 0 < clear < AIRCRAFT

# No stop is this long, so every search goes back to the start of the plan.
assert propose(AIRCRAFT, [], margin=600) == (0, 0)
