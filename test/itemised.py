#!/usr/bin/env python3
"""Has the built program propose a week's visits for types with hundreds of inspections."""
import collections
import random

from plans import propose_and_book, time, write

SECONDS = 20  # For each run. That's several times what it needs, to allow for a slow machine.
FLIGHTS = 42  # Six a day, of 100 minutes each, from 07:00 to 21:10.

Item = collections.namedtuple("Item", "name days ground_time includes hours landings",
                              defaults=["", "", ""])


def write_week(aircraft, items):
    """HUB is always open for every item, and nothing is booked."""
    tails = range(aircraft)
    departures = [n // 6 * 1440 + 420 + n % 6 * 150 for n in range(FLIGHTS)]
    legs = [f"{'OUT,HUB' if n % 2 else 'HUB,OUT'},{time(departs)},{time(departs + 100)}"
            for n, departs in enumerate(departures)]
    days_ago = [time(-1440 * days) for days in range(30)]
    write("inspections", "type,inspection,days,ground_time,includes,hours,landings",
          (",".join(["M", *map(str, item)]) for item in items))
    write("stations", "station,type,inspection,days,opens,closes",
          (f"HUB,M,{item.name},daily,00:00,24:00" for item in items))
    write("aircraft", "tail,type,station,as_of", (f"T{t},M,HUB,{time(0)}" for t in tails))
    write("counters", "tail,inspection,last_done,hours,landings",
          (f"T{t},{item.name},{days_ago[(t + k) % (item.days - 1)]},0,0"
           for t in tails for k, item in enumerate(items)))
    write("flights", "flight,tail,from,to,departs,arrives",
          (f"F{n},T{t},{leg}" for t in tails for n, leg in enumerate(legs)))
    write("visits", "tail,station,inspection,starts,ends", [])


def daily_and_items(count):
    """A Daily that includes `count` small items, and four times as many separate ones."""
    small = [Item(f"D{k}", 2, "0:10") for k in range(count)]
    daily = Item("Daily", 2, "2:00", ";".join(item.name for item in small))
    separate = [Item(f"X{k}", [3, 7, 14, 30][k % 4], "0:30") for k in range(4 * count)]
    return [*small, daily, *separate]


# The proposals for one aircraft with 401 inspections: the day, when they start, and their work.
EXPECTED = [
    (13, "05:00", "Daily"),
    (13, "06:30", """
        X0 X4 X8 X12 X16 X20 X22 X24 X28 X32 X36 X40 X44 X48 X52 X56 X60 X63 X64 X68 X72 X74 X76
        X80 X84 X88 X92 X96 X100 X104 X108 X112 X116 X120 X124 X126 X128 X132 X136 X140 X144
        X148 X152 X156 X160 X164 X168 X172 X176 X178 X179 X180 X184 X188 X192 X196 X200 X204
        X208 X212 X216 X220 X224 X228 X230 X232 X236 X240 X244 X248 X252 X256 X260 X264 X268
        X272 X276 X280 X282 X284 X288 X292 X295 X296 X300 X304 X308 X312 X316"""),
    (14, "06:30", """
        X1 X13 X25 X34 X37 X49 X61 X73 X85 X86 X91 X97 X109 X121 X133 X138 X145 X157 X169 X181
        X190 X193 X205 X207 X217 X229 X241 X242 X253 X265 X277 X289 X294 X301 X313"""),
    (15, "05:00", "Daily"),
    (15, "06:30", "X3 X46 X98 X119 X150 X202 X235 X254 X306"),
    (16, "06:30", """
        X0 X4 X5 X6 X8 X12 X16 X17 X20 X24 X28 X29 X31 X32 X36 X40 X41 X44 X48 X52 X53 X56 X58
        X60 X64 X65 X68 X72 X76 X77 X80 X84 X88 X89 X92 X96 X100 X101 X104 X108 X110 X112 X113
        X116 X120 X124 X125 X128 X132 X136 X137 X140 X144 X147 X148 X149 X152 X156 X160 X161
        X162 X164 X168 X172 X173 X176 X180 X184 X185 X188 X192 X196 X197 X200 X204 X208 X209
        X212 X214 X216 X220 X221 X224 X228 X232 X233 X236 X240 X244 X245 X248 X252 X256 X257
        X260 X263 X264 X266 X268 X269 X272 X276 X280 X281 X284 X288 X292 X293 X296 X300 X304
        X305 X308 X312 X316 X317 X318"""),
    (17, "05:00", "Daily"),
    (17, "06:30", "X18 X59 X70 X122 X174 X175 X226 X278 X291"),
]

write_week(1, daily_and_items(80))
assert propose_and_book(seconds=SECONDS) == (
    [f"T0,HUB,{name},2027-01-{day} {starts},2027-01-{day} 07:00"
     for day, starts, names in EXPECTED for name in names.split()],
    "T0 is clear\n\nTrouble for 0 of 1 aircraft, up to Sun 2027-01-17 21:10\n")

for aircraft, count in [(2000, 10), (2000, 20), (30, 40), (30, 80)]:
    write_week(aircraft, daily_and_items(count))
    _, report = propose_and_book(seconds=SECONDS)
    assert report.count(" is clear\n") == aircraft


def draw_items(dice, count):
    """Small items with any kind of limit, and up to four checks, each inside the next."""
    days = dice.choice([[2], [2, 3], [2, 3, 7, 14, 30]])
    ground_times = dice.choice([["0:30"], ["0:10", "0:30", "3:00"], ["0:30", "12:00"]])
    items = [Item(f"X{k}", dice.choice(days), dice.choice(ground_times),
                  hours=dice.choice(["", 21, 40]), landings=dice.choice(["", 12, 30]))
             for k in range(count)]
    includes = []
    for level in range(dice.randrange(5)):
        includes += [item.name for item in dice.sample(items[:count], count // 4)]
        items.append(Item(f"C{level}", 2 + level, f"{2 + level}:00", ";".join(includes)))
        includes = [f"C{level}"]

    dice.shuffle(items)
    return items


def draw_week(seed, aircraft, count):
    """Writes a week in which some work may find no chance, and returns the options for it."""
    dice = random.Random(seed)
    items = draw_items(dice, count)
    write_week(aircraft, items)
    shifts = dice.choice([["00:00,24:00"], ["00:00,24:00", "22:00,06:00"], ["20:00,08:00"]])
    write("stations", "station,type,inspection,days,opens,closes",
          (f"HUB,M,{item.name},daily,{dice.choice(shifts)}" for item in items))
    in_hangar = ";".join(item.name for item in dice.sample(items, count // 4))
    write("hangars", "station,bays,inspections",
          dice.choice([[], [f"HUB,{aircraft // 10},{in_hangar}"]]))
    booked = dice.sample(items, dice.choice([0, count // 4]))
    write("visits", "tail,station,inspection,starts,ends",
          (f"T{t},HUB,{item.name},{time(night)},{time(night + 360)}"
           for t in range(aircraft) for item in booked for night in [dice.randrange(7) * 1440]))
    return dice.choice([[], ["--margin", "30"]]) + dice.choice([[], ["--until", time(10 * 1440)]])


# No other programme of that length is slow either, whatever is booked or in its way.
verdicts = collections.Counter()
for seed in range(24):
    print(f"seed {seed}", flush=True)
    rows, report = propose_and_book(*draw_week(seed, 30, 400), seconds=SECONDS)
    verdicts.update(words for words in ["is clear", "BREAKS", "none with a bay", "none in this"]
                    if words in report)
    verdicts.update(["proposed"] if rows else [])

assert len(verdicts) == 5 and min(verdicts.values()) >= 3, verdicts
