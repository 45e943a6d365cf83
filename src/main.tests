// These tests run the real main on a simulated machine, whose folder `plan` holds the example.
import server/scenarios { CommandResult, run_command, start_command }
import ./model
import ./worlds
import ./scenes/helpers { play, run_plan, run_world, take_last_chance, with_example }
import ./scenes/small_plans {
  Rows, a_check, a_check_at_lgw_by_night, daily, daily_at_lgw, expect_refusal, expect_report,
  fresh_counters, weekly, weekly_and_a_check, weekly_at_edi_on_weekdays, weekly_at_lgw,
  weekly_at_lgw_by_day,
}

test "--until can't cut the plan short" with scenarios {
  with_example(() => {
    expect run_command("plan --until 2027-01-15T17:59") == CommandResult {
      exit_code: 2,
      stderr: "duecheck: --until is before the plan's end, Fri 2027-01-15 18:00\n",
    }

    expect run_command("plan --until Friday").exit_code == 2
  })
}

test "a report that's lost isn't taken for a clear one" with scenarios {
  with_example(() => {
    take_last_chance()
    process = start_command("plan")
    process.close_output()
    expect process.wait_for_exit(1m) == 3
  })
}

// Both aircraft need a Weekly before they fly, and G-NSAA's is booked to end as it departs.
fn two_morning_flights() -> Rows {
  Rows {
    inspections: [weekly],
    stations: [weekly_at_lgw],
    aircraft: ["G-NSAA,E190,LGW,2027-01-11 00:00", "G-NSAB,E190,LGW,2027-01-11 00:00"],
    counters: ["G-NSAA,Weekly,0:00,0,2027-01-04 06:00", "G-NSAB,Weekly,0:00,0,2027-01-04 06:00"],
    flights: [
      "NS101,G-NSAA,LGW,JER,2027-01-12 08:00,2027-01-12 09:00",
      "NS201,G-NSAB,LGW,INV,2027-01-12 09:00,2027-01-12 10:40",
    ],
    visits: ["G-NSAA,LGW,Weekly,2027-01-12 05:00,2027-01-12 08:00"],
  }
}

test "a proposal is brought forward to leave the margin, and a booked visit isn't" with scenarios {
  stdout = """
    Proposed, and not yet booked:
    tail,station,inspection,starts,ends
    G-NSAB,LGW,Weekly,2027-01-12 05:30,2027-01-12 08:30

    G-NSAA is clear

    G-NSAB is clear

    Trouble for 0 of 2 aircraft, up to Tue 2027-01-12 10:40

    """
  expect_report(two_morning_flights(), "--margin 30 --propose", stdout, exit_code: 0)
}

test "without --propose, a margin changes nothing" with scenarios {
  stdout = """
    G-NSAB BREAKS A LIMIT on NS201 LGW-INV, Tue 2027-01-12 09:00 to Tue 2027-01-12 10:40
      Weekly: its limit of 8 days runs out on Tue 2027-01-12 06:00
        Last chance: Weekly at LGW before NS201, Tue 2027-01-12 06:00 to Tue 2027-01-12 09:00

    G-NSAA is clear

    Trouble for 1 of 2 aircraft, up to Tue 2027-01-12 10:40

    """
  expect_report(two_morning_flights(), "--margin 30", stdout, exit_code: 1)
}

test "a margin that isn't a whole number within the limit is refused" with scenarios {
  margin = each("0:30", "-1", "+30", "1.5", "30m", "4294967296")
  options = "--margin {margin} {each("--propose", "")}"
  expect_refusal(
    two_morning_flights(),
    options,
    "--margin should be a whole number of minutes up to 4294967295",
  )
}

// A Daily that ends as NS101 departs lasts until NS103 lands, with 15 minutes to spare.
fn daily_that_just_lasts() -> Rows {
  Rows {
    inspections: [daily],
    stations: [daily_at_lgw],
    aircraft: ["G-NSAA,E190,LGW,2027-01-11 00:00"],
    counters: ["G-NSAA,Daily,0:00,0,2027-01-10 06:00"],
    flights: [
      "NS101,G-NSAA,LGW,JER,2027-01-12 08:00,2027-01-12 09:00",
      "NS102,G-NSAA,JER,LGW,2027-01-12 17:00,2027-01-12 18:00",
      "NS103,G-NSAA,LGW,JER,2027-01-14 06:45,2027-01-14 07:45",
    ],
  }
}

test "with a margin of 0, a proposal may end as the flight departs" with scenarios {
  stdout = """
    Proposed, and not yet booked:
    tail,station,inspection,starts,ends
    G-NSAA,LGW,Daily,2027-01-12 07:00,2027-01-12 08:00

    G-NSAA is clear

    Trouble for 0 of 1 aircraft, up to Thu 2027-01-14 07:45

    """
  expect_report(daily_that_just_lasts(), "--margin 0 --propose", stdout, exit_code: 0)
}

test "a visit that's brought forward makes the next one fall due sooner" with scenarios {
  stdout = """
    Proposed, and not yet booked:
    tail,station,inspection,starts,ends
    G-NSAA,LGW,Daily,2027-01-12 06:30,2027-01-12 07:30
    G-NSAA,LGW,Daily,2027-01-14 05:15,2027-01-14 06:15

    G-NSAA is clear

    Trouble for 0 of 1 aircraft, up to Thu 2027-01-14 07:45

    """
  expect_report(daily_that_just_lasts(), "--margin 30 --propose", stdout, exit_code: 0)
}

test "a chance that leaves just the margin stays, and rows are ordered by their new starts"
    with scenarios {
  rows = Rows {
    inspections: [weekly],
    stations: [weekly_at_edi_on_weekdays],
    aircraft: [
      "G-NSAA,E190,EDI,2027-01-11 00:00",
      "G-NSAB,E190,EDI,2027-01-11 00:00",
      "G-NSAC,E190,EDI,2027-01-11 00:00",
    ],
    counters: [
      "G-NSAA,Weekly,0:00,0,2027-01-04 22:00",
      "G-NSAB,Weekly,0:00,0,2027-01-04 22:00",
      "G-NSAC,Weekly,0:00,0,2027-01-04 22:00",
    ],
    flights: [
      "NS302,G-NSAA,EDI,LGW,2027-01-12 22:30,2027-01-12 23:50",
      "NS304,G-NSAB,EDI,LGW,2027-01-12 22:29,2027-01-12 23:49",
      "NS306,G-NSAC,EDI,LGW,2027-01-12 22:10,2027-01-12 23:30",
    ],
  }

  stdout = """
    Proposed, and not yet booked:
    tail,station,inspection,starts,ends
    G-NSAC,EDI,Weekly,2027-01-12 18:40,2027-01-12 21:40
    G-NSAB,EDI,Weekly,2027-01-12 18:59,2027-01-12 21:59
    G-NSAA,EDI,Weekly,2027-01-12 19:00,2027-01-12 22:00

    G-NSAA is clear

    G-NSAB is clear

    G-NSAC is clear

    Trouble for 0 of 3 aircraft, up to Tue 2027-01-12 23:50

    """
  expect_report(rows, "--margin 30 --propose", stdout, exit_code: 0)
}

test "the margin is before the next departure after any swaps, if there is one" with scenarios {
  rows = Rows {
    inspections: [weekly],
    stations: [weekly_at_lgw, weekly_at_edi_on_weekdays],
    aircraft: [
      "G-NSAA,E190,LGW,2027-01-11 00:00",
      "G-NSAB,E190,LGW,2027-01-11 00:00",
      "G-NSAC,E190,EDI,2027-01-11 00:00",
    ],
    counters: [
      "G-NSAA,Weekly,0:00,0,2027-01-10 05:00",
      "G-NSAB,Weekly,0:00,0,2027-01-06 12:00",
      "G-NSAC,Weekly,0:00,0,2027-01-08 12:00",
    ],
    flights: [
      "NS201,G-NSAA,LGW,INV,2027-01-12 09:00,2027-01-12 10:40",
      "NS202,G-NSAA,INV,LGW,2027-01-15 07:00,2027-01-15 08:40",
      "NS101,G-NSAB,LGW,JER,2027-01-12 08:00,2027-01-12 09:00",
    ],
  }

  stdout = """
    Proposed, and not yet booked:
    tail,station,inspection,starts,ends
    G-NSAB,LGW,Weekly,2027-01-12 04:30,2027-01-12 07:30
    G-NSAC,EDI,Weekly,2027-01-15 19:00,2027-01-15 22:00

    G-NSAA is clear

    G-NSAB is clear

    G-NSAC is clear

    Trouble for 0 of 3 aircraft, up to Sun 2027-01-17 23:59

    """
  options = "--swap G-NSAA,G-NSAB,2027-01-12T06:00 --until 2027-01-17T23:59 --margin 90"
  expect_report(rows, "{options} --propose", stdout, exit_code: 0)
}

test "a visit that the margin makes too early for a later flight still gets the first through"
    with scenarios {
  rows = Rows {
    ..daily_that_just_lasts(),
    flights: [
      "NS101,G-NSAA,LGW,JER,2027-01-12 08:00,2027-01-12 09:00",
      "NS102,G-NSAA,JER,LGW,2027-01-14 06:45,2027-01-14 07:45",
    ],
  }

  stdout = """
    Proposed, and not yet booked:
    tail,station,inspection,starts,ends
    G-NSAA,LGW,Daily,2027-01-12 06:44,2027-01-12 07:44

    G-NSAA BREAKS A LIMIT on NS102 JER-LGW, Thu 2027-01-14 06:45 to Thu 2027-01-14 07:45
      Daily: its limit of 2 days runs out on Thu 2027-01-14 07:44
        It can't be done just before this flight: JER isn't qualified for it
        Last chance: Daily at LGW before NS101, Tue 2027-01-12 07:00 to Tue 2027-01-12 08:00

    Trouble for 1 of 1 aircraft, up to Thu 2027-01-14 07:45

    """
  expect_report(rows, "--margin 16 --propose", stdout, exit_code: 1)
}

test "the largest margin is accepted, and leaves no room for a visit" with scenarios {
  play(() => {
    rows = two_morning_flights()
    stdout = "No visits are proposed\n\n{rows.run("").stdout}"
    expect rows.run("--propose --margin 4294967295") == CommandResult { exit_code: 1, stdout }
  })
}

// G-NSAA lands at LGW on Monday evening, and needs a Weekly before it leaves again on Tuesday.
fn overnight_at_gatwick(lands: Str, departs: Str) -> Rows {
  Rows {
    inspections: [weekly, a_check],
    stations: [weekly_at_lgw_by_day],
    aircraft: ["G-NSAA,E190,EDI,2027-01-11 00:00", "G-NSAB,E190,LGW,2027-01-11 00:00"],
    counters: ["G-NSAA,Weekly,,,2027-01-04 06:00", "G-NSAA,A-check,,,2027-01-04 06:00"]
      + fresh_counters(["G-NSAB"], ["Weekly", "A-check"]),
    flights: [
      "NS302,G-NSAA,EDI,LGW,2027-01-11 12:00,2027-01-11 {lands}",
      "NS101,G-NSAA,LGW,JER,2027-01-12 {departs},2027-01-12 10:00",
    ],
  }
}

// With a margin of 30 minutes, this one row is proposed for G-NSAA and clears the plan.
fn expect_row_with_margin(rows: Rows, row: Str) {
  stdout = """
    Proposed, and not yet booked:
    tail,station,inspection,starts,ends
    G-NSAA,{row}

    G-NSAA is clear

    G-NSAB is clear

    Trouble for 0 of 2 aircraft, up to Tue 2027-01-12 10:00

    """
  expect_report(rows, "--margin 30 --propose", stdout, exit_code: 0)
}

test "a paused chance that misses the margin becomes the latest that leaves it" with scenarios {
  // The last chance is from 19:20 to 06:20.
  rows = overnight_at_gatwick("14:00", "06:20")
  expect_row_with_margin(rows, "LGW,Weekly,2027-01-11 19:00,2027-01-11 22:00")
}

test "a proposal that leaves the margin doesn't hold a bay once its work is done" with scenarios {
  rows = Rows {
    ..weekly_and_a_check([]),
    aircraft: ["G-NSAA,E190,EDI,2027-01-11 00:00", "G-NSAB,E190,EDI,2027-01-11 00:00"],
    counters: ["G-NSAA", "G-NSAB"].flat_map(tail => [
      "{tail},Weekly,0:00,0,2027-01-05 06:00",
      "{tail},A-check,0:00,0,2027-01-01 00:00",
    ]),
    flights: [
      "NS302,G-NSAA,EDI,LGW,2027-01-13 06:20,2027-01-13 07:40",
      "NS304,G-NSAB,EDI,LGW,2027-01-13 09:30,2027-01-13 10:50",
    ],
    hangars: ["EDI,1,Weekly"],
  }

  stdout = """
    Proposed, and not yet booked:
    tail,station,inspection,starts,ends
    G-NSAA,EDI,Weekly,2027-01-12 19:00,2027-01-12 22:00
    G-NSAB,EDI,Weekly,2027-01-13 06:00,2027-01-13 09:00

    G-NSAA is clear

    G-NSAB is clear

    Trouble for 0 of 2 aircraft, up to Wed 2027-01-13 10:50

    """
  expect_report(rows, "--margin 30 --propose", stdout, exit_code: 0)
}

test "a visit that's moved never starts before the aircraft lands" with scenarios {
  rows = overnight_at_gatwick("18:51", "06:20")
  expect_row_with_margin(rows, "LGW,Weekly,2027-01-11 19:00,2027-01-11 22:00")
}

test "work that would be moved into closed hours starts sooner, and doesn't become a larger job"
    with scenarios {
  var rows = overnight_at_gatwick("14:00", "09:00")
  rows.stations.push(a_check_at_lgw_by_night)
  expect_row_with_margin(rows, "LGW,Weekly,2027-01-11 21:30,2027-01-12 08:30")
}

test "a larger inspection is proposed if only that leaves the margin" with scenarios {
  var rows = overnight_at_gatwick("21:31", "09:00")
  rows.stations.push(a_check_at_lgw_by_night)
  expect_row_with_margin(rows, "LGW,A-check,2027-01-11 22:00,2027-01-12 06:00")
}

test "a visit isn't moved into a bay that another aircraft holds" with scenarios {
  rows = Rows {
    ..overnight_at_gatwick("14:00", "09:00"),
    stations: [weekly_at_lgw],
    visits: ["G-NSAB,LGW,Weekly,2027-01-12 02:31,2027-01-12 05:31"],
    hangars: ["LGW,1,Weekly"],
  }

  expect_row_with_margin(rows, "LGW,Weekly,2027-01-11 23:31,2027-01-12 02:31")
}

test "if a stop is too short for the margin, an earlier one is used, with its own margin"
    with scenarios {
  var rows = overnight_at_gatwick("22:00", "09:00")
  rows.stations.push("EDI,E190,Weekly,daily,00:00,24:00")
  expect_row_with_margin(rows, "EDI,Weekly,2027-01-11 08:30,2027-01-11 11:30")
}

test "if no chance leaves the margin, the trouble stays and its last chance is shown"
    with scenarios {
  stdout = """
    No visits are proposed

    G-NSAA BREAKS A LIMIT on NS101 LGW-JER, Tue 2027-01-12 09:00 to Tue 2027-01-12 10:00
      Weekly: its limit of 8 days runs out on Tue 2027-01-12 06:00
        Last chance: Weekly at LGW before NS101, Tue 2027-01-12 06:00 to Tue 2027-01-12 09:00

    G-NSAB is clear

    Trouble for 1 of 2 aircraft, up to Tue 2027-01-12 10:00

    """
  expect_report(
    overnight_at_gatwick("22:00", "09:00"),
    "--margin 30 --propose",
    stdout,
    exit_code: 1,
  )
}

// Returns the exit code, and the lines of the report that aren't details.
fn verdicts(result: CommandResult) -> (Int, Text) {
  (result.exit_code, result.stdout.lines().filter(line => not line.starts_with(" ")).join("\n"))
}

test "no visit that starts once the watch has ended changes a verdict" (seed: u64) with scenarios {
  world = worlds.random_world(seed)
  starts = world.watch_ends()
  var with_late_visits = copy world
  for edit plane in with_late_visits.fleet {
    station = plane.last_station()
    for kind in 0..plane.counts.size {
      plane.bookings.push(worlds.Booking { station, kind, starts, ends: starts + 14 * worlds.day })
    }
  }

  play(() => {
    expect verdicts(run_world(with_late_visits)) == verdicts(run_world(world))
  })
}

// Runs the command with these rows added to visits.csv.
fn run_with_rows(world: worlds.World, rows: [Str]) -> CommandResult {
  var files = world.files()
  files.visits.add(rows.join("\n"))
  run_plan(files, world.options())
}

fn lines_with(report: Str, words: Str) -> List<Str> {
  report.lines().filter(line => line.contains(words))
}

// Reads from a report when an aircraft's trouble starts.
fn trouble_in(report: Str, tail: Str) -> Int? {
  paragraph = report.split_text("\n\n").first_where(each => each.starts_with("{tail} "))
    else panic("each aircraft has a paragraph")
  if paragraph.starts_with("{tail} is clear") { return none }

  line = paragraph.lines().first_where(each => {
    each.contains("BREAKS") or (each.contains("It's due") and not each.contains("can do it"))
  }) else panic("trouble has a time")

  at = line.find_bytes("2027-") else panic("trouble has a time")
  clock.parse_time(line[at..at + 16]) else panic("trouble has a time")
}

// No flight of the row's aircraft departs during the visit, or within the margin after it.
fn expect_margin(world: worlds.World, row: Str) {
  [tail, _, _, starts, ends] = row.split(',').list() else panic("a row has five cells")
  plane = world.swapped_fleet().first_where(each => each.tail == tail)
    else panic("a row is for an aircraft")
  for hop in plane.hops {
    expect worlds.time_text(hop.departs) < starts.replace(" ", "T")
      or worlds.time_text(hop.departs - (world.margin else 0)) >= ends.replace(" ", "T")
  }
}

// The row would reset nothing if it started a minute later, or ended a minute sooner.
fn expect_tight(world: worlds.World, row: Str, report: Str) {
  [tail, station, name, starts, ends] = row.split(',').list() else panic("a row has five cells")
  from = clock.parse_time(starts) else panic("a row has times")
  to = clock.parse_time(ends) else panic("a row has times")
  shorter = [(from + 1, to), (from, to - 1)].map(((first, last)) => {
    "{tail},{station},{name},{clock.format_plain_time(first)},{clock.format_plain_time(last)}"
  })

  expect run_with_rows(world, shorter.map(each => each[..])).stdout.count("resets nothing")
    == report.count("resets nothing") + 2
}

// This looks only at what the command prints, and doesn't use the model.
fn check_pasted_proposals(seed: u64, make: fn(u64) -> worlds.World) {
  world = worlds.World { ..make(seed), propose: false }
  before = run_world(world)
  proposing = run_world(worlds.World { ..world, propose: true })
  (start, some(report)) = proposing.stdout.cut_text("\n\n") else {
    expect proposing == before and before.exit_code == 2
    return
  }

  rows = start.lines().filter(line => line.contains("2027-"))
  expect run_with_rows(world, rows)
    == CommandResult { exit_code: proposing.exit_code, stdout: report }
  expect lines_with(report, " visit on ").sorted()
    == lines_with(before.stdout, " visit on ").sorted()
  expect lines_with(report, "OVERBOOKED") == lines_with(before.stdout, "OVERBOOKED")
  expect proposing.exit_code == 1 or not report.contains("OVERBOOKED")

  for row in rows {
    expect_margin(world, row)
    expect_tight(world, row, report)
    (tail, _) = row.cut(',')
    without = run_with_rows(world, rows.filter(other => other != row)).stdout
    expect trouble_in(without, tail) is some(sooner)
      and sooner < (trouble_in(report, tail) else Int.max_value())
  }
}

test "pasted proposals give the same report, overbook nothing, and are all needed" (seed: u64)
    with scenarios {
  play(() => check_pasted_proposals(seed, worlds.busy_world))
}

test "pasted proposals hold up on fixed plans too" with scenarios {
  set_time_limit(120s)
  play(() => {
    for seed in 0..1000 { check_pasted_proposals(u64(seed), worlds.busy_world) }
  })
}

test "proposals leave the margin, and hold up when they're pasted" (seed: u64) with scenarios {
  play(() => check_pasted_proposals(seed, worlds.margin_world))
}

test "proposals with a margin hold up on fixed plans too" with scenarios {
  set_time_limit(120s)
  play(() => {
    for seed in 0..1000 { check_pasted_proposals(u64(seed), worlds.margin_world) }
  })
}

test "a margin changes nothing if it's 0, or without --propose" (seed: u64) with scenarios {
  world = worlds.margin_world(seed)
  play(() => {
    expect run_world(worlds.World { ..world, margin: 0 }) == run_world(worlds.proposing_world(seed))
    expect run_world(worlds.World { ..world, propose: false }) == run_world(worlds.busy_world(seed))
  })
}

// Runs the command on a random plan, compares it with the model, and returns a record of the run.
fn run_against_model(seed: u64, make: fn(u64) -> worlds.World) -> Text {
  world = make(seed)
  result = run_world(world)
  expected = model.answer(world)
  expect (seed, result.exit_code, result.stdout) == (seed, expected.exit_code, expected.stdout)
  expect if expected.refusal is some(refusal) {
    result.stderr.contains(refusal.words)
  } else {
    result.stderr.is_empty()
  }

  "{result.stdout}{result.stderr}{world.swaps.size} swaps, exit {result.exit_code}"
}

test "agrees with the model" (seed: u64) with scenarios {
  play(() => { _ = run_against_model(seed, worlds.random_world) })
}

test "agrees with the model on fixed plans, which have every kind of answer" with scenarios {
  set_time_limit(120s)
  var runs = List<Text>()
  play(() => {
    for seed in 0..6000 { runs.push(run_against_model(u64(seed), worlds.random_world)) }
  })

  kinds_of_answer: List<Text> = [
    "Trouble for 0 of 3",
    "Trouble for 3 of 3",
    "BREAKS A LIMIT",
    "IS GROUNDED",
    "flying hours",
    "landings",
    "runs out",
    "needs a visit",
    "isn't finished until",
    "closed for that work then",
    "closes too soon",
    "isn't qualified",
    "is too short",
    "booked for only",
    "counts, but",
    "throughout",
    "open for only",
    "isn't at",
    "over by the time",
    "none in this plan",
    "chance: C",
    "duecheck: --swap",
    "exchanges no flights",
    "duecheck: flights.csv",
    "0 swaps, exit 1",
    "1 swaps, exit 1",
    "3 swaps, exit 1",
  ]
  expect kinds_of_answer.filter(words => runs.count(each => each.contains(words)) < 100) == []
}

test "agrees with the model about hangars" (seed: u64) with scenarios {
  play(() => { _ = run_against_model(seed, worlds.busy_world) })
}

test "agrees with the model on fixed plans whose bays are in demand" with scenarios {
  set_time_limit(120s)
  var runs = List<Text>()
  play(() => {
    for seed in 0..1500 { runs.push(run_against_model(u64(seed), worlds.busy_world)) }
  })

  kinds_of_answer: List<Text> = ["LGW IS OVERBOOKED", "R, P, ", "none with a bay", "none in this"]
  expect kinds_of_answer.filter(words => runs.count(each => each.contains(words)) < 25) == []
}

test "agrees with the model about proposals" (seed: u64) with scenarios {
  play(() => { _ = run_against_model(seed, worlds.proposing_world) })
}

test "agrees with the model on fixed plans with proposals" with scenarios {
  set_time_limit(120s)
  var runs = List<Text>()
  play(() => {
    for seed in 0..1500 {
      runs.push(run_against_model(u64(seed), worlds.proposing_world))
    }
  })

  kinds_of_answer: List<Text> = [
    "No visits are", "Proposed,", "Trouble for 0 of", "OVERBOOKED", "none with a bay",
    "1 swaps, exit 1",
  ]
  expect kinds_of_answer.filter(words => runs.count(each => each.contains(words)) < 25) == []
}

test "agrees with the model about margins" (seed: u64) with scenarios {
  play(() => { _ = run_against_model(seed, worlds.margin_world) })
}

test "agrees with the model on fixed plans with margins, which often change the answer"
    with scenarios {
  set_time_limit(120s)
  var changed = 0
  play(() => {
    for seed in 0..1500 {
      run = run_against_model(u64(seed), worlds.margin_world)
      if not run.starts_with(run_world(worlds.proposing_world(u64(seed))).stdout) { changed += 1 }
    }
  })

  expect changed >= 500
}

test "agrees with the model about longer programmes" (seed: u64) with scenarios {
  play(() => { _ = run_against_model(seed, worlds.itemised_world) })
}

test "agrees with the model on fixed plans with longer programmes" with scenarios {
  set_time_limit(120s)
  var runs = List<Text>()
  play(() => {
    for seed in 0..500 {
      runs.push(run_against_model(u64(seed), worlds.itemised_world))
    }
  })

  expect runs.count(each => each.lines().count(line => line.contains(",2027-")) >= 6) >= 100
}
