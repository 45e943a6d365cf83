// These tests run the real main on a simulated machine, whose folder `plan` holds the example.
import server/scenarios { CommandResult, run_command, start_command }
import ./model
import ./worlds
import ./scenes/helpers { play, run_plan, run_world, take_last_chance, with_example }

test "--until can't cut the plan short" with scenarios {
  with_example(() => {
    expect run_command("plan --until 2027-01-15T17:59") == CommandResult {
      exit_code: 2,
      stderr: "duecheck: --until is before the plan's end, Fri 2027-01-15 18:00\n",
    }

    expect run_command("plan --until Friday").exit_code == 2
  })
}

test "a report that's lost isn't taken for a clear one" with scenarios {
  with_example(() => {
    take_last_chance()
    process = start_command("plan")
    process.close_output()
    expect process.wait_for_exit(1m) == 3
  })
}

// Returns the exit code, and the lines of the report that aren't details.
fn verdicts(result: CommandResult) -> (Int, Text) {
  (result.exit_code, result.stdout.lines().filter(line => not line.starts_with(" ")).join("\n"))
}

test "no visit that starts once the watch has ended changes a verdict" (seed: u64) with scenarios {
  world = worlds.random_world(seed)
  starts = world.watch_ends()
  var with_late_visits = copy world
  for edit plane in with_late_visits.fleet {
    station = plane.last_station()
    for kind in 0..plane.counts.size {
      plane.bookings.push(worlds.Booking { station, kind, starts, ends: starts + 14 * worlds.day })
    }
  }

  play(() => {
    expect verdicts(run_world(with_late_visits)) == verdicts(run_world(world))
  })
}

// Runs the command with these rows added to visits.csv.
fn run_with_rows(world: worlds.World, rows: [Str]) -> CommandResult {
  var files = world.files()
  files.visits.add(rows.join("\n"))
  run_plan(files, world.options())
}

fn lines_with(report: Str, words: Str) -> List<Str> {
  report.lines().filter(line => line.contains(words))
}

// Reads from a report when an aircraft's trouble starts.
fn trouble_in(report: Str, tail: Str) -> Int? {
  paragraph = report.split_text("\n\n").first_where(each => each.starts_with("{tail} "))
    else panic("each aircraft has a paragraph")
  if paragraph.starts_with("{tail} is clear") { return none }

  line = paragraph.lines().first_where(each => {
    each.contains("BREAKS") or (each.contains("It's due") and not each.contains("can do it"))
  }) else panic("trouble has a time")

  at = line.find_bytes("2027-") else panic("trouble has a time")
  clock.parse_time(line[at..at + 16]) else panic("trouble has a time")
}

// No flight of the row's aircraft departs during the visit, or within the margin after it.
fn expect_margin(world: worlds.World, row: Str) {
  [tail, _, _, starts, ends] = row.split(',').list() else panic("a row has five cells")
  plane = world.swapped_fleet().first_where(each => each.tail == tail)
    else panic("a row is for an aircraft")
  for hop in plane.hops {
    expect worlds.time_text(hop.departs) < starts.replace(" ", "T")
      or worlds.time_text(hop.departs - (world.margin else 0)) >= ends.replace(" ", "T")
  }
}

// The row would reset nothing if it started a minute later, or ended a minute sooner.
fn expect_tight(world: worlds.World, row: Str, report: Str) {
  [tail, station, name, starts, ends] = row.split(',').list() else panic("a row has five cells")
  from = clock.parse_time(starts) else panic("a row has times")
  to = clock.parse_time(ends) else panic("a row has times")
  shorter = [(from + 1, to), (from, to - 1)].map(((first, last)) => {
    "{tail},{station},{name},{clock.format_plain_time(first)},{clock.format_plain_time(last)}"
  })

  expect run_with_rows(world, shorter.map(each => each[..])).stdout.count("resets nothing")
    == report.count("resets nothing") + 2
}

// This looks only at what the command prints, and doesn't use the model.
fn check_pasted_proposals(seed: u64, make: fn(u64) -> worlds.World) {
  world = worlds.World { ..make(seed), propose: false }
  before = run_world(world)
  proposing = run_world(worlds.World { ..world, propose: true })
  (start, some(report)) = proposing.stdout.cut_text("\n\n") else {
    expect proposing == before and before.exit_code == 2
    return
  }

  rows = start.lines().filter(line => line.contains("2027-"))
  expect run_with_rows(world, rows)
    == CommandResult { exit_code: proposing.exit_code, stdout: report }
  expect lines_with(report, " visit on ").sorted()
    == lines_with(before.stdout, " visit on ").sorted()
  expect lines_with(report, "OVERBOOKED") == lines_with(before.stdout, "OVERBOOKED")
  expect proposing.exit_code == 1 or not report.contains("OVERBOOKED")

  for row in rows {
    expect_margin(world, row)
    expect_tight(world, row, report)
    (tail, _) = row.cut(',')
    without = run_with_rows(world, rows.filter(other => other != row)).stdout
    expect trouble_in(without, tail) is some(sooner)
      and sooner < (trouble_in(report, tail) else Int.max_value())
  }
}

test "pasted proposals give the same report, overbook nothing, and are all needed" (seed: u64)
    with scenarios {
  play(() => check_pasted_proposals(seed, worlds.busy_world))
}

test "pasted proposals hold up on fixed plans too" with scenarios {
  set_time_limit(120s)
  play(() => {
    for seed in 0..1000 { check_pasted_proposals(u64(seed), worlds.busy_world) }
  })
}

test "proposals leave the margin, and hold up when they're pasted" (seed: u64) with scenarios {
  play(() => check_pasted_proposals(seed, worlds.margin_world))
}

test "proposals with a margin hold up on fixed plans too" with scenarios {
  set_time_limit(120s)
  play(() => {
    for seed in 0..1000 { check_pasted_proposals(u64(seed), worlds.margin_world) }
  })
}

test "a margin changes nothing if it's 0, or without --propose" (seed: u64) with scenarios {
  world = worlds.margin_world(seed)
  play(() => {
    expect run_world(worlds.World { ..world, margin: 0 }) == run_world(worlds.proposing_world(seed))
    expect run_world(worlds.World { ..world, propose: false }) == run_world(worlds.busy_world(seed))
  })
}

// Runs the command on a random plan, compares it with the model, and returns a record of the run.
fn run_against_model(seed: u64, make: fn(u64) -> worlds.World) -> Text {
  world = make(seed)
  result = run_world(world)
  expected = model.answer(world)
  expect (seed, result.exit_code, result.stdout) == (seed, expected.exit_code, expected.stdout)
  expect if expected.refusal is some(refusal) {
    result.stderr.contains(refusal.words)
  } else {
    result.stderr.is_empty()
  }

  "{result.stdout}{result.stderr}{world.swaps.size} swaps, exit {result.exit_code}"
}

test "agrees with the model" (seed: u64) with scenarios {
  play(() => { _ = run_against_model(seed, worlds.random_world) })
}

test "agrees with the model on fixed plans, which have every kind of answer" with scenarios {
  set_time_limit(120s)
  var runs = List<Text>()
  play(() => {
    for seed in 0..6000 { runs.push(run_against_model(u64(seed), worlds.random_world)) }
  })

  kinds_of_answer: List<Text> = [
    "Trouble for 0 of 3",
    "Trouble for 3 of 3",
    "BREAKS A LIMIT",
    "IS GROUNDED",
    "flying hours",
    "landings",
    "runs out",
    "needs a visit",
    "isn't finished until",
    "closed for that work then",
    "closes too soon",
    "isn't qualified",
    "is too short",
    "booked for only",
    "counts, but",
    "throughout",
    "open for only",
    "isn't at",
    "over by the time",
    "none in this plan",
    "chance: C",
    "duecheck: --swap",
    "exchanges no flights",
    "duecheck: flights.csv",
    "0 swaps, exit 1",
    "1 swaps, exit 1",
    "3 swaps, exit 1",
  ]
  expect kinds_of_answer.filter(words => runs.count(each => each.contains(words)) < 100) == []
}

test "agrees with the model about hangars" (seed: u64) with scenarios {
  play(() => { _ = run_against_model(seed, worlds.busy_world) })
}

test "agrees with the model on fixed plans whose bays are in demand" with scenarios {
  set_time_limit(120s)
  var runs = List<Text>()
  play(() => {
    for seed in 0..1500 { runs.push(run_against_model(u64(seed), worlds.busy_world)) }
  })

  kinds_of_answer: List<Text> = ["LGW IS OVERBOOKED", "R, P, ", "none with a bay", "none in this"]
  expect kinds_of_answer.filter(words => runs.count(each => each.contains(words)) < 25) == []
}

test "agrees with the model about proposals" (seed: u64) with scenarios {
  play(() => { _ = run_against_model(seed, worlds.proposing_world) })
}

test "agrees with the model on fixed plans with proposals" with scenarios {
  set_time_limit(120s)
  var runs = List<Text>()
  play(() => {
    for seed in 0..1500 {
      runs.push(run_against_model(u64(seed), worlds.proposing_world))
    }
  })

  kinds_of_answer: List<Text> = [
    "No visits are", "Proposed,", "Trouble for 0 of", "OVERBOOKED", "none with a bay",
    "1 swaps, exit 1",
  ]
  expect kinds_of_answer.filter(words => runs.count(each => each.contains(words)) < 25) == []
}

test "agrees with the model about margins" (seed: u64) with scenarios {
  play(() => { _ = run_against_model(seed, worlds.margin_world) })
}

test "agrees with the model on fixed plans with margins, which often change the answer"
    with scenarios {
  set_time_limit(120s)
  var changed = 0
  play(() => {
    for seed in 0..1500 {
      run = run_against_model(u64(seed), worlds.margin_world)
      if not run.starts_with(run_world(worlds.proposing_world(u64(seed))).stdout) { changed += 1 }
    }
  })

  expect changed >= 500
}

test "agrees with the model about longer programmes" (seed: u64) with scenarios {
  play(() => { _ = run_against_model(seed, worlds.itemised_world) })
}

test "agrees with the model on fixed plans with longer programmes" with scenarios {
  set_time_limit(120s)
  var runs = List<Text>()
  play(() => {
    for seed in 0..500 {
      runs.push(run_against_model(u64(seed), worlds.itemised_world))
    }
  })

  expect runs.count(each => each.lines().count(line => line.contains(",2027-")) >= 6) >= 100
}
