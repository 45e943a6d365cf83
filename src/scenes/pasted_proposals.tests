// Pastes the proposals for random plans into visits.csv, and checks what the command then prints.
import server/scenarios { CommandResult }
import ../clock
import ../worlds
import ./helpers { play, run_plan, run_world }

// Runs the command with these rows added to visits.csv.
fn run_with_rows(world: worlds.World, rows: [Str]) -> CommandResult {
  var files = world.files()
  files.visits.add(rows.join("\n"))
  run_plan(files, world.options())
}

fn lines_with(report: Str, words: Str) -> List<Str> {
  report.lines().filter(line => line.contains(words))
}

// Reads from a report when an aircraft's trouble starts.
fn trouble_in(report: Str, tail: Str) -> Int? {
  paragraph = report.split_text("\n\n").first_where(each => each.starts_with("{tail} "))
    else panic("each aircraft has a paragraph")
  if paragraph.starts_with("{tail} is clear") { return none }

  line = paragraph.lines().first_where(each => {
    each.contains("BREAKS") or (each.contains("It's due") and not each.contains("can do it"))
  }) else panic("trouble has a time")

  at = line.find_bytes("2027-") else panic("trouble has a time")
  clock.parse_time(line[at..at + 16]) else panic("trouble has a time")
}

// No flight of the row's aircraft departs during the visit, or within the margin after it.
fn expect_margin(world: worlds.World, row: Str) {
  [tail, _, _, starts, ends] = row.split(',').list() else panic("a row has five cells")
  plane = world.swapped_fleet().first_where(each => each.tail == tail)
    else panic("a row is for an aircraft")
  for hop in plane.hops {
    expect worlds.time_text(hop.departs) < starts.replace(" ", "T")
      or worlds.time_text(hop.departs - (world.margin else 0)) >= ends.replace(" ", "T")
  }
}

// The row would reset nothing if it started a minute later, or ended a minute sooner.
fn expect_tight(world: worlds.World, row: Str, report: Str) {
  [tail, station, name, starts, ends] = row.split(',').list() else panic("a row has five cells")
  from = clock.parse_time(starts) else panic("a row has times")
  to = clock.parse_time(ends) else panic("a row has times")
  shorter = [(from + 1, to), (from, to - 1)].map(((first, last)) => {
    "{tail},{station},{name},{clock.format_plain_time(first)},{clock.format_plain_time(last)}"
  })

  expect run_with_rows(world, shorter.map(each => each[..])).stdout.count("resets nothing")
    == report.count("resets nothing") + 2
}

// This looks only at what the command prints, and doesn't use the model.
fn check_pasted_proposals(seed: u64, make: fn(u64) -> worlds.World) {
  world = worlds.World { ..make(seed), propose: false }
  before = run_world(world)
  proposing = run_world(worlds.World { ..world, propose: true })
  (start, some(report)) = proposing.stdout.cut_text("\n\n") else {
    expect proposing == before and before.exit_code == 2
    return
  }

  rows = start.lines().filter(line => line.contains("2027-"))
  expect run_with_rows(world, rows)
    == CommandResult { exit_code: proposing.exit_code, stdout: report }
  expect lines_with(report, " visit on ").sorted()
    == lines_with(before.stdout, " visit on ").sorted()
  expect lines_with(report, "OVERBOOKED") == lines_with(before.stdout, "OVERBOOKED")
  expect proposing.exit_code == 1 or not report.contains("OVERBOOKED")

  for row in rows {
    expect_margin(world, row)
    expect_tight(world, row, report)
    (tail, _) = row.cut(',')
    without = run_with_rows(world, rows.filter(other => other != row)).stdout
    expect trouble_in(without, tail) is some(sooner)
      and sooner < (trouble_in(report, tail) else Int.max_value())
  }
}

test "pasted proposals give the same report, overbook nothing, and are all needed" (seed: u64)
    with scenarios {
  play(() => check_pasted_proposals(seed, worlds.busy_world))
}

test "pasted proposals hold up on fixed plans too" with scenarios {
  set_time_limit(120s)
  play(() => {
    for seed in 0..1000 { check_pasted_proposals(u64(seed), worlds.busy_world) }
  })
}

test "proposals leave the margin, and hold up when they're pasted" (seed: u64) with scenarios {
  play(() => check_pasted_proposals(seed, worlds.margin_world))
}

test "proposals with a margin hold up on fixed plans too" with scenarios {
  set_time_limit(120s)
  play(() => {
    for seed in 0..1000 { check_pasted_proposals(u64(seed), worlds.margin_world) }
  })
}
