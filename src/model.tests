// Compares the checker with a slow model, which looks at a station one minute at a time and finds a
// last chance by trying every visit. The model calls none of the checker's code.
import ./chances
import ./load
import ./plan
import ./week
import ./worlds { Booking, Count, Kind, Opening, Plane, World, day, random_world }

// Some time on the ground.
data Stay { station: Text, from: Int, to: Int }

// 2027 began on a Friday.
fn weekday(minute: Int) -> Int { (minute / day + 4) % 7 }

fn has_minute(row: Opening, minute: Int) -> Bool {
  opened = minute - (minute - row.opens) % day
  minute - opened < row.length and (weekday(opened) + 7 - row.first_day) % 7 < row.days
}

fn is_qualified(kind: Kind, station: Str) -> Bool {
  kind.openings.any(row => row.station == station)
}

fn open_minutes(kind: Kind, stay: Stay) -> List<Int> {
  rows = kind.openings.filter(row => row.station == stay.station)
  var open = List<Int>()
  if rows.is_empty() { return open }
  for minute in stay.from..stay.to {
    if rows.any(row => has_minute(row, minute)) { open.push(minute) }
  }

  open
}

// With a margin of 0 this asks whether a limit is reached, and with 1 whether it's broken.
fn is_over(kind: Kind, count: Count, now: Int, margin: Int) -> Bool {
  (kind.minutes > 0 and count.minutes >= kind.minutes + margin)
    or (kind.landings > 0 and count.landings >= kind.landings + margin)
    or (kind.days > 0 and now >= count.done + kind.days * day + margin)
}

// An aircraft, with the inspections of its type.
data Model { kinds: List<Kind>, plane: Plane }

const end_of_january = 31 * day

fn Model.stays(self) -> List<Stay> {
  var stays: List<Stay> = [Stay { station: @plane.station, from: @plane.as_of, to: end_of_january }]
  for at, hop in @plane.hops {
    stays[at].to = hop.departs
    stays.push(Stay { station: hop.to, from: hop.arrives, to: end_of_january })
  }

  stays
}

fn Model.covers(self, larger: Int, kind: Int) -> Bool {
  larger == kind or @kinds[larger].includes.any(smaller => @covers(smaller, kind))
}

// Returns the inspections that would do for this one.
fn Model.covering(self, kind: Int) -> List<Kind> {
  var found = List<Kind>()
  for at, larger in @kinds {
    if @covers(at, kind) { found.push(larger) }
  }

  found
}

// Returns the stretches of a booking for which the aircraft is there.
fn Model.attended(self, booking: Booking) -> List<Stay> {
  @stays()
    .map(stay => Stay {
      ..stay,
      from: max(stay.from, booking.starts),
      to: min(stay.to, booking.ends),
    })
    .filter(stay => stay.station == booking.station and stay.from < stay.to)
}

// Returns when a booking's work is finished. It starts over if the aircraft leaves.
fn Model.finish(self, booking: Booking) -> Int? {
  kind = @kinds[booking.kind]
  for stay in @attended(booking) {
    if open_minutes(kind, stay).get(kind.ground - 1) is some(last) { return last + 1 }
  }

  none
}

// Returns the times at which the booked work resets a kind's counters.
fn Model.resets(self, kind: Int) -> List<Int> {
  @plane.bookings
    .filter(booking => @covers(booking.kind, kind))
    .filter_map(booking => @finish(booking))
}

// Returns a kind's counters at the time `now`, if it's reset at these times.
fn Model.count(self, kind: Int, resets: [Int], now: Int) -> Count {
  var count = @plane.counts[kind]
  for done in resets {
    if count.done < done <= now { count = Count { minutes: 0, landings: 0, done } }
  }

  for hop in @plane.hops {
    if count.done < hop.arrives <= now {
      count.minutes += hop.arrives - hop.departs
      count.landings += 1
    }
  }

  count
}

// Tries every start from the latest back, and sees what the counters would read with that visit
// too.
fn Model.last_chance(self, kind: Int, now: Int, margin: Int) -> Text {
  var resets = @resets(kind)
  resets.push(0)
  for _, stay in reverse @stays() {
    var found = List<(Int, Text)>()
    for larger in @covering(kind) {
      open = open_minutes(larger, Stay { ..stay, to: min(stay.to, now) })
      for at, starts in reverse open {
        finished = (open.get(at + larger.ground - 1) else continue) + 1
        resets[resets.size - 1] = finished
        if is_over(@kinds[kind], @count(kind, resets, now), now, margin) { continue }
        found.push((starts, "chance {larger.name} {starts} {finished}"))
        break
      }
    }

    if found.min_by(((starts, _)) => -starts) is some((_, words)) { return words }
  }

  "no chance"
}

fn Model.answer(self, until: Int) -> List<Text> {
  var lines: List<Text> = ["wasted {@plane.bookings.count(booking => @finish(booking) is none)}"]
  resets = List.filled_by(@kinds.size, kind => @resets(kind))
  for at, hop in @plane.hops {
    for index, kind in @kinds {
      count = @count(index, resets[index], hop.arrives)
      if not is_over(kind, count, hop.arrives, 1) { continue }
      counted = "{count.minutes} {count.landings} {count.done}"
      lines.push("flight {at} breaks {index} with {counted}, {@last_chance(index, hop.arrives, 1)}")
    }

    if lines.size > 1 { return lines }
  }

  station = @stays()[@plane.hops.size].station
  counts = List.filled_by(@kinds.size, kind => @count(kind, resets[kind], end_of_january))
  var is_due = List.filled(@kinds.size, false)
  for now in @plane.parked()..=until {
    for index, kind in @kinds {
      if is_due[index] or not is_over(kind, counts[index], now, 0) { continue }
      is_due[index] = true
      able = @covering(index).filter(larger => is_qualified(larger, station))
      minute = Stay { station, from: now, to: now + 1 }
      readiness = if able.is_empty() {
        "not_qualified"
      } else if able.all(larger => open_minutes(larger, minute).is_empty()) {
        "closed"
      } else {
        "open"
      }

      lines.push("{index} is due at {now}, {readiness}, {@last_chance(index, now, 0)}")
    }
  }

  lines
}

fn answer(world: World) -> List<Text> {
  Model { kinds: world.kinds, plane: world.plane }.answer(world.until)
}

// The checker counts minutes from 1970.
const new_year = 20_819 * day

fn chance_text(world: World, last_chance: chances.Chance?) -> Text {
  chance = last_chance else return "no chance"
  name = world.kinds[chance.inspection].name
  "chance {name} {chance.starts - new_year} {chance.finished - new_year}"
}

fn checkers_answer(world: World) -> List<Text> {
  loaded = load.read_plan(world.files())
  findings =
    week.fly(plan.inspections_of(loaded.programs, "M"), loaded.fleet[0], new_year + world.until)
  lines = match findings.verdict {
    :breaks(flight, overruns) => overruns.map(overrun => {
      count = overrun.counters
      counted = "{count.minutes} {count.landings} {count.last_done - new_year}"
      "flight {flight} breaks {overrun.inspection} with {counted}, {chance_text(world, overrun.last_chance)}"
    })
    :completes(dues) => dues.map(due => {
      "{due.inspection} is due at {due.at - new_year}, {due.readiness.name}, {chance_text(world, due.last_chance)}"
    })
  }

  ["wasted {findings.wasted.size}"] + lines
}

test "agrees with the model" (seed: u64) {
  world = random_world(seed)
  expect checkers_answer(world) == answer(world)
}

test "agrees with the model on fixed plans, which have every kind of answer" {
  set_time_limit(120s)
  var answers = List<Text>()
  for seed in 0..5000 {
    world = random_world(u64(seed))
    expected = answer(world)
    expect (seed, checkers_answer(world)) == (seed, expected)
    answers.push(if expected.size == 1 { "clear" } else { expected.join("\n") })
  }

  for words in ["clear", "breaks", "open", "closed", "not_qualified", "no chance", "chance C"] {
    expect answers.count(each => each.contains(words)) >= 100
  }
}
