// Compares the checker with a slow model, which lives through a random plan one hour at a time and
// finds a last chance by trying every visit. The model calls none of the checker's code.
import random
import ./chances
import ./load
import ./plan
import ./week

const stations = 3
const kinds = 3

// Each kind of inspection may include the one before it. A limit of 0 means that there's none.
data Kind { hours: Int, landings: Int, days: Int, ground: Int, includes_previous: Bool }
data Opening { station: Int, kind: Int, opens: Int, length: Int }
data Count { hours: Int, landings: Int, done: Int }
data Hop { from: Int, to: Int, departs: Int, arrives: Int }
data Booking { station: Int, kind: Int, starts: Int, ends: Int }

data World {
  kinds: List<Kind>,
  openings: List<Opening>,
  counts: List<Count>,
  hops: List<Hop>,
  bookings: List<Booking>,
  until: Int,
}

fn random_world(seed: u64) -> World {
  var rng = random.new(seed)
  var world = World { kinds: [], openings: [], counts: [], hops: [], bookings: [], until: 0 }
  for kind in 0..kinds {
    hours = rng.below(2) * (3 + rng.below(20))
    landings = rng.below(2) * (2 + rng.below(10))
    days = if hours + landings == 0 or rng.below(2) == 0 { 1 + rng.below(6) } else { 0 }
    includes_previous = kind > 0 and rng.below(3) > 0
    world.kinds.push(Kind { hours, landings, days, ground: 1 + rng.below(5), includes_previous })
    world.counts.push(Count { hours: rng.below(4), landings: rng.below(3), done: -rng.below(20) })
  }

  for _ in 0..7 {
    world.openings.push(Opening {
      station: rng.below(stations),
      kind: rng.below(kinds),
      opens: rng.below(24),
      length: 1 + rng.below(23),
    })
  }

  var place = 0, now = 0
  for _ in 0..rng.below(7) {
    departs = now + rng.below(14)
    hop = Hop { from: place, to: rng.below(stations), departs, arrives: departs + 1 + rng.below(3) }
    world.hops.push(hop)
    place = hop.to
    now = hop.arrives
  }

  world.until = now + rng.below(40)
  for _ in 0..rng.below(9) {
    starts = rng.below(now + 20) - 4
    world.bookings.push(Booking {
      station: rng.below(stations),
      kind: rng.below(kinds),
      starts,
      ends: starts + 1 + rng.below(24),
    })
  }

  world
}

// Hour 0 is the start of 1970-01-11.
const first_hour = 240

fn time_text(hour: Int) -> Text {
  "1970-01-{((first_hour + hour) / 24 + 1).zero_pad(2)} {(first_hour + hour) % 24}:00"
}

fn limit_text(limit: Int) -> Text {
  if limit == 0 { "" } else { "{limit}" }
}

fn World.files(self) -> load.Files {
  var files = load.Files {
    inspections: "type,inspection,hours,landings,days,ground_time,includes\n",
    stations: "station,type,inspection,days,opens,closes\n",
    aircraft: "tail,type,station,as_of\nT,M,0,{time_text(0)}\n",
    counters: "tail,inspection,hours,landings,last_done\n",
    flights: "flight,tail,from,to,departs,arrives\n",
    visits: "tail,station,inspection,starts,ends\n",
  }

  for at, kind in @kinds {
    limits = [kind.hours, kind.landings, kind.days].map(limit_text).join(",")
    includes = if kind.includes_previous { "{at - 1}" } else { "" }
    count = @counts[at]
    files.inspections.add("M,{at},{limits},{kind.ground},{includes}\n")
    files.counters.add("T,{at},{count.hours},{count.landings},{time_text(count.done)}\n")
  }

  for row in @openings {
    files.stations.add(
      "{row.station},M,{row.kind},daily,{row.opens}:00,{(row.opens + row.length) % 24}:00\n"
    )
  }

  for _, hop in reverse @hops {
    files.flights.add("F,T,{hop.from},{hop.to},{time_text(hop.departs)},{time_text(hop.arrives)}\n")
  }

  for row in @bookings {
    files.visits.add("T,{row.station},{row.kind},{time_text(row.starts)},{time_text(row.ends)}\n")
  }

  files
}

// Returns the station where the aircraft spends this hour, if it's known to be on the ground.
fn World.place(self, hour: Int) -> Int? {
  if hour < 0 or @hops.any(hop => hop.departs <= hour < hop.arrives) { return none }
  @hops.last_where(hop => hop.arrives <= hour)?.to else 0
}

fn World.can_work(self, station: Int, kind: Int, hour: Int) -> Bool {
  @openings.any(
    row => row.station == station
      and row.kind == kind
      and (hour - row.opens).floor_mod(24) < row.length
  )
}

fn World.covers(self, larger: Int, kind: Int) -> Bool {
  larger == kind or (@kinds[larger].includes_previous and @covers(larger - 1, kind))
}

// Returns when a booking's work is finished. It starts over if the aircraft leaves.
fn World.finish(self, booking: Booking) -> Int? {
  var worked = 0
  for hour in booking.starts..booking.ends {
    if @place(hour) != booking.station {
      worked = 0
      continue
    }

    if @can_work(booking.station, booking.kind, hour) { worked += 1 }
    if worked == @kinds[booking.kind].ground { return hour + 1 }
  }

  none
}

// Returns a kind's counters at the time `now`, with these bookings.
fn World.count(self, kind: Int, bookings: [Booking], now: Int) -> Count {
  resets =
    bookings.filter(booking => @covers(booking.kind, kind)).filter_map(booking => @finish(booking))
  var count = @counts[kind]
  for hour in 0..now {
    if @place(hour) is none { count.hours += 1 }
    if @hops.any(hop => hop.arrives == hour + 1) { count.landings += 1 }
    if resets.has(hour + 1) { count = Count { hours: 0, landings: 0, done: hour + 1 } }
  }

  count
}

// With a margin of 0 this asks whether a limit is reached, and with 1 whether it's broken.
fn Kind.is_over(self, count: Count, now: Int, margin: Int) -> Bool {
  (@hours > 0 and count.hours >= @hours + margin)
    or (@landings > 0 and count.landings >= @landings + margin)
    or (@days > 0 and now >= count.done + @days * 24 + margin)
}

fn World.last_chance(self, kind: Int, now: Int, margin: Int) -> Text {
  for starts in reverse 0..now {
    station = @place(starts) else continue
    var ends = starts
    while ends < now and @place(ends) is not none { ends += 1 }
    for larger in 0..kinds {
      if not @covers(larger, kind) { continue }
      booking = Booking { station, kind: larger, starts, ends }
      finished = @finish(booking) else continue
      if not @kinds[kind].is_over(@count(kind, @bookings + [booking], now), now, margin) {
        return "chance {larger} {starts} {finished}"
      }
    }
  }

  "no chance"
}

fn World.answer(self) -> List<Text> {
  var lines: List<Text> = ["wasted {@bookings.count(booking => @finish(booking) is none)}"]
  for at, hop in @hops {
    for kind in 0..kinds {
      count = @count(kind, @bookings, hop.arrives)
      if not @kinds[kind].is_over(count, hop.arrives, 1) { continue }
      counted = "{count.hours} {count.landings} {count.done}"
      lines.push("flight {at} breaks {kind} with {counted}, {@last_chance(kind, hop.arrives, 1)}")
    }

    if lines.size > 1 { return lines }
  }

  parked = @hops.last()?.arrives else 0
  station = @place(parked) else panic("it has landed")
  for kind in 0..kinds {
    count = @count(kind, @bookings, @until + 50)  // Every booking has ended by then.
    for now in parked..=@until {
      if not @kinds[kind].is_over(count, now, 0) { continue }
      rows = @openings.filter(row => row.station == station and @covers(row.kind, kind))
      is_open = rows.any(row => @can_work(station, row.kind, now))
      readiness = if is_open {
        "open"
      } else if rows.is_empty() {
        "not_qualified"
      } else {
        "closed"
      }

      lines.push("{kind} is due at {now}, {readiness}, {@last_chance(kind, now, 0)}")
      break
    }
  }

  lines
}

fn whole_hours(minutes: Int) -> Int {
  expect minutes % 60 == 0
  minutes / 60
}

fn hour_of(minute: Int) -> Int { whole_hours(minute) - first_hour }

fn chance_text(last_chance: chances.Chance?) -> Text {
  chance = last_chance else return "no chance"
  "chance {chance.inspection} {hour_of(chance.starts)} {hour_of(chance.finished)}"
}

fn checkers_answer(world: World) -> List<Text> {
  loaded = load.read_plan(world.files())
  findings = week.fly(
    plan.inspections_of(loaded.programs, "M"),
    loaded.fleet[0],
    (first_hour + world.until) * 60,
  )
  lines = match findings.verdict {
    :breaks(flight, overruns) => overruns.map(overrun => {
      count = overrun.counters
      counted = "{whole_hours(count.minutes)} {count.landings} {hour_of(count.last_done)}"
      "flight {flight} breaks {overrun.inspection} with {counted}, {chance_text(overrun.last_chance)}"
    })
    :completes(dues) => dues.map(due => {
      "{due.inspection} is due at {hour_of(due.at)}, {due.readiness.name}, {chance_text(due.last_chance)}"
    })
  }

  ["wasted {findings.wasted.size}"] + lines
}

test "agrees with the model" (seed: u64) {
  world = random_world(seed)
  expect checkers_answer(world).sorted() == world.answer().sorted()
}

test "agrees with the model on fixed plans, which have every kind of answer" {
  set_time_limit(120s)
  var answers = List<Text>()
  for seed in 0..5000 {
    world = random_world(u64(seed))
    expected = world.answer()
    expect (seed, checkers_answer(world).sorted()) == (seed, expected.sorted())
    answers.push(if expected.size == 1 { "clear" } else { expected.join("\n") })
  }

  for words in ["clear", "breaks", "open", "closed", "not_qualified", "no chance", "chance 2"] {
    expect answers.count(answer => answer.contains(words)) >= 100
  }
}
