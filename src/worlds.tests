// Makes up plans for the model, and writes them as CSV files. Times are minutes since 2027 began.
import random { Rng }
import ./load

pub const day = 24 * 60
pub const weekdays: List<Text> = ["Mon", "Tue", "Wed", "Thu", "Fri", "Sat", "Sun"]

const stations: List<Text> = ["LGW", "EDI", "INV"]
const type_names: List<Text> = ["E190", "ATR"]
const tails: List<Text> = ["R", "P", "Q"]
const kind_names: List<Text> = ["A", "B", "C", "D", "E", "F", "G", "H"]

// A shift that opens on `days` days in a row, from the weekday `first_day`. Monday is 0.
pub data Opening { station: Text, first_day: Int, days: Int, opens: Int, length: Int }

// A kind of inspection. A limit of 0 means that there's none.
pub data Kind {
  name: Text,
  minutes: Int,
  landings: Int,
  days: Int,
  ground: Int,
  includes: List<Int>,  // Only those that it includes directly.
  openings: List<Opening>,
}

pub fn Kind.is_qualified(self, station: Str) -> Bool {
  @openings.any(row => row.station == station)
}

pub data Count { minutes: Int, landings: Int, done: Int }
pub data Hop { name: Text, from: Text, to: Text, departs: Int, arrives: Int }
pub data Booking { station: Text, kind: Int, starts: Int, ends: Int }

pub data Plane {
  tail: Text,
  model: Int,
  station: Text,
  as_of: Int,
  counts: List<Count>,
  hops: List<Hop>,
  bookings: List<Booking>,
}

// `first` and `second` are positions in the fleet.
pub data Swap { first: Int, second: Int, from: Int }

pub data Shed { station: Text, bays: Int, kinds: List<Int> }

// The types use the same names for different inspections, so a mix-up gives a wrong answer.
pub data World {
  types: List<List<Kind>>,
  fleet: List<Plane>,
  swaps: List<Swap>,
  until: Int?,
  sheds: List<Shed> = [],
  propose: Bool = false,
  margin: Int? = none,
}

// Lengths of time are whole hours unless `is_ragged`, so that ties are common.
type Dice { rng: Rng, is_ragged: Bool, kind_count: Size = 3 }

fn Dice.below(edit self, count: Int) -> Int { @rng.below(count) }

fn Dice.station(edit self) -> Text { stations[@below(stations.size)] }

// Returns at least `low` hours, and less than `high`. A ragged length often misses a tie by a
// minute.
fn Dice.hours(edit self, low: Int, high: Int) -> Int {
  whole = (low + @below(high - low)) * 60
  if @is_ragged { whole + [0, 0, 1, 59, @below(60)][@below(5)] } else { whole }
}

fn Dice.opening(edit self) -> Opening {
  length = min(@hours(1, 26), day)
  opens = if length == day { 0 } else { @hours(0, 24) }
  Opening { station: @station(), first_day: @below(7), days: min(1 + @below(12), 7), opens, length }
}

// A kind may include any of a lower rank, whether it's listed before or after.
fn Dice.kinds(edit self) -> List<Kind> {
  var ranks = List.filled_by(@kind_count, at => Int(at))
  @rng.shuffle(edit ranks)

  var kinds = List<Kind>()
  for at, name in kind_names[..@kind_count] {
    minutes = @below(2) * @hours(3, 23)
    landings = @below(2) * (2 + @below(10))
    days = if minutes + landings == 0 or @below(2) == 0 { 1 + @below(6) } else { 0 }
    var includes = List<Int>(), openings = List<Opening>()
    for other, rank in ranks {
      if rank < ranks[at] and @below(2) == 0 { includes.push(other) }
    }

    for _ in 0..@below(6) { openings.push(@opening()) }
    kinds.push(Kind { name, minutes, landings, days, ground: @hours(1, 6), includes, openings })
  }

  kinds
}

// Returns when the last flight lands.
pub fn Plane.parked(self) -> Int { @hops.last()?.arrives else @as_of }

pub fn World.last_landing(self) -> Int {
  @fleet.map(plane => plane.parked()).max() else panic("there's an aircraft")
}

pub fn World.watch_ends(self) -> Int { @until else @last_landing() }

pub fn Plane.last_station(self) -> Text { @hops.last()?.to else @station }

fn Dice.plane(edit self, tail: Str, start: Int) -> Plane {
  as_of = start + @hours(0, 3)
  model = @below(type_names.size)
  var plane = Plane { tail, model, station: @station(), as_of, counts: [], hops: [], bookings: [] }
  for _ in 0..@kind_count {
    plane.counts.push(Count {
      minutes: @hours(0, 4),
      landings: @below(3),
      done: as_of - @hours(0, 26),
    })
  }

  for number in 0..@below(7) {
    from = plane.hops.last()?.to else plane.station
    departs = plane.parked() + @hours(0, 14)
    arrives = departs + @hours(1, 4)
    plane.hops.push(Hop { name: "{tail}{number}", from, to: @station(), departs, arrives })
  }

  for _ in 0..@below(9) {
    starts = as_of + @hours(-4, (plane.parked() - as_of) / 60 + 16)
    ends = starts + @hours(1, 25)
    plane.bookings.push(Booking { station: @station(), kind: @below(@kind_count), starts, ends })
  }

  plane
}

// Its work may be finished just before the watch ends, or some time after.
fn Dice.late_booking(edit self, plane: Plane, watch_ends: Int) -> Booking {
  starts = watch_ends + @hours(-6, 6)
  ends = starts + @hours(1, 72)
  Booking { station: plane.last_station(), kind: @below(@kind_count), starts, ends }
}

// A daily shift where the plane is parked. It's open when a kind's days from before the plan run
// out, and closes within a minute of when that work would end.
fn Dice.tight_opening(edit self, plane: Plane, kind: Kind, count: Count) -> Opening {
  early = @hours(0, 3)
  opens = (count.done - early) % day
  length = early + kind.ground - 1 + @below(3)
  Opening { station: plane.last_station(), first_day: 0, days: 7, opens, length }
}

// Has one flight leave from another station, or a minute before the aircraft is there.
fn Dice.break_route(edit self, edit plane: Plane) {
  if plane.hops.is_empty() { return }
  at = @below(plane.hops.size)
  if @below(2) == 0 {
    plane.hops[at].from = "JER"
  } else {
    plane.hops[at].departs = (plane.hops.get(at - 1)?.arrives else plane.as_of) - 1
  }
}

// The time is often that of a departure, or the minute after it.
fn Dice.swap(edit self, fleet: [Plane]) -> Swap {
  first = @below(fleet.size)
  second = (first + 1 + @below(fleet.size - 1)) % fleet.size
  plane = fleet[first]
  near = plane.hops.get(@below(plane.hops.size + 1))?.departs else plane.parked()
  Swap { first, second, from: near + [0, 1, @hours(-9, 9)][@below(3)] }
}

fn Plane.can_fly(self) -> Bool {
  var station = @station, landed = @as_of
  for hop in @hops {
    if hop.from != station or hop.departs < landed { return false }
    station = hop.to
    landed = hop.arrives
  }

  true
}

pub table Refusal | words: Str {
  cannot_fly      | " can't fly "
  empty_swap      | ": it exchanges no flights"
}

// Returns the fleet after its swaps. It fails if at any point the fleet couldn't fly its flights,
// or a swap moves none.
pub fn World.swapped_fleet(self) -> List<Plane> {
  var fleet = @fleet
  for made in @swaps {
    if not fleet.all(plane => plane.can_fly()) { fail Refusal.cannot_fly }
    before = copy fleet
    for (taker, giver) in [(made.first, made.second), (made.second, made.first)] {
      fleet[taker].hops.retain(hop => hop.departs < made.from)
      for hop in before[giver].hops {
        if hop.departs >= made.from { fleet[taker].hops.push(hop) }
      }
    }

    if fleet == before { fail Refusal.empty_swap }
  }

  if not fleet.all(plane => plane.can_fly()) { fail Refusal.cannot_fly }
  fleet
}

// The plan starts on any day of the week, and all of its times are in January.
pub fn random_world(seed: u64) -> World {
  var dice = Dice { rng: random.new(seed), is_ragged: seed % 2 == 1 }
  var world = World { types: [dice.kinds(), dice.kinds()], fleet: [], swaps: [], until: none }
  start = (2 + dice.below(7)) * day
  for tail in tails[..1 + dice.below(tails.size)] { world.fleet.push(dice.plane(tail, start)) }
  if dice.below(2) == 0 { world.until = world.last_landing() + dice.hours(0, 40) }

  // Most swaps are refused, so only a few of those are kept.
  for _ in 0..dice.below(5) * (world.fleet.size - 1) {
    world.swaps.push(dice.swap(world.fleet))
    _ = world.swapped_fleet() catch _ {
      if dice.below(20) > 0 { _ = world.swaps.pop() }
    }
  }

  if dice.below(20) == 0 {
    dice.break_route(edit world.fleet[dice.below(world.fleet.size)])
  }

  watch_ends = world.watch_ends()
  for edit plane in world.fleet {
    for _ in 0..dice.below(3) { plane.bookings.push(dice.late_booking(plane, watch_ends)) }
  }

  for plane in world.fleet {
    for at, edit kind in world.types[plane.model] {
      if kind.days > 0 and dice.below(4) == 0 {
        kind.openings.push(dice.tight_opening(plane, kind, plane.counts[at]))
      }
    }
  }

  world
}

fn Dice.shed(edit self, station: Str) -> Shed {
  var kinds = List<Int>()
  for _ in 0..1 + @below(3) { kinds.push(@below(@kind_count)) }
  Shed { station, bays: 1 + @below(3) / 2, kinds }
}

// A plan with more aircraft, longer opening hours and some hangars, so that bays are in demand.
pub fn busy_world(seed: u64) -> World {
  var world = random_world(seed)
  var dice = Dice { rng: random.new(~seed), is_ragged: seed % 2 == 1 }
  start = world.fleet[0].as_of / day * day
  for tail in ["N", "S"] { world.fleet.push(dice.plane(tail, start)) }
  world.until = world.last_landing() + dice.hours(0, 60)

  for edit kinds in world.types {
    for edit kind in kinds {
      for _ in 0..dice.below(4) { kind.openings.push(Opening { ..dice.opening(), days: 7 }) }
    }
  }

  most_bookings = dice.below(6)
  for edit plane in world.fleet { plane.bookings.truncate(most_bookings) }

  for station in stations {
    is_listed = world.types.any(kinds => kinds.any(kind => kind.is_qualified(station)))
    if is_listed and dice.below(5) > 0 { world.sheds.push(dice.shed(station)) }
  }

  dice.rng.shuffle(edit world.sheds)
  world
}

pub fn proposing_world(seed: u64) -> World { World { ..busy_world(seed), propose: true } }

// The margin is often a whole hour, so that it ties, and is sometimes longer than any stop.
pub fn margin_world(seed: u64) -> World {
  var dice = Dice { rng: random.new(seed +% 1), is_ragged: seed % 2 == 1 }
  margin = [1, 30, 60, dice.hours(0, 4), dice.hours(0, 16)][dice.below(5)]
  World { ..proposing_world(seed), margin }
}

// Each type has eight inspections and long opening hours, so an aircraft has many proposals, which
// often do each other's work.
pub fn itemised_world(seed: u64) -> World {
  var dice = Dice { rng: random.new(seed), is_ragged: seed % 2 == 1, kind_count: kind_names.size }
  var world = World { types: [dice.kinds(), dice.kinds()], fleet: [], swaps: [], until: none }
  for edit kinds in world.types {
    for edit kind in kinds {
      kind.includes.truncate(dice.below(3))
      if kind.days > 2 { kind.days -= 2 }
      for station in stations {
        kind.openings.push(Opening { ..dice.opening(), station, days: 7 })
      }
    }
  }

  start = (2 + dice.below(7)) * day
  for tail in tails[..2] { world.fleet.push(dice.plane(tail, start)) }
  until = world.last_landing() + dice.hours(0, 60)
  sheds = [dice.shed(stations[0])]
  World { ..world, until, sheds, propose: true, margin: dice.below(2) * 30 }
}

pub fn length_text(minutes: Int) -> Text { "{minutes / 60}:{(minutes % 60).zero_pad(2)}" }

pub fn time_text(minute: Int) -> Text {
  "2027-01-{(minute / day + 1).zero_pad(2)}T{length_text(minute % day).pad_start(5, '0')}"
}

fn limit_text(limit: Int) -> Text {
  if limit == 0 { "" } else { "{limit}" }
}

fn Opening.cells(self) -> Text {
  days = "{weekdays[@first_day]}-{weekdays[(@first_day + @days - 1) % 7]}"
  if @length == day { return "{days},00:00,24:00" }
  "{days},{length_text(@opens)},{length_text((@opens + @length) % day)}"
}

fn Shed.cells(self) -> Text {
  "{@station},{@bays},{@kinds.map(kind => kind_names[kind]).join(";")}"
}

fn add_type(edit files: load.Files, model: Str, kinds: [Kind]) {
  for kind in kinds {
    hours = if kind.minutes == 0 { "" } else { length_text(kind.minutes) }
    limits = "{hours},{limit_text(kind.landings)},{limit_text(kind.days)}"
    includes = kind.includes.map(other => kinds[other].name).join(";")
    files.inspections.add("{model},{kind.name},{limits},{length_text(kind.ground)},{includes}\n")
    for row in kind.openings {
      files.stations.add("{row.station},{model},{kind.name},{row.cells()}\n")
    }
  }
}

fn add_plane(edit files: load.Files, plane: Plane) {
  model = type_names[plane.model]
  files.aircraft.add("{plane.tail},{model},{plane.station},{time_text(plane.as_of)}\n")
  for kind, count in reverse plane.counts {
    counted = "{length_text(count.minutes)},{count.landings},{time_text(count.done)}"
    files.counters.add("{plane.tail},{kind_names[kind]},{counted}\n")
  }

  for _, hop in reverse plane.hops {
    times = "{time_text(hop.departs)},{time_text(hop.arrives)}"
    files.flights.add("{hop.name},{plane.tail},{hop.from},{hop.to},{times}\n")
  }

  for row in plane.bookings {
    times = "{time_text(row.starts)},{time_text(row.ends)}"
    files.visits.add("{plane.tail},{row.station},{kind_names[row.kind]},{times}\n")
  }
}

pub fn headings() -> load.Files {
  load.Files {
    inspections: "type,inspection,hours,landings,days,ground_time,includes\n",
    stations: "station,type,inspection,days,opens,closes\n",
    aircraft: "tail,type,station,as_of\n",
    counters: "tail,inspection,hours,landings,last_done\n",
    flights: "flight,tail,from,to,departs,arrives\n",
    visits: "tail,station,inspection,starts,ends\n",
  }
}

pub fn hangars_text(rows: [Text]) -> Text { "station,bays,inspections\n{rows.join("\n")}" }

pub fn World.files(self) -> load.Files {
  var files = headings()
  for model, kinds in @types { add_type(edit files, type_names[model], kinds) }
  for plane in @fleet { add_plane(edit files, plane) }
  if not @sheds.is_empty() {
    files.hangars = hangars_text(@sheds.map(shed => shed.cells()))
  }

  files
}

// Returns the options for the command line.
pub fn World.options(self) -> Text {
  var options = ""
  for made in @swaps {
    pair = "{@fleet[made.first].tail},{@fleet[made.second].tail}"
    options.add(" --swap {pair},{time_text(made.from)}")
  }

  if @until is some(until) { options.add(" --until {time_text(until)}") }
  if @propose { options.add(" --propose") }
  if @margin is some(margin) { options.add(" --margin {margin}") }
  options
}
