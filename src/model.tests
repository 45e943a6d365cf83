// A slow model that writes the whole report for a plan. It looks at a station one minute at a time,
// and finds a last chance by trying every visit. It calls none of the checker's code.
import ./worlds {
  Booking, Count, Kind, Opening, Plane, Refusal, Shed, World, day, length_text, time_text, weekdays,
}

// Some time on the ground.
data Stay { station: Text, from: Int, to: Int }

// 2027 began on a Friday.
fn weekday(minute: Int) -> Int { (minute / day + 4) % 7 }

fn written(minute: Int) -> Text { time_text(minute).replace("T", " ") }

fn shown(minute: Int) -> Text { "{weekdays[weekday(minute)]} {written(minute)}" }

fn has_minute(row: Opening, minute: Int) -> Bool {
  opened = minute - (minute - row.opens) % day
  minute - opened < row.length and (weekday(opened) + 7 - row.first_day) % 7 < row.days
}

fn open_minutes(kind: Kind, stay: Stay) -> List<Int> {
  rows = kind.openings.filter(row => row.station == stay.station)
  var open = List<Int>()
  if rows.is_empty() { return open }
  for minute in stay.from..stay.to {
    if rows.any(row => has_minute(row, minute)) { open.push(minute) }
  }

  open
}

// Whether a station is open for a kind in every one of the `length` minutes from `now`.
fn is_open_for(kind: Kind, station: Str, now: Int, length: Int) -> Bool {
  open_minutes(kind, Stay { station, from: now, to: now + length }).size == length
}

// How far a count has to go to be over its limit: just to it, or at least one past it.
table Threshold | excess: Int {
  reached       | 0
  broken        | 1
}

fn is_over(kind: Kind, count: Count, now: Int, threshold: Threshold) -> Bool {
  excess = threshold.excess
  (kind.minutes > 0 and count.minutes >= kind.minutes + excess)
    or (kind.landings > 0 and count.landings >= kind.landings + excess)
    or (kind.days > 0 and now >= count.done + kind.days * day + excess)
}

// Returns a line for each of the limits that `is_over` finds.
fn limits_over(kind: Kind, count: Count, now: Int, threshold: Threshold) -> Text {
  var lines = List<Text>()
  if is_over(Kind { ..kind, landings: 0, days: 0 }, count, now, threshold) {
    limit = length_text(kind.minutes)
    lines.push("{length_text(count.minutes)} flying hours, against a limit of {limit}")
  }

  if is_over(Kind { ..kind, minutes: 0, days: 0 }, count, now, threshold) {
    lines.push("{count.landings} landings, against a limit of {kind.landings}")
  }

  if is_over(Kind { ..kind, minutes: 0, landings: 0 }, count, now, threshold) {
    limit = if kind.days == 1 { "1 day" } else { "{kind.days} days" }
    lines.push("its limit of {limit} runs out on {shown(count.done + kind.days * day)}")
  }

  lines.map(line => "  {kind.name}: {line}\n").join("")
}

// How many of a shed's bays other aircraft hold, in each minute of January.
data Crowd { shed: Shed, held: List<Int> }

// An aircraft, with the inspections of its type.
data Model { kinds: List<Kind>, plane: Plane, crowds: List<Crowd> = [] }

const end_of_january = 31 * day

fn Model.stays(self) -> List<Stay> {
  var stays: List<Stay> = [Stay { station: @plane.station, from: @plane.as_of, to: end_of_january }]
  for at, hop in @plane.hops {
    stays[at].to = hop.departs
    stays.push(Stay { station: hop.to, from: hop.arrives, to: end_of_january })
  }

  stays
}

fn Model.covers(self, larger: Int, kind: Int) -> Bool {
  larger == kind or @kinds[larger].includes.any(smaller => @covers(smaller, kind))
}

// Returns the inspections that would do for this one.
fn Model.covering(self, kind: Int) -> List<Kind> {
  var found = List<Kind>()
  for at, larger in @kinds {
    if @covers(at, kind) { found.push(larger) }
  }

  found
}

// Returns the stretches of a booking for which the aircraft is there.
fn Model.attended(self, booking: Booking) -> List<Stay> {
  @stays()
    .map(stay => Stay {
      ..stay,
      from: max(stay.from, booking.starts),
      to: min(stay.to, booking.ends),
    })
    .filter(stay => stay.station == booking.station and stay.from < stay.to)
}

// Returns when a booking's work is finished. It starts over if the aircraft leaves.
fn Model.finish(self, booking: Booking) -> Int? {
  kind = @kinds[booking.kind]
  for stay in @attended(booking) {
    if open_minutes(kind, stay).get(kind.ground - 1) is some(last) { return last + 1 }
  }

  none
}

// Returns the times at which the booked work resets a kind's counters.
fn Model.resets(self, kind: Int) -> List<Int> {
  @plane.bookings
    .filter(booking => @covers(booking.kind, kind))
    .filter_map(booking => @finish(booking))
}

// Returns a kind's counters at the time `now`, if it's reset at these times.
fn Model.count(self, kind: Int, resets: [Int], now: Int) -> Count {
  var count = @plane.counts[kind]
  for done in resets {
    if count.done < done <= now { count = Count { minutes: 0, landings: 0, done } }
  }

  for hop in @plane.hops {
    if count.done < hop.arrives <= now {
      count.minutes += hop.arrives - hop.departs
      count.landings += 1
    }
  }

  count
}

fn Model.needs_bay(self, shed: Shed, station: Str, kind: Int) -> Bool {
  station == shed.station and shed.kinds.any(listed => @covers(kind, listed))
}

fn Model.has_room(self, wanted: Booking) -> Bool {
  @crowds.all(crowd => {
    not @needs_bay(crowd.shed, wanted.station, wanted.kind)
      or crowd.held[wanted.starts..wanted.ends].all(count => count < crowd.shed.bays)
  })
}

// Says for each minute of January whether the aircraft holds one of a shed's bays.
fn Model.in_shed(self, shed: Shed) -> List<Bool> {
  var is_in = List.filled(end_of_january, false)
  for booking in @plane.bookings {
    if not @needs_bay(shed, booking.station, booking.kind) { continue }
    for minute in max(booking.starts, @plane.as_of)..booking.ends { is_in[minute] = true }
  }

  is_in
}

// A kind that has to be within its limits at the time `now`, as `is_over` judges that.
data Want { kind: Int, now: Int, threshold: Threshold }

data Offer { want: Want, words: Text, booking: Booking? = none }

// Tries every start from the latest back, and sees what the counters would read with that visit
// too.
fn Model.last_chance(self, want: Want, is_allowed: fn(Booking) -> Bool) -> Offer {
  Want { kind, now, threshold } = want
  var resets = @resets(kind), nothing = "none in this plan"
  resets.push(0)
  for position, stay in reverse @stays() {
    before = if @plane.hops.get(position) is some(hop) { " before {hop.name}" } else { "" }
    place = "{stay.station}{before}"
    var found = List<(Int, Offer)>()
    for index, larger in @kinds {
      if not @covers(index, kind) { continue }
      open = open_minutes(larger, Stay { ..stay, to: min(stay.to, now) })
      for at, starts in reverse open {
        finished = (open.get(at + larger.ground - 1) else continue) + 1
        resets[resets.size - 1] = finished
        if is_over(@kinds[kind], @count(kind, resets, now), now, threshold) { continue }
        booking = Booking { station: stay.station, kind: index, starts, ends: finished }
        if not is_allowed(booking) { continue }
        if not @has_room(booking) {
          nothing = "none with a bay free"
          continue
        }

        words = "{larger.name} at {place}, {shown(starts)} to {shown(finished)}"
        found.push((starts, Offer { want, words, booking }))
        break
      }
    }

    if found.min_by(((starts, _)) => -starts) is some((_, offer)) { return offer }
  }

  Offer { want, words: nothing }
}

// Says why none of these inspections can be done in a stay, or returns none if one can. The reason
// is that of the first one that the station is qualified for.
fn obstacle(kinds: [Kind], stay: Stay) -> Text? {
  if kinds.any(kind => open_minutes(kind, stay).size >= kind.ground) { return none }
  kind = kinds.first_where(each => each.is_qualified(stay.station))
    else return "{stay.station} isn't qualified for it"
  open = open_minutes(kind, stay).size
  if stay.to - stay.from < kind.ground {
    "{length_text(stay.to - stay.from)} on the ground at {stay.station} is too short"
  } else if open == 0 {
    "{stay.station} is closed for that work throughout"
  } else {
    "{stay.station} is open for only {length_text(open)} of that time"
  }
}

fn Model.odd_visits(self) -> Text {
  var lines = ""
  for booking in @plane.bookings.sorted_by(each => each.starts) {
    kind = @kinds[booking.kind]
    visit = "  The {kind.name} visit on {shown(booking.starts)}"
    if @finish(booking) is some(done) {
      hop = @plane.hops.first_where(each => done <= each.departs < booking.ends) else continue
      early = length_text(booking.ends - hop.departs)
      lines.add("{visit} counts, but {hop.name} departs {early} before it ends\n")
      continue
    }

    length = booking.ends - booking.starts
    reason = match @attended(booking).min_by(stay => stay.from - stay.to) {
      some(_) if kind.is_qualified(booking.station) and length < kind.ground =>
        "it's booked for only {length_text(length)}, and takes {length_text(kind.ground)}"
      some(longest) => obstacle([kind], longest) else panic("the work wasn't finished")
      none if booking.ends <= @plane.as_of => "it's over by the time the plan starts"
      none => "the aircraft isn't at {booking.station} then"
    }

    lines.add("{visit} resets nothing: {reason}\n")
    if booking.starts < @plane.as_of {
      as_of = shown(@plane.as_of)
      lines.add("    Time before {as_of}, when the aircraft's plan starts, doesn't count\n")
    }
  }

  lines
}

data Paragraph { trouble_at: Int?, text: Text, offers: List<Offer> }

fn Model.first_bad_hop(self) -> Paragraph? {
  resets = List.filled_by(@kinds.size, kind => @resets(kind))
  for at, hop in @plane.hops {
    var details = "", offers = List<Offer>()
    for index, kind in @kinds {
      count = @count(index, resets[index], hop.arrives)
      if not is_over(kind, count, hop.arrives, :broken) { continue }
      details.add(limits_over(kind, count, hop.arrives, :broken))
      if obstacle([kind] + @covering(index), @stays()[at]) is some(reason) {
        details.add("    It can't be done just before this flight: {reason}\n")
      }

      want = Want { kind: index, now: hop.arrives, threshold: :broken }
      offer = @last_chance(want, _ => true)
      details.add("    Last chance: {offer.words}\n")
      offers.push(offer)
    }

    if details.is_empty() { continue }
    flight = "{hop.name} {hop.from}-{hop.to}, {shown(hop.departs)} to {shown(hop.arrives)}"
    text = "{@plane.tail} BREAKS A LIMIT on {flight}\n{details}"
    return Paragraph { trouble_at: hop.departs, text, offers }
  }

  none
}

fn Model.watch_parked(self, until: Int) -> Paragraph {
  station = @stays()[@plane.hops.size].station
  counts = List.filled_by(@kinds.size, kind => @count(kind, @resets(kind), until))
  var is_due = List.filled(@kinds.size, false), details = "", trouble_at: Int? = none
  var offers = List<Offer>()
  for now in @plane.parked()..=until {
    for index, kind in @kinds {
      if is_due[index] or not is_over(kind, counts[index], now, :reached) { continue }
      is_due[index] = true
      details.add(limits_over(kind, counts[index], now, :reached))
      details.add("    It's due on {shown(now)}, and {station} ")
      late = @resets(index).filter(done => done > until).min()
      visit = late.map(done => "    Its visit isn't finished until {shown(done)}\n") else ""
      able = @covering(index).filter(larger => larger.is_qualified(station))
      if able.any(larger => is_open_for(larger, station, now, larger.ground)) {
        details.add("can do it then")
        details.add(if late is none { ", but it needs a visit\n" } else { "\n{visit}" })
        continue
      }

      reason = if able.is_empty() {
        "isn't qualified for it"
      } else if able.any(larger => is_open_for(larger, station, now, 1)) {
        "closes too soon to do it then"
      } else {
        "is closed for that work then"
      }

      offer = @last_chance(Want { kind: index, now, threshold: :reached }, _ => true)
      details.add("{reason}\n{visit}    Last chance: {offer.words}\n")
      offers.push(offer)
      trouble_at = trouble_at else now
    }
  }

  verdict = if trouble_at is none {
    "is clear"
  } else {
    "IS GROUNDED at {station}, where its plan ends"
  }

  Paragraph { trouble_at, text: "{@plane.tail} {verdict}\n{details}", offers }
}

fn Model.with_bookings(self, extra: [Booking]) -> Model {
  Model { ..self, plane: Plane { ..@plane, bookings: @plane.bookings + extra } }
}

// Returns the aircraft's paragraph as it would be with these bookings too.
fn Model.paragraph(self, until: Int, extra: [Booking] = []) -> Paragraph {
  model = @with_bookings(extra)
  model.first_bad_hop() else model.watch_parked(until)
}

// An aircraft that's clear comes after any trouble.
fn Model.trouble_at(self, until: Int, extra: [Booking] = []) -> Int {
  @paragraph(until, extra).trouble_at else end_of_january
}

// Returns by how many minutes a booking is too late to end `margin` minutes before the next flight.
fn Model.lateness(self, booking: Booking, margin: Int) -> Int {
  next = @plane.hops.first_where(hop => hop.departs >= booking.ends) else return 0
  max(margin - (next.departs - booking.ends), 0)
}

// Returns what's booked for an offer.
fn Model.bring_forward(self, offer: Offer, margin: Int) -> Booking? {
  offered = try offer.booking
  late = @lateness(offered, margin)
  if late == 0 { return offered }

  landed = @plane.hops.last_where(hop => hop.arrives <= offered.starts)?.arrives else @plane.as_of
  same_work = @last_chance(offer.want, other => {
    other.kind == offered.kind and other.starts >= landed and other.ends <= offered.ends - late
  })

  same_work.booking else @last_chance(offer.want, other => @lateness(other, margin) == 0).booking
}

fn Model.turn(self, until: Int, margin: Int) -> List<Booking> {
  var taken = List<Booking>()
  loop {
    model = @with_bookings(taken)
    offered = model.paragraph(until).offers.filter_map(offer => model.bring_forward(offer, margin))
    taken.push(offered.first() else break)
  }

  taken.sort_by(booking => (booking.starts, booking.kind))
  loop {
    trouble = @trouble_at(until, taken)
    spare = taken.first_where(each => {
      @trouble_at(until, taken.filter(other => other != each)) >= trouble
    }) else return taken

    taken = taken.filter(other => other != spare)
  }
}

// Returns the aircraft at position `at`, with the bays that the others hold.
fn among_others(sheds: [Shed], models: [Model], at: Int) -> Model {
  var model = models[at]
  for shed in sheds {
    var held = List.filled(end_of_january, 0)
    for index, other in models {
      if index == at { continue }
      for minute, is_in in other.in_shed(shed) { held[minute] += Int(is_in) }
    }

    model.crowds.push(Crowd { shed, held })
  }

  model
}

// Gives every aircraft a turn, books what it keeps, and returns the start of the output.
fn propose(sheds: [Shed], edit models: List<Model>, until: Int, margin: Int) -> Text {
  trouble = models.map(model => model.trouble_at(until))
  var rows = List<(Int, Int, Int, Text)>()
  for at in List.filled_by(models.size, at => Int(at)).sorted_by(at => trouble[at]) {
    model = among_others(sheds, models, at)
    for booking in model.turn(until, margin) {
      names = "{model.plane.tail},{booking.station},{model.kinds[booking.kind].name}"
      times = "{written(booking.starts)},{written(booking.ends)}"
      rows.push((booking.starts, at, booking.kind, "{names},{times}\n"))
      models[at].plane.bookings.push(booking)
    }
  }

  if rows.is_empty() { return "No visits are proposed\n\n" }
  listed = rows.sorted().map(row => row.3).join("")
  "Proposed, and not yet booked:\ntail,station,inspection,starts,ends\n{listed}\n"
}

// Returns a line for each stretch in which a shed has more aircraft than bays.
fn overbooked(sheds: [Shed], models: [Model]) -> Text {
  var lines = List<(Int, Text)>()
  for shed in sheds {
    is_in = models.map(model => model.in_shed(shed))
    var since: Int? = none
    for now in 0..end_of_january {
      if is_in.count(minutes => minutes[now]) > shed.bays {
        since = since else now
        continue
      }

      from = since.take() else continue
      var tails = List<Text>()
      for at, model in models {
        if is_in[at][from..now].has(true) { tails.push(model.plane.tail) }
      }

      times = "{shown(from)} to {shown(now)}"
      lines.push((from, "{shed.station} IS OVERBOOKED, {times}: {tails.join(", ")}\n"))
    }
  }

  lines.sorted_by(((from, _)) => from).map(((_, line)) => line).join("")
}

pub data Answer { exit_code: Int, stdout: Text, refusal: Refusal? = none }

pub fn answer(world: World) -> Answer {
  fleet = world.swapped_fleet() catch refusal {
    return Answer { exit_code: 2, stdout: "", refusal }
  }

  until = world.watch_ends()
  var troubled = List<Paragraph>(), clear = ""
  var models = fleet.map(plane => Model { kinds: world.types[plane.model], plane })
  margin = world.margin else 0
  proposed = if world.propose { propose(world.sheds, edit models, until, margin) } else { "" }
  for at in 0..models.size {
    model = among_others(world.sheds, models, at)
    var paragraph = model.paragraph(until)
    paragraph.text.add("{model.odd_visits()}\n")
    if paragraph.trouble_at is none { clear.add(paragraph.text) } else { troubled.push(paragraph) }
  }

  trouble = troubled.sorted_by(each => each.trouble_at else 0).map(each => each.text).join("")
  total = "Trouble for {troubled.size} of {fleet.size} aircraft, up to {shown(until)}"
  warnings = overbooked(world.sheds, models)
  exit_code = min(troubled.size + warnings.size, 1)
  Answer { exit_code, stdout: "{proposed}{trouble}{clear}{total}\n{warnings}" }
}
