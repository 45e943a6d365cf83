// Counts the aircraft in each hangar, and finds when there are more than it has bays for.
import ./clock { Minute }
import ./plan { Aircraft, Hangar, Inspection, Plan, Programs, Visit }
import ./tally { Stretch, Tally, are_apart, has_minute }

// How many of a hangar's bays are held at each minute.
pub data Occupancy { hangar: Hangar, in_use: Tally }

// An unbroken stretch with more aircraft than bays, and all that hold a bay at some time in it.
pub data Overbooking { station: Text, stretch: Stretch, tails: List<Text> }

// The times at which other aircraft leave one aircraft no bay in a hangar.
pub type Full { pub readonly hangar: Hangar, pub readonly stretches: List<Stretch> }
  claim are_apart(@stretches)

fn takes_bay(hangar: Hangar, station: Str, inspection: Inspection) -> Bool {
  claim result == needs_bay(hangar, station, inspection)

  station == hangar.station and hangar.inspections.any(name => inspection.covers(name))
}

// Returns when an aircraft holds one of a hangar's bays. Visits that overlap share a bay.
fn held_by(hangar: Hangar, programs: Programs, aircraft: Aircraft) -> List<Stretch> {
  claim are_apart(result)
  claim every at: Int {
    has_minute(result, at) == holds_bay(hangar, programs, aircraft, at)
  }

  inspections = plan.inspections_of(programs, aircraft.model)
  var booked = Tally.new()
  for index, visit in aircraft.visits {
    invariant every at: Int {
      booked.count_at(at) >= 0
        and (booked.count_at(at) > 0) == any earlier in aircraft.visits[..index] {
          aircraft.as_of <= at and takes_bay_at(hangar, inspections, earlier, at)
        }
    }

    from = max(visit.starts, aircraft.as_of)
    if from < visit.ends and takes_bay(hangar, visit.station, inspections[visit.inspection]) {
      booked.add(Stretch { from, to: visit.ends }, 1)
    }
  }

  booked.at_least(1)
}

// Counts an aircraft in if `by` is 1, and out again if it's -1.
fn Occupancy.count(edit self, programs: Programs, aircraft: Aircraft, by: Int) {
  claim @hangar == old @hangar
  claim every at: Int {
    @in_use.count_at(at)
      == (old @in_use).count_at(at)
        + if holds_bay(@hangar, programs, aircraft, at) { by } else { 0 }
  }

  held = held_by(@hangar, programs, aircraft)
  for index, stretch in held {
    invariant every at: Int {
      @in_use.count_at(at)
        == (old @in_use).count_at(at) + if has_minute(held[..index], at) { by } else { 0 }
    }

    @in_use.add(stretch, by)
  }
}

fn occupancy_of(hangar: Hangar, programs: Programs, fleet: [Aircraft]) -> Occupancy {
  claim is_occupancy(result, hangar, programs, fleet)

  var occupancy = Occupancy { hangar, in_use: Tally.new() }
  for aircraft in fleet { occupancy.count(programs, aircraft, 1) }
  occupancy
}

pub fn occupancies(checked: Plan) -> List<Occupancy> {
  claim are_occupancies(result, checked)

  checked.hangars.map(hangar => occupancy_of(hangar, checked.programs, checked.fleet))
}

// Replaces the aircraft at position `at`, and keeps the counts true.
pub fn replace_aircraft(
  edit changed: Plan,
  edit counted: List<Occupancy>,
  at: Size,
  take aircraft: Aircraft,
) {
  proved require are_occupancies(counted, changed)

  claim are_occupancies(counted, changed)
  claim identical(changed, Plan { ..old changed, fleet: changed.fleet })
  claim identical(changed.fleet, (old changed).fleet.with_item_at(at, old aircraft))

  for edit occupancy in counted {
    occupancy.count(changed.programs, changed.fleet[at], -1)
    occupancy.count(changed.programs, aircraft, 1)
  }

  changed.fleet[at] = aircraft
}

fn Occupancy.full_for(self, programs: Programs, aircraft: Aircraft) -> Full {
  claim result.hangar == @hangar
  claim every at: Int {
    has_minute(result.stretches, at)
      == (@in_use.count_at(at) - Int(holds_bay(@hangar, programs, aircraft, at)) >= @hangar.bays)
  }

  var others = copy self
  others.count(programs, aircraft, -1)
  Full { hangar: @hangar, stretches: others.in_use.at_least(@hangar.bays) }
}

// Returns when each hangar is full for one of the plan's aircraft.
pub fn full_for(checked: Plan, counted: [Occupancy], aircraft: Aircraft) -> List<Full> {
  proved require are_occupancies(counted, checked)

  claim are_full_for(result, checked, aircraft)

  counted.map(occupancy => occupancy.full_for(checked.programs, aircraft))
}

// Returns a stretch in which some work would find no bay, if there is one between the two times.
pub fn clash(
  full: [Full],
  station: Str,
  inspection: Inspection,
  from: Minute,
  to: Minute,
) -> Stretch? {
  require from < to

  claim (result is none) == has_room(full, station, inspection, from, to)
  claim if result is some(found) {
    found.from < to
      and from < found.to
      and every at in found.from..found.to { is_full(full, station, inspection, at) }
  }

  for each in full {
    if not takes_bay(each.hangar, station, inspection) { continue }
    if tally.first_overlap(each.stretches, from, to) is some(found) { return found }
  }

  none
}

// Returns the tails of those that hold a bay during a stretch. `held` has each aircraft's times.
fn holders(fleet: [Aircraft], held: [List<Stretch>], stretch: Stretch) -> List<Text> {
  proved require every times in held { are_apart(times) }

  var tails = List<Text>()
  for at, aircraft in fleet {
    if tally.first_overlap(held[at], stretch.from, stretch.to) is not none {
      tails.push(aircraft.tail)
    }
  }

  tails
}

fn Occupancy.overbookings(self, programs: Programs, fleet: [Aircraft]) -> List<Overbooking> {
  proved require is_occupancy(self, @hangar, programs, fleet)

  claim every each in result { is_overbooking(each, @hangar, programs, fleet) }
  claim are_all_shown(result, @hangar, programs, fleet)

  held = fleet.map(aircraft => held_by(@hangar, programs, aircraft))
  @in_use.at_least(@hangar.bays + 1).map(stretch => {
    Overbooking { station: @hangar.station, stretch, tails: holders(fleet, held, stretch) }
  })
}

// The soonest comes first, and those that start together are in the order of their hangars.
pub fn overbookings(checked: Plan, counted: [Occupancy]) -> List<Overbooking> {
  proved require are_occupancies(counted, checked)

  claim (result.size > 0) == is_overbooked(checked)
  claim are_overbookings(result, checked)

  var found = List<Overbooking>()
  for at, occupancy in counted {
    invariant every each in found {
      any hangar in checked.hangars {
        is_overbooking(each, hangar, checked.programs, checked.fleet)
      }
    }

    invariant every hangar in checked.hangars[..at] {
      are_all_shown(found, hangar, checked.programs, checked.fleet)
    }

    found.append(occupancy.overbookings(checked.programs, checked.fleet))
  }

  prove if found.first() is some(first) {
    any hangar in checked.hangars {
      bays_held(hangar, checked.programs, checked.fleet, first.stretch.from) > hangar.bays
    }
  }

  found.sorted_by(each => each.stretch.from)
}

// The work is at the hangar's station, and is listed there or includes something that is.
pub spec fn needs_bay(hangar: Hangar, station: Str, inspection: Inspection) -> Bool {
  station == hangar.station
    and any name in hangar.inspections { inspection.name == name or inspection.includes.has(name) }
}

// Whether the work is paused, or resets anything, makes no difference.
pub spec fn takes_bay_at(hangar: Hangar, inspections: [Inspection], visit: Visit, at: Int) -> Bool {
  visit.starts <= at < visit.ends
    and inspections.get(visit.inspection) is some(inspection)
    and needs_bay(hangar, visit.station, inspection)
}

pub spec fn holds_bay(hangar: Hangar, programs: Programs, aircraft: Aircraft, at: Int) -> Bool {
  inspections = programs.get(aircraft.model) else return false
  aircraft.as_of <= at
    and any visit in aircraft.visits { takes_bay_at(hangar, inspections, visit, at) }
}

pub spec fn bays_held(hangar: Hangar, programs: Programs, fleet: [Aircraft], at: Int) -> Int {
  fleet.count(aircraft => holds_bay(hangar, programs, aircraft, at))
}

// A hangar is full just when the other aircraft hold as many bays as it has.
pub spec fn are_full_for(full: [Full], checked: Plan, aircraft: Aircraft) -> Bool {
  full.size == checked.hangars.size and every index, hangar in checked.hangars {
    full[index].hangar == hangar and every at: Int {
      own = Int(holds_bay(hangar, checked.programs, aircraft, at))
      has_minute(full[index].stretches, at)
        == (bays_held(hangar, checked.programs, checked.fleet, at) - own >= hangar.bays)
    }
  }
}

pub spec fn is_full(full: [Full], station: Str, inspection: Inspection, at: Int) -> Bool {
  any each in full {
    needs_bay(each.hangar, station, inspection) and has_minute(each.stretches, at)
  }
}

// The work needs no bay, or has one free from `from` up to `to`.
pub spec fn has_room(
  full: [Full],
  station: Str,
  inspection: Inspection,
  from: Int,
  to: Int,
) -> Bool {
  every at in from..to { not is_full(full, station, inspection, at) }
}

pub spec fn is_overbooked(checked: Plan) -> Bool {
  any hangar in checked.hangars {
    any at: Int {
      bays_held(hangar, checked.programs, checked.fleet, at) > hangar.bays
    }
  }
}

// The hangar has more aircraft than bays throughout the stretch, and not just before or after it.
spec fn is_overbooking(
  found: Overbooking,
  hangar: Hangar,
  programs: Programs,
  fleet: [Aircraft],
) -> Bool {
  Stretch { from, to } = found.stretch
  found.station == hangar.station
    and (every at in from..to { bays_held(hangar, programs, fleet, at) > hangar.bays })
    and bays_held(hangar, programs, fleet, from - 1) <= hangar.bays
    and bays_held(hangar, programs, fleet, to) <= hangar.bays
}

spec fn are_all_shown(
  found: [Overbooking],
  hangar: Hangar,
  programs: Programs,
  fleet: [Aircraft],
) -> Bool {
  every at: Int {
    if bays_held(hangar, programs, fleet, at) > hangar.bays {
      any each in found {
        each.station == hangar.station and each.stretch.from <= at < each.stretch.to
      }
    }
  }
}

// These are just the stretches in which a hangar is overbooked.
pub spec fn are_overbookings(found: [Overbooking], checked: Plan) -> Bool {
  (every each in found {
    any hangar in checked.hangars {
      is_overbooking(each, hangar, checked.programs, checked.fleet)
    }
  })
    and every hangar in checked.hangars {
      are_all_shown(found, hangar, checked.programs, checked.fleet)
    }
}

spec fn is_occupancy(
  occupancy: Occupancy,
  hangar: Hangar,
  programs: Programs,
  fleet: [Aircraft],
) -> Bool {
  occupancy.hangar == hangar and every at: Int {
    occupancy.in_use.count_at(at) == bays_held(hangar, programs, fleet, at)
  }
}

pub spec fn are_occupancies(counted: [Occupancy], checked: Plan) -> Bool {
  counted.size == checked.hangars.size and every at, hangar in checked.hangars {
    is_occupancy(counted[at], hangar, checked.programs, checked.fleet)
  }
}
