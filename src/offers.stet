// Chooses the visit to propose for some trouble: its last chance, brought forward if it has to be
// to leave the margin.
import ./chances { Chance, is_free_chance, last_chance, leaves_margin }
import ./clock { Amount }
import ./hangars { Full, has_room }
import ./plan { Aircraft, Inspection, Stop, Visit }
import ./visits { is_tight }
import ./week { Goal }

fn visit_for(chance: Chance, aircraft: Aircraft) -> Visit {
  station = aircraft.stop(chance.stop).station
  Visit { station, inspection: chance.inspection, starts: chance.starts, ends: chance.finished }
}

// Returns the latest chance to do the same work in the same stop, and be finished by `ends`.
fn same_work_by(
  inspections: [Inspection],
  needed: Inspection,
  aircraft: Aircraft,
  goal: Goal,
  full: [Full],
  chance: Chance,
  ends: Int,
) -> Chance? {
  stop = aircraft.stop(chance.stop)
  if ends < stop.from { return none }

  (starts, finished) =
    try chances.latest_free_slot(inspections[chance.inspection], Stop { ..stop, to: ends }, full)
  earlier = Chance { ..chance, starts, finished }
  if chances.meets_goal(needed, aircraft, earlier, goal) { earlier } else { none }
}

// Returns the visit that takes the last chance, brought forward if it would end less than `margin`
// minutes before the aircraft's next departure. It's none if no chance leaves that margin.
pub fn visit_to_propose(
  inspections: [Inspection],
  needed: Inspection,
  aircraft: Aircraft,
  goal: Goal,
  full: [Full],
  margin: Amount,
) -> Visit? {
  claim if result is some(visit) {
    inspections.get(visit.inspection) is some(inspection)
      and has_room(full, visit.station, inspection, visit.starts, visit.ends)
      and any stop in 0..aircraft.flights.size + 1 {
        visits.is_suitable(inspection, aircraft, visit, stop)
          and is_in_stop_with_margin(aircraft, visit, stop, margin)
      }
  }

  // The harm to rule out: a visit holds its bay before its work starts, or after that's finished.
  claim if result is some(visit) {
    is_tight(inspections[visit.inspection], visit.station, visit.starts, visit.ends)
  }

  // A chance that leaves the margin is taken as it is, and with a margin of 0 that's every chance.
  claim if last_chance(inspections, needed, aircraft, goal, full) returns offered {
    match offered {
      some(chance) => if margin == 0
          or leaves_margin(aircraft, chance.stop, chance.finished, margin) {
        result == visit_for(chance, aircraft)
      }
      none => result is none
    }
  }

  // The harm to rule out: the margin costs the aircraft a visit that it could have had.
  claim if result is none {
    every other: Chance {
      not is_free_chance(inspections, needed, aircraft, goal, full, margin, other)
    }
  }

  chance = try last_chance(inspections, needed, aircraft, goal, full)
  flight = aircraft.flights.get(chance.stop) else return visit_for(chance, aircraft)
  ends = flight.departs - margin
  if chance.finished <= ends { return visit_for(chance, aircraft) }

  // The same work is tried first, so that the margin doesn't turn a small job into a large one.
  earlier = try (same_work_by(inspections, needed, aircraft, goal, full, chance, ends)
    else last_chance(inspections, needed, aircraft, goal, full, margin))
  visit_for(earlier, aircraft)
}

// The visit is all within the stop, and leaves the margin.
pub spec fn is_in_stop_with_margin(
  aircraft: Aircraft,
  visit: Visit,
  stop: Int,
  margin: Int,
) -> Bool {
  0 <= stop <= aircraft.flights.size
    and aircraft.stop(stop).from <= visit.starts
    and leaves_margin(aircraft, stop, visit.ends, margin)
}
