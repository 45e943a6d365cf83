// Looks back from some trouble for the last chance to do the work.
import ./clock { Amount, Minute }
import ./counters { Counters, Leg, is_within, lands_within }
import ./hangars { Full, has_room }
import ./hours
import ./plan { Aircraft, Flight, Inspection, Stop, Visit, can_be_flown }
import ./visits { Work, fits, is_tight }
import ./week { Goal }

// A visit that could be booked during the stop at position `stop`. Its inspection is the one that's
// needed, or a larger one that includes it.
pub data Chance { inspection: Size, stop: Size, starts: Minute, finished: Minute }

// Returns when work starts and is finished, if it's left as late in a stop as it can be.
fn latest_slot(inspection: Inspection, stop: Stop) -> (Minute, Minute)? {
  claim if result is some((starts, finished)) {
    is_slot(inspection, stop, starts, finished)
      and is_tight(inspection, stop.station, starts, finished)
  }

  claim every other_start: Int, other_finish: Int {
    if is_slot(inspection, stop, other_start, other_finish) {
      result is some((starts, finished)) and other_start <= starts and other_finish <= finished
    }
  }

  open = try inspection.stations.get(stop.station)

  // A longer stretch has no fewer open minutes, so the latest start also has the latest finish.
  prove every a: Int, b: Int, c: Int, d: Int {
    if a <= c and d <= b { hours.open_count(open, c, d) <= hours.open_count(open, a, b) }
  } by {
    hours.open_count_grows(open, a, b, c, d)  // By induction on the longer stretch.
  }

  starts = try open.latest_start(stop.from, stop.to, inspection.ground_minutes)
  finished = open.earliest_finish(starts, stop.to, inspection.ground_minutes)
    else panic("the work fits from its latest start")
  (starts, finished)
}

// Returns the latest slot for which the work has a bay throughout, if it needs one.
pub fn latest_free_slot(inspection: Inspection, stop: Stop, full: [Full]) -> (Minute, Minute)? {
  claim if result is some((starts, finished)) {
    is_slot(inspection, stop, starts, finished)
      and is_tight(inspection, stop.station, starts, finished)
      and has_room(full, stop.station, inspection, starts, finished)
  }

  claim every other_start: Int, other_finish: Int {
    if is_slot(inspection, stop, other_start, other_finish)
        and has_room(full, stop.station, inspection, other_start, other_finish) {
      result is some((starts, finished)) and other_start <= starts and other_finish <= finished
    }
  }

  var slot = try latest_slot(inspection, stop)
  while hangars.clash(full, stop.station, inspection, slot.0, slot.1) is some(clash) {
    invariant every other_start: Int, other_finish: Int {
      if is_slot(inspection, stop, other_start, other_finish)
          and has_room(full, stop.station, inspection, other_start, other_finish) {
        other_start <= slot.0 and other_finish <= slot.1
      }
    }

    // No free slot starts later than this one, so it would have to end before the clash.
    prove every other_start: Int, other_finish: Int {
      if other_start <= slot.0 and other_start < other_finish and clash.from < other_finish {
        not has_room(full, stop.station, inspection, other_start, other_finish)
      }
    } by {
      prove hangars.is_full(full, stop.station, inspection, max(other_start, clash.from))
    }

    slot = try latest_slot(inspection, Stop { ..stop, to: clash.from })
  }

  slot
}

// Returns the counters after work that's finished at `finished`, and then these flights.
fn counters_after(finished: Minute, flights: [Flight]) -> Counters {
  minutes = flights.sum(flight => flight.arrives - flight.departs)
  Counters { minutes, landings: flights.size, last_done: finished }
}

// Work can be too early to help, if the limit would be used up again.
pub fn meets_goal(needed: Inspection, aircraft: Aircraft, chance: Chance, goal: Goal) -> Bool {
  claim result == is_enough(needed, aircraft, chance.stop, chance.finished, goal)

  match goal {
    :fly(flight) => {
      on_landing = counters_after(chance.finished, aircraft.flights[chance.stop..flight + 1])
      needed.limits.allow(on_landing, aircraft.flights[flight].arrives)
    }
    :stand(at) =>
      not needed.limits.is_due(counters_after(chance.finished, aircraft.flights[chance.stop..]), at)
  }
}

// Returns the visit that starts latest, of those that would meet the goal for `needed`, aren't kept
// out of a hangar that's `full`, and end at least `margin` minutes before their next departure. Of
// two that start together, it's the one that's listed first.
pub fn last_chance(
  inspections: [Inspection],
  needed: Inspection,
  aircraft: Aircraft,
  goal: Goal,
  full: [Full] = [],
  margin: Amount = 0,
) -> Chance? {
  claim is_last_chance(result, inspections, needed, aircraft, goal, full, margin)
  claim if result is some(chance) {
    station = aircraft.stop(chance.stop).station
    is_tight(inspections[chance.inspection], station, chance.starts, chance.finished)
  }

  for stop in reverse 0..goal.last_stop(aircraft) + 1 {
    invariant every other: Chance {
      if is_free_chance(inspections, needed, aircraft, goal, full, margin, other) {
        other.stop < stop
      }
    }

    whole = aircraft.stop(stop)
    spec station = whole.station
    ends_by = if stop < aircraft.flights.size { whole.to - margin } else { whole.to }
    if ends_by < whole.from { continue }

    // The work also has to be finished by the time that the trouble would start.
    in_time = Stop { ..whole, to: min(ends_by, goal.trouble_time(aircraft)) }
    var best: Chance? = none
    for index, inspection in inspections {
      invariant if best is some(chance) {
        chance.stop == stop
          and is_free_chance(inspections, needed, aircraft, goal, full, margin, chance)
          and is_tight(inspections[chance.inspection], station, chance.starts, chance.finished)
      }

      invariant every other: Chance {
        if other.stop == stop
            and other.inspection < index
            and is_free_chance(inspections, needed, aircraft, goal, full, margin, other) {
          best is some(chance) and other.starts <= chance.starts
        }
      }

      if not inspection.covers(needed.name) { continue }
      (starts, finished) = latest_free_slot(inspection, in_time, full) else continue
      chance = Chance { inspection: index, stop, starts, finished }
      if best is some(rival) and rival.starts >= starts { continue }
      if meets_goal(needed, aircraft, chance, goal) { best = chance }
    }

    if best is some(chance) { return chance }
  }

  none
}

// Work that starts at `starts` has had just its ground time at `finished`, all within the stop.
spec fn is_slot(inspection: Inspection, stop: Stop, starts: Int, finished: Int) -> Bool {
  stop.from <= starts
    and finished <= stop.to
    and fits(inspection, stop.station, starts, finished)
    and not fits(inspection, stop.station, starts, finished - 1)
}

spec fn minutes_in(flights: [Flight]) -> Int {
  flights.sum(flight => flight.arrives - flight.departs)
}

// A reset at the time `finished`, in the stop at position `stop`, meets the goal.
spec fn is_enough(
  needed: Inspection,
  aircraft: Aircraft,
  stop: Int,
  finished: Int,
  goal: Goal,
) -> Bool {
  flights = aircraft.flights
  match goal {
    :fly(flight) => 0 <= stop <= flight + 1 <= flights.size
      and is_within(
        needed.limits,
        minutes_in(flights[stop..flight + 1]),
        flight + 1 - stop,
        flights[flight].arrives - finished,
      )
    :stand(at) => 0 <= stop <= flights.size
      and is_within(
        needed.limits,
        minutes_in(flights[stop..]) + 1,
        flights.size - stop + 1,
        at + 1 - finished,
      )
  }
}

spec fn is_chance(
  inspections: [Inspection],
  needed: Inspection,
  aircraft: Aircraft,
  goal: Goal,
  chance: Chance,
) -> Bool {
  inspection = inspections.get(chance.inspection) else return false
  is_in_time = match goal {
    :fly(flight) => aircraft.flights.get(flight) is some(last)
      and chance.stop <= flight
      and chance.finished <= last.departs
    :stand(at) => chance.stop <= aircraft.flights.size and chance.finished <= at
  }

  is_in_time
    and (inspection.name == needed.name or inspection.includes.has(needed.name))
    and is_slot(inspection, aircraft.stop(chance.stop), chance.starts, chance.finished)
    and is_enough(needed, aircraft, chance.stop, chance.finished, goal)
}

// The time `ends` is at least the margin before any flight that follows the stop.
pub spec fn leaves_margin(aircraft: Aircraft, stop: Int, ends: Int, margin: Int) -> Bool {
  if aircraft.flights.get(stop) is some(flight) { ends + margin <= flight.departs }
}

pub spec fn is_free_chance(
  inspections: [Inspection],
  needed: Inspection,
  aircraft: Aircraft,
  goal: Goal,
  full: [Full],
  margin: Int,
  chance: Chance,
) -> Bool {
  is_chance(inspections, needed, aircraft, goal, chance)
    and leaves_margin(aircraft, chance.stop, chance.finished, margin)
    and has_room(
      full,
      aircraft.stop(chance.stop).station,
      inspections[chance.inspection],
      chance.starts,
      chance.finished,
    )
}

spec fn is_no_later(other: Chance, chance: Chance) -> Bool {
  other.stop < chance.stop or (other.stop == chance.stop and other.starts <= chance.starts)
}

// What's offered is a chance that leaves the margin and has any bay that it needs, and no such
// chance is later. If nothing is offered, there's none.
pub spec fn is_last_chance(
  offered: Chance?,
  inspections: [Inspection],
  needed: Inspection,
  aircraft: Aircraft,
  goal: Goal,
  full: [Full],
  margin: Int,
) -> Bool {
  (if offered is some(chance) {
    is_free_chance(inspections, needed, aircraft, goal, full, margin, chance)
  })
    and every other: Chance {
      if is_free_chance(inspections, needed, aircraft, goal, full, margin, other) {
        offered is some(chance) and is_no_later(other, chance)
      }
    }
}

// The harm to rule out is a chance that's booked and then doesn't help. First, a visit for just the
// times that were offered gets its work done, in that stop and at that time.
pub proof fn a_booked_chance_counts(
  inspections: [Inspection],
  needed: Inspection,
  aircraft: Aircraft,
  goal: Goal,
  chance: Chance,
  visit: Visit,
) {
  require can_be_flown(aircraft), is_chance(inspections, needed, aircraft, goal, chance)
  require visit.station == aircraft.stop(chance.stop).station, visit.inspection == chance.inspection
  require visit.starts == chance.starts, visit.ends == chance.finished

  claim if visits.outcome(inspections, aircraft, visit) returns outcome {
    outcome
      == :done(Work { inspection: chance.inspection, stop: chance.stop, finished: chance.finished })
  }

  if chance.stop > 0 { plan.flights_never_overlap(aircraft, chance.stop - 1) }

  if inspections[chance.inspection].stations.get(visit.station) is some(open) {
    prove every finish: Minute {
      if finish < chance.finished {
        hours.open_count(open, chance.starts, finish)
          <= hours.open_count(open, chance.starts, chance.finished - 1)
      }
    } by {
      // So the work can't be finished any sooner than was offered.
      hours.open_count_grows(open, chance.starts, chance.finished - 1, chance.starts, finish)
    }
  }
}

// Second, that reset gets each flight from there up to the bad one within the inspection's limits,
// whatever other work is done after it.
pub proof fn a_chance_gets_every_flight_through(
  needed: Inspection,
  aircraft: Aircraft,
  chance: Chance,
  flight: Size,
  start: Counters,
  legs: [Leg],
  at: Int,
) {
  require can_be_flown(aircraft), chance.stop <= at <= flight
  require is_enough(needed, aircraft, chance.stop, chance.finished, :fly(flight))
  require legs.size == aircraft.flights.size
  require every index, leg in legs {
    leg.departs == aircraft.flights[index].departs
      and leg.arrives == aircraft.flights[index].arrives
  }

  require legs[chance.stop].reset is not none
  require every index in chance.stop..legs.size {
    (legs[index].reset else chance.finished) >= chance.finished
  }

  claim lands_within(needed.limits, start, legs, at)

  plan.flights_never_overlap(aircraft, flight)
  counters.a_reset_limits_the_counts(start, legs, chance.stop, at + 1, chance.finished)
  prove legs[chance.stop..at + 1].sum(leg => leg.arrives - leg.departs)
    == minutes_in(aircraft.flights[chance.stop..at + 1])
}
