// Looks back from some trouble for the last chance to do the work.
import ./clock { Minute }
import ./counters { Counters }
import ./plan { Aircraft, Flight, Inspection, Stop }

// A visit that could be booked during the stop at position `stop`. Its inspection is the one that's
// needed, or a larger one that includes it.
pub data Chance { inspection: Size, stop: Size, starts: Minute, finished: Minute }

// What the work has to achieve: that the flight at this position breaks no limit, or that nothing
// is due at this time, which is after the last flight.
pub type Goal = fly(Size) | stand(Minute)

// Returns when work starts and is finished, if it's left as late in a stop as it can be.
fn latest_slot(inspection: Inspection, stop: Stop) -> (Minute, Minute)? {
  hours = try inspection.stations.get(stop.station)
  starts = try hours.latest_start(stop.from, stop.to, inspection.ground_minutes)
  finished = hours.earliest_finish(starts, stop.to, inspection.ground_minutes)
    else panic("the work fits from its latest start")
  (starts, finished)
}

// Returns the counters after work that's finished at `finished`, and then these flights.
fn counters_after(finished: Minute, flights: [Flight]) -> Counters {
  minutes = flights.sum(flight => flight.arrives - flight.departs)
  Counters { minutes, landings: flights.size, last_done: finished }
}

// Work can be too early to help, if the limit would be used up again.
fn meets_goal(needed: Inspection, aircraft: Aircraft, chance: Chance, goal: Goal) -> Bool {
  match goal {
    :fly(flight) => {
      on_landing = counters_after(chance.finished, aircraft.flights[chance.stop..flight + 1])
      needed.limits.allow(on_landing, aircraft.flights[flight].arrives)
    }
    :stand(at) =>
      not needed.limits.is_due(counters_after(chance.finished, aircraft.flights[chance.stop..]), at)
  }
}

// Returns the last stop that the work could be in, and the time by which it has to be finished.
fn Goal.deadline(self, aircraft: Aircraft) -> (Size, Minute) {
  match self {
    :fly(flight) => (flight, aircraft.flights[flight].departs)
    :stand(at) => (aircraft.flights.size, at)
  }
}

// Returns the visit that starts latest, of those that would meet the goal for `needed`. Of two that
// start together, it's the one that's listed first.
pub fn last_chance(
  inspections: [Inspection],
  needed: Inspection,
  aircraft: Aircraft,
  goal: Goal,
) -> Chance? {
  (last_stop, deadline) = goal.deadline(aircraft)
  for stop in reverse 0..last_stop + 1 {
    whole = aircraft.stop(stop)
    in_time = Stop { ..whole, to: min(whole.to, deadline) }
    var best: Chance? = none
    for index, inspection in inspections {
      if not inspection.covers(needed.name) { continue }
      (starts, finished) = latest_slot(inspection, in_time) else continue
      chance = Chance { inspection: index, stop, starts, finished }
      if best is some(other) and other.starts >= starts { continue }
      if meets_goal(needed, aircraft, chance, goal) { best = chance }
    }

    if best is some(chance) { return chance }
  }

  none
}
