// Looks back from a flight that breaks a limit for the last chance to do the work.
import ./clock { Minute }
import ./counters { Counters }
import ./plan { Aircraft, Flight, Inspection, Stop }

// A visit that could be booked during the stop at position `stop`. Its inspection is the one that's
// needed, or a larger one that includes it.
pub data Chance { inspection: Size, stop: Size, starts: Minute, finished: Minute }

// Returns when work starts and is finished, if it's left as late in a stop as it can be.
fn latest_slot(inspection: Inspection, stop: Stop) -> (Minute, Minute)? {
  hours = try inspection.stations.get(stop.station)
  starts = try hours.latest_start(stop.from, stop.to, inspection.ground_minutes)
  finished = hours.earliest_finish(starts, stop.to, inspection.ground_minutes)
    else panic("the work fits from its latest start")
  (starts, finished)
}

// Returns the counters after work that's finished at `finished`, and then these flights.
fn counters_after(finished: Minute, flights: [Flight]) -> Counters {
  minutes = flights.sum(flight => flight.arrives - flight.departs)
  Counters { minutes, landings: flights.size, last_done: finished }
}

// Work can be too early to help, if the limit would be used up again before the flight lands.
fn gets_through(needed: Inspection, aircraft: Aircraft, chance: Chance, flight: Size) -> Bool {
  on_landing = counters_after(chance.finished, aircraft.flights[chance.stop..flight + 1])
  needed.limits.allow(on_landing, aircraft.flights[flight].arrives)
}

// Returns the visit that starts latest, of those that would get the aircraft through `flight`
// within the limits of `needed`. Of two that start together, it's the one that's listed first.
pub fn last_chance(
  inspections: [Inspection],
  needed: Inspection,
  aircraft: Aircraft,
  flight: Size,
) -> Chance? {
  for stop in reverse 0..flight + 1 {
    var best: Chance? = none
    for index, inspection in inspections {
      if not inspection.covers(needed.name) { continue }
      (starts, finished) = latest_slot(inspection, aircraft.stop(stop)) else continue
      chance = Chance { inspection: index, stop, starts, finished }
      if best is some(other) and other.starts >= starts { continue }
      if gets_through(needed, aircraft, chance, flight) { best = chance }
    }

    if best is some(chance) { return chance }
  }

  none
}
