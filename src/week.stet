// Flies one aircraft's plan on paper, and finds the first thing that goes wrong.
import ./chances { Chance }
import ./clock { Minute }
import ./counters { Counters, Leg }
import ./plan { Aircraft, Flight, Inspection, Visit }
import ./visits { Obstacle, Readiness, Work }

pub data WastedVisit { visit: Visit, obstacle: Obstacle }

// An inspection that a flight takes past a limit, with its counters when that flight lands.
pub data Overrun {
  inspection: Size,
  counters: Counters,
  obstacle: Obstacle?,  // Why the work can't be done just before the flight, if it can't.
  last_chance: Chance?,
}

// An inspection that falls due at the time `at`, where the last flight has left the aircraft.
pub data Due {
  inspection: Size,
  counters: Counters,
  at: Minute,
  readiness: Readiness,
  last_chance: Chance?,
}

pub type Verdict =
  // `flight` is a position in the aircraft's flights.
  | breaks(flight: Size, overruns: List<Overrun>)
  | completes(List<Due>)

pub data Findings { verdict: Verdict, wasted: List<WastedVisit> }

fn legs_of(flights: [Flight], resets: [Minute?]) -> List<Leg> {
  List.filled_by(flights.size, at => {
    Leg { reset: resets[at], departs: flights[at].departs, arrives: flights[at].arrives }
  })
}

// Returns an aircraft's flights as the inspection at position `index` sees them.
fn legs_for(
  inspections: [Inspection],
  index: Size,
  aircraft: Aircraft,
  works: [Work],
) -> List<Leg> {
  stops = aircraft.flights.size + 1
  legs_of(aircraft.flights, visits.resets(inspections, inspections[index].name, works, stops))
}

// Returns the position of the first flight that breaks a limit of any inspection.
fn first_bad_flight(inspections: [Inspection], aircraft: Aircraft, works: [Work]) -> Size? {
  var first: Size? = none
  for index, inspection in inspections {
    legs = legs_for(inspections, index, aircraft, works)
    found = counters.first_break(inspection.limits, aircraft.counters[index], legs) else continue
    first = min(first else found, found)
  }

  first
}

fn overruns(
  inspections: [Inspection],
  aircraft: Aircraft,
  works: [Work],
  flight: Size,
) -> List<Overrun> {
  var found = List<Overrun>()
  for index, inspection in inspections {
    legs = legs_for(inspections, index, aircraft, works)
    on_landing = aircraft.counters[index].after_legs(legs[..flight + 1])
    if inspection.limits.allow(on_landing, legs[flight].arrives) { continue }
    found.push(Overrun {
      inspection: index,
      counters: on_landing,
      obstacle: visits.obstacle(inspections, inspection, aircraft.stop(flight)),
      last_chance: chances.last_chance(inspections, inspection, aircraft, :fly(flight)),
    })
  }

  found
}

fn due_at_end(
  inspections: [Inspection],
  aircraft: Aircraft,
  works: [Work],
  until: Minute,
) -> List<Due> {
  last = aircraft.flights.size
  stop = aircraft.stop(last)
  var found = List<Due>()
  for index, inspection in inspections {
    resets = visits.resets(inspections, inspection.name, works, last + 1)
    standing = aircraft.counters[index].after_legs(legs_of(aircraft.flights, resets))
      .after_stop(resets[last])
    at = inspection.limits.due_while_standing(standing, stop.from, until) else continue
    found.push(Due {
      inspection: index,
      counters: standing,
      at,
      readiness: visits.readiness(inspections, inspection, stop.station, at),
      last_chance: chances.last_chance(inspections, inspection, aircraft, :stand(at)),
    })
  }

  found.sorted_by(due => due.at)
}

// `inspections` are those of the aircraft's type. After its last flight, the aircraft is taken to
// stand where it is up to the time `until`.
pub fn fly(inspections: [Inspection], aircraft: Aircraft, until: Minute) -> Findings {
  var works = List<Work>(), wasted = List<WastedVisit>()
  for visit in aircraft.visits {
    match visits.outcome(inspections, aircraft, visit) {
      :done(work) => works.push(work)
      :wasted(obstacle) => wasted.push(WastedVisit { visit, obstacle })
    }
  }

  verdict: Verdict = match first_bad_flight(inspections, aircraft, works) {
    some(flight) => :breaks(flight, overruns(inspections, aircraft, works, flight))
    none => :completes(due_at_end(inspections, aircraft, works, until))
  }

  Findings { verdict, wasted }
}
