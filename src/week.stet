// Flies one aircraft's plan on paper, and finds the first thing that goes wrong.
import ./chances { Chance }
import ./clock { Minute }
import ./counters { Counters, Leg }
import ./plan { Aircraft, Flight, Inspection, Visit }
import ./visits { Obstacle, Work }

pub data WastedVisit { visit: Visit, obstacle: Obstacle }

// An inspection that a flight takes past a limit, with its counters when that flight lands.
pub data Overrun {
  inspection: Size,
  counters: Counters,
  obstacle: Obstacle?,  // Why the work can't be done just before the flight, if it can't.
  last_chance: Chance?,
}

// `flight` is a position in the aircraft's flights.
pub type Verdict = clear | breaks(flight: Size, overruns: List<Overrun>)

pub data Findings { verdict: Verdict, wasted: List<WastedVisit> }

fn legs_of(flights: [Flight], resets: [Minute?]) -> List<Leg> {
  List.filled_by(flights.size, at => {
    Leg { reset: resets[at], departs: flights[at].departs, arrives: flights[at].arrives }
  })
}

// Returns an aircraft's flights as the inspection at position `index` sees them.
fn legs_for(
  inspections: [Inspection],
  index: Size,
  aircraft: Aircraft,
  works: [Work],
) -> List<Leg> {
  stops = aircraft.flights.size + 1
  legs_of(aircraft.flights, visits.resets(inspections, inspections[index].name, works, stops))
}

// Returns the position of the first flight that breaks a limit of any inspection.
fn first_bad_flight(inspections: [Inspection], aircraft: Aircraft, works: [Work]) -> Size? {
  var first: Size? = none
  for index, inspection in inspections {
    legs = legs_for(inspections, index, aircraft, works)
    found = counters.first_break(inspection.limits, aircraft.counters[index], legs) else continue
    first = min(first else found, found)
  }

  first
}

fn overruns(
  inspections: [Inspection],
  aircraft: Aircraft,
  works: [Work],
  flight: Size,
) -> List<Overrun> {
  var found = List<Overrun>()
  for index, inspection in inspections {
    legs = legs_for(inspections, index, aircraft, works)
    on_landing = aircraft.counters[index].after_legs(legs[..flight + 1])
    if inspection.limits.allow(on_landing, legs[flight].arrives) { continue }
    found.push(Overrun {
      inspection: index,
      counters: on_landing,
      obstacle: visits.obstacle(inspections, inspection, aircraft.stop(flight)),
      last_chance: chances.last_chance(inspections, inspection, aircraft, flight),
    })
  }

  found
}

// `inspections` are those of the aircraft's type.
pub fn fly(inspections: [Inspection], aircraft: Aircraft) -> Findings {
  var works = List<Work>(), wasted = List<WastedVisit>()
  for visit in aircraft.visits {
    match visits.outcome(inspections, aircraft, visit) {
      :done(work) => works.push(work)
      :wasted(obstacle) => wasted.push(WastedVisit { visit, obstacle })
    }
  }

  verdict: Verdict = match first_bad_flight(inspections, aircraft, works) {
    some(flight) => :breaks(flight, overruns(inspections, aircraft, works, flight))
    none => :clear
  }

  Findings { verdict, wasted }
}
