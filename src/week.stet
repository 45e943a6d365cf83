// Flies one aircraft's plan on paper, and finds the first thing that goes wrong.
import ./chances { Chance, is_last_chance }
import ./clock { Minute }
import ./counters { Counters, Leg, are_exact, lands_within }
import ./plan { Aircraft, Flight, Inspection, Visit }
import ./visits { Obstacle, Readiness, Work }

pub data WastedVisit { visit: Visit, obstacle: Obstacle }

// An inspection that a flight takes past a limit, with its counters when that flight lands.
pub data Overrun {
  inspection: Size,
  counters: Counters,
  obstacle: Obstacle?,  // Why the work can't be done just before the flight, if it can't.
  last_chance: Chance?,
}

// An inspection that falls due at the time `at`, where the last flight has left the aircraft.
pub data Due {
  inspection: Size,
  counters: Counters,
  at: Minute,
  readiness: Readiness,
  last_chance: Chance?,
}

pub type Verdict =
  // `flight` is a position in the aircraft's flights.
  | breaks(flight: Size, overruns: List<Overrun>)
  | completes(List<Due>)

pub data Findings { verdict: Verdict, wasted: List<WastedVisit> }

data Judged { works: List<Work>, wasted: List<WastedVisit> }

fn judge_visits(inspections: [Inspection], aircraft: Aircraft) -> Judged {
  claim every work in result.works {
    any visit in aircraft.visits { visits.outcome(inspections, aircraft, visit) == :done(work) }
  }

  claim every visit in aircraft.visits {
    if visits.outcome(inspections, aircraft, visit) is :done(work) { result.works.has(work) }
  }

  var works = List<Work>(), wasted = List<WastedVisit>()
  for visit in aircraft.visits {
    match visits.outcome(inspections, aircraft, visit) {
      :done(work) => works.push(work)
      :wasted(obstacle) => wasted.push(WastedVisit { visit, obstacle })
    }
  }

  Judged { works, wasted }
}

fn legs_of(flights: [Flight], resets: [Minute?]) -> List<Leg> {
  List.filled_by(flights.size, at => {
    Leg { reset: resets[at], departs: flights[at].departs, arrives: flights[at].arrives }
  })
}

// Returns an aircraft's flights as the inspection at position `index` sees them.
fn legs_for(
  inspections: [Inspection],
  index: Size,
  aircraft: Aircraft,
  works: [Work],
) -> List<Leg> {
  claim is_track(result, inspections, inspections[index].name, aircraft, works)

  stops = aircraft.flights.size + 1
  legs_of(aircraft.flights, visits.resets(inspections, inspections[index].name, works, stops))
}

// Returns an aircraft's flights as each inspection sees them.
fn tracks_of(inspections: [Inspection], aircraft: Aircraft, works: [Work]) -> List<List<Leg>> {
  claim result.size == inspections.size
  claim every index, inspection in inspections {
    is_track(result[index], inspections, inspection.name, aircraft, works)
  }

  List.filled_by(inspections.size, index => legs_for(inspections, index, aircraft, works))
}

// Returns the position of the first flight that breaks a limit of any inspection.
fn first_bad_flight(inspections: [Inspection], starts: [Counters], tracks: [List<Leg>]) -> Size? {
  require starts.size == inspections.size, tracks.size == inspections.size

  claim if result is some(flight) { breaks_some_limit(inspections, starts, tracks, flight) }
  claim are_safe_before(inspections, starts, tracks, result else Int.max_value())

  var first: Size? = none
  for index, legs in tracks {
    found = counters.first_break(inspections[index].limits, starts[index], legs) else continue
    first = min(first else found, found)
  }

  first
}

fn overruns(
  inspections: [Inspection],
  aircraft: Aircraft,
  tracks: [List<Leg>],
  flight: Size,
) -> List<Overrun> {
  require tracks.size == inspections.size

  claim are_overruns(result, inspections, aircraft, tracks, flight)

  var found = List<Overrun>()
  for index, inspection in inspections {
    legs = tracks[index]
    on_landing = aircraft.counters[index].after_legs(legs[..flight + 1])
    if inspection.limits.allow(on_landing, legs[flight].arrives) { continue }
    found.push(Overrun {
      inspection: index,
      counters: on_landing,
      obstacle: visits.obstacle(inspections, inspection, aircraft.stop(flight)),
      last_chance: chances.last_chance(inspections, inspection, aircraft, :fly(flight)),
    })
  }

  found
}

fn due_at_end(
  inspections: [Inspection],
  aircraft: Aircraft,
  works: [Work],
  until: Minute,
) -> List<Due> {
  last = aircraft.flights.size
  stop = aircraft.stop(last)
  var found = List<Due>()
  for index, inspection in inspections {
    resets = visits.resets(inspections, inspection.name, works, last + 1)
    standing = aircraft.counters[index].after_legs(legs_of(aircraft.flights, resets))
      .after_stop(resets[last])
    at = inspection.limits.due_while_standing(standing, stop.from, until) else continue
    found.push(Due {
      inspection: index,
      counters: standing,
      at,
      readiness: visits.readiness(inspections, inspection, stop.station, at),
      last_chance: chances.last_chance(inspections, inspection, aircraft, :stand(at)),
    })
  }

  found.sorted_by(due => due.at)
}

// `inspections` are those of the aircraft's type. After its last flight, the aircraft is taken to
// stand where it is up to the time `until`.
pub fn fly(inspections: [Inspection], aircraft: Aircraft, until: Minute) -> Findings {
  claim if judge_visits(inspections, aircraft) returns judged {
    if tracks_of(inspections, aircraft, judged.works) returns legs {
      match result.verdict {
        :breaks(flight, found) => breaks_some_limit(inspections, aircraft.counters, legs, flight)
          and are_overruns(found, inspections, aircraft, legs, flight)
          and are_safe_before(inspections, aircraft.counters, legs, flight)
        :completes(_) =>
          are_safe_before(inspections, aircraft.counters, legs, aircraft.flights.size)
      }
    }
  }

  Judged { works, wasted } = judge_visits(inspections, aircraft)
  tracks = tracks_of(inspections, aircraft, works)
  verdict: Verdict = match first_bad_flight(inspections, aircraft.counters, tracks) {
    some(flight) => :breaks(flight, overruns(inspections, aircraft, tracks, flight))
    none => :completes(due_at_end(inspections, aircraft, works, until))
  }

  Findings { verdict, wasted }
}

// The legs are the aircraft's own flights, with a reset just where some work covers the inspection.
spec fn is_track(
  legs: [Leg],
  inspections: [Inspection],
  name: Str,
  aircraft: Aircraft,
  works: [Work],
) -> Bool {
  legs.size == aircraft.flights.size and every at, flight in aircraft.flights {
    legs[at].departs == flight.departs
      and legs[at].arrives == flight.arrives
      and visits.is_latest_reset(legs[at].reset, inspections, name, works, at)
  }
}

spec fn is_safe(
  inspections: [Inspection],
  starts: [Counters],
  index: Int,
  legs: [Leg],
  flight: Int,
) -> Bool {
  inspections.get(index) is some(inspection)
    and starts.get(index) is some(start)
    and lands_within(inspection.limits, start, legs, flight)
}

spec fn breaks_some_limit(
  inspections: [Inspection],
  starts: [Counters],
  tracks: [List<Leg>],
  flight: Int,
) -> Bool {
  any index, legs in tracks {
    flight < legs.size and not is_safe(inspections, starts, index, legs, flight)
  }
}

spec fn are_safe_before(
  inspections: [Inspection],
  starts: [Counters],
  tracks: [List<Leg>],
  flight: Int,
) -> Bool {
  every index, legs in tracks {
    every at in 0..min(flight, legs.size) { is_safe(inspections, starts, index, legs, at) }
  }
}

// The flight breaks a limit of this inspection, and the counters and the last chance are its own.
spec fn is_overrun(
  overrun: Overrun,
  inspections: [Inspection],
  aircraft: Aircraft,
  tracks: [List<Leg>],
  flight: Size,
) -> Bool {
  inspections.get(overrun.inspection) is some(inspection)
    and aircraft.counters.get(overrun.inspection) is some(start)
    and tracks.get(overrun.inspection) is some(legs)
    and flight < legs.size
    and not lands_within(inspection.limits, start, legs, flight)
    and are_exact(overrun.counters, start, legs[..flight + 1])
    and is_last_chance(overrun.last_chance, inspections, inspection, aircraft, :fly(flight))
}

spec fn are_overruns(
  found: [Overrun],
  inspections: [Inspection],
  aircraft: Aircraft,
  tracks: [List<Leg>],
  flight: Size,
) -> Bool {
  (every overrun in found { is_overrun(overrun, inspections, aircraft, tracks, flight) })
    and every index, legs in tracks {
      is_safe(inspections, aircraft.counters, index, legs, flight)
        or any overrun in found { overrun.inspection == index }
    }
}
