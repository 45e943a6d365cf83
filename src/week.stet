// Flies one aircraft's plan on paper, and finds the first thing that goes wrong.
part goals, proofs/goals

import ./clock { Minute }
import ./counters { Counters, Leg, are_exact, is_used_up, lands_within }
import ./plan { Aircraft, Flight, Inspection, Visit, can_be_flown }
import ./visits { Obstacle, Readiness, Waste, Work }

pub type Oddity =
  | wasted(Waste)
  // The visit counts, but the flight at this position departs before it ends.
  | left_early(flight: Size)

// A visit that the report always mentions.
pub data OddVisit { visit: Visit, oddity: Oddity }

// An inspection that a flight takes past a limit, with its counters when that flight lands.
pub data Overrun {
  inspection: Size,
  counters: Counters,
  obstacle: Obstacle?,  // Why the work can't be done just before the flight, if it can't.
}

// An inspection that falls due at the time `at`, where the last flight has left the aircraft.
pub data Due {
  inspection: Size,
  counters: Counters,
  at: Minute,
  readiness: Readiness,
  late_reset: Minute?,  // When a visit gets it done, if one does after the watch has ended.
}

pub type Verdict =
  // `flight` is a position in the aircraft's flights.
  | breaks(flight: Size, overruns: List<Overrun>)
  | completes(List<Due>)

pub data Findings { verdict: Verdict, odd: List<OddVisit> }

pub data Judged { works: List<Work>, odd: List<OddVisit> }

pub fn judge_visits(inspections: [Inspection], aircraft: Aircraft) -> Judged {
  claim every work: Work {
    result.works.has(work) == is_done_in(work, inspections, aircraft, aircraft.visits)
  }

  claim every visit in aircraft.visits {
    if visits.outcome(inspections, aircraft, visit) is :wasted(reason) {
      result.odd.has(OddVisit { visit, oddity: :wasted(reason) })
    }
  }

  claim every each in result.odd {
    aircraft.visits.has(each.visit) and match each.oddity {
      :wasted(reason) => visits.outcome(inspections, aircraft, each.visit) == :wasted(reason)
      :left_early(at) => visits.outcome(inspections, aircraft, each.visit) is :done(work)
        and work.stop == at
        and aircraft.flights.get(at) is some(flight)
        and leaves_early(flight, each.visit, work)
    }
  }

  // The harm to rule out: any flight takes the aircraft from a visit that counts, unnoticed.
  claim every visit in aircraft.visits {
    if visits.outcome(inspections, aircraft, visit) is :done(work) and can_be_flown(aircraft) {
      if any flight in aircraft.flights { leaves_early(flight, visit, work) } {
        result.odd.has(OddVisit { visit, oddity: :left_early(work.stop) })
      }
    }
  }

  var works = List<Work>(), odd = List<OddVisit>()
  for visit in aircraft.visits {
    proof visits.a_visit_is_done_once(visit, inspections, aircraft)
    match visits.outcome(inspections, aircraft, visit) {
      :done(work) => {
        proof plan.a_stop_ends_with_the_next_departure(aircraft, work.stop, work.finished)
        works.push(work)
        if aircraft.flights.get(work.stop) is some(next) and next.departs < visit.ends {
          odd.push(OddVisit { visit, oddity: :left_early(work.stop) })
        }
      }
      :wasted(reason) => odd.push(OddVisit { visit, oddity: :wasted(reason) })
    }
  }

  Judged { works, odd }
}

fn legs_of(flights: [Flight], resets: [Minute?]) -> List<Leg> {
  List.filled_by(flights.size, at => {
    Leg { reset: resets[at], departs: flights[at].departs, arrives: flights[at].arrives }
  })
}

// Returns an aircraft's flights as the inspection at position `index` sees them.
fn legs_for(
  inspections: [Inspection],
  index: Size,
  aircraft: Aircraft,
  works: [Work],
) -> List<Leg> {
  claim is_track(result, inspections, inspections[index].name, aircraft, works)

  stops = aircraft.flights.size + 1
  legs_of(aircraft.flights, visits.reset_times(inspections, inspections[index].name, works, stops))
}

// Returns an aircraft's flights as each inspection sees them.
fn tracks_of(inspections: [Inspection], aircraft: Aircraft, works: [Work]) -> List<List<Leg>> {
  claim result.size == inspections.size
  claim every index, inspection in inspections {
    is_track(result[index], inspections, inspection.name, aircraft, works)
  }

  List.filled_by(inspections.size, index => legs_for(inspections, index, aircraft, works))
}

// Returns the position of the first flight that breaks a limit of any inspection.
fn first_bad_flight(inspections: [Inspection], starts: [Counters], tracks: [List<Leg>]) -> Size? {
  require starts.size == inspections.size, tracks.size == inspections.size

  claim if result is some(flight) { breaks_some_limit(inspections, starts, tracks, flight) }
  claim are_safe_before(inspections, starts, tracks, result else Int.max_value())

  var first: Size? = none
  for index, legs in tracks {
    found = counters.first_break(inspections[index].limits, starts[index], legs) else continue
    first = min(first else found, found)
  }

  first
}

fn overruns(
  inspections: [Inspection],
  aircraft: Aircraft,
  tracks: [List<Leg>],
  flight: Size,
) -> List<Overrun> {
  require tracks.size == inspections.size

  claim are_overruns(result, inspections, aircraft, tracks, flight)

  var found = List<Overrun>()
  for index, inspection in inspections {
    legs = tracks[index]
    on_landing = aircraft.counters[index].after_legs(legs[..flight + 1])
    if inspection.limits.allow(on_landing, legs[flight].arrives) { continue }
    found.push(Overrun {
      inspection: index,
      counters: on_landing,
      obstacle: visits.obstacle(inspections, inspection, aircraft.stop(flight)),
    })
  }

  found
}

// Work that isn't finished by `until` has reset nothing by then.
fn finished_by(works: [Work], until: Minute) -> List<Work> {
  claim every work in result { works.has(work) and work.finished <= until }
  claim every work in works { work.finished > until or result.has(work) }

  works.filter(work => work.finished <= until)
}

// Returns an inspection's counters after the last flight, and after any work that follows it.
fn final_counters(
  inspections: [Inspection],
  index: Size,
  aircraft: Aircraft,
  works: [Work],
  legs: [Leg],
) -> Counters {
  claim are_final(result, inspections, index, aircraft, works, legs)

  last = aircraft.flights.size
  resets = visits.reset_times(inspections, inspections[index].name, works, last + 1)
  aircraft.counters[index].after_legs(legs).after_stop(resets[last])
}

fn all_final_counters(
  inspections: [Inspection],
  aircraft: Aircraft,
  works: [Work],
  tracks: [List<Leg>],
) -> List<Counters> {
  claim result.size == tracks.size
  claim every index, legs in tracks {
    are_final(result[index], inspections, index, aircraft, works, legs)
  }

  List.filled_by(
    tracks.size,
    index => final_counters(inspections, index, aircraft, works, tracks[index]),
  )
}

// `standing` has each inspection's final counters.
fn due_at_end(
  inspections: [Inspection],
  aircraft: Aircraft,
  works: [Work],
  standing: [Counters],
  until: Minute,
) -> List<Due> {
  require standing.size == inspections.size

  claim are_dues(result, inspections, aircraft, standing, until)

  stop = aircraft.stop(aircraft.flights.size)
  var found = List<Due>()
  for index, inspection in inspections {
    at = inspection.limits.due_while_standing(standing[index], stop.from, until) else continue
    found.push(Due {
      inspection: index,
      counters: standing[index],
      at,
      readiness: visits.readiness(inspections, inspection, stop.station, at),
      late_reset: visits.next_reset(inspections, inspection.name, works, until),
    })
  }

  found.sorted_by(due => due.at)
}

// `inspections` are those of the aircraft's type. After its last flight, the aircraft is taken to
// stand where it is up to the time `until`.
pub fn fly(inspections: [Inspection], aircraft: Aircraft, until: Minute) -> Findings {
  claim if judge_visits(inspections, aircraft) returns judged { result.odd == judged.odd }
  claim if judge_visits(inspections, aircraft) returns judged {
    if tracks_of(inspections, aircraft, judged.works) returns legs {
      match result.verdict {
        :breaks(flight, found) => breaks_some_limit(inspections, aircraft.counters, legs, flight)
          and are_overruns(found, inspections, aircraft, legs, flight)
          and are_safe_before(inspections, aircraft.counters, legs, flight)
        :completes(dues) => are_safe_before(
          inspections, aircraft.counters, legs, aircraft.flights.size,
        )
          and if finished_by(judged.works, until) returns done {
            if all_final_counters(inspections, aircraft, done, legs) returns standing {
              are_dues(dues, inspections, aircraft, standing, until)
            }
          }
      }
    }
  }

  // The harm to rule out: an inspection's days run out on a parked aircraft, and nobody is told.
  claim if judge_visits(inspections, aircraft) returns judged {
    if result.verdict is :completes(dues) {
      every index in 0..inspections.size {
        is_in_date(inspections, index, aircraft, judged.works, until)
          or any due in dues { due.inspection == index }
      }
    }
  }

  Judged { works, odd } = judge_visits(inspections, aircraft)
  tracks = tracks_of(inspections, aircraft, works)
  verdict: Verdict = match first_bad_flight(inspections, aircraft.counters, tracks) {
    some(flight) => :breaks(flight, overruns(inspections, aircraft, tracks, flight))
    none => {
      standing = all_final_counters(inspections, aircraft, finished_by(works, until), tracks)
      :completes(due_at_end(inspections, aircraft, works, standing, until))
    }
  }

  Findings { verdict, odd }
}

// Returns when an aircraft's trouble starts, or none if it has none.
pub fn trouble_time(aircraft: Aircraft, verdict: Verdict) -> Minute? {
  claim (result is not none) == is_trouble(verdict)
  claim if verdict is :breaks(at, _) { result == aircraft.flights[at].departs }
  claim if verdict is :completes(dues) and result is some(starts) {
    any at, due in dues {
      due.at == starts
        and due.readiness is not :open
        and every earlier in dues[..at] { earlier.readiness is :open }
    }
  }

  match verdict {
    :breaks(at, _) => aircraft.flights[at].departs
    :completes(dues) => dues.first_where(due => due.readiness is not :open)?.at
  }
}

// A flight breaks a limit, or work falls due where or when it can't be done.
pub spec fn is_trouble(verdict: Verdict) -> Bool {
  :completes(dues) = verdict else return true
  any due in dues { due.readiness is :closes_too_soon | :closed | :not_qualified }
}

// One of these visits gets the work done.
pub spec fn is_done_in(
  work: Work,
  inspections: [Inspection],
  aircraft: Aircraft,
  booked: [Visit],
) -> Bool {
  any visit in booked { visits.does_work(visit, work, inspections, aircraft) }
}

// The flight departs once the work is done, and before the visit ends.
spec fn leaves_early(flight: Flight, visit: Visit, work: Work) -> Bool {
  work.finished <= flight.departs < visit.ends
}

// The legs are the aircraft's own flights, with a reset just where some work covers the inspection.
spec fn is_track(
  legs: [Leg],
  inspections: [Inspection],
  name: Str,
  aircraft: Aircraft,
  works: [Work],
) -> Bool {
  legs.size == aircraft.flights.size and every at, flight in aircraft.flights {
    legs[at].departs == flight.departs
      and legs[at].arrives == flight.arrives
      and visits.is_latest_reset(legs[at].reset, inspections, name, works, at)
  }
}

spec fn is_safe(
  inspections: [Inspection],
  starts: [Counters],
  index: Int,
  legs: [Leg],
  flight: Int,
) -> Bool {
  inspections.get(index) is some(inspection)
    and starts.get(index) is some(start)
    and lands_within(inspection.limits, start, legs, flight)
}

spec fn breaks_some_limit(
  inspections: [Inspection],
  starts: [Counters],
  tracks: [List<Leg>],
  flight: Int,
) -> Bool {
  any index, legs in tracks {
    flight < legs.size and not is_safe(inspections, starts, index, legs, flight)
  }
}

spec fn are_safe_before(
  inspections: [Inspection],
  starts: [Counters],
  tracks: [List<Leg>],
  flight: Int,
) -> Bool {
  every index, legs in tracks {
    every at in 0..min(flight, legs.size) { is_safe(inspections, starts, index, legs, at) }
  }
}

// The flight breaks a limit of this inspection, and the counters are its own.
spec fn is_overrun(
  overrun: Overrun,
  inspections: [Inspection],
  aircraft: Aircraft,
  tracks: [List<Leg>],
  flight: Size,
) -> Bool {
  inspections.get(overrun.inspection) is some(inspection)
    and aircraft.counters.get(overrun.inspection) is some(start)
    and tracks.get(overrun.inspection) is some(legs)
    and flight < legs.size
    and not lands_within(inspection.limits, start, legs, flight)
    and are_exact(overrun.counters, start, legs[..flight + 1])
}

spec fn are_overruns(
  found: [Overrun],
  inspections: [Inspection],
  aircraft: Aircraft,
  tracks: [List<Leg>],
  flight: Size,
) -> Bool {
  (every overrun in found { is_overrun(overrun, inspections, aircraft, tracks, flight) })
    and every index, legs in tracks {
      is_safe(inspections, aircraft.counters, index, legs, flight)
        or any overrun in found { overrun.inspection == index }
    }
}

// The counters follow from the legs, unless some work resets them in the stop after the last
// flight.
spec fn are_final(
  counted: Counters,
  inspections: [Inspection],
  index: Int,
  aircraft: Aircraft,
  works: [Work],
  legs: [Leg],
) -> Bool {
  inspection = inspections.get(index) else return false
  last = aircraft.flights.size
  if visits.is_latest_reset(none, inspections, inspection.name, works, last) {
    aircraft.counters.get(index) is some(start) and are_exact(counted, start, legs)
  } else {
    counted.minutes == 0
      and counted.landings == 0
      and visits.is_latest_reset(counted.last_done, inspections, inspection.name, works, last)
  }
}

// At the time `at`, the inspection has days left, from before the plan or from work that's behind
// the aircraft by then.
spec fn is_in_date(
  inspections: [Inspection],
  index: Int,
  aircraft: Aircraft,
  works: [Work],
  at: Int,
) -> Bool {
  inspection = inspections.get(index) else return false
  days = inspection.limits.days else return true
  (aircraft.counters.get(index) is some(start) and at < start.last_done + days * 24 * 60)
    or any work in works {
      visits.is_reset_by(work, inspections, inspection.name, work.stop)
        and (work.stop < aircraft.flights.size or work.finished <= at)
        and at < work.finished + days * 24 * 60
    }
}

// The time is the first on the ground at which a limit is reached, and the station is judged then.
spec fn is_due_when_parked(
  due: Due,
  inspections: [Inspection],
  aircraft: Aircraft,
  standing: [Counters],
  until: Minute,
) -> Bool {
  inspection = inspections.get(due.inspection) else return false
  landed = plan.parked_at(aircraft)
  station = aircraft.flights.last()?.to else aircraft.station
  standing.get(due.inspection) == due.counters
    and landed <= due.at <= until
    and is_used_up(inspection.limits, due.counters, due.at)
    and (due.at == landed or not is_used_up(inspection.limits, due.counters, due.at - 1))
    and (due.readiness is :open)
      == visits.can_do_then(inspections, inspection.name, station, due.at)
}

// These are just the inspections that fall due by `until`, with the soonest first.
spec fn are_dues(
  dues: [Due],
  inspections: [Inspection],
  aircraft: Aircraft,
  standing: [Counters],
  until: Minute,
) -> Bool {
  (every due in dues {
    is_due_when_parked(due, inspections, aircraft, standing, until)
  })
    and (every index, inspection in inspections {
      (standing.get(index) is some(counted) and not is_used_up(inspection.limits, counted, until))
        or any due in dues { due.inspection == index }
    })
    and every later in 0..dues.size {
      every earlier in 0..later { dues[earlier].at <= dues[later].at }
    }
}
