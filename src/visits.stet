// Decides which visits get their work done, and which counters that resets.
import ./clock { Minute }
import ./hours { is_done_by_closing, is_open_at, is_open_throughout, open_count }
import ./plan { Aircraft, Inspection, Stop, Visit }

// Why a station can't do an inspection in some stretch of time.
pub type Obstacle = not_qualified | too_short(ground_minutes: Int) | closed(open_minutes: Int)

// Why a booked visit resets nothing.
pub type Waste =
  | before_plan
  | away
  | booked_short(booked_minutes: Int, needed_minutes: Int)
  // The aircraft is there for some of the booking, and the work can't be done in that time.
  | blocked(Obstacle)

pub type Readiness = open | closes_too_soon | closed | not_qualified

pub type Attempt = finished(Minute) | blocked(Obstacle)

// An inspection that was done, during the stop at position `stop`.
pub data Work { inspection: Size, stop: Size, finished: Minute }

pub type Outcome = done(Work) | wasted(Waste)

// Tries to do an inspection during a stop, starting as soon as the station is open.
pub fn attempt(inspection: Inspection, stop: Stop) -> Attempt {
  claim (result is :finished(_)) == fits(inspection, stop.station, stop.from, stop.to)
  claim if result is :finished(finished) {
    finished <= stop.to
      and fits(inspection, stop.station, stop.from, finished)
      and not fits(inspection, stop.station, stop.from, finished - 1)
  }

  claim if result is :blocked(reason) {
    is_true_of(reason, inspection, stop.station, stop.from, stop.to)
  }

  hours = inspection.stations.get(stop.station) else return :blocked(:not_qualified)
  needed = inspection.ground_minutes
  if stop.to - stop.from < needed { return :blocked(:too_short(stop.to - stop.from)) }

  match hours.earliest_finish(stop.from, stop.to, needed) {
    some(finished) => :finished(finished)
    none => :blocked(:closed(hours.open_minutes(stop.from, stop.to)))
  }
}

// Returns why an inspection can't be done during a stop, even as part of a larger one, or none if
// it can.
pub fn obstacle(inspections: [Inspection], needed: Inspection, stop: Stop) -> Obstacle? {
  claim (result is none)
    == (fits(needed, stop.station, stop.from, stop.to) or any larger in inspections {
      larger.includes.has(needed.name) and fits(larger, stop.station, stop.from, stop.to)
    })

  :blocked(own_reason) = attempt(needed, stop) else return none
  var reason = own_reason
  for larger in inspections {
    if not larger.includes.has(needed.name) { continue }
    :blocked(other_reason) = attempt(larger, stop) else return none
    if reason is :not_qualified { reason = other_reason }
  }

  reason
}

// Returns whether a station could start an inspection at some minute and finish it before it
// closes, even as part of a larger one.
pub fn readiness(
  inspections: [Inspection],
  needed: Inspection,
  station: Str,
  at: Minute,
) -> Readiness {
  claim (result is :open) == can_do_then(inspections, needed.name, station, at)
  claim (result is :open | :closes_too_soon) == can_start(inspections, needed.name, station, at)
  claim (result is :not_qualified) == every inspection in inspections {
    if inspection.stations.has(station) { not inspection.covers(needed.name) }
  }

  // The harm to rule out: the station is relied on, and closes with the work unfinished. Nor is it
  // ruled out when it would finish.
  claim (result is :open) == any inspection in inspections {
    (inspection.name == needed.name or inspection.includes.has(needed.name))
      and inspection.stations.get(station) is some(hours)
      and is_done_by_closing(hours, at, inspection.ground_minutes)
  }

  var found = Readiness.not_qualified
  for inspection in inspections {
    if not inspection.covers(needed.name) { continue }
    hours = inspection.stations.get(station) else continue
    if hours.is_open(at) {
      if hours.stays_open(at, inspection.ground_minutes) { return :open }
      found = :closes_too_soon
    } else if found is :not_qualified {
      found = :closed
    }
  }

  found
}

// Returns the part of a stop that a visit was booked for, if there is one.
fn booked_part(stop: Stop, visit: Visit) -> Stop? {
  from = max(stop.from, visit.starts)
  to = min(stop.to, visit.ends)
  if stop.station == visit.station and from < to { Stop { ..stop, from, to } } else { none }
}

// Chooses the reason to give for a visit that resets nothing, which is the first here that's true.
// `found` is what stopped the work, or none if the aircraft is never there for it.
fn why_wasted(booked: Inspection, aircraft: Aircraft, visit: Visit, found: Obstacle?) -> Waste {
  length = visit.ends - visit.starts
  match found {
    none if visit.ends <= aircraft.as_of => :before_plan
    none => :away
    some(:not_qualified) => :blocked(:not_qualified)
    // The time on the ground is too short as well, but to say so would point at the flights, and no
    // change to those could make this booking count.
    some(_) if length < booked.ground_minutes => :booked_short(length, booked.ground_minutes)
    some(other) => :blocked(other)
  }
}

// A booking may span several stops. The work is then done once, in the first that it fits.
//
// If it fits none, the reason is the first of these that's true: it's over before the plan starts,
// the aircraft is away, the station isn't qualified, the booking is too short, the time on the
// ground is too short, or the station is closed. The last two go by the stop that has most of it.
pub fn outcome(inspections: [Inspection], aircraft: Aircraft, visit: Visit) -> Outcome {
  require visit.inspection < inspections.size

  spec booked = inspections[visit.inspection]
  claim if result is :done(work) { does_work(visit, work, inspections, aircraft) }
  claim if result is :wasted(_) {
    every at in 0..aircraft.flights.size + 1 { not is_suitable(booked, aircraft, visit, at) }
  }

  claim if result is :wasted(reason) { is_true_reason(reason, booked, aircraft, visit) }

  // The harm to rule out: the flights are blamed for a booking that no flights could make count.
  claim if result is :wasted(:blocked(:too_short(_))) {
    visit.ends - visit.starts >= booked.ground_minutes
  }

  // The harm to rule out: work is never credited in the air, or in less than its ground time.
  claim if result is :done(work) {
    work.finished - max(aircraft.stop(work.stop).from, visit.starts) >= booked.ground_minutes
      and work.finished <= min(aircraft.stop(work.stop).to, visit.ends)
  }

  var found: Obstacle? = none, longest = 0
  for at in 0..aircraft.flights.size + 1 {
    invariant match found {
      some(reason) => is_true_reason(:blocked(reason), booked, aircraft, visit)
      none => longest == 0
        and every earlier in 0..at { not is_attended(aircraft.stop(earlier), visit) }
    }

    part = booked_part(aircraft.stop(at), visit) else continue
    match attempt(inspections[visit.inspection], part) {
      :finished(finished) => return :done(Work { inspection: visit.inspection, stop: at, finished })
      :blocked(reason) if part.to - part.from > longest => {
        found = reason
        longest = part.to - part.from
      }
      :blocked(_) => {}
    }
  }

  :wasted(why_wasted(inspections[visit.inspection], aircraft, visit, found))
}

// Returns, for each of an aircraft's stops, the last time in it that the named inspection was done,
// alone or as part of a larger one.
pub fn reset_times(
  inspections: [Inspection],
  name: Str,
  works: [Work],
  stops: Size,
) -> List<Minute?> {
  claim result.size == stops
  claim every stop in 0..stops {
    is_latest_reset(result[stop], inspections, name, works, stop)
  }

  var latest = List<Minute?>()
  latest.grow_to(stops, none)
  for work in works {
    if not inspections[work.inspection].covers(name) { continue }
    if latest[work.stop] is some(other) and other >= work.finished { continue }
    latest[work.stop] = work.finished
  }

  latest
}

// Returns the first time after `after` that the named inspection is done, alone or as part of a
// larger one.
pub fn next_reset(inspections: [Inspection], name: Str, works: [Work], after: Minute) -> Minute? {
  works
    .filter(work => work.finished > after and inspections[work.inspection].covers(name))
    .map(work => work.finished)
    .min()
}

// The station is qualified, and is open for long enough between the two times.
pub spec fn fits(inspection: Inspection, station: Str, from: Int, to: Int) -> Bool {
  inspection.stations.get(station) is some(hours)
    and open_count(hours, from, to) >= inspection.ground_minutes
}

// The work needs the first of these minutes and the last, and may pause in between.
pub spec fn is_tight(inspection: Inspection, station: Str, from: Int, to: Int) -> Bool {
  fits(inspection, station, from, to)
    and not fits(inspection, station, from + 1, to)
    and not fits(inspection, station, from, to - 1)
}

// The stop at position `at` is at the visit's station, and the work fits in the booked part of it.
pub spec fn is_suitable(inspection: Inspection, aircraft: Aircraft, visit: Visit, at: Int) -> Bool {
  flights = aircraft.flights
  if at < 0 or at > flights.size { return false }
  station = if at == 0 { aircraft.station } else { flights[at - 1].to }
  landed = if at == 0 { aircraft.as_of } else { flights[at - 1].arrives }
  leaves = if at == flights.size { visit.ends } else { flights[at].departs }
  station == visit.station
    and fits(inspection, station, max(landed, visit.starts), min(leaves, visit.ends))
}

// The work is in the first stop that suits the visit, and is finished as soon as it can be. Days
// count from the finish, so a later one would hide trouble.
pub spec fn does_work(
  visit: Visit,
  work: Work,
  inspections: [Inspection],
  aircraft: Aircraft,
) -> Bool {
  booked = inspections.get(visit.inspection) else return false
  if not is_suitable(booked, aircraft, visit, work.stop) { return false }
  landed = aircraft.flights.get(work.stop - 1)?.arrives else aircraft.as_of
  starts = max(landed, visit.starts)
  work.inspection == visit.inspection
    and fits(booked, visit.station, starts, work.finished)
    and not fits(booked, visit.station, starts, work.finished - 1)
    and every at in 0..work.stop { not is_suitable(booked, aircraft, visit, at) }
}

// The obstacle is a fact about the station between the two times.
spec fn is_true_of(
  reason: Obstacle,
  inspection: Inspection,
  station: Str,
  from: Int,
  to: Int,
) -> Bool {
  hours = inspection.stations.get(station) else return reason is :not_qualified
  match reason {
    :too_short(minutes) => minutes == to - from and minutes < inspection.ground_minutes
    :closed(minutes) =>
      minutes == open_count(hours, from, to) and minutes < inspection.ground_minutes
    :not_qualified => false
  }
}

spec fn is_attended(stop: Stop, visit: Visit) -> Bool {
  stop.station == visit.station and max(stop.from, visit.starts) < min(stop.to, visit.ends)
}

// The plan itself shows that the reason is so. It says nothing of the time before `as_of`.
spec fn is_true_reason(
  reason: Waste,
  inspection: Inspection,
  aircraft: Aircraft,
  visit: Visit,
) -> Bool {
  match reason {
    :before_plan => visit.ends <= aircraft.as_of
    :away => visit.ends > aircraft.as_of
      and every at in 0..aircraft.flights.size + 1 { not is_attended(aircraft.stop(at), visit) }
    :booked_short(minutes, needed) =>
      minutes == visit.ends - visit.starts and minutes < needed == inspection.ground_minutes
    :blocked(found) => any at in 0..aircraft.flights.size + 1 {
      stop = aircraft.stop(at)
      is_attended(stop, visit)
        and is_true_of(
          found,
          inspection,
          visit.station,
          max(stop.from, visit.starts),
          min(stop.to, visit.ends),
        )
    }
  }
}

// The station is open at that minute for the named inspection, or for one that includes it.
spec fn can_start(inspections: [Inspection], name: Str, station: Str, at: Int) -> Bool {
  any inspection in inspections {
    (inspection.name == name or inspection.includes.has(name))
      and inspection.stations.get(station) is some(hours)
      and is_open_at(hours, at)
  }
}

// From that minute, the station is open for the whole ground time of the named inspection, or of
// one that includes it.
pub spec fn can_do_then(inspections: [Inspection], name: Str, station: Str, at: Int) -> Bool {
  any inspection in inspections {
    (inspection.name == name or inspection.includes.has(name))
      and inspection.stations.get(station) is some(hours)
      and is_open_throughout(hours, at, at + inspection.ground_minutes)
  }
}

pub spec fn is_reset_by(work: Work, inspections: [Inspection], name: Str, stop: Int) -> Bool {
  work.stop == stop
    and inspections.get(work.inspection) is some(done)
    and (done.name == name or done.includes.has(name))
}

pub spec fn is_latest_reset(
  reset: Minute?,
  inspections: [Inspection],
  name: Str,
  works: [Work],
  stop: Int,
) -> Bool {
  (every work in works {
    if is_reset_by(work, inspections, name, stop) {
      reset is some(latest) and work.finished <= latest
    }
  })
    and if reset is some(latest) {
      any work in works {
        is_reset_by(work, inspections, name, stop) and work.finished == latest
      }
    }
}

pub proof fn a_visit_is_done_once(visit: Visit, inspections: [Inspection], aircraft: Aircraft) {
  claim every work: Work, other: Work {
    if does_work(visit, work, inspections, aircraft)
        and does_work(visit, other, inspections, aircraft) {
      work == other
    }
  }

  if inspections.get(visit.inspection)?.stations.get(visit.station) is some(open) {
    prove every from: Int, sooner: Int, later: Int {
      if sooner <= later {
        open_count(open, from, sooner) <= open_count(open, from, later)
      }
    }
  }
}
