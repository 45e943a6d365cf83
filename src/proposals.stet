// Books the last chances that the report would offer, one aircraft at a time, and keeps those that
// help.
import ./chances
import ./clock { Minute }
import ./hangars { Full }
import ./plan { Aircraft, Inspection, Plan, Visit }
import ./week

fn with_visits(aircraft: Aircraft, proposed: [Visit]) -> Aircraft {
  Aircraft { ..aircraft, visits: aircraft.visits + proposed }
}

// Returns when an aircraft's trouble would start if these visits were booked too.
fn trouble_with(
  inspections: [Inspection],
  aircraft: Aircraft,
  proposed: [Visit],
  until: Minute,
) -> Minute? {
  booked = with_visits(aircraft, proposed)
  week.trouble_time(booked, week.fly(inspections, booked, until).verdict)
}

// Returns the first last chance that the aircraft's paragraph offers, passing over any "none".
fn first_offer(
  inspections: [Inspection],
  aircraft: Aircraft,
  full: [Full],
  until: Minute,
) -> Visit? {
  for need in week.fly(inspections, aircraft, until).verdict.needs() {
    chance = chances.last_chance(
      inspections,
      inspections[need.inspection],
      aircraft,
      need.goal,
      full,
    ) else continue
    return Visit {
      station: aircraft.stop(chance.stop).station,
      inspection: chance.inspection,
      starts: chance.starts,
      ends: chance.finished,
    }
  }

  none
}

// Returns the position of the first proposal without which the aircraft would be clear, or its
// trouble would start no sooner.
fn first_spare(
  inspections: [Inspection],
  aircraft: Aircraft,
  proposed: [Visit],
  until: Minute,
) -> Size? {
  with_all = trouble_with(inspections, aircraft, proposed, until)
  for at in 0..proposed.size {
    others = proposed[..at] + proposed[at + 1..]
    without = trouble_with(inspections, aircraft, others, until) else return at
    if with_all is some(starts) and without >= starts { return at }
  }

  none
}

// Returns the visits that one aircraft proposes, with the earliest first.
fn take_turn(
  inspections: [Inspection],
  aircraft: Aircraft,
  full: [Full],
  until: Minute,
) -> List<Visit> {
  // This ends, since each visit puts off one inspection's trouble and brings no limit sooner.
  var proposed = List<Visit>()
  while first_offer(inspections, with_visits(aircraft, proposed), full, until) is some(visit) {
    proposed.push(visit)
  }

  proposed.sort_by(visit => (visit.starts, visit.inspection))

  // Giving one up can make an earlier one spare, so each search starts from the first again.
  while first_spare(inspections, aircraft, proposed, until) is some(at) { _ = proposed.remove(at) }
  proposed
}

// Returns the positions of the aircraft that have trouble, in the report's order. The rest are
// offered no last chance, so they need no turn.
fn turns(checked: Plan, until: Minute) -> List<Size> {
  var troubled = List<(Minute, Size)>()
  for at, aircraft in checked.fleet {
    inspections = plan.inspections_of(checked.programs, aircraft.model)
    if trouble_with(inspections, aircraft, [], until) is some(starts) {
      troubled.push((starts, at))
    }
  }

  troubled.sorted().map(((_, at)) => at)
}

// Books the proposals in the plan, and returns those of each aircraft in the fleet.
pub fn book(edit changed: Plan, until: Minute) -> List<List<Visit>> {
  var counted = hangars.occupancies(changed)
  var proposed = List.filled(changed.fleet.size, List<Visit>())
  for at in turns(changed, until) {
    aircraft = changed.fleet[at]
    inspections = plan.inspections_of(changed.programs, aircraft.model)
    full = hangars.full_for(changed, counted, aircraft)
    proposed[at] = take_turn(inspections, aircraft, full, until)
    hangars.replace_aircraft(edit changed, edit counted, at, with_visits(aircraft, proposed[at]))
  }

  proposed
}
