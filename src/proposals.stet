// Books the last chances that the report would offer, one aircraft at a time, and keeps those that
// help.
part drafts, proofs/drafts

import ./clock { Amount, Minute }
import ./hangars { Full, Occupancy, bays_held }
import ./offers
import ./plan { Aircraft, Inspection, Plan, Programs, Visit }
import ./visits { Work }
import ./week { Goal, Need }

fn with_visits(aircraft: Aircraft, proposed: [Visit]) -> Aircraft {
  claim is_booked(result, aircraft, proposed)

  Aircraft { ..aircraft, visits: aircraft.visits + proposed }
}

// Returns when an aircraft's trouble would start if these visits were booked too.
fn trouble_with(
  inspections: [Inspection],
  aircraft: Aircraft,
  proposed: [Visit],
  until: Minute,
) -> Minute? {
  claim with_visits(aircraft, proposed) returns _
  claim if with_visits(aircraft, proposed) returns flown {
    week.fly(inspections, flown, until) returns _
      and if week.fly(inspections, flown, until) returns findings {
        result == week.trouble_time(flown, findings.verdict)
      }
  }

  booked = with_visits(aircraft, proposed)
  week.trouble_time(booked, week.fly(inspections, booked, until).verdict)
}

// Returns a visit for the first last chance that the aircraft's paragraph offers, passing over any
// "none", and any that can't be made to leave the margin. The aircraft's own visits make no
// difference to a chance, so a need that was once passed over isn't searched for again.
fn first_offer(
  inspections: [Inspection],
  aircraft: Aircraft,
  needs: [Need],
  full: [Full],
  margin: Amount,
  edit passed_over: Set<Need>,
) -> Visit? {
  claim if result is some(visit) {
    is_fit_to_propose(inspections, aircraft, full, margin, visit)
  }

  for need in needs {
    if passed_over.has(need) { continue }
    needed = inspections[need.inspection]
    visit = offers.visit_to_propose(inspections, needed, aircraft, need.goal, full, margin)
    if visit is not none { return visit }
    passed_over.add(need)
  }

  none
}

// Returns the visits that one aircraft proposes, with the earliest first.
fn take_turn(
  inspections: [Inspection],
  aircraft: Aircraft,
  full: [Full],
  until: Minute,
  margin: Amount,
) -> List<Visit> {
  proved require plan.can_be_flown(aircraft)

  claim every visit in result {
    is_fit_to_propose(inspections, aircraft, full, margin, visit)
  }

  claim all_put_trouble_off(inspections, aircraft, result, until)

  // This ends, since each visit puts off one inspection's trouble and brings no limit sooner.
  var draft = Draft(inspections, aircraft, until), passed_over = Set<Need>()
  while first_offer(inspections, aircraft, draft.needs(), full, margin, edit passed_over)
      is some(visit) {
    invariant every each in draft.proposals {
      is_fit_to_propose(inspections, aircraft, full, margin, each.visit)
    }

    draft.add(visit)
  }

  draft.finish()
}

// Returns the positions of the aircraft that have trouble, in the report's order. The rest are
// offered no last chance, so they need no turn.
fn turns(checked: Plan, until: Minute) -> List<Size> {
  claim every later in 0..result.size {
    every earlier in 0..later { result[earlier] != result[later] }
  }

  var troubled = List<(Minute, Size)>()
  for at, aircraft in checked.fleet {
    invariant every each in troubled { each.1 < at }
    invariant every later in 0..troubled.size {
      every earlier in 0..later { troubled[earlier].1 != troubled[later].1 }
    }

    inspections = plan.inspections_of(checked.programs, aircraft.model)
    if trouble_with(inspections, aircraft, [], until) is some(starts) {
      troubled.push((starts, at))
    }
  }

  troubled.sorted().map(((_, at)) => at)
}

// Books the proposals of the aircraft at position `at`, and returns them.
fn book_turn(
  edit changed: Plan,
  edit counted: List<Occupancy>,
  at: Size,
  until: Minute,
  margin: Amount,
) -> List<Visit> {
  require at < changed.fleet.size
  proved require hangars.are_occupancies(counted, changed), plan.can_be_flown(changed.fleet[at])

  claim hangars.are_occupancies(counted, changed)
  claim has_same_rules(changed, old changed)
  claim every index, aircraft in (old changed).fleet {
    index == at or identical(changed.fleet[index], aircraft)
  }

  claim is_booked(changed.fleet[at], (old changed).fleet[at], result)
  claim are_sound(changed.programs, (old changed).fleet[at], result, until)
  claim are_within_bays(changed, (old changed).fleet[at], result)
  claim every visit in result {
    is_in_one_stop_with_margin((old changed).fleet[at], visit, margin)
  }

  claim is_no_more_overbooked(changed, old changed)

  aircraft = changed.fleet[at]
  inspections = plan.inspections_of(changed.programs, aircraft.model)
  full = hangars.full_for(changed, counted, aircraft)
  proposed = take_turn(inspections, aircraft, full, until, margin)
  hangars.replace_aircraft(edit changed, edit counted, at, with_visits(aircraft, proposed))
  proposed
}

// Books the proposals in the plan, and returns those of each aircraft in the fleet.
pub fn book(edit changed: Plan, until: Minute, margin: Amount) -> List<List<Visit>> {
  proved require plan.all_can_be_flown(changed.fleet)

  claim has_same_rules(changed, old changed), result.size == changed.fleet.size
  claim every at, aircraft in (old changed).fleet {
    is_booked(changed.fleet[at], aircraft, result[at])
  }

  claim every at, aircraft in (old changed).fleet {
    are_sound(changed.programs, aircraft, result[at], until)
  }

  claim every at, aircraft in (old changed).fleet { are_within_bays(changed, aircraft, result[at]) }
  claim every at, aircraft in (old changed).fleet {
    every visit in result[at] { is_in_one_stop_with_margin(aircraft, visit, margin) }
  }

  // The harm to rule out: the proposals overbook a hangar, or make one that's overbooked worse.
  claim is_no_more_overbooked(changed, old changed)

  var counted = hangars.occupancies(changed)
  var proposed = List.filled(changed.fleet.size, List<Visit>())
  order = turns(changed, until)
  for turn, at in order {
    // No aircraft has two turns, so each starts its turn with just its own visits.
    invariant every index, aircraft in (old changed).fleet {
      order[..turn].has(index) or identical(changed.fleet[index], aircraft)
    }

    proposed[at] = book_turn(edit changed, edit counted, at, until, margin)
  }

  proposed
}

// The aircraft has its own visits and then those proposed, and is otherwise as it was.
pub spec fn is_booked(after: Aircraft, before: Aircraft, proposed: [Visit]) -> Bool {
  identical(after, Aircraft { ..before, visits: after.visits })
    and after.visits == before.visits + proposed
}

spec fn has_same_rules(after: Plan, before: Plan) -> Bool {
  identical(after.programs, before.programs)
    and after.hangars == before.hangars
    and after.fleet.size == before.fleet.size
}

// The visit gets its work done, by the claims of visits.outcome, and has no minute to spare at
// either end.
spec fn counts_exactly(inspections: [Inspection], aircraft: Aircraft, visit: Visit) -> Bool {
  inspections.get(visit.inspection) is some(inspection)
    and visits.is_tight(inspection, visit.station, visit.starts, visit.ends)
    and any at in 0..aircraft.flights.size + 1 {
      visits.is_suitable(inspection, aircraft, visit, at)
    }
}

// The visit counts exactly, has any bay that it needs, and leaves the margin.
spec fn is_fit_to_propose(
  inspections: [Inspection],
  aircraft: Aircraft,
  full: [Full],
  margin: Int,
  visit: Visit,
) -> Bool {
  counts_exactly(inspections, aircraft, visit)
    and hangars.has_room(
      full,
      visit.station,
      inspections[visit.inspection],
      visit.starts,
      visit.ends,
    )
    and is_in_one_stop_with_margin(aircraft, visit, margin)
}

// The visit is all within one stop, and ends at least the margin before any flight that follows.
spec fn is_in_one_stop_with_margin(aircraft: Aircraft, visit: Visit, margin: Int) -> Bool {
  any stop in 0..aircraft.flights.size + 1 {
    offers.is_in_stop_with_margin(aircraft, visit, stop, margin)
  }
}

// The harm to rule out: any of the aircraft's flights is in the air during a proposal, or departs
// too soon after it.
pub proof fn no_flight_is_rushed(aircraft: Aircraft, visit: Visit, margin: Int, at: Int) {
  require plan.can_be_flown(aircraft), is_in_one_stop_with_margin(aircraft, visit, margin)
  require 0 <= at < aircraft.flights.size

  claim aircraft.flights[at].arrives <= visit.starts
    or visit.ends + margin <= aircraft.flights[at].departs

  prove every later in 0..aircraft.flights.size {
    every earlier in 0..later {
      aircraft.flights[earlier].arrives <= aircraft.flights[later].departs
    }
  }
}

// Leaving out the proposal at position `at` would put the aircraft in trouble, or bring its trouble
// sooner. This flies the whole plan, with it and without it, and uses nothing that a draft keeps.
spec fn puts_trouble_off(
  inspections: [Inspection],
  aircraft: Aircraft,
  proposed: [Visit],
  at: Int,
  until: Minute,
) -> Bool {
  if trouble_with(inspections, aircraft, proposed, until) returns with_all {
    if trouble_with(inspections, aircraft, proposed.without(at), until) returns without {
      without is some(sooner) and if with_all is some(later) { sooner < later }
    }
  }
}

spec fn all_put_trouble_off(
  inspections: [Inspection],
  aircraft: Aircraft,
  proposed: [Visit],
  until: Minute,
) -> Bool {
  every at in 0..proposed.size { puts_trouble_off(inspections, aircraft, proposed, at, until) }
}

// By the inspections of the aircraft's own type, each proposal counts exactly and puts trouble off.
spec fn are_sound(
  programs: Programs,
  aircraft: Aircraft,
  proposed: [Visit],
  until: Minute,
) -> Bool {
  inspections = programs.get(aircraft.model) else return proposed.is_empty()
  (every visit in proposed { counts_exactly(inspections, aircraft, visit) })
    and all_put_trouble_off(inspections, aircraft, proposed, until)
}

// No hangar has more aircraft than bays in any minute for which one of these visits needs it.
spec fn are_within_bays(booked: Plan, aircraft: Aircraft, proposed: [Visit]) -> Bool {
  inspections = booked.programs.get(aircraft.model) else return proposed.is_empty()
  every hangar in booked.hangars {
    every at: Int {
      if any visit in proposed { hangars.takes_bay_at(hangar, inspections, visit, at) } {
        bays_held(hangar, booked.programs, booked.fleet, at) <= hangar.bays
      }
    }
  }
}

spec fn is_no_more_overbooked(after: Plan, before: Plan) -> Bool {
  every hangar in before.hangars {
    every at: Int {
      bays_held(hangar, before.programs, after.fleet, at)
        <= max(hangar.bays, bays_held(hangar, before.programs, before.fleet, at))
    }
  }
}
