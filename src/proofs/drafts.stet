// Shows that what a draft remembers stays true, and that each proposal that it keeps is needed.
part of proposals

spec fn puts_trouble_off(given: Given, proposed: [Visit], at: Size) -> Bool {
  if trouble_with(given.inspections, given.aircraft, proposed, given.until) returns with_all {
    if trouble_without(
      given.inspections, given.aircraft, proposed, at, given.until,
    ) returns without {
      without is some(sooner) and if with_all is some(later) { sooner < later }
    }
  }
}

proof fn goals_follow_the_work(given: Given, before: [Proposal], after: [Proposal]) {
  require every each: Proposal { before.has(each) == after.has(each) }

  claim every goal: Goal?, index: Size {
    if is_goal(goal, given, index, before) { is_goal(goal, given, index, after) }
  } by {
    week.a_goal_ignores_other_work(
      goal,
      given.inspections,
      index,
      given.aircraft,
      all_works(given, before),
      all_works(given, after),
      given.until,
    )
  }
}

// Only proposals for one inspection come or go, so the goals of those that it doesn't reset stay.
proof fn other_goals_stay(given: Given, before: [Proposal], after: [Proposal], changed: Work) {
  require every each: Proposal {
    each.work.inspection == changed.inspection or before.has(each) == after.has(each)
  }

  claim every goal: Goal?, index: Size {
    if is_goal(goal, given, index, before) and not is_reset(given, changed, index) {
      is_goal(goal, given, index, after)
    }
  } by {
    week.a_goal_ignores_other_work(
      goal,
      given.inspections,
      index,
      given.aircraft,
      all_works(given, before),
      all_works(given, after),
      given.until,
    )
  }
}

proof fn other_reasons_stay(given: Given, proposals: [Proposal], gone: Int) {
  require 0 <= gone < proposals.size

  claim every at in 0..proposals.size - 1 {
    every goal: Goal?, index: Size {
      if is_goal(goal, given, index, proposals.without(if at < gone { at } else { at + 1 }))
          and not is_reset(given, proposals[gone].work, index) {
        is_goal(goal, given, index, proposals.without(gone).without(at))
      }
    }
  } by {
    other_goals_stay(
      given,
      proposals.without(if at < gone { at } else { at + 1 }),
      proposals.without(gone).without(at),
      proposals[gone].work,
    )
  }
}

proof fn proposals_give_their_works(
  given: Given,
  proposals: [Proposal],
  proposed: [Visit],
  flown: Aircraft,
) {
  require proposed == proposals.map(each => each.visit), is_booked(flown, given.aircraft, proposed)
  require every each in proposals {
    visits.does_work(each.visit, each.work, given.inspections, given.aircraft)
  }

  claim week.has_works(flown, given.inspections, given.aircraft, all_works(given, proposals))

  prove every each in proposals {
    every work: Work {
      visits.does_work(each.visit, work, given.inspections, given.aircraft) == (work == each.work)
    }
  } by {
    visits.a_visit_is_done_once(each.visit, given.inspections, given.aircraft)
  }
}

proof fn a_reason_makes_it_needed(draft: Draft, kept: [Visit], at: Size, need: Need) {
  require plan.can_be_flown(draft.given.aircraft)
  require kept == draft.proposals.map(each => each.visit), at < kept.size
  require is_goal(need.goal, draft.given, need.inspection, draft.proposals.without(at)),
    is_sooner(need, draft)

  claim puts_trouble_off(draft.given, kept, at)

  Given { inspections, aircraft, until, .. } = draft.given
  fewer = draft.proposals.without(at)
  if trouble_without(inspections, aircraft, kept, at, until) returns _ {
    trouble_starts_by(need, draft.given, fewer, kept.without(at))
  }

  if trouble_with(inspections, aircraft, kept, until) returns _ {
    trouble_starts_with_a_goal(draft, kept)
  }
}

proof fn trouble_starts_by(need: Need, given: Given, proposals: [Proposal], proposed: [Visit]) {
  require plan.can_be_flown(given.aircraft), proposed == proposals.map(each => each.visit)
  require every each in proposals {
    visits.does_work(each.visit, each.work, given.inspections, given.aircraft)
  }

  require is_goal(need.goal, given, need.inspection, proposals)
  require trouble_with(given.inspections, given.aircraft, proposed, given.until) returns _

  claim trouble_with(given.inspections, given.aircraft, proposed, given.until) is some(starts)
    and starts <= week.start_of(need.goal, given.aircraft)

  flown = with_visits(given.aircraft, proposed)
  proposals_give_their_works(given, proposals, proposed, flown)
  week.a_goal_is_trouble(
    need,
    given.inspections,
    given.aircraft,
    all_works(given, proposals),
    flown,
    given.until,
  )
}

proof fn trouble_starts_with_a_goal(draft: Draft, proposed: [Visit]) {
  spec given = draft.given

  require proposed == draft.proposals.map(each => each.visit)
  require trouble_with(given.inspections, given.aircraft, proposed, given.until) returns _

  claim if trouble_with(given.inspections, given.aircraft, proposed, given.until) is some(starts) {
    any each in draft.goals {
      each is some(goal) and week.start_of(goal, given.aircraft) == starts
    }
  }

  flown = with_visits(given.aircraft, proposed)
  proposals_give_their_works(given, draft.proposals, proposed, flown)
  week.trouble_is_a_goal(
    draft.goals,
    given.inspections,
    given.aircraft,
    all_works(given, draft.proposals),
    flown,
    given.until,
  )
}
