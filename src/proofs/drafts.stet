// Shows that what a draft remembers stays true, and that each proposal that it keeps puts trouble
// off.
part of proposals

proof fn goals_follow_the_work(booked: BookedWeek, before: [Proposal], after: [Proposal]) {
  require every each: Proposal { before.has(each) == after.has(each) }

  claim every goal: Goal?, index: Size {
    if is_goal(goal, booked, index, before) { is_goal(goal, booked, index, after) }
  } by {
    week.a_goal_ignores_other_work(
      goal,
      booked.inspections,
      index,
      booked.aircraft,
      all_works(booked, before),
      all_works(booked, after),
      booked.until,
    )
  }
}

// Only proposals for one inspection come or go, so the goals of those that it doesn't reset stay.
proof fn other_goals_stay(
  booked: BookedWeek,
  before: [Proposal],
  after: [Proposal],
  changed: Work,
) {
  require every each: Proposal {
    each.work.inspection == changed.inspection or before.has(each) == after.has(each)
  }

  claim every goal: Goal?, index: Size {
    if is_goal(goal, booked, index, before) and not is_reset(booked, changed, index) {
      is_goal(goal, booked, index, after)
    }
  } by {
    week.a_goal_ignores_other_work(
      goal,
      booked.inspections,
      index,
      booked.aircraft,
      all_works(booked, before),
      all_works(booked, after),
      booked.until,
    )
  }
}

proof fn other_reasons_stay(booked: BookedWeek, proposals: [Proposal], gone: Int) {
  require 0 <= gone < proposals.size

  claim every at in 0..proposals.size - 1 {
    every goal: Goal?, index: Size {
      if is_goal(goal, booked, index, proposals.without(if at < gone { at } else { at + 1 }))
          and not is_reset(booked, proposals[gone].work, index) {
        is_goal(goal, booked, index, proposals.without(gone).without(at))
      }
    }
  } by {
    other_goals_stay(
      booked,
      proposals.without(if at < gone { at } else { at + 1 }),
      proposals.without(gone).without(at),
      proposals[gone].work,
    )
  }
}

proof fn proposals_give_their_works(
  booked: BookedWeek,
  proposals: [Proposal],
  proposed: [Visit],
  flown: Aircraft,
) {
  require proposed == proposals.map(each => each.visit), is_booked(flown, booked.aircraft, proposed)
  require every each in proposals {
    visits.does_work(each.visit, each.work, booked.inspections, booked.aircraft)
  }

  claim week.has_works(flown, booked.inspections, booked.aircraft, all_works(booked, proposals))

  prove every each in proposals {
    every work: Work {
      visits.does_work(each.visit, work, booked.inspections, booked.aircraft) == (work == each.work)
    }
  } by {
    visits.a_visit_is_done_once(each.visit, booked.inspections, booked.aircraft)
  }
}

proof fn a_reason_shows_trouble_is_put_off(draft: Draft, kept: [Visit], at: Size, need: Need) {
  require plan.can_be_flown(draft.booked.aircraft)
  require kept == draft.proposals.map(each => each.visit), at < kept.size
  require is_goal(need.goal, draft.booked, need.inspection, draft.proposals.without(at)),
    is_sooner(need, draft)

  claim puts_trouble_off(
    draft.booked.inspections, draft.booked.aircraft, kept, at, draft.booked.until,
  )

  BookedWeek { inspections, aircraft, until, .. } = draft.booked
  fewer = draft.proposals.without(at)
  if trouble_with(inspections, aircraft, kept.without(at), until) returns _ {
    trouble_starts_by(need, draft.booked, fewer, kept.without(at))
  }

  if trouble_with(inspections, aircraft, kept, until) returns _ {
    trouble_starts_with_a_goal(draft, kept)
  }
}

proof fn trouble_starts_by(
  need: Need,
  booked: BookedWeek,
  proposals: [Proposal],
  proposed: [Visit],
) {
  require plan.can_be_flown(booked.aircraft), proposed == proposals.map(each => each.visit)
  require every each in proposals {
    visits.does_work(each.visit, each.work, booked.inspections, booked.aircraft)
  }

  require is_goal(need.goal, booked, need.inspection, proposals)
  require trouble_with(booked.inspections, booked.aircraft, proposed, booked.until) returns _

  claim trouble_with(booked.inspections, booked.aircraft, proposed, booked.until) is some(starts)
    and starts <= week.start_of(need.goal, booked.aircraft)

  flown = with_visits(booked.aircraft, proposed)
  proposals_give_their_works(booked, proposals, proposed, flown)
  week.a_goal_is_trouble(
    need,
    booked.inspections,
    booked.aircraft,
    all_works(booked, proposals),
    flown,
    booked.until,
  )
}

proof fn trouble_starts_with_a_goal(draft: Draft, proposed: [Visit]) {
  spec booked = draft.booked

  require proposed == draft.proposals.map(each => each.visit)
  require trouble_with(booked.inspections, booked.aircraft, proposed, booked.until) returns _

  claim if trouble_with(booked.inspections, booked.aircraft, proposed, booked.until)
      is some(starts) {
    any each in draft.goals {
      each is some(goal) and week.start_of(goal, booked.aircraft) == starts
    }
  }

  flown = with_visits(booked.aircraft, proposed)
  proposals_give_their_works(booked, draft.proposals, proposed, flown)
  week.trouble_is_a_goal(
    draft.goals,
    booked.inspections,
    booked.aircraft,
    all_works(booked, draft.proposals),
    flown,
    booked.until,
  )
}
