// One aircraft's proposals while it has its turn, and the trouble that they leave. A turn adds
// proposals until there are no more to take, and then finishes by giving up those that are spare.
part of proposals

// The aircraft's week before any proposals, which stays the same throughout its turn. `works` is
// what its own visits get done.
type BookedWeek {
  inspections: [Inspection],
  aircraft: read Aircraft,
  until: Minute,
  works: List<Work>,
}
  claim every work: Work {
    @works.has(work) == week.is_done_in(work, @inspections, @aircraft, @aircraft.visits)
  }

// `reason` is some trouble that the aircraft would have without this proposal. It's none until
// that's been looked for, and is kept to save looking again.
data Proposal { visit: Visit, work: Work, reason: Need? = none }

// `goals` has each inspection's goal, with the proposals booked.
type Draft { booked: BookedWeek, proposals: List<Proposal>, goals: List<Goal?> }
  claim every each in @proposals {
    visits.does_work(each.visit, each.work, @booked.inspections, @booked.aircraft)
  }
  claim are_goals(@goals, @booked, @proposals)
  claim are_reasons(@booked, @proposals)

// Returns whether the work resets the inspection at position `index`.
fn BookedWeek.does_reset(self, work: Work, index: Size) -> Bool {
  claim result == is_reset(self, work, index)

  @inspections[work.inspection].covers(@inspections[index].name)
}

// Returns an inspection's goal if these proposals are booked, apart from any at position `without`.
fn BookedWeek.goal(self, index: Size, proposals: [Proposal], without: Size? = none) -> Goal? {
  require index < @inspections.size, if without is some(at) { at < proposals.size }

  spec kept = if without is some(at) { proposals.without(at) } else { proposals }
  claim is_goal(result, self, index, kept)

  var resetting = @works.filter(work => @does_reset(work, index))
  for at, each in proposals {
    invariant every work: Work {
      resetting.has(work)
        == (is_reset(self, work, index)
          and (@works.has(work)
            or any earlier in 0..at { earlier != without and proposals[earlier].work == work }))
    }

    if at != without and @does_reset(each.work, index) { resetting.push(each.work) }
  }

  prove week.reset_alike(resetting, all_works(self, kept), @inspections, index)
  goal = week.goal_for(@inspections, index, @aircraft, resetting, @until)
  proof week.a_goal_ignores_other_work(
    goal,
    @inspections,
    index,
    @aircraft,
    resetting,
    all_works(self, kept),
    @until,
  )
  goal
}

// Brings the goals up to date, after some work has been added or given up.
fn BookedWeek.refresh(self, edit goals: List<Goal?>, proposals: [Proposal], changed: Work) {
  proved require goals.size == @inspections.size
  proved require every index, goal in goals {
    is_reset(self, changed, index) or is_goal(goal, self, index, proposals)
  }

  claim are_goals(goals, self, proposals)

  for index in 0..goals.size {
    if @does_reset(changed, index) { goals[index] = @goal(index, proposals) }
  }
}

fn Draft.new(inspections: [Inspection], aircraft: Aircraft, until: Minute) -> Draft {
  claim identical(result.booked.inspections, inspections),
    identical(result.booked.aircraft, aircraft)
  claim result.booked.until == until, result.proposals.is_empty()

  booked = BookedWeek {
    inspections,
    aircraft,
    until,
    works: week.judge_visits(inspections, aircraft).works,
  }

  goals = List.filled_by(inspections.size, index => booked.goal(index, []))
  Draft { booked, proposals: [], goals }
}

// Returns the work that the aircraft's paragraph would give a last chance for, in that order.
fn Draft.needs(self) -> List<Need> {
  spec proposed = @proposals.map(each => each.visit)
  claim every flown: Aircraft {
    if is_booked(flown, @booked.aircraft, proposed) {
      if week.fly(@booked.inspections, flown, @booked.until) returns findings {
        every need: Need { result.has(need) == week.has_need(findings.verdict, need) }
      }
    }
  } by {
    if is_booked(flown, @booked.aircraft, proposed)
        and week.fly(@booked.inspections, flown, @booked.until) returns _ {
      proposals_give_their_works(@booked, @proposals, proposed, flown)
      week.the_first_goals_are_the_needs(
        @goals,
        @booked.inspections,
        @booked.aircraft,
        all_works(@booked, @proposals),
        flown,
        @booked.until,
      )
    }
  }

  week.first_needs(@booked.aircraft, @goals)
}

fn Draft.add(edit self, take visit: Visit) {
  proved require has_no_reasons(@proposals)

  claim identical(@booked, old @booked), has_no_reasons(@proposals)
  claim every each in @proposals { each.visit == old visit or (old @proposals).has(each) }

  :done(work) =
    visits.outcome(@booked.inspections, @booked.aircraft, visit) else panic("a proposal counts")

  // After the last flight only the latest visit for an inspection matters, so the one before it
  // would be given up in the end. Dropping it now keeps a long watch from piling them up.
  parked = @booked.aircraft.stop(@booked.aircraft.flights.size).from
  @proposals.retain(other => {
    other.work.inspection != work.inspection or not (parked <= other.visit.starts < visit.starts)
  })

  @proposals.push(Proposal { visit, work })
  proof other_goals_stay(@booked, old @proposals, @proposals, work)
  @booked.refresh(edit @goals, @proposals, work)
}

// Returns some trouble that would start before `limit` without the proposal at position `at`.
fn Draft.reason_to_keep(self, at: Size, limit: Int) -> Need? {
  require at < @proposals.size

  claim if result is some(need) {
    is_goal(need.goal, @booked, need.inspection, @proposals.without(at))
      and week.start_of(need.goal, @booked.aircraft) < limit
  }

  for index in 0..@goals.size {
    if not @booked.does_reset(@proposals[at].work, index) { continue }
    goal = @booked.goal(index, @proposals, without: at) else continue
    if goal.trouble_time(@booked.aircraft) < limit { return Need { inspection: index, goal } }
  }

  none
}

// Returns the position of the first proposal without which the aircraft would be clear, or its
// trouble would start no sooner. It leaves each one before that with its reason.
fn Draft.first_spare(edit self) -> Size? {
  claim identical(@booked, old @booked), are_alike(@proposals, old @proposals)
  claim if result is some(at) { at < @proposals.size }
  claim if result is none {
    every each in @proposals { each.reason is some(need) and is_sooner(need, self) }
  }

  aircraft = @booked.aircraft
  limit = @goals.filter_map(each => each?.trouble_time(aircraft)).min() else Int.max_value()
  for at in 0..@proposals.size {
    if @proposals[at].reason is some(need) and need.goal.trouble_time(aircraft) < limit { continue }
    @proposals[at].reason = @reason_to_keep(at, limit) else return at
  }

  none
}

// Forgets the reasons that may not hold without this work. A reason is one inspection's goal, which
// depends only on the work that resets that inspection. So the rest stay, as finding them is slow.
fn Draft.forget_reasons(edit self, work: Work) {
  claim identical(@booked, old @booked), are_alike(@proposals, old @proposals)
  claim every each in @proposals {
    if each.reason is some(need) { not is_reset(@booked, work, need.inspection) }
  }

  for edit each in @proposals {
    if each.reason is some(need) and @booked.does_reset(work, need.inspection) {
      each.reason = none
    }
  }
}

fn Draft.give_up(edit self, at: Size) {
  proved require at < @proposals.size

  claim identical(@booked, old @booked), are_alike(@proposals, (old @proposals).without(at))

  work = @proposals[at].work
  @forget_reasons(work)
  spec before = @proposals
  _ = @proposals.remove(at)
  proof other_goals_stay(@booked, before, @proposals, work)
  proof other_reasons_stay(@booked, before, at)
  @booked.refresh(edit @goals, @proposals, work)
}

// Gives up the proposals that don't put the trouble off, and returns the rest, earliest first.
fn Draft.finish(take self) -> List<Visit> {
  proved require plan.can_be_flown(@booked.aircraft), has_no_reasons(@proposals)

  claim every visit in result {
    any each in old @proposals { each.visit == visit }
  }

  claim all_put_trouble_off(
    old @booked.inspections,
    old @booked.aircraft,
    result,
    old @booked.until,
  )

  @proposals.sort_by(each => (each.visit.starts, each.visit.inspection))
  proof goals_follow_the_work(@booked, old @proposals, @proposals)

  // Giving one up can make an earlier one spare, so each search starts from the first again.
  while @first_spare() is some(at) { @give_up(at) }
  kept = @proposals.map(each => each.visit)
  prove every at in 0..kept.size {
    puts_trouble_off(@booked.inspections, @booked.aircraft, kept, at, @booked.until)
  } by {
    if @proposals[at].reason is some(need) {
      a_reason_shows_trouble_is_put_off(self, kept, at, need)
    }
  }

  kept
}

spec fn all_works(booked: BookedWeek, proposals: [Proposal]) -> [Work] {
  booked.works + proposals.map(each => each.work)
}

spec fn is_reset(booked: BookedWeek, work: Work, index: Int) -> Bool {
  booked.inspections.get(index) is some(inspection)
    and visits.is_reset_by(work, booked.inspections, inspection.name, work.stop)
}

spec fn is_goal(goal: Goal?, booked: BookedWeek, index: Size, proposals: [Proposal]) -> Bool {
  week.is_goal(
    goal,
    booked.inspections,
    index,
    booked.aircraft,
    all_works(booked, proposals),
    booked.until,
  )
}

spec fn are_goals(goals: [Goal?], booked: BookedWeek, proposals: [Proposal]) -> Bool {
  week.are_goals(
    goals,
    booked.inspections,
    booked.aircraft,
    all_works(booked, proposals),
    booked.until,
  )
}

// Each reason is the goal that its inspection would have without that proposal.
spec fn are_reasons(booked: BookedWeek, proposals: [Proposal]) -> Bool {
  every at, each in proposals {
    if each.reason is some(need) {
      is_goal(need.goal, booked, need.inspection, proposals.without(at))
    }
  }
}

spec fn has_no_reasons(proposals: [Proposal]) -> Bool {
  every each in proposals { each.reason is none }
}

// The proposals differ only in their reasons.
spec fn are_alike(proposals: [Proposal], others: [Proposal]) -> Bool {
  proposals.size == others.size and every at, each in proposals {
    each.visit == others[at].visit and each.work == others[at].work
  }
}

// The need's trouble would start before any that the draft has.
spec fn is_sooner(need: Need, draft: Draft) -> Bool {
  every each in draft.goals {
    if each is some(goal) {
      week.start_of(need.goal, draft.booked.aircraft) < week.start_of(goal, draft.booked.aircraft)
    }
  }
}
