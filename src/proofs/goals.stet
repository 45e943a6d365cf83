// Shows that the inspections' goals tell just what flying the whole plan would find.
part of week

pub proof fn a_goal_ignores_other_work(
  goal: Goal?,
  inspections: [Inspection],
  index: Size,
  aircraft: Aircraft,
  works: [Work],
  other_works: [Work],
  until: Minute,
) {
  require is_goal(goal, inspections, index, aircraft, works, until)
  require reset_alike(works, other_works, inspections, index)

  claim is_goal(goal, inspections, index, aircraft, other_works, until)
}

// What one inspection's goal tells of the verdict on them all.
pub spec fn agrees(goal: Goal?, index: Size, aircraft: Aircraft, verdict: Verdict) -> Bool {
  match verdict {
    :breaks(flight, found) => flight < aircraft.flights.size
      and (if goal is some(:fly(own)) { flight <= own < aircraft.flights.size })
      and (if goal is some(:stand(at)) { plan.parked_at(aircraft) <= at })
      and (goal == :fly(flight)) == any overrun in found { overrun.inspection == index }
    :completes(dues) => goal is not some(:fly(_)) and every at: Minute {
      (goal == :stand(at)) == any due in dues {
        due.inspection == index and due.at == at and due.readiness is not :open
      }
    }
  }
}

proof fn a_goal_agrees_with_the_verdict(
  goal: Goal?,
  inspections: [Inspection],
  index: Size,
  aircraft: Aircraft,
  until: Minute,
) {
  require fly(inspections, aircraft, until) returns _
  require is_goal(
    goal,
    inspections,
    index,
    aircraft,
    judge_visits(inspections, aircraft).works,
    until,
  )

  claim agrees(goal, index, aircraft, fly(inspections, aircraft, until).verdict)

  works = judge_visits(inspections, aircraft).works
  tracks = tracks_of(inspections, aircraft, works)
  name = inspections[index].name
  prove every legs: List<Leg> {
    if is_track(legs, inspections, name, aircraft, works) { legs == tracks[index] }
  }

  if fly(inspections, aircraft, until).verdict is :completes(dues) {
    done = finished_by(works, until)
    standing = all_final_counters(inspections, aircraft, done, tracks)
    prove are_dues(dues, inspections, aircraft, standing, until)
    prove goal is not some(:fly(_))

    // Only one set of counters is final, so the goal and the verdict both go by the same one.
    prove every counted: Counters {
      if are_final(
        counted,
        inspections,
        index,
        aircraft,
        works.filter(work => work.finished <= until),
        tracks[index],
      ) {
        counted == standing[index]
      }
    }

    prove is_grounding(goal, inspections, inspections[index], aircraft, standing[index], until)
  }
}

// `flown` is the aircraft with other visits, which get just this work done.
pub spec fn has_works(
  flown: Aircraft,
  inspections: [Inspection],
  aircraft: Aircraft,
  works: [Work],
) -> Bool {
  identical(flown, Aircraft { ..aircraft, visits: flown.visits }) and every work: Work {
    works.has(work) == is_done_in(work, inspections, aircraft, flown.visits)
  }
}

proof fn a_goal_agrees_with_the_flown_verdict(
  goal: Goal?,
  inspections: [Inspection],
  index: Size,
  aircraft: Aircraft,
  works: [Work],
  flown: Aircraft,
  until: Minute,
) {
  require fly(inspections, flown, until) returns _
  require has_works(flown, inspections, aircraft, works)
  require is_goal(goal, inspections, index, aircraft, works, until)

  claim agrees(goal, index, flown, fly(inspections, flown, until).verdict)

  judged = judge_visits(inspections, flown).works
  prove every work: Work {
    judged.has(work) == is_done_in(work, inspections, flown, flown.visits)
  }

  a_goal_ignores_other_work(goal, inspections, index, flown, works, judged, until)
  a_goal_agrees_with_the_verdict(goal, inspections, index, flown, until)
}

// The aircraft's trouble starts no later than any one inspection's.
pub proof fn a_goal_is_trouble(
  need: Need,
  inspections: [Inspection],
  aircraft: Aircraft,
  works: [Work],
  flown: Aircraft,
  until: Minute,
) {
  require fly(inspections, flown, until) returns _
  require can_be_flown(aircraft), has_works(flown, inspections, aircraft, works)
  require is_goal(need.goal, inspections, need.inspection, aircraft, works, until)

  claim trouble_time(flown, fly(inspections, flown, until).verdict) is some(starts)
    and starts <= start_of(need.goal, aircraft)

  a_goal_agrees_with_the_flown_verdict(
    need.goal, inspections, need.inspection, aircraft, works, flown, until,
  )
  if need.goal is :fly(flight) { plan.flights_never_overlap(aircraft, flight) }
  if aircraft.flights.size > 0 {
    plan.flights_never_overlap(aircraft, aircraft.flights.size - 1)
  }
}

// The goals give just the needs that the report has last chances for.
pub proof fn the_first_goals_are_the_needs(
  goals: [Goal?],
  inspections: [Inspection],
  aircraft: Aircraft,
  works: [Work],
  flown: Aircraft,
  until: Minute,
) {
  require fly(inspections, flown, until) returns _
  require has_works(flown, inspections, aircraft, works)
  require are_goals(goals, inspections, aircraft, works, until)

  claim every need: Need {
    has_need(fly(inspections, flown, until).verdict, need) == is_first(need, aircraft, goals)
  }

  verdict = fly(inspections, flown, until).verdict
  prove every index in 0..inspections.size { agrees(goals[index], index, flown, verdict) } by {
    a_goal_agrees_with_the_flown_verdict(
      goals[index],
      inspections,
      index,
      aircraft,
      works,
      flown,
      until,
    )
  }
}

// The aircraft's trouble is some inspection's.
pub proof fn trouble_is_a_goal(
  goals: [Goal?],
  inspections: [Inspection],
  aircraft: Aircraft,
  works: [Work],
  flown: Aircraft,
  until: Minute,
) {
  require fly(inspections, flown, until) returns _
  require has_works(flown, inspections, aircraft, works)
  require are_goals(goals, inspections, aircraft, works, until)

  claim if trouble_time(flown, fly(inspections, flown, until).verdict) is some(starts) {
    any each in goals { each is some(goal) and start_of(goal, aircraft) == starts }
  }

  the_first_goals_are_the_needs(goals, inspections, aircraft, works, flown, until)
  verdict = fly(inspections, flown, until).verdict
  match verdict {
    :breaks(flight, found) => prove has_need(verdict, found[0].need(flight))
    :completes(dues) => prove every due in dues {
      if due.need() is some(need) { is_first(need, aircraft, goals) }
    }
  }
}
