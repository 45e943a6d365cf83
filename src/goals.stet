// One inspection's trouble, and what it asks of a last chance.
//
// The report reads its needs off the verdict of `fly`. Proposals find each inspection's goal apart
// from the others', so that a change to one visit doesn't mean flying the whole plan again.
// proofs/goals.stet shows that the two ways agree.
part of week

// What the work has to achieve: that the flight at this position breaks no limit, or that nothing
// is due at this time, which is after the last flight.
pub type Goal = fly(Size) | stand(Minute)

// An inspection that's in trouble, and what a last chance to do it has to achieve.
pub data Need { inspection: Size, goal: Goal }

// Returns the position of the last stop in which work could meet the goal.
pub fn Goal.last_stop(self, aircraft: Aircraft) -> Size {
  match self {
    :fly(flight) => flight
    :stand(_) => aircraft.flights.size
  }
}

// Returns when trouble starts if the goal isn't met: as the bad flight departs, or as the aircraft
// is grounded.
pub fn Goal.trouble_time(self, aircraft: Aircraft) -> Minute {
  claim result == start_of(self, aircraft)

  match self {
    :fly(flight) => aircraft.flights[flight].departs
    :stand(at) => at
  }
}

// `flight` is the position of the flight that's blamed.
pub fn Overrun.need(self, flight: Size) -> Need {
  Need { inspection: @inspection, goal: :fly(flight) }
}

// It's none if the station can do the work when it falls due, since that isn't trouble.
pub fn Due.need(self) -> Need? {
  if @readiness is :open { return none }
  Need { inspection: @inspection, goal: :stand(@at) }
}

// Returns what a last chance for one inspection would have to achieve, if no other gave trouble
// sooner. It's none if this one gives no trouble.
pub fn goal_for(
  inspections: [Inspection],
  index: Size,
  aircraft: Aircraft,
  works: [Work],
  until: Minute,
) -> Goal? {
  claim is_goal(result, inspections, index, aircraft, works, until)

  inspection = inspections[index]
  legs = legs_for(inspections, index, aircraft, works)
  if counters.first_break(inspection.limits, aircraft.counters[index], legs) is some(flight) {
    return :fly(flight)
  }

  standing = final_counters(inspections, index, aircraft, finished_by(works, until), legs)
  stop = aircraft.stop(aircraft.flights.size)
  at = try inspection.limits.due_while_standing(standing, stop.from, until)
  if visits.readiness(inspections, inspection, stop.station, at) is :open { return none }
  :stand(at)
}

// Returns the work that the report gives a last chance for, in the report's order. `goals` has each
// inspection's goal.
pub fn first_needs(aircraft: Aircraft, goals: [Goal?]) -> List<Need> {
  claim every need: Need { result.has(need) == is_first(need, aircraft, goals) }

  first_stop = goals.filter_map(goal => goal?.last_stop(aircraft)).min() else return []
  var found = List<Need>()
  for inspection, each in goals {
    invariant every need: Need {
      found.has(need)
        == (need.inspection < inspection
          and goals[need.inspection] == need.goal
          and stop_of(need.goal, aircraft) == first_stop)
    }

    if each is some(goal) and goal.last_stop(aircraft) == first_stop {
      found.push(Need { inspection, goal })
    }
  }

  found.sorted_by(need => need.goal.trouble_time(aircraft))
}

// The flight that's blamed breaks this inspection, or it falls due when it can't be done.
pub spec fn has_need(verdict: Verdict, need: Need) -> Bool {
  match verdict {
    :breaks(flight, found) => need.goal == :fly(flight)
      and any overrun in found { overrun.inspection == need.inspection }
    :completes(dues) => any due in dues {
      due.readiness is :closes_too_soon | :closed | :not_qualified
        and due.inspection == need.inspection
        and need.goal == :stand(due.at)
    }
  }
}

// The two lists differ only in work that doesn't reset the inspection at position `index`.
pub spec fn reset_alike(
  some_works: [Work],
  other_works: [Work],
  inspections: [Inspection],
  index: Int,
) -> Bool {
  every work: Work {
    if visits.is_reset_by(work, inspections, inspections[index].name, work.stop) {
      some_works.has(work) == other_works.has(work)
    }
  }
}

// The goal is the first flight that breaks this inspection, or else when it grounds the aircraft.
pub spec fn is_goal(
  goal: Goal?,
  inspections: [Inspection],
  index: Size,
  aircraft: Aircraft,
  works: [Work],
  until: Minute,
) -> Bool {
  inspection = inspections.get(index) else return false
  any legs: List<Leg> {
    is_track(legs, inspections, inspection.name, aircraft, works)
      and (if goal is some(:fly(flight)) {
        flight < legs.size
          and not is_safe(inspections, aircraft.counters, index, legs, flight)
          and every at in 0..flight { is_safe(inspections, aircraft.counters, index, legs, at) }
      } else {
        (every at in 0..legs.size { is_safe(inspections, aircraft.counters, index, legs, at) })
          and any counted: Counters {
            are_final(
              counted,
              inspections,
              index,
              aircraft,
              works.filter(work => work.finished <= until),
              legs,
            ) and is_grounding(goal, inspections, inspection, aircraft, counted, until)
          }
      })
  }
}

spec fn is_grounding(
  goal: Goal?,
  inspections: [Inspection],
  inspection: Inspection,
  aircraft: Aircraft,
  counted: Counters,
  until: Minute,
) -> Bool {
  landed = plan.parked_at(aircraft)
  station = aircraft.flights.last()?.to else aircraft.station
  every at: Minute {
    (goal == :stand(at))
      == (landed <= at <= until
        and is_used_up(inspection.limits, counted, at)
        and (at == landed or not is_used_up(inspection.limits, counted, at - 1))
        and not visits.can_do_then(inspections, inspection.name, station, at))
  }
}

spec fn stop_of(goal: Goal, aircraft: Aircraft) -> Int {
  if goal is :fly(flight) { flight } else { aircraft.flights.size }
}

pub spec fn start_of(goal: Goal, aircraft: Aircraft) -> Int {
  match goal {
    :fly(flight) => aircraft.flights.get(flight)?.departs else clock.last_minute
    :stand(at) => at
  }
}

// The need is its inspection's goal, and no inspection has a goal in an earlier stop.
pub spec fn is_first(need: Need, aircraft: Aircraft, goals: [Goal?]) -> Bool {
  need.inspection < goals.size and goals[need.inspection] == need.goal and every each in goals {
    if each is some(other) { stop_of(need.goal, aircraft) <= stop_of(other, aircraft) }
  }
}

pub spec fn are_goals(
  goals: [Goal?],
  inspections: [Inspection],
  aircraft: Aircraft,
  works: [Work],
  until: Minute,
) -> Bool {
  goals.size == inspections.size and every index in 0..inspections.size {
    is_goal(goals[index], inspections, index, aircraft, works, until)
  }
}
