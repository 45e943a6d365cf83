// Finds each inspection's trouble apart from the others', so that a change to one visit doesn't
// mean flying the whole plan again.
part of week

// Returns the work that's done in the aircraft's own visits.
pub fn booked_works(inspections: [Inspection], aircraft: Aircraft) -> List<Work> {
  judge_visits(inspections, aircraft).works
}

// Returns what a last chance for one inspection would have to achieve, if no other gave trouble
// sooner. It's none if this one gives no trouble.
pub fn goal_for(
  inspections: [Inspection],
  index: Size,
  aircraft: Aircraft,
  works: [Work],
  until: Minute,
) -> Goal? {
  inspection = inspections[index]
  legs = legs_for(inspections, index, aircraft, works)
  if counters.first_break(inspection.limits, aircraft.counters[index], legs) is some(flight) {
    return :fly(flight)
  }

  standing = final_counters(inspections, index, aircraft, finished_by(works, until), legs)
  stop = aircraft.stop(aircraft.flights.size)
  at = try inspection.limits.due_while_standing(standing, stop.from, until)
  if visits.readiness(inspections, inspection, stop.station, at) is :open { return none }
  :stand(at)
}

// Returns the work that the report gives a last chance for, in the report's order. `goals` has each
// inspection's goal.
pub fn needs(aircraft: Aircraft, goals: [Goal?]) -> List<Need> {
  first_stop = goals.filter_map(goal => goal?.deadline(aircraft).0).min() else return []
  var found = List<Need>()
  for inspection, each in goals {
    if each is some(goal) and goal.deadline(aircraft).0 == first_stop {
      found.push(Need { inspection, goal })
    }
  }

  found.sorted_by(need => need.goal.deadline(aircraft).1)
}
