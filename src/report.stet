// Words the findings for the controller.
import ./chances { Chance }
import ./clock { Minute, format_length, format_time }
import ./counters { Counters, Limits, Measure }
import ./plan { Aircraft, Inspection, Plan }
import ./visits { Obstacle }
import ./week { Due, Findings, Overrun, WastedVisit }

pub data Report { text: Text, has_trouble: Bool }

// `trouble_at` is none for an aircraft that has no trouble.
data Section { trouble_at: Minute?, lines: List<Text> }

// Says how a counter stands against its limit, which has been reached.
fn describe_limit(measure: Measure, limits: Limits, counted: Counters) -> Text {
  match (measure, limits) {
    (:hours, Limits { minutes: some(limit), .. }) =>
      "{format_length(counted.minutes)} flying hours, against a limit of {format_length(limit)}"
    (:landings, Limits { landings: some(limit), .. }) => "{counted.landings.with_noun("landing", "landings")}, against a limit of {limit.with_commas()}"
    (:days, Limits { days: some(limit), .. }) => {
      ends = format_time(counted.last_done + limit * clock.minutes_per_day)
      "its limit of {limit.with_noun("day", "days")} runs out on {ends}"
    }
    else => panic("a limit that was reached exists")
  }
}

fn describe_obstacle(obstacle: Obstacle, station: Str) -> Text {
  match obstacle {
    :away => "the aircraft isn't at {station} then"
    :not_qualified => "{station} isn't qualified for it"
    :too_short(minutes) => "{format_length(minutes)} on the ground at {station} is too short"
    :closed(0) => "{station} is closed for that work throughout"
    :closed(minutes) => "{station} is open for only {format_length(minutes)} of that time"
  }
}

fn describe_chance(inspections: [Inspection], aircraft: Aircraft, last_chance: Chance?) -> Text {
  chance = last_chance else return "Last chance: none in this plan"
  place = "{inspections[chance.inspection].name} at {aircraft.stop(chance.stop).station}"
  times = "{format_time(chance.starts)} to {format_time(chance.finished)}"
  before = if aircraft.flights.get(chance.stop) is some(flight) {
    " before {flight.name}"
  } else {
    ""
  }

  "Last chance: {place}{before}, {times}"
}

fn describe_overrun(
  inspections: [Inspection],
  aircraft: Aircraft,
  at: Size,
  overrun: Overrun,
) -> List<Text> {
  inspection = inspections[overrun.inspection]
  flight = aircraft.flights[at]
  var lines = List<Text>()
  for measure in Measure.all {
    if inspection.limits.is_broken(measure, overrun.counters, flight.arrives) {
      lines.push(
        "  {inspection.name}: {describe_limit(measure, inspection.limits, overrun.counters)}"
      )
    }
  }

  if overrun.obstacle is some(obstacle) {
    lines.push(
      "    It can't be done just before this flight: {describe_obstacle(obstacle, flight.from)}"
    )
  }

  lines.push("    {describe_chance(inspections, aircraft, overrun.last_chance)}")
  lines
}

fn describe_due(
  inspections: [Inspection],
  aircraft: Aircraft,
  station: Str,
  due: Due,
) -> List<Text> {
  inspection = inspections[due.inspection]
  var lines = List<Text>()
  for measure in Measure.all {
    if inspection.limits.is_reached(measure, due.counters, due.at) {
      lines.push("  {inspection.name}: {describe_limit(measure, inspection.limits, due.counters)}")
    }
  }

  ability = match due.readiness {
    :open => "can do it then, but it needs a visit"
    :closed => "is closed for that work then"
    :not_qualified => "isn't qualified for it"
  }

  lines.push("    It's due on {format_time(due.at)}, and {station} {ability}")
  if due.readiness is not :open {
    lines.push("    {describe_chance(inspections, aircraft, due.last_chance)}")
  }

  lines
}

fn describe_wasted(inspections: [Inspection], wasted: WastedVisit) -> Text {
  visit = wasted.visit
  booking = "{inspections[visit.inspection].name} visit on {format_time(visit.starts)}"
  "  The {booking} resets nothing: {describe_obstacle(wasted.obstacle, visit.station)}"
}

fn section(inspections: [Inspection], aircraft: Aircraft, findings: Findings) -> Section {
  wasted = findings.wasted.map(each => describe_wasted(inspections, each))
  match findings.verdict {
    :completes(dues) => {
      station = aircraft.stop(aircraft.flights.size).station
      trouble_at = dues.first_where(due => due.readiness is not :open)?.at
      title = if trouble_at is none {
        "{aircraft.tail} is clear"
      } else {
        "{aircraft.tail} IS GROUNDED at {station}, where its plan ends"
      }

      details = dues.flat_map(due => describe_due(inspections, aircraft, station, due))
      Section { trouble_at, lines: [title] + details + wasted }
    }
    :breaks(at, overruns) => {
      flight = aircraft.flights[at]
      times = "{format_time(flight.departs)} to {format_time(flight.arrives)}"
      title = "{aircraft.tail} BREAKS A LIMIT on {flight.name} {flight.from}-{flight.to}, {times}"
      details = overruns.flat_map(overrun => describe_overrun(inspections, aircraft, at, overrun))
      Section { trouble_at: flight.departs, lines: [title] + details + wasted }
    }
  }
}

// Checks every aircraft. The soonest trouble comes first, and the rest keep their order.
pub fn check(checked: Plan, until: Minute) -> Report {
  proved require plan.all_can_be_flown(checked.fleet)
  proved require every aircraft in checked.fleet { plan.parked_at(aircraft) <= until }

  var sections = checked.fleet.map(aircraft => {
    inspections = plan.inspections_of(checked.programs, aircraft.model)
    section(inspections, aircraft, week.fly(inspections, aircraft, until))
  })

  sections.sort_by(each => each.trouble_at else Int.max_value())

  var text = ""
  for each in sections { text.add("{each.lines.join("\n")}\n\n") }
  troubled = sections.count(each => each.trouble_at is not none)
  text.add("Trouble for {troubled} of {sections.size} aircraft, up to {format_time(until)}\n")
  Report { text, has_trouble: troubled > 0 }
}
