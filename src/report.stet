// Words the findings for the controller.
import csv
import ./chances { Chance }
import ./clock { Minute, format_length, format_time }
import ./counters { Counters, Limits, Measure }
import ./hangars { Full, Occupancy, Overbooking }
import ./plan { Aircraft, Inspection, Plan, Visit }
import ./visits { Obstacle, Waste }
import ./week { Due, Findings, Need, OddVisit, Overrun, Verdict, is_trouble, trouble_time }

pub data Report { text: Text, has_trouble: Bool }

// `trouble_at` is none for an aircraft that has no trouble.
data Section { trouble_at: Minute?, title: Text, details: List<Text> }

// Says how a counter stands against its limit, which has been reached.
fn describe_limit(measure: Measure, limits: Limits, counted: Counters) -> Text {
  match (measure, limits) {
    (:hours, Limits { minutes: some(limit), .. }) =>
      "{format_length(counted.minutes)} flying hours, against a limit of {format_length(limit)}"
    (:landings, Limits { landings: some(limit), .. }) => "{counted.landings.with_noun("landing", "landings")}, against a limit of {limit.with_commas()}"
    (:days, Limits { days: some(limit), .. }) => {
      ends = format_time(counted.last_done + limit * clock.minutes_per_day)
      "its limit of {limit.with_noun("day", "days")} runs out on {ends}"
    }
    else => panic("a limit that was reached exists")
  }
}

fn describe_obstacle(obstacle: Obstacle, station: Str) -> Text {
  match obstacle {
    :not_qualified => "{station} isn't qualified for it"
    :too_short(minutes) => "{format_length(minutes)} on the ground at {station} is too short"
    :closed(0) => "{station} is closed for that work throughout"
    :closed(minutes) => "{station} is open for only {format_length(minutes)} of that time"
  }
}

fn describe_waste(reason: Waste, station: Str) -> Text {
  match reason {
    :before_plan => "it's over by the time the plan starts"
    :away => "the aircraft isn't at {station} then"
    :booked_short(minutes, needed) =>
      "it's booked for only {format_length(minutes)}, and takes {format_length(needed)}"
    :blocked(obstacle) => describe_obstacle(obstacle, station)
  }
}

fn describe_slot(inspections: [Inspection], aircraft: Aircraft, chance: Chance) -> Text {
  place = "{inspections[chance.inspection].name} at {aircraft.stop(chance.stop).station}"
  times = "{format_time(chance.starts)} to {format_time(chance.finished)}"
  before = if aircraft.flights.get(chance.stop) is some(flight) {
    " before {flight.name}"
  } else {
    ""
  }

  "    Last chance: {place}{before}, {times}"
}

fn describe_chance(
  inspections: [Inspection],
  aircraft: Aircraft,
  full: [Full],
  need: Need,
) -> Text {
  require need.inspection < inspections.size

  spec wanted = inspections[need.inspection]
  claim match chances.last_chance(inspections, wanted, aircraft, need.goal, full) {
    some(chance) => result == describe_slot(inspections, aircraft, chance)
    none if chances.last_chance(inspections, wanted, aircraft, need.goal, []) is none =>
      result == "    Last chance: none in this plan"
    none => result == "    Last chance: none with a bay free"
  }

  needed = inspections[need.inspection]
  if chances.last_chance(inspections, needed, aircraft, need.goal, full) is some(chance) {
    return describe_slot(inspections, aircraft, chance)
  }

  if full.is_empty() or chances.last_chance(inspections, needed, aircraft, need.goal) is none {
    "    Last chance: none in this plan"
  } else {
    "    Last chance: none with a bay free"
  }
}

fn describe_overrun(
  inspections: [Inspection],
  aircraft: Aircraft,
  full: [Full],
  at: Size,
  overrun: Overrun,
) -> List<Text> {
  claim has_chance(result, inspections, aircraft, full, overrun.need(at))

  inspection = inspections[overrun.inspection]
  flight = aircraft.flights[at]
  var lines = List<Text>()
  for measure in Measure.all {
    if inspection.limits.is_broken(measure, overrun.counters, flight.arrives) {
      lines.push(
        "  {inspection.name}: {describe_limit(measure, inspection.limits, overrun.counters)}"
      )
    }
  }

  if overrun.obstacle is some(obstacle) {
    lines.push(
      "    It can't be done just before this flight: {describe_obstacle(obstacle, flight.from)}"
    )
  }

  lines.push(describe_chance(inspections, aircraft, full, overrun.need(at)))
  lines
}

fn describe_due(
  inspections: [Inspection],
  aircraft: Aircraft,
  full: [Full],
  station: Str,
  due: Due,
) -> List<Text> {
  claim if due.need() is some(need) { has_chance(result, inspections, aircraft, full, need) }

  inspection = inspections[due.inspection]
  var lines = List<Text>()
  for measure in Measure.all {
    if inspection.limits.is_reached(measure, due.counters, due.at) {
      lines.push("  {inspection.name}: {describe_limit(measure, inspection.limits, due.counters)}")
    }
  }

  ability = match due.readiness {
    :open if due.late_reset is none => "can do it then, but it needs a visit"
    :open => "can do it then"
    :closes_too_soon => "closes too soon to do it then"
    :closed => "is closed for that work then"
    :not_qualified => "isn't qualified for it"
  }

  lines.push("    It's due on {format_time(due.at)}, and {station} {ability}")
  if due.late_reset is some(finished) {
    lines.push("    Its visit isn't finished until {format_time(finished)}")
  }

  if due.need() is some(need) {
    lines.push(describe_chance(inspections, aircraft, full, need))
  }

  lines
}

fn odd_visit_line(inspections: [Inspection], aircraft: Aircraft, odd: OddVisit) -> Text {
  visit = odd.visit
  booking = "{inspections[visit.inspection].name} visit on {format_time(visit.starts)}"
  match odd.oddity {
    :wasted(reason) => "  The {booking} resets nothing: {describe_waste(reason, visit.station)}"
    :left_early(at) => {
      flight = aircraft.flights[at]
      early = format_length(visit.ends - flight.departs)
      "  The {booking} counts, but {flight.name} departs {early} before it ends"
    }
  }
}

fn describe_odd_visit(inspections: [Inspection], aircraft: Aircraft, odd: OddVisit) -> List<Text> {
  line = odd_visit_line(inspections, aircraft, odd)
  if odd.oddity is :left_early(_) or odd.visit.starts >= aircraft.as_of { return [line] }
  as_of = format_time(aircraft.as_of)
  [line, "    Time before {as_of}, when the aircraft's plan starts, doesn't count"]
}

fn title_of(aircraft: Aircraft, verdict: Verdict) -> Text {
  claim match verdict {
    :breaks(at, _) =>
      result.starts_with("{aircraft.tail} BREAKS A LIMIT on {aircraft.flights[at].name} ")
    :completes(_) if is_trouble(verdict) => result.starts_with("{aircraft.tail} IS GROUNDED at ")
    :completes(_) => result == "{aircraft.tail} is clear"
  }

  if verdict is :breaks(at, _) {
    flight = aircraft.flights[at]
    times = "{format_time(flight.departs)} to {format_time(flight.arrives)}"
    return "{aircraft.tail} BREAKS A LIMIT on {flight.name} {flight.from}-{flight.to}, {times}"
  }

  if trouble_time(aircraft, verdict) is none { return "{aircraft.tail} is clear" }
  station = aircraft.stop(aircraft.flights.size).station
  "{aircraft.tail} IS GROUNDED at {station}, where its plan ends"
}

fn details_of(
  inspections: [Inspection],
  aircraft: Aircraft,
  full: [Full],
  findings: Findings,
) -> List<Text> {
  claim every need: Need {
    if week.has_need(findings.verdict, need) {
      has_chance(result, inspections, aircraft, full, need)
    }
  }

  claim has_odd_visits(result, inspections, aircraft, findings)

  station = aircraft.stop(aircraft.flights.size).station
  details = match findings.verdict {
    :completes(dues) =>
      dues.flat_map(due => describe_due(inspections, aircraft, full, station, due))
    :breaks(at, overruns) =>
      overruns.flat_map(overrun => describe_overrun(inspections, aircraft, full, at, overrun))
  }

  details + findings.odd.flat_map(each => describe_odd_visit(inspections, aircraft, each))
}

fn section(checked: Plan, counted: [Occupancy], aircraft: Aircraft, until: Minute) -> Section {
  proved require hangars.are_occupancies(counted, checked)

  claim is_section(result, checked, aircraft, until)

  // Its last chances are fitted around the bays that the rest of the fleet holds.
  claim before details_of(_, _, full, _) { hangars.are_full_for(full, checked, aircraft) }

  inspections = plan.inspections_of(checked.programs, aircraft.model)
  findings = week.fly(inspections, aircraft, until)
  Section {
    trouble_at: trouble_time(aircraft, findings.verdict),
    title: title_of(aircraft, findings.verdict),
    details: details_of(
      inspections,
      aircraft,
      hangars.full_for(checked, counted, aircraft),
      findings,
    ),
  }
}

fn describe_overbooking(overbooking: Overbooking) -> Text {
  times = "{format_time(overbooking.stretch.from)} to {format_time(overbooking.stretch.to)}"
  "{overbooking.station} IS OVERBOOKED, {times}: {overbooking.tails.join(", ")}"
}

fn add_line(edit text: Text, line: Str) {
  claim text.contains(line)
  claim every part: Text {
    if (old text).contains(part) { text.contains(part) }
  }

  text.add(line)
  text.add("\n")
}

fn page(sections: [Section], total: Str, warnings: [Text]) -> Text {
  claim every each in sections { has_section(result, each) }
  claim every line in warnings { result.contains(line) }

  var text = ""
  for each in sections {
    add_line(edit text, each.title)
    for line in each.details { add_line(edit text, line) }
    add_line(edit text, "")
  }

  add_line(edit text, total)
  for line in warnings { add_line(edit text, line) }
  text
}

// Returns rows for visits.csv, and a blank line. `proposed` has the visits of each aircraft in the
// fleet.
pub fn describe_proposals(checked: Plan, proposed: [List<Visit>]) -> Text {
  var rows = List<(Size, Visit)>()
  for at, listed in proposed {
    for visit in listed { rows.push((at, visit)) }
  }

  if rows.is_empty() { return "No visits are proposed\n\n" }
  rows.sort_by(((at, visit)) => (visit.starts, at, visit.inspection))

  var out = csv.Writer.for_programs(',', line_ending: :lf)
  out.write_row(["tail", "station", "inspection", "starts", "ends"])
  for (at, visit) in rows {
    aircraft = checked.fleet[at]
    out.write_row([
      aircraft.tail,
      visit.station,
      plan.inspections_of(checked.programs, aircraft.model)[visit.inspection].name,
      clock.format_plain_time(visit.starts),
      clock.format_plain_time(visit.ends),
    ])
  }

  "Proposed, and not yet booked:\n{out.take_text()}\n"
}

// Checks every aircraft and hangar. The soonest trouble comes first, and the rest keep their order.
pub fn check(checked: Plan, until: Minute) -> Report {
  proved require plan.all_can_be_flown(checked.fleet)
  proved require every aircraft in checked.fleet { plan.parked_at(aircraft) <= until }

  claim result.has_trouble
    == ((any aircraft in checked.fleet { not is_clear(checked, aircraft, until) })
      or hangars.is_overbooked(checked))
  claim every aircraft in checked.fleet { is_shown(result.text, checked, aircraft, until) }
  claim last hangars.overbookings returned found
    and hangars.are_overbookings(found, checked)
    and every each in found {
      if describe_overbooking(each) returns line { result.text.contains(line) }
    }

  counted = hangars.occupancies(checked)
  var sections = checked.fleet.map(aircraft => section(checked, counted, aircraft, until))
  sections.sort_by(each => each.trouble_at else Int.max_value())

  troubled = sections.count(each => each.trouble_at is not none)
  prove (troubled > 0) == any aircraft in checked.fleet { not is_clear(checked, aircraft, until) }
  total = "Trouble for {troubled} of {sections.size} aircraft, up to {format_time(until)}"
  warnings = hangars.overbookings(checked, counted).map(each => describe_overbooking(each))
  text = page(sections, total, warnings)
  Report { text, has_trouble: troubled > 0 or warnings.size > 0 }
}

spec fn has_chance(
  lines: [Text],
  inspections: [Inspection],
  aircraft: Aircraft,
  full: [Full],
  need: Need,
) -> Bool {
  if describe_chance(inspections, aircraft, full, need) returns line { lines.has(line) }
}

spec fn has_section(text: [u8], made: Section) -> Bool {
  text.contains(made.title) and every line in made.details { text.contains(line) }
}

spec fn has_odd_visits(
  lines: [Text],
  inspections: [Inspection],
  aircraft: Aircraft,
  findings: Findings,
) -> Bool {
  every odd in findings.odd {
    if odd_visit_line(inspections, aircraft, odd) returns line { lines.has(line) }
  }
}

// The aircraft has been flown against the inspections of its own type, and has no trouble.
spec fn is_clear(checked: Plan, aircraft: Aircraft, until: Minute) -> Bool {
  checked.programs.get(aircraft.model) is some(inspections)
    and week.fly(inspections, aircraft, until) returns _
    and if week.fly(inspections, aircraft, until) returns findings {
      not is_trouble(findings.verdict)
    }
}

// The section has the title for the aircraft's verdict, and a line for each of its odd visits.
spec fn is_section(made: Section, checked: Plan, aircraft: Aircraft, until: Minute) -> Bool {
  (made.trouble_at is none) == is_clear(checked, aircraft, until)
    and checked.programs.get(aircraft.model) is some(inspections)
    and if week.fly(inspections, aircraft, until) returns findings {
      (if title_of(aircraft, findings.verdict) returns title { made.title == title })
        and has_odd_visits(made.details, inspections, aircraft, findings)
    }
}

spec fn is_shown(text: [u8], checked: Plan, aircraft: Aircraft, until: Minute) -> Bool {
  any made: Section {
    is_section(made, checked, aircraft, until) and has_section(text, made)
  }
}
