// Reads a whole plan from the text of its files.
import ./counters { Counters }
import ./load_hangars
import ./load_inspections { find_inspection, inspections_file }
import ./plan { Aircraft, Flight, Inspection, Plan, Programs, Visit }
import ./sheet { Invalid, Row }

pub const aircraft_file = "aircraft.csv"
pub const counters_file = "counters.csv"
pub const flights_file = "flights.csv"
pub const visits_file = "visits.csv"

pub data Files {
  inspections: Text,
  stations: Text,
  aircraft: Text,
  counters: Text,
  flights: Text,
  visits: Text,
  hangars: Text? = none,
}

// The aircraft, by tail.
type Fleet = Map<Text, Aircraft>

pub fn read_plan(files: Files) -> Plan {
  claim if succeeds { plan.all_can_be_flown(result.fleet) }

  programs = load_inspections.read_programs(files.inspections, files.stations)
  var fleet = read_aircraft(files.aircraft, programs)
  read_counters(files.counters, programs, edit fleet)
  read_flights(files.flights, edit fleet)
  read_visits(files.visits, programs, edit fleet)

  for _, aircraft in fleet {
    if aircraft.route_problem() is some(problem) {
      fail Invalid { message: "{flights_file}: {problem}" }
    }
  }

  var loaded = Plan { programs, fleet: fleet.values() }
  if files.hangars is some(text) {
    loaded.hangars = load_hangars.read_hangars(text, loaded.programs)
  }

  loaded
}

fn unknown_tail(row: Row) -> Invalid {
  row.invalid("{aircraft_file} has no aircraft {row.cell("tail")}")
}

fn read_aircraft(text: Str, programs: Programs) -> Fleet {
  var fleet = Map<Text, Aircraft>()
  sheet.each_row(aircraft_file, text, ["tail", "type", "station", "as_of"], row => {
    tail = row.name("tail")
    model = row.name("type")
    if fleet.has(tail) { fail row.invalid("{tail} is listed twice") }
    if not programs.has(model) { fail row.invalid("{inspections_file} has no type {model}") }

    fleet[tail] = Aircraft {
      tail,
      model,
      station: row.name("station"),
      as_of: row.time("as_of"),
      counters: [],
      flights: [],
      visits: [],
    }
  })

  if fleet.is_empty() {
    fail Invalid { message: "{aircraft_file}: there are no aircraft" }
  }

  fleet
}

// A cell may be blank only if the inspection has no limit of that kind, so it's never looked at.
fn counters_in(row: Row, inspection: Inspection, aircraft: Aircraft) -> Counters {
  limits = inspection.limits
  minutes = if limits.minutes is none and row.is_blank("hours") { 0 } else { row.length("hours") }
  landings = if limits.landings is none and row.is_blank("landings") {
    0
  } else {
    row.count("landings")
  }

  last_done = if limits.days is none and row.is_blank("last_done") {
    aircraft.as_of
  } else {
    row.time("last_done")
  }

  if last_done > aircraft.as_of {
    fail row.invalid("last_done is after {aircraft.tail}'s as_of time")
  }

  Counters { minutes, landings, last_done }
}

// Every aircraft needs a row for every inspection, since a missing count can't be taken as 0.
fn read_counters(text: Str, programs: Programs, edit fleet: Fleet) {
  var found = Map<(Text, Size), Counters>()
  sheet.each_row(
    counters_file,
    text,
    ["tail", "inspection", "hours", "landings", "last_done"],
    row => {
      aircraft = fleet.get(row.name("tail")) else fail unknown_tail(row)
      index = find_inspection(row, programs, aircraft.model)
      inspection = plan.inspections_of(programs, aircraft.model)[index]
      key = (copy aircraft.tail, index)
      if found.has(key) {
        fail row.invalid("{aircraft.tail} already has counters for {inspection.name}")
      }

      found[key] = counters_in(row, inspection, aircraft)
    },
  )

  for tail, edit aircraft in fleet {
    for index, inspection in plan.inspections_of(programs, aircraft.model) {
      counted = found.get((tail, index)) else fail Invalid {
        message: "{counters_file}: {tail} has no counters for {inspection.name}",
      }

      aircraft.counters.push(counted)
    }
  }
}

fn read_flights(text: Str, edit fleet: Fleet) {
  sheet.each_row(
    flights_file,
    text,
    ["flight", "tail", "from", "to", "departs", "arrives"],
    row => {
      edit aircraft = fleet.get(row.name("tail")) else fail unknown_tail(row)
      departs = row.time("departs")
      arrives = row.time("arrives")
      if arrives <= departs { fail row.invalid("a flight has to arrive after it departs") }

      aircraft.flights.push(Flight {
        name: row.name("flight"),
        from: row.name("from"),
        to: row.name("to"),
        departs,
        arrives,
      })
    },
  )

  for _, edit aircraft in fleet { aircraft.flights.sort_by(flight => flight.departs) }
}

fn read_visits(text: Str, programs: Programs, edit fleet: Fleet) {
  sheet.each_row(visits_file, text, ["tail", "station", "inspection", "starts", "ends"], row => {
    edit aircraft = fleet.get(row.name("tail")) else fail unknown_tail(row)
    inspection = find_inspection(row, programs, aircraft.model)
    starts = row.time("starts")
    ends = row.time("ends")
    if ends <= starts { fail row.invalid("a visit has to end after it starts") }

    aircraft.visits.push(Visit { station: row.name("station"), inspection, starts, ends })
  })

  for _, edit aircraft in fleet { aircraft.visits.sort_by(visit => visit.starts) }
}
