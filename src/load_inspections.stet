// Reads each aircraft type's inspections, and the stations that can do them.
import ./clock { Amount, Weekday, minutes_per_day }
import ./counters { Limits }
import ./hours { Hours, Shift }
import ./plan { GroundMinutes, Inspection, Programs }
import ./sheet { Invalid, Row }

pub const inspections_file = "inspections.csv"
pub const stations_file = "stations.csv"

pub fn read_programs(inspections: Str, stations: Str) -> Programs {
  var programs = read_inspections(inspections)
  for model, edit listed in programs { expand_includes(model, edit listed) }
  read_stations(stations, edit programs)
  programs
}

// Returns the position, among a type's inspections, of the one that a row names.
pub fn find_inspection(row: Row, programs: Programs, model: Str) -> Size {
  name = row.name("inspection")
  programs.get(model)?.find_where(inspection => inspection.name == name)
    else fail row.invalid("{inspections_file} has no inspection {name} for the type {model}")
}

// Splits a cell such as "A; B".
pub fn items(cell: Str) -> List<Text> {
  cell.split(';')
    .map(item => item.trim())
    .filter(item => not item.is_empty())
    .map(item => copy item)
}

fn read_limits(row: Row) -> Limits {
  limits = Limits {
    minutes: if row.is_blank("hours") { none } else { row.length("hours") },
    landings: if row.is_blank("landings") { none } else { row.count("landings") },
    days: if row.is_blank("days") { none } else { row.count("days") },
  }

  if limits == Limits {} {
    fail row.invalid("there has to be a limit in hours, landings or days")
  }

  if limits.minutes == 0 or limits.landings == 0 or limits.days == 0 {
    fail row.invalid("a limit can't be 0. Leave it blank if there's none")
  }

  limits
}

fn read_inspections(text: Str) -> Programs {
  var programs = Map<Text, List<Inspection>>()
  columns = ["type", "inspection", "hours", "landings", "days", "ground_time", "includes"]
  sheet.each_row(inspections_file, text, columns, row => {
    model = row.name("type")
    name = row.name("inspection")
    edit listed = programs.get_or_insert(model, [])
    if listed.any(other => other.name == name) {
      fail row.invalid("{model} already has an inspection {name}")
    }

    ground_minutes = GroundMinutes.of(row.length("ground_time"))
      else fail row.expected("ground_time", "more than 0")
    includes = items(row.cell("includes"))
    listed.push(Inspection {
      name,
      limits: read_limits(row),
      ground_minutes,
      includes,
      stations: Map(),
    })
  })

  programs
}

// Adds to each inspection's `includes` those that it only includes through another.
fn expand_includes(model: Str, edit inspections: List<Inspection>) {
  direct = Map.of(inspections, inspection => (inspection.name, inspection.includes))
  for edit inspection in inspections {
    var reached = Set<Text>(), pending: List<Text> = [inspection.name]
    while pending.pop() is some(larger) {
      for name in direct.get(larger) else panic("only known names are pending") {
        if not direct.has(name) {
          fail Invalid {
            message: "{inspections_file}: {larger} includes {name}, which {model} doesn't have",
          }
        }

        if not reached.has(name) { pending.push(name) }
        reached.add(name)
      }
    }

    if reached.has(inspection.name) {
      fail Invalid { message: "{inspections_file}: {inspection.name} of {model} includes itself" }
    }

    inspection.includes = reached.keys()
  }
}

fn parse_weekday(text: Str) -> Weekday? { Weekday.from_name(text.trim().lower_ascii()) }

// Reads daily, Mon-Fri, Fri-Mon or Tue;Thu-Sat.
fn parse_days(text: Str) -> List<Weekday>? {
  if text.lower_ascii() == "daily" { return copy Weekday.all }
  var days = List<Weekday>()
  for item in text.split(';') {
    (from, to) = item.cut('-')
    first = Int(try parse_weekday(from))
    last = Int(try parse_weekday(to else from))
    for step in 0..=(last - first).floor_mod(7) { days.push(Weekday.all[(first + step) % 7]) }
  }

  days
}

fn read_shifts(row: Row) -> List<Shift> {
  days = parse_days(row.cell("days"))
    else fail row.expected("days", "daily, or days such as Mon-Wed;Sat")
  opens = row.time_of_day("opens")
  closes = row.time_of_day("closes")
  if opens >= minutes_per_day { fail row.expected("opens", "before 24:00") }
  if opens == closes {
    fail row.invalid("it opens and closes at the same time. A whole day is 00:00 to 24:00")
  }

  days.flat_map(day => hours.shifts_on(day, opens, closes))
}

// A station may have several rows for one inspection, and is then open in all their shifts.
fn read_stations(text: Str, edit programs: Programs) {
  var shifts = Map<(Text, Size, Text), List<Shift>>()
  columns = ["station", "type", "inspection", "days", "opens", "closes"]
  sheet.each_row(stations_file, text, columns, row => {
    model = row.name("type")
    key = (model, find_inspection(row, programs, model), row.name("station"))
    shifts.get_or_insert(key, []).append(read_shifts(row))
  })

  for (model, index, station), listed in shifts {
    edit inspections = programs.get(model) else panic("the type was found above")
    inspections[index].stations[station] = Hours.new(listed)
  }
}
