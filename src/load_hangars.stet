// Reads how many bays each station's hangar has, and which inspections need one.
import ./clock
import ./load_inspections { inspections_file, stations_file }
import ./plan { BayCount, Hangar, Programs }
import ./sheet { Row }

pub const hangars_file = "hangars.csv"

pub fn read_hangars(text: Str, programs: Programs) -> List<Hangar> {
  var hangars = List<Hangar>()
  sheet.each_row(hangars_file, text, ["station", "bays", "inspections"], row => {
    station = row.name("station")
    if hangars.any(other => other.station == station) {
      fail row.invalid("{station} is listed twice")
    }

    if not programs.any((_, listed) => listed.any(each => each.stations.has(station))) {
      fail row.invalid("{stations_file} has no station {station}")
    }

    bays = parse_bays(row.cell("bays"))
      else fail row.expected("bays", "a whole number from 1 to 4294967295")
    hangars.push(Hangar { station, bays, inspections: read_names(row, programs) })
  })

  hangars
}

fn parse_bays(text: Str) -> BayCount? { BayCount.of(try clock.parse_amount(text)) }

fn read_names(row: Row, programs: Programs) -> List<Text> {
  names = load_inspections.items(row.cell("inspections"))
  if names.is_empty() {
    fail row.expected("inspections", "a list such as Weekly;Gear")
  }

  for name in names {
    if not programs.any((_, listed) => listed.any(each => each.name == name)) {
      fail row.invalid("{inspections_file} has no inspection {name}")
    }
  }

  names
}
