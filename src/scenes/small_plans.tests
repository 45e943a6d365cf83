// Lets a scene write out a small plan, and check all that the command prints for it.
import server/scenarios { CommandResult }
import ../load
import ../worlds
import ./helpers { play, read_plan_file, run_plan }

// Rows for inspections.csv.
pub const daily = "E190,Daily,,,2,1:00,"
pub const weekly = "E190,Weekly,,,8,3:00,"
pub const gear = "E190,Gear,,250,,2:00,"
pub const a_check = "E190,A-check,,,120,8:00,Weekly"

// Rows for stations.csv.
pub const daily_at_lgw = "LGW,E190,Daily,daily,00:00,24:00"
pub const weekly_at_lgw = "LGW,E190,Weekly,daily,00:00,24:00"
pub const weekly_at_lgw_by_day = "LGW,E190,Weekly,daily,06:00,22:00"
pub const a_check_at_lgw_by_night = "LGW,E190,A-check,daily,19:00,06:00"
pub const weekly_at_edi_on_weekdays = "EDI,E190,Weekly,Mon;Tue;Wed;Thu;Fri,06:00,22:00"

// A small plan, without its headings.
pub data Rows {
  inspections: List<Text>,
  stations: List<Text>,
  aircraft: List<Text>,
  counters: List<Text>,
  flights: List<Text> = [],
  visits: List<Text> = [],
  hangars: List<Text> = [],
}

fn Rows.files(self) -> load.Files {
  var files = worlds.headings()
  files.inspections.add(@inspections.join("\n"))
  files.stations.add(@stations.join("\n"))
  files.aircraft.add(@aircraft.join("\n"))
  files.counters.add(@counters.join("\n"))
  files.flights.add(@flights.join("\n"))
  files.visits.add(@visits.join("\n"))
  if not @hangars.is_empty() { files.hangars = worlds.hangars_text(@hangars) }
  files
}

pub fn Rows.run(self, options: Str) -> CommandResult { run_plan(@files(), options) }

// The command prints just this report, and leaves visits.csv as it was.
pub fn expect_report(rows: Rows, options: Str, stdout: Str, exit_code: Int) {
  play(() => {
    expect rows.run(options) == CommandResult { exit_code, stdout }
    expect read_plan_file("visits.csv") == rows.files().visits
  })
}

pub fn expect_refusal(rows: Rows, options: Str, message: Str) {
  play(() => {
    expect rows.run(options) == CommandResult { exit_code: 2, stderr: "duecheck: {message}\n" }
  })
}

// Returns the rows of counters.csv for aircraft that have just had these inspections.
pub fn fresh_counters(tails: [Str], inspections: [Str]) -> List<Text> {
  tails.flat_map(tail => inspections.map(name => "{tail},{name},0:00,0,2027-01-11 00:00"))
}

// Aircraft at LGW on Monday, whose type has a 3-hour Weekly and an 8-hour A-check.
pub fn weekly_and_a_check(tails: [Str]) -> Rows {
  Rows {
    inspections: [weekly, a_check],
    stations: [weekly_at_lgw, a_check_at_lgw_by_night, weekly_at_edi_on_weekdays],
    aircraft: tails.map(tail => "{tail},E190,LGW,2027-01-11 00:00"),
    counters: tails.flat_map(tail => [
      "{tail},Weekly,0:00,0,2027-01-10 23:00",
      "{tail},A-check,0:00,0,2027-01-01 00:00",
    ]),
  }
}
