// The command: reads a plan's folder, checks it and prints the report.
import cli
import file_details
import io
import system
import ./clock { Amount, Minute }
import ./load
import ./load_hangars
import ./load_inspections
import ./plan { Plan }
import ./proposals
import ./report
import ./sheet { Invalid }
import ./swaps

const exit_trouble = 1
const exit_bad_input = 2
const exit_output_lost = 3

// Flies each aircraft's plan on paper, and finds where an inspection falls due that can't be done.
// FOLDER holds inspections.csv, stations.csv, aircraft.csv, counters.csv, flights.csv, visits.csv
// and perhaps hangars.csv. Exits with 0 if all is clear, 1 if there's trouble, and 2 if the plan is
// refused.
data Options {
  folder: cli.File,
  swaps: List<Text>,  // first have two aircraft exchange their flights from this UTC time on
  until: Text?,       // watch parked aircraft up to this UTC time, and not just to the last landing
  propose: Bool,      // propose visits, and report on the plan as if they were booked
  margin: Text?,      // end each proposed visit at least this many minutes before the next flight
}

Options is cli.Cli {
  folder as "FOLDER",
  swaps as "--swap TAIL,TAIL,TIME",
  until as "--until TIME",
  margin as "--margin MINUTES"
}

// A link to nothing is there, and fails. Otherwise a broken link would lift every hangar's limit.
fn read_if_there(path: Path) -> Text? {
  if file_details.metadata(path, follow: false) is none { return none }
  io.read_text(path)
}

fn read_files(folder: Path) -> load.Files {
  load.Files {
    inspections: io.read_text("{folder}/{load_inspections.inspections_file}"),
    stations: io.read_text("{folder}/{load_inspections.stations_file}"),
    aircraft: io.read_text("{folder}/{load.aircraft_file}"),
    counters: io.read_text("{folder}/{load.counters_file}"),
    flights: io.read_text("{folder}/{load.flights_file}"),
    visits: io.read_text("{folder}/{load.visits_file}"),
    hangars: read_if_there("{folder}/{load_hangars.hangars_file}"),
  }
}

fn watch_until(loaded: Plan, option: Str?) -> Minute {
  claim if succeeds {
    if option is some(text) { clock.parse_time(text) == result } else { result == loaded.end() }
  }

  end = loaded.end()
  text = option else return end
  until = clock.parse_time(text)
    else fail Invalid { message: "--until should be a UTC time such as 2027-01-17T23:59" }
  if until < end {
    fail Invalid { message: "--until is before the plan's end, {clock.format_time(end)}" }
  }

  until
}

fn read_margin(option: Str?) -> Amount {
  claim if succeeds {
    if option is some(text) { clock.parse_amount(text) == result } else { result == 0 }
  }

  text = option else return 0
  clock.parse_amount(text)
    else fail Invalid { message: "--margin should be a whole number of minutes up to 4294967295" }
}

fn check(files: load.Files, options: Options) -> report.Report {
  // Every swap is made, in order, and each step is given the plan that the last one left.
  claim before swaps.apply(given, request) {
    options.swaps.get(swaps.apply.calls.size) == request and is_latest_plan(given)
  }

  claim before report.check(_, until) {
    swaps.apply.calls.size == options.swaps.size and watch_until(_, options.until) returned until
  }

  claim before report.check(given, _) { options.propose or is_latest_plan(given) }
  claim before report.check(given, _) {
    if options.propose {
      last proposals.book(booked, _, _) returned _ and identical(booked, given)
    }
  }

  // Visits are proposed just once, after the swaps, and only if that's asked for.
  claim before proposals.book(_, until, _) {
    options.propose
      and swaps.apply.calls.size == options.swaps.size
      and watch_until(_, options.until) returned until
  }

  claim before proposals.book(_, _, margin) { read_margin(options.margin) returned margin }
  claim before proposals.book(given, _, _) { is_latest_plan(given) }
  claim proposals.book.calls.size <= 1
  claim before report.describe_proposals(given, listed) {
    last proposals.book(booked, _, _) returned proposed
      and identical(booked, given)
      and identical(proposed, listed)
  }

  var loaded = load.read_plan(files)
  for request in options.swaps { swaps.apply(edit loaded, request) }
  until = watch_until(loaded, options.until)
  margin = read_margin(options.margin)
  if not options.propose { return report.check(loaded, until) }

  proposed = proposals.book(edit loaded, until, margin)
  rows = report.describe_proposals(loaded, proposed)
  found = report.check(loaded, until)
  report.Report { ..found, text: rows + found.text }
}

fn stop_with(exit_code: u8, message: Str) -> u8 {
  io.report(exit_code, "duecheck: {system.unquoted_line(message)}")
}

fn main() -> u8 {
  // The exit code is 0 or 1 only if the whole report was printed, and then says what it found.
  claim if result <= 1 {
    last report.check returned found
      and (result == 1) == found.has_trouble
      and if proposals.book never called {
        io.printed() == found.text
      } else {
        last report.describe_proposals returned rows and io.printed() == rows + found.text
      }
  }

  claim if load.read_plan failed or swaps.apply failed {
    result == 2 and io.write_stdout never called
  }

  // What's checked is what was read, with none of the options left out.
  claim before check(given_files, given_options) {
    read_files returned given_files and cli.read<Options> returned given_options
  }

  options = cli.read<Options>("duecheck") catch e { return cli.report(e) }
  files = read_files(options.folder.path()) catch e { return stop_with(exit_bad_input, "{e}") }
  found = check(files, options) catch e { return stop_with(exit_bad_input, e.message) }
  io.write_stdout(found.text) catch e {
    return stop_with(exit_output_lost, "the report is incomplete: {e}")
  }

  if found.has_trouble { exit_trouble } else { 0 }
}

// This is the plan as it was read, or else as the latest swap left it.
spec fn is_latest_plan(given: Plan) -> Bool {
  if swaps.apply.calls.size == 0 {
    last load.read_plan returned loaded and identical(loaded, given)
  } else {
    last swaps.apply(swapped, _) returned _ and identical(swapped, given)
  }
}
