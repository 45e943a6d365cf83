// What the scenes share. Each runs the real main on a simulated machine, on its folder `plan`.
import server/scenarios { CommandResult, read_file, run_command, write_file }
import ../load
import ../main
import ../worlds { World }

pub fn play(scene: fn()) { scenarios.run(main.main, autostart: false, scene) }

pub fn run_plan(files: load.Files, options: Str) -> CommandResult {
  write_file("plan/inspections.csv", files.inspections)
  write_file("plan/stations.csv", files.stations)
  write_file("plan/aircraft.csv", files.aircraft)
  write_file("plan/counters.csv", files.counters)
  write_file("plan/flights.csv", files.flights)
  write_file("plan/visits.csv", files.visits)
  match files.hangars {
    some(text) => write_file("plan/hangars.csv", text)
    none => scenarios.remove_file("plan/hangars.csv")
  }

  run_command("plan {options}")
}

pub fn run_world(world: World) -> CommandResult { run_plan(world.files(), world.options()) }

pub const example = embed "../../example/"

// Plays a scene that starts with the example in the folder `plan`.
pub fn with_example(scene: fn()) {
  play(() => {
    for (name, bytes) in example { write_file("plan/{name}", bytes) }
    scene()
  })
}

pub fn read_plan_file(name: Str) -> Text {
  read_file("plan/{name}") else panic("the plan has that file")
}

pub fn change(name: Str, from: Str, to: Str) {
  text = read_plan_file(name)
  expect text.contains(from)
  write_file("plan/{name}", text.replace(from, to))
}

pub fn add_row(name: Str, row: Str) { write_file("plan/{name}", "{read_plan_file(name)}{row}\n") }

// Moves G-NSAC's visit to the last chance that the example's report gives, which clears the plan.
pub fn take_last_chance() {
  change(
    "visits.csv",
    "EDI,Weekly,2027-01-13 20:30,2027-01-14 00:30",
    "LGW,Weekly,2027-01-13 15:45,2027-01-13 18:45",
  )
}
