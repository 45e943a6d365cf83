// Compares all that the command prints with what the slow model does, on random plans.
import server/scenarios
import ../model
import ../worlds
import ./helpers { play, run_world }

// Runs the command on a random plan, compares it with the model, and returns a record of the run.
fn run_against_model(seed: u64, make: fn(u64) -> worlds.World) -> Text {
  world = make(seed)
  result = run_world(world)
  expected = model.answer(world)
  expect (seed, result.exit_code, result.stdout) == (seed, expected.exit_code, expected.stdout)
  expect if expected.refusal is some(refusal) {
    result.stderr.contains(refusal.words)
  } else {
    result.stderr.is_empty()
  }

  "{result.stdout}{result.stderr}{world.swaps.size} swaps, exit {result.exit_code}"
}

// Does that for the first `count` seeds, and returns their records.
fn run_fixed_plans(count: Int, make: fn(u64) -> worlds.World) -> List<Text> {
  var runs = List<Text>()
  play(() => {
    for seed in 0..count { runs.push(run_against_model(u64(seed), make)) }
  })

  runs
}

// Returns the kinds of answer that too few runs gave for the comparison to say much about them.
fn seen_less_than(times: Int, kinds_of_answer: [Text], runs: [Text]) -> List<Text> {
  kinds_of_answer.filter(words => runs.count(each => each.contains(words)) < times)
}

test "agrees with the model" (seed: u64) with scenarios {
  play(() => { _ = run_against_model(seed, worlds.random_world) })
}

test "agrees with the model on fixed plans, which have every kind of answer" with scenarios {
  set_time_limit(120s)
  runs = run_fixed_plans(6000, worlds.random_world)
  kinds_of_answer: List<Text> = [
    "Trouble for 0 of 3",
    "Trouble for 3 of 3",
    "BREAKS A LIMIT",
    "IS GROUNDED",
    "flying hours",
    "landings",
    "runs out",
    "needs a visit",
    "isn't finished until",
    "closed for that work then",
    "closes too soon",
    "isn't qualified",
    "is too short",
    "booked for only",
    "counts, but",
    "throughout",
    "open for only",
    "isn't at",
    "over by the time",
    "none in this plan",
    "chance: C",
    "duecheck: --swap",
    "exchanges no flights",
    "duecheck: flights.csv",
    "0 swaps, exit 1",
    "1 swaps, exit 1",
    "3 swaps, exit 1",
  ]
  expect seen_less_than(100, kinds_of_answer, runs) == []
}

test "agrees with the model about hangars" (seed: u64) with scenarios {
  play(() => { _ = run_against_model(seed, worlds.busy_world) })
}

test "agrees with the model on fixed plans whose bays are in demand" with scenarios {
  set_time_limit(120s)
  runs = run_fixed_plans(1500, worlds.busy_world)
  kinds_of_answer: List<Text> = ["LGW IS OVERBOOKED", "R, P, ", "none with a bay", "none in this"]
  expect seen_less_than(25, kinds_of_answer, runs) == []
}

test "agrees with the model about proposals" (seed: u64) with scenarios {
  play(() => { _ = run_against_model(seed, worlds.proposing_world) })
}

test "agrees with the model on fixed plans with proposals" with scenarios {
  set_time_limit(120s)
  runs = run_fixed_plans(1500, worlds.proposing_world)
  kinds_of_answer: List<Text> = [
    "No visits are", "Proposed,", "Trouble for 0 of", "OVERBOOKED", "none with a bay",
    "1 swaps, exit 1",
  ]
  expect seen_less_than(25, kinds_of_answer, runs) == []
}

test "agrees with the model about margins" (seed: u64) with scenarios {
  play(() => { _ = run_against_model(seed, worlds.margin_world) })
}

test "agrees with the model on fixed plans with margins, which often change the answer"
    with scenarios {
  set_time_limit(120s)
  runs = run_fixed_plans(1500, worlds.margin_world)
  var changed = 0
  play(() => {
    for seed, run in runs {
      if not run.starts_with(run_world(worlds.proposing_world(u64(seed))).stdout) { changed += 1 }
    }
  })

  expect changed >= 500
}

test "agrees with the model about longer programmes" (seed: u64) with scenarios {
  play(() => { _ = run_against_model(seed, worlds.itemised_world) })
}

test "agrees with the model on fixed plans with longer programmes" with scenarios {
  set_time_limit(120s)
  runs = run_fixed_plans(500, worlds.itemised_world)
  expect runs.count(each => each.lines().count(line => line.contains(",2027-")) >= 6) >= 100
}
