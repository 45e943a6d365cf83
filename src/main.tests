// These tests run the real main on a simulated machine, whose folder `plan` holds the example.
import server/scenarios { CommandResult, run_command, start_command }
import ./model
import ./worlds
import ./scenes/helpers { play, run_world, take_last_chance, with_example }

test "--until can't cut the plan short" with scenarios {
  with_example(() => {
    expect run_command("plan --until 2027-01-15T17:59") == CommandResult {
      exit_code: 2,
      stderr: "duecheck: --until is before the plan's end, Fri 2027-01-15 18:00\n",
    }

    expect run_command("plan --until Friday").exit_code == 2
  })
}

test "a report that's lost isn't taken for a clear one" with scenarios {
  with_example(() => {
    take_last_chance()
    process = start_command("plan")
    process.close_output()
    expect process.wait_for_exit(1m) == 3
  })
}

// Runs the command on a random plan, compares it with the model, and returns a record of the run.
fn run_against_model(seed: u64, make: fn(u64) -> worlds.World) -> Text {
  world = make(seed)
  result = run_world(world)
  expected = model.answer(world)
  expect (seed, result.exit_code, result.stdout) == (seed, expected.exit_code, expected.stdout)
  expect if expected.refusal is some(refusal) {
    result.stderr.contains(refusal.words)
  } else {
    result.stderr.is_empty()
  }

  "{result.stdout}{result.stderr}{world.swaps.size} swaps, exit {result.exit_code}"
}

test "agrees with the model" (seed: u64) with scenarios {
  play(() => { _ = run_against_model(seed, worlds.random_world) })
}

test "agrees with the model on fixed plans, which have every kind of answer" with scenarios {
  set_time_limit(120s)
  var runs = List<Text>()
  play(() => {
    for seed in 0..6000 { runs.push(run_against_model(u64(seed), worlds.random_world)) }
  })

  kinds_of_answer: List<Text> = [
    "Trouble for 0 of 3",
    "Trouble for 3 of 3",
    "BREAKS A LIMIT",
    "IS GROUNDED",
    "flying hours",
    "landings",
    "runs out",
    "needs a visit",
    "isn't finished until",
    "closed for that work then",
    "closes too soon",
    "isn't qualified",
    "is too short",
    "booked for only",
    "counts, but",
    "throughout",
    "open for only",
    "isn't at",
    "over by the time",
    "none in this plan",
    "chance: C",
    "duecheck: --swap",
    "exchanges no flights",
    "duecheck: flights.csv",
    "0 swaps, exit 1",
    "1 swaps, exit 1",
    "3 swaps, exit 1",
  ]
  expect kinds_of_answer.filter(words => runs.count(each => each.contains(words)) < 100) == []
}

test "agrees with the model about hangars" (seed: u64) with scenarios {
  play(() => { _ = run_against_model(seed, worlds.busy_world) })
}

test "agrees with the model on fixed plans whose bays are in demand" with scenarios {
  set_time_limit(120s)
  var runs = List<Text>()
  play(() => {
    for seed in 0..1500 { runs.push(run_against_model(u64(seed), worlds.busy_world)) }
  })

  kinds_of_answer: List<Text> = ["LGW IS OVERBOOKED", "R, P, ", "none with a bay", "none in this"]
  expect kinds_of_answer.filter(words => runs.count(each => each.contains(words)) < 25) == []
}

test "agrees with the model about proposals" (seed: u64) with scenarios {
  play(() => { _ = run_against_model(seed, worlds.proposing_world) })
}

test "agrees with the model on fixed plans with proposals" with scenarios {
  set_time_limit(120s)
  var runs = List<Text>()
  play(() => {
    for seed in 0..1500 {
      runs.push(run_against_model(u64(seed), worlds.proposing_world))
    }
  })

  kinds_of_answer: List<Text> = [
    "No visits are", "Proposed,", "Trouble for 0 of", "OVERBOOKED", "none with a bay",
    "1 swaps, exit 1",
  ]
  expect kinds_of_answer.filter(words => runs.count(each => each.contains(words)) < 25) == []
}

test "agrees with the model about margins" (seed: u64) with scenarios {
  play(() => { _ = run_against_model(seed, worlds.margin_world) })
}

test "agrees with the model on fixed plans with margins, which often change the answer"
    with scenarios {
  set_time_limit(120s)
  var changed = 0
  play(() => {
    for seed in 0..1500 {
      run = run_against_model(u64(seed), worlds.margin_world)
      if not run.starts_with(run_world(worlds.proposing_world(u64(seed))).stdout) { changed += 1 }
    }
  })

  expect changed >= 500
}

test "agrees with the model about longer programmes" (seed: u64) with scenarios {
  play(() => { _ = run_against_model(seed, worlds.itemised_world) })
}

test "agrees with the model on fixed plans with longer programmes" with scenarios {
  set_time_limit(120s)
  var runs = List<Text>()
  play(() => {
    for seed in 0..500 {
      runs.push(run_against_model(u64(seed), worlds.itemised_world))
    }
  })

  expect runs.count(each => each.lines().count(line => line.contains(",2027-")) >= 6) >= 100
}
