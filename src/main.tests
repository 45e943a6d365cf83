// What belongs to the command itself. Each feature's scenes are in a file of their own, in scenes/.
import server/scenarios { CommandResult, run_command, start_command }
import ./scenes/helpers { take_last_chance, with_example }

test "--until can't cut the plan short" with scenarios {
  with_example(() => {
    expect run_command("plan --until 2027-01-15T17:59") == CommandResult {
      exit_code: 2,
      stderr: "duecheck: --until is before the plan's end, Fri 2027-01-15 18:00\n",
    }

    expect run_command("plan --until Friday").exit_code == 2
  })
}

test "a report that's lost isn't taken for a clear one" with scenarios {
  with_example(() => {
    take_last_chance()
    process = start_command("plan")
    process.close_output()
    expect process.wait_for_exit(1m) == 3
  })
}
