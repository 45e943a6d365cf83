// How the plan's files are read, and when they are refused.
import server/scenarios { CommandResult, run_command, write_file }
import ./helpers { change, example, read_plan_file, take_last_chance, with_example }

test "a plan that's refused prints no report" with scenarios {
  with_example(() => {
    expect run_command("x") == CommandResult {
      exit_code: 2,
      stderr: "duecheck: \"x/inspections.csv\": no such file or folder\n",
    }

    expect run_command("").exit_code == 2
    change("visits.csv", "G-NSAA", "G-NSAZ")
    expect run_command("plan") == CommandResult {
      exit_code: 2,
      stderr: "duecheck: visits.csv:2: aircraft.csv has no aircraft G-NSAZ\n",
    }
  })
}

// Gives one of the example's files a column of notes, which are blank but for those on these lines.
fn add_notes(name: Str, notes: [(Int, Str)]) {
  var noted = ""
  for at, line in read_plan_file(name).lines() {
    note = notes.first_where(((number, _)) => number == at + 1)?.1 else ""
    noted.add("{line},{if at == 0 { "notes" } else { note }}\n")
  }

  write_file("plan/{name}", noted)
}

test "ditto marks are refused, and don't swallow the flights between them" with scenarios {
  with_example(() => {
    add_notes("flights.csv", [(18, "charter"), (19, `"`), (21, `"`)])
    expect run_command("plan") == CommandResult {
      exit_code: 2,
      stderr: "duecheck: flights.csv:19: a cell holds a line break, or has a stray quote\n",
    }
  })
}

test "a line break is refused even if it's quoted, in a column that's ignored" with scenarios {
  with_example(() => {
    add_notes("visits.csv", [(3, "\"Night shift,\nthen tow\"")])
    expect run_command("plan") == CommandResult {
      exit_code: 2,
      stderr: "duecheck: visits.csv:3: a cell holds a line break, or has a stray quote\n",
    }
  })
}

test "quoted commas and doubled quotes are read" with scenarios {
  with_example(() => {
    without_notes = run_command("plan")
    add_notes("flights.csv", [(18, `"charter, full"`), (19, `""""`), (21, `""""`)])
    expect run_command("plan") == without_notes
  })
}

test "a hangars.csv that's wrong or can't be read is refused" with scenarios {
  with_example(() => {
    write_file("plan/hangars.csv", "station,bays,inspections\nLWG,1,Weekly\n")
    expect run_command("plan") == CommandResult {
      exit_code: 2,
      stderr: "duecheck: hangars.csv:2: stations.csv has no station LWG\n",
    }

    write_file("plan/hangars.csv", each<List<u8>>([], [0xff]))
    result = run_command("plan")
    expect result.exit_code == 2 and result.stderr.contains("hangars.csv")
  })
}

test "a damaged file ends in a report or a refusal, and never a crash" (
  file: u8,
  position: u16,
  new_byte: u8?,
) with scenarios {
  (name, bytes) = example[Int(file) % example.size]
  var damaged = copy bytes
  at = Int(position) % damaged.size
  if new_byte is some(byte) { damaged[at] = byte } else { damaged.truncate(at) }
  with_example(() => {
    write_file("plan/{name}", damaged)
    result = run_command("plan")
    if result.exit_code == 2 {
      expect result.stdout.is_empty() and result.stderr.starts_with("duecheck: ")
    } else {
      expect result.exit_code == if result.stdout.contains("Trouble for 0 of") { 0 } else { 1 }
    }
  })
}

test "the first and last times that can be written are handled" with scenarios {
  with_example(() => {
    take_last_chance()
    change("inspections.csv", "750,600,120", "71582788:15,4294967295,4294967295")
    change("counters.csv", "2027-01-09 02:00", "0000-01-01 00:00")
    change("visits.csv", "2027-01-14 05:00", "9999-12-31 23:59")
    result = run_command("plan --until 9999-12-31T23:59")
    expect result.exit_code == 1 and result.stdout.contains("runs out on Sun 0000-01-09 00:00")
  })
}
