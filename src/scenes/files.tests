// How the plan's files are read, and when they are refused.
import server/scenarios { CommandResult, run_command, write_file }
import ../load
import ./helpers { change, example, play, read_plan_file, run_plan, take_last_chance, with_example }
import ./small_plans { Rows, expect_refusal, weekly, weekly_at_lgw }

test "a plan that's refused prints no report" with scenarios {
  with_example(() => {
    expect run_command("x") == CommandResult {
      exit_code: 2,
      stderr: "duecheck: \"x/inspections.csv\": no such file or folder\n",
    }

    expect run_command("").exit_code == 2
    change("visits.csv", "G-NSAA", "G-NSAZ")
    expect run_command("plan") == CommandResult {
      exit_code: 2,
      stderr: "duecheck: visits.csv:2: aircraft.csv has no aircraft G-NSAZ\n",
    }
  })
}

// Gives one of the example's files a column of notes, which are blank but for those on these lines.
fn add_notes(name: Str, notes: [(Int, Str)]) {
  var noted = ""
  for at, line in read_plan_file(name).lines() {
    note = notes.first_where(((number, _)) => number == at + 1)?.1 else ""
    noted.add("{line},{if at == 0 { "notes" } else { note }}\n")
  }

  write_file("plan/{name}", noted)
}

test "ditto marks are refused, and don't swallow the flights between them" with scenarios {
  with_example(() => {
    add_notes("flights.csv", [(18, "charter"), (19, `"`), (21, `"`)])
    expect run_command("plan") == CommandResult {
      exit_code: 2,
      stderr: "duecheck: flights.csv:19: a cell holds a line break, or has a stray quote\n",
    }
  })
}

test "a line break is refused even if it's quoted, in a column that's ignored" with scenarios {
  with_example(() => {
    add_notes("visits.csv", [(3, "\"Night shift,\nthen tow\"")])
    expect run_command("plan") == CommandResult {
      exit_code: 2,
      stderr: "duecheck: visits.csv:3: a cell holds a line break, or has a stray quote\n",
    }
  })
}

test "quoted commas and doubled quotes are read" with scenarios {
  with_example(() => {
    without_notes = run_command("plan")
    add_notes("flights.csv", [(18, `"charter, full"`), (19, `""""`), (21, `""""`)])
    expect run_command("plan") == without_notes
  })
}

test "a hangars.csv that's wrong or can't be read is refused" with scenarios {
  with_example(() => {
    write_file("plan/hangars.csv", "station,bays,inspections\nLWG,1,Weekly\n")
    expect run_command("plan") == CommandResult {
      exit_code: 2,
      stderr: "duecheck: hangars.csv:2: stations.csv has no station LWG\n",
    }

    write_file("plan/hangars.csv", each<List<u8>>([], [0xff]))
    result = run_command("plan")
    expect result.exit_code == 2 and result.stderr.contains("hangars.csv")
  })
}

test "a damaged file ends in a report or a refusal, and never a crash" (
  file: u8,
  position: u16,
  new_byte: u8?,
) with scenarios {
  (name, bytes) = example[Int(file) % example.size]
  var damaged = copy bytes
  at = Int(position) % damaged.size
  if new_byte is some(byte) { damaged[at] = byte } else { damaged.truncate(at) }
  with_example(() => {
    write_file("plan/{name}", damaged)
    result = run_command("plan")
    if result.exit_code == 2 {
      expect result.stdout.is_empty() and result.stderr.starts_with("duecheck: ")
    } else {
      expect result.exit_code == if result.stdout.contains("Trouble for 0 of") { 0 } else { 1 }
    }
  })
}

test "the first and last times that can be written are handled" with scenarios {
  with_example(() => {
    take_last_chance()
    change("inspections.csv", "750,600,120", "71582788:15,4294967295,4294967295")
    change("counters.csv", "2027-01-09 02:00", "0000-01-01 00:00")
    change("visits.csv", "2027-01-14 05:00", "9999-12-31 23:59")
    result = run_command("plan --until 9999-12-31T23:59")
    expect result.exit_code == 1 and result.stdout.contains("runs out on Sun 0000-01-09 00:00")
  })
}

// Returns a file as a spreadsheet saves it, with a byte-order mark and CR LF.
fn from_spreadsheet(lines: [Str]) -> Text { "\u{feff}{lines.join("\r\n")}\r\n" }

test "a spreadsheet's files are read, with their columns and flights in any order" with scenarios {
  files = load.Files {
    inspections: from_spreadsheet([
      "Type,Inspection,Ground_Time,Days,Hours,Landings,Includes",
      `E190,"Daily, full",1,2,,,`,
    ]),
    stations: from_spreadsheet([
      "STATION,TYPE,INSPECTION,DAYS,OPENS,CLOSES",
      `LGW,E190,"Daily, full",sat-MON,22:00,06:00`,
    ]),
    aircraft: from_spreadsheet([
      "as_of, tail ,type,station,owner",
      "2027-01-11T00:00Z, G-NSAA ,E190,LGW,leased",
      ",,,,",
    ]),
    counters: from_spreadsheet([
      "tail,inspection,hours,landings,last_done",
      `G-NSAA,"Daily, full",,,2027-01-10 06:00`,
    ]),
    flights: from_spreadsheet([
      "flight,tail,from,to,departs,arrives",
      "NS102,G-NSAA,JER,LGW,2027-01-12 17:00,2027-01-12 18:00",
      "NS101,G-NSAA,LGW,JER,2027-01-12 08:00,2027-01-12 09:00",
    ]),
    visits: from_spreadsheet(["ends,starts,inspection,station,tail"]),
  }

  stdout = """
    Proposed, and not yet booked:
    tail,station,inspection,starts,ends
    G-NSAA,LGW,"Daily, full",2027-01-12 05:00,2027-01-12 06:00

    G-NSAA is clear

    Trouble for 0 of 1 aircraft, up to Tue 2027-01-12 18:00

    """
  play(() => {
    expect run_plan(files, "--propose") == CommandResult { exit_code: 0, stdout }
  })
}

test "nothing is proposed for a plan that can't be flown" with scenarios {
  rows = Rows {
    inspections: [weekly],
    stations: [weekly_at_lgw],
    aircraft: ["G-NSAA,E190,LGW,2027-01-11 00:00"],
    counters: ["G-NSAA,Weekly,0:00,0,2027-01-10 00:00"],
    flights: [
      "NS101,G-NSAA,LGW,JER,2027-01-12 08:00,2027-01-12 09:00",
      "NS102,G-NSAA,JER,LGW,2027-01-12 08:59,2027-01-12 09:59",
    ],
  }

  flight = "NS102 from JER on Tue 2027-01-12 08:59"
  reason = "NS101 takes it to JER, arriving Tue 2027-01-12 09:00"
  expect_refusal(rows, "--propose", "flights.csv: G-NSAA can't fly {flight}: {reason}")
}
