// Which visits --propose books, and how it prints them.
import server/scenarios { CommandResult, run_command, write_file }
import ./helpers { play, with_example }
import ./small_plans {
  Rows, daily, daily_at_lgw, expect_report, gear, weekly, weekly_at_edi_on_weekdays, weekly_at_lgw,
  weekly_at_lgw_by_day,
}

// G-NSAA's return trip to Jersey on each day from Monday to Friday.
fn jersey_shuttle() -> List<Text> {
  [11, 12, 13, 14, 15].flat_map(day => [
    "NS101,G-NSAA,LGW,JER,2027-01-{day} 08:00,2027-01-{day} 09:00",
    "NS102,G-NSAA,JER,LGW,2027-01-{day} 17:00,2027-01-{day} 18:00",
  ])
}

test "last chances are proposed until no more are offered" with scenarios {
  rows = Rows {
    inspections: [daily],
    stations: [daily_at_lgw],
    aircraft: ["G-NSAA,E190,LGW,2027-01-11 00:00"],
    counters: ["G-NSAA,Daily,0:00,0,2027-01-10 06:00"],
    flights: jersey_shuttle(),
  }

  stdout = """
    Proposed, and not yet booked:
    tail,station,inspection,starts,ends
    G-NSAA,LGW,Daily,2027-01-12 07:00,2027-01-12 08:00
    G-NSAA,LGW,Daily,2027-01-14 07:00,2027-01-14 08:00

    G-NSAA is clear

    Trouble for 0 of 1 aircraft, up to Fri 2027-01-15 18:00

    """
  expect_report(rows, "--propose", stdout, exit_code: 0)
}

test "a proposal is given up once a larger one does its work" with scenarios {
  rows = Rows {
    inspections: [weekly, "E190,A-check,750:00,,,8:00,Weekly"],
    stations: [weekly_at_lgw, "LGW,E190,A-check,Mon,19:00,06:00"],
    aircraft: ["G-NSAA,E190,LGW,2027-01-11 00:00"],
    counters: ["G-NSAA,Weekly,0:00,0,2027-01-05 08:30", "G-NSAA,A-check,744:00,0,2027-01-11 00:00"],
    flights: jersey_shuttle(),
  }

  stdout = """
    Proposed, and not yet booked:
    tail,station,inspection,starts,ends
    G-NSAA,LGW,A-check,2027-01-11 22:00,2027-01-12 06:00

    G-NSAA is clear

    Trouble for 0 of 1 aircraft, up to Fri 2027-01-15 18:00

    """
  expect_report(rows, "--propose", stdout, exit_code: 0)
}

test "nothing is proposed that wouldn't put the trouble off, or for work that just needs a visit"
    with scenarios {
  rows = Rows {
    inspections: [weekly, gear],
    stations: [weekly_at_lgw, "EDI,E190,Gear,daily,00:00,24:00"],
    aircraft: ["G-NSAA,E190,LGW,2027-01-11 00:00", "G-NSAB,E190,LGW,2027-01-11 00:00"],
    counters: [
      "G-NSAA,Weekly,0:00,0,2027-01-04 06:00",
      "G-NSAA,Gear,0:00,0,2027-01-11 00:00",
      "G-NSAB,Weekly,0:00,0,2027-01-04 08:30",
      "G-NSAB,Gear,0:00,250,2027-01-11 00:00",
    ],
    flights: ["NS101,G-NSAB,LGW,JER,2027-01-12 08:00,2027-01-12 09:00"],
  }

  stdout = """
    No visits are proposed

    G-NSAB BREAKS A LIMIT on NS101 LGW-JER, Tue 2027-01-12 08:00 to Tue 2027-01-12 09:00
      Weekly: its limit of 8 days runs out on Tue 2027-01-12 08:30
        Last chance: Weekly at LGW before NS101, Tue 2027-01-12 05:00 to Tue 2027-01-12 08:00
      Gear: 251 landings, against a limit of 250
        It can't be done just before this flight: LGW isn't qualified for it
        Last chance: none in this plan

    G-NSAA is clear
      Weekly: its limit of 8 days runs out on Tue 2027-01-12 06:00
        It's due on Tue 2027-01-12 06:00, and LGW can do it then, but it needs a visit

    Trouble for 1 of 2 aircraft, up to Tue 2027-01-12 09:00

    """
  expect_report(rows, "--propose", stdout, exit_code: 1)
}

test "the soonest trouble has the first turn, and holds its bay against the rest" with scenarios {
  rows = Rows {
    inspections: [weekly],
    stations: [weekly_at_lgw],
    aircraft: ["A", "B", "C"].map(letter => "G-NSA{letter},E190,INV,2027-01-11 00:00"),
    counters: ["A", "B", "C"].map(letter => "G-NSA{letter},Weekly,0:00,0,2027-01-04 06:30"),
    flights: [
      "NS201,G-NSAA,INV,LGW,2027-01-11 21:20,2027-01-11 23:00",
      "NS101,G-NSAA,LGW,JER,2027-01-12 08:00,2027-01-12 09:00",
      "NS203,G-NSAB,INV,LGW,2027-01-11 21:20,2027-01-11 23:00",
      "NS103,G-NSAB,LGW,JER,2027-01-12 06:00,2027-01-12 07:00",
      "NS205,G-NSAC,INV,LGW,2027-01-11 21:20,2027-01-11 23:00",
      "NS105,G-NSAC,LGW,JER,2027-01-12 07:00,2027-01-12 08:00",
    ],
    hangars: ["LGW,1,Weekly"],
  }

  stdout = """
    Proposed, and not yet booked:
    tail,station,inspection,starts,ends
    G-NSAC,LGW,Weekly,2027-01-12 00:00,2027-01-12 03:00
    G-NSAB,LGW,Weekly,2027-01-12 03:00,2027-01-12 06:00

    G-NSAA BREAKS A LIMIT on NS101 LGW-JER, Tue 2027-01-12 08:00 to Tue 2027-01-12 09:00
      Weekly: its limit of 8 days runs out on Tue 2027-01-12 06:30
        Last chance: none with a bay free

    G-NSAB is clear

    G-NSAC is clear

    Trouble for 1 of 3 aircraft, up to Tue 2027-01-12 09:00

    """
  expect_report(rows, "--propose", stdout, exit_code: 1)
}

test "proposals follow the swaps and the watch, and hold a bay while paused" with scenarios {
  rows = Rows {
    inspections: [weekly],
    stations: [weekly_at_lgw, weekly_at_edi_on_weekdays],
    aircraft: [
      "G-NSAA,E190,LGW,2027-01-11 00:00",
      "G-NSAB,E190,LGW,2027-01-11 00:00",
      "G-NSAC,E190,EDI,2027-01-11 00:00",
    ],
    counters: [
      "G-NSAA,Weekly,0:00,0,2027-01-10 05:00",
      "G-NSAB,Weekly,0:00,0,2027-01-08 12:00",
      "G-NSAC,Weekly,0:00,0,2027-01-10 06:00",
    ],
    flights: ["NS301,G-NSAA,LGW,EDI,2027-01-14 08:00,2027-01-14 09:20"],
    visits: ["G-NSAC,EDI,Weekly,2027-01-15 08:00,2027-01-15 22:00"],
    hangars: ["EDI,1,Weekly"],
  }

  stdout = """
    Proposed, and not yet booked:
    tail,station,inspection,starts,ends
    G-NSAB,EDI,Weekly,2027-01-14 21:00,2027-01-15 08:00

    G-NSAA is clear

    G-NSAB is clear

    G-NSAC is clear

    Trouble for 0 of 3 aircraft, up to Sun 2027-01-17 23:59

    """
  options = "--swap G-NSAA,G-NSAB,2027-01-14T06:00 --until 2027-01-17T23:59"
  expect_report(rows, "{options} --propose", stdout, exit_code: 0)
}

test "of two proposals that start together, the one that's listed first is given up first"
    with scenarios {
  // Nothing gets NS102 through, and either visit gets NS101 through.
  rows = Rows {
    inspections: ["E190,Tyres,,10,,2:00,", "E190,Gear,,10,,2:00,Tyres", "E190,Engine,,10,,2:00,"],
    stations: ["LGW,E190,Tyres,daily,00:00,24:00", "LGW,E190,Gear,daily,00:00,24:00"],
    aircraft: ["G-NSAA,E190,LGW,2027-01-11 00:00"],
    counters: ["G-NSAA,Tyres,,10,", "G-NSAA,Gear,,9,", "G-NSAA,Engine,,9,"],
    flights: jersey_shuttle(),
  }

  play(() => {
    expect rows.run("--propose").stdout.starts_with("""
      Proposed, and not yet booked:
      tail,station,inspection,starts,ends
      G-NSAA,LGW,Gear,2027-01-11 06:00,2027-01-11 08:00

      G-NSAA BREAKS A LIMIT on NS102
      """)
  })
}

test "a watch of thousands of years gets the one proposal that it needs" with scenarios {
  rows = Rows {
    inspections: [weekly],
    stations: [weekly_at_lgw_by_day],
    aircraft: ["G-NSAA,E190,LGW,2027-01-11 00:00"],
    counters: ["G-NSAA,Weekly,,,2027-01-10 23:00"],
  }

  stdout = """
    Proposed, and not yet booked:
    tail,station,inspection,starts,ends
    G-NSAA,LGW,Weekly,9999-12-27 19:00,9999-12-27 22:00

    G-NSAA is clear

    Trouble for 0 of 1 aircraft, up to Fri 9999-12-31 23:59

    """
  expect_report(rows, "--until 9999-12-31T23:59 --propose", stdout, exit_code: 0)
}

test "proposed rows are quoted where CSV needs it, and can be pasted as they are" with scenarios {
  names = `"G ""A""","Gatwick, North","Daily, full"`
  var rows = Rows {
    inspections: [`E190,"Daily, full",,,2,1:00,`],
    stations: [`"Gatwick, North",E190,"Daily, full",daily,00:00,24:00`],
    aircraft: [`"G ""A""",E190,"Gatwick, North",2027-01-11 00:00`],
    counters: [`"G ""A""","Daily, full",,,2027-01-10 00:00`],
    flights: [`NS101,"G ""A""","Gatwick, North",JER,2027-01-12 00:00,2027-01-12 01:00`],
  }

  row = "{names},2027-01-11 23:00,2027-01-12 00:00"
  clear = "G \"A\" is clear\n\nTrouble for 0 of 1 aircraft, up to Tue 2027-01-12 01:00\n"
  heading = "Proposed, and not yet booked:\ntail,station,inspection,starts,ends"
  play(() => {
    expect rows.run("--propose").stdout == "{heading}\n{row}\n\n{clear}"
    rows.visits.push(row)
    expect rows.run("") == CommandResult { exit_code: 0, stdout: clear }
  })
}

test "proposed rows keep their five columns, whatever visits.csv has" with scenarios {
  with_example(() => {
    write_file(
      "plan/visits.csv",
      """
        ends,note,starts,inspection,station,tail
        2027-01-14 05:00,booked,2027-01-13 20:00,A-check,LGW,G-NSAA
        """,
    )
    expect run_command("plan --propose").stdout.starts_with("""
      Proposed, and not yet booked:
      tail,station,inspection,starts,ends
      G-NSAC,LGW,Weekly,2027-01-13 15:45,2027-01-13 18:45

      """)
  })
}

test "nothing is proposed if a hangar's station is misspelled" with scenarios {
  rows = Rows {
    inspections: [weekly],
    stations: [weekly_at_lgw],
    aircraft: ["G-NSAA,E190,INV,2027-01-11 00:00"],
    counters: ["G-NSAA,Weekly,0:00,0,2027-01-04 06:30"],
    flights: [
      "NS201,G-NSAA,INV,LGW,2027-01-11 21:20,2027-01-11 23:00",
      "NS101,G-NSAA,LGW,JER,2027-01-12 08:00,2027-01-12 09:00",
    ],
    hangars: ["LWG,1,Weekly"],
  }

  play(() => {
    result = rows.run("--propose")
    expect result.exit_code == 2 and result.stdout.is_empty() and result.stderr.contains("LWG")
  })
}

test "a grounded aircraft keeps a proposal only if it puts the grounding off" with scenarios {
  rows = Rows {
    inspections: ["E190,Engine,,,10,2:00,", weekly],
    stations: [weekly_at_edi_on_weekdays],
    aircraft: ["G-NSAA,E190,EDI,2027-01-11 00:00", "G-NSAB,E190,EDI,2027-01-11 00:00"],
    counters: [
      "G-NSAA,Engine,0:00,0,2027-01-07 12:00",
      "G-NSAA,Weekly,0:00,0,2027-01-08 12:00",
      "G-NSAB,Engine,0:00,0,2027-01-06 09:00",
      "G-NSAB,Weekly,0:00,0,2027-01-08 12:00",
    ],
  }

  stdout = """
    Proposed, and not yet booked:
    tail,station,inspection,starts,ends
    G-NSAA,EDI,Weekly,2027-01-15 19:00,2027-01-15 22:00

    G-NSAB IS GROUNDED at EDI, where its plan ends
      Engine: its limit of 10 days runs out on Sat 2027-01-16 09:00
        It's due on Sat 2027-01-16 09:00, and EDI isn't qualified for it
        Last chance: none in this plan
      Weekly: its limit of 8 days runs out on Sat 2027-01-16 12:00
        It's due on Sat 2027-01-16 12:00, and EDI is closed for that work then
        Last chance: Weekly at EDI, Fri 2027-01-15 19:00 to Fri 2027-01-15 22:00

    G-NSAA IS GROUNDED at EDI, where its plan ends
      Engine: its limit of 10 days runs out on Sun 2027-01-17 12:00
        It's due on Sun 2027-01-17 12:00, and EDI isn't qualified for it
        Last chance: none in this plan

    Trouble for 2 of 2 aircraft, up to Sun 2027-01-17 23:59

    """
  expect_report(rows, "--until 2027-01-17T23:59 --propose", stdout, exit_code: 1)
}

// G-NSAA stands at EDI from Monday on, and has no flights.
fn parked_at_edinburgh(last_done: Str) -> Rows {
  Rows {
    inspections: [weekly],
    stations: [weekly_at_edi_on_weekdays],
    aircraft: ["G-NSAA,E190,EDI,2027-01-11 00:00"],
    counters: ["G-NSAA,Weekly,,,{last_done}"],
  }
}

test "a long watch may leave a parked aircraft out of date for weeks, and clear" with scenarios {
  // Its Weekly runs out on 16 January.
  rows = parked_at_edinburgh("2027-01-08 12:00")
  stdout = """
    Proposed, and not yet booked:
    tail,station,inspection,starts,ends
    G-NSAA,EDI,Weekly,2027-02-26 19:00,2027-02-26 22:00

    G-NSAA is clear

    Trouble for 0 of 1 aircraft, up to Sun 2027-02-28 23:59

    """
  expect_report(rows, "--until 2027-02-28T23:59 --propose", stdout, exit_code: 0)
}

test "an aircraft that's grounded before any chance gets no proposal, though a visit would clear it"
    with scenarios {
  var rows = parked_at_edinburgh("2027-01-03 03:00")
  stdout = """
    No visits are proposed

    G-NSAA IS GROUNDED at EDI, where its plan ends
      Weekly: its limit of 8 days runs out on Mon 2027-01-11 03:00
        It's due on Mon 2027-01-11 03:00, and EDI is closed for that work then
        Last chance: none in this plan

    Trouble for 1 of 1 aircraft, up to Sun 2027-01-17 23:59

    """
  expect_report(rows, "--until 2027-01-17T23:59 --propose", stdout, exit_code: 1)

  rows.visits.push("G-NSAA,EDI,Weekly,2027-01-11 06:00,2027-01-11 09:00")
  clear = "G-NSAA is clear\n\nTrouble for 0 of 1 aircraft, up to Sun 2027-01-17 23:59\n"
  expect_report(rows, "--until 2027-01-17T23:59", clear, exit_code: 0)
}
