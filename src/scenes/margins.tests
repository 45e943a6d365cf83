// How --margin brings a proposal forward.
import server/scenarios { CommandResult }
import ../worlds
import ./helpers { play, run_world }
import ./small_plans {
  Rows, a_check, a_check_at_lgw_by_night, daily, daily_at_lgw, expect_refusal, expect_report,
  fresh_counters, weekly, weekly_and_a_check, weekly_at_edi_on_weekdays, weekly_at_lgw,
  weekly_at_lgw_by_day,
}

// Both aircraft need a Weekly before they fly, and G-NSAA's is booked to end as it departs.
fn two_morning_flights() -> Rows {
  Rows {
    inspections: [weekly],
    stations: [weekly_at_lgw],
    aircraft: ["G-NSAA,E190,LGW,2027-01-11 00:00", "G-NSAB,E190,LGW,2027-01-11 00:00"],
    counters: ["G-NSAA,Weekly,0:00,0,2027-01-04 06:00", "G-NSAB,Weekly,0:00,0,2027-01-04 06:00"],
    flights: [
      "NS101,G-NSAA,LGW,JER,2027-01-12 08:00,2027-01-12 09:00",
      "NS201,G-NSAB,LGW,INV,2027-01-12 09:00,2027-01-12 10:40",
    ],
    visits: ["G-NSAA,LGW,Weekly,2027-01-12 05:00,2027-01-12 08:00"],
  }
}

test "a proposal is brought forward to leave the margin, and a booked visit isn't" with scenarios {
  stdout = """
    Proposed, and not yet booked:
    tail,station,inspection,starts,ends
    G-NSAB,LGW,Weekly,2027-01-12 05:30,2027-01-12 08:30

    G-NSAA is clear

    G-NSAB is clear

    Trouble for 0 of 2 aircraft, up to Tue 2027-01-12 10:40

    """
  expect_report(two_morning_flights(), "--margin 30 --propose", stdout, exit_code: 0)
}

test "without --propose, a margin changes nothing" with scenarios {
  stdout = """
    G-NSAB BREAKS A LIMIT on NS201 LGW-INV, Tue 2027-01-12 09:00 to Tue 2027-01-12 10:40
      Weekly: its limit of 8 days runs out on Tue 2027-01-12 06:00
        Last chance: Weekly at LGW before NS201, Tue 2027-01-12 06:00 to Tue 2027-01-12 09:00

    G-NSAA is clear

    Trouble for 1 of 2 aircraft, up to Tue 2027-01-12 10:40

    """
  expect_report(two_morning_flights(), "--margin 30", stdout, exit_code: 1)
}

test "a margin that isn't a whole number within the limit is refused" with scenarios {
  margin = each("0:30", "-1", "+30", "1.5", "30m", "4294967296")
  options = "--margin {margin} {each("--propose", "")}"
  expect_refusal(
    two_morning_flights(),
    options,
    "--margin should be a whole number of minutes up to 4294967295",
  )
}

// A Daily that ends as NS101 departs lasts until NS103 lands, with 15 minutes to spare.
fn daily_that_just_lasts() -> Rows {
  Rows {
    inspections: [daily],
    stations: [daily_at_lgw],
    aircraft: ["G-NSAA,E190,LGW,2027-01-11 00:00"],
    counters: ["G-NSAA,Daily,0:00,0,2027-01-10 06:00"],
    flights: [
      "NS101,G-NSAA,LGW,JER,2027-01-12 08:00,2027-01-12 09:00",
      "NS102,G-NSAA,JER,LGW,2027-01-12 17:00,2027-01-12 18:00",
      "NS103,G-NSAA,LGW,JER,2027-01-14 06:45,2027-01-14 07:45",
    ],
  }
}

test "with a margin of 0, a proposal may end as the flight departs" with scenarios {
  stdout = """
    Proposed, and not yet booked:
    tail,station,inspection,starts,ends
    G-NSAA,LGW,Daily,2027-01-12 07:00,2027-01-12 08:00

    G-NSAA is clear

    Trouble for 0 of 1 aircraft, up to Thu 2027-01-14 07:45

    """
  expect_report(daily_that_just_lasts(), "--margin 0 --propose", stdout, exit_code: 0)
}

test "a visit that's brought forward makes the next one fall due sooner" with scenarios {
  stdout = """
    Proposed, and not yet booked:
    tail,station,inspection,starts,ends
    G-NSAA,LGW,Daily,2027-01-12 06:30,2027-01-12 07:30
    G-NSAA,LGW,Daily,2027-01-14 05:15,2027-01-14 06:15

    G-NSAA is clear

    Trouble for 0 of 1 aircraft, up to Thu 2027-01-14 07:45

    """
  expect_report(daily_that_just_lasts(), "--margin 30 --propose", stdout, exit_code: 0)
}

test "a chance that leaves just the margin stays, and rows are ordered by their new starts"
    with scenarios {
  rows = Rows {
    inspections: [weekly],
    stations: [weekly_at_edi_on_weekdays],
    aircraft: [
      "G-NSAA,E190,EDI,2027-01-11 00:00",
      "G-NSAB,E190,EDI,2027-01-11 00:00",
      "G-NSAC,E190,EDI,2027-01-11 00:00",
    ],
    counters: [
      "G-NSAA,Weekly,0:00,0,2027-01-04 22:00",
      "G-NSAB,Weekly,0:00,0,2027-01-04 22:00",
      "G-NSAC,Weekly,0:00,0,2027-01-04 22:00",
    ],
    flights: [
      "NS302,G-NSAA,EDI,LGW,2027-01-12 22:30,2027-01-12 23:50",
      "NS304,G-NSAB,EDI,LGW,2027-01-12 22:29,2027-01-12 23:49",
      "NS306,G-NSAC,EDI,LGW,2027-01-12 22:10,2027-01-12 23:30",
    ],
  }

  stdout = """
    Proposed, and not yet booked:
    tail,station,inspection,starts,ends
    G-NSAC,EDI,Weekly,2027-01-12 18:40,2027-01-12 21:40
    G-NSAB,EDI,Weekly,2027-01-12 18:59,2027-01-12 21:59
    G-NSAA,EDI,Weekly,2027-01-12 19:00,2027-01-12 22:00

    G-NSAA is clear

    G-NSAB is clear

    G-NSAC is clear

    Trouble for 0 of 3 aircraft, up to Tue 2027-01-12 23:50

    """
  expect_report(rows, "--margin 30 --propose", stdout, exit_code: 0)
}

test "the margin is before the next departure after any swaps, if there is one" with scenarios {
  rows = Rows {
    inspections: [weekly],
    stations: [weekly_at_lgw, weekly_at_edi_on_weekdays],
    aircraft: [
      "G-NSAA,E190,LGW,2027-01-11 00:00",
      "G-NSAB,E190,LGW,2027-01-11 00:00",
      "G-NSAC,E190,EDI,2027-01-11 00:00",
    ],
    counters: [
      "G-NSAA,Weekly,0:00,0,2027-01-10 05:00",
      "G-NSAB,Weekly,0:00,0,2027-01-06 12:00",
      "G-NSAC,Weekly,0:00,0,2027-01-08 12:00",
    ],
    flights: [
      "NS201,G-NSAA,LGW,INV,2027-01-12 09:00,2027-01-12 10:40",
      "NS202,G-NSAA,INV,LGW,2027-01-15 07:00,2027-01-15 08:40",
      "NS101,G-NSAB,LGW,JER,2027-01-12 08:00,2027-01-12 09:00",
    ],
  }

  stdout = """
    Proposed, and not yet booked:
    tail,station,inspection,starts,ends
    G-NSAB,LGW,Weekly,2027-01-12 04:30,2027-01-12 07:30
    G-NSAC,EDI,Weekly,2027-01-15 19:00,2027-01-15 22:00

    G-NSAA is clear

    G-NSAB is clear

    G-NSAC is clear

    Trouble for 0 of 3 aircraft, up to Sun 2027-01-17 23:59

    """
  options = "--swap G-NSAA,G-NSAB,2027-01-12T06:00 --until 2027-01-17T23:59 --margin 90"
  expect_report(rows, "{options} --propose", stdout, exit_code: 0)
}

test "a visit that the margin makes too early for a later flight still gets the first through"
    with scenarios {
  rows = Rows {
    ..daily_that_just_lasts(),
    flights: [
      "NS101,G-NSAA,LGW,JER,2027-01-12 08:00,2027-01-12 09:00",
      "NS102,G-NSAA,JER,LGW,2027-01-14 06:45,2027-01-14 07:45",
    ],
  }

  stdout = """
    Proposed, and not yet booked:
    tail,station,inspection,starts,ends
    G-NSAA,LGW,Daily,2027-01-12 06:44,2027-01-12 07:44

    G-NSAA BREAKS A LIMIT on NS102 JER-LGW, Thu 2027-01-14 06:45 to Thu 2027-01-14 07:45
      Daily: its limit of 2 days runs out on Thu 2027-01-14 07:44
        It can't be done just before this flight: JER isn't qualified for it
        Last chance: Daily at LGW before NS101, Tue 2027-01-12 07:00 to Tue 2027-01-12 08:00

    Trouble for 1 of 1 aircraft, up to Thu 2027-01-14 07:45

    """
  expect_report(rows, "--margin 16 --propose", stdout, exit_code: 1)
}

test "the largest margin is accepted, and leaves no room for a visit" with scenarios {
  play(() => {
    rows = two_morning_flights()
    stdout = "No visits are proposed\n\n{rows.run("").stdout}"
    expect rows.run("--propose --margin 4294967295") == CommandResult { exit_code: 1, stdout }
  })
}

// G-NSAA lands at LGW on Monday evening, and needs a Weekly before it leaves again on Tuesday.
fn overnight_at_gatwick(lands: Str, departs: Str) -> Rows {
  Rows {
    inspections: [weekly, a_check],
    stations: [weekly_at_lgw_by_day],
    aircraft: ["G-NSAA,E190,EDI,2027-01-11 00:00", "G-NSAB,E190,LGW,2027-01-11 00:00"],
    counters: ["G-NSAA,Weekly,,,2027-01-04 06:00", "G-NSAA,A-check,,,2027-01-04 06:00"]
      + fresh_counters(["G-NSAB"], ["Weekly", "A-check"]),
    flights: [
      "NS302,G-NSAA,EDI,LGW,2027-01-11 12:00,2027-01-11 {lands}",
      "NS101,G-NSAA,LGW,JER,2027-01-12 {departs},2027-01-12 10:00",
    ],
  }
}

// With a margin of 30 minutes, this one row is proposed for G-NSAA and clears the plan.
fn expect_row_with_margin(rows: Rows, row: Str) {
  stdout = """
    Proposed, and not yet booked:
    tail,station,inspection,starts,ends
    G-NSAA,{row}

    G-NSAA is clear

    G-NSAB is clear

    Trouble for 0 of 2 aircraft, up to Tue 2027-01-12 10:00

    """
  expect_report(rows, "--margin 30 --propose", stdout, exit_code: 0)
}

test "a paused chance that misses the margin becomes the latest that leaves it" with scenarios {
  // The last chance is from 19:20 to 06:20.
  rows = overnight_at_gatwick("14:00", "06:20")
  expect_row_with_margin(rows, "LGW,Weekly,2027-01-11 19:00,2027-01-11 22:00")
}

test "a proposal that leaves the margin doesn't hold a bay once its work is done" with scenarios {
  rows = Rows {
    ..weekly_and_a_check([]),
    aircraft: ["G-NSAA,E190,EDI,2027-01-11 00:00", "G-NSAB,E190,EDI,2027-01-11 00:00"],
    counters: ["G-NSAA", "G-NSAB"].flat_map(tail => [
      "{tail},Weekly,0:00,0,2027-01-05 06:00",
      "{tail},A-check,0:00,0,2027-01-01 00:00",
    ]),
    flights: [
      "NS302,G-NSAA,EDI,LGW,2027-01-13 06:20,2027-01-13 07:40",
      "NS304,G-NSAB,EDI,LGW,2027-01-13 09:30,2027-01-13 10:50",
    ],
    hangars: ["EDI,1,Weekly"],
  }

  stdout = """
    Proposed, and not yet booked:
    tail,station,inspection,starts,ends
    G-NSAA,EDI,Weekly,2027-01-12 19:00,2027-01-12 22:00
    G-NSAB,EDI,Weekly,2027-01-13 06:00,2027-01-13 09:00

    G-NSAA is clear

    G-NSAB is clear

    Trouble for 0 of 2 aircraft, up to Wed 2027-01-13 10:50

    """
  expect_report(rows, "--margin 30 --propose", stdout, exit_code: 0)
}

test "a visit that's moved never starts before the aircraft lands" with scenarios {
  rows = overnight_at_gatwick("18:51", "06:20")
  expect_row_with_margin(rows, "LGW,Weekly,2027-01-11 19:00,2027-01-11 22:00")
}

test "work that would be moved into closed hours starts sooner, and doesn't become a larger job"
    with scenarios {
  var rows = overnight_at_gatwick("14:00", "09:00")
  rows.stations.push(a_check_at_lgw_by_night)
  expect_row_with_margin(rows, "LGW,Weekly,2027-01-11 21:30,2027-01-12 08:30")
}

test "a larger inspection is proposed if only that leaves the margin" with scenarios {
  var rows = overnight_at_gatwick("21:31", "09:00")
  rows.stations.push(a_check_at_lgw_by_night)
  expect_row_with_margin(rows, "LGW,A-check,2027-01-11 22:00,2027-01-12 06:00")
}

test "a visit isn't moved into a bay that another aircraft holds" with scenarios {
  rows = Rows {
    ..overnight_at_gatwick("14:00", "09:00"),
    stations: [weekly_at_lgw],
    visits: ["G-NSAB,LGW,Weekly,2027-01-12 02:31,2027-01-12 05:31"],
    hangars: ["LGW,1,Weekly"],
  }

  expect_row_with_margin(rows, "LGW,Weekly,2027-01-11 23:31,2027-01-12 02:31")
}

test "if a stop is too short for the margin, an earlier one is used, with its own margin"
    with scenarios {
  var rows = overnight_at_gatwick("22:00", "09:00")
  rows.stations.push("EDI,E190,Weekly,daily,00:00,24:00")
  expect_row_with_margin(rows, "EDI,Weekly,2027-01-11 08:30,2027-01-11 11:30")
}

test "if no chance leaves the margin, the trouble stays and its last chance is shown"
    with scenarios {
  stdout = """
    No visits are proposed

    G-NSAA BREAKS A LIMIT on NS101 LGW-JER, Tue 2027-01-12 09:00 to Tue 2027-01-12 10:00
      Weekly: its limit of 8 days runs out on Tue 2027-01-12 06:00
        Last chance: Weekly at LGW before NS101, Tue 2027-01-12 06:00 to Tue 2027-01-12 09:00

    G-NSAB is clear

    Trouble for 1 of 2 aircraft, up to Tue 2027-01-12 10:00

    """
  expect_report(
    overnight_at_gatwick("22:00", "09:00"),
    "--margin 30 --propose",
    stdout,
    exit_code: 1,
  )
}

test "a margin changes nothing if it's 0, or without --propose" (seed: u64) with scenarios {
  world = worlds.margin_world(seed)
  play(() => {
    expect run_world(worlds.World { ..world, margin: 0 }) == run_world(worlds.proposing_world(seed))
    expect run_world(worlds.World { ..world, propose: false }) == run_world(worlds.busy_world(seed))
  })
}

test "the margin may move a visit to an earlier stop, make it larger or rule it out"
    with scenarios {
  rows = Rows {
    inspections: [weekly, a_check],
    stations: [
      weekly_at_lgw,
      "EDI,E190,Weekly,daily,00:00,24:00",
      "MAN,E190,Weekly,daily,06:00,22:00",
      "MAN,E190,A-check,daily,19:00,06:00",
    ],
    aircraft: [
      "G-NSAA,E190,EDI,2027-01-11 00:00",
      "G-NSAB,E190,INV,2027-01-11 00:00",
      "G-NSAC,E190,INV,2027-01-11 00:00",
    ],
    counters: [
      "G-NSAA,Weekly,0:00,0,2027-01-04 06:00",
      "G-NSAA,A-check,0:00,0,2027-01-01 00:00",
      "G-NSAB,Weekly,0:00,0,2027-01-04 06:00",
      "G-NSAB,A-check,0:00,0,2027-01-01 00:00",
      "G-NSAC,Weekly,0:00,0,2027-01-04 06:00",
      "G-NSAC,A-check,0:00,0,2027-01-01 00:00",
    ],
    flights: [
      "NS302,G-NSAA,EDI,LGW,2027-01-12 04:20,2027-01-12 05:40",
      "NS101,G-NSAA,LGW,JER,2027-01-12 09:00,2027-01-12 10:00",
      "NS202,G-NSAB,INV,LGW,2027-01-12 04:00,2027-01-12 05:40",
      "NS103,G-NSAB,LGW,JER,2027-01-12 09:00,2027-01-12 10:00",
      "NS402,G-NSAC,INV,MAN,2027-01-11 20:40,2027-01-11 22:00",
      "NS403,G-NSAC,MAN,JER,2027-01-12 09:00,2027-01-12 10:00",
    ],
  }

  stdout = """
    Proposed, and not yet booked:
    tail,station,inspection,starts,ends
    G-NSAC,MAN,A-check,2027-01-11 22:00,2027-01-12 06:00
    G-NSAA,EDI,Weekly,2027-01-12 00:50,2027-01-12 03:50

    G-NSAB BREAKS A LIMIT on NS103 LGW-JER, Tue 2027-01-12 09:00 to Tue 2027-01-12 10:00
      Weekly: its limit of 8 days runs out on Tue 2027-01-12 06:00
        Last chance: Weekly at LGW before NS103, Tue 2027-01-12 06:00 to Tue 2027-01-12 09:00

    G-NSAA is clear

    G-NSAC is clear

    Trouble for 1 of 3 aircraft, up to Tue 2027-01-12 10:00

    """
  expect_report(rows, "--propose --margin 30", stdout, exit_code: 1)
}
