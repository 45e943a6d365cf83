// What is said of a booked visit that resets nothing, or that the aircraft leaves early.
import server/scenarios { run_command }
import ./helpers { add_row, with_example }
import ./small_plans {
  Rows, a_check, a_check_at_lgw_by_night, expect_report, weekly, weekly_and_a_check, weekly_at_lgw,
}

test "the aircraft isn't blamed for time before its plan starts" with scenarios {
  with_example(() => {
    add_row("visits.csv", "G-NSAB,LGW,Weekly,2027-01-10 00:00,2027-01-10 03:00")
    add_row("visits.csv", "G-NSAB,LGW,A-check,2027-01-10 19:00,2027-01-11 06:00")
    expect run_command("plan").stdout.contains("""
      G-NSAB is clear
        The Weekly visit on Sun 2027-01-10 00:00 resets nothing: it's over by the time the plan starts
          Time before Mon 2027-01-11 00:00, when the aircraft's plan starts, doesn't count
        The A-check visit on Sun 2027-01-10 19:00 resets nothing: 6:00 on the ground at LGW is too short
          Time before Mon 2027-01-11 00:00, when the aircraft's plan starts, doesn't count

      """)
  })
}

test "a booking that's too short is blamed, unless there's another reason" with scenarios {
  var rows = Rows {
    ..weekly_and_a_check(["G-NSAA", "G-NSAB"]),
    flights: [
      "NS201,G-NSAA,LGW,INV,2027-01-15 09:00,2027-01-15 10:40",
      "NS203,G-NSAB,LGW,INV,2027-01-12 09:00,2027-01-12 10:40",
    ],
    visits: [
      "G-NSAA,LGW,Weekly,2027-01-13 10:00,2027-01-13 12:00",
      "G-NSAB,LGW,Weekly,2027-01-12 08:00,2027-01-12 10:00",
      "G-NSAB,LGW,Weekly,2027-01-13 10:00,2027-01-13 12:00",
      "G-NSAB,INV,Weekly,2027-01-14 10:00,2027-01-14 12:00",
    ],
  }

  rows.counters[0] = "G-NSAA,Weekly,0:00,0,2027-01-07 09:00"
  stdout = """
    G-NSAA BREAKS A LIMIT on NS201 LGW-INV, Fri 2027-01-15 09:00 to Fri 2027-01-15 10:40
      Weekly: its limit of 8 days runs out on Fri 2027-01-15 09:00
        Last chance: Weekly at LGW before NS201, Fri 2027-01-15 06:00 to Fri 2027-01-15 09:00
      The Weekly visit on Wed 2027-01-13 10:00 resets nothing: it's booked for only 2:00, and takes 3:00

    G-NSAB is clear
      The Weekly visit on Tue 2027-01-12 08:00 resets nothing: it's booked for only 2:00, and takes 3:00
      The Weekly visit on Wed 2027-01-13 10:00 resets nothing: the aircraft isn't at LGW then
      The Weekly visit on Thu 2027-01-14 10:00 resets nothing: INV isn't qualified for it

    Trouble for 1 of 2 aircraft, up to Fri 2027-01-15 10:40

    """
  expect_report(rows, "", stdout, exit_code: 1)
}

test "a swap that sends a spare flying in the middle of its booking is mentioned" with scenarios {
  rows = Rows {
    ..weekly_and_a_check(["G-NSAA", "G-NSAB"]),
    flights: [
      "NS201,G-NSAA,LGW,INV,2027-01-15 09:00,2027-01-15 10:40",
      "NS202,G-NSAA,INV,LGW,2027-01-16 07:00,2027-01-16 08:40",
    ],
    visits: ["G-NSAB,LGW,A-check,2027-01-14 19:00,2027-01-17 06:00"],
  }

  stdout = """
    G-NSAA is clear

    G-NSAB is clear
      The A-check visit on Thu 2027-01-14 19:00 counts, but NS201 departs 45:00 before it ends

    Trouble for 0 of 2 aircraft, up to Sat 2027-01-16 08:40

    """
  expect_report(rows, "--swap G-NSAA,G-NSAB,2027-01-15T06:00", stdout, exit_code: 0)
}

test "only a departure after the work and before the end is mentioned, in the visits' order"
    with scenarios {
  rows = Rows {
    ..weekly_and_a_check(["G-NSAA"]),
    flights: [
      "NS101,G-NSAA,LGW,JER,2027-01-11 08:00,2027-01-11 09:00",
      "NS102,G-NSAA,JER,LGW,2027-01-11 17:00,2027-01-11 18:00",
      "NS103,G-NSAA,LGW,JER,2027-01-12 08:00,2027-01-12 09:00",
      "NS104,G-NSAA,JER,LGW,2027-01-12 10:00,2027-01-12 11:00",
      "NS105,G-NSAA,LGW,JER,2027-01-12 15:00,2027-01-12 16:00",
      "NS106,G-NSAA,JER,LGW,2027-01-13 10:00,2027-01-13 11:00",
      "NS107,G-NSAA,LGW,JER,2027-01-13 13:00,2027-01-13 14:00",
    ],
    visits: [
      "G-NSAA,LGW,Weekly,2027-01-13 10:00,2027-01-13 13:00",
      "G-NSAA,LGW,Weekly,2027-01-12 07:00,2027-01-12 15:01",
      "G-NSAA,LGW,Weekly,2027-01-11 04:00,2027-01-11 08:00",
      "G-NSAA,LGW,Weekly,2027-01-11 20:00,2027-01-11 22:59",
    ],
  }

  stdout = """
    G-NSAA is clear
      The Weekly visit on Mon 2027-01-11 20:00 resets nothing: it's booked for only 2:59, and takes 3:00
      The Weekly visit on Tue 2027-01-12 07:00 counts, but NS105 departs 0:01 before it ends
      The Weekly visit on Wed 2027-01-13 10:00 resets nothing: 2:00 on the ground at LGW is too short

    Trouble for 0 of 1 aircraft, up to Wed 2027-01-13 14:00

    """
  expect_report(rows, "", stdout, exit_code: 0)
}

test "a visit that began before the plan counts if it has its ground time after that"
    with scenarios {
  rows = Rows {
    inspections: [weekly, a_check],
    stations: [weekly_at_lgw, a_check_at_lgw_by_night],
    aircraft: ["G-NSAA,E190,LGW,2027-01-11 00:00", "G-NSAB,E190,LGW,2027-01-11 00:00"],
    counters: [
      "G-NSAA,Weekly,0:00,0,2027-01-09 00:00",
      "G-NSAA,A-check,0:00,0,2027-01-01 00:00",
      "G-NSAB,Weekly,0:00,0,2027-01-03 01:00",
      "G-NSAB,A-check,0:00,0,2027-01-01 00:00",
    ],
    flights: ["NS101,G-NSAB,LGW,JER,2027-01-11 03:00,2027-01-11 04:00"],
    visits: [
      "G-NSAA,LGW,A-check,2027-01-12 08:00,2027-01-12 18:00",
      "G-NSAA,LGW,Weekly,2027-01-10 21:00,2027-01-11 00:00",
      "G-NSAA,LGW,Weekly,2027-01-10 23:00,2027-01-11 02:59",
      "G-NSAB,LGW,Weekly,2027-01-10 22:00,2027-01-11 04:00",
    ],
  }

  stdout = """
    G-NSAA is clear
      The Weekly visit on Sun 2027-01-10 21:00 resets nothing: it's over by the time the plan starts
        Time before Mon 2027-01-11 00:00, when the aircraft's plan starts, doesn't count
      The Weekly visit on Sun 2027-01-10 23:00 resets nothing: 2:59 on the ground at LGW is too short
        Time before Mon 2027-01-11 00:00, when the aircraft's plan starts, doesn't count
      The A-check visit on Tue 2027-01-12 08:00 resets nothing: LGW is closed for that work throughout

    G-NSAB is clear
      The Weekly visit on Sun 2027-01-10 22:00 counts, but NS101 departs 1:00 before it ends

    Trouble for 0 of 2 aircraft, up to Mon 2027-01-11 04:00

    """
  expect_report(rows, "", stdout, exit_code: 0)
}
