// What --swap does to the report, and when it is refused.
import server/scenarios { CommandResult, run_command }
import ./helpers { change, take_last_chance, with_example }
import ./small_plans {
  Rows, expect_refusal, expect_report, weekly, weekly_at_edi_on_weekdays, weekly_at_lgw,
}

test "a swap on Tuesday leaves an aircraft far from the hangar on Friday" with scenarios {
  with_example(() => {
    take_last_chance()
    result = run_command("plan --swap G-NSAA,G-NSAB,2027-01-12T06:00")
    expect result.exit_code == 1
    expect result.stdout.starts_with("""
      G-NSAA BREAKS A LIMIT on NS202 INV-LGW, Fri 2027-01-15 07:00 to Fri 2027-01-15 08:40
        A-check: 751:20 flying hours, against a limit of 750:00
          It can't be done just before this flight: INV isn't qualified for it
          Last chance: A-check at LGW before NS201, Mon 2027-01-11 22:00 to Tue 2027-01-12 06:00
        The A-check visit on Wed 2027-01-13 20:00 resets nothing: the aircraft isn't at LGW then

      G-NSAB is clear
      """)
  })
}

test "every swap is made, in the order given" with scenarios {
  with_example(() => {
    there = "--swap G-NSAA,G-NSAB,2027-01-12T06:00"
    expect run_command("plan {there} {there}") == run_command("plan")

    // G-NSAC is back at LGW in time for NS201, which is G-NSAA's only after the first swap.
    onward = "--swap G-NSAA,G-NSAC,2027-01-12T08:30"
    expect run_command("plan {there} {onward}").stdout.contains("G-NSAC BREAKS A LIMIT on NS211")
    expect run_command("plan {onward} {there}").exit_code == 2
  })
}

// Only G-NSAA has a flight, and G-NSAB's Weekly would run out during it.
fn one_flight_and_two_spares() -> Rows {
  Rows {
    inspections: [weekly],
    stations: [weekly_at_lgw, weekly_at_edi_on_weekdays],
    aircraft: [
      "G-NSAA,E190,LGW,2027-01-11 00:00",
      "G-NSAB,E190,LGW,2027-01-11 00:00",
      "G-NSAC,E190,LGW,2027-01-11 00:00",
    ],
    counters: [
      "G-NSAA,Weekly,0:00,0,2027-01-10 05:00",
      "G-NSAB,Weekly,0:00,0,2027-01-07 09:00",
      "G-NSAC,Weekly,0:00,0,2027-01-10 06:00",
    ],
    flights: ["NS301,G-NSAA,LGW,EDI,2027-01-15 08:00,2027-01-15 09:20"],
  }
}

test "a swap that exchanges no flights is refused" with scenarios {
  request = "G-NSAA,G-NSAB,{each("2028-01-15T08:00", "2027-01-15T08:01")}"
  expect_refusal(
    one_flight_and_two_spares(),
    "--swap {request}",
    "--swap {request}: it exchanges no flights",
  )
}

test "a swap is refused if an earlier one has left it no flights to exchange" with scenarios {
  options = "--swap G-NSAA,G-NSAC,2027-01-15T06:00 --swap G-NSAA,G-NSAB,2027-01-15T06:00"
  expect_refusal(
    one_flight_and_two_spares(),
    options,
    "--swap G-NSAA,G-NSAB,2027-01-15T06:00: it exchanges no flights",
  )
}

test "a spare with no flights can take over, whichever is named first" with scenarios {
  stdout = """
    G-NSAB BREAKS A LIMIT on NS301 LGW-EDI, Fri 2027-01-15 08:00 to Fri 2027-01-15 09:20
      Weekly: its limit of 8 days runs out on Fri 2027-01-15 09:00
        Last chance: Weekly at LGW before NS301, Fri 2027-01-15 05:00 to Fri 2027-01-15 08:00

    G-NSAA is clear

    G-NSAC is clear

    Trouble for 1 of 3 aircraft, up to Fri 2027-01-15 09:20

    """
  pair = each("G-NSAA,G-NSAB", "G-NSAB,G-NSAA")
  expect_report(one_flight_and_two_spares(), "--swap {pair},2027-01-15T08:00", stdout, exit_code: 1)
}

test "a swap leaves the rest of the example's report as it was" with scenarios {
  stdout = """
    G-NSAC BREAKS A LIMIT on NS302 EDI-LGW, Thu 2027-01-14 06:30 to Thu 2027-01-14 07:50
      Weekly: its limit of 8 days runs out on Thu 2027-01-14 05:00
        It can't be done just before this flight: EDI is open for only 2:25 of that time
        Last chance: Weekly at LGW before NS301, Wed 2027-01-13 15:45 to Wed 2027-01-13 18:45
      The Weekly visit on Wed 2027-01-13 20:30 resets nothing: EDI is open for only 1:30 of that time

    G-NSAA BREAKS A LIMIT on NS202 INV-LGW, Fri 2027-01-15 07:00 to Fri 2027-01-15 08:40
      A-check: 751:20 flying hours, against a limit of 750:00
        It can't be done just before this flight: INV isn't qualified for it
        Last chance: A-check at LGW before NS201, Mon 2027-01-11 22:00 to Tue 2027-01-12 06:00
      The A-check visit on Wed 2027-01-13 20:00 resets nothing: the aircraft isn't at LGW then

    G-NSAB is clear

    Trouble for 2 of 3 aircraft, up to Fri 2027-01-15 18:00

    """
  with_example(() => {
    expect run_command("plan --swap G-NSAA,G-NSAB,2027-01-12T06:00")
      == CommandResult { exit_code: 1, stdout }
  })
}

test "a swap whose time is a year early exchanges all of both aircraft's flights" with scenarios {
  with_example(() => {
    result = run_command("plan --swap G-NSAA,G-NSAB,2026-01-12T06:00")
    expect result.exit_code == 1 and result != run_command("plan")

    change("flights.csv", "G-NSAA", "other")
    change("flights.csv", "G-NSAB", "G-NSAA")
    change("flights.csv", "other", "G-NSAB")
    expect run_command("plan") == result
  })
}
