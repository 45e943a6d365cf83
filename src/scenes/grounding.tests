// What is said of an aircraft that stands after its last flight, up to the end of the watch.
import server/scenarios { CommandResult, run_command }
import ../worlds
import ./helpers { add_row, change, play, run_world, take_last_chance, with_example }
import ./small_plans {
  Rows, a_check, a_check_at_lgw_by_night, expect_report, gear, weekly, weekly_at_edi_on_weekdays,
  weekly_at_lgw, weekly_at_lgw_by_day,
}

test "an aircraft that's left where the work can't be done is grounded" with scenarios {
  with_example(() => {
    take_last_chance()
    change("flights.csv", "NS202,G-NSAB,INV,LGW,2027-01-15 07:00,2027-01-15 08:40\n", "")
    expect run_command("plan --until 2027-01-18T02:59").exit_code == 0

    result = run_command("plan --until 2027-01-18T03:00")
    expect result.exit_code == 1
    expect result.stdout.starts_with("""
      G-NSAB IS GROUNDED at INV, where its plan ends
        Weekly: its limit of 8 days runs out on Mon 2027-01-18 03:00
          It's due on Mon 2027-01-18 03:00, and INV isn't qualified for it
          Last chance: Weekly at LGW before NS201, Tue 2027-01-12 06:00 to Tue 2027-01-12 09:00

      """)
  })
}

test "an aircraft is grounded if its station is closed when the work falls due" with scenarios {
  with_example(() => {
    take_last_chance()
    change("stations.csv", weekly_at_lgw, weekly_at_lgw_by_day)
    change("stations.csv", "daily,19:00,06:00", "Mon-Fri,19:00,06:00")
    result = run_command("plan --until 2027-01-18T03:00")
    expect result.exit_code == 1
    expect result.stdout.starts_with("""
      G-NSAB IS GROUNDED at LGW, where its plan ends
        Weekly: its limit of 8 days runs out on Mon 2027-01-18 03:00
          It's due on Mon 2027-01-18 03:00, and LGW is closed for that work then
          Last chance: Weekly at LGW, Sun 2027-01-17 19:00 to Sun 2027-01-17 22:00

      """)
  })
}

test "a visit that's finished after the watch doesn't hide a grounded aircraft" with scenarios {
  with_example(() => {
    take_last_chance()
    change("stations.csv", weekly_at_lgw, weekly_at_lgw_by_day)
    change("stations.csv", "daily,19:00,06:00", "Mon-Fri,19:00,06:00")
    add_row("visits.csv", "G-NSAB,LGW,Weekly,2030-01-14 08:00,2030-01-14 12:00")
    result = run_command("plan --until 2027-01-18T03:00")
    expect result.exit_code == 1
    expect result.stdout.starts_with("""
      G-NSAB IS GROUNDED at LGW, where its plan ends
        Weekly: its limit of 8 days runs out on Mon 2027-01-18 03:00
          It's due on Mon 2027-01-18 03:00, and LGW is closed for that work then
          Its visit isn't finished until Mon 2030-01-14 11:00
          Last chance: Weekly at LGW, Sun 2027-01-17 19:00 to Sun 2027-01-17 22:00

      """)
  })
}

test "work that's under way when the watch ends isn't said to need a visit" with scenarios {
  with_example(() => {
    take_last_chance()
    add_row("visits.csv", "G-NSAB,LGW,Weekly,2027-01-18 02:00,2027-01-18 06:00")
    expect run_command("plan --until 2027-01-18T04:59").stdout.contains("""
      G-NSAB is clear
        Weekly: its limit of 8 days runs out on Mon 2027-01-18 03:00
          It's due on Mon 2027-01-18 03:00, and LGW can do it then
          Its visit isn't finished until Mon 2027-01-18 05:00

      """)
    expect run_command("plan --until 2027-01-18T05:00").stdout.contains("G-NSAB is clear\n\n")
  })
}

test "work that falls due at an open station is mentioned, but isn't trouble" with scenarios {
  with_example(() => {
    take_last_chance()
    result = run_command("plan --until 2027-01-18T03:00")
    expect result.exit_code == 0
    expect result.stdout.contains("""
      G-NSAB is clear
        Weekly: its limit of 8 days runs out on Mon 2027-01-18 03:00
          It's due on Mon 2027-01-18 03:00, and LGW can do it then, but it needs a visit

      """)
  })
}

test "an aircraft is grounded if its station closes a minute after the work falls due"
    with scenarios {
  rows = Rows {
    inspections: [weekly],
    stations: [weekly_at_lgw, weekly_at_edi_on_weekdays],
    aircraft: ["G-NSAA,E190,LGW,2027-01-11 00:00"],
    counters: ["G-NSAA,Weekly,0:00,0,2027-01-07 21:59"],
    flights: ["NS301,G-NSAA,LGW,EDI,2027-01-15 08:00,2027-01-15 09:20"],
  }

  stdout = """
    G-NSAA IS GROUNDED at EDI, where its plan ends
      Weekly: its limit of 8 days runs out on Fri 2027-01-15 21:59
        It's due on Fri 2027-01-15 21:59, and EDI closes too soon to do it then
        Last chance: Weekly at EDI, Fri 2027-01-15 18:59 to Fri 2027-01-15 21:59

    Trouble for 1 of 1 aircraft, up to Sun 2027-01-17 23:59

    """
  expect_report(rows, "--until 2027-01-17T23:59", stdout, exit_code: 1)
}

test "a station that closes just as the work ends can do it, but not if it's a minute short"
    with scenarios {
  rows = Rows {
    inspections: [weekly],
    stations: [weekly_at_edi_on_weekdays],
    aircraft: [
      "G-NSAA,E190,EDI,2027-01-11 00:00",
      "G-NSAB,E190,EDI,2027-01-11 00:00",
      "G-NSAC,E190,EDI,2027-01-11 00:00",
    ],
    counters: [
      "G-NSAA,Weekly,0:00,0,2027-01-07 19:00",
      "G-NSAB,Weekly,0:00,0,2027-01-07 22:00",
      "G-NSAC,Weekly,0:00,0,2027-01-07 19:01",
    ],
  }

  stdout = """
    G-NSAC IS GROUNDED at EDI, where its plan ends
      Weekly: its limit of 8 days runs out on Fri 2027-01-15 19:01
        It's due on Fri 2027-01-15 19:01, and EDI closes too soon to do it then
        Last chance: Weekly at EDI, Fri 2027-01-15 16:01 to Fri 2027-01-15 19:01

    G-NSAB IS GROUNDED at EDI, where its plan ends
      Weekly: its limit of 8 days runs out on Fri 2027-01-15 22:00
        It's due on Fri 2027-01-15 22:00, and EDI is closed for that work then
        Last chance: Weekly at EDI, Fri 2027-01-15 19:00 to Fri 2027-01-15 22:00

    G-NSAA is clear
      Weekly: its limit of 8 days runs out on Fri 2027-01-15 19:00
        It's due on Fri 2027-01-15 19:00, and EDI can do it then, but it needs a visit

    Trouble for 2 of 3 aircraft, up to Sun 2027-01-17 23:59

    """
  expect_report(rows, "--until 2027-01-17T23:59", stdout, exit_code: 1)
}

test "shifts that touch count as one, even from Sunday into Monday and after the watch"
    with scenarios {
  rows = Rows {
    inspections: [weekly],
    stations: [
      "GLA,E190,Weekly,Sun,18:00,24:00", "GLA,E190,Weekly,Mon,00:00,02:00",
      "INV,E190,Weekly,Sun,18:00,24:00", "INV,E190,Weekly,Mon,00:01,06:00",
    ],
    aircraft: ["G-NSAA,E190,GLA,2027-01-11 00:00", "G-NSAB,E190,INV,2027-01-11 00:00"],
    counters: ["G-NSAA,Weekly,0:00,0,2027-01-09 23:00", "G-NSAB,Weekly,0:00,0,2027-01-09 23:00"],
  }

  stdout = """
    G-NSAB IS GROUNDED at INV, where its plan ends
      Weekly: its limit of 8 days runs out on Sun 2027-01-17 23:00
        It's due on Sun 2027-01-17 23:00, and INV closes too soon to do it then
        Last chance: Weekly at INV, Sun 2027-01-17 20:00 to Sun 2027-01-17 23:00

    G-NSAA is clear
      Weekly: its limit of 8 days runs out on Sun 2027-01-17 23:00
        It's due on Sun 2027-01-17 23:00, and GLA can do it then, but it needs a visit

    Trouble for 1 of 2 aircraft, up to Sun 2027-01-17 23:59

    """
  expect_report(rows, "--until 2027-01-17T23:59", stdout, exit_code: 1)
}

test "a larger inspection serves by its own hours and its own ground time" with scenarios {
  rows = Rows {
    inspections: [weekly, a_check],
    stations: [weekly_at_lgw_by_day, a_check_at_lgw_by_night],
    aircraft: ["G-NSAA,E190,LGW,2027-01-11 00:00", "G-NSAB,E190,LGW,2027-01-11 00:00"],
    counters: [
      "G-NSAA,Weekly,0:00,0,2027-01-07 21:00",
      "G-NSAA,A-check,0:00,0,2027-01-01 00:00",
      "G-NSAB,Weekly,0:00,0,2027-01-07 22:30",
      "G-NSAB,A-check,0:00,0,2027-01-01 00:00",
    ],
  }

  stdout = """
    G-NSAB IS GROUNDED at LGW, where its plan ends
      Weekly: its limit of 8 days runs out on Fri 2027-01-15 22:30
        It's due on Fri 2027-01-15 22:30, and LGW closes too soon to do it then
        Last chance: Weekly at LGW, Fri 2027-01-15 19:00 to Fri 2027-01-15 22:00

    G-NSAA is clear
      Weekly: its limit of 8 days runs out on Fri 2027-01-15 21:00
        It's due on Fri 2027-01-15 21:00, and LGW can do it then, but it needs a visit

    Trouble for 1 of 2 aircraft, up to Sun 2027-01-17 23:59

    """
  expect_report(rows, "--until 2027-01-17T23:59", stdout, exit_code: 1)
}

test "at a station that closes too soon, a visit helps only if it's finished in the watch"
    with scenarios {
  rows = Rows {
    inspections: [gear],
    stations: ["LGW,E190,Gear,daily,00:00,24:00", "EDI,E190,Gear,Mon;Tue;Wed;Thu;Fri,06:00,22:00"],
    aircraft: ["G-NSAA,E190,LGW,2027-01-11 00:00", "G-NSAB,E190,LGW,2027-01-11 00:00"],
    counters: ["G-NSAA,Gear,0:00,249,2027-01-11 00:00", "G-NSAB,Gear,0:00,249,2027-01-11 00:00"],
    flights: [
      "NS301,G-NSAA,LGW,EDI,2027-01-11 19:40,2027-01-11 21:00",
      "NS303,G-NSAB,LGW,EDI,2027-01-11 19:40,2027-01-11 21:00",
    ],
    visits: [
      "G-NSAA,EDI,Gear,2027-01-11 21:00,2027-01-12 07:00",
      "G-NSAB,EDI,Gear,2027-01-12 06:00,2027-01-12 08:00",
    ],
  }

  stdout = """
    G-NSAB IS GROUNDED at EDI, where its plan ends
      Gear: 250 landings, against a limit of 250
        It's due on Mon 2027-01-11 21:00, and EDI closes too soon to do it then
        Its visit isn't finished until Tue 2027-01-12 08:00
        Last chance: Gear at LGW before NS303, Mon 2027-01-11 17:40 to Mon 2027-01-11 19:40

    G-NSAA is clear

    Trouble for 1 of 2 aircraft, up to Tue 2027-01-12 07:00

    """
  expect_report(rows, "--until 2027-01-12T07:00", stdout, exit_code: 1)
}

test "work that would run on past the last time that can be written is judged too" with scenarios {
  rows = Rows {
    inspections: [weekly],
    stations: [weekly_at_lgw, "EDI,E190,Weekly,Mon-Fri,00:00,24:00"],
    aircraft: ["G-NSAA,E190,LGW,9999-12-31 23:59", "G-NSAB,E190,EDI,9999-12-31 23:59"],
    counters: ["G-NSAA,Weekly,,,9999-12-23 23:59", "G-NSAB,Weekly,,,9999-12-23 23:59"],
  }

  stdout = """
    G-NSAB IS GROUNDED at EDI, where its plan ends
      Weekly: its limit of 8 days runs out on Fri 9999-12-31 23:59
        It's due on Fri 9999-12-31 23:59, and EDI closes too soon to do it then
        Last chance: none in this plan

    G-NSAA is clear
      Weekly: its limit of 8 days runs out on Fri 9999-12-31 23:59
        It's due on Fri 9999-12-31 23:59, and LGW can do it then, but it needs a visit

    Trouble for 1 of 2 aircraft, up to Fri 9999-12-31 23:59

    """
  expect_report(rows, "", stdout, exit_code: 1)
}

// Returns the exit code, and the lines of the report that aren't details.
fn verdicts(result: CommandResult) -> (Int, Text) {
  (result.exit_code, result.stdout.lines().filter(line => not line.starts_with(" ")).join("\n"))
}

test "no visit that starts once the watch has ended changes a verdict" (seed: u64) with scenarios {
  world = worlds.random_world(seed)
  starts = world.watch_ends()
  var with_late_visits = copy world
  for edit plane in with_late_visits.fleet {
    station = plane.last_station()
    for kind in 0..plane.counts.size {
      plane.bookings.push(worlds.Booking { station, kind, starts, ends: starts + 14 * worlds.day })
    }
  }

  play(() => {
    expect verdicts(run_world(with_late_visits)) == verdicts(run_world(world))
  })
}
