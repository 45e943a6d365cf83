// Which flight is blamed, for which limits, and the last chance that is offered before it.
import server/scenarios { CommandResult, run_command }
import ./helpers { add_row, change, take_last_chance, with_example }
import ./small_plans { Rows, expect_report }

test "the example has a visit that's cut short when the station closes" with scenarios {
  stdout = """
    G-NSAC BREAKS A LIMIT on NS302 EDI-LGW, Thu 2027-01-14 06:30 to Thu 2027-01-14 07:50
      Weekly: its limit of 8 days runs out on Thu 2027-01-14 05:00
        It can't be done just before this flight: EDI is open for only 2:25 of that time
        Last chance: Weekly at LGW before NS301, Wed 2027-01-13 15:45 to Wed 2027-01-13 18:45
      The Weekly visit on Wed 2027-01-13 20:30 resets nothing: EDI is open for only 1:30 of that time

    G-NSAA is clear

    G-NSAB is clear

    Trouble for 1 of 3 aircraft, up to Fri 2027-01-15 18:00

    """
  with_example(() => {
    expect run_command("plan") == CommandResult { exit_code: 1, stdout }
  })
}

test "taking the last chance clears the plan" with scenarios {
  with_example(() => {
    take_last_chance()
    result = run_command("plan")
    expect result.exit_code == 0 and result.stdout.contains("Trouble for 0 of 3 aircraft")
  })
}

test "each limit that a flight breaks is shown, and the soonest trouble is first" with scenarios {
  with_example(() => {
    change("counters.csv", "118:25,96", "749:00,600")
    expect run_command("plan").stdout.starts_with("""
      G-NSAB BREAKS A LIMIT on NS201 LGW-INV, Tue 2027-01-12 09:00 to Tue 2027-01-12 10:40
        A-check: 750:40 flying hours, against a limit of 750:00
        A-check: 601 landings, against a limit of 600
          Last chance: A-check at LGW before NS201, Mon 2027-01-11 22:00 to Tue 2027-01-12 06:00

      G-NSAC BREAKS
      """)
  })
}

test "each aircraft is judged by the inspections of its own type" with scenarios {
  with_example(() => {
    take_last_chance()
    for row in ["Weekly,,,8,3:00,", "Gear,,98,,2:00,", "A-check,750,600,120,8:00,"] {
      add_row("inspections.csv", "ATR,{row}")
    }

    change("aircraft.csv", "G-NSAB,E190", "G-NSAB,ATR")
    stdout = """
      G-NSAB BREAKS A LIMIT on NS212 SYY-INV, Wed 2027-01-13 16:00 to Wed 2027-01-13 16:45
        Gear: 99 landings, against a limit of 98
          It can't be done just before this flight: SYY isn't qualified for it
          Last chance: none in this plan

      G-NSAA is clear

      G-NSAC is clear

      Trouble for 1 of 3 aircraft, up to Fri 2027-01-15 18:00

      """
    expect run_command("plan") == CommandResult { exit_code: 1, stdout }
  })
}

test "a last chance may be an inspection that includes the work through another" with scenarios {
  rows = Rows {
    inspections: [
      "E190,Gear,100:00,50,,2:00,",
      "E190,A-check,,,120,8:00,Gear",
      "E190,C-check,,,600,12:00,A-check",
      "ATR,Gear,,60,,2:00,",
    ],
    stations: ["PIK,E190,C-check,daily,00:00,24:00", "JER,ATR,Gear,daily,00:00,24:00"],
    aircraft: ["G-NSAT,ATR,PIK,2027-01-11 00:00", "G-NSAA,E190,PIK,2027-01-11 00:00"],
    counters: [
      "G-NSAT,Gear,99:00,49,2027-01-11 00:00",
      "G-NSAA,Gear,99:00,49,2027-01-11 00:00",
      "G-NSAA,A-check,0:00,0,2027-01-01 00:00",
      "G-NSAA,C-check,0:00,0,2027-01-01 00:00",
    ],
    flights: [
      "NS501,G-NSAT,PIK,JER,2027-01-12 08:00,2027-01-12 09:00",
      "NS502,G-NSAT,JER,PIK,2027-01-12 17:00,2027-01-12 18:00",
      "NS101,G-NSAA,PIK,JER,2027-01-12 08:00,2027-01-12 09:00",
      "NS102,G-NSAA,JER,PIK,2027-01-12 17:00,2027-01-12 18:00",
    ],
  }

  stdout = """
    G-NSAA BREAKS A LIMIT on NS102 JER-PIK, Tue 2027-01-12 17:00 to Tue 2027-01-12 18:00
      Gear: 101:00 flying hours, against a limit of 100:00
      Gear: 51 landings, against a limit of 50
        It can't be done just before this flight: JER isn't qualified for it
        Last chance: C-check at PIK before NS101, Mon 2027-01-11 20:00 to Tue 2027-01-12 08:00

    G-NSAT is clear

    Trouble for 1 of 2 aircraft, up to Tue 2027-01-12 18:00

    """
  expect_report(rows, "", stdout, exit_code: 1)
}
