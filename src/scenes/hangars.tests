// How hangars.csv limits bookings and last chances.
import server/scenarios
import ./small_plans {
  Rows, a_check_at_lgw_by_night, daily, daily_at_lgw, expect_report, fresh_counters, weekly,
  weekly_at_lgw,
}

test "each stretch with more aircraft than bays is shown, even after the watch" with scenarios {
  rows = Rows {
    inspections: [daily, weekly, "E190,A-check,750:00,,,8:00,Weekly"],
    stations: [daily_at_lgw, weekly_at_lgw, a_check_at_lgw_by_night],
    aircraft: [
      "G-NSAA,E190,LGW,2027-01-11 00:00",
      "G-NSAB,E190,LGW,2027-01-11 00:00",
      "G-NSAC,E190,EDI,2027-01-11 00:00",
      "G-NSAD,E190,LGW,2027-01-11 00:00",
    ],
    counters: fresh_counters(["G-NSAA", "G-NSAB", "G-NSAC", "G-NSAD"], ["Daily", "A-check"])
      + ["A", "B", "C", "D"].map(letter => "G-NSA{letter},Weekly,0:00,0,2027-01-10 05:00"),
    visits: [
      "G-NSAA,LGW,A-check,2027-01-11 19:00,2027-01-12 05:00",
      "G-NSAA,LGW,Weekly,2027-01-11 20:00,2027-01-11 23:00",
      "G-NSAB,LGW,Daily,2027-01-11 21:00,2027-01-11 22:00",
      "G-NSAB,LGW,Weekly,2027-01-12 04:00,2027-01-12 07:00",
      "G-NSAC,LGW,Weekly,2027-01-12 09:00,2027-01-12 12:00",
      "G-NSAD,LGW,Weekly,2027-01-12 07:00,2027-01-12 10:00",
    ],
    hangars: ["LGW,1,Weekly"],
  }

  stdout = """
    G-NSAA is clear

    G-NSAB is clear

    G-NSAC is clear
      The Weekly visit on Tue 2027-01-12 09:00 resets nothing: the aircraft isn't at LGW then

    G-NSAD is clear

    Trouble for 0 of 4 aircraft, up to Tue 2027-01-12 08:00
    LGW IS OVERBOOKED, Tue 2027-01-12 04:00 to Tue 2027-01-12 05:00: G-NSAA, G-NSAB
    LGW IS OVERBOOKED, Tue 2027-01-12 09:00 to Tue 2027-01-12 10:00: G-NSAC, G-NSAD

    """
  expect_report(rows, "--until 2027-01-12T08:00", stdout, exit_code: 1)
}

test "a last chance is the latest with a bay free, and there may be none" with scenarios {
  rows = Rows {
    inspections: [weekly],
    stations: [weekly_at_lgw],
    aircraft: [
      "G-NSAA,E190,LGW,2027-01-11 00:00",
      "G-NSAB,E190,LGW,2027-01-11 00:00",
      "G-NSAC,E190,INV,2027-01-11 00:00",
    ],
    counters: [
      "G-NSAA,Weekly,0:00,0,2027-01-10 05:00",
      "G-NSAB,Weekly,0:00,0,2027-01-04 10:00",
      "G-NSAC,Weekly,0:00,0,2027-01-04 08:30",
    ],
    flights: [
      "NS201,G-NSAB,LGW,INV,2027-01-12 09:00,2027-01-12 10:40",
      "NS202,G-NSAC,INV,LGW,2027-01-11 22:21,2027-01-12 00:01",
      "NS101,G-NSAC,LGW,JER,2027-01-12 08:00,2027-01-12 09:00",
    ],
    visits: ["G-NSAA,LGW,Weekly,2027-01-12 03:00,2027-01-12 07:00"],
    hangars: ["LGW,1,Weekly"],
  }

  stdout = """
    G-NSAC BREAKS A LIMIT on NS101 LGW-JER, Tue 2027-01-12 08:00 to Tue 2027-01-12 09:00
      Weekly: its limit of 8 days runs out on Tue 2027-01-12 08:30
        Last chance: none with a bay free

    G-NSAB BREAKS A LIMIT on NS201 LGW-INV, Tue 2027-01-12 09:00 to Tue 2027-01-12 10:40
      Weekly: its limit of 8 days runs out on Tue 2027-01-12 10:00
        Last chance: Weekly at LGW before NS201, Tue 2027-01-12 00:00 to Tue 2027-01-12 03:00

    G-NSAA is clear

    Trouble for 2 of 3 aircraft, up to Tue 2027-01-12 10:40

    """
  expect_report(rows, "", stdout, exit_code: 1)
}

test "two aircraft may be offered the same bay, and a third the one that it has booked"
    with scenarios {
  rows = Rows {
    inspections: [weekly],
    stations: [weekly_at_lgw],
    aircraft: [
      "G-NSAA,E190,LGW,2027-01-11 00:00",
      "G-NSAB,E190,LGW,2027-01-11 00:00",
      "G-NSAC,E190,LGW,2027-01-11 00:00",
    ],
    counters: [
      "G-NSAA,Weekly,0:00,0,2027-01-04 06:00",
      "G-NSAB,Weekly,0:00,0,2027-01-04 06:00",
      "G-NSAC,Weekly,0:00,0,2027-01-04 06:00",
    ],
    flights: [
      "NS101,G-NSAA,LGW,JER,2027-01-12 09:00,2027-01-12 10:00",
      "NS103,G-NSAB,LGW,JER,2027-01-12 09:00,2027-01-12 10:00",
      "NS105,G-NSAC,LGW,JER,2027-01-12 09:00,2027-01-12 10:00",
    ],
    visits: ["G-NSAC,LGW,Weekly,2027-01-12 07:00,2027-01-12 08:00"],
    hangars: ["LGW,1,Weekly"],
  }

  stdout = """
    G-NSAA BREAKS A LIMIT on NS101 LGW-JER, Tue 2027-01-12 09:00 to Tue 2027-01-12 10:00
      Weekly: its limit of 8 days runs out on Tue 2027-01-12 06:00
        Last chance: Weekly at LGW before NS101, Tue 2027-01-12 04:00 to Tue 2027-01-12 07:00

    G-NSAB BREAKS A LIMIT on NS103 LGW-JER, Tue 2027-01-12 09:00 to Tue 2027-01-12 10:00
      Weekly: its limit of 8 days runs out on Tue 2027-01-12 06:00
        Last chance: Weekly at LGW before NS103, Tue 2027-01-12 04:00 to Tue 2027-01-12 07:00

    G-NSAC BREAKS A LIMIT on NS105 LGW-JER, Tue 2027-01-12 09:00 to Tue 2027-01-12 10:00
      Weekly: its limit of 8 days runs out on Tue 2027-01-12 06:00
        Last chance: Weekly at LGW before NS105, Tue 2027-01-12 06:00 to Tue 2027-01-12 09:00
      The Weekly visit on Tue 2027-01-12 07:00 resets nothing: it's booked for only 1:00, and takes 3:00

    Trouble for 3 of 3 aircraft, up to Tue 2027-01-12 10:00

    """
  expect_report(rows, "", stdout, exit_code: 1)
}
