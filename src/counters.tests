const fresh = Counters { minutes: 0, landings: 0, last_done: 0 }

// Three flights of an hour each, which land at 02:00, 04:00 and 06:00.
fn three_legs(reset_before_last: Minute? = none) -> List<Leg> {
  [
    Leg { reset: none, departs: 60, arrives: 120 },
    Leg { reset: none, departs: 180, arrives: 240 },
    Leg { reset: reset_before_last, departs: 300, arrives: 360 },
  ]
}

test "a flight may land on a limit in hours, but not a minute past it" {
  expect first_break(Limits { minutes: 180 }, fresh, three_legs()) is none
  expect first_break(Limits { minutes: 179 }, fresh, three_legs()) == 2
  expect first_break(Limits { minutes: 119 }, fresh, three_legs()) == 1
}

test "the last allowed landing breaks nothing, and the next one does" {
  expect first_break(Limits { landings: 3 }, fresh, three_legs()) is none
  expect first_break(Limits { landings: 3 }, Counters { ..fresh, landings: 1 }, three_legs()) == 2
}

test "a flight has to land before the days run out" {
  limits = Limits { days: 1 }
  expect first_break(limits, Counters { ..fresh, last_done: 360 - 1440 }, three_legs()) is none
  expect first_break(limits, Counters { ..fresh, last_done: 359 - 1440 }, three_legs()) == 2
}

test "any one limit is enough" {
  expect first_break(Limits { minutes: 999, landings: 1, days: 9 }, fresh, three_legs()) == 1
}

test "an aircraft that starts past a limit breaks it on its first flight" {
  expect first_break(Limits { minutes: 10 }, Counters { ..fresh, minutes: 11 }, three_legs()) == 0
}

test "a reset restarts every counter, but doesn't excuse an earlier flight" {
  expect fresh.after_legs(three_legs(290)) == Counters { minutes: 60, landings: 1, last_done: 290 }
  expect first_break(Limits { landings: 2 }, fresh, three_legs(290)) is none
  expect first_break(Limits { landings: 1 }, fresh, three_legs(290)) == 1
}
