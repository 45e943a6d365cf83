import ./samples { hour, large, small }

// The aircraft is at LINE from 07:00 to 20:00, at OUT until 30:00, and back at LINE from 31:00.
fn outcome_of(visit: Visit) -> Outcome {
  aircraft = samples.aircraft([(6, "LINE"), (20, "OUT"), (30, "LINE")])
  outcome(samples.inspections(), aircraft, visit)
}

test "a visit of exactly the ground time is enough, and a minute less isn't" {
  visit = samples.visit("LINE", small, 9, 11)
  expect outcome_of(visit) == :done(Work { inspection: small, stop: 1, finished: hour(11) })
  expect outcome_of(Visit { ..visit, ends: hour(11) - 1 }) == :wasted(:booked_short(119, 120))
}

test "a station has to be qualified for the inspection that was booked" {
  expect outcome_of(samples.visit("OUT", small, 21, 30)) == :wasted(:blocked(:not_qualified))
  expect outcome_of(samples.visit("LINE", large, 8, 18)) == :wasted(:blocked(:not_qualified))
}

test "only the time while the station is open counts" {
  expect outcome_of(samples.visit("LINE", small, 17, 20)) == :wasted(:blocked(:closed(60)))
  expect outcome_of(samples.visit("LINE", small, 7, 20))
    == :done(Work { inspection: small, stop: 1, finished: hour(10) })
}

test "only the time while the aircraft is there counts" {
  expect outcome_of(samples.visit("BASE", small, 8, 18)) == :wasted(:away)
  expect outcome_of(samples.visit("BASE", small, 5, 18)) == :wasted(:blocked(:too_short(60)))
  expect outcome_of(samples.visit("BASE", small, -5, 1)) == :wasted(:blocked(:too_short(60)))
}

test "a visit that's wrong in several ways is given the first reason" {
  // Each is booked for an hour, which is too short, and LINE is closed from 18:00.
  expect outcome_of(samples.visit("OUT", small, -2, -1)) == :wasted(:before_plan)
  expect outcome_of(samples.visit("OUT", small, 18, 19)) == :wasted(:away)
  expect outcome_of(samples.visit("LINE", large, 18, 19)) == :wasted(:blocked(:not_qualified))
  expect outcome_of(samples.visit("LINE", small, 18, 19)) == :wasted(:booked_short(60, 120))

  // These are booked for long enough, and the aircraft leaves at 20:00.
  expect outcome_of(samples.visit("LINE", small, 19, 21)) == :wasted(:blocked(:too_short(60)))
  expect outcome_of(samples.visit("LINE", small, 18, 20)) == :wasted(:blocked(:closed(0)))
}

test "work can't be split across a flight" {
  expect outcome_of(samples.visit("LINE", small, 17, 33)) == :wasted(:blocked(:closed(60)))
  expect outcome_of(samples.visit("LINE", small, 17, 34))
    == :done(Work { inspection: small, stop: 3, finished: hour(34) })
}

test "a large inspection resets a small one, but not the other way around" {
  works = [
    Work { inspection: large, stop: 0, finished: 9 },
    Work { inspection: small, stop: 0, finished: 5 },
    Work { inspection: small, stop: 2, finished: 20 },
  ]
  expect reset_times(samples.inspections(), "small", works, 3) == [9, none, 20]
  expect reset_times(samples.inspections(), "large", works, 3) == [9, none, none]
}

test "a stop has an obstacle only if no inspection that would do can be done there" {
  inspections = samples.inspections()
  stop = Stop { station: "HEAVY", from: hour(0), to: hour(6) }
  expect obstacle(inspections, inspections[small], stop) is none
  expect obstacle(inspections, inspections[small], Stop { ..stop, to: hour(5) }) == :too_short(300)
  expect obstacle(inspections, inspections[small], Stop { ..stop, station: "LINE" }) == :closed(0)
  expect obstacle(inspections, inspections[large], Stop { ..stop, station: "LINE" })
    == :not_qualified
}

test "an inspection that's longer than any shift can be booked, but never done there and then" {
  long = Inspection { ..samples.inspections()[small], ground_minutes: 10 * 60 + 1 }
  expect readiness([long], long, "LINE", hour(each(8..18))) == :closes_too_soon
  expect attempt(long, Stop { station: "LINE", from: hour(8), to: hour(48) })
    == :finished(hour(32) + 1)
}
