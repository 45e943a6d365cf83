import ./chances { Chance }
import ./counters { Limits }
import ./samples { hour, large, small }

// Four flights, with a night at BASE after the second.
fn fly_two_days(limits: Limits, large_limits: Limits, booked: [Visit]) -> Findings {
  hops: List<(Int, Str)> = [(6, "OUT"), (9, "BASE"), (30, "OUT"), (33, "BASE")]
  fly(samples.inspections(limits, large_limits), samples.aircraft(hops, booked), hour(34))
}

fn broken(findings: Findings) -> (Int, List<Int>)? {
  :breaks(flight, found) = findings.verdict else return none
  (flight, found.map(overrun => Int(overrun.inspection)))
}

test "the earliest flight is blamed, whichever inspection it breaks" {
  expect broken(fly_two_days(Limits { landings: 3 }, Limits { minutes: 150 }, [])) == (2, [large])
  expect broken(fly_two_days(Limits { landings: 1 }, Limits { minutes: 150 }, [])) == (1, [small])
}

test "every inspection that the flight breaks is named" {
  expect broken(fly_two_days(Limits { days: 1 }, Limits { minutes: 150 }, []))
    == (2, [small, large])
}

fn needs_of(inspections: [Inspection], hops: [(Int, Str)], until: Int) -> List<Need> {
  aircraft = samples.aircraft(hops)
  goals = [small, large].map(index => goal_for(inspections, index, aircraft, [], hour(until)))
  first_needs(aircraft, goals)
}

test "work is needed for each broken limit, and not for what the station can do then" {
  hops: List<(Int, Str)> = [(6, "OUT"), (9, "BASE"), (30, "OUT"), (33, "BASE")]
  expect needs_of(samples.inspections(Limits { days: 1 }, Limits { minutes: 150 }), hops, 34)
    == [Need { inspection: small, goal: :fly(2) }, Need { inspection: large, goal: :fly(2) }]
  expect needs_of(samples.inspections(Limits { days: 1 }), [(6, "HEAVY")], 24) == []
}

test "work is needed only for the first bad flight, or else for all that grounds the aircraft" {
  inspections = samples.inspections(Limits { days: 2 }, Limits { days: 1 })
  expect needs_of(inspections, [(30, "OUT"), (50, "OUT")], 51)
    == [Need { inspection: large, goal: :fly(0) }]
  expect needs_of(inspections, [(6, "OUT")], 48) == [
    Need { inspection: large, goal: :stand(hour(24)) },
    Need { inspection: small, goal: :stand(hour(48)) },
  ]
}

test "a large visit clears both inspections, and a small one only itself" {
  limits = Limits { landings: 3 }
  expect fly_two_days(limits, limits, [samples.visit("BASE", large, 12, 18)]).verdict
    == :completes([])
  expect broken(fly_two_days(limits, limits, [samples.visit("BASE", small, 12, 18)]))
    == (3, [large])
}

test "a large visit that's cut short doesn't count as a small one" {
  visit = samples.visit("BASE", large, 12, 17)
  findings = fly_two_days(Limits { landings: 3 }, Limits {}, [visit])
  expect broken(findings) == (3, [small])
  expect findings.odd == [OddVisit { visit, oddity: :wasted(:booked_short(300, 360)) }]
}

test "a flight that departs as the work is finished leaves early, and the visit still counts" {
  visit = samples.visit("BASE", small, 28, 31)
  expect fly_two_days(Limits { landings: 3 }, Limits {}, [visit])
    == Findings { verdict: :completes([]), odd: [OddVisit { visit, oddity: :left_early(2) }] }
}

test "days count from when the work was finished, and not from the end of the booking" {
  limits = Limits { days: 1 }
  findings = fly(
    samples.inspections(limits),
    samples.aircraft([(26, "OUT")], [samples.visit("BASE", small, 0, 26)]),
    hour(27),
  )
  expect findings.verdict is :breaks(0, [overrun]) and overrun.counters.last_done == hour(2)
}

test "an aircraft with no flights breaks nothing" {
  expect fly(samples.inspections(Limits { landings: 1 }), samples.aircraft([]), hour(0)).verdict
    == :completes([])
}

// The only flight lands at `station` at 07:00.
fn due_after_one_flight(
  station: Str,
  limits: Limits,
  until: Int,
  booked: [Visit] = [],
) -> List<Due> {
  findings = fly(samples.inspections(limits), samples.aircraft([(6, station)], booked), hour(until))
  :completes(dues) = findings.verdict else panic("no flight breaks a limit")
  dues
}

test "a limit that's reached on the last landing falls due there" {
  dues = due_after_one_flight("OUT", each(Limits { landings: 1 }, Limits { minutes: 60 }), 7)
  expect dues is [due] and due.at == hour(7) and due.readiness == :not_qualified
  expect due_after_one_flight("OUT", Limits { landings: 2, minutes: 61 }, 99).is_empty()
}

test "days run out on a parked aircraft, at an hour when the station may be closed" {
  expect due_after_one_flight("LINE", Limits { days: 1 }, 23).is_empty()
  dues = due_after_one_flight("LINE", Limits { days: 1 }, 24)
  expect dues is [due] and due.readiness == :closed

  inspections = samples.inspections(Limits { days: 1 })
  aircraft = samples.aircraft([(6, "LINE")])
  expect needs_of(inspections, [(6, "LINE")], 24) is [need]
    and chances.last_chance(inspections, inspections[need.inspection], aircraft, need.goal)
      == Chance { inspection: small, stop: 1, starts: hour(16), finished: hour(18) }
  expect due_after_one_flight("HEAVY", Limits { days: 1 }, 24) is [other]
    and other.readiness == :open
}

test "a visit after the last flight takes care of what's due, once it's finished" {
  visit = samples.visit("LINE", small, 32, 34)
  limits = Limits { landings: 1, days: 1 }
  expect due_after_one_flight("LINE", limits, 34, [visit]).is_empty()
  expect due_after_one_flight("LINE", limits, each(30, 33), [visit]) is [due] and due.at == hour(7)
}

test "a late visit doesn't hide what falls due after an earlier one" {
  booked = [samples.visit("LINE", small, 8, 10), samples.visit("LINE", small, 56, 58)]
  expect due_after_one_flight("LINE", Limits { days: 1 }, 40, booked) is [due]
    and due.at == hour(34)
}

test "what falls due soonest comes first, wherever it's listed" {
  inspections = samples.inspections(Limits { days: 2 }, Limits { days: 1 })
  expect fly(inspections, samples.aircraft([(6, "OUT")]), hour(48)).verdict is :completes(dues)
    and dues.map(due => (Int(due.inspection), Int(due.at)))
      == [(large, hour(24)), (small, hour(48))]
}
