import ./counters { Limits }
import ./samples { hour, large, small }

// Returns the last chance to do the small inspection before the last hop.
fn before_last(hops: [(Int, Str)], limits: Limits = Limits { landings: 3 }) -> Chance? {
  inspections = samples.inspections(limits)
  last_chance(inspections, inspections[small], samples.aircraft(hops), :fly(hops.size - 1))
}

fn chance(inspection: Size, stop: Size, starts: Int, finished: Int) -> Chance {
  Chance { inspection, stop, starts: hour(starts), finished: hour(finished) }
}

test "the last chance may be just before the flight" {
  expect before_last([(6, "OUT"), (9, "BASE"), (20, "OUT")]) == chance(small, 2, 18, 20)
}

test "stops that are unqualified, too short or closed are passed over" {
  expect before_last([(6, "OUT"), (20, "OUT")]) == chance(small, 0, 4, 6)
  expect before_last([(6, "BASE"), (8, "OUT")]) == chance(small, 0, 4, 6)
  expect before_last([(18, "LINE"), (32, "OUT")]) == chance(small, 0, 16, 18)
}

test "the work is finished before the station closes" {
  expect before_last([(6, "LINE"), (30, "OUT")]) == chance(small, 1, 16, 18)
}

test "a larger inspection is offered where only that one can be done" {
  expect before_last([(6, "HEAVY"), (20, "OUT")]) == chance(large, 1, 14, 20)
}

test "work that would be used up again is no chance" {
  hops: List<(Int, Str)> = [(6, "OUT"), (9, "OUT"), (29, "OUT")]
  expect before_last(
    hops,
    each(Limits { landings: 3 }, Limits { minutes: 180 }, Limits { days: 1 }),
  ) == chance(small, 0, 4, 6)
  expect before_last(hops, each(Limits { landings: 2 }, Limits { minutes: 179 })) is none
  expect before_last([(6, "OUT"), (30, "OUT")], Limits { days: 1 }) is none
}

test "there's no chance before the plan starts" { expect before_last([(1, "OUT")]) is none }
