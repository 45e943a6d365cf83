// Tries out a swap of two aircraft, without any change to the plan's files.
import ./clock { Minute }
import ./plan { Aircraft, Plan, all_can_be_flown }
import ./sheet { Invalid }

// `first` and `second` are positions in the fleet.
data Swap { first: Size, second: Size, from: Minute }

// Exchanges the flights that depart at or after `from`. Counters and visits stay with the aircraft.
fn exchange_flights(edit first: Aircraft, edit second: Aircraft, from: Minute) {
  claim has_taken_over(first, old first, old second, from)
  claim has_taken_over(second, old second, old first, from)

  // No flight is lost, and none is given to both.
  claim first.flights.size + second.flights.size
    == (old first).flights.size + (old second).flights.size
  claim every flight in (old first).flights {
    if flight.departs < from { first.flights.has(flight) } else { second.flights.has(flight) }
  }

  claim every flight in (old second).flights {
    if flight.departs < from { second.flights.has(flight) } else { first.flights.has(flight) }
  }

  for_second = first.flights.filter(flight => flight.departs >= from)
  for_first = second.flights.filter(flight => flight.departs >= from)
  first.flights = first.flights.filter(flight => flight.departs < from) + for_first
  second.flights = second.flights.filter(flight => flight.departs < from) + for_second
}

fn has_flight_from(aircraft: Aircraft, from: Minute) -> Bool {
  aircraft.flights.any(flight => flight.departs >= from)
}

fn refusal(request: Str, reason: Str) -> Invalid {
  Invalid { message: "--swap {request}: {reason}" }
}

fn find_aircraft(fleet: [Aircraft], tail: Str, request: Str) -> Size {
  claim if succeeds { result < fleet.size and fleet[result].tail == tail }

  fleet.find_where(aircraft => aircraft.tail == tail)
    else fail refusal(request, "there's no aircraft {tail}")
}

// Reads a swap that's written as TAIL,TAIL,TIME.
fn read_request(fleet: [Aircraft], request: Str) -> Swap {
  [first_tail, second_tail, time] = request.split(',').map(part => part.trim())
    else fail refusal(request, "write it as TAIL,TAIL,TIME")
  from = clock.parse_time(time)
    else fail refusal(request, "the time should be in UTC, such as 2027-01-12T06:00")
  first = find_aircraft(fleet, first_tail, request)
  second = find_aircraft(fleet, second_tail, request)
  if first == second { fail refusal(request, "it takes two different aircraft") }

  Swap { first, second, from }
}

// Makes the swap. If it fails, the plan is of no further use.
pub fn apply(edit changed: Plan, request: Str) {
  claim if succeeds and all_can_be_flown((old changed).fleet) { all_can_be_flown(changed.fleet) }
  claim identical(changed, Plan { ..old changed, fleet: changed.fleet })

  // A request that can't be read is never passed over.
  claim if succeeds { read_request(_, request) returned _ }

  // A request that can be read is refused if it has no flights to exchange. Otherwise it's carried
  // out, and refused only if the result can't be flown.
  claim if read_request((old changed).fleet, request) returns asked {
    if has_flights_to_exchange((old changed).fleet, asked) {
      is_swapped((old changed).fleet, changed.fleet, asked)
        and if all_can_be_flown(changed.fleet) { succeeds }
    } else {
      fails
    }
  }

  // The harm to rule out: a swap is accepted, and every flight stays where it was.
  claim if succeeds { has_moved_a_flight((old changed).fleet, changed.fleet) }

  Swap { first, second, from } = read_request(changed.fleet, request)
  if not has_flight_from(changed.fleet[first], from)
      and not has_flight_from(changed.fleet[second], from) {
    fail refusal(request, "it exchanges no flights")
  }

  changed.fleet.edit_two(
    first,
    second,
    (one, other) => exchange_flights(edit one, edit other, from),
  )
  for index in [first, second] {
    if changed.fleet[index].route_problem() is some(problem) { fail refusal(request, problem) }
  }
}

// The aircraft has just its own earlier flights and then the other's later ones, and is otherwise
// as it was.
spec fn has_taken_over(after: Aircraft, before: Aircraft, other: Aircraft, from: Int) -> Bool {
  identical(after, Aircraft { ..before, flights: after.flights })
    and after.flights
      == before.flights.filter(flight => flight.departs < from)
        + other.flights.filter(flight => flight.departs >= from)
}

spec fn is_swapped(before: [Aircraft], after: [Aircraft], asked: Swap) -> Bool {
  after.size == before.size
    and before.get(asked.first) is some(first)
    and before.get(asked.second) is some(second)
    and has_taken_over(after[asked.first], first, second, asked.from)
    and has_taken_over(after[asked.second], second, first, asked.from)
    and every at, aircraft in before {
      at == asked.first or at == asked.second or identical(after[at], aircraft)
    }
}

spec fn has_flights_to_exchange(fleet: [Aircraft], asked: Swap) -> Bool {
  any at, aircraft in fleet {
    (at == asked.first or at == asked.second)
      and any flight in aircraft.flights { flight.departs >= asked.from }
  }
}

// Some aircraft now has a flight that was another's.
spec fn has_moved_a_flight(before: [Aircraft], after: [Aircraft]) -> Bool {
  any from, giver in before {
    any to, taker in after {
      from != to and any flight in giver.flights { taker.flights.has(flight) }
    }
  }
}
