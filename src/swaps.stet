// Tries out a swap of two aircraft, without any change to the plan's files.
import ./clock { Minute }
import ./plan { Aircraft, Plan, all_can_be_flown }
import ./sheet { Invalid }

// Exchanges the flights that depart at or after `from`. Counters and visits stay with the aircraft.
fn exchange_flights(edit first: Aircraft, edit second: Aircraft, from: Minute) {
  claim identical(first, Aircraft { ..old first, flights: first.flights })
  claim identical(second, Aircraft { ..old second, flights: second.flights })

  // No flight is lost, and none is given to both.
  claim first.flights.size + second.flights.size
    == (old first).flights.size + (old second).flights.size
  claim every flight in (old first).flights {
    if flight.departs < from { first.flights.has(flight) } else { second.flights.has(flight) }
  }

  claim every flight in (old second).flights {
    if flight.departs < from { second.flights.has(flight) } else { first.flights.has(flight) }
  }

  for_second = first.flights.filter(flight => flight.departs >= from)
  for_first = second.flights.filter(flight => flight.departs >= from)
  first.flights = first.flights.filter(flight => flight.departs < from) + for_first
  second.flights = second.flights.filter(flight => flight.departs < from) + for_second
}

fn refusal(request: Str, reason: Str) -> Invalid {
  Invalid { message: "--swap {request}: {reason}" }
}

fn find_aircraft(fleet: [Aircraft], tail: Str, request: Str) -> Size {
  fleet.find_where(aircraft => aircraft.tail == tail)
    else fail refusal(request, "there's no aircraft {tail}")
}

// Makes a swap that's written as TAIL,TAIL,TIME. If it fails, the plan is of no further use.
pub fn apply(edit changed: Plan, request: Str) {
  claim if succeeds and all_can_be_flown((old changed).fleet) { all_can_be_flown(changed.fleet) }

  [first_tail, second_tail, time] = request.split(',').map(part => part.trim())
    else fail refusal(request, "write it as TAIL,TAIL,TIME")
  from = clock.parse_time(time)
    else fail refusal(request, "the time should be in UTC, such as 2027-01-12T06:00")
  first = find_aircraft(changed.fleet, first_tail, request)
  second = find_aircraft(changed.fleet, second_tail, request)
  if first == second { fail refusal(request, "it takes two different aircraft") }

  changed.fleet.edit_two(
    first,
    second,
    (one, other) => exchange_flights(edit one, edit other, from),
  )
  for index in [first, second] {
    if changed.fleet[index].route_problem() is some(problem) { fail refusal(request, problem) }
  }
}
