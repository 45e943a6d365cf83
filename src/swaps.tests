import ./counters { Counters }
import ./samples { hour }

// Both aircraft are at BASE from 10:00 to 20:00. The time 1970-01-05 00:00 is hour 0.
fn two_aircraft() -> Plan {
  first =
    samples.aircraft([(6, "OUT"), (9, "BASE"), (20, "LINE")], [samples.visit("LINE", 0, 32, 34)])
  second = samples.aircraft([(22, "OUT"), (24, "HEAVY")])
  worn = Counters { minutes: 500, landings: 9, last_done: hour(-9) }
  Plan {
    programs: Map.of_pairs([("M", samples.inspections())]),
    fleet: [
      Aircraft { ..first, tail: "A" },
      Aircraft { ..second, tail: "B", counters: [worn, worn] },
    ],
  }
}

fn swapped(requests: [Str]) -> Plan {
  var changed = two_aircraft()
  for request in requests { apply(edit changed, request) }
  changed
}

fn refused(request: Str) -> Text {
  _ = swapped([request]) catch e { return e.message }
  "accepted"
}

test "the later flights change places, and nothing else does" {
  fleet = swapped([each("A,B,1970-01-05T20:00", "B, A, 1970-01-05 09:01")]).fleet
  expect fleet.map(aircraft => aircraft.flights.map(flight => flight.name).join(" "))
    == ["F6 F9 F22 F24", "F20"]
  for at, before in two_aircraft().fleet {
    expect Aircraft { ..fleet[at], flights: before.flights } == before
  }
}

test "a second swap undoes the first" {
  expect swapped(["A,B,1970-01-05T12:00", "A,B,1970-01-05T12:00"]) == two_aircraft()
}

test "refuses to swap aircraft that aren't in the same place" {
  expect refused("A,B,1970-01-05T09:00")
    == "--swap A,B,1970-01-05T09:00: A can't fly F22 from BASE on Mon 1970-01-05 22:00: F6 takes it to OUT, arriving Mon 1970-01-05 07:00"
}

test "refuses a swap that only one of the two can fly, whichever is named first" {
  // B stands at BASE with no flights, so it can't take over the one that A has from OUT.
  var changed = two_aircraft()
  changed.fleet[1].flights = []
  expect apply(edit changed, "{each("A,B", "B,A")},1970-01-05T08:00") fails Invalid { message }
    and message.contains(": B can't fly F9 from OUT")
}

test "a flight that's already in the air isn't one to exchange" {
  request = "{each("A,B", "B,A")},1970-01-06T00:01"
  expect refused(request) == "--swap {request}: it exchanges no flights"
}

test "refuses a request that makes no sense" {
  expect refused(each("", "A,B", "A,B,C,D")).ends_with("write it as TAIL,TAIL,TIME")
  expect refused("A,B,noon").contains("the time should be")
  expect refused("A,C,1970-01-05T12:00").ends_with("there's no aircraft C")
  expect refused("A,A,{each("1970", "1971")}-01-05T12:00").ends_with("two different aircraft")
}
