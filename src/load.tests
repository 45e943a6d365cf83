fn load(
  aircraft: Str = "T,M,LHR,2027-01-11 00:00",
  counted: Str = "T,A,10:30,7,2027-01-01 00:00\nT,L,,3,",
  flights: Str = "",
  visits: Str = "",
  limits: Str = "50,50,50",
) -> Plan {
  read_plan(Files {
    inspections: "type,inspection,hours,landings,days,ground_time,includes\nM,A,{limits},1,\nM,L,,9,,1,",
    stations: "station,type,inspection,days,opens,closes",
    aircraft: "tail,type,station,as_of\n{aircraft}",
    counters: "tail,inspection,hours,landings,last_done\n{counted}",
    flights: "flight,tail,from,to,departs,arrives\n{flights}",
    visits: "tail,station,inspection,starts,ends\n{visits}",
  })
}

fn refusal(loading: fn() -> Plan fails Invalid) -> Text {
  _ = loading() catch e { return e.message }
  "accepted"
}

const outbound = "F1,T,LHR,EDI,2027-01-11 06:00,2027-01-11 07:00"

test "rows may come in any order" {
  aircraft = load(
    counted: "T,L,,3,\nT,A,10:30,7,2027-01-01 00:00",
    flights: "F2,T,EDI,LHR,2027-01-11 07:00,2027-01-11 08:00\n{outbound}",
    visits: "T,LHR,A,2027-01-12 00:00,2027-01-12 01:00\nT,LHR,L,2027-01-11 22:00,2027-01-11 23:00",
  ).fleet[0]
  expect aircraft.counters.map(each => (Int(each.minutes), Int(each.landings)))
    == [(630, 7), (0, 3)]
  expect aircraft.flights.map(flight => flight.name) == ["F1", "F2"]
  expect aircraft.visits.map(visit => Int(visit.inspection)) == [1, 0]
}

test "refuses a fleet that's empty, repeated or of an unknown type" {
  expect refusal(() => load(aircraft: "")) == "aircraft.csv: there are no aircraft"
  expect refusal(() => load(aircraft: "T,M,LHR,2027-01-11 00:00\n".repeat(2)))
    == "aircraft.csv:3: T is listed twice"
  expect refusal(() => load(aircraft: "T,N,LHR,2027-01-11 00:00"))
    == "aircraft.csv:2: inspections.csv has no type N"
}

test "a count that a limit needs is never guessed" {
  expect refusal(() => load(counted: "T,L,,3,")) == "counters.csv: T has no counters for A"
  expect refusal(() => load(counted: "T,L,,3,\nT,L,,4,"))
    == "counters.csv:3: T already has counters for L"
  blank = each("T,A,,7,2027-01-01 00:00", "T,A,1,,2027-01-01 00:00", "T,A,1,7,")
  expect refusal(() => load(counted: blank)).contains(" is blank, but should be ")
  expect refusal(() => load(counted: "T,A,1,7,2027-01-11 00:01"))
    == "counters.csv:2: last_done is after T's as_of time"
}

test "a counter may be blank just when there's no limit of its own kind" {
  limits = [each("", "50"), each("", "50"), each("", "50")]
  cells = [each("", "1"), each("", "7"), each("", "2027-01-01 00:00")]
  if limits.all(limit => limit.is_empty()) { return }

  is_missing = [0, 1, 2].any(at => cells[at].is_empty() and not limits[at].is_empty())
  answer = refusal(() => load(counted: "T,L,,3,\nT,A,{cells.join(",")}", limits: limits.join(",")))
  expect if is_missing {
    answer.contains(" is blank, but should be ")
  } else {
    answer == "accepted"
  }
}

test "refuses a row for an aircraft that isn't listed" {
  expect refusal(() => load(counted: "t,L,,3,")) == "counters.csv:2: aircraft.csv has no aircraft t"
  expect refusal(() => load(flights: outbound.replace(",T,", ",U,")))
    == "flights.csv:2: aircraft.csv has no aircraft U"
  expect refusal(() => load(visits: "U,LHR,A,,")) == "visits.csv:2: aircraft.csv has no aircraft U"
}

test "refuses a flight or a visit that takes no time" {
  expect refusal(() => load(flights: outbound.replace("07:00", "06:00")))
    == "flights.csv:2: a flight has to arrive after it departs"
  expect refusal(() => load(visits: "T,LHR,A,2027-01-12 00:00,2027-01-12 00:00"))
    == "visits.csv:2: a visit has to end after it starts"
}

test "refuses a route that can't be flown" {
  expect refusal(() => load(flights: outbound.replace("LHR", "MAN")))
    == "flights.csv: T can't fly F1 from MAN on Mon 2027-01-11 06:00: its plan starts at LHR on Mon 2027-01-11 00:00"
  expect refusal(() => load(flights: outbound.replace("-11", "-10"))).contains("its plan starts at")
  second = each(
    "F2,T,EDI,LHR,2027-01-11 06:59,2027-01-11 08:00",
    "F2,T,MAN,LHR,2027-01-11 07:30,2027-01-11 08:00",
    outbound,
  )
  expect refusal(() => load(flights: "{outbound}\n{second}"))
    .ends_with("F1 takes it to EDI, arriving Mon 2027-01-11 07:00")
}
