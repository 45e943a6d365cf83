// What the controller supplies, once it has been read.
import ./clock { Amount, Minute }
import ./counters { Counters, Limits }
import ./hours { Hours }

pub type GroundMinutes = Amount where it > 0

pub data Inspection {
  name: Text,
  limits: Limits,
  ground_minutes: GroundMinutes,
  includes: List<Text>,        // The smaller inspections in it, including those inside them.
  stations: Map<Text, Hours>,  // The stations that are qualified for it.
}

// The inspections of each aircraft type.
pub type Programs = Map<Text, List<Inspection>>

pub data Flight { name: Text, from: Text, to: Text, departs: Minute, arrives: Minute }
  where departs < arrives

// `inspection` is a position in the aircraft type's list of inspections.
pub data Visit { station: Text, inspection: Size, starts: Minute, ends: Minute }

pub data Aircraft {
  tail: Text,
  model: Text,
  station: Text,  // Where it stands at the time `as_of`.
  as_of: Minute,
  counters: List<Counters>,  // At the time `as_of`, one for each inspection of its type.
  flights: List<Flight>,     // In order of departure.
  visits: List<Visit>,
}

pub type BayCount = Amount where it > 0

// A visit at the station needs a bay if its inspection is one of these, or includes one of them.
pub data Hangar { station: Text, bays: BayCount, inspections: List<Text> }

// A station with no hangar listed has no limit.
pub data Plan { programs: Programs, fleet: List<Aircraft>, hangars: List<Hangar> = [] }

pub data Stop { station: Text, from: Minute, to: Minute }

// Returns the time of the fleet's last landing, or the latest `as_of` if that's later.
pub fn Plan.end(self) -> Minute {
  claim every aircraft in @fleet { parked_at(aircraft) <= result }
  claim any aircraft in @fleet { parked_at(aircraft) == result }

  @fleet.map(aircraft => aircraft.stop(aircraft.flights.size).from).max()
    else panic("a plan has an aircraft")
}

pub fn Inspection.covers(self, name: Str) -> Bool { @name == name or @includes.has(name) }

// Returns the time on the ground before the flight at position `at`. The stop after the last flight
// has no end.
pub fn Aircraft.stop(self, at: Int) -> Stop {
  require 0 <= at <= @flights.size

  claim if at == 0 { result.station == @station and result.from == @as_of }
  claim if @flights.get(at - 1) is some(last) {
    result.station == last.to and result.from == last.arrives
  }

  claim result.to == (@flights.get(at)?.departs else clock.last_minute)

  to = if at < @flights.size { @flights[at].departs } else { clock.last_minute }
  if at == 0 { return Stop { station: @station, from: @as_of, to } }
  Stop { station: @flights[at - 1].to, from: @flights[at - 1].arrives, to }
}

pub fn inspections_of(programs: Programs, model: Str) -> [Inspection] {
  programs.get(model) else panic("an aircraft's type was checked when it was read")
}

// Returns the position of the first flight that leaves from a place or at a time where the aircraft
// isn't on the ground.
pub fn Aircraft.first_gap(self) -> Size? {
  claim (result is none) == can_be_flown(self)

  for at, flight in @flights {
    stop = @stop(at)
    if flight.from != stop.station or flight.departs < stop.from { return at }
  }

  none
}

// Says why the aircraft can't fly its flights one after another, or returns none if it can.
pub fn Aircraft.route_problem(self) -> Text? {
  claim (result is none) == can_be_flown(self)

  at = try @first_gap()
  flight = @flights[at]
  stop = @stop(at)
  since = clock.format_time(stop.from)
  reason = if at == 0 {
    "its plan starts at {stop.station} on {since}"
  } else {
    "{@flights[at - 1].name} takes it to {stop.station}, arriving {since}"
  }

  "{@tail} can't fly {flight.name} from {flight.from} on {clock.format_time(flight.departs)}: {reason}"
}

// Each flight leaves from where the aircraft is, and not before it's there.
pub spec fn can_be_flown(aircraft: Aircraft) -> Bool {
  flights = aircraft.flights
  every at, flight in flights {
    if at == 0 {
      flight.from == aircraft.station and flight.departs >= aircraft.as_of
    } else {
      flight.from == flights[at - 1].to and flight.departs >= flights[at - 1].arrives
    }
  }
}

pub spec fn all_can_be_flown(fleet: [Aircraft]) -> Bool {
  every aircraft in fleet { can_be_flown(aircraft) }
}

// When the aircraft's last flight lands.
pub spec fn parked_at(aircraft: Aircraft) -> Int {
  aircraft.flights.last()?.arrives else aircraft.as_of
}

// The harm to rule out: an aircraft is never on two flights at once, or on one before `as_of`.
pub proof fn flights_never_overlap(aircraft: Aircraft, later: Int) {
  require can_be_flown(aircraft), 0 <= later < aircraft.flights.size

  claim aircraft.as_of <= aircraft.flights[later].departs
  claim every earlier in 0..later {
    aircraft.flights[earlier].arrives <= aircraft.flights[later].departs
  }

  if later > 0 { flights_never_overlap(aircraft, later - 1) }
}

// After any time in a stop, no flight departs sooner than the one that ends the stop.
pub proof fn a_stop_ends_with_the_next_departure(aircraft: Aircraft, stop: Int, at: Int) {
  require 0 <= stop <= aircraft.flights.size, aircraft.stop(stop).from <= at

  claim if can_be_flown(aircraft) {
    every flight in aircraft.flights {
      if at <= flight.departs {
        stop < aircraft.flights.size and aircraft.flights[stop].departs <= flight.departs
      }
    }
  }

  if can_be_flown(aircraft) {
    prove every later in 0..aircraft.flights.size {
      every earlier in 0..later {
        aircraft.flights[earlier].arrives <= aircraft.flights[later].departs
      }
    }
  }
}
