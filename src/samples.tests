// A small airline for tests. Times are hours from a Monday's midnight.
import ./clock { Minute, Weekday }
import ./counters { Counters, Limits }
import ./hours { Hours }
import ./plan { Aircraft, Flight, Inspection, Visit }

pub const small = 0
pub const large = 1

pub fn hour(count: Int) -> Minute { (4 * 24 + count) * 60 }

fn daily(opens: Int, closes: Int) -> Hours {
  Hours.new(Weekday.all.flat_map(day => hours.shifts_on(day, opens * 60, closes * 60)))
}

// The small inspection takes 2 hours, at BASE at any time or at LINE from 08:00 to 18:00. The large
// one includes it and takes 6, at BASE or HEAVY. OUT can do neither.
pub fn inspections(
  limits: Limits = Limits {},
  large_limits: Limits = Limits {},
) -> List<Inspection> {
  [
    Inspection {
      name: "small",
      limits,
      ground_minutes: 120,
      includes: [],
      stations: Map.of_pairs([("BASE", daily(0, 24)), ("LINE", daily(8, 18))]),
    },
    Inspection {
      name: "large",
      limits: large_limits,
      ground_minutes: 360,
      includes: ["small"],
      stations: Map.of_pairs([("BASE", daily(0, 24)), ("HEAVY", daily(0, 24))]),
    },
  ]
}

// Starts at BASE at hour 0, freshly inspected. Each hop is a one-hour flight, given as the hour at
// which it departs and the station that it goes to.
pub fn aircraft(hops: [(Int, Str)], take visits: List<Visit> = []) -> Aircraft {
  var flights = List<Flight>(), from: Text = "BASE"
  for (departs, to) in hops {
    flights.push(Flight {
      name: "F{departs}",
      from,
      to,
      departs: hour(departs),
      arrives: hour(departs + 1),
    })

    from = to
  }

  fresh = Counters { minutes: 0, landings: 0, last_done: hour(0) }
  Aircraft {
    tail: "T",
    model: "M",
    station: "BASE",
    as_of: hour(0),
    counters: [fresh, fresh],
    flights,
    visits,
  }
}

pub fn visit(station: Str, inspection: Size, starts: Int, ends: Int) -> Visit {
  Visit { station, inspection, starts: hour(starts), ends: hour(ends) }
}
