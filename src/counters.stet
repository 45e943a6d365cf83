// Advances one inspection's counters through an aircraft's flights, and tests them against its
// limits.
import ./clock { Amount, Minute, minutes_per_day }

// An inspection needn't have a limit of every kind.
pub data Limits { minutes: Amount? = none, landings: Amount? = none, days: Amount? = none }

// What an aircraft has flown since an inspection was last done, and when that was.
pub data Counters { minutes: Size, landings: Size, last_done: Minute }

// A flight, as one inspection sees it. If that inspection was done during the stop before the
// flight, `reset` is when the work was finished.
pub data Leg { reset: Minute?, departs: Minute, arrives: Minute } where departs < arrives

pub type Measure = hours | landings | days

pub fn Counters.after_stop(self, reset: Minute?) -> Counters {
  if reset is some(finished) {
    Counters { minutes: 0, landings: 0, last_done: finished }
  } else {
    self
  }
}

pub fn Counters.after_flight(self, departs: Minute, arrives: Minute) -> Counters {
  require departs < arrives

  Counters { ..self, minutes: @minutes + (arrives - departs), landings: @landings + 1 }
}

pub fn Counters.after_leg(self, leg: Leg) -> Counters {
  @after_stop(leg.reset).after_flight(leg.departs, leg.arrives)
}

pub fn Counters.after_legs(self, legs: [Leg]) -> Counters {
  var counters = self
  for leg in legs { counters = counters.after_leg(leg) }
  counters
}

// Returns what's left of a limit at the time `at`, in landings or else in minutes. It's 0 once the
// limit is reached, negative once it's broken, and none if there's no such limit.
pub fn Limits.left(self, measure: Measure, counters: Counters, at: Minute) -> Int? {
  match measure {
    :hours => (try @minutes) - counters.minutes
    :landings => (try @landings) - counters.landings
    :days => (try @days) * minutes_per_day - (at - counters.last_done)
  }
}

pub fn Limits.is_broken(self, measure: Measure, counters: Counters, at: Minute) -> Bool {
  @left(measure, counters, at) is some(left) and left < 0
}

pub fn Limits.is_reached(self, measure: Measure, counters: Counters, at: Minute) -> Bool {
  @left(measure, counters, at) is some(left) and left <= 0
}

pub fn Limits.is_due(self, counters: Counters, at: Minute) -> Bool {
  Measure.all.any(measure => @is_reached(measure, counters, at))
}

// Returns when the inspection falls due on an aircraft that stands still from `from` to `to`.
pub fn Limits.due_while_standing(self, counters: Counters, from: Minute, to: Minute) -> Minute? {
  if @is_due(counters, from) { return from }
  due = from + try @left(:days, counters, from)
  if due <= to { due } else { none }
}

pub fn Limits.allow(self, counters: Counters, at: Minute) -> Bool {
  not Measure.all.any(measure => @is_broken(measure, counters, at))
}

// Returns the position of the first leg that lands past a limit.
pub fn first_break(limits: Limits, start: Counters, legs: [Leg]) -> Size? {
  var counters = start
  for at, leg in legs {
    counters = counters.after_leg(leg)
    if not limits.allow(counters, leg.arrives) { return at }
  }

  none
}
