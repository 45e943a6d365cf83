// Advances one inspection's counters through an aircraft's flights, and tests them against its
// limits.
import ./clock { Amount, Minute, minutes_per_day }

// An inspection needn't have a limit of every kind.
pub data Limits { minutes: Amount? = none, landings: Amount? = none, days: Amount? = none }

// What an aircraft has flown since an inspection was last done, and when that was.
pub data Counters { minutes: Size, landings: Size, last_done: Minute }

// A flight, as one inspection sees it. If that inspection was done during the stop before the
// flight, `reset` is when the work was finished.
pub data Leg { reset: Minute?, departs: Minute, arrives: Minute } where departs < arrives

pub type Measure = hours | landings | days

pub fn Counters.after_stop(self, reset: Minute?) -> Counters {
  if reset is some(finished) {
    Counters { minutes: 0, landings: 0, last_done: finished }
  } else {
    self
  }
}

pub fn Counters.after_flight(self, departs: Minute, arrives: Minute) -> Counters {
  require departs < arrives

  Counters { ..self, minutes: @minutes + (arrives - departs), landings: @landings + 1 }
}

pub fn Counters.after_leg(self, leg: Leg) -> Counters {
  @after_stop(leg.reset).after_flight(leg.departs, leg.arrives)
}

pub fn Counters.after_legs(self, legs: [Leg]) -> Counters {
  claim are_exact(result, self, legs)

  var counters = self
  for leg in legs { counters = counters.after_leg(leg) }

  counters
}

// Returns what's left of a limit at the time `at`, in landings or else in minutes. It's 0 once the
// limit is reached, negative once it's broken, and none if there's no such limit.
pub fn Limits.left(self, measure: Measure, counters: Counters, at: Minute) -> Int? {
  match measure {
    :hours => (try @minutes) - counters.minutes
    :landings => (try @landings) - counters.landings
    :days => (try @days) * minutes_per_day - (at - counters.last_done)
  }
}

pub fn Limits.is_broken(self, measure: Measure, counters: Counters, at: Minute) -> Bool {
  @left(measure, counters, at) is some(left) and left < 0
}

pub fn Limits.is_reached(self, measure: Measure, counters: Counters, at: Minute) -> Bool {
  @left(measure, counters, at) is some(left) and left <= 0
}

pub fn Limits.is_due(self, counters: Counters, at: Minute) -> Bool {
  claim result == is_used_up(self, counters, at)

  Measure.all.any(measure => @is_reached(measure, counters, at))
}

// Returns when the inspection falls due on an aircraft that stands still from `from` to `to`.
pub fn Limits.due_while_standing(self, counters: Counters, from: Minute, to: Minute) -> Minute? {
  require from <= to
  claim (result is not none) == @is_due(counters, to)
  claim if result is some(due) {
    from <= due <= to and @is_due(counters, due) and (due == from or not @is_due(counters, due - 1))
  }

  if @is_due(counters, from) { return from }
  due = from + try @left(:days, counters, from)
  if due <= to { due } else { none }
}

pub fn Limits.allow(self, counters: Counters, at: Minute) -> Bool {
  claim result == is_within(self, counters.minutes, counters.landings, at - counters.last_done)

  not Measure.all.any(measure => @is_broken(measure, counters, at))
}

// Returns the position of the first leg that lands past a limit.
pub fn first_break(limits: Limits, start: Counters, legs: [Leg]) -> Size? {
  claim if result is some(at) { at < legs.size and not lands_within(limits, start, legs, at) }
  claim every at in 0..(result else legs.size) { lands_within(limits, start, legs, at) }

  var counters = start
  for at, leg in legs {
    invariant are_exact(counters, start, legs[..at])

    counters = counters.after_leg(leg)
    if not limits.allow(counters, leg.arrives) { return at }
  }

  none
}

// What the counters should read, in terms that share no code with the functions above.

pub spec fn minutes_after(start: Counters, legs: [Leg]) -> Int {
  claim result >= 0

  leg = legs.last() else return start.minutes
  earlier = if leg.reset is none { minutes_after(start, legs[..legs.size - 1]) } else { 0 }
  earlier + leg.arrives - leg.departs
}

pub spec fn landings_after(start: Counters, legs: [Leg]) -> Int {
  claim result >= 0

  leg = legs.last() else return start.landings
  if leg.reset is none { landings_after(start, legs[..legs.size - 1]) + 1 } else { 1 }
}

pub spec fn last_done_after(start: Counters, legs: [Leg]) -> Int {
  claim result == start.last_done
    or any leg in legs { leg.reset is some(reset) and reset == result }

  leg = legs.last() else return start.last_done
  leg.reset else last_done_after(start, legs[..legs.size - 1])
}

pub spec fn are_exact(counters: Counters, start: Counters, legs: [Leg]) -> Bool {
  counters.minutes == minutes_after(start, legs)
    and counters.landings == landings_after(start, legs)
    and counters.last_done == last_done_after(start, legs)
}

pub spec fn is_within(limits: Limits, minutes: Int, landings: Int, elapsed: Int) -> Bool {
  (if limits.minutes is some(limit) { minutes <= limit })
    and (if limits.landings is some(limit) { landings <= limit })
    and (if limits.days is some(limit) { elapsed <= limit * 24 * 60 })
}

// One more minute or landing would break a limit.
pub spec fn is_used_up(limits: Limits, counters: Counters, at: Int) -> Bool {
  not is_within(limits, counters.minutes + 1, counters.landings + 1, at + 1 - counters.last_done)
}

pub spec fn lands_within(limits: Limits, start: Counters, legs: [Leg], at: Int) -> Bool {
  if at < 0 or at >= legs.size { return false }
  flown = legs[..at + 1]
  elapsed = legs[at].arrives - last_done_after(start, flown)
  is_within(limits, minutes_after(start, flown), landings_after(start, flown), elapsed)
}

// The harm to rule out: in a plan that passes, no run of flights without an inspection between them
// adds up to more hours or landings than the limit.
pub proof fn no_run_is_too_long(limits: Limits, start: Counters, legs: [Leg], from: Int, to: Int) {
  require 0 <= from < to <= legs.size
  require every at in from + 1..to { legs[at].reset is none }

  claim if first_break(limits, start, legs) returns found {
    if found is none {
      is_within(limits, legs[from..to].sum(leg => leg.arrives - leg.departs), to - from, 0)
    }
  }

  run_is_counted(start, legs, from, to)
}

proof fn run_is_counted(start: Counters, legs: [Leg], from: Int, to: Int) {
  require 0 <= from < to <= legs.size
  require every at in from + 1..to { legs[at].reset is none }

  claim minutes_after(start, legs[..to]) >= legs[from..to].sum(leg => leg.arrives - leg.departs)
  claim landings_after(start, legs[..to]) >= to - from

  if from + 1 < to { run_is_counted(start, legs, from, to - 1) }
}

// After a reset at the time `since` or later, nothing from before it is counted.
pub proof fn a_reset_limits_the_counts(
  start: Counters,
  legs: [Leg],
  from: Int,
  to: Int,
  since: Int,
) {
  require 0 <= from < to <= legs.size
  require legs[from].reset is not none
  require every at in from..to { (legs[at].reset else since) >= since }

  claim minutes_after(start, legs[..to]) <= legs[from..to].sum(leg => leg.arrives - leg.departs)
  claim landings_after(start, legs[..to]) <= to - from
  claim last_done_after(start, legs[..to]) >= since

  if from + 1 < to { a_reset_limits_the_counts(start, legs, from, to - 1, since) }
}
