// The hours of the week in which a station can work on an inspection.
import ./clock { Amount, Minute, Weekday, minutes_per_day, minutes_per_week }

// A week starts on Monday at 00:00, and 1970 began on a Thursday.
const epoch_in_week = 3 * minutes_per_day

type WeekMinute = Int where 0 <= it <= minutes_per_week

// The minutes from `opens` up to `closes`, in every week.
pub data Shift { opens: WeekMinute, closes: WeekMinute } where opens < closes

// The shifts are in order and don't overlap, so no minute is counted twice.
pub type Hours { shifts: List<Shift> }
  claim are_apart(@shifts)

// Returns the shift that opens on `day`. If it doesn't close later that day, it closes on the next.
// One that runs past Sunday's end comes in two parts.
pub fn shifts_on(day: Weekday, opens: Amount, closes: Amount) -> List<Shift> {
  require opens < minutes_per_day, closes <= minutes_per_day

  // It lasts from a minute to a whole day, and wraps around the end of the week.
  claim every minute: Int {
    has_minute(result, minute)
      == (0 <= minute < minutes_per_week
        and (minute - Int(day) * 24 * 60 - opens).floor_mod(minutes_per_week)
          <= (closes - opens - 1).floor_mod(24 * 60))
  }

  midnight = Int(day) * minutes_per_day
  start = midnight + opens
  end = midnight + closes + if closes <= opens { minutes_per_day } else { 0 }
  if end <= minutes_per_week { return [Shift { opens: start, closes: end }] }

  [
    Shift { opens: start, closes: minutes_per_week },
    Shift { opens: 0, closes: end - minutes_per_week },
  ]
}

// The shifts may overlap, and come in any order.
pub fn Hours.new(shifts: [Shift]) -> Hours {
  claim every minute: Int {
    has_minute(result.shifts, minute) == has_minute(shifts, minute)
  }

  in_order = shifts.sorted_by(shift => shift.opens)
  var apart = List<Shift>(), covered = 0
  for at, shift in in_order {
    invariant are_apart(apart), every earlier in apart { earlier.closes <= covered }
    invariant every minute: Int {
      has_minute(apart, minute) == has_minute(in_order[..at], minute)
    }

    invariant covered == 0 or any earlier in in_order[..at] { earlier.closes == covered }

    if shift.closes <= covered { continue }
    apart.push(Shift { opens: max(shift.opens, covered), closes: shift.closes })
    covered = shift.closes
  }

  Hours { shifts: apart }
}

// Counts the shift's minutes from the Monday before 1970 up to `at`. It's negative before then.
fn Shift.minutes_before(self, at: Int) -> Int {
  claim result == shift_total(self, at)

  weeks = (at + epoch_in_week).floor_div(minutes_per_week)
  in_week = (at + epoch_in_week).floor_mod(minutes_per_week)
  weeks * (@closes - @opens) + in_week.clamp(@opens, @closes) - @opens
}

// Counts the open minutes from `from` up to `to`, which may be after the year 9999.
pub fn Hours.open_minutes(self, from: Minute, to: Int) -> Int {
  claim result == open_count(self, from, to)

  if to <= from { return 0 }
  proof totals_count_open_minutes(self, from, to)
  @shifts.sum(shift => shift.minutes_before(to) - shift.minutes_before(from))
}

pub fn Hours.is_open(self, at: Minute) -> Bool {
  claim result == is_open_at(self, at)

  in_week = (at + epoch_in_week).floor_mod(minutes_per_week)
  @shifts.any(shift => shift.opens <= in_week < shift.closes)
}

// Returns whether it's open without a break for the `needed` minutes that start at `from`.
pub fn Hours.stays_open(self, from: Minute, needed: Amount) -> Bool {
  claim result == is_open_throughout(self, from, from + needed)
  claim result == is_done_by_closing(self, from, needed)

  @open_minutes(from, from + needed) == needed
}

// Returns when work that starts at `from` is finished, or none if that's after `to`.
pub fn Hours.earliest_finish(self, from: Minute, to: Minute, needed: Amount) -> Minute? {
  require needed > 0

  claim (result is none) == (open_count(self, from, to) < needed)
  claim if result is some(finish) {
    from < finish <= to
      and open_count(self, from, finish) >= needed
      and open_count(self, from, finish - 1) < needed
  }

  if @open_minutes(from, to) < needed { return none }
  from + (to - from).partition_point(length => @open_minutes(from, from + length) < needed)
}

// Returns the last time at which work can start and be finished by `to`, or none if that's before
// `from`.
pub fn Hours.latest_start(self, from: Minute, to: Minute, needed: Amount) -> Minute? {
  require needed > 0

  claim (result is none) == (open_count(self, from, to) < needed)
  claim if result is some(start) {
    from <= start < to
      and open_count(self, start, to) >= needed
      and open_count(self, start + 1, to) < needed
  }

  if @open_minutes(from, to) < needed { return none }
  to - (to - from).partition_point(length => @open_minutes(to - length, to) < needed)
}

spec fn are_apart(shifts: [Shift]) -> Bool {
  every later in 0..shifts.size {
    every earlier in 0..later { shifts[earlier].closes <= shifts[later].opens }
  }
}

// `minute` counts from the start of the week.
spec fn has_minute(shifts: [Shift], minute: Int) -> Bool {
  any shift in shifts { shift.opens <= minute < shift.closes }
}

spec fn is_in_shift(shift: Shift, at: Int) -> Bool {
  shift.opens <= (at + epoch_in_week).floor_mod(minutes_per_week) < shift.closes
}

pub spec fn is_open_at(hours: Hours, at: Int) -> Bool {
  any shift in hours.shifts { is_in_shift(shift, at) }
}

pub spec fn is_open_throughout(hours: Hours, from: Int, to: Int) -> Bool {
  every at in from..to { is_open_at(hours, at) }
}

// Work that starts at `from` has had the minutes that it needs by any time that the station closes.
pub spec fn is_done_by_closing(hours: Hours, from: Int, needed: Int) -> Bool {
  every closes: Int {
    if closes >= from and not is_open_at(hours, closes) {
      open_count(hours, from, closes) >= needed
    }
  }
}

// Counts the open minutes one at a time.
pub spec fn open_count(hours: Hours, from: Int, to: Int) -> Int {
  claim 0 <= result <= max(to - from, 0)
  decreases to - from

  if to <= from { return 0 }
  open_count(hours, from, to - 1) + if is_open_at(hours, to - 1) { 1 } else { 0 }
}

spec fn shift_total(shift: Shift, at: Int) -> Int {
  weeks = (at + epoch_in_week).floor_div(minutes_per_week)
  in_week = (at + epoch_in_week).floor_mod(minutes_per_week)
  weeks * (shift.closes - shift.opens) + min(max(in_week, shift.opens), shift.closes) - shift.opens
}

spec fn total_between(shifts: [Shift], from: Int, to: Int) -> Int {
  shifts.sum(shift => shift_total(shift, to) - shift_total(shift, from))
}

proof fn shift_total_steps(shift: Shift, at: Int) {
  claim shift_total(shift, at + 1)
    == shift_total(shift, at) + if is_in_shift(shift, at) { 1 } else { 0 }
}

// One more minute adds to at most one shift's total, since the shifts are apart.
proof fn total_steps(shifts: [Shift], from: Int, at: Int) {
  require are_apart(shifts)

  claim total_between(shifts, from, at + 1)
    == total_between(shifts, from, at)
      + if any shift in shifts { is_in_shift(shift, at) } { 1 } else { 0 }

  if shifts.last() is some(last) {
    total_steps(shifts[..shifts.size - 1], from, at)
    shift_total_steps(last, at)
  }
}

proof fn totals_count_open_minutes(hours: Hours, from: Int, to: Int) {
  require from <= to
  claim total_between(hours.shifts, from, to) == open_count(hours, from, to)
  decreases to - from

  if from < to {
    totals_count_open_minutes(hours, from, to - 1)
    total_steps(hours.shifts, from, to - 1)
  }
}

// A stretch of time has at least the open minutes of any stretch inside it.
pub proof fn open_count_grows(hours: Hours, from: Int, to: Int, inner_from: Int, inner_to: Int) {
  claim if from <= inner_from and inner_to <= to {
    open_count(hours, inner_from, inner_to) <= open_count(hours, from, to)
  }

  decreases to - from

  if from < to {
    open_count_grows(hours, from, to - 1, inner_from, min(inner_to, to - 1))
  }
}
