// The hours of the week in which a station can work on an inspection.
import ./clock { Amount, Minute, Weekday, minutes_per_day, minutes_per_week }

// A week starts on Monday at 00:00, and 1970 began on a Thursday.
const epoch_in_week = 3 * minutes_per_day

type WeekMinute = Int where 0 <= it <= minutes_per_week

// The minutes from `opens` up to `closes`, in every week.
pub data Shift { opens: WeekMinute, closes: WeekMinute } where opens < closes

// The shifts are in order and don't overlap, so no minute is counted twice.
pub type Hours { shifts: List<Shift> }

// Returns the shift that opens on `day`. If it doesn't close later that day, it closes on the next.
// One that runs past Sunday's end comes in two parts.
pub fn shifts_on(day: Weekday, opens: Amount, closes: Amount) -> List<Shift> {
  require opens < minutes_per_day, closes <= minutes_per_day

  midnight = Int(day) * minutes_per_day
  start = midnight + opens
  end = midnight + closes + if closes <= opens { minutes_per_day } else { 0 }
  if end <= minutes_per_week { return [Shift { opens: start, closes: end }] }

  [
    Shift { opens: start, closes: minutes_per_week },
    Shift { opens: 0, closes: end - minutes_per_week },
  ]
}

// The shifts may overlap, and come in any order.
pub fn Hours.new(shifts: [Shift]) -> Hours {
  var apart = List<Shift>(), covered = 0
  for shift in shifts.sorted_by(shift => shift.opens) {
    if shift.closes <= covered { continue }
    apart.push(Shift { opens: max(shift.opens, covered), closes: shift.closes })
    covered = shift.closes
  }

  Hours { shifts: apart }
}

// Counts the shift's minutes from the Monday before 1970 up to `at`. It's negative before then.
fn Shift.minutes_before(self, at: Minute) -> Int {
  weeks = (at + epoch_in_week).floor_div(minutes_per_week)
  in_week = (at + epoch_in_week).floor_mod(minutes_per_week)
  weeks * (@closes - @opens) + in_week.clamp(@opens, @closes) - @opens
}

// Counts the open minutes from `from` up to `to`.
pub fn Hours.open_minutes(self, from: Minute, to: Minute) -> Int {
  if to <= from { return 0 }
  @shifts.sum(shift => shift.minutes_before(to) - shift.minutes_before(from))
}

pub fn Hours.is_open(self, at: Minute) -> Bool {
  in_week = (at + epoch_in_week).floor_mod(minutes_per_week)
  @shifts.any(shift => shift.opens <= in_week < shift.closes)
}

// Returns when work that starts at `from` is finished, or none if that's after `to`.
pub fn Hours.earliest_finish(self, from: Minute, to: Minute, needed: Amount) -> Minute? {
  require needed > 0

  if @open_minutes(from, to) < needed { return none }
  from + (to - from).partition_point(length => @open_minutes(from, from + length) < needed)
}

// Returns the last time at which work can start and be finished by `to`, or none if that's before
// `from`.
pub fn Hours.latest_start(self, from: Minute, to: Minute, needed: Amount) -> Minute? {
  require needed > 0

  if @open_minutes(from, to) < needed { return none }
  to - (to - from).partition_point(length => @open_minutes(to - length, to) < needed)
}
