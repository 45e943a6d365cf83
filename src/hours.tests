fn at(text: Str) -> Minute { clock.parse_time(text) else panic("that's a time") }

// Open from 22:00 to 06:00, on the nights that begin on Saturday and Sunday.
fn weekend_nights() -> Hours {
  Hours.new(shifts_on(:sun, 22 * 60, 6 * 60) + shifts_on(:sat, 22 * 60, 6 * 60))
}

test "a night shift belongs to the day on which it opens" {
  hours = weekend_nights()
  expect hours.open_minutes(at("2027-01-16 00:00"), at("2027-01-16 22:00")) == 0
  expect hours.open_minutes(at("2027-01-17 12:00"), at("2027-01-18 12:00")) == 8 * 60
}

test "work pauses while the station is closed" {
  hours = weekend_nights()
  from = at("2027-01-15 00:00")
  to = at("2027-01-19 00:00")
  expect hours.earliest_finish(from, to, 8 * 60) == at("2027-01-17 06:00")
  expect hours.earliest_finish(from, to, 9 * 60) == at("2027-01-17 23:00")
  expect hours.latest_start(from, to, 8 * 60) == at("2027-01-17 22:00")
  expect hours.latest_start(from, to, 9 * 60) == at("2027-01-17 05:00")
  expect hours.earliest_finish(from, to, 16 * 60 + 1) is none
  expect hours.latest_start(from, to, 16 * 60 + 1) is none
}

test "a station that never closes is open for every minute of every year" {
  hours = Hours.new(Weekday.all.flat_map(day => shifts_on(day, 0, each(0, 1440))))
  expect hours.open_minutes(clock.first_minute, clock.last_minute)
    == clock.last_minute - clock.first_minute
  expect hours.stays_open(each(clock.first_minute, clock.last_minute), each(1, 0xffff_ffff))
}

type TimeOfDay = Int where 0 <= it < 1440
type NearEpoch = Int where -6000 <= it <= 6000
data Row { day: Weekday, opens: TimeOfDay, closes: TimeOfDay }

fn Row.is_open(self, minute: Int) -> Bool {
  today = (minute.floor_div(1440) + 3).floor_mod(7)
  now = minute.floor_mod(1440)
  if @opens < @closes { return today == Int(@day) and @opens <= now < @closes }
  (today == Int(@day) and now >= @opens) or (today == (Int(@day) + 1) % 7 and now < @closes)
}

test "agrees with a walk through every minute" (
  rows: [Row; 4],
  from: NearEpoch,
  to: NearEpoch,
  extra: TimeOfDay,
) {
  hours = Hours.new(rows.flat_map(row => shifts_on(row.day, row.opens, row.closes)))
  var open = List<Int>()
  for minute in from..to {
    if rows.any(row => row.is_open(minute)) { open.push(minute) }
  }

  expect hours.is_open(from) == rows.any(row => row.is_open(from))

  needed = extra + 1
  expect hours.stays_open(from, needed) == List
    .filled_by(needed, step => from + step)
    .all(minute => rows.any(row => row.is_open(minute)))
  expect hours.open_minutes(from, to) == open.size
  expect hours.earliest_finish(from, to, needed) == open.get(needed - 1).map(last => last + 1)
  expect hours.latest_start(from, to, needed) == open.get(open.size - needed)
}
