// Times and lengths of time, in whole minutes. Every time is UTC.
import time

pub const minutes_per_day = 24 * 60
pub const minutes_per_week = 7 * minutes_per_day

// The first and last minutes of the years 0 to 9999, which are those that can be written.
pub const first_minute = -719_528 * minutes_per_day
pub const last_minute = 2_932_897 * minutes_per_day - 1

// A time, as minutes since 1970 began.
pub type Minute = Int where first_minute <= it <= last_minute

// A number of minutes, landings or days in the input. As minutes, the largest is over 8,000 years.
pub type Amount = Int where 0 <= it <= 0xffff_ffff

pub table Weekday | label: Str {
  mon             | "Mon"
  tue             | "Tue"
  wed             | "Wed"
  thu             | "Thu"
  fri             | "Fri"
  sat             | "Sat"
  sun             | "Sun"
}

// Reads 2027-01-11 06:30, which may have a T in place of the space and a Z at the end.
pub fn parse_time(text: Str) -> Minute? {
  (day, rest) = text.cut(if text.has('T') { 'T' } else { ' ' })
  date = try time.Date.parse(day)
  minutes = try parse_time_of_day((try rest).trim_suffix("Z"))
  Minute.of(date.day_number() * minutes_per_day + minutes)
}

// Reads 00:00 to 24:00 as minutes since midnight.
pub fn parse_time_of_day(text: Str) -> Amount? {
  minutes = try parse_length(text)
  if text.has(':') and minutes <= minutes_per_day { minutes } else { none }
}

// Reads 600 or 599:45 as minutes. A decimal is refused, since 1.30 could mean 78 minutes or 90.
pub fn parse_length(text: Str) -> Amount? {
  (whole, rest) = text.cut(':')
  hours = try parse_amount(whole)
  digits = rest else return Amount.of(hours * 60)
  minutes = try parse_amount(digits)
  if digits.size == 2 and minutes < 60 { Amount.of(hours * 60 + minutes) } else { none }
}

pub fn parse_amount(text: Str) -> Amount? { Amount.of(try text.parse_digits(10)) }

fn date_of(at: Minute) -> time.Date { time.Date.from_day_number(at.floor_div(minutes_per_day)) }

// Returns a time as the plan's files have it, such as 2027-01-11 06:30.
pub fn format_plain_time(at: Minute) -> Text {
  minutes = at.floor_mod(minutes_per_day)
  "{date_of(at)} {(minutes / 60).zero_pad(2)}:{(minutes % 60).zero_pad(2)}"
}

// Returns a time such as Mon 2027-01-11 06:30.
pub fn format_time(at: Minute) -> Text {
  "{Weekday.all[date_of(at).weekday() - 1].label} {format_plain_time(at)}"
}

// Returns a length such as 599:45.
pub fn format_length(minutes: Int) -> Text {
  require minutes >= 0

  "{minutes / 60}:{(minutes % 60).zero_pad(2)}"
}
