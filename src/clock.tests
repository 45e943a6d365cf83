test "reads a time in each of its forms" {
  expect parse_time(each("1970-01-02 01:05", "1970-01-02T01:05", "1970-01-02T1:05Z")) == 1505
  expect parse_time("2027-01-11 24:00") == parse_time("2027-01-12 00:00")
}

test "refuses a time that doesn't exist, isn't UTC or isn't a whole minute" {
  expect parse_time(
    each(
      "",
      "2027-01-11",
      "2027-01-11 06",
      "2027-02-29 06:00",
      "2027-01-11 24:01",
      "2027-01-11 06:60",
      "2027-01-11 06:00:30",
      "2027-01-11T06:00+01:00",
      "9999-12-31 24:00",
    )
  ) is none
}

test "a time has its weekday" {
  expect format_time(0) == "Thu 1970-01-01 00:00"
  expect format_time(-1) == "Wed 1969-12-31 23:59"
  expect format_time(last_minute) == "Fri 9999-12-31 23:59"
}

test "a time reads back" (at: Minute) { expect parse_time(format_time(at)[4..]) == at }

test "a plain time reads back" (at: Minute) { expect parse_time(format_plain_time(at)) == at }

test "a length reads back" (minutes: Amount) {
  expect parse_length(format_length(minutes)) == minutes
}

test "a length is whole hours, or hours and minutes" {
  expect parse_length("600") == 36_000
  expect parse_length("599:45") == 35_985
  expect parse_length(each("", "1.5", "1:5", "1:60", "-1", "+1", ":30", "4294967295")) is none
}
