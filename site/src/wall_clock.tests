import messages

with Intl = messages.English {}

fn at(text: Str) -> Minute {
  minute_of(time.parse("2027-03-{text}:00Z") else panic("not a time"))
}

test "a time names its day only when that isn't today" {
  now = at("08T00:10")
  expect when(at("08T23:59"), now) == "23:59"
  expect when(at("07T23:50"), now) == "Sun 23:50"
  expect when(at("09T02:04"), now) == "Tue 02:04"
  expect when(at("01T09:00"), now) == "Mar 1 09:00"
}

test "lengths of time leave out what's zero" {
  expect [0, 59, 60, 1446].map(span) == ["0 min", "59 min", "1 h", "24 h 6 min"]
  expect [95, 100, 161].map(it => from_now(it, 100)) == ["5 min ago", "now", "in 1 h 1 min"]
}

test "a time is read with or without its colon" {
  for typed in ["02:14", "2:14", "0214", " 214 "] {
    expect parse_time(typed) == TimeOfDay.of(2, 14, 0)
  }

  for typed in ["", "2", "14", "2:4", ":14", "24:00", "0260", "-2:14", "00214", "2pm", "é1"] {
    expect parse_time(typed) is none
  }
}

test "every minute reads back from how it's shown" (minute: Minute) {
  shown = parse_time(clock(minute)) else panic("it wasn't read")
  expect minutes_at(day(minute), shown) == [minute]
}

test "a time near midnight goes on the nearer side of it" {
  expect "{nearest_day(time_of_day(at("01T23:55")), at("08T00:10"))}" == "2027-03-07"
  expect "{nearest_day(time_of_day(at("01T00:15")), at("08T00:10"))}" == "2027-03-08"
  expect "{nearest_day(time_of_day(at("01T00:15")), at("08T23:50"))}" == "2027-03-09"
}
