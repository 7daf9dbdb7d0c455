// The page on the two nights a year when Alaska's clocks change.
import clock { FakeClock }
import test_tabs { BrowserTab, css, open_blank_tab, wait }
import time
import ./helpers {
  check_in, open_check_in, paste_sheet, preview_sheet, problem, release_of, sheet_from,
  start_takotna,
}

with test_tabs

fn clock_at(utc: Str) -> FakeClock {
  FakeClock { ms: (time.parse(utc) else panic("not a time")).ms() }
}

fn real_log_in_alaska() -> BrowserTab {
  tab = open_blank_tab()
  tab.set_time_zone("America/Anchorage")
  tab.visit("/")
  start_takotna(tab)
  tab
}

// The Iditarod is usually under way on this night, when 02:00 becomes 03:00.
test "a rest keeps its length when the clocks go forward"
    with Clock = clock_at("2027-03-14T10:00:00Z") {
  tab = real_log_in_alaska()
  expect tab.texts(css("#now")) == ["Sun 01:00"]
  check_in(tab, 1, rest: "8-hour rest")
  expect release_of(tab, "Ada") == "10:00 may leave in 8 h"

  wait(2h)
  open_check_in(tab, 2)
  tab.type("Time in", "0230")
  tab.click("Record arrival")
  expect problem(tab) == "The clocks never showed 0230 on that day."
}

test "an arrival in the hour that's repeated in the fall isn't taken for the first one"
    with Clock = clock_at("2027-11-07T10:30:00Z") {
  tab = real_log_in_alaska()
  expect tab.texts(css("#now")) == ["Sun 01:30"]
  check_in(tab, 1, rest: "8-hour rest")
  expect release_of(tab, "Ada") == "09:30 may leave in 8 h"
}

test "a wake-up is an hour before the release, though the clock shows one time for both"
    with Clock = clock_at("2027-11-07T02:30:00Z") {
  tab = real_log_in_alaska()
  check_in(tab, 1, rest: "8-hour rest")
  tab.click("Wake-up for bib 1")
  tab.click("Set wake-up")
  expect tab.texts(css(".sleeper .margin")) == ["1 h before they may leave"]
}

test "a first wake-up in the last hour of a rest isn't a day early when the clocks go forward"
    with Clock = clock_at("2027-03-13T21:00:00Z") {
  tab = real_log_in_alaska()
  check_in(tab, 1, rest: "24-hour rest")
  expect release_of(tab, "Ada") == "Sun 13:20 may leave in 24 h 20 min"
  tab.click("Wake-up for bib 1")
  tab.type("Wake at", "1300")
  tab.click("Set wake-up")
  expect tab.texts(css(".sleeper .time")) == ["Sun 13:00 in 24 h"]
}

test "an arrival just before the clocks went back can be entered just after"
    with Clock = clock_at("2027-11-07T10:25:00Z") {
  tab = real_log_in_alaska()
  open_check_in(tab, 1)
  tab.type("Time in", "0150")
  tab.type("Dogs in", "14")
  tab.click("8-hour rest")
  tab.click("Record arrival")
  expect release_of(tab, "Ada") == "08:50 may leave in 7 h 25 min"
}

// `shown` is what the clock says every 20 minutes, starting now.
fn enter_times_through(shown: [Str]) {
  tab = real_log_in_alaska()
  check_in(tab, 1)
  for step in 0..shown.size {
    if step >= 2 {
      open_check_in(tab, 2)
      tab.type("Time in", shown[step - 2])
      expect tab.texts(css("legend small")) == ["40 min ago"]
      tab.click("Time in: 1 min earlier")
      expect tab.texts(css("legend small")) == ["41 min ago"]
      tab.click("Cancel")
    }

    if shown.get(step + 2) is some(later) {
      tab.click("Wake-up for bib 1")
      expect tab.texts(css("legend small")) == ["in 2 h"]
      tab.type("Wake at", later)
      expect tab.texts(css("legend small")) == ["in 40 min"]
      for _ in 0..2 { tab.click("Wake at: 15 min later") }
      expect tab.texts(css("legend small")) == ["in 1 h 10 min"]
      tab.click("Cancel")
    }

    wait(20m)
  }
}

test "times are typed and stepped rightly all through the night when the clocks go forward"
    with Clock = clock_at("2027-03-14T10:00:00Z") {
  set_time_limit(120s)
  enter_times_through(["0100", "0120", "0140", "0300", "0320", "0340"])
}

test "times are typed and stepped rightly all through the night when the clocks go back"
    with Clock = clock_at("2027-11-07T08:20:00Z") {
  set_time_limit(120s)
  enter_times_through([
    "0020", "0040", "0100", "0120", "0140", "0100", "0120", "0140", "0200", "0220",
  ])
}

test "a sheet is in the device's zone, and can't have a time that the clocks skipped"
    with Clock = clock_at("2027-03-14T11:30:00Z") {
  tab = real_log_in_alaska()
  expect sheet_from(tab) == ["From Takotna at 2027-03-14 03:30"]
  sheet = "From McGrath at 2027-03-14 03:30\n1 out 2027-03-14 01:50, 15 dogs, had none"
  paste_sheet(tab, sheet)
  expect tab.texts(css(".due")) == ["05:05 in 1 h 35 min"]
  paste_sheet(tab, sheet.replace("01:50", "02:30"))
  expect problem(tab).ends_with("The clocks never showed 02:30 on that day.")
}

// It's 01:20 for the second time. Ada left 30 minutes ago, and Tor 15.
test "a sheet from the hour that's repeated in the fall is read in order, and stays as it was read"
    with Clock = clock_at("2027-11-07T10:20:00Z") {
  tab = real_log_in_alaska()
  ada = "1 out 2027-11-07 01:50, 15 dogs, had none"
  paste_sheet(tab, "From McGrath at 2027-11-07 01:55\n{ada}")
  lines = "{ada}\n2 out 2027-11-07 01:05, 15 dogs, had none"
  paste_sheet(tab, "From McGrath at 2027-11-07 01:10\n{lines}")
  expect tab.texts(css(".due")) == ["03:05 in 1 h 45 min", "03:20 in 2 h"]

  wait(1h)
  preview_sheet(tab, "From McGrath at 2027-11-07 02:15\n{lines}")
  expect tab.is_visible("Nothing is new.")
}

test "a sheet from just before the clocks went back is the same sheet a minute later"
    with Clock = clock_at("2027-11-07T10:29:00Z") {
  tab = real_log_in_alaska()
  sheet = "From McGrath at 2027-11-07 01:30\n1 out 2027-11-07 01:20, 15 dogs, had none"
  paste_sheet(tab, sheet)
  wait(1m)
  preview_sheet(tab, sheet)
  expect tab.is_visible("Nothing is new.") and tab.is_visible("Done")
}
