import test_tabs { css, open_tab }
import ../helpers { fill_in_takotna, open_check_in, problem, radio, release_of, start_takotna }

with test_tabs

test "a real log starts empty, on the device's clock, with nothing of the practice to undo" {
  tab = open_tab("/")
  tab.click("Bib 3 is up")
  tab.click("Skip 1 h")
  start_takotna(tab)
  expect tab.texts(css("#now")) == ["Mon 09:00"] and tab.is_disabled("Undo")
  expect tab.count(css(".practice")) == 0 and tab.count(css(".empty")) == 3

  radio(tab, 2)
  expect tab.texts(css(".due")) == ["11:15 in 2 h 15 min"]
}

test "a required rest holds every team that hasn't had it" {
  tab = open_tab("/")
  fill_in_takotna(tab)
  tab.type("Long rest, in hours", "6")
  tab.type("Short rest, in hours", "4")
  tab.type("Minutes between starts", "3")
  tab.type("Required here", "The long rest")
  tab.click("Start the log")
  open_check_in(tab, 1)
  expect tab.is_visible("The 6-hour rest is required at this checkpoint.")
  tab.type("Dogs in", "12")
  tab.click("Record arrival")
  expect release_of(tab, "Ada") == "15:30 may leave in 6 h 30 min"
}

test "each mistake in the form is explained, and starts nothing" {
  (field, typed, message) = each(
    ("This checkpoint", " ", "Name this checkpoint and the one before it."),
    ("Miles between them", "0", "Give the distance in whole miles, up to 300."),
    ("Short rest, in hours", "24", "The long rest has to be the longer one."),
    ("Minutes between starts", "", "Teams start from 0 to 60 minutes apart."),
    ("Teams", "", "List at least one team."),
    ("Teams", "Ada 1", "“Ada 1” needs a bib and then a name, as in 7 Marta Reyes."),
    ("Teams", "1 Ada\n1 Tor", "Bib 1 is already in use."),
  )
  tab = open_tab("/")
  fill_in_takotna(tab)
  tab.type(field, typed)
  tab.click("Start the log")
  expect problem(tab) == message
  expect tab.count(css(".practice")) == 1
}
