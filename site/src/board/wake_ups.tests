import test_tabs { BrowserTab, css, open_tab, wait }
import ../helpers { check_in, check_out_early, give_penalty, problem, wake }

with test_tabs

test "the list is in order of time, and says where each musher sleeps" {
  tab = open_tab("/")
  expect tab.texts(css(".sleeper .time"))
    == ["01:58 2 min ago", "03:25 in 1 h 25 min", "12:10 in 10 h 10 min"]
  expect tab.texts(css(".sleeper .place"))
    == ["Community hall, by the stove", "Church, back pew", "School gym"]
  expect tab.texts(css(".sleeper .margin"))[0] == "54 min before they may leave"
}

test "a wake-up is due until the musher is up, and can be put off for ten minutes" {
  tab = open_tab("/")
  expect tab.title() == "Wake bib 3 · McGrath checkpoint"
  tab.click("Give bib 3 10 more minutes")
  wait(9m)
  expect tab.count(css(".ringing")) == 0 and tab.title() == "McGrath checkpoint"
  wait(1m)
  expect tab.texts(css(".ringing h3")) == ["June Ambrose bib 3"]
  wait(75m)
  expect tab.title() == "Wake bibs 3, 5 · McGrath checkpoint"
  tab.click("Bib 3 is up")
  expect tab.texts(css(".sleeper h3")) == ["Ingrid Moe bib 5", "Marta Reyes bib 7"]
}

test "a wake-up is suggested an hour before the release, and a typed time falls within the rest" {
  tab = open_tab("/")
  tab.click("Check in bib 6")
  tab.click("24-hour rest")
  tab.click("Record arrival")
  tab.click("Wake-up for bib 6")
  expect tab.texts(css(".outlook")) == ["That's 1 h before they may leave, at Tue 02:20."]
  tab.click("Wake at: 15 min earlier")
  expect tab.value("Wake at") == "01:05"
  tab.type("Wake at", "0800")
  tab.click("Set wake-up")
  expect tab.texts(css(".sleeper .time"))[2] == "08:00 in 6 h"
}

test "a wake-up can't be before the arrival, and one after the release is pointed out" {
  tab = open_tab("/")
  tab.click("Wake-up for bib 5")
  expect tab.value("Sleeping where") == "Church, back pew"
  tab.type("Wake at", "0500")
  expect tab.texts(css(".outlook.early")) == ["That's 35 min after they may leave, at 04:25."]
  tab.type("Wake at: day", "2027-02-28")
  tab.click("Set wake-up")
  expect problem(tab) == "That's before the team came in."
}

fn wake_up_of(tab: BrowserTab, bib: Int) -> Text? {
  place = try tab.texts(css(".sleeper h3 small")).find_where(it => it == "bib {bib}")
  tab.texts(css(".sleeper .time"))[place]
}

test "with no rest due, a wake-up is suggested in two hours, and one that's an hour past is tomorrow's" {
  tab = open_tab("/")
  check_in(tab, 6)
  tab.click("Wake-up for bib 6")
  expect tab.value("Wake at") == "04:00"
  tab.type("Wake at", "0130")
  tab.click("Set wake-up")
  expect problem(tab) == "That's before the team came in."
  tab.type("Wake at", "0100")
  tab.click("Set wake-up")
  expect tab.is_visible("Bib 6 will be woken at Tue 01:00.")
}

test "in the last hour of a wait, a wake-up is suggested now, and can be at the release itself" {
  tab = open_tab("/")
  tab.click("Wake-up for bib 3")
  tab.click("Take them off the list")
  tab.click("Wake-up for bib 3")
  expect tab.value("Wake at") == "02:00"
  tab.type("Wake at", "0252")
  expect tab.texts(css(".outlook")) == ["That's just when they may leave, at 02:52."]
}

test "a wake-up that's moved by a few minutes stays on its day, however far off the release is" {
  tab = open_tab("/")
  check_in(tab, 6, rest: "24-hour rest")
  wake(tab, 6, "0400")
  give_penalty(tab, 6, "120")
  wake(tab, 6, "0415")
  expect wake_up_of(tab, 6) == "04:15 in 2 h 15 min"
  expect tab.is_visible("Bib 6 will be woken at 04:15.")

  give_penalty(tab, 5, "1440")
  wake(tab, 5, "0330")
  expect wake_up_of(tab, 5) == "03:30 in 1 h 30 min"

  wait(134m)
  expect tab.title() == "Wake bibs 3, 5 · McGrath checkpoint"
  wait(1m)
  expect tab.title() == "Wake bibs 3, 5, 6 · McGrath checkpoint"
  wake(tab, 6, "2200")
  expect wake_up_of(tab, 6) == "22:00 in 17 h 45 min"
}

test "a wake-up is moved to the nearest such time that isn't an hour past, or the earlier of two" {
  (bib, typed, moved) = each(
    (5, "2200", "22:00 in 20 h"),
    (3, "0155", "01:55 5 min ago"),
    (3, "0101", "01:01 59 min ago"),
    (3, "0100", "Tue 01:00 in 23 h"),
    (6, "0130", "Tue 01:30 in 23 h 30 min"),
    (6, "0300", "Tue 03:00 in 25 h"),
    (6, "1320", "13:20 in 11 h 20 min"),
    (6, "1319", "Tue 13:19 in 35 h 19 min"),
  )
  tab = open_tab("/")
  check_in(tab, 6, rest: "24-hour rest")
  tab.click("Wake-up for bib 6")
  tab.click("Set wake-up")
  expect tab.is_visible("Bib 6 will be woken at Tue 01:20.")
  wake(tab, bib, typed)
  expect wake_up_of(tab, bib) == moved
  expect tab.texts(css(".ringing .time")).has(moved) == moved.ends_with("ago")
}

test "a day that's picked for a wake-up stays, and the message names it" {
  tab = open_tab("/")
  tab.click("Wake-up for bib 5")
  tab.type("Wake at: day", "2027-03-02")
  tab.type("Wake at", "0330")
  tab.click("Set wake-up")
  expect wake_up_of(tab, 5) == "Tue 03:30 in 25 h 30 min"
  expect tab.is_visible("Bib 5 will be woken at Tue 03:30.")
}

test "a musher comes off the list by asking, or by leaving" {
  tab = open_tab("/")
  tab.click("Wake-up for bib 5")
  tab.click("Take them off the list")
  check_out_early(tab, 3)
  expect tab.texts(css(".sleeper h3")) == ["Marta Reyes bib 7"]
}

test "the chime can be turned on while a wake-up is due, and off again" {
  tab = open_tab("/")
  tab.click("Chime is off")
  wait(1m)
  tab.click("Chime is on")
  expect tab.is_visible("Chime is off")
}
