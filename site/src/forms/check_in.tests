import json { Json }
import test_tabs { BrowserTab, css, open_tab, wait }
import ../helpers {
  check_in, check_out, open_check_in, open_takotna, open_tors_stop, pick_team, problem, release_of,
  three_teams, toggle_on_roster,
}
import ../rules/checkpoint { Checkpoint }

with test_tabs

test "a team that declares its long rest is held for that and its adjustment" {
  tab = open_tab("/")
  open_check_in(tab, 6)
  expect tab.value("Time in") == "02:00" and tab.value("Dogs in") == "15"
  tab.click("Time in: 1 min earlier")
  tab.click("24-hour rest")
  expect tab.texts(css(".outlook"))
    == ["May leave Tue 02:19 24-hour rest + 20 min start adjustment"]
  tab.click("Record arrival")
  expect release_of(tab, "Sam Nickoli") == "Tue 02:19 may leave in 24 h 19 min"
}

test "a rest that was finished up the trail isn't offered, and drops its adjustment" {
  tab = open_tab("/")
  open_check_in(tab, 6)
  tab.click("24-hour rest")
  tab.click("Had their 24 hours")
  expect tab.texts(css(".choices button")) == ["None", "8-hour rest"]
  expect tab.texts(css(".outlook")) == ["Free to go at any time"]
  tab.click("Record arrival")
  expect release_of(tab, "Sam Nickoli") == "Free to go no rest due"
}

const tors_flag = "Tor Eriksen bib 2 12 min early, out at Sun 23:58"

test "a rest that was tapped, and then hidden by a tick, isn't saved" {
  tab = open_tab("/")
  open_check_in(tab, 6)
  tab.click("24-hour rest")
  tab.click("Had their 24 hours")
  expect tab.texts(css(".choices [aria-pressed=true]")) == ["None"]
  tab.click("Record arrival")
  check_out(tab, 6)
  toggle_on_roster(tab, 6, "Had their 24 hours")
  expect tab.texts(css(".flag")) == [tors_flag]
  tab.click("Setup")
  expect tab.texts(css("tbody tr"))[5] == "6 Sam Nickoli 20 min 24 h and 8 h"
}

test "a rest that was hidden by a tick comes back when the tick is taken off" {
  tab = open_tab("/")
  open_check_in(tab, 6)
  for label in ["24-hour rest", "Had their 24 hours", "Had their 24 hours"] { tab.click(label) }
  expect tab.texts(css(".choices [aria-pressed=true]")) == ["24-hour rest"]
  tab.click("Record arrival")
  expect release_of(tab, "Sam Nickoli") == "Tue 02:20 may leave in 24 h 20 min"
}

test "a stop that's already saved keeps its declared rest while a tick hides it" {
  tab = open_tab("/")
  toggle_on_roster(tab, 2, "Had their 8 hours")
  expect tab.count(css(".flag")) == 0
  open_tors_stop(tab)
  tab.click("Save changes")
  toggle_on_roster(tab, 2, "Had their 8 hours")
  expect tab.texts(css(".flag")) == [tors_flag]
}

test "a team that left early and turns back starts its rest over" {
  tab = open_tab("/")
  open_check_in(tab, 2)
  expect tab.value("Dogs in") == "13"
  tab.click("8-hour rest")
  tab.click("Record arrival")
  expect release_of(tab, "Tor Eriksen") == "10:00 may leave in 8 h"
}

test "a team can turn back in the minute that it left, but not before, and keeps its flag" {
  tab = open_tab("/")
  open_check_in(tab, 2)
  tab.type("Time in", "2357")
  tab.click("Record arrival")
  expect problem(tab) == "That runs into another of this team's stops. Check the times."
  tab.type("Time in", "2358")
  tab.click("8-hour rest")
  tab.click("Record arrival")
  expect release_of(tab, "Tor Eriksen") == "07:58 may leave in 5 h 58 min"
  expect tab.texts(css(".flag")) == [tors_flag]
}

test "a time before midnight means last night, and one that's still to come is refused" {
  tab = open_tab("/")
  open_check_in(tab, 6)
  tab.type("Time in", "0201")
  tab.click("Record arrival")
  expect problem(tab) == "02:01 hasn't come yet. Check the time and the day."
  tab.type("Time in", "2355")
  expect problem(tab) == "" and tab.value("Time in: day") == "2027-02-28"
  tab.click("8-hour rest")
  tab.click("Record arrival")
  expect release_of(tab, "Sam Nickoli") == "07:55 may leave in 5 h 55 min"
}

test "a day that was picked stays picked" {
  tab = open_tab("/")
  open_check_in(tab, 6)
  tab.type("Time in: day", "2027-02-28")
  tab.type("Time in", "0300")
  tab.click("24-hour rest")
  tab.click("Record arrival")
  expect release_of(tab, "Sam Nickoli") == "03:20 may leave in 1 h 20 min"
}

test "a form with no time or no count stays open, and Cancel records nothing" {
  tab = open_tab("/")
  open_check_in(tab, 10)
  tab.click("Record arrival")
  expect problem(tab) == "Count the dogs: a team has from 1 to 30."
  tab.click("Dogs in: one more")
  tab.type("Time in", "2pm")
  tab.click("Record arrival")
  expect problem(tab) == "Write the time on the 24-hour clock, as in 02:14 or 1430."
  expect tab.value("Dogs in") == "14"
  tab.click("Cancel")
  expect release_of(tab, "Cal Pitka") is none
}

test "a count that differs from the radioed one is pointed out, and still recorded" {
  tab = open_tab("/")
  open_check_in(tab, 6)
  expect tab.count(css(".alert.warning")) == 0
  tab.click("Dogs in: one fewer")
  expect tab.is_visible("They set out with 15 dogs. Ask the musher, and tell the vets.")
  tab.click("Record arrival")
  expect tab.texts(css(".team .facts")).has("In 02:00 · 14 dogs")
}

test "the picker starts with who's due, omits who's here, and finds a bib" {
  tab = open_tab("/")
  tab.click("Check in a team")
  expect tab.texts(css("[role=option] .bib")).map(it => it.replace("Bib ", ""))
    == ["6", "9", "8", "12", "10", "11", "13", "14", "15", "16", "1", "2"]
  pick_team(tab, 1)
  expect tab.has_text(css("dialog h2"), "Check in Ada Kalluk")
}

test "a form's time stays the moment when it was opened" {
  tab = open_tab("/")
  open_check_in(tab, 6)
  wait(10m)
  tab.click("8-hour rest")
  tab.click("Record arrival")
  expect release_of(tab, "Sam Nickoli") == "10:00 may leave in 7 h 50 min"
}

test "where the short rest is required, a team that owes both is offered both" {
  tab = open_takotna(three_teams, required: :short)
  open_check_in(tab, 1)
  expect tab.texts(css(".choices button")) == ["8-hour rest", "24-hour rest"]
  expect tab.texts(css(".choices [aria-pressed=true]")) == ["8-hour rest"]
  tab.type("Dogs in", "14")
  tab.click("Record arrival")
  expect release_of(tab, "Ada") == "17:00 may leave in 8 h"

  tab.click("Change bib 1's stop")
  expect tab.texts(css(".choices button")) == ["8-hour rest", "24-hour rest"]
  expect tab.texts(css(".choices [aria-pressed=true]")) == ["8-hour rest"]
  tab.click("24-hour rest")
  tab.click("Save changes")
  expect release_of(tab, "Ada") == "Tue 09:20 may leave in 24 h 20 min"
}

test "there's no choice if the long rest is required, or is behind the team" {
  tab = open_takotna(three_teams, required: :short)
  open_check_in(tab, 1)
  tab.click("24-hour rest")
  tab.click("Had their 24 hours")
  expect tab.count(css(".choices")) == 0
  expect tab.texts(css(".outlook")) == ["May leave 17:00 8-hour rest"]

  for label in ["Cancel", "Setup", "Change the rules"] { tab.click(label) }
  tab.type("Required here", "The long rest")
  for label in ["Save changes", "Board"] { tab.click(label) }
  open_check_in(tab, 1)
  expect tab.count(css(".choices")) == 0
  expect tab.texts(css(".outlook"))
    == ["May leave Tue 09:20 24-hour rest + 20 min start adjustment"]
}

test "a short rest that was tapped isn't saved if the required long one has hidden it" {
  tab = open_takotna(three_teams, required: :long)
  open_check_in(tab, 1)
  tab.type("Dogs in", "14")
  for label in ["Had their 24 hours", "8-hour rest", "Had their 24 hours"] { tab.click(label) }
  tab.click("Record arrival")
  expect release_of(tab, "Ada") == "Tue 09:20 may leave in 24 h 20 min"
  toggle_on_roster(tab, 1, "Had their 24 hours")
  expect release_of(tab, "Ada") == "Free to go no rest due"
}

test "a long rest that's taken for the short one is flagged against its own time" {
  set_time_limit(120s)
  (stay, remark, offered, standing) = each(
    (1460m, "Rest complete", "None", "20 min, served None"),
    (1459m, "Left 1 min early", "None, 24-hour rest", "20 min 24 h"),
    (479m, "Left 16 h 21 min early", "8-hour rest, 24-hour rest", "20 min 24 h and 8 h"),
  )
  tab = open_takotna(three_teams, required: :short)
  check_in(tab, 1, rest: "24-hour rest")
  expect release_of(tab, "Ada") == "Tue 09:20 may leave in 24 h 20 min"
  wait(stay)
  tab.click("Check out bib 1")
  tab.click(if stay == 1460m { "Record departure" } else { "Record early departure" })

  open_check_in(tab, 1)
  expect tab.texts(css(".choices button")).join(", ") == offered
  for label in ["Cancel", "Log"] { tab.click(label) }
  expect tab.texts(css("tbody tr"))[0].ends_with("24 h + 20 min {remark}")
  tab.click("Setup")
  expect tab.texts(css("tbody tr"))[0] == "1 Ada {standing}"
}

table Tap   | label: Str {
  no_rest   | "None"
  short     | "8-hour rest"
  long      | "24-hour rest"
  had_short | "Had their 8 hours"
  had_long  | "Had their 24 hours"
}

type Taps = List<Tap> where it.size <= 6
data Saved { log: Checkpoint }
Saved is Json

// A rest that's required here is owed with no declaring, so that one needn't be saved.
test "whatever is tapped, a check-in saves just the rest that it shows" (
  required: Rest?,
  taps: Taps,
) {
  tab = open_takotna(three_teams, required: required)
  open_check_in(tab, 1)
  tab.type("Dogs in", "14")
  for tap in taps {
    if tab.texts(css("dialog button, dialog label")).has(tap.label) { tab.click(tap.label) }
  }

  shown = Rest.all.first_where(
    rest => tab.has_text(css(".outlook"), if rest == :long { "24-hour" } else { "8-hour" })
  )
  tab.click("Record arrival")
  saved = json.decode<Saved>(tab.stored(:unsent, "checkpoint") else panic("nothing was saved"))
  declared = saved.log.teams[1].stops[0].declared
  expect declared == shown or (declared is none and shown == required)
}
