import test_tabs { BrowserTab, css, open_tab, wait }
import ../helpers {
  check_in, five_teams, open_radioed, open_takotna, problem, radio, roster_row, start_takotna,
  toggle_on_roster,
}

with test_tabs

// The five latest runs took 344, 371, 358, 380 and 366 minutes, and the middle one is 366.
test "each team is due a typical run after it left" {
  tab = open_tab("/")
  expect tab.texts(css(".pace")) == ["Estimates allow 6 h 6 min, the middle of the last 5 runs."]
  expect tab.texts(css(".incoming h3"))
    == ["Sam Nickoli", "Noor Hadley", "Eli Sandvik", "Otto Brandt"]
  expect tab.texts(css(".due"))
    == ["02:18 in 18 min", "03:44 in 1 h 44 min", "05:35 in 3 h 35 min", "07:22 in 5 h 22 min"]
}

test "a team is overdue an hour after its estimate, and its slow run then moves the others" {
  tab = open_tab("/")
  wait(77m)
  expect tab.texts(css(".due"))[0] == "02:18 any time now"
  wait(1m)
  expect tab.texts(css(".due"))[0] == "02:18 1 h overdue"
  tab.click("Check in bib 6")
  tab.click("Record arrival")

  // Its 426 minutes replace the 344, so the middle run is now 371.
  expect tab.texts(css(".due"))[0] == "03:49 in 31 min"
}

test "what the radio said is there when the team is checked in" {
  tab = open_tab("/")
  open_radioed(tab, 10)
  tab.type("Time out", "0230")
  tab.click("Put on the trail")
  expect problem(tab) == "02:30 hasn't come yet. Check the time and the day."
  tab.type("Time out", "2200")
  tab.type("Dogs out", "12")
  tab.click("Had their 8 hours")
  tab.click("Put on the trail")
  expect tab.texts(css(".due"))[2] == "04:06 in 2 h 6 min"

  tab.click("Check in bib 10")
  expect tab.value("Dogs in") == "12"
  expect tab.texts(css(".choices button")) == ["None", "24-hour rest"]
}

test "a misheard departure can be changed or taken back" {
  tab = open_tab("/")
  tab.click("Change bib 6's radioed time")
  expect tab.value("Time out") == "20:12"
  tab.type("Time out", "2112")
  tab.type("Dogs out", "")
  tab.click("Put on the trail")
  expect tab.texts(css(".due"))[0] == "03:18 in 1 h 18 min"
  tab.click("Change bib 6's radioed time")
  tab.click("They aren't on the trail after all")
  expect tab.texts(css(".incoming h3")) == ["Noor Hadley", "Eli Sandvik", "Otto Brandt"]
}

test "a departure radioed under the wrong bib takes its rests with it when it's taken back" {
  tab = open_tab("/")
  radio(tab, 10, toggle: "Had their 24 hours")
  tab.click("Change bib 10's radioed time")
  tab.click("They aren't on the trail after all")
  tab.click("Setup")
  expect tab.texts(css("tbody tr"))[9] == "10 Cal Pitka 12 min 24 h and 8 h"
}

test "a roster's tick that the radioed form took off comes back when that departure is taken back" {
  tab = open_takotna(five_teams)
  toggle_on_roster(tab, 3, "Had their 24 hours")
  radio(tab, 3, time_out: "0800", toggle: "Had their 24 hours")
  expect roster_row(tab, 3) == "3 June 26 min 24 h and 8 h"
  tab.click("Change bib 3's radioed time")
  tab.click("They aren't on the trail after all")
  expect tab.is_visible("Bib 3 is no longer expected.")
  expect roster_row(tab, 3) == "3 June 26 min, served 8 h"
}

// They left 348, 262, 151 and 44 minutes ago, on a run of 366.
test "the picture puts each team as far along as its time says" {
  tab = open_tab("/")
  places = List.filled_by(4, i => tab.attribute(css(".sled:nth-child({i + 1})"), "style") else "")
  expect places == ["left: 95%;", "left: 71%;", "left: 41%;", "left: 12%;"]
  expect tab.texts(css(".sled")) == ["Bib 6", "Bib 9", "Bib 8", "Bib 12"]
}

// At twice the usual speed, the leg takes 67 and a half minutes.
test "one wrong radioed time doesn't make the next team overdue" {
  (ada_left, tor_is_due) = each(
    ("0855", "10:05 in 1 h 5 min"),
    ("0753", "10:05 in 1 h 5 min"),
    ("0752", "08:58 any time now"),
  )
  tab = open_tab("/")
  start_takotna(tab)
  radio(tab, 2, time_out: "0750")
  expect tab.texts(css(".due")) == ["10:05 in 1 h 5 min"]
  radio(tab, 1, time_out: ada_left)
  check_in(tab, 1)
  expect tab.texts(css(".due")) == [tor_is_due]
}

// At half the usual speed, the leg takes 4 h 30 min.
test "a team that camped on the way doesn't hide one that's overdue" {
  (ada_left, tor_is_due, is_reported) = each(
    ("2300", "07:15 1 h 45 min overdue", true),
    ("0429", "07:15 1 h 45 min overdue", true),
    ("0430", "09:30 in 30 min", false),
  )
  tab = open_tab("/")
  start_takotna(tab)
  radio(tab, 1, time_out: ada_left)
  radio(tab, 2, time_out: "0500")
  expect tab.texts(css(".due"))[1] == "07:15 1 h 45 min overdue"
  check_in(tab, 1)
  expect tab.texts(css(".due")) == [tor_is_due]
  tab.click("Radio")
  expect tab.has_text(css(".script"), "Bib 2 is overdue, and left McGrath at 05:00.") == is_reported

  // Her stop is still in the log, and so is the radioed time under it.
  for label in ["Board", "Change bib 1's stop", "Wrong team? Delete this stop"] { tab.click(label) }
  tab.click("Change bib 1's radioed time")
  expect tab.value("Time out").replace(":", "") == ada_left
}
