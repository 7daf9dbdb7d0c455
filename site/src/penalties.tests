// A judge's penalty, from the Change form to each screen. On the practice night it's 02:00. Wes,
// bib 4, came in at 01:12 with no rest due, and the 8-hour rest of Ingrid, bib 5, ends at 04:25.
import test_tabs { BrowserTab, css, open_tab, wait }
import ./helpers {
  check_in, give_penalty, open_backup, open_check_in, problem, release_of, sheet_from,
  start_takotna,
}

with test_tabs

// The board's flags, apart from the one that the night starts with.
fn new_flags(tab: BrowserTab) -> List<Text> {
  tab.texts(css(".flag")).filter(it => not it.starts_with("Tor Eriksen"))
}

test "a penalty follows the rest on a team's card, moves no wake-up, and can be undone" {
  tab = open_tab("/")
  give_penalty(tab, 5, "30")
  expect release_of(tab, "Ingrid Moe") == "04:55 may leave in 2 h 55 min"
  expect tab.texts(css(".team .rest"))[1] == "8-hour rest + 30 min penalty"
  expect tab.texts(css(".sleeper .time"))[1] == "03:25 in 1 h 25 min"
  tab.click("Undo")
  expect release_of(tab, "Ingrid Moe") == "04:25 may leave in 2 h 25 min"
  expect tab.texts(css(".team .rest"))[1] == "8-hour rest"
}

test "a penalty comes after the adjustment, and the order of leaving follows it" {
  tab = open_tab("/")
  give_penalty(tab, 3, "120")
  expect release_of(tab, "June Ambrose") == "04:52 may leave in 2 h 52 min"
  expect tab.texts(css(".team h3")) == ["Wes Tallman", "Ingrid Moe", "June Ambrose", "Marta Reyes"]
  expect tab.texts(css(".team .rest"))[1] == "24-hour rest + 26 min start adjustment + 2 h penalty"

  tab.click("Skip 1 h")
  stretch = ".team:nth-child(3) .stretch"
  expect [1, 2, 3].map(it => tab.attribute(css("{stretch}:nth-child({it})"), "style") else "")
    == ["flex-grow: 1440;", "flex-grow: 26;", "flex-grow: 120;"]
  expect tab.attribute(css("{stretch}.penalty div"), "style") == "width: 6%;"
}

test "with no rest due, a penalty runs from the arrival" {
  tab = open_tab("/")
  give_penalty(tab, 4, "60")
  expect release_of(tab, "Wes Tallman") == "02:12 may leave in 12 min"
  expect tab.texts(css(".team .rest"))[0] == "1 h penalty"
  give_penalty(tab, 4, "45")
  expect release_of(tab, "Wes Tallman") == "Free to go since 01:57"
}

test "a penalty that isn't a whole number of minutes, up to a day, is refused" {
  tab = open_tab("/")
  for typed in ["-5", "1441", "1.5", "ten", "1 0", "1:30", "1e2", "18446744073709551646"] {
    give_penalty(tab, 4, typed)
    expect problem(tab) == "Give the penalty in whole minutes, up to 1440, or leave it blank."
    tab.click("Cancel")
    expect release_of(tab, "Wes Tallman") == "Free to go no rest due"
  }
}

test "a penalty stays through other corrections, until its field is blank or 0" {
  tab = open_tab("/")
  give_penalty(tab, 4, " 1440 ")
  tab.click("Change bib 4's stop")
  expect tab.value("Penalty, in minutes") == "1440"
  tab.click("Dogs in: one more")
  tab.click("Save changes")
  expect release_of(tab, "Wes Tallman") == "Tue 01:12 may leave in 23 h 12 min"

  give_penalty(tab, 4, each("", " ", "0"))
  expect release_of(tab, "Wes Tallman") == "Free to go no rest due"
  tab.click("Change bib 4's stop")
  expect tab.value("Penalty, in minutes") == ""
}

test "a penalty outlasts a reload, and goes in a backup" {
  tab = open_tab("/")
  start_takotna(tab)
  for bib in 1..=2 { check_in(tab, bib) }
  give_penalty(tab, 1, "15")
  expect release_of(tab, "Ada") == "09:15 may leave in 15 min"
  tab.reload()
  expect release_of(tab, "Ada") == "09:15 may leave in 15 min"

  tab.click("Setup")
  tab.click("Download a backup")
  other = open_tab("/", browser: "day shift")
  open_backup(other, tab.downloads()[0].text())
  other.click("Board")
  expect release_of(other, "Ada") == "09:15 may leave in 15 min"
  expect release_of(other, "Tor") == "Free to go no rest due"
}

test "a team that leaves during its penalty is warned, and flagged by the minutes that were left" {
  tab = open_tab("/")
  give_penalty(tab, 4, "60")
  tab.click("Check out bib 4")
  expect tab.texts(css(".outlook")) == [
    "12 min early. They may leave at 02:12. Their penalty isn't over, so this departure will be flagged.",
  ]
  tab.click("Record early departure")
  expect new_flags(tab) == ["Wes Tallman bib 4 12 min early, out at 02:00"]
}

test "a team that leaves in the minute that its penalty ends isn't flagged" {
  tab = open_tab("/")
  give_penalty(tab, 4, "60")
  tab.click("Skip 15 min")
  tab.click("Check out bib 4")
  tab.type("Time out", "0212")
  expect tab.texts(css(".outlook")) == ["The penalty is over."]
  tab.click("Record departure")
  expect release_of(tab, "Wes Tallman") is none and new_flags(tab) == []
}

test "a penalty isn't put on the sheet, or carried to the stop of a team that turns back" {
  tab = open_tab("/")
  give_penalty(tab, 5, "30")
  tab.click("Check out bib 5")
  expect tab.texts(css(".outlook")) == [
    "2 h 55 min early. They may leave at 04:55. This departure will be flagged, and the whole 8-hour rest will still be owed.",
  ]
  tab.click("Record early departure")
  expect sheet_from(tab).has("5 out 2027-03-01 02:00, 15 dogs, had none")
  open_check_in(tab, 5)
  tab.click("Record arrival")
  expect release_of(tab, "Ingrid Moe") == "Free to go no rest due"
  expect new_flags(tab) == ["Ingrid Moe bib 5 2 h 55 min early, out at 02:00"]
}

test "a team that leaves with only its penalty to go is flagged, and keeps its rest" {
  tab = open_tab("/")
  give_penalty(tab, 3, "8")
  wait(1h)
  tab.click("Check out bib 3")
  expect tab.texts(css(".outlook")) == ["The 24-hour rest and the penalty are over."]
  tab.type("Time out", "0251")
  expect tab.has_text(css(".outlook"), "the whole 24-hour rest will still be owed")
  tab.type("Time out", "0252")
  expect tab.texts(css(".outlook")) == [
    "8 min early. They may leave at 03:00. Their penalty isn't over, so this departure will be flagged.",
  ]
  tab.click("Record early departure")
  expect new_flags(tab) == ["June Ambrose bib 3 8 min early, out at 02:52"]
  expect sheet_from(tab).has("3 out 2027-03-01 02:52, 15 dogs, had long")
}

test "a scratched team isn't held for its penalty" {
  tab = open_tab("/")
  give_penalty(tab, 4, "60")
  tab.click("Change bib 4's stop")
  tab.click("Scratched here")
  tab.click("Save changes")
  expect tab.count(css(".team .penalty")) == 0
  tab.click("Check out bib 4")
  expect tab.count(css(".outlook")) == 0
  tab.click("Record departure")
  expect release_of(tab, "Wes Tallman") is none and new_flags(tab) == []
}

test "a wake-up is compared with the end of a penalty, even with no rest due" {
  tab = open_tab("/")
  give_penalty(tab, 4, "180")
  tab.click("Wake-up for bib 4")
  expect tab.texts(css(".outlook")) == ["That's 1 h before they may leave, at 04:12."]
  tab.click("Set wake-up")
  give_penalty(tab, 4, "200")
  expect tab.texts(css(".sleeper"))[1]
    == "03:12 in 1 h 12 min Wes Tallman bib 4 1 h 20 min before they may leave"
}
