// A judge's penalty, from the Change form to each screen. On the practice night it's 02:00. Wes,
// bib 4, came in at 01:12 with no rest due, and the 8-hour rest of Ingrid, bib 5, ends at 04:25.
import test_tabs { css, open_tab }
import ./helpers { check_in, give_penalty, open_backup, problem, release_of, start_takotna }

with test_tabs

test "a penalty follows the rest on a team's card, moves no wake-up, and can be undone" {
  tab = open_tab("/")
  give_penalty(tab, 5, "30")
  expect release_of(tab, "Ingrid Moe") == "04:55 may leave in 2 h 55 min"
  expect tab.texts(css(".team .rest"))[1] == "8-hour rest + 30 min penalty"
  expect tab.texts(css(".sleeper .time"))[1] == "03:25 in 1 h 25 min"
  tab.click("Undo")
  expect release_of(tab, "Ingrid Moe") == "04:25 may leave in 2 h 25 min"
  expect tab.texts(css(".team .rest"))[1] == "8-hour rest"
}

test "a penalty comes after the adjustment, and the order of leaving follows it" {
  tab = open_tab("/")
  give_penalty(tab, 3, "120")
  expect release_of(tab, "June Ambrose") == "04:52 may leave in 2 h 52 min"
  expect tab.texts(css(".team h3")) == ["Wes Tallman", "Ingrid Moe", "June Ambrose", "Marta Reyes"]
  expect tab.texts(css(".team .rest"))[1] == "24-hour rest + 26 min start adjustment + 2 h penalty"

  tab.click("Skip 1 h")
  stretch = ".team:nth-child(3) .stretch"
  expect [1, 2, 3].map(it => tab.attribute(css("{stretch}:nth-child({it})"), "style") else "")
    == ["flex-grow: 1440;", "flex-grow: 26;", "flex-grow: 120;"]
  expect tab.attribute(css("{stretch}.penalty div"), "style") == "width: 6%;"
}

test "with no rest due, a penalty runs from the arrival" {
  tab = open_tab("/")
  give_penalty(tab, 4, "60")
  expect release_of(tab, "Wes Tallman") == "02:12 may leave in 12 min"
  expect tab.texts(css(".team .rest"))[0] == "1 h penalty"
  give_penalty(tab, 4, "45")
  expect release_of(tab, "Wes Tallman") == "Free to go since 01:57"
}

test "a penalty that isn't a whole number of minutes, up to a day, is refused" {
  tab = open_tab("/")
  for typed in ["-5", "1441", "1.5", "ten", "1 0", "1:30", "1e2", "18446744073709551646"] {
    give_penalty(tab, 4, typed)
    expect problem(tab) == "Give the penalty in whole minutes, up to 1440, or leave it blank."
    tab.click("Cancel")
    expect release_of(tab, "Wes Tallman") == "Free to go no rest due"
  }
}

test "a penalty stays through other corrections, until its field is blank or 0" {
  tab = open_tab("/")
  give_penalty(tab, 4, " 1440 ")
  tab.click("Change bib 4's stop")
  expect tab.value("Penalty, in minutes") == "1440"
  tab.click("Dogs in: one more")
  tab.click("Save changes")
  expect release_of(tab, "Wes Tallman") == "Tue 01:12 may leave in 23 h 12 min"

  give_penalty(tab, 4, each("", " ", "0"))
  expect release_of(tab, "Wes Tallman") == "Free to go no rest due"
  tab.click("Change bib 4's stop")
  expect tab.value("Penalty, in minutes") == ""
}

test "a penalty outlasts a reload, and goes in a backup" {
  tab = open_tab("/")
  start_takotna(tab)
  for bib in 1..=2 { check_in(tab, bib) }
  give_penalty(tab, 1, "15")
  expect release_of(tab, "Ada") == "09:15 may leave in 15 min"
  tab.reload()
  expect release_of(tab, "Ada") == "09:15 may leave in 15 min"

  tab.click("Setup")
  tab.click("Download a backup")
  other = open_tab("/", browser: "day shift")
  open_backup(other, tab.downloads()[0].text())
  other.click("Board")
  expect release_of(other, "Ada") == "09:15 may leave in 15 min"
  expect release_of(other, "Tor") == "Free to go no rest due"
}

test "a Change form that was left open can't drop a penalty from another tab" {
  tab = open_tab("/")
  start_takotna(tab)
  check_in(tab, 1)
  tab.click("Change bib 1's stop")
  give_penalty(open_tab("/"), 1, "15")
  tab.click("Save changes")
  expect problem(tab) == "This was changed in another tab. Cancel, and open it again."
  tab.click("Cancel")
  expect release_of(tab, "Ada") == "09:15 may leave in 15 min"
}
