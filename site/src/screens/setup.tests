import test_tabs { css, open_tab, wait }
import ../helpers { check_out, check_out_early, open_check_in, problem, release_of, start_takotna }

with test_tabs

test "the roster shows each adjustment, and that it's served once the long rest is done" {
  tab = open_tab("/")
  start_takotna(tab)
  for bib in [1, 2] {
    open_check_in(tab, bib)
    tab.type("Time in: day", "2027-02-28")
    tab.type("Dogs in", "14")
    tab.click("24-hour rest")
    tab.click("Record arrival")
  }

  wait(19m)
  check_out_early(tab, 1)
  check_out(tab, 2)
  tab.click("Setup")
  expect tab.texts(css("tbody tr"))
    == ["1 Ada 20 min 24 h and 8 h", "2 Tor 18 min, served 8 h", "11 Bea 0 min 24 h and 8 h"]
}

test "a change of rules says how many stops it touches, and then applies to them" {
  tab = open_tab("/?screen=setup")
  tab.click("Change the rules")
  expect tab.count(css(".alert.warning")) == 0
  tab.type("Last bib to start", "15")
  tab.click("Save changes")
  expect problem(tab) == "Bib 16 can't start after the last bib, which is 15."
  tab.type("Last bib to start", "20")
  expect tab.has_text(css(".alert.warning"), "the wait for 2 stops")
  tab.type("Previous checkpoint", "Rohn")
  tab.click("Save changes")
  expect tab.is_visible("McGrath, 48 miles from Rohn")
  tab.click("Board")
  expect release_of(tab, "June Ambrose") == "03:00 may leave in 1 h"
}

test "the usual speed, a rest and the last bib can each be at its limit, and not past it" {
  tab = open_tab("/?screen=setup")
  tab.click("Change the rules")
  for (field, limit, refusal) in [
    ("Usual speed, in mph", 25, "Give the usual speed in whole miles an hour, up to 25."),
    ("Long rest, in hours", 72, "A rest lasts from 1 to 72 hours."),
    ("Last bib to start", 999, "A bib is a number from 1 to 999."),
  ] {
    tab.type(field, "{limit + 1}")
    tab.click("Save changes")
    expect problem(tab) == refusal
    tab.type(field, "{limit}")
  }

  tab.click("Save changes")
  tab.click("Board")
  expect release_of(tab, "June Ambrose") == "Thu 11:38 may leave in 81 h 38 min"
  expect tab.texts(css(".pace"))
    == ["Estimates allow 1 h 56 min, at 25 mph, until a team has been timed."]
}

test "teams are added all together or not at all" {
  tab = open_tab("/?screen=setup")
  start_takotna(tab)
  tab.click("Add teams")
  tab.paste(css("textarea"), "5 Ingrid\n12 Otto")
  tab.click("Add to the roster")
  expect problem(tab) == "Bib 12 can't start after the last bib, which is 11."
  tab.type(css("textarea"), "5 Ingrid")
  tab.click("Add to the roster")
  expect tab.texts(css("tbody tr"))[2] == "5 Ingrid 12 min 24 h and 8 h"
}

test "removing the last starter changes nobody's adjustment" {
  tab = open_tab("/?screen=setup")
  start_takotna(tab)
  tab.click("Change team 11")
  tab.click("Out of the race? Remove this team")
  expect tab.texts(css("tbody tr")) == ["1 Ada 20 min 24 h and 8 h", "2 Tor 18 min 24 h and 8 h"]
}

test "late word that a team had its long rest up the trail frees it" {
  tab = open_tab("/?screen=setup")
  tab.click("Change team 7")
  expect tab.count(css("dialog .link")) == 0
  tab.type("Musher", "Marta Reyes-Holm")
  tab.click("Had their 24 hours")
  tab.click("Save changes")
  tab.click("Board")
  expect release_of(tab, "Marta Reyes-Holm") == "Free to go no rest due"
}

test "the rules are given in words" {
  tab = open_tab("/?screen=setup")
  tab.click("Change the rules")
  tab.type("Required here", "The short rest")
  tab.click("Save changes")
  expect tab.texts(css("[aria-label=Rules] li")) == [
    "Each team owes one 24-hour rest and one 8-hour rest, each in a single unbroken stop.",
    "A team that still owes the 8-hour rest has to take it here.",
    "Teams started 2 min apart, and bib 16 went last. A team's head start is added, once, to its 24-hour rest.",
  ]
}

test "requiring the short rest doesn't free a team that declared the long one" {
  tab = open_tab("/?screen=setup")
  tab.click("Change the rules")
  tab.type("Required here", "The short rest")
  tab.click("Save changes")
  tab.click("Board")
  expect release_of(tab, "June Ambrose") == "02:52 may leave in 52 min"
  expect release_of(tab, "Marta Reyes") == "13:38 may leave in 11 h 38 min"
  expect release_of(tab, "Ingrid Moe") == "04:25 may leave in 2 h 25 min"
  expect release_of(tab, "Wes Tallman") == "09:12 may leave in 7 h 12 min"
}

test "the rules' warning doesn't count a stop that only comes to finish a second rest" {
  tab = open_tab("/")
  check_out_early(tab, 3)
  tab.click("Setup")
  tab.click("Change the rules")
  tab.type("Required here", "The short rest")

  // These are bibs 1 and 4, which declared no rest.
  expect tab.has_text(css(".alert.warning"), "the wait for 2 stops")
}
