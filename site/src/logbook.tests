import test_tabs { css, open_tab, wait }
import ./helpers {
  check_in, check_out_early, drop_dog, open_check_in, open_radioed, problem, read_out, release_of,
  start_takotna,
}

with test_tabs

test "Undo takes back one change at a time, says which, and can be redone" {
  tab = open_tab("/")
  expect tab.is_disabled("Undo")
  tab.click("Check in bib 6")
  tab.click("Record arrival")
  check_out_early(tab, 3)

  tab.click("Undo")
  expect tab.is_visible("Undone: Bib 3 is out with 15 dogs, and flagged as 52 min early.")
  expect release_of(tab, "June Ambrose") == "02:52 may leave in 52 min"
  expect tab.count(css(".flag")) == 1
  tab.click("Undo")
  expect release_of(tab, "Sam Nickoli") is none and tab.is_disabled("Undo")
  tab.click("Redo")
  expect release_of(tab, "Sam Nickoli") == "Free to go no rest due"
}

test "a refused entry leaves nothing to undo" {
  tab = open_tab("/")
  tab.click("Check out bib 4")
  tab.click("Dogs out: one more")
  tab.click("Record departure")
  tab.press("escape")
  expect tab.is_disabled("Undo")
}

test "Undo doesn't reach back past a report, which would leave headquarters misinformed" {
  tab = open_tab("/")
  tab.click("Check in bib 6")
  tab.click("Record arrival")
  read_out(tab)
  tab.click("Undo")
  expect tab.has_text(css(".script"), "Bib 6, Sam Nickoli.") and tab.is_disabled("Undo")
}

test "a real log outlasts a reload, and practice doesn't" {
  tab = open_tab("/")
  tab.click("Bib 3 is up")
  tab.reload()
  expect tab.count(css(".sleeper")) == 3

  start_takotna(tab)
  check_in(tab, 1, rest: "24-hour rest")
  wait(1h)
  tab.reload()
  expect release_of(tab, "Ada") == "Tue 09:20 may leave in 23 h 20 min"
}

test "two tabs keep one log, and neither can undo the other's work" {
  (one, other) = (open_tab("/"), open_tab("/"))

  // This form is about a practice team, and mustn't be sent into the real log.
  open_check_in(other, 2)
  start_takotna(one)
  expect other.count(css("dialog")) == 0

  check_in(one, 1)
  check_in(other, 2)
  expect one.texts(css(".team h3")) == ["Ada", "Tor"] and one.is_disabled("Undo")
}

test "two tabs can't both check a team in, check it out, or save over each other" {
  (one, other) = (open_tab("/"), open_tab("/"))
  start_takotna(one)
  open_check_in(other, 1)
  check_in(one, 1)
  other.click("Dogs in: one more")
  other.click("Record arrival")
  expect problem(other) == "This team is already checked in."

  other.click("Cancel")
  other.click("Change bib 1's stop")
  drop_dog(one, 1, "Moose")
  other.click("Save changes")
  expect problem(other) == "This was changed in another tab. Cancel, and open it again."

  other.click("Cancel")
  for tab in [one, other] { tab.click("Check out bib 1") }
  for tab in [one, other] { tab.click("Record departure") }
  expect problem(other) == "This team has already been checked out."
}

test "the page says so when it can't save, and goes on working" {
  tab = open_tab("/")
  start_takotna(tab)
  expect tab.count(css(".alert.danger")) == 0
  tab.set_storage_full(true)
  check_in(tab, 1)
  check_in(tab, 2)
  expect tab.has_text(css(".alert.danger"), "couldn't save")
  expect tab.texts(css(".team h3")) == ["Ada", "Tor"]
}

test "what couldn't be saved is saved with the next entry, once there's room" {
  tab = open_tab("/")
  start_takotna(tab)
  tab.set_storage_full(true)
  check_in(tab, 1)
  tab.set_storage_full(false)
  check_in(tab, 2)
  expect tab.count(css(".alert.danger")) == 0
  tab.reload()
  expect tab.texts(css(".team h3")) == ["Ada", "Tor"]
}

test "a tab that couldn't save keeps its entries and its warning, if another tab saves first" {
  (one, other) = (open_tab("/"), open_tab("/"))
  start_takotna(one)
  one.set_storage_full(true)
  check_in(one, 1)
  one.set_storage_full(false)
  check_in(other, 2)
  check_in(one, 11)
  expect one.texts(css(".team h3")) == ["Ada", "Bea"] and other.texts(css(".team h3")) == ["Tor"]
  expect one.has_text(css(".alert.danger"), "couldn't save")
}

test "an Undo in a real log is saved too" {
  tab = open_tab("/")
  start_takotna(tab)
  check_in(tab, 1)
  check_in(tab, 2)
  tab.click("Undo")
  tab.reload()
  expect tab.texts(css(".team h3")) == ["Ada"]
}

test "a radioed time from a form that was left open doesn't undo the rests given at check-in" {
  (one, other) = (open_tab("/"), open_tab("/"))
  start_takotna(one)
  open_radioed(other, 1)
  expect other.is_visible("Had their 24 hours")

  open_check_in(one, 1)
  one.type("Dogs in", "14")
  one.click("Had their 24 hours")
  one.click("Record arrival")
  expect not other.is_visible("Had their 24 hours")
  other.click("Put on the trail")
  one.click("Setup")
  expect one.texts(css("tbody tr"))[0] == "1 Ada 20 min, served 8 h"
}

test "a check-in from a form that was left open doesn't clear the flag on an earlier stop" {
  (one, other) = (open_tab("/"), open_tab("/"))
  start_takotna(one)
  open_check_in(other, 1)
  other.type("Dogs in", "14")
  other.click("Had their 8 hours")

  check_in(one, 1, rest: "8-hour rest")
  check_out_early(one, 1)
  other.click("Record arrival")
  expect one.texts(css(".team h3")) == ["Ada"]
  expect one.texts(css(".flag")) == ["Ada bib 1 8 h early, out at 09:00"]
}

test "a name that's mended in a form that was left open doesn't undo the rests given at check-in" {
  (one, other) = (open_tab("/"), open_tab("/?screen=setup"))
  start_takotna(one)
  other.click("Change team 1")
  open_check_in(one, 1)
  one.type("Dogs in", "14")
  one.click("Had their 24 hours")
  one.click("Record arrival")

  other.type("Musher", "Ada Kalluk")
  other.click("Save changes")
  one.click("Setup")
  expect one.texts(css("tbody tr"))[0].ends_with(" 20 min, served 8 h")
}

test "a distance that's mended in a form that was left open doesn't undo a change of the rules" {
  (one, other) = (open_tab("/?screen=setup"), open_tab("/?screen=setup"))
  start_takotna(one)
  for tab in [one, other] { tab.click("Change the rules") }
  one.type("Last bib to start", "20")
  one.click("Save changes")

  other.type("Miles between them", "19")
  other.click("Save changes")
  expect one.texts(css("tbody tr"))[0] == "1 Ada 38 min 24 h and 8 h"
  expect problem(other) == "This was changed in another tab. Cancel, and open it again."

  other.click("Cancel")
  other.click("Change the rules")
  other.type("Miles between them", "19")
  other.click("Save changes")
  expect one.is_visible("Takotna, 19 miles from McGrath")
}
