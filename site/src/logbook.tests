import test_tabs { css, open_tab, wait }
import ./helpers { check_in, check_out_early, open_check_in, read_out, release_of, start_takotna }

with test_tabs

test "Undo takes back one change at a time, says which, and can be redone" {
  tab = open_tab("/")
  expect tab.is_disabled("Undo")
  tab.click("Check in bib 6")
  tab.click("Record arrival")
  check_out_early(tab, 3)

  tab.click("Undo")
  expect tab.is_visible("Undone: Bib 3 is out with 15 dogs, and flagged as 52 min early.")
  expect release_of(tab, "June Ambrose") == "02:52 may leave in 52 min"
  expect tab.count(css(".flag")) == 1
  tab.click("Undo")
  expect release_of(tab, "Sam Nickoli") is none and tab.is_disabled("Undo")
  tab.click("Redo")
  expect release_of(tab, "Sam Nickoli") == "Free to go no rest due"
}

test "a refused entry leaves nothing to undo" {
  tab = open_tab("/")
  tab.click("Check out bib 4")
  tab.click("Dogs out: one more")
  tab.click("Record departure")
  tab.press("escape")
  expect tab.is_disabled("Undo")
}

test "Undo doesn't reach back past a report, which would leave headquarters misinformed" {
  tab = open_tab("/")
  tab.click("Check in bib 6")
  tab.click("Record arrival")
  read_out(tab)
  tab.click("Undo")
  expect tab.has_text(css(".script"), "Bib 6, Sam Nickoli.") and tab.is_disabled("Undo")
}

test "a real log outlasts a reload, and practice doesn't" {
  tab = open_tab("/")
  tab.click("Bib 3 is up")
  tab.reload()
  expect tab.count(css(".sleeper")) == 3

  start_takotna(tab)
  check_in(tab, 1, rest: "24-hour rest")
  wait(1h)
  tab.reload()
  expect release_of(tab, "Ada") == "Tue 09:20 may leave in 23 h 20 min"
}

test "two tabs keep one log, and neither can undo the other's work" {
  (one, other) = (open_tab("/"), open_tab("/"))

  // This form is about a practice team, and mustn't be sent into the real log.
  open_check_in(other, 2)
  start_takotna(one)
  expect other.count(css("dialog")) == 0

  check_in(one, 1)
  check_in(other, 2)
  expect one.texts(css(".team h3")) == ["Ada", "Tor"] and one.is_disabled("Undo")
}

test "the page says so when it can't save, and goes on working" {
  tab = open_tab("/")
  start_takotna(tab)
  expect tab.count(css(".alert.danger")) == 0
  tab.set_storage_full(true)
  check_in(tab, 1)
  check_in(tab, 2)
  expect tab.has_text(css(".alert.danger"), "couldn't save")
  expect tab.texts(css(".team h3")) == ["Ada", "Tor"]
}

test "what couldn't be saved is saved with the next entry, once there's room" {
  tab = open_tab("/")
  start_takotna(tab)
  tab.set_storage_full(true)
  check_in(tab, 1)
  tab.set_storage_full(false)
  check_in(tab, 2)
  expect tab.count(css(".alert.danger")) == 0
  tab.reload()
  expect tab.texts(css(".team h3")) == ["Ada", "Tor"]
}

test "a tab that couldn't save keeps its entries and its warning, if another tab saves first" {
  (one, other) = (open_tab("/"), open_tab("/"))
  start_takotna(one)
  one.set_storage_full(true)
  check_in(one, 1)
  one.set_storage_full(false)
  check_in(other, 2)
  check_in(one, 11)
  expect one.texts(css(".team h3")) == ["Ada", "Bea"] and other.texts(css(".team h3")) == ["Tor"]
  expect one.has_text(css(".alert.danger"), "couldn't save")
}

test "an Undo in a real log is saved too" {
  tab = open_tab("/")
  start_takotna(tab)
  check_in(tab, 1)
  check_in(tab, 2)
  tab.click("Undo")
  tab.reload()
  expect tab.texts(css(".team h3")) == ["Ada"]
}
