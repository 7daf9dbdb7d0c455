import test_tabs { css, open_tab }
import ./helpers { release_of }

with test_tabs

test "Undo takes back one change at a time, says which, and can be redone" {
  tab = open_tab("/")
  expect tab.is_disabled("Undo")
  tab.click("Check in bib 6")
  tab.click("Record arrival")
  tab.click("Check out bib 3")
  tab.click("Record early departure")

  tab.click("Undo")
  expect tab.is_visible("Undone: Bib 3 is out with 15 dogs, and flagged as 52 min early.")
  expect release_of(tab, "June Ambrose") == "02:52 may leave in 52 min"
  expect tab.count(css(".flag")) == 1
  tab.click("Undo")
  expect release_of(tab, "Sam Nickoli") is none and tab.is_disabled("Undo")
  tab.click("Redo")
  expect release_of(tab, "Sam Nickoli") == "Free to go no rest declared"
}

test "a refused entry leaves nothing to undo" {
  tab = open_tab("/")
  tab.click("Check out bib 4")
  tab.click("Dogs out: one more")
  tab.click("Record departure")
  tab.press("escape")
  expect tab.is_disabled("Undo")
}
