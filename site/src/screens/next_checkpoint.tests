import test_tabs { css, open_tab, wait }
import ../helpers {
  check_in, check_out, check_out_early, open_check_in, sheet_a, sheet_from, start_reading,
  start_takotna,
}

with test_tabs

test "the sheet has each team that has been here, and takes no news from the report" {
  tab = open_tab("/")
  tab.click("Skip 1 h")
  check_out(tab, 3, time_out: "0252")
  tab.click("Radio")
  report = tab.texts(css(".script p"))
  expect report.has("Bib 3, June Ambrose. Out at 02:52 with 15 dogs.")

  expect sheet_from(tab).join("\n") == sheet_a
  tab.click("Radio")
  expect tab.texts(css(".script p")) == report
}

test "a line is for the latest stop, with the rests that were finished here or earlier" {
  tab = open_tab("/?screen=setup")
  tab.click("Change the rules")
  tab.type("Required here", "The short rest")
  tab.click("Save changes")
  tab.click("Board")
  check_out_early(tab, 7)
  tab.click("Check in bib 12")
  tab.type("Dogs in", "14")
  tab.click("Record arrival")
  check_out_early(tab, 12)
  tab.click("Change bib 4's stop")
  tab.click("Scratched here")
  tab.click("Save changes")
  expect sheet_from(tab)[3..] == [
    "3 here",
    "4 scratched",
    "5 here",
    "7 out 2027-03-01 02:00, 15 dogs, had short",
    "12 out 2027-03-01 02:00, 14 dogs, had long",
  ]

  open_check_in(tab, 7)
  tab.click("Record arrival")
  check_out(tab, 4)
  expect sheet_from(tab)[4..7] == ["4 scratched", "5 here", "7 here"]
}

test "the sheet keeps up with the log and the clock while a report's words are fixed" {
  tab = open_tab("/")
  start_takotna(tab)
  start_reading(tab)
  expect sheet_from(tab) == ["From Takotna at 2027-03-01 09:00"]
  for bib in [11, 2] { check_in(tab, bib) }

  tab.click("Radio")
  tab.click("For the next checkpoint")
  wait(5m)
  tab.click("Copy again")
  expect tab.copied() == "From Takotna at 2027-03-01 09:05\n2 here\n11 here"
  expect tab.is_visible("Copied at 09:05.")
  tab.click("Done")
  expect tab.is_visible("I've read this out")
}
