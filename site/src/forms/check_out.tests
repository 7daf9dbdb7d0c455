import test_tabs { css, open_tab, wait }
import ../helpers { check_out, open_check_in, pick_team, problem, release_of }

with test_tabs

test "a departure in the last minute of the adjustment is early, and the rest is owed again" {
  tab = open_tab("/")
  wait(52m)
  tab.click("Check out bib 3")
  expect tab.texts(css(".outlook")) == ["The 24-hour rest is complete."]
  tab.click("Time out: 1 min earlier")
  expect tab.texts(css(".outlook strong")) == ["1 min early."]
  tab.click("Record early departure")
  expect tab.is_visible("Bib 3 is out with 15 dogs, and flagged as 1 min early.")
  expect release_of(tab, "June Ambrose") is none

  open_check_in(tab, 3)
  tab.click("24-hour rest")
  expect tab.texts(css(".outlook"))
    == ["May leave Tue 03:18 24-hour rest + 26 min start adjustment"]
}

test "a team that served its long rest and turns back can't be held for it again" {
  tab = open_tab("/")
  wait(52m)
  check_out(tab, 3)
  open_check_in(tab, 3)
  expect tab.texts(css(".choices button")) == ["None", "8-hour rest"]
}

test "a team can't leave short of a dog until that dog is named" {
  tab = open_tab("/")
  tab.click("Check out bib 4")
  tab.type("Dogs out", "12")
  tab.type("Dog 1: name or tag", "Moose")
  tab.click("Record departure")
  expect problem(tab) == "Give a name or a tag for each dog that stays behind."
  tab.click("Dogs out: one more")
  tab.click("Record departure")
  expect tab.is_visible("Bib 4 is out with 13 dogs.")
}

test "a team can't leave with more dogs than it has, or before it came" {
  tab = open_tab("/")
  tab.click("Check out bib 5")
  expect tab.is_visible("16 came in, 1 dropped")
  tab.type("Dogs out", "16")
  tab.click("Record early departure")
  expect problem(tab) == "This team has only 15 dogs. Count again, or correct the arrival."
  tab.type("Time out", "2024")
  tab.click("Record departure")
  expect problem(tab) == "A team can't leave before it came in."
}

test "a dropped dog comes off its team's count" {
  tab = open_tab("/")
  tab.click("Drop a dog from bib 4")
  tab.click("Leave with the vets")
  expect problem(tab) == "Give a name or a tag for each dog that stays behind."
  tab.type("Dog: name or tag", " Moose ")
  tab.click("Sore feet")
  expect tab.value("Dog: reason") == "Sore feet"
  tab.click("Leave with the vets")
  expect tab.is_visible("Moose is with the vets.")
  expect tab.texts(css(".team .facts"))[0] == "In 01:12 · 13 dogs · 1 dropped"
}

test "a team that's going out can be found by its bib" {
  tab = open_tab("/")
  tab.click("Check out a team")
  expect tab.texts(css("[role=option] small"))
    == ["", "held until 02:52", "held until 04:25", "held until 13:38"]
  pick_team(tab, 5)
  expect tab.has_text(css("dialog h2"), "Check out Ingrid Moe")
}

test "an early departure that also leaves a dog with the vets is recorded and flagged" {
  tab = open_tab("/")
  tab.click("Check out bib 5")
  tab.click("Dogs out: one fewer")
  tab.type("Dog 1: name or tag", "Moose")
  tab.click("Record early departure")
  expect tab.texts(css(".flag"))[1] == "Ingrid Moe bib 5 2 h 25 min early, out at 02:00"
  tab.click("Dogs")
  expect tab.texts(css("[aria-label='With the vets'] h3"))
    == ["Juniper", "Pepper", "Bandit", "Moose"]
}
