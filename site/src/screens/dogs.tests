import test_tabs { css, open_tab, wait }
import ../helpers { open_check_in }

with test_tabs

// Teams came in with 16, 16, 15, 14, 16 and 14 dogs, and two have left, with 16 and 13.
test "the count follows a dog from its team to the vets and onto a plane" {
  tab = open_tab("/?screen=dogs")
  expect tab.texts(css(".figure")) == [
    "91 arrived",
    "29 departed 29 in teams, 0 flown out",
    "62 still here 59 in teams, 3 with the vets",
  ]

  tab.click("Board")
  tab.click("Check out bib 4")
  tab.click("Dogs out: one fewer")
  tab.type("Dog 1: name or tag", "Moose")
  tab.click("Record departure")
  tab.click("Dogs")
  tab.click("Fly out Juniper")
  expect tab.texts(css(".figure")) == [
    "91 arrived",
    "43 departed 42 in teams, 1 flown out",
    "48 still here 45 in teams, 3 with the vets",
  ]
  expect tab.texts(css("[aria-label='With the vets'] h3")) == ["Pepper", "Moose", "Bandit"]
  expect tab.texts(css("[aria-label='Flown out'] .dog"))
    == ["Juniper Tired Bib 2, Tor Eriksen · flown out 02:00 Still here"]
}

test "a dog whose plane didn't come goes back to the vets" {
  tab = open_tab("/?screen=dogs")
  tab.click("Fly out Pepper")
  expect tab.is_visible("Pepper has flown out.")
  wait(1s)
  tab.click("Pepper is still here")
  expect tab.is_visible("No dog has been flown out.")
  expect tab.texts(css(".figure"))[2] == "62 still here 59 in teams, 3 with the vets"
}

test "a double tap doesn't fly out the next dog as well" {
  tab = open_tab("/?screen=dogs")
  tab.click("Fly out Juniper")
  tab.click("Fly out Pepper")
  expect tab.texts(css("[aria-label='Flown out'] h3")) == ["Juniper"]
}

test "a due wake-up shows on the other screens too, and Back returns to the board" {
  tab = open_tab("/")
  tab.click("Dogs")
  expect tab.texts(css(".wake-call p"))
    == ["Wake June Ambrose, bib 3. Community hall, by the stove"]
  tab.click("June Ambrose is up")
  expect tab.count(css(".wake-call")) == 0
  tab.back()
  expect tab.count(css(".sleeper")) == 2
}

test "flying out a dog from a team's second stop leaves its other dogs with the vets" {
  tab = open_tab("/")
  open_check_in(tab, 2)
  tab.click("Record arrival")
  tab.click("Check out bib 2")
  tab.type("Dogs out", "11")
  tab.type("Dog 1: name or tag", "Moose")
  tab.type("Dog 2: name or tag", "Willow")
  tab.click("Record departure")
  tab.click("Dogs")
  tab.click("Fly out Willow")
  expect tab.texts(css("[aria-label='With the vets'] h3"))
    == ["Juniper", "Moose", "Pepper", "Bandit"]
  expect tab.texts(css("[aria-label='Flown out'] h3")) == ["Willow"]
  expect tab.texts(css(".figure"))[2] == "63 still here 59 in teams, 4 with the vets"
}
