import test_tabs { css, open_tab, wait }
import ../helpers {
  check_out, drop_dog, open_check_in, open_on_touch_screen, open_takotna, problem, release_of,
  tap_twice, three_teams,
}

with test_tabs

test "a rest that's declared late still counts from the arrival, and can be given up" {
  tab = open_tab("/")
  tab.click("Change bib 4's stop")
  tab.click("24-hour rest")
  tab.click("Save changes")
  expect release_of(tab, "Wes Tallman") == "Tue 01:36 may leave in 23 h 36 min"
  tab.click("Change bib 4's stop")
  tab.click("None")
  tab.click("Save changes")
  expect release_of(tab, "Wes Tallman") == "Free to go no rest due"
}

test "a corrected arrival keeps its day, and moves the release once however often it's saved" {
  tab = open_tab("/")
  tab.click("Change bib 3's stop")
  tab.type("Time in", "0216")
  tab.click("Save changes")
  tab.click("Change bib 3's stop")
  tab.click("Save changes")
  expect release_of(tab, "June Ambrose") == "02:42 may leave in 42 min"
  expect tab.count(css(".sleeper")) == 3
}

test "a scratched team goes to the end of the yard, isn't held, and isn't expected back" {
  tab = open_tab("/")
  tab.click("Change bib 3's stop")
  tab.click("Scratched here")
  tab.click("Save changes")
  expect tab.texts(css(".team .release")).last() == "Scratched"
  check_out(tab, 3)
  tab.click("Check in a team")
  tab.type("Bib or name", "June")
  expect tab.is_visible("No team on this list matches.")
}

test "a dog that wasn't dropped after all goes back in its team" {
  tab = open_tab("/")
  tab.click("Change bib 5's stop")
  tab.type("Dogs in", "1")
  tab.click("Save changes")
  expect problem(tab) == "A team has to keep at least one dog."
  tab.type("Dogs in", "15")
  tab.click("Dog 1 wasn't dropped")
  tab.click("Save changes")
  expect tab.texts(css(".team .facts"))[2] == "In Sun 20:25 · 15 dogs"
}

test "dogs can be added and removed in any order, and each keeps what was typed for it" {
  tab = open_tab("/")
  tab.click("Change bib 5's stop")
  for name in ["Moose", "Sky", "Rook"] {
    tab.click("Add a dropped dog")
    tab.type("Dog 2: name or tag", name)
    if name != "Rook" { tab.click("Dog 1 wasn't dropped") }
    wait(1s)
  }

  tab.type("Dog 1: reason", "Tired")
  tab.click("Save changes")
  tab.click("Dogs")
  expect tab.texts(css(".dog", showing: "Bib 5"))
    == ["Sky Tired Bib 5, Ingrid Moe Fly out", "Rook Bib 5, Ingrid Moe Fly out"]
}

test "two quick presses remove one dog, even if the browser doesn't take them for a double click" {
  tab = open_tab("/")
  drop_dog(tab, 5, "Moose")
  tab.click("Change bib 5's stop")
  tab.click("Dog 1 wasn't dropped")
  wait(300ms)
  tab.click("Dog 1 wasn't dropped")
  expect tab.count(css(".dog-row")) == 1 and tab.value("Dog 1: name or tag") == "Moose"
}

test "on a small phone, a double tap puts just one dropped dog back in its team" {
  set_time_limit(120s)
  (gap, with_vets, facts) = each(
    (120ms, "Juniper, Moose, Pepper", "In Sun 20:25 · 15 dogs · 1 dropped"),
    (300ms, "Juniper, Moose, Pepper", "In Sun 20:25 · 15 dogs · 1 dropped"),
    (1s, "Juniper, Pepper", "In Sun 20:25 · 16 dogs"),
  )
  tab = open_on_touch_screen(375, 667)
  drop_dog(tab, 5, "Moose")
  tab.click("Change bib 5's stop")
  wait(1s)
  tap_twice(tab, "Dog 1 wasn't dropped", gap)
  tab.click("Save changes")
  expect tab.texts(css(".team .facts"))[2] == facts
  tab.click("Dogs")
  expect tab.texts(css("[aria-label='With the vets'] h3")).sorted().join(", ") == with_vets
}

test "deleting a check-in under the wrong bib puts that team back on the trail" {
  tab = open_tab("/")
  open_check_in(tab, 9)
  tab.click("Record arrival")
  expect not tab.texts(css(".incoming h3")).has("Noor Hadley")
  tab.click("Change bib 9's stop")
  tab.click("Wrong team? Delete this stop")
  expect tab.texts(css(".incoming h3")).has("Noor Hadley")
  expect release_of(tab, "Noor Hadley") is none
}

test "a check-in under the wrong bib doesn't let that team off its rest and its adjustment" {
  tab = open_takotna(three_teams, required: :long)
  open_check_in(tab, 1)
  tab.type("Dogs in", "14")
  tab.click("Had their 24 hours")
  tab.click("Record arrival")
  tab.click("Change bib 1's stop")
  tab.click("Wrong team? Delete this stop")

  open_check_in(tab, 1)
  tab.type("Dogs in", "14")
  tab.click("Record arrival")
  expect release_of(tab, "Ada") == "Tue 09:20 may leave in 24 h 20 min"
}
