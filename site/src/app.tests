import test_tabs { css, open_tab, wait }
import ./helpers {
  check_in, check_out, drop_dog, give_penalty, open_takotna, release_of, start_reading,
  start_takotna, three_teams,
}

with test_tabs

test "the example in README.md runs as shown" {
  tab = open_takotna(three_teams)
  check_in(tab, 1, rest: "24-hour rest")
  expect release_of(tab, "Ada") == "Tue 09:20 may leave in 24 h 20 min"
  drop_dog(tab, 1, "Moose", reason: "Sore wrist")
  expect tab.texts(css(".team .facts")) == ["In 09:00 · 13 dogs · 1 dropped"]

  wait(5m)
  tab.click("Check out bib 1")
  expect tab.texts(css(".outlook strong")) == ["24 h 15 min early."]
  tab.click("Record early departure")
  expect tab.texts(css("#flags")) == ["Left early Ada bib 1 24 h 15 min early, out at 09:05"]

  start_reading(tab)
  expect tab.texts(css(".script p")) == [
    "This is Takotna checkpoint at 09:05.",
    "Bib 1, Ada. In at 09:00 with 14 dogs. Held until Tue 09:20 for the 24-hour rest. Dropped Moose (Sore wrist). Out at 09:05 with 13 dogs, 24 h 15 min early.",
    "We have 0 teams here with 0 dogs, and 1 dog with the vets.",
    "Takotna clear.",
  ]
  tab.click("I've read this out")
  expect tab.texts(css(".script p"))[1] == "Nothing new to report."
}

test "every screen fits a small phone" {
  tab = open_tab("/")
  tab.resize(360, 700)
  for it in Screen.all {
    tab.click(it.label)
    expect not tab.overflows_horizontally(css("html"))
  }
}

test "the light screen is remembered" {
  tab = open_tab("/?screen=setup")
  expect tab.count(css(".shell.dark")) == 1
  tab.click("Light screen, for daytime")
  tab.reload()
  expect tab.count(css(".shell.light")) == 1
}

test "nothing that a tired volunteer taps makes the page panic" {
  set_time_limit(120s)
  tab = open_tab(each("/", "/?screen=log", "/?screen=setup"))
  tab.run_random_steps(40)
}

test "on a phone, a button jumps past the yard to the teams that are coming in" {
  tab = open_tab("/")
  tab.resize(390, 800)
  expect tab.texts(css(".jumps button")) == ["4 coming in", "3 to wake"]
  tab.click("4 coming in")
  wait(1s)
  expect 0.0 < tab.bounding_box(css("#incoming")).y < 200.0
}

test "on a small phone, the message about one entry doesn't cover the next form's buttons" {
  set_time_limit(120s)
  tab = open_tab("/")
  (width, height) = each((375, 667), (667, 375))
  tab.resize(width, height)
  start_takotna(tab)
  for bib in 1..=2 { check_in(tab, bib) }
  give_penalty(tab, 1, "15")
  check_out(tab, 2)
  expect tab.is_visible("Bib 2 is out with 14 dogs.")

  // Pointing at a spot fails if anything covers it.
  tab.click("Check out bib 1")
  for button in [
    "Time out: 1 min later",
    "Dogs out: one more",
    "Cancel",
    "Record early departure",
  ] {
    for y in [4.0, 44.0] { tab.point_at(button, 24.0, y) }
  }

  tab.click("Record early departure")
  expect tab.is_visible("Bib 1 is out with 14 dogs, and flagged as 15 min early.")
}
