import test_tabs { css, open_tab, wait }

with test_tabs

test "the practice night lists its teams in the order in which they may leave" {
  tab = open_tab("/")
  expect tab.texts(css("#now")) == ["Mon 02:00"]
  expect tab.texts(css(".team h3")) == ["Wes Tallman", "June Ambrose", "Ingrid Moe", "Marta Reyes"]

  // Bib 3 came in at 02:26 on Sunday, and started 26 minutes ahead of bib 16.
  expect tab.texts(css(".team .facts"))[1] == "In Sun 02:26 · 15 dogs · 1 dropped"
  expect tab.texts(css(".team .release")) == [
    "Free to go no rest due",
    "02:52 may leave in 52 min",
    "04:25 may leave in 2 h 25 min",
    "13:38 may leave in 11 h 38 min",
  ]
  expect tab.texts(css(".team .rest")) == [
    "24-hour rest + 26 min start adjustment",
    "8-hour rest",
    "24-hour rest + 18 min start adjustment",
  ]
}

test "a team is free to go in the very minute that its wait ends" {
  tab = open_tab("/")
  wait(51m)
  expect tab.texts(css(".team .release"))[1] == "02:52 may leave in 1 min"
  expect tab.texts(css(".summary")) == ["1 free to go, 3 resting. Next off rest: bib 3 at 02:52"]
  expect tab.texts(css(".team.free h3")) == ["Wes Tallman"]
  wait(1m)
  expect tab.texts(css(".team.free h3")) == ["Wes Tallman", "June Ambrose"]
  expect tab.texts(css(".summary")) == ["2 free to go, 2 resting. Next off rest: bib 5 at 04:25"]
  expect tab.texts(css(".team .release"))[1] == "Free to go since 02:52"
}

test "a bar fills its rest first, and then its adjustment" {
  tab = open_tab("/")
  filled = css(".team:nth-child(2) .stretch:first-child div")
  adjustment = css(".team:nth-child(2) .stretch:last-child div")
  expect tab.attribute(filled, "style") == "width: 98%;"
  expect tab.attribute(adjustment, "style") == "width: 0%;"
  tab.click("Skip 15 min")
  tab.click("Skip 15 min")
  expect tab.attribute(filled, "style") == "width: 100%;"
  expect tab.attribute(adjustment, "style") == "width: 15%;"
}

test "a bar's two stretches are as long as the rest and the adjustment" {
  tab = open_tab("/")
  expect tab.attribute(css(".team:nth-child(2) .stretch:first-child"), "style")
    == "flex-grow: 1440;"
  expect tab.attribute(css(".team:nth-child(2) .stretch:last-child"), "style") == "flex-grow: 26;"
}
