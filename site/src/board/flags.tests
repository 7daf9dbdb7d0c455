// In the practice night, bib 2 left 12 minutes before the end of its 8-hour rest.
import test_tabs { BrowserTab, css, open_tab, wait }
import ../helpers {
  change_tors_stop, check_in, check_out, check_out_early, open_tors_stop, read_out, start_takotna,
  toggle_on_roster,
}

with test_tabs

// Where the page shows bib 2's flag.
fn flagged_on(tab: BrowserTab) -> List<Text> {
  var screens = List<Text>()
  for (screen, part) in [("Board", ".flag"), ("Log", "tbody tr"), ("Radio", ".script p")] {
    tab.click(screen)
    if tab.texts(css(part)).any(it => it.contains("Tor Eriksen") and it.contains(" 12 min early")) {
      screens.push(screen)
    }
  }

  screens
}

type Clearing =
  | time_in
  | time_out
  | no_rest
  | scratched
  | not_left
  | deleted
  | had_rest_earlier
  | shorter_rest

test "each change that README.md lists can clear a flag and leaves a record, and Undo brings it back" {
  set_time_limit(120s)
  clearing = each(Clearing.all)
  tab = open_tab("/")
  match clearing {
    :time_in => change_tors_stop(tab, () => tab.type("Time in", "1558"))
    :time_out => change_tors_stop(tab, () => tab.type("Time out", "0010"))
    :no_rest => change_tors_stop(tab, () => tab.click("None"))
    :scratched => change_tors_stop(tab, () => tab.click("Scratched here"))
    :not_left => change_tors_stop(tab, () => tab.click("Has left"))
    :deleted => {
      open_tors_stop(tab)
      tab.click("Wrong team? Delete this stop")
    }
    :had_rest_earlier => toggle_on_roster(tab, 2, "Had their 8 hours")
    :shorter_rest => {
      tab.click("Setup")
      tab.click("Change the rules")
      tab.type("Short rest, in hours", "7")
      tab.click("Save changes")
    }
  }

  expect flagged_on(tab) == []
  tab.click("Log")
  expect tab.texts(css(".cleared strong")) == ["12 min early"]
  tab.click("Board")
  expect tab.count(css(".flag")) == 0
  tab.click("Undo")
  expect flagged_on(tab) == ["Board", "Log", "Radio"]
}

// The claims say which changes keep a flag. This checks that the forms send no more than was typed.
test "forms that are saved with other things changed leave a flag alone" {
  tab = open_tab("/")
  change_tors_stop(tab, () => {
    tab.click("Dog 1 wasn't dropped")
    tab.click("Dogs out: one more")
  })

  expect tab.is_visible("Bib 2's stop was changed.")

  tab.click("Setup")
  tab.click("Change team 2")
  tab.type("Musher", "Tor Eriksen Jr")
  tab.click("Save changes")
  tab.click("Change the rules")
  tab.type("Miles between them", "50")
  tab.click("Save changes")
  expect tab.is_visible("McGrath, 50 miles from Nikolai")
  expect flagged_on(tab) == ["Board", "Log", "Radio"]
}

test "a team that comes back and takes its whole rest is still flagged for leaving early" {
  tab = open_tab("/")
  check_in(tab, 2, rest: "8-hour rest")
  wait(8h)
  check_out(tab, 2)
  tab.click("Log")
  expect tab.texts(css("tbody tr"))[0].ends_with("Rest complete")
  expect flagged_on(tab) == ["Board", "Log", "Radio"]
}

test "a flag that headquarters has heard of is taken back over the radio when it's cleared" {
  tab = open_tab("/")
  read_out(tab)
  change_tors_stop(tab, () => tab.click("None"))
  tab.click("Radio")
  expect tab.texts(css(".script p"))[1]
    == "Bib 2, Tor Eriksen. Disregard “Held until 00:10.” Disregard “Out at Sun 23:58 with 13 dogs, 12 min early.” Out at Sun 23:58 with 13 dogs."
}

test "correcting or deleting an earlier stop can clear or add the flag on a later one" {
  tab = open_tab("/")
  start_takotna(tab)
  check_in(tab, 1)
  wait(8h)
  check_out(tab, 1)
  check_in(tab, 1, rest: "8-hour rest")
  check_out_early(tab, 1)
  expect tab.texts(css(".flag")) == ["Ada bib 1 8 h early, out at 17:00"]

  tab.click("Log")
  tab.click("Change bib 1's stop of 09:00")
  tab.click("8-hour rest")
  tab.click("Save changes")
  expect tab.count(css(".badge.danger")) == 0
  tab.click("Change bib 1's stop of 09:00")
  tab.click("Wrong team? Delete this stop")
  expect tab.texts(css(".badge.danger")) == ["Left 8 h early"]
}
