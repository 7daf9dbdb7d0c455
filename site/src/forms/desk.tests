// A form can be left open in one tab while the work goes on in another.
import test_tabs { BrowserTab, css, open_tab }
import ../helpers { check_in, pick_team, start_takotna }

with test_tabs

table LeftOpen | screen: Str | opener: Str                   | accept: Str {
  rules        | "setup"     | "Change the rules"            | "Save changes"
  team         | "setup"     | "Change team 2"               | "Save changes"
  radioed      | "board"     | "Change bib 2's radioed time" | "Put on the trail"
  arrival      | "board"     | "Check in bib 2"              | "Record arrival"
  wake_up      | "board"     | "Wake-up for bib 1"           | "Set wake-up"
  stop         | "board"     | "Change bib 1's stop"         | "Save changes"
  departure    | "board"     | "Check out bib 1"             | "Record departure"
}

// Bib 1 is here, and bib 2 is on the trail.
fn begin_night() -> BrowserTab {
  tab = open_tab("/")
  start_takotna(tab)
  check_in(tab, 1)
  tab.click("Add a radioed departure")
  pick_team(tab, 2)
  tab.type("Dogs out", "12")
  tab.click("Put on the trail")
  tab
}

fn tab_with(kind: LeftOpen) -> BrowserTab {
  tab = open_tab("/?screen={kind.screen}")
  tab.click(kind.opener)
  tab
}

test "no form that was left open undoes what has been entered since" {
  set_time_limit(120s)
  (used, field, typed, screen, shown) = each(
    (LeftOpen.rules, "Miles between them", "19", "setup", "19 miles"),
    (:rules, "Last bib to start", "20", "setup", "bib 20 went last"),
    (:team, "Musher", "Tora", "setup", "Tora"),
    (:team, "Had their 24 hours", "", "setup", "18 min, served"),
    (:radioed, "Time out", "0750", "board", "Estimates allow 1 h 10 min,"),
    (:wake_up, "Sleeping where", "Church", "board", "Church"),
    (:stop, "Time in", "0830", "log", "08:30"),
  )
  busy = begin_night()
  left_open = LeftOpen.all.map(kind => tab_with(kind))

  busy.visit("/?screen={used.screen}")
  busy.click(used.opener)
  if typed.is_empty() { busy.click(field) } else { busy.type(field, typed) }
  busy.click(used.accept)
  busy.close()

  for i, kind in LeftOpen.all {
    // Leaving is meant to take a musher off the wake-up list.
    if (used, kind) != (:wake_up, :departure) { left_open[i].click(kind.accept) }
    left_open[i].close()
  }

  expect open_tab("/?screen={screen}").has_text(css("main"), shown)
}

test "a form about a deleted stop doesn't come back when the team does" {
  busy = begin_night()
  idle = tab_with(:departure)
  busy.click("Change bib 1's stop")
  busy.click("Wrong team? Delete this stop")
  check_in(busy, 1)
  expect idle.count(css("dialog")) == 0
}

test "a form closes for good when what it's about goes, and only then" {
  set_time_limit(120s)
  busy = begin_night()
  left_open = LeftOpen.all.map(kind => tab_with(kind))
  busy.click("Change bib 1's stop")
  busy.click("Wrong team? Delete this stop")
  busy.click("Undo")
  expect left_open.map(tab => tab.count(css("dialog"))) == [1, 1, 1, 1, 0, 0, 0]

  busy.click("Setup")
  busy.click("Change team 2")
  busy.click("Out of the race? Remove this team")
  busy.click("Undo")
  expect left_open.map(tab => tab.count(css("dialog"))) == [1, 0, 0, 0, 0, 0, 0]
}
