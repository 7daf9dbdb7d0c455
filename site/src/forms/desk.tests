// A form can be left open in one tab while the work goes on in another.
import test_tabs { BrowserTab, css, open_tab }
import ../helpers {
  check_in, check_out_early, drop_dog, give_penalty, open_check_in, open_radioed, paste_sheet,
  preview_sheet, problem, radio, release_of, start_takotna,
}

with test_tabs

const changed_meanwhile = "This was changed in another tab. Cancel, and open it again."

table LeftOpen | screen: Str | opener: Str                   | accept: Str {
  rules        | "setup"     | "Change the rules"            | "Save changes"
  team         | "setup"     | "Change team 2"               | "Save changes"
  radioed      | "board"     | "Change bib 2's radioed time" | "Put on the trail"
  arrival      | "board"     | "Check in bib 2"              | "Record arrival"
  wake_up      | "board"     | "Wake-up for bib 1"           | "Set wake-up"
  stop         | "board"     | "Change bib 1's stop"         | "Save changes"
  departure    | "board"     | "Check out bib 1"             | "Record departure"
}

// Bib 1 is here, and bib 2 is on the trail.
fn begin_night() -> BrowserTab {
  tab = open_tab("/")
  start_takotna(tab)
  check_in(tab, 1)
  radio(tab, 2, dogs: 12)
  tab
}

fn tab_with(kind: LeftOpen) -> BrowserTab {
  tab = open_tab("/?screen={kind.screen}")
  tab.click(kind.opener)
  tab
}

test "no form that was left open undoes what has been entered since" {
  set_time_limit(120s)
  (used, field, typed, screen, shown) = each(
    (LeftOpen.rules, "Miles between them", "19", "setup", "19 miles"),
    (:rules, "Last bib to start", "20", "setup", "bib 20 went last"),
    (:team, "Musher", "Tora", "setup", "Tora"),
    (:team, "Had their 24 hours", "", "setup", "18 min, served"),
    (:radioed, "Time out", "0750", "board", "Estimates allow 1 h 10 min,"),
    (:wake_up, "Sleeping where", "Church", "board", "Church"),
    (:stop, "Time in", "0830", "log", "08:30"),
  )
  busy = begin_night()
  left_open = LeftOpen.all.map(kind => tab_with(kind))

  busy.visit("/?screen={used.screen}")
  busy.click(used.opener)
  if typed.is_empty() { busy.click(field) } else { busy.type(field, typed) }
  busy.click(used.accept)
  busy.close()

  for i, kind in LeftOpen.all {
    // Leaving is meant to take a musher off the wake-up list.
    if (used, kind) != (:wake_up, :departure) { left_open[i].click(kind.accept) }
    left_open[i].close()
  }

  expect open_tab("/?screen={screen}").has_text(css("main"), shown)
}

test "a form about a deleted stop doesn't come back when the team does" {
  busy = begin_night()
  idle = tab_with(:departure)
  busy.click("Change bib 1's stop")
  busy.click("Wrong team? Delete this stop")
  check_in(busy, 1)
  expect idle.count(css("dialog")) == 0
}

test "a form closes for good when what it's about goes, and only then" {
  set_time_limit(120s)
  busy = begin_night()
  left_open = LeftOpen.all.map(kind => tab_with(kind))
  busy.click("Change bib 1's stop")
  busy.click("Wrong team? Delete this stop")
  busy.click("Undo")
  expect left_open.map(tab => tab.count(css("dialog"))) == [1, 1, 1, 1, 0, 0, 0]

  busy.click("Setup")
  busy.click("Change team 2")
  busy.click("Out of the race? Remove this team")
  busy.click("Undo")
  expect left_open.map(tab => tab.count(css("dialog"))) == [1, 0, 0, 0, 0, 0, 0]
}

test "two tabs can't both check a team in, check it out, or save over each other" {
  (one, other) = (open_tab("/"), open_tab("/"))
  start_takotna(one)
  open_check_in(other, 1)
  check_in(one, 1)
  other.click("Dogs in: one more")
  other.click("Record arrival")
  expect problem(other) == "This team is already checked in."

  other.click("Cancel")
  other.click("Change bib 1's stop")
  drop_dog(one, 1, "Moose")
  other.click("Save changes")
  expect problem(other) == changed_meanwhile

  other.click("Cancel")
  for tab in [one, other] { tab.click("Check out bib 1") }
  for tab in [one, other] { tab.click("Record departure") }
  expect problem(other) == "This team has already been checked out."
}

test "a radioed time from a form that was left open doesn't undo the rests given at check-in" {
  (one, other) = (open_tab("/"), open_tab("/"))
  start_takotna(one)
  open_radioed(other, 1)
  expect other.is_visible("Had their 24 hours")

  open_check_in(one, 1)
  one.type("Dogs in", "14")
  one.click("Had their 24 hours")
  one.click("Record arrival")
  expect not other.is_visible("Had their 24 hours")
  other.click("Put on the trail")
  one.click("Setup")
  expect one.texts(css("tbody tr"))[0] == "1 Ada 20 min, served 8 h"
}

test "a check-in from a form that was left open doesn't clear the flag on an earlier stop" {
  (one, other) = (open_tab("/"), open_tab("/"))
  start_takotna(one)
  open_check_in(other, 1)
  other.type("Dogs in", "14")
  other.click("Had their 8 hours")

  check_in(one, 1, rest: "8-hour rest")
  check_out_early(one, 1)
  other.click("Record arrival")
  expect one.texts(css(".team h3")) == ["Ada"]
  expect one.texts(css(".flag")) == ["Ada bib 1 8 h early, out at 09:00"]
}

test "a name that's mended in a form that was left open doesn't undo the rests given at check-in" {
  (one, other) = (open_tab("/"), open_tab("/?screen=setup"))
  start_takotna(one)
  other.click("Change team 1")
  open_check_in(one, 1)
  one.type("Dogs in", "14")
  one.click("Had their 24 hours")
  one.click("Record arrival")

  other.type("Musher", "Ada Kalluk")
  other.click("Save changes")
  one.click("Setup")
  expect one.texts(css("tbody tr"))[0].ends_with(" 20 min, served 8 h")
}

test "a distance that's mended in a form that was left open doesn't undo a change of the rules" {
  (one, other) = (open_tab("/?screen=setup"), open_tab("/?screen=setup"))
  start_takotna(one)
  for tab in [one, other] { tab.click("Change the rules") }
  one.type("Last bib to start", "20")
  one.click("Save changes")

  other.type("Miles between them", "19")
  other.click("Save changes")
  expect one.texts(css("tbody tr"))[0] == "1 Ada 38 min 24 h and 8 h"
  expect problem(other) == changed_meanwhile

  other.click("Cancel")
  other.click("Change the rules")
  other.type("Miles between them", "19")
  other.click("Save changes")
  expect one.is_visible("Takotna, 19 miles from McGrath")
}

test "a Change form that was left open can't drop a penalty from another tab" {
  tab = open_tab("/")
  start_takotna(tab)
  check_in(tab, 1)
  tab.click("Change bib 1's stop")
  give_penalty(open_tab("/"), 1, "15")
  tab.click("Save changes")
  expect problem(tab) == changed_meanwhile
  tab.click("Cancel")
  expect release_of(tab, "Ada") == "09:15 may leave in 15 min"
}

const tor_is_out = "From McGrath at 2027-03-01 09:00\n2 out 2027-03-01 08:00, 12 dogs, had long"

test "a form that was left open doesn't undo the rests that a sheet has brought" {
  kind = each(LeftOpen.team, :radioed, :arrival)
  busy = begin_night()
  idle = tab_with(kind)
  paste_sheet(busy, tor_is_out)
  idle.click(kind.accept)
  expect problem(idle) == changed_meanwhile
  busy.click("Setup")
  expect busy.texts(css("tbody tr"))[1] == "2 Tor 18 min, served 8 h"
}

test "a sheet that was left open is refused if it would replace a newer radioed time, and only then" {
  (text, said, left) = each(
    (tor_is_out, changed_meanwhile, "Left 07:50"),
    (tor_is_out.replace("\n2", "\n11"), "", "Left 07:50, Left 08:00"),
  )
  (busy, idle) = (begin_night(), open_tab("/"))
  preview_sheet(idle, text)
  busy.click("Change bib 2's radioed time")
  busy.type("Time out", "0750")
  busy.click("Put on the trail")
  idle.click("Save the sheet")
  expect problem(idle) == said and busy.texts(css(".incoming .left")).join(", ") == left
}

test "a sheet that was left open has come late, if its team is checked in meanwhile" {
  (busy, idle) = (begin_night(), open_tab("/"))
  preview_sheet(idle, tor_is_out)
  expect idle.count(css(".effect .warning")) == 0
  busy.click("Check in bib 2")
  busy.click("Record arrival")
  expect idle.count(css(".effect .warning")) == 1
  idle.click("Save the sheet")
  busy.click("Setup")
  expect problem(idle) == "" and busy.texts(css("tbody tr"))[1] == "2 Tor 18 min 24 h and 8 h"
}

test "of two tabs with a sheet open, the second finds it saved, or its own out of date" {
  (busy, same, older) = (begin_night(), open_tab("/"), open_tab("/"))
  preview_sheet(same, tor_is_out)
  preview_sheet(older, "From McGrath at 2027-03-01 08:59\n2 here")
  paste_sheet(busy, tor_is_out)
  same.click("Done")
  older.click("Save the sheet")
  expect problem(older).ends_with("It's older than a sheet that has already been saved.")
  expect busy.texts(css(".incoming .left")) == ["Left 08:00"] and not busy.is_disabled("Undo")
}
