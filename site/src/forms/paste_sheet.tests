import test_tabs { BrowserTab, css, open_tab, wait }
import ../helpers {
  check_out, five_teams, open_backup, open_check_in, open_takotna, paste_sheet, preview_sheet,
  problem, radio, release_of, roster_row, sheet_a, sheet_from, toggle_on_roster,
}

with test_tabs

// The summary, each team's card, and the bibs with no change.
fn preview(tab: BrowserTab) -> List<Text> { tab.texts(css(".preview > p, .effect")) }

// As in "June 05:07".
fn due(tab: BrowserTab) -> List<Text> {
  times = tab.texts(css(".due .big-time"))
  List.filled_by(times.size, i => "{tab.texts(css(".incoming h3"))[i]} {times[i]}")
}

test "a sheet puts teams on the trail, and June isn't held again for her rest" {
  tab = open_takotna(five_teams, required: :long)
  preview_sheet(tab, sheet_a)
  expect preview(tab) == [
    "3 teams will change. 2 lines are skipped.",
    "Ada bib 1 Goes on the trail: left at Sun 11:03 with 16 dogs.",
    "Tor bib 2 Goes on the trail: left at Sun 23:58 with 13 dogs.",
    "June bib 3 Goes on the trail: left at 02:52 with 15 dogs. Has had the 24-hour rest.",
    "Bib 5 Skipped: this bib isn't on the roster.",
    "Bib 7 Skipped: this bib isn't on the roster.",
    "No change for bib 4.",
  ]
  expect due(tab) == []
  tab.click("Save the sheet")
  expect due(tab) == ["Ada Sun 13:18", "Tor 02:13", "June 05:07"]

  tab.click("Check in bib 3")
  expect tab.value("Dogs in") == "15"
  tab.click("Record arrival")
  tab.click("Check in bib 2")
  tab.click("Record arrival")
  expect release_of(tab, "June") == "Free to go no rest due"
  expect release_of(tab, "Tor") == "Tue 09:28 may leave in 24 h 28 min"
}

test "a paste is one step of Undo, and the same sheet again is none" {
  tab = open_takotna(five_teams, required: :long)
  paste_sheet(tab, sheet_a)
  saved = tab.stored(:unsent, "checkpoint")
  expect roster_row(tab, 3) == "3 June 26 min, served 8 h"

  preview_sheet(tab, sheet_a)
  expect preview(tab) == [
    "Nothing is new. 2 lines are skipped.",
    "Bib 5 Skipped: this bib isn't on the roster.",
    "Bib 7 Skipped: this bib isn't on the roster.",
    "No change for bibs 1, 2, 3, 4.",
  ]
  tab.click("Done")
  expect saved is not none and tab.stored(:unsent, "checkpoint") == saved

  tab.click("Undo")
  expect tab.is_visible("Undone: McGrath's 03:00 sheet was pasted in.") and tab.is_disabled("Undo")
  expect due(tab) == [] and roster_row(tab, 3) == "3 June 26 min 24 h and 8 h"
}

const correction =
  "from mcgrath at 2027-03-01 03:10\n2 here\n3 out 2027-03-01 02:50, 15 dogs, had none"

const too_old =
  "Line 1, “From McGrath at 2027-03-01 03:00”: It's older than a sheet that has already been saved."

test "a later sheet corrects an earlier one, which is then refused" {
  tab = open_takotna(five_teams, required: :long)
  paste_sheet(tab, sheet_a)
  preview_sheet(tab, correction)
  expect preview(tab) == [
    "2 teams will change.",
    "Tor bib 2 Comes off the trail: still at McGrath.",
    "June bib 3 Stays on the trail: left at 02:50 with 15 dogs, not at 02:52 with 15 dogs. Owes the 24-hour rest again.",
  ]
  tab.click("Save the sheet")
  expect roster_row(tab, 3) == "3 June 26 min 24 h and 8 h"

  for _ in 0..2 {
    paste_sheet(tab, sheet_a)
    expect problem(tab) == too_old and due(tab) == ["Ada Sun 13:18", "June 05:05"]
    tab.reload()
  }
}

test "a sheet doesn't take away a rest that was ticked on the roster, and says so" {
  tab = open_takotna(five_teams, required: :long)
  toggle_on_roster(tab, 3, "Had their 24 hours")
  paste_sheet(tab, sheet_a)
  preview_sheet(tab, correction)
  expect tab.texts(css(".effect .warning")) == [
    "Had neither rest by this sheet, but the 24-hour rest by the roster. Only the roster in Setup can change that.",
  ]
  tab.click("Save the sheet")
  expect roster_row(tab, 3) == "3 June 26 min, served 8 h"
}

// June's long rest is ticked on the roster, and she's then radioed out at 08:00.
fn radio_june_after_a_tick(is_unticked: Bool) -> BrowserTab {
  tab = open_takotna(five_teams, required: :long)
  toggle_on_roster(tab, 3, "Had their 24 hours")
  radio(
    tab,
    3,
    time_out: "0800",
    dogs: 15,
    toggle: if is_unticked { "Had their 24 hours" } else { none },
  )
  tab
}

const june_had_none = "From McGrath at 2027-03-01 08:30\n3 out 2027-03-01 08:00, 15 dogs, had none"

test "a sheet doesn't bring back a roster's tick that the radioed form took off" {
  (is_unticked, had, said, release) = each(
    (true, "none", "Nothing is new. No change for bib 3.", "Tue 09:26 may leave in 24 h 26 min"),
    (
      true,
      "long",
      "1 team will change. June bib 3 Has had the 24-hour rest.",
      "Free to go no rest due",
    ),
    (
      false,
      "none",
      "Nothing is new. June bib 3 Had neither rest by this sheet, but the 24-hour rest by the roster. Only the roster in Setup can change that.",
      "Free to go no rest due",
    ),
  )
  tab = radio_june_after_a_tick(is_unticked)
  preview_sheet(tab, june_had_none.replace("none", had))
  expect preview(tab).join(" ") == said
  tab.click("Save the sheet")
  tab.click("Check in bib 3")
  tab.click("Record arrival")
  expect release_of(tab, "June") == release
}

test "a line that takes a team off the trail doesn't bring that tick back either" {
  tab = radio_june_after_a_tick(true)
  paste_sheet(tab, "From McGrath at 2027-03-01 08:30\n3 {each("here", "scratched")}")
  expect due(tab) == [] and roster_row(tab, 3) == "3 June 26 min 24 h and 8 h"
}

test "a newer sheet with nothing new keeps out an older one, in a backup too, until it's undone" {
  tab = open_takotna(five_teams, required: :long)
  preview_sheet(tab, "From McGrath at 2027-03-01 03:01\n3 scratched")
  expect preview(tab) == ["Nothing is new.", "No change for bib 3."]
  tab.click("Save the sheet")
  tab.click("Setup")
  tab.click("Download a backup")

  next_shift = open_tab("/", browser: "next shift")
  open_backup(next_shift, tab.downloads()[0].text())
  next_shift.click("Board")
  paste_sheet(next_shift, sheet_a)
  expect problem(next_shift) == too_old

  tab.click("Undo")
  tab.click("Board")
  paste_sheet(tab, sheet_a)
  expect due(tab).size == 3
}

test "a team that was radioed out after the sheet was written is skipped" {
  (left, said, still_due) = each(
    ("0301", "Wes bib 4 Skipped: radioed out at 03:01, after this sheet was written.", "Wes 05:16"),
    ("0300", "Wes bib 4 Comes off the trail: still at McGrath.", ""),
  )
  tab = open_takotna(five_teams, required: :long)
  radio(tab, 4, time_out: left)
  preview_sheet(tab, sheet_a)
  expect preview(tab)[4] == said
  tab.click("Save the sheet")
  expect due(tab)[3..].join(", ") == still_due
}

test "a sheet that comes late warns of what differs, and only times the run" {
  tab = open_takotna(five_teams, required: :long)
  open_check_in(tab, 3)
  tab.type("Time in", "0522")
  tab.type("Dogs in", "14")
  tab.click("Record arrival")
  expect release_of(tab, "June") == "Tue 05:48 may leave in 20 h 48 min"

  preview_sheet(tab, sheet_a)
  expect tab.texts(css(".effect:first-child > *")) == [
    "June bib 3",
    "Already checked in, so only the radioed departure changes: left at 02:52 with 15 dogs.",
    "Left with 15 dogs, but was checked in with 14.",
    "Had the 24-hour rest by this sheet, but neither rest by the roster. Only the roster in Setup can change that.",
  ]
  tab.click("Save the sheet")
  expect tab.texts(css(".team .facts")) == ["In 05:22 · 14 dogs"]
  expect release_of(tab, "June") == "Tue 05:48 may leave in 20 h 48 min"
  expect due(tab) == ["Ada Sun 13:33", "Tor 02:28"]

  toggle_on_roster(tab, 3, "Had their 24 hours")
  expect release_of(tab, "June") == "Free to go no rest due"
}

test "a late line is compared with the first check-in, and the rests from before it" {
  tab = open_takotna(five_teams, required: :long)
  paste_sheet(tab, sheet_a)
  tab.click("Check in bib 3")
  tab.click("8-hour rest")
  tab.click("Record arrival")
  wait(8h)
  check_out(tab, 3)
  open_check_in(tab, 3)
  tab.type("Dogs in", "14")
  tab.click("Record arrival")
  preview_sheet(tab, sheet_a)
  expect preview(tab).last() == "No change for bibs 1, 2, 3, 4."
}

fn takotna_expecting_ada_and_tor() -> BrowserTab {
  tab = open_takotna(five_teams)
  paste_sheet(tab, """
    From McGrath at 2027-03-01 08:30
    1 out 2027-03-01 06:30, 15 dogs, had both
    2 out 2027-03-01 06:20, 14 dogs, had short
    """)
  tab
}

test "the first team in from a sheet sets the estimate for the next" {
  tab = takotna_expecting_ada_and_tor()
  expect tab.texts(css(".pace"))
    == ["Estimates allow 2 h 15 min, at 8 mph, until a team has been timed."]
  tab.click("Check in bib 1")
  expect tab.texts(css(".choices button")) == ["None"]
  tab.click("Record arrival")
  expect tab.texts(css(".pace")) == ["Estimates allow 2 h 30 min, as the one run so far took."]
  expect due(tab) == ["Tor 08:50"]
  tab.click("Radio")
  expect tab.has_text(css(".script"), "Next in should be bib 2, any time now.")
}

test "a later sheet takes back the rests of a team on the trail, and only warns about one that's in" {
  tab = takotna_expecting_ada_and_tor()
  tab.click("Check in bib 1")
  tab.click("Record arrival")
  preview_sheet(
    tab,
    "From McGrath at 2027-03-01 08:45\n1 out 2027-03-01 06:30, 15 dogs, had none\n2 scratched",
  )
  expect preview(tab) == [
    "1 team will change.",
    "Ada bib 1 Had neither rest by this sheet, but both rests by the roster. Only the roster in Setup can change that.",
    "Tor bib 2 Comes off the trail: scratched. Owes the 8-hour rest again.",
  ]
}

test "a sheet with one fault puts nobody on the trail" {
  (sound, broken, said) = each(
    (sheet_a, "", "Paste the sheet into the box first."),
    (
      "From McGrath at 2027-03-01 03:00\n",
      "",
      "Line 1, “1 out 2027-02-28 11:03, 16 dogs, had none”: The heading is missing.",
    ),
    ("From McGrath", "From Nikolai", "Line 1, “From Nikolai at 2027-03-01 03:00”: The previous"),
    ("03:00", "09:01", "Line 1, “From McGrath at 2027-03-01 09:01”: That time hasn't come yet."),
    (
      "02:52",
      "03:01",
      "Line 4, “3 out 2027-03-01 03:01, 15 dogs, had long”: That time out is after",
    ),
    ("15 dogs", "0 dogs", "Line 4, “3 out 2027-03-01 02:52, 0 dogs, had long”: A team has from 1"),
    (
      "15 dogs",
      "31 dogs",
      "Line 4, “3 out 2027-03-01 02:52, 31 dogs, had long”: A team has from 1",
    ),
    ("had long", "had", "Line 4, “3 out 2027-03-01 02:52, 15 dogs, had”: It can't be read."),
    ("7 here", "7 here\n3 here", "Line 8, “3 here”: Bib 3 already has a line."),
  )
  tab = open_takotna(five_teams, required: :long)
  preview_sheet(tab, sheet_a.replace(sound, broken))
  before_saving = problem(tab)
  tab.click("Save the sheet")
  expect problem(tab).starts_with(said) and preview(tab) == []
  expect before_saving == if sound == sheet_a { "" } else { problem(tab) }
  tab.click("Cancel")
  expect due(tab) == [] and tab.is_disabled("Undo")
}

test "the rests that were handed in are handed on, with one that's finished here" {
  (stay, button, line) = each(
    (480m, "Record departure", "3 out 2027-03-01 17:00, 15 dogs, had both"),
    (479m, "Record early departure", "3 out 2027-03-01 16:59, 15 dogs, had long"),
  )
  tab = open_takotna(five_teams, required: :long)
  paste_sheet(tab, sheet_a)
  tab.click("Check in bib 3")
  tab.click("8-hour rest")
  tab.click("Record arrival")
  wait(stay)
  tab.click("Check out bib 3")
  tab.click(button)
  wait(8h - stay)
  expect sheet_from(tab) == ["From Takotna at 2027-03-01 17:00", line]
}

fn is_on_screen(tab: BrowserTab, button: Str) -> Bool {
  (box, dialog) = (tab.bounding_box(button), tab.bounding_box(css("dialog")))
  box.y >= 0.0 and box.y + box.height <= min(dialog.y + dialog.height, 640.0)
}

test "both halves fit a small phone on the practice night, however long the sheet is" {
  tab = open_tab("/")
  tab.resize(360, 640)
  lines = List.filled_by(40, i => "{i + 1} out 2027-03-01 01:00, 12 dogs, had both")
  preview_sheet(tab, "From Nikolai at 2027-03-01 02:00\n{lines.join("\n")}")
  expect is_on_screen(tab, "Save the sheet") and not tab.overflows_horizontally(css("dialog"))
  tab.click("Save the sheet")
  expect tab.count(css(".incoming")) == 10

  tab.click("Radio")
  tab.click("For the next checkpoint")
  expect is_on_screen(tab, "Done") and not tab.overflows_horizontally(css("dialog"))
}
