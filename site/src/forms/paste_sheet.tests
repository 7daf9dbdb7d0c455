import test_tabs { BrowserTab, css, open_tab }
import ../helpers { open_long_rest_takotna, paste_sheet, preview_sheet, release_of, sheet_a }

with test_tabs

// The summary, each team's card, and the bibs with no change.
fn preview(tab: BrowserTab) -> List<Text> { tab.texts(css(".preview > p, .effect")) }

// As in "June 05:07".
fn due(tab: BrowserTab) -> List<Text> {
  times = tab.texts(css(".due .big-time"))
  List.filled_by(times.size, i => "{tab.texts(css(".incoming h3"))[i]} {times[i]}")
}

fn june_on_the_roster(tab: BrowserTab) -> Text {
  tab.click("Setup")
  row = tab.texts(css("tbody tr"))[2]
  tab.click("Board")
  row
}

test "a sheet puts teams on the trail, and June isn't held again for her rest" {
  tab = open_long_rest_takotna()
  preview_sheet(tab, sheet_a)
  expect preview(tab) == [
    "3 teams will change. 2 lines are skipped.",
    "Ada bib 1 Goes on the trail: left at Sun 11:03 with 16 dogs.",
    "Tor bib 2 Goes on the trail: left at Sun 23:58 with 13 dogs.",
    "June bib 3 Goes on the trail: left at 02:52 with 15 dogs. Has had the 24-hour rest.",
    "Bib 5 Skipped: this bib isn't on the roster.",
    "Bib 7 Skipped: this bib isn't on the roster.",
    "No change for bib 4.",
  ]
  expect due(tab) == []
  tab.click("Save the sheet")
  expect due(tab) == ["Ada Sun 13:18", "Tor 02:13", "June 05:07"]

  tab.click("Check in bib 3")
  expect tab.value("Dogs in") == "15"
  tab.click("Record arrival")
  tab.click("Check in bib 2")
  tab.click("Record arrival")
  expect release_of(tab, "June") == "Free to go no rest due"
  expect release_of(tab, "Tor") == "Tue 09:28 may leave in 24 h 28 min"
}

test "a paste is one step of Undo, and the same sheet again is none" {
  tab = open_long_rest_takotna()
  paste_sheet(tab, sheet_a)
  saved = tab.stored(:unsent, "checkpoint")
  expect june_on_the_roster(tab) == "3 June 26 min, served 8 h"

  preview_sheet(tab, sheet_a)
  expect preview(tab) == [
    "Nothing is new. 2 lines are skipped.",
    "Bib 5 Skipped: this bib isn't on the roster.",
    "Bib 7 Skipped: this bib isn't on the roster.",
    "No change for bibs 1, 2, 3, 4.",
  ]
  tab.click("Done")
  expect saved is not none and tab.stored(:unsent, "checkpoint") == saved

  tab.click("Undo")
  expect tab.is_visible("Undone: McGrath's 03:00 sheet was pasted in.") and tab.is_disabled("Undo")
  expect due(tab) == [] and june_on_the_roster(tab) == "3 June 26 min 24 h and 8 h"
}

fn is_on_screen(tab: BrowserTab, button: Str) -> Bool {
  (box, dialog) = (tab.bounding_box(button), tab.bounding_box(css("dialog")))
  box.y >= 0.0 and box.y + box.height <= min(dialog.y + dialog.height, 640.0)
}

test "both halves fit a small phone on the practice night, however long the sheet is" {
  tab = open_tab("/")
  tab.resize(360, 640)
  lines = List.filled_by(40, i => "{i + 1} out 2027-03-01 01:00, 12 dogs, had both")
  preview_sheet(tab, "From Nikolai at 2027-03-01 02:00\n{lines.join("\n")}")
  expect is_on_screen(tab, "Save the sheet") and not tab.overflows_horizontally(css("dialog"))
  tab.click("Save the sheet")
  expect tab.count(css(".incoming")) == 10

  tab.click("Radio")
  tab.click("For the next checkpoint")
  expect is_on_screen(tab, "Done") and not tab.overflows_horizontally(css("dialog"))
}
