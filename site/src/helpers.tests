// Steps that the page tests share.
import test_tabs { BrowserTab, css, open_blank_tab, open_tab, wait }
import ./rules/race { Rest }

pub fn pick_team(tab: BrowserTab, bib: Int) {
  tab.type("Bib or name", "{bib}")
  tab.press("enter")
}

pub fn open_check_in(tab: BrowserTab, bib: Int) {
  tab.click("Check in a team")
  pick_team(tab, bib)
}

// What the yard says about when this musher may leave.
pub fn release_of(tab: BrowserTab, musher: Str) -> Text? {
  place = try tab.texts(css(".team h3")).find_where(it => it == musher)
  tab.texts(css(".team .release"))[place]
}

pub fn problem(tab: BrowserTab) -> Text { tab.texts(css("dialog .alert.danger")).join(" ") }

// Ada started 20 minutes before the last of these.
pub const three_teams = "1 Ada\n2 Tor\n11 Bea"

// Ada started 30 minutes before the last of these, and June 26.
pub const five_teams = "1 Ada\n2 Tor\n3 June\n4 Wes\n16 Ravi"

// Fills in the form for a real log, whose leg takes 135 minutes.
pub fn fill_in_takotna(tab: BrowserTab, teams: Str = three_teams) {
  tab.click("Start a real log")
  tab.type("This checkpoint", "Takotna")
  tab.type("Previous checkpoint", "McGrath")
  tab.type("Miles between them", "18")
  tab.paste("Teams", teams)
}

pub fn start_takotna(tab: BrowserTab) {
  fill_in_takotna(tab)
  tab.click("Start the log")
}

pub fn open_takotna(teams: Str, required: Rest? = none) -> BrowserTab {
  tab = open_tab("/")
  fill_in_takotna(tab, teams: teams)
  if required is some(rest) { tab.type("Required here", "The {rest.name} rest") }
  tab.click("Start the log")
  tab
}

pub fn roster_row(tab: BrowserTab, bib: Int) -> Text? {
  tab.click("Setup")
  row = tab.texts(css("tbody tr")).first_where(it => it.starts_with("{bib} "))
  tab.click("Board")
  row
}

pub fn toggle_on_roster(tab: BrowserTab, bib: Int, tick: Str) {
  for label in ["Setup", "Change team {bib}", tick, "Save changes", "Board"] { tab.click(label) }
}

pub fn check_in(tab: BrowserTab, bib: Int, rest: Str = "None") {
  open_check_in(tab, bib)
  tab.type("Dogs in", "14")
  tab.click(rest)
  tab.click("Record arrival")
}

// A check-out's button says whether it's early, so each of these two fails on the other kind.
pub fn check_out(tab: BrowserTab, bib: Int, time_out: Str? = none) {
  tab.click("Check out bib {bib}")
  if time_out is some(typed) { tab.type("Time out", typed) }
  tab.click("Record departure")
}

pub fn check_out_early(tab: BrowserTab, bib: Int) {
  tab.click("Check out bib {bib}")
  tab.click("Record early departure")
}

pub fn open_radioed(tab: BrowserTab, bib: Int) {
  tab.click("Add a radioed departure")
  pick_team(tab, bib)
}

// `toggle` is the label of an earlier rest to tick or untick.
pub fn radio(
  tab: BrowserTab,
  bib: Int,
  time_out: Str? = none,
  dogs: Int? = none,
  toggle: Str? = none,
) {
  open_radioed(tab, bib)
  if time_out is some(typed) { tab.type("Time out", typed) }
  if dogs is some(count) { tab.type("Dogs out", "{count}") }
  if toggle is some(tick) { tab.click(tick) }
  tab.click("Put on the trail")
}

// On the practice night Tor, bib 2, left 12 minutes before the end of his 8-hour rest.
pub fn open_tors_stop(tab: BrowserTab) {
  tab.click("Log")
  tab.click("Change bib 2's stop of Sun 16:10")
}

pub fn change_tors_stop(tab: BrowserTab, steps: fn()) {
  open_tors_stop(tab)
  steps()
  tab.click("Save changes")
}

pub fn give_penalty(tab: BrowserTab, bib: Int, minutes: Str) {
  tab.click("Change bib {bib}'s stop")
  tab.type("Penalty, in minutes", minutes)
  tab.click("Save changes")
}

pub fn wake(tab: BrowserTab, bib: Int, typed: Str) {
  tab.click("Wake-up for bib {bib}")
  tab.type("Wake at", typed)
  tab.click("Set wake-up")
}

pub fn drop_dog(tab: BrowserTab, bib: Int, name: Str, reason: Str? = none) {
  tab.click("Drop a dog from bib {bib}")
  tab.type("Dog: name or tag", name)
  if reason is some(usual) { tab.click(usual) }
  tab.click("Leave with the vets")
}

pub fn open_on_touch_screen(width: Int, height: Int) -> BrowserTab {
  tab = open_blank_tab()
  tab.add_touch_screen()
  tab.resize(width, height)
  tab.visit("/")
  tab
}

// The second tap is on the same spot of the screen, whatever has come to be there.
pub fn tap_twice(tab: BrowserTab, target: Str, gap: Duration) {
  surface = css(if tab.count(css("dialog")) > 0 { "dialog" } else { "html" })
  box = tab.bounding_box(target)
  for pause in [gap, 1s] {
    origin = tab.bounding_box(surface)
    (x, y) = (box.x + box.width / 2.0 - origin.x, box.y + box.height / 2.0 - origin.y)
    tab.finger_down(surface, x, y)
    tab.finger_up()
    wait(pause)
  }
}

pub fn start_reading(tab: BrowserTab) {
  tab.click("Radio")
  tab.click("Start reading")
}

pub fn read_out(tab: BrowserTab) {
  start_reading(tab)
  tab.click("I've read this out")
}

pub fn open_backup(tab: BrowserTab, text: Str) {
  tab.click("Setup")
  tab.add_file("backup.json", "application/json", text.bytes)
  tab.type("Open a backup", "backup.json")
}

// The practice night's sheet, once bib 3 has left at 02:52.
pub const sheet_a = """
  From McGrath at 2027-03-01 03:00
  1 out 2027-02-28 11:03, 16 dogs, had none
  2 out 2027-02-28 23:58, 13 dogs, had none
  3 out 2027-03-01 02:52, 15 dogs, had long
  4 here
  5 here
  7 here
  """

// The lines of this tab's own sheet, which has to be shown just as it's copied.
pub fn sheet_from(tab: BrowserTab) -> List<Text> {
  tab.click("Radio")
  tab.click("For the next checkpoint")
  lines = tab.texts(css(".sheet div"))
  expect tab.copied() == lines.join("\n")
  tab.click("Done")
  tab.click("Board")
  lines
}

pub fn preview_sheet(tab: BrowserTab, text: Str) {
  tab.click("Paste a sheet")
  tab.paste("Their text message", text)
}

pub fn paste_sheet(tab: BrowserTab, text: Str) {
  preview_sheet(tab, text)
  tab.click("Save the sheet")
}
