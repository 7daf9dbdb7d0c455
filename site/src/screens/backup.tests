import test_tabs { css, open_tab }
import ../helpers { check_in, check_out, open_backup, release_of, start_takotna }

with test_tabs

// A log in which Ada is resting and Tor has been and gone.
fn a_backup() -> Text {
  tab = open_tab("/", browser: "night shift")
  start_takotna(tab)
  check_in(tab, 1, rest: "24-hour rest")
  check_in(tab, 2)
  check_out(tab, 2)
  tab.click("Setup")
  tab.click("Download a backup")
  expect tab.downloads()[0].name == "Takotna 2027-03-01 0900.json"
  tab.downloads()[0].text()
}

test "a backup carries the log to another device" {
  tab = open_tab("/")
  open_backup(tab, a_backup())
  tab.click("Board")
  expect release_of(tab, "Ada") == "Tue 09:20 may leave in 24 h 20 min"
}

test "a backup replaces a real log only after a yes" {
  backup = a_backup()
  tab = open_tab("/")
  start_takotna(tab)
  open_backup(tab, backup)
  tab.click("Cancel")
  tab.click("Board")
  expect release_of(tab, "Ada") is none
  open_backup(tab, backup)
  tab.click("Replace")
  tab.click("Board")
  expect release_of(tab, "Ada") is not none
}

test "a file that isn't a log, or in which a dog is missing, is turned away" {
  text = each("", "[]", a_backup().replace(`"dogs":14`, `"dogs":13`))
  tab = open_tab("/")
  open_backup(tab, text)
  expect tab.is_visible("That file isn't a checkpoint log, or it doesn't add up.")
  expect tab.count(css(".practice")) == 1
}

test "erasing asks first, and goes back to practice" {
  tab = open_tab("/?screen=setup")
  start_takotna(tab)
  tab.click("Erase this log")
  tab.click("Cancel")
  expect tab.count(css(".practice")) == 0
  tab.click("Erase this log")
  tab.click("Erase")
  tab.reload()
  expect tab.count(css(".practice")) == 1
}

test "a saved log that can't be read isn't passed over in silence" {
  tab = open_tab("/")
  tab.store(:unsent, "checkpoint", `{"log":{"place":7}}`)
  tab.reload()
  expect tab.has_text(css(".alert.danger"), "can't be read")
}
