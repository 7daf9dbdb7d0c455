import csv
import test_tabs { css, open_tab }
import ../helpers { give_penalty, problem }

with test_tabs

test "the log has every stop, latest first, with the early one flagged" {
  tab = open_tab("/?screen=log")
  expect tab.texts(css("tbody tr")) == [
    "4 Wes Tallman 01:12 14 in Here",
    "5 Ingrid Moe Sun 20:25 16 in Bandit 8 h Here",
    "2 Tor Eriksen Sun 16:10 Sun 23:58 14 in, 13 out Juniper 7 h 48 min 8 h Left 12 min early",
    "7 Marta Reyes Sun 13:20 15 in 24 h + 18 min Here",
    "1 Ada Kalluk Sun 10:55 Sun 11:03 16 in, 16 out 8 min",
    "3 June Ambrose Sun 02:26 16 in Pepper 24 h + 26 min Here",
  ]
  tab.click("Board")
  expect tab.texts(css(".flag")) == ["Tor Eriksen bib 2 12 min early, out at Sun 23:58"]
}

test "a flag goes when the time that caused it is corrected" {
  tab = open_tab("/?screen=log")
  tab.click("Change bib 2's stop of Sun 16:10")
  tab.type("Time out", "0010")
  tab.click("Save changes")
  expect tab.texts(css("tbody tr"))[2]
    == "2 Tor Eriksen Sun 16:10 00:10 14 in, 13 out Juniper 8 h 8 h Rest complete"
  tab.click("Change bib 2's stop of Sun 16:10")
  expect tab.texts(css(".choices [aria-pressed=true]")) == ["8-hour rest"]
  tab.click("Cancel")
  tab.click("Board")
  expect tab.count(css(".flag")) == 0
}

test "a dropped dog that was forgotten can be added, once the counts agree" {
  tab = open_tab("/?screen=log")
  tab.click("Change bib 1's stop of Sun 10:55")
  tab.click("Add a dropped dog")
  tab.type("Dog 1: name or tag", "Moose")
  tab.click("Save changes")
  expect problem(tab) == "This team has only 15 dogs. Count again, or correct the arrival."
  tab.click("Dogs out: one fewer")
  tab.click("Save changes")
  expect tab.texts(css("tbody tr"))[4]
    == "1 Ada Kalluk Sun 10:55 Sun 11:03 16 in, 15 out Moose 8 min"
}

test "a count out can't be lowered without saying where the dogs went" {
  tab = open_tab("/?screen=log")
  tab.click("Change bib 1's stop of Sun 10:55")
  tab.type("Dogs out", "14")
  tab.click("Save changes")
  expect problem(tab)
    == "That leaves 2 dogs unaccounted for. Count again, or first record any dog left with the vets."
}

test "a check-out by mistake can be taken back, and the rest goes on unbroken" {
  tab = open_tab("/?screen=log")
  tab.click("Change bib 2's stop of Sun 16:10")
  tab.click("Has left")
  tab.click("Save changes")
  tab.click("Board")
  expect tab.texts(css(".team .release"))[0] == "Free to go since 00:10"
}

test "the spreadsheet has whole dates, earliest first" {
  tab = open_tab("/?screen=log")
  tab.click("Download as CSV")
  rows = csv.rows(tab.downloads()[0].text(), ',')
  lines = rows.map(cells => cells.join(","))
  expect lines.size == 7
  expect lines[1] == "3,June Ambrose,2027-02-28 02:26,16,,,Pepper,24 h + 26 min,Here,"
  expect lines[4]
    == "2,Tor Eriksen,2027-02-28 16:10,14,2027-02-28 23:58,13,Juniper,8 h,Left 12 min early,"
}

test "a penalty that's added after a team has left flags it, and ends its row in the spreadsheet" {
  tab = open_tab("/?screen=log")
  tab.click("Change bib 1's stop of Sun 10:55")
  tab.type("Penalty, in minutes", "20")
  tab.click("Save changes")
  expect tab.texts(css("tbody tr"))[4]
    == "1 Ada Kalluk Sun 10:55 Sun 11:03 16 in, 16 out 8 min 20 min penalty Left 12 min early"
  tab.click("Download as CSV")
  rows = csv.rows(tab.downloads()[0].text(), ',')
  expect rows.all(cells => cells.size == 10)
  expect rows.map(cells => cells[9]) == ["Penalty", "", "20", "", "", "", ""]
  expect rows[2][0] == "1"
}

test "the log keeps a scratched team's penalty, which the spreadsheet has in minutes" {
  tab = open_tab("/")
  give_penalty(tab, 4, "90")
  tab.click("Change bib 4's stop")
  tab.click("Scratched here")
  tab.click("Save changes")
  tab.click("Log")
  expect tab.texts(css("tbody tr"))[0] == "4 Wes Tallman 01:12 14 in 1 h 30 min penalty Scratched"
  tab.click("Download as CSV")
  expect csv.rows(tab.downloads()[0].text(), ',')[6][8..] == ["Scratched", "90"]
}

test "a penalty is shown with its stop's rest, and leaves the Change buttons on a laptop's screen" {
  tab = open_tab("/")
  tab.resize(1280, 800)
  give_penalty(tab, 3, "30")
  tab.click("Log")
  expect tab.texts(css("tbody tr"))[5]
    == "3 June Ambrose Sun 02:26 16 in Pepper 24 h + 26 min 30 min penalty Here"
  (table, main) = (tab.bounding_box(css("table")), tab.bounding_box(css("main")))
  expect table.x + table.width <= main.x + main.width
}
