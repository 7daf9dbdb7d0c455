import test_tabs { BrowserTab, css, open_tab, wait }
import ../helpers {
  check_in, check_out, check_out_early, drop_dog, five_teams, give_penalty, open_backup,
  open_takotna, read_out, start_reading, start_takotna,
}

with test_tabs

const more_news = "More news is waiting for the next report."

// The paragraphs between the greeting and the closing summary.
fn news_in(tab: BrowserTab) -> List<Text> {
  tab.click("Radio")
  paragraphs = tab.texts(css(".script p"))
  paragraphs[1..paragraphs.size - 2]
}

test "the report has what's new since the last one, and then where things stand" {
  tab = open_tab("/?screen=radio")
  report: List<Text> = [
    "This is McGrath checkpoint at 02:00.",
    "Bib 2, Tor Eriksen. Out at Sun 23:58 with 13 dogs, 12 min early.",
    "Bib 4, Wes Tallman. In at 01:12 with 14 dogs.",
    "Bib 5, Ingrid Moe. In at Sun 20:25 with 16 dogs. Held until 04:25 for the 8-hour rest. Dropped Bandit (Sore shoulder).",
    "We have 4 teams here with 59 dogs, and 3 dogs with the vets. Next off rest is bib 3 at 02:52. Next in should be bib 6, about 02:18.",
    "McGrath clear.",
  ]
  expect tab.texts(css(".script p")) == report
  tab.click("Copy")
  expect tab.copied() == report.join("\n")
  expect not tab.is_visible("I've read this out")
  read_out(tab)
  expect news_in(tab) == ["Nothing new to report."]
}

test "an entry that's dated before the last report is still in the next" {
  tab = open_tab("/")
  read_out(tab)
  tab.click("Board")
  check_out(tab, 4, time_out: "0130")
  expect news_in(tab) == ["Bib 4, Wes Tallman. Out at 01:30 with 14 dogs."]
}

test "what was read and then corrected or deleted is taken back" {
  tab = open_tab("/")
  read_out(tab)
  tab.click("Board")
  tab.click("Change bib 4's stop")
  tab.click("Wrong team? Delete this stop")
  tab.click("Change bib 7's stop")
  tab.click("Dogs in: one more")
  tab.click("Save changes")
  expect news_in(tab) == [
    "Bib 4, Wes Tallman. Disregard “In at 01:12 with 14 dogs.”",
    "Bib 7, Marta Reyes. Disregard “In at Sun 13:20 with 15 dogs.” In at Sun 13:20 with 16 dogs.",
  ]
}

test "what was read about a team that has since left the roster is taken back by its bib alone" {
  tab = open_takotna(five_teams)
  check_in(tab, 4)
  read_out(tab)
  for label in ["Board", "Change bib 4's stop", "Wrong team? Delete this stop"] { tab.click(label) }
  for label in ["Setup", "Change team 4", "Out of the race? Remove this team"] { tab.click(label) }
  expect news_in(tab) == ["Bib 4. Disregard “In at 09:00 with 14 dogs.”"]
}

test "a second dog of the same name is reported too" {
  tab = open_tab("/")
  read_out(tab)
  tab.click("Board")
  drop_dog(tab, 3, "Pepper", reason: "Sore wrist")
  expect news_in(tab) == ["Bib 3, June Ambrose. Dropped Pepper (Sore wrist)."]
}

test "an overdue team is named, and isn't called the next one in" {
  tab = open_tab("/?screen=radio")
  wait(80m)
  expect tab.texts(css(".script p"))[4]
    == "We have 4 teams here with 59 dogs, and 3 dogs with the vets. Next off rest is bib 5 at 04:25. Bib 6 is overdue, and left Nikolai at Sun 20:12. Next in should be bib 9, about 03:44."
}

test "a scratch and a dog that has flown out are reported, and the scratch is in the log" {
  tab = open_tab("/")
  read_out(tab)
  tab.click("Board")
  tab.click("Change bib 4's stop")
  tab.click("Scratched here")
  tab.click("Save changes")
  wait(1s)
  tab.click("Dogs")
  tab.click("Fly out Juniper")
  expect news_in(tab)
    == ["Bib 2, Tor Eriksen. Juniper has flown out.", "Bib 4, Wes Tallman. Scratched."]
  tab.click("Log")
  expect tab.texts(css("tbody tr"))[0] == "4 Wes Tallman 01:12 14 in Scratched"
}

test "a hold that's taken back after the rules change isn't quoted with the new hours" {
  tab = open_tab("/")
  read_out(tab)
  tab.click("Setup")
  tab.click("Change the rules")
  tab.type("Short rest, in hours", "6")
  tab.click("Save changes")
  expect news_in(tab)[1]
    == "Bib 5, Ingrid Moe. Disregard “Held until 04:25.” Held until 02:25 for the 6-hour rest."
}

test "a team that leaves early while the report is being read is in the next one" {
  tab = open_tab("/")
  start_reading(tab)
  words = tab.texts(css(".script p"))
  expect not tab.is_visible(more_news)
  tab.click("Board")
  check_out_early(tab, 5)
  tab.click("Radio")
  expect tab.texts(css(".script p")) == words and tab.is_visible(more_news)
  tab.click("I've read this out")
  expect not tab.is_visible(more_news)
  expect news_in(tab) == ["Bib 5, Ingrid Moe. Out at 02:00 with 15 dogs, 2 h 25 min early."]
}

table Meanwhile | news: Str {
  arrival       | "Bib 11, Bea. In at 09:00 with 14 dogs."
  departure     | "Bib 1, Ada. Out at 09:00 with 14 dogs, 8 h early."
  dropped_dog   | "Bib 2, Tor. Dropped Moose."
  correction    | "Bib 2, Tor. Disregard “In at 09:00 with 14 dogs.” In at 09:00 with 15 dogs."
  deletion      | "Bib 2, Tor. Disregard “In at 09:00 with 14 dogs.”"
  undo          | "Bib 2, Tor. Disregard “In at 09:00 with 14 dogs.”"
  roster        | "Bib 1, Ada. Disregard “Held until 17:00.”"
  rules         | "Bib 1, Ada. Disregard “Held until 17:00.” Held until 15:00 for the 6-hour rest."
}

fn Meanwhile.enter(self, tab: BrowserTab) {
  tab.click(if self is :roster | :rules { "Setup" } else { "Board" })
  match self {
    :arrival => check_in(tab, 11)
    :departure => check_out_early(tab, 1)
    :dropped_dog => drop_dog(tab, 2, "Moose")
    :correction => for label in ["Change bib 2's stop", "Dogs in: one more", "Save changes"] {
      tab.click(label)
    }
    :deletion => for label in ["Change bib 2's stop", "Wrong team? Delete this stop"] {
      tab.click(label)
    }
    :undo => tab.click("Undo")
    :roster => for label in ["Change team 1", "Had their 8 hours", "Save changes"] {
      tab.click(label)
    }
    :rules => {
      tab.click("Change the rules")
      tab.type("Short rest, in hours", "6")
      tab.click("Save changes")
    }
  }
}

test "whatever is done while a report is read, in any tab, is the next report's only news" {
  set_time_limit(120s)
  (meanwhile, is_same_tab) = (each(Meanwhile.all), each(true, false))
  busy = open_tab("/")
  start_takotna(busy)
  check_in(busy, 1, rest: "8-hour rest")
  check_in(busy, 2)

  reader = if is_same_tab { busy } else { open_tab("/") }
  start_reading(reader)
  words = reader.texts(css(".script p"))
  meanwhile.enter(busy)
  reader.click("Radio")
  expect reader.texts(css(".script p")) == words and reader.is_visible(more_news)
  reader.click("I've read this out")
  expect news_in(reader) == [meanwhile.news]
}

test "fixed words keep their time, which is the one that the next report counts from" {
  tab = open_tab("/")
  start_reading(tab)
  words = tab.texts(css(".script p"))
  wait(80m)
  tab.click("Copy")
  expect tab.texts(css(".script p")) == words and tab.copied() == words.join("\n")
  expect not tab.is_visible(more_news)
  tab.click("I've read this out")
  expect tab.is_visible("What has changed since the last report, at 02:00 (1 h 20 min ago).")
}

test "after Cancel, the report has what it had, and what was entered meanwhile" {
  tab = open_tab("/")
  start_reading(tab)
  tab.click("Board")
  check_out_early(tab, 5)
  tab.click("Radio")
  tab.click("Cancel")
  expect news_in(tab) == [
    "Bib 2, Tor Eriksen. Out at Sun 23:58 with 13 dogs, 12 min early.",
    "Bib 4, Wes Tallman. In at 01:12 with 14 dogs.",
    "Bib 5, Ingrid Moe. In at Sun 20:25 with 16 dogs. Held until 04:25 for the 8-hour rest. Dropped Bandit (Sore shoulder). Out at 02:00 with 15 dogs, 2 h 25 min early.",
  ]
}

fn expect_no_reading(tab: BrowserTab, news: [Str]) {
  expect news_in(tab).join("\n") == news.join("\n")
  expect tab.is_visible("Start reading") and not tab.is_visible("I've read this out")
}

const ada_is_in = "Bib 1, Ada. In at 09:00 with 14 dogs."

fn reading_of_ada() -> BrowserTab {
  tab = open_tab("/")
  start_takotna(tab)
  check_in(tab, 1)
  start_reading(tab)
  tab
}

test "a reload drops the fixed words, and marks nothing" {
  tab = reading_of_ada()
  tab.reload()
  expect_no_reading(tab, [ada_is_in])
}

test "a backup drops the fixed words, even if it's of this very log and is opened in another tab" {
  reader = reading_of_ada()
  busy = if each(true, false) { reader } else { open_tab("/") }
  busy.click("Setup")
  busy.click("Download a backup")
  open_backup(busy, busy.downloads()[0].text())
  busy.click("Replace")
  expect_no_reading(reader, [ada_is_in])
}

test "erasing the log, or starting one, drops the fixed words" {
  reader = reading_of_ada()
  busy = if each(true, false) { reader } else { open_tab("/") }
  for label in ["Setup", "Erase this log", "Erase"] { busy.click(label) }
  start_reading(reader)
  expect reader.has_text(css(".script"), "McGrath clear.")
  start_takotna(busy)
  expect_no_reading(reader, ["Nothing new to report."])
}

test "when two tabs are reading, the first to finish drops the other's words" {
  (one, other) = (reading_of_ada(), open_tab("/"))
  start_reading(other)
  one.click("Board")
  check_in(one, 2)
  one.click("Radio")
  one.click("Cancel")
  one.click("Start reading")
  other.click("I've read this out")
  expect_no_reading(one, ["Bib 2, Tor. In at 09:00 with 14 dogs."])
}

test "a report that's undone while the next is read isn't marked along with it" {
  busy = reading_of_ada()
  busy.click("I've read this out")
  wait(1s)
  reader = if each(true, false) { busy } else { open_tab("/") }
  start_reading(reader)
  busy.click("Undo")
  expect news_in(reader) == ["Nothing new to report."] and reader.is_visible(more_news)
  reader.click("I've read this out")
  expect_no_reading(reader, [ada_is_in])
}

test "a report that's redone while it's read again isn't heard twice" {
  tab = reading_of_ada()
  tab.click("I've read this out")
  wait(1s)
  for label in ["Undo", "Start reading", "Redo", "I've read this out"] { tab.click(label) }
  expect_no_reading(tab, ["Nothing new to report."])
}

test "a penalty is reported with the new time, and taken back when it's corrected" {
  tab = open_tab("/")
  read_out(tab)
  tab.click("Board")
  give_penalty(tab, 4, "60")
  give_penalty(tab, 5, "30")
  expect news_in(tab) == [
    "Bib 4, Wes Tallman. Held until 02:12 for a penalty of 1 h.",
    "Bib 5, Ingrid Moe. Disregard “Held until 04:25.” Held until 04:55 for the 8-hour rest, plus a penalty of 30 min.",
  ]

  wait(1s)
  read_out(tab)
  tab.click("Board")
  give_penalty(tab, 4, "")
  give_penalty(tab, 5, "")
  expect news_in(tab) == [
    "Bib 4, Wes Tallman. Disregard “Held until 02:12.”",
    "Bib 5, Ingrid Moe. Disregard “Held until 04:55.” Held until 04:25 for the 8-hour rest.",
  ]
}

test "a scratched team is reported as held for nothing, though it has a penalty" {
  tab = open_tab("/")
  read_out(tab)
  tab.click("Board")
  give_penalty(tab, 4, "60")
  tab.click("Change bib 4's stop")
  tab.click("Scratched here")
  tab.click("Save changes")
  expect news_in(tab) == ["Bib 4, Wes Tallman. Scratched."]
}
