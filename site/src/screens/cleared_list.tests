// In the practice night, bib 2 left 12 minutes before the end of its 8-hour rest.
import test_tabs { BrowserTab, css, open_tab, wait }
import ../helpers {
  change_tors_stop, check_in, check_out_early, open_backup, open_check_in, start_takotna,
  toggle_on_roster,
}

with test_tabs

const heading = "Cleared or reduced flags"

fn records_in(tab: BrowserTab) -> List<Text> {
  tab.click("Log")
  tab.texts(css(".cleared"))
}

fn flags_in(tab: BrowserTab) -> List<Text> {
  tab.click("Board")
  tab.texts(css(".flag"))
}

test "a cleared flag leaves a record, which Undo takes away and Redo brings back as it was" {
  tab = open_tab("/")
  expect records_in(tab) == [] and not tab.is_visible(heading)
  change_tors_stop(tab, () => tab.click("None"))
  record =
    "Tor Eriksen bib 2 Was 12 min early, out at Sun 23:58. Changed at 02:00: a corrected stop."
  expect flags_in(tab) == []
  expect records_in(tab) == [record] and tab.is_visible(heading)

  wait(10m)
  tab.click("Undo")
  expect records_in(tab) == [] and flags_in(tab).size == 1
  tab.click("Redo")
  expect records_in(tab) == [record]
}

test "only the Log screen shows a record" {
  tab = open_tab("/")
  change_tors_stop(tab, () => tab.click("None"))
  tab.click("Download as CSV")
  expect tab.has_text(css("main"), "12 min early")
  expect not tab.downloads()[0].text().contains("early")
  for screen in ["Board", "Radio"] {
    tab.click(screen)
    expect not tab.has_text(css("main"), "early")
  }
}

test "a flag that's reduced and then deleted leaves two records, newest first" {
  tab = open_tab("/")
  change_tors_stop(tab, () => tab.type("Time out", "0005"))
  first =
    "Tor Eriksen bib 2 Was 12 min early, out at Sun 23:58. Changed at 02:00: a corrected stop."
  expect flags_in(tab) == ["Tor Eriksen bib 2 5 min early, out at 00:05"]
  expect records_in(tab) == [first]

  // The change is made when it's saved, and not when its form is opened.
  tab.click("Change bib 2's stop of Sun 16:10")
  wait(3m)
  tab.click("Wrong team? Delete this stop")
  expect records_in(tab)
    == ["Tor Eriksen bib 2 Was 5 min early, out at 00:05. Changed at 02:03: a deleted stop.", first]
}

test "a flag that grows leaves no record" {
  tab = open_tab("/")
  change_tors_stop(tab, () => tab.type("Time out", "2350"))
  expect flags_in(tab) == ["Tor Eriksen bib 2 20 min early, out at Sun 23:50"]
  expect records_in(tab) == []
}

test "a change of rules leaves a record for each flag that it lowers, and for no other" {
  tab = open_tab("/")
  for bib in [3, 5] { check_out_early(tab, bib) }
  tab.click("Setup")
  tab.click("Change the rules")
  tab.type("Short rest, in hours", "7")
  tab.click("Save changes")
  expect records_in(tab) == [
    "Ingrid Moe bib 5 Was 2 h 25 min early, out at 02:00. Changed at 02:00: a rules change.",
    "Tor Eriksen bib 2 Was 12 min early, out at Sun 23:58. Changed at 02:00: a rules change.",
  ]
}

const tors_record = "Tor bib 2 Was 7 h early, out at 09:00. Changed at 09:00: a roster change."

fn clear_tors_flag(tab: BrowserTab) {
  open_check_in(tab, 2)
  tab.type("Time in", "0800")
  tab.type("Dogs in", "14")
  tab.click("8-hour rest")
  tab.click("Record arrival")
  check_out_early(tab, 2)
  toggle_on_roster(tab, 2, "Had their 8 hours")
}

test "a record outlasts its stop, its team and a reload, and goes in a backup" {
  tab = open_tab("/")
  start_takotna(tab)
  clear_tors_flag(tab)
  expect records_in(tab) == [tors_record]

  for label in [
    "Change bib 2's stop of 08:00",
    "Wrong team? Delete this stop",
    "Setup",
    "Change team 2",
    "Out of the race? Remove this team",
    "Download a backup",
  ] {
    tab.click(label)
  }

  backup = tab.downloads()[0].text()
  tab.reload()
  expect records_in(tab) == [tors_record]

  elsewhere = open_tab("/", browser: "day shift")
  open_backup(elsewhere, backup)
  expect records_in(elsewhere) == [tors_record]
}

test "a log that's put in place of another brings its own records, and adds none" {
  tab = open_tab("/")
  start_takotna(tab)
  for label in ["Setup", "Download a backup", "Board"] { tab.click(label) }
  check_in(tab, 1, rest: "8-hour rest")
  check_out_early(tab, 1)
  clear_tors_flag(tab)

  if each(true, false) {
    open_backup(tab, tab.downloads()[0].text())
    tab.click("Replace")
  } else {
    for label in ["Setup", "Erase this log", "Erase"] { tab.click(label) }
  }

  expect records_in(tab) == []
}

test "a flag that was added in one tab is recorded when another tab's open form clears it" {
  (one, other) = (open_tab("/"), open_tab("/?screen=setup"))
  start_takotna(one)
  other.click("Change team 1")
  check_in(one, 1, rest: "8-hour rest")
  check_out_early(one, 1)
  other.type("Musher", "Ada Kalluk")
  for label in ["Had their 8 hours", "Save changes"] { other.click(label) }
  expect records_in(one)
    == ["Ada bib 1 Was 8 h early, out at 09:00. Changed at 09:00: a roster change."]
}

test "a log that was saved before there were records opens with none" {
  tab = open_tab("/")
  tab.store(
    :unsent,
    "checkpoint",
    `
      {"log":{"place":{"name":"Takotna","previous":"McGrath","miles":18,"usual_speed":8},
      "rules":{"long_hours":24,"short_hours":8,"start_gap":2,"last_bib":11},
      "teams":[[1,{"bib":1,"musher":"Ada","taken_earlier":{"long":false,"short":false},"stops":[
        {"arrived_at":1000,"dogs_in":14,"dropped":[],"departure":{"at":1470,"dogs":14},
          "declared":"short","has_scratched":false}]}]]}}
      `,
  )
  tab.reload()
  expect flags_in(tab) == ["Ada bib 1 10 min early, out at Jan 2 00:30"]
  expect records_in(tab) == []
}

test "a penalty that makes a flag larger leaves no record, and taking it off again leaves one" {
  tab = open_tab("/")
  change_tors_stop(tab, () => tab.type("Penalty, in minutes", "30"))
  expect flags_in(tab) == ["Tor Eriksen bib 2 42 min early, out at Sun 23:58"]
  expect records_in(tab) == []
  change_tors_stop(tab, () => tab.type("Penalty, in minutes", ""))
  expect flags_in(tab) == ["Tor Eriksen bib 2 12 min early, out at Sun 23:58"]
  expect records_in(tab)
    == ["Tor Eriksen bib 2 Was 42 min early, out at Sun 23:58. Changed at 02:00: a corrected stop."]
}
