import test_tabs { css, open_tab }
import ../helpers { check_in, open_check_in }

with test_tabs

test "the bib of a team that's already here doesn't open another team's check-in" {
  tab = open_tab("/")
  open_check_in(tab, 3)
  expect tab.texts(css("dialog h2")) == ["Who's coming in?"]
  expect tab.is_visible("No team on this list matches.")

  for typed in ["13", "lena"] {
    tab.click("Cancel")
    tab.click("Check in a team")
    tab.type("Bib or name", typed)
    tab.press("enter")
    expect tab.texts(css("dialog h2")) == ["Bib 13 Check in Lena Demoski"]
  }
}

test "in every picker, a number offers the team with that bib and no other" {
  set_time_limit(120s)
  opener = each("Check in a team", "Check out a team", "Add a radioed departure")

  // Each list needs a bib that has another inside it, and a name with a number in it.
  tab = open_tab("/?screen=setup")
  for bib in [11, 12] {
    tab.click("Change team {bib}")
    tab.type("Musher", "Kennel 9")
    tab.click("Save changes")
  }

  tab.click("Board")
  check_in(tab, 12)
  tab.click(opener)
  listed = tab.texts(css("[role=option] .bib"))
  for number in 0..=17 {
    for typed in ["{number}", " 0{number} "] {
      tab.type("Bib or name", typed)
      expect tab.texts(css("[role=option] .bib")) == listed.filter(it => it == "Bib {number}")
    }
  }
}
