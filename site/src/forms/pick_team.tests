import test_tabs { css, open_tab }
import ../helpers { open_check_in }

with test_tabs

test "the bib of a team that's already here doesn't open another team's check-in" {
  tab = open_tab("/")
  open_check_in(tab, 3)
  expect tab.texts(css("dialog h2")) == ["Who's coming in?"]
  expect tab.is_visible("No team on this list matches.")

  for typed in ["13", "lena"] {
    tab.click("Cancel")
    tab.click("Check in a team")
    tab.type("Bib or name", typed)
    tab.press("enter")
    expect tab.texts(css("dialog h2")) == ["Bib 13 Check in Lena Demoski"]
  }
}
