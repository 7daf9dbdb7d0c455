// Steps that the page tests share.
import test_tabs { BrowserTab, css }

pub fn pick_team(tab: BrowserTab, bib: Int) {
  tab.type("Bib or name", "{bib}")
  tab.press("enter")
}

pub fn open_check_in(tab: BrowserTab, bib: Int) {
  tab.click("Check in a team")
  pick_team(tab, bib)
}

// What the yard says about when this musher may leave.
pub fn release_of(tab: BrowserTab, musher: Str) -> Text? {
  place = try tab.texts(css(".team h3")).find_where(it => it == musher)
  tab.texts(css(".team .release"))[place]
}

pub fn problem(tab: BrowserTab) -> Text { tab.texts(css("dialog .alert.danger")).join(" ") }
