// When a tap takes a row off a list, another slides under the finger. A double tap has to leave the
// page just as one tap does, on every such list.
import test_tabs { BrowserTab, css, wait }
import ./helpers { drop_dog, open_on_touch_screen, tap_twice, wake }

with test_tabs

type Rows = dogs_in_the_form | with_the_vets | flown_out | wake_ups | wake_calls
type Row = Int where 0 <= it <= 2

const dogs: List<Text> = ["Bandit", "Moose", "Sky"]
const sleepers: List<(Int, Text)> = [(3, "June Ambrose"), (5, "Ingrid Moe"), (7, "Marta Reyes")]

// Shows a list of at least three rows, and gives the label of the button that takes this one off.
fn show(tab: BrowserTab, rows: Rows, row: Row) -> Text {
  if rows is :wake_ups | :wake_calls {
    for bib in [5, 7] { wake(tab, bib, "0200") }
  } else {
    for name in dogs[1..] { drop_dog(tab, 5, name) }
  }

  if rows is :with_the_vets | :flown_out | :wake_calls { tab.click("Dogs") }
  match rows {
    :dogs_in_the_form => {
      tab.click("Change bib 5's stop")
      "Dog {row + 1} wasn't dropped"
    }
    :with_the_vets => "Fly out {dogs[row]}"
    :flown_out => {
      for name in dogs {
        tab.click("Fly out {name}")
        wait(1s)
      }

      "{dogs[row]} is still here"
    }
    :wake_ups => "Bib {sleepers[row].0} is up"
    :wake_calls => "{sleepers[row].1} is up"
  }
}

// A message stays for as long as the test's mouse rests on it, so that's moved to the top.
fn wait_for_messages_to_go(tabs: [BrowserTab]) {
  for tab in tabs {
    tab.hover(css(if tab.count(css("dialog")) > 0 { "dialog h2" } else { "#now" }))
  }

  wait(10s)
}

test "a double tap takes just its own row off a list" {
  set_time_limit(120s)
  rows = each(Rows.all)
  (width, height, row, gap) = each((375, 667, 0, 50ms), (390, 844, 2, 200ms), (1366, 650, 1, 350ms))
  (once, twice) = (open_on_touch_screen(width, height), open_on_touch_screen(width, height))
  button = show(once, rows, row)
  _ = show(twice, rows, row)
  wait_for_messages_to_go([once, twice])
  before = once.screen()

  once.tap(button)
  twice.hover(button)
  tap_twice(twice, button, gap)
  wait_for_messages_to_go([once, twice])
  expect twice.screen() == once.screen() and once.screen() != before
}
