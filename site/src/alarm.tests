import test_tabs { open_tab, wait }

with test_tabs

type SilentSpeaker {}

SilentSpeaker is Speaker {
  fn prepare(self) {}
  fn chime(self) {}
}

test "the chime repeats while a wake-up is due, and only then" with Speaker = SilentSpeaker {} {
  tab = open_tab("/")
  wait(1m)
  expect Speaker.chime.calls.size == 0
  tab.click("Chime is off")
  wait(40s)
  expect Speaker.chime.calls.size == 3

  // The next wake-up is at 03:25.
  tab.click("Bib 3 is up")
  wait(83m)
  expect Speaker.chime.calls.size == 3
  wait(30s)
  expect Speaker.chime.calls.size == 4

  tab.click("Chime is on")
  wait(5m)
  expect Speaker.chime.calls.size == 4
}
