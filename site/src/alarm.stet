// Chimes while a wake-up is due, since the volunteer may have dozed off too.
import browser
import icons { Icon }
import ./logbook
import ./speaker { Speaker }

// Sound needs a tap, so the alarm is off whenever the page has just opened.
var is_on = false
var screen_lock: WakeLockSentinel? = none

task ring {
  run while @is_on and not logbook.due_sleepers.is_empty()

  loop {
    Speaker.chime()
    await sleep(15s)
  }
}

// A phone that has put its screen to sleep stops the page's timers, and the alarm with them.
task keep_screen_on {
  run while @is_on

  loop {
    // Some browsers refuse, and each lets go of the lock whenever the page is hidden.
    @screen_lock = await navigator.wake_lock.request() catch _ { none }
    await document.next_visibilitychange()
  }
}

task let_screen_sleep {
  run while not @is_on and @screen_lock is not none

  if @screen_lock is some(lock) {
    await lock.release() catch _ {}
  }

  @screen_lock = none
}

fn switch_alarm() {
  @is_on = not @is_on
  Speaker.prepare()

  // One chime lets the volunteer check the volume. If a wake-up is due, `ring` gives it.
  if @is_on and logbook.due_sleepers.is_empty() { Speaker.chime() }
}

pub view AlarmSwitch() {
  <button class="ghost" on.click={switch_alarm()}>
    if @is_on {
      <Icon name={icons.bell_ring}/>"Chime is on"
    } else {
      <Icon name={icons.bell_off}/>"Chime is off"
    }
  </button>
}
