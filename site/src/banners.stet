// The notices that go above every screen.
import icons { Icon }
import ./forms/desk
import ./logbook

pub view PracticeBanner() {
  <aside class="practice" aria-label="Practice">
    <p>
      <strong>"A practice night at a sled dog checkpoint. "</strong>
      "Try anything: nothing is saved."
    </p>
    <button class="small" on.click={logbook.skip_practice_ahead(15)}>"Skip 15 min"</button>
    <button class="small" on.click={logbook.skip_practice_ahead(60)}>"Skip 1 h"</button>
    <button class="small start" on.click={desk.open(:start_log)}>"Start a real log"</button>
  </aside>
}

pub view StorageWarnings() {
  if logbook.has_save_failed {
    <p class="alert danger" role="alert">
      "This browser couldn't save the log. Download a backup in Setup before you close the page."
    </p>
  }
  if logbook.is_unreadable {
    <p class="alert danger" role="alert">
      "The log that was saved here can't be read. If you have a backup, open it in Setup."
    </p>
  }
}

// A wide board has the wake-up list in sight, so its style sheet hides these there.
pub view WakeCalls(is_on_board: Bool) {
  for sleeper in logbook.due_sleepers key sleeper.visit.id() {
    visit = sleeper.visit
    <div class="wake-call" class.on-board={is_on_board} role="alert">
      <Icon name={icons.alarm_clock}/>
      <p><strong>"Wake {visit.musher}, bib {visit.bib}. "</strong>{sleeper.wake_up.place}</p>
      <button
        class="primary"
        aria-label="{visit.musher} is up"
        on.click={desk.record_at_once(:clear_wake_up(visit.bib, visit.index))}
      >
        "They're up"
      </button>
    </div>
  }
}
