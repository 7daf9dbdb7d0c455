// The wake-up list. A musher stays on it until someone says that they're up.
import icons { Icon }
import ../alarm { AlarmSwitch }
import ../forms/desk
import ../logbook
import ../parts { BigTime }
import ../rules/stop { WakeUp }
import ../rules/visits { Sleeper }
import ../wall_clock { from_now }
import ../wording

const snooze_minutes = 10

pub view WakeUps() {
  <section id="wake-ups" aria-labelledby="wake-ups-title">
    <header>
      <h2 id="wake-ups-title"><Icon name={icons.alarm_clock}/>"Wake-ups"</h2>
      <AlarmSwitch/>
    </header>
    if logbook.sleepers.is_empty() { <p class="empty">"Nobody has asked to be woken."</p> }
    <ol class="cards" tabindex="-1">
      for sleeper in logbook.sleepers key sleeper.visit.id() { <SleeperCard sleeper={sleeper}/> }
    </ol>
  </section>
}

view SleeperCard(sleeper: Sleeper) {
  live visit = sleeper.visit
  live wake_up = sleeper.wake_up
  live is_due = sleeper.is_due(logbook.now)

  fn snooze() {
    later = WakeUp { ..@wake_up, at: logbook.refresh_now() + snooze_minutes }
    desk.record_at_once(:set_wake_up(@visit.bib, @visit.index, later))
  }

  <li class="sleeper" class.ringing={@is_due}>
    <div>
      <p class="time"><BigTime at={@wake_up.at}/>" {from_now(@wake_up.at, logbook.now)}"</p>
      <h3>"{@visit.musher} " <small>"bib {@visit.bib}"</small></h3>
      if not @wake_up.place.is_empty() { <p class="place">{@wake_up.place}</p> }
      if @visit.ruling.has_wait() {
        <p class="margin">{wording.before_release(@wake_up.at, @visit)}</p>
      }
    </div>
    if @is_due {
      <div class="buttons">
        <button
          class="primary"
          aria-label="Bib {@visit.bib} is up"
          on.click={desk.record_at_once(:clear_wake_up(@visit.bib, @visit.index))}
        >
          <Icon name={icons.check}/>"They're up"
        </button>
        <button
          class="ghost"
          aria-label="Give bib {@visit.bib} {snooze_minutes} more minutes"
          on.click={snooze()}
        >
          "{snooze_minutes} more min"
        </button>
      </div>
    }
  </li>
}
