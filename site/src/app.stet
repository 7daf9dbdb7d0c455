// The log of a sled dog race's village checkpoint.
import icons { Icon }
import widgets/toasts
import ./board/board { Board }
import ./forms/desk
import ./forms/open_form { OpenForm }
import ./logbook
import ./speaker { BrowserSpeaker, Speaker }
import ./wall_clock

with Speaker = BrowserSpeaker {}

view Page() {
  <Title/>
  <div class="shell dark">
    <header>
      <span class="brand"><Icon name={icons.paw_print}/>{logbook.checkpoint.place.name}</span>
      <Now/>
    </header>
    <main class="flow">
      <PracticeBanner/>
      <Board/>
    </main>
    if desk.form is some(form) { <OpenForm form={form}/> }
    <toasts.ToastList/>
  </div>
}

// A wake-up shows in the title, which can be seen from another tab.
view Title() {
  live name = "{logbook.checkpoint.place.name} checkpoint"
  live bibs = logbook.due_sleepers.map(it => "{it.visit.bib}")

  match @bibs.size {
    0 => <title>{@name}</title>
    1 => <title>"Wake bib {@bibs[0]} · {@name}"</title>
    else => <title>"Wake bibs {@bibs.join(", ")} · {@name}"</title>
  }
}

view Now() {
  <p id="now" role="timer">
    <small>"{wall_clock.weekday(wall_clock.day(logbook.now))} "</small>
    {wall_clock.clock(logbook.now)}
  </p>
}

view PracticeBanner() {
  <aside class="practice" aria-label="Practice">
    <p><strong>"This is a practice night. "</strong>"Try anything: nothing here is saved."</p>
    <button class="small" on.click={logbook.skip_practice_ahead(15)}>"Skip 15 min"</button>
    <button class="small" on.click={logbook.skip_practice_ahead(60)}>"Skip 1 h"</button>
  </aside>
}
