// The log of a sled dog race's village checkpoint.
import icons { Icon }
import widgets/toasts
import ./board/board { Board }
import ./forms/desk
import ./forms/open_form { OpenForm }
import ./logbook
import ./wall_clock

view Page() {
  <div class="shell dark">
    <header>
      <span class="brand"><Icon name={icons.paw_print}/>{logbook.checkpoint.place.name}</span>
      <Now/>
    </header>
    <main class="flow">
      <PracticeBanner/>
      <Board/>
    </main>
    if desk.form is some(form) { <OpenForm form={form}/> }
    <toasts.ToastList/>
  </div>
}

view Now() {
  <p id="now" role="timer">
    <small>"{wall_clock.weekday(wall_clock.day(logbook.now))} "</small>
    {wall_clock.clock(logbook.now)}
  </p>
}

view PracticeBanner() {
  <aside class="practice" aria-label="Practice">
    <p><strong>"This is a practice night. "</strong>"Try anything: nothing here is saved."</p>
    <button class="small" on.click={logbook.skip_practice_ahead(15)}>"Skip 15 min"</button>
    <button class="small" on.click={logbook.skip_practice_ahead(60)}>"Skip 1 h"</button>
  </aside>
}
