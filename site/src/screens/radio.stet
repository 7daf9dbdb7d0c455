// A report to read over the radio, in type that's large enough to read by a headlamp.
import icons { Icon }
import widgets/toasts
import ../forms/desk
import ../logbook
import ../rules/report { Heard, facts }
import ../wall_clock { from_now, when }
import ./radio_script { script }

pub view Radio() {
  live paragraphs = script(logbook.checkpoint, logbook.now)

  fn mark_as_read() {
    desk.record_at_once(:report(Heard { at: logbook.read_clock(), facts: facts(logbook.visits) }))
  }

  action copy_report() {
    skip if running

    is_copied = await Clipboard.write(@paragraphs.join("\n"))
    toasts.show(if is_copied { "Copied." } else { "This browser wouldn't copy it." })
  }

  <div class="radio">
    <h1>"Radio report"</h1>
    <p class="muted">
      if logbook.checkpoint.heard is some(heard) {
        "What has changed since the last report, at {when(heard.at, logbook.now)} ({from_now(heard.at, logbook.now)})."
      } else {
        "This is the first report, so it has everything so far."
      }
    </p>
    <article class="script">
      for i, paragraph in @paragraphs key i { <p>{paragraph}</p> }
    </article>
    <div class="row">
      <button class="primary" on.click={mark_as_read()}>
        <Icon name={icons.check}/>"I've read this out"
      </button>
      <button on.click={copy_report()}><Icon name={icons.copy_icon}/>"Copy"</button>
    </div>
  </div>
}
