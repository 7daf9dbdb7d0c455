// A report to read over the radio, in type that's large enough to read by a headlamp.
import icons { Icon }
import widgets/toasts
import ../forms/desk
import ../logbook
import ../wall_clock { from_now, when }
import ./next_checkpoint { ForTheNextCheckpoint }
import ./radio_script { script }

pub view Radio() {
  live paragraphs = match logbook.reading {
    some(reading) => script(reading.log, reading.at)
    none => script(logbook.checkpoint, logbook.now)
  }

  live is_news_waiting =
    logbook.reading is some(reading) and reading.leaves_news(logbook.checkpoint)

  action copy_report() {
    skip if running

    is_copied = await Clipboard.write(@paragraphs.join("\n"))
    toasts.show(if is_copied { "Copied." } else { "This browser wouldn't copy it." })
  }

  <div class="radio" tabindex="-1">
    <header><h1>"Radio report"</h1><ForTheNextCheckpoint/></header>
    <p class="muted">
      if logbook.checkpoint.heard is some(heard) {
        "What has changed since the last report, at {when(heard.at, logbook.now)} ({from_now(heard.at, logbook.now)})."
      } else {
        "This is the first report, so it has everything so far."
      }
    </p>
    // This is apart from the other buttons, so that a double tap can't mark a report as read.
    <div class="start">
      if logbook.reading is none {
        <button class="primary" on.click={logbook.start_reading()}>
          <Icon name={icons.mic}/>"Start reading"
        </button>
      } else {
        <p>"These words stay as they are until you finish or cancel."</p>
      }
    </div>
    <article class="script">
      for i, paragraph in @paragraphs key i { <p>{paragraph}</p> }
    </article>
    if @is_news_waiting {
      <p class="alert warning" role="status">"More news is waiting for the next report."</p>
    }
    <div class="row">
      if logbook.reading is some(reading) {
        <button class="primary" on.click={desk.record_at_once(:report(reading))}>
          <Icon name={icons.check}/>"I've read this out"
        </button>
        <button on.click={logbook.drop_reading()}>"Cancel"</button>
      }
      <button on.click={copy_report()}><Icon name={icons.copy_icon}/>"Copy"</button>
    </div>
  </div>
}
