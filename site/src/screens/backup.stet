// Keeps a copy of the log in a file, moves it to another device, or erases it.
import browser
import icons { Icon }
import json
import uploads
import widgets/dialog
import widgets/toasts
import ../logbook
import ../rules/checkpoint { Checkpoint }
import ../wall_clock

pub view Backup() {
  <section aria-label="Backup">
    <h2>"Backup"</h2>
    <p class="muted">
      "A real log is saved in this browser only. A backup carries it to the next shift's device."
    </p>
    <div class="row">
      if not logbook.is_practice {
        <button on.click={download()}><Icon name={icons.download}/>"Download a backup"</button>
      }
      <uploads.FileButton
        accept=".json"
        multiple={false}
        on.files={for file in value { restore(file) }}
      >
        <Icon name={icons.folder_open}/>"Open a backup"
      </uploads.FileButton>
      if not logbook.is_practice {
        <button class="ghost danger" on.click={ask_to_erase()}>"Erase this log"</button>
      }
    </div>
  </section>
}

fn download() {
  log = logbook.checkpoint
  stamp = "{wall_clock.day(logbook.now)} {wall_clock.clock(logbook.now).replace(":", "")}"
  Files.download(File([json.encode(log)], "{log.place.name} {stamp}.json"))
}

action restore(file: File) {
  skip if running

  text = (await Files.read_text(file)) else ""
  log = json.try_decode<Checkpoint>(text) else {
    toasts.show("That file isn't a checkpoint log, or it doesn't add up.", kind: :error)
    return
  }

  if logbook.is_practice or await confirm_loss("Replace this log with the backup?", "Replace") {
    logbook.open(log)
    toasts.show("The {log.place.name} log is open.")
  }
}

action ask_to_erase() {
  skip if running

  if await confirm_loss("Erase this log?", "Erase") { logbook.erase() }
}

fn confirm_loss(question: Str, accept: Str) -> Bool {
  detail =
    "Everything in the {logbook.checkpoint.place.name} log will go, and Undo can't bring it back."
  await dialog.confirm(question, detail: detail, accept: accept, is_destructive: true)
}
