// Shows the sheet for the next checkpoint, and copies it for a text message.
import icons { Icon }
import widgets/dialog
import ../logbook
import ../rules/sheet { sheet_of }
import ../sheet_text { write_sheet }
import ../wall_clock { clock }

pub view ForTheNextCheckpoint() {
  var is_shown = false

  // On a phone, a toast would cover the buttons.
  var outcome = ""

  live lines = write_sheet(logbook.checkpoint.place.name, sheet_of(logbook.checkpoint, logbook.now))

  action show_and_copy() {
    restart if running

    now = logbook.refresh_now()
    (@is_shown, @outcome) = (true, "")
    is_copied = await Clipboard.write(@lines.join("\n"))
    @outcome = if is_copied {
      "Copied at {clock(now)}."
    } else {
      "This browser wouldn't copy it. Select the sheet, and copy it yourself."
    }
  }

  <button class="opener" on.click={show_and_copy()}>
    <Icon name={icons.message_square_text}/>"For the next checkpoint"
  </button>
  if @is_shown {
    <dialog.Dialog
      class="form-dialog"
      aria-label="Sheet for the next checkpoint"
      on.close={@is_shown = false}
    >
      <h2 tabindex="-1" autofocus>"Send this as a text message"</h2>
      <p class="muted">"The next checkpoint pastes it in, on a device in the same time zone."</p>
      <div class="sheet" tabindex="0">
        for i, line in @lines key i { <div>{line}</div> }
      </div>
      <p class="outcome" role="status">{@outcome}</p>
      <footer>
        <button on.click={show_and_copy()}><Icon name={icons.copy_icon}/>"Copy again"</button>
        <button class="primary" on.click={@is_shown = false}>"Done"</button>
      </footer>
    </dialog.Dialog>
  }
}
