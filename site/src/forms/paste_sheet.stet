// Takes in the previous checkpoint's sheet, and first shows what it would change.
import ../logbook
import ../rules/checkpoint { Checkpoint }
import ../rules/race { Minute }
import ../rules/sheet { Sheet }
import ../sheet_text { read_sheet }
import ../wall_clock { stamp }
import ./desk
import ./frame { FormFrame }
import ./mistake { Mistake }
import ./sheet_preview { Effect, effects_of }

type Pasted = blank | refused(message: Text) | sheet(Sheet)

pub view PasteSheet() {
  var text = ""

  live log = logbook.checkpoint
  live pasted = read_pasted(@text, @log, logbook.now)
  live effects = if @pasted is :sheet(sheet) { effects_of(sheet, @log, logbook.now) } else { [] }
  live changed = @effects.count(it => not it.changes.is_empty())

  // A newer sheet is saved even if it changes no team, since its time keeps out older ones.
  live is_saved_already =
    @pasted is :sheet(sheet) and @changed == 0 and @log.last_sheet_at == sheet.at

  fn save() {
    _ = logbook.refresh_now()
    if @is_saved_already { return desk.close() }
    desk.submit(() => match @pasted {
      :blank => fail Mistake { message: "Paste the sheet into the box first." }
      :refused(message) => fail Mistake { message }
      :sheet(sheet) => :paste(sheet)
    })
  }

  <FormFrame
    title="Paste a sheet from {@log.place.previous}"
    accept={if @is_saved_already { "Done" } else { "Save the sheet" }}
    on.submit={save()}
  >
    <label class="whole">
      "Their text message"
      <textarea
        autocapitalize="off"
        autocomplete="off"
        spellcheck="false"
        placeholder="From {@log.place.previous} at {stamp(logbook.now)}"
        value={edit @text}
      ></textarea>
    </label>
    match @pasted {
      :blank => {}
      :refused(message) => if desk.problem is none {
        <p class="alert danger whole" role="alert">{message}</p>
      }
      :sheet(_) => <Preview effects={@effects} changed={@changed}/>
    }
  </FormFrame>
}

fn read_pasted(text: Str, log: Checkpoint, now: Minute) -> Pasted {
  if text.is_blank() { return :blank }
  :sheet(read_sheet(text, log, now) catch line {
    return :refused("Line {line.number}, “{line.text}”: {line.reason}")
  })
}

view Preview(effects: List<Effect>, changed: Int) {
  live skipped = effects.count(it => it.skipped is not none)
  live alike = effects.filter(it => it.is_nothing()).map(it => "{it.bib}")

  <div class="preview whole">
    <p class="outlook" role="status">
      if changed == 0 {
        "Nothing is new."
      } else {
        "{changed.with_noun("team", "teams")} will change."
      }
      if @skipped > 0 { " {@skipped.with_noun("line is", "lines are")} skipped." }
    </p>
    <ul class="cards">
      for effect in effects {
        if not effect.is_nothing() { <EffectCard effect={effect}/> }
      }
    </ul>
    if not @alike.is_empty() {
      <p class="muted">
        "No change for {if @alike.size == 1 { "bib" } else { "bibs" }} {@alike.join(", ")}."
      </p>
    }
  </div>
}

view EffectCard(effect: Effect) {
  <li class="effect">
    <h3>
      if effect.musher is some(musher) {
        "{musher} " <small>"bib {effect.bib}"</small>
      } else {
        "Bib {effect.bib}"
      }
    </h3>
    if effect.skipped is some(reason) { <p>"Skipped: {reason}."</p> }
    if not effect.changes.is_empty() { <p class="change">{effect.changes.join(" ")}</p> }
    for warning in effect.warnings { <p class="alert warning">{warning}</p> }
  </li>
}
