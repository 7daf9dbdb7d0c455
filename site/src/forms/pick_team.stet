// Finds a team by tapping its row, or by typing its bib or a part of its musher's name.
import text_search
import widgets/combobox
import widgets/dialog
import ../parts { BibNumber }
import ../rules/race { Bib }
import ./desk

pub data Choice { bib: Bib, musher: Text, detail: Text = "" }

// A number is a whole bib, so that 3 never picks bib 13.
fn Choice.matches(self, typed: Str) -> Bool {
  if not typed.is_empty() and typed.bytes.all(it => it.is_digit()) { return typed.to_int() == @bib }
  text_search.contains("{@bib} {@musher}", typed)
}

pub view PickTeam(title: Str, choices: List<Choice>, on.pick: Bib) {
  var typed = ""

  live matches = choices.filter(it => it.matches(@typed.trim()))

  <dialog.Dialog class="form-dialog picker" aria-label={title} on.close={desk.close()}>
    <h2>{title}</h2>
    <combobox.Combobox
      aria-label="Bib or name"
      placeholder="Bib or name"
      mode={:always_open}
      no_options="No team on this list matches."
      text={@typed}
      options={@matches}
      on.input={@typed = value}
      on.pick={on.pick(value.bib)}
    >
      view row(choice) {
        <BibNumber bib={choice.bib}/>
        <span>{choice.musher}</span>
        <small>{choice.detail}</small>
      }
    </combobox.Combobox>
    <footer><button type="button" on.click={desk.close()}>"Cancel"</button></footer>
  </dialog.Dialog>
}
