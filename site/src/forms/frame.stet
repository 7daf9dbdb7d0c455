// The dialog that every form is in.
import widgets/dialog
import ../parts { BibNumber }
import ./desk

// A stray tap outside doesn't close it, so that a half-filled form isn't lost.
pub view FormFrame(title: Str, bib: Int? = none, accept: Str, on.submit, children: view()) {
  <dialog.AlertDialog class="form-dialog" aria-label={title} on.close={desk.close()}>
    <form on.submit={on.submit()} on.input={desk.clear_problem()}>
      <h2 tabindex="-1" autofocus>
        if bib is some(number) { <BibNumber bib={number}/> }
        {title}
      </h2>
      <div class="form-fields">children()</div>
      if desk.problem is some(problem) { <p class="alert danger" role="alert">{problem}</p> }
      <footer>
        <button type="button" on.click={desk.close()}>"Cancel"</button>
        <button class="primary">{accept}</button>
      </footer>
    </form>
  </dialog.AlertDialog>
}
