// Which form is open, and what was wrong with it when it was last sent.
import widgets/toasts
import ../logbook
import ../rules/change { Change }
import ../rules/checkpoint { Checkpoint }
import ../rules/race { Bib }
import ../rules/refusal { Refusal }
import ../rules/stale_forms { is_stale }
import ../rules/visits { Visit }
import ../wording
import ./mistake { Mistake }

// A form that's about one stop.
pub type StopForm = check_out | drop_dog | wake_up | correct

pub type Form =
  | start_log
  | change_settings
  | add_teams
  | change_team(Bib)
  | pick_radioed
  | radioed(Bib)
  | paste_sheet
  | pick_arrival
  | check_in(Bib)
  | pick_departure
  | about_stop(kind: StopForm, visit_id: Text)

pub var form: Form? = none
pub var problem: Text? = none

// The log that the open form was filled in from.
var seen: Checkpoint? = none

pub fn open(form: Form) {
  _ = logbook.refresh_now()
  (@form, @problem, @seen) = (form, none, logbook.checkpoint)
}

pub fn open_for(visit: Visit, kind: StopForm) { open(:about_stop(kind, visit.id())) }

pub fn close() { @form = none }

pub fn clear_problem() { @problem = none }

// If another tab starts or erases the log, an open form would be about the wrong one.
task close_with_the_log {
  restart on logbook.is_practice

  close()
}

// Otherwise the form would open again by itself, if that team or a new stop of theirs appeared.
task close_with_its_subject {
  run while @form is some(form) and is_subject_gone(form, logbook.checkpoint, logbook.visits)

  close()
}

fn is_subject_gone(form: Form, log: Checkpoint, visits: [Visit]) -> Bool {
  match form {
    :change_team(bib) | :radioed(bib) | :check_in(bib) => not log.teams.has(bib)
    :about_stop(_, id) => not visits.any(it => it.id() == id)
    :start_log | :change_settings | :add_teams | :paste_sheet => false
    :pick_radioed | :pick_arrival | :pick_departure => false
  }
}

pub fn submit(read_form: fn() -> Change fails Mistake | Refusal) {
  attempt(() => {
    change = read_form()
    filled_from = @seen else panic("a form is opened before it's sent")
    if is_stale(change, filled_from, logbook.checkpoint) { fail Refusal.changed_meanwhile }
    record(change)
  })
}

// Closes the form if its steps work. Otherwise the form stays as it is, and says why.
pub fn attempt(steps: fn() fails Mistake | Refusal) {
  steps() catch failure {
    @problem = match failure {
      Refusal(refusal) => wording.explain(refusal)
      Mistake(mistake) => mistake.message
    }

    return
  }

  close()
}

// When a row goes, the next moves up under the finger, so another tap is ignored for this long.
pub const double_tap_time = 400ms

// Records a change that takes just one tap, and so has no form to show a refusal in.
pub action record_at_once(change: Change) {
  skip if running

  record(change) catch refusal { toasts.show(wording.explain(refusal), kind: :error) }
  await sleep(double_tap_time)
}

fn record(change: Change) {
  logbook.record(change)
  toasts.show(logbook.last_note)
}
