// Puts a musher on the wake-up list.
import unicode
import ../logbook
import ../rules/change { Change }
import ../rules/stop { WakeUp }
import ../rules/visits { Visit }
import ../wall_clock { when }
import ../wording
import ./desk
import ./fields { TimeField }
import ./frame { FormFrame }
import ./mistake { Mistake }
import ./time_entry { TimeEntry }

// Feeding a team and putting its booties on takes about an hour.
const time_to_get_ready = 60
const usual_nap = 120

fn first_entry(visit: Visit, now: Int) -> TimeEntry {
  if visit.stop.wake_up is some(saved) {
    return TimeEntry.about(:saved_wake_up(saved.at, now), saved.at)
  }

  in_good_time = visit.ruling.may_leave_at - time_to_get_ready
  suggested = if in_good_time > now {
    in_good_time
  } else if visit.wait_left(now) > 0 {
    now
  } else {
    now + usual_nap
  }

  TimeEntry.about(:new_wake_up(visit.ruling.may_leave_at, now), suggested)
}

pub view AskToBeWoken(visit: Visit) {
  var time = first_entry(visit, logbook.now)
  var place = visit.stop.wake_up?.place else ""

  fn read_form() -> Change {
    at = @time.read(logbook.refresh_now())
    if at < visit.stop.arrived_at { fail Mistake { message: "That's before the team came in." } }
    :set_wake_up(visit.bib, visit.index, WakeUp { at, place: unicode.trim(@place) })
  }

  <FormFrame
    title="Wake {visit.musher}"
    bib={visit.bib}
    accept="Set wake-up"
    on.submit={desk.submit(() => read_form())}
  >
    <TimeField label="Wake at" entry={edit @time} step={15}/>
    <label>"Sleeping where" <input placeholder="School gym" value={edit @place}/></label>
    if visit.ruling.has_wait() and @time.minute(logbook.now) is some(at) {
      <p class="outlook whole" class.early={at > visit.ruling.may_leave_at} role="status">
        "That's {wording.before_release(at, visit)}, at {when(visit.ruling.may_leave_at, logbook.now)}."
      </p>
    }
    if visit.stop.wake_up is not none {
      <p class="whole">
        <button
          type="button"
          class="link"
          on.click={desk.submit(() => :clear_wake_up(visit.bib, visit.index))}
        >
          "Take them off the list"
        </button>
      </p>
    }
  </FormFrame>
}
