// Changes anything about a stop: a slip in a time or a count, a change of plan, a penalty or a
// scratch.
import icons { Icon }
import unicode
import ../logbook
import ../rules/change { Change }
import ../rules/rest_offer { rest_offer }
import ../rules/rests { taken_before }
import ../rules/stop { Departure, Dog, Penalty, max_penalty }
import ../rules/team { Team }
import ../rules/visits { Visit }
import ./desk
import ./fields {
  DogCountField, DroppedDogFields, RestField, TimeField, read_dog_count, read_dropped_dog,
}
import ./frame { FormFrame }
import ./mistake { Mistake }
import ./time_entry { TimeEntry }

// A row has its own key, so that its button goes with it and isn't handed to the next dog.
data DogRow { key id: Int, dog: Dog }

pub view Correct(team: Team, visit: Visit) {
  // The form was filled from this, and mustn't be saved over a stop that has changed since.
  var was = visit.stop

  var time_in = TimeEntry(visit.stop.arrived_at)
  var dogs_in: Int? = visit.stop.dogs_in
  var has_left = not visit.stop.is_open()
  var time_out = TimeEntry(visit.stop.departure?.at else logbook.now)
  var dogs_out: Int? = visit.stop.dogs_in_team()
  var dropped =
    List.filled_by(visit.stop.dropped.size, id => DogRow { id, dog: visit.stop.dropped[id] })
  var declared = visit.stop.declared
  var has_scratched = visit.stop.has_scratched

  // This is text, as a number's field wouldn't tell "ten" from a blank.
  var penalty = if visit.stop.penalty > 0 { "{visit.stop.penalty}" } else { "" }

  live rules = logbook.checkpoint.rules
  live offer = rest_offer(@rules, taken_before(@rules, team, visit.index))

  fn read_form() -> Change {
    now = logbook.refresh_now()
    departure = if @has_left {
      some(Departure { at: @time_out.read_past(now), dogs: read_dog_count(@dogs_out) })
    } else {
      none
    }

    var stop = @was
    stop.correct(
      @time_in.read_past(now),
      read_dog_count(@dogs_in),
      @dropped.map(row => read_dropped_dog(row.dog)),
      departure,
    )
    stop.declared = @declared
    stop.has_scratched = @has_scratched
    stop.penalty = read_penalty(@penalty)
    :correct(visit.bib, visit.index, @was, stop)
  }

  <FormFrame
    title="Change {visit.musher}'s stop"
    bib={visit.bib}
    accept="Save changes"
    on.submit={desk.submit(() => read_form())}
  >
    <RestField offer={@offer} declared={edit @declared}/>
    <label class="whole">
      "Penalty, in minutes" <input inputmode="numeric" autocomplete="off" value={edit @penalty}/>
    </label>
    <TimeField label="Time in" entry={edit @time_in}/>
    <DogCountField label="Dogs in" count={edit @dogs_in}/>
    if @has_left {
      <TimeField label="Time out" entry={edit @time_out}/>
      <DogCountField label="Dogs out" count={edit @dogs_out}/>
    }
    <DroppedDogRows rows={edit @dropped}/>
    <div class="row whole">
      <label><input type="checkbox" checked={edit @has_scratched}/>"Scratched here"</label>
      if not @was.is_open() {
        <label><input type="checkbox" checked={edit @has_left}/>"Has left"</label>
      }
    </div>
    <p class="whole">
      <button
        type="button"
        class="link"
        on.click={desk.submit(() => :delete_stop(visit.bib, visit.index, @was))}
      >
        "Wrong team? Delete this stop"
      </button>
    </p>
  </FormFrame>
}

fn read_penalty(typed: Str) -> Penalty {
  text = unicode.trim(typed)
  if text.is_empty() { return 0 }
  if text.parse_digits(10) is some(minutes) and Penalty.of(minutes) is some(penalty) {
    return penalty
  }

  fail Mistake {
    message: "Give the penalty in whole minutes, up to {max_penalty}, or leave it blank.",
  }
}

view DroppedDogRows(edit rows: List<DogRow>) {
  var next_id = @rows.size

  fn add_row() {
    @rows.push(DogRow { id: @next_id, dog: Dog { name: "" } })
    @next_id += 1
  }

  action remove_row(id: Int) {
    skip if running

    @rows.retain(row => row.id != id)
    await sleep(desk.double_tap_time)
  }

  for i, row in @rows {
    <div class="dog-row whole">
      <DroppedDogFields label="Dog {i + 1}" dog={edit @rows[i].dog}/>
      <button
        type="button"
        class="icon"
        aria-label="Dog {i + 1} wasn't dropped"
        on.click={remove_row(row.id)}
      >
        <Icon name={icons.x}/>
      </button>
    </div>
  }
  <p class="whole">
    <button type="button" on.click={add_row()}>
      <Icon name={icons.plus}/>"Add a dropped dog"
    </button>
  </p>
}
