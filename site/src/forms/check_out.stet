// Checks a team out. It warns of an early departure, and never stands in the way of one.
import ../logbook
import ../rules/change { Change }
import ../rules/race { Bib, Rules }
import ../rules/rests { Ruling }
import ../rules/stop { Departure, Dog, max_dogs }
import ../rules/visits { Visit, leaving_order, scratched_here }
import ../wall_clock { span, when }
import ../wording
import ./desk
import ./fields { DogCountField, DroppedDogFields, TimeField, read_dog_count, read_dropped_dog }
import ./frame { FormFrame }
import ./pick_team { Choice, PickTeam }
import ./time_entry { TimeEntry }

pub view PickDeparture() {
  live here = leaving_order(logbook.visits) + scratched_here(logbook.visits)

  fn pick(bib: Bib) {
    if @here.first_where(it => it.bib == bib) is some(visit) { desk.open_for(visit, :check_out) }
  }

  <PickTeam
    title="Who's going out?"
    choices={@here.map(it => choice_for(it, logbook.now))}
    on.pick={pick(value)}
  />
}

fn choice_for(visit: Visit, now: Int) -> Choice {
  detail = if visit.wait_left(now) > 0 {
    "held until {when(visit.ruling.may_leave_at, now)}"
  } else {
    ""
  }

  Choice { bib: visit.bib, musher: visit.musher, detail }
}

pub view CheckOut(visit: Visit) {
  var time = TimeEntry(logbook.now)
  var dogs: Int? = visit.stop.dogs_in_team()

  // The form asks about as many of these as the count is short by.
  var staying = List.filled(max_dogs, Dog { name: "" })

  live expected = visit.stop.dogs_in_team()
  live short_by = if @dogs is some(count) and 0 < count < @expected { @expected - count } else { 0 }
  live early_by = if @time.minute(logbook.now) is some(at) and at >= visit.stop.arrived_at {
    visit.wait_left(at)
  } else {
    0
  }

  fn read_form() -> Change {
    departure = Departure {
      at: @time.read_past(logbook.refresh_now()),
      dogs: read_dog_count(@dogs),
    }

    :leave(
      visit.bib,
      visit.index,
      departure,
      @staying[..@short_by].map(dog => read_dropped_dog(dog)),
    )
  }

  <FormFrame
    title="Check out {visit.musher}"
    bib={visit.bib}
    accept={if @early_by > 0 { "Record early departure" } else { "Record departure" }}
    on.submit={desk.submit(() => read_form())}
  >
    <TimeField label="Time out" entry={edit @time}/>
    <DogCountField
      label="Dogs out"
      count={edit @dogs}
      hint="{visit.stop.dogs_in} came in, {visit.stop.dropped.size} dropped"
    />
    if @short_by > 0 {
      <p class="alert warning whole">
        "That's {wording.dogs(@short_by)} short. Who stays with the vets?"
      </p>
      for i in 0..@short_by {
        <DroppedDogFields label="Dog {i + 1}" dog={edit @staying[i]}/>
      }
    }
    if visit.ruling.has_wait() and @time.minute(logbook.now) is some(at) {
      if @early_by > 0 {
        <p class="outlook early whole" role="status">
          <strong>"{span(@early_by)} early. "</strong>
          "They may leave at {when(visit.ruling.may_leave_at, logbook.now)}. {cost_of_leaving(logbook.checkpoint.rules, visit.ruling, at)}"
        </p>
      } else if visit.wait_left(at) == 0 {
        <p class="outlook whole" role="status">
          {all_served(logbook.checkpoint.rules, visit.ruling)}
        </p>
      }
    }
  </FormFrame>
}

// What comes of leaving at this time, which is too soon.
fn cost_of_leaving(rules: Rules, ruling: Ruling, at: Int) -> Text {
  if ruling.rest is some(rest) and at < ruling.rest_ends_at() {
    "This departure will be flagged, and the whole {wording.rest_name(rules, rest)} will still be owed."
  } else {
    "Their penalty isn't over, so this departure will be flagged."
  }
}

fn all_served(rules: Rules, ruling: Ruling) -> Text {
  rest = ruling.rest else return "The penalty is over."
  name = wording.rest_name(rules, rest)
  if ruling.penalty > 0 {
    "The {name} and the penalty are over."
  } else {
    "The {name} is complete."
  }
}
