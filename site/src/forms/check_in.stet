// Checks a team in, and shows when it may leave before anything is written down.
import ../logbook
import ../parts { BigTime }
import ../rules/change { Change }
import ../rules/race { Rest, Taken }
import ../rules/rest_offer { rest_offer }
import ../rules/rests { Ruling, rule_on, taken_before }
import ../rules/stop { Stop }
import ../rules/team { Team }
import ../wall_clock { span, when }
import ../wording
import ./desk
import ./fields { DogCountField, RestField, TakenEarlierField, TimeField, read_dog_count }
import ./frame { FormFrame }
import ./pick_team { Choice, PickTeam }
import ./time_entry { TimeEntry }

// The teams on the trail come first, and those that could only be turning back come last.
pub view PickArrival() {
  live teams = logbook.checkpoint.teams_by_bib()
  live on_trail = logbook.incoming.map(it => Choice {
    bib: it.bib,
    musher: it.musher,
    detail: "due {when(it.due_at, logbook.now)}",
  })

  live unheard =
    @teams.filter(it => it.is_unheard_of()).map(it => Choice { bib: it.bib, musher: it.musher })
  live gone = @teams
    .filter(it => not (it.stops.is_empty() or it.is_here() or it.has_scratched()))
    .map(it => Choice { bib: it.bib, musher: it.musher, detail: "turning back" })

  <PickTeam
    title="Who's coming in?"
    choices={@on_trail + @unheard + @gone}
    on.pick={desk.open(:check_in(value))}
  />
}

pub view CheckIn(team: Team) {
  var time = TimeEntry(logbook.now)
  var dogs = team.expected_dogs()
  var tapped: Rest? = none
  var taken_earlier = team.taken_earlier

  live rules = logbook.checkpoint.rules
  live taken = if team.stops.is_empty() {
    @taken_earlier
  } else {
    taken_before(@rules, team, team.stops.size)
  }

  live offer = rest_offer(@rules, @taken)

  // A hidden rest isn't saved, since it would hold the team if the tick were later taken off.
  live declared = @offer.unless_hidden(@tapped)

  fn read_form() -> Change {
    stop = Stop(@time.read_past(logbook.refresh_now()), read_dog_count(@dogs), declared: @declared)
    :arrive(team.bib, stop, @taken_earlier)
  }

  <FormFrame
    title="Check in {team.musher}"
    bib={team.bib}
    accept="Record arrival"
    on.submit={desk.submit(() => read_form())}
  >
    <TimeField label="Time in" entry={edit @time}/>
    <DogCountField label="Dogs in" count={edit @dogs}/>
    if team.expected_dogs() is some(expected) and @dogs is some(counted) and counted != expected {
      <p class="alert warning whole">
        "They set out with {wording.dogs(expected)}. Ask the musher, and tell the vets."
      </p>
    }
    <RestField offer={@offer} declared={edit @tapped}/>
    if team.stops.is_empty() {
      <TakenEarlierField taken={edit @taken_earlier}/>
    } else {
      <p class="muted whole">"This team has been here before. Any rest starts again from zero."</p>
    }
    if @time.minute(logbook.now) is some(at) {
      <Outlook ruling={rule_on(@rules, team.bib, @taken, Stop(at, 1, declared: @declared))}/>
    }
  </FormFrame>
}

view Outlook(ruling: Ruling) {
  <div class="outlook whole" role="status">
    if ruling.rest is some(rest) {
      <p>"May leave " <BigTime at={ruling.may_leave_at}/></p>
      <small>
        {wording.rest_name(logbook.checkpoint.rules, rest)}
        if ruling.adjustment > 0 { " + {span(ruling.adjustment)} start adjustment" }
      </small>
    } else {
      <p>"Free to go at any time"</p>
    }
  </div>
}
