// Notes a departure that the previous checkpoint has radioed.
import ../logbook
import ../rules/change { Change }
import ../rules/team { Radioed, Team }
import ./desk
import ./fields { DogCountField, TakenEarlierField, TimeField, read_dog_count }
import ./frame { FormFrame }
import ./pick_team { Choice, PickTeam }
import ./time_entry { TimeEntry }

pub view PickRadioed() {
  live unheard = logbook.checkpoint.teams_by_bib().filter(it => it.is_unheard_of())

  <PickTeam
    title="Who has left {logbook.checkpoint.place.previous}?"
    choices={@unheard.map(it => Choice { bib: it.bib, musher: it.musher })}
    on.pick={desk.open(:radioed(value))}
  />
}

pub view RadioedDeparture(team: Team) {
  var time = TimeEntry(team.radioed?.left_at else logbook.now)
  var dogs = team.expected_dogs()
  var taken_earlier = team.taken_earlier

  fn read_form() -> Change {
    left_at = @time.read_past(logbook.refresh_now())
    counted = if @dogs is none { none } else { some(read_dog_count(@dogs)) }
    :radio(team.bib, Radioed { left_at, dogs: counted }, @taken_earlier)
  }

  <FormFrame
    title="{team.musher} left {logbook.checkpoint.place.previous}"
    bib={team.bib}
    accept="Put on the trail"
    on.submit={desk.submit(() => read_form())}
  >
    <TimeField label="Time out" entry={edit @time}/>
    <DogCountField label="Dogs out" count={edit @dogs} hint="Leave it blank if they didn't say."/>
    if team.stops.is_empty() { <TakenEarlierField taken={edit @taken_earlier}/> }
    if team.radioed is not none {
      <p class="whole">
        <button type="button" class="link" on.click={desk.submit(() => :take_off_trail(team.bib))}>
          "They aren't on the trail after all"
        </button>
      </p>
    }
  </FormFrame>
}
