// Adds teams to the roster, and changes or removes one.
import unicode
import ../logbook
import ../rules/change { Change }
import ../rules/team { Team }
import ./desk
import ./fields { TakenEarlierField }
import ./frame { FormFrame }
import ./mistake { Mistake }
import ./settings_fields { RosterField, read_starters }

pub view AddTeams() {
  var roster = ""

  <FormFrame
    title="Add teams"
    accept="Add to the roster"
    on.submit={desk.submit(() => :add_teams(read_starters(@roster)))}
  >
    <RosterField
      roster={edit @roster}
      hint="For a bib above {logbook.checkpoint.rules.last_bib}, first change the last bib in the rules."
    />
  </FormFrame>
}

pub view ChangeTeam(team: Team) {
  var musher = team.musher
  var taken_earlier = team.taken_earlier

  fn read_form() -> Change {
    name = unicode.trim(@musher)
    if name.is_empty() { fail Mistake { message: "Give the musher's name." } }
    :edit_team(team.bib, name, @taken_earlier)
  }

  <FormFrame
    title={team.musher}
    bib={team.bib}
    accept="Save changes"
    on.submit={desk.submit(() => read_form())}
  >
    <label class="whole">"Musher" <input value={edit @musher}/></label>
    <TakenEarlierField taken={edit @taken_earlier}/>
    if team.stops.is_empty() {
      <p class="whole">
        <button type="button" class="link" on.click={desk.submit(() => :remove_team(team.bib))}>
          "Out of the race? Remove this team"
        </button>
      </p>
    }
  </FormFrame>
}
