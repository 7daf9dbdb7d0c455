// Ends the practice night, and starts a log that's saved.
import ../logbook
import ../rules/change { Change }
import ../rules/checkpoint { Checkpoint }
import ./desk
import ./frame { FormFrame }
import ./settings_fields { RosterField, Settings, SettingsFields, read_starters }

pub view StartLog() {
  var settings = Settings {}
  var roster = ""

  fn read_form() -> Checkpoint {
    place = @settings.read_place()
    starters = read_starters(@roster)
    last_bib = starters.map(it => it.bib).max() else panic("a roster is never empty")
    var log = Checkpoint(place, @settings.read_rules(last_bib))
    Change.add_teams(starters).apply(edit log, logbook.now)
    log
  }

  <FormFrame
    title="Start your checkpoint's log"
    accept="Start the log"
    on.submit={desk.attempt(() => logbook.open(read_form()))}
  >
    <SettingsFields settings={edit @settings}/>
    <RosterField
      roster={edit @roster}
      hint="Include the last team to start, since each adjustment is counted from its bib."
    />
  </FormFrame>
}
