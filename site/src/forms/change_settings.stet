// Changes the place and the rules of a log that's already under way.
import ../logbook
import ../rules/change { Change }
import ../rules/checkpoint { Checkpoint }
import ../rules/race { Bib, Rules, max_bib }
import ../rules/visits { stops_affected }
import ./desk
import ./frame { FormFrame }
import ./mistake { Mistake }
import ./settings_fields { Settings, SettingsFields }

fn settings_of(log: Checkpoint) -> Settings {
  Settings {
    name: log.place.name,
    previous: log.place.previous,
    miles: log.place.miles,
    usual_speed: log.place.usual_speed,
    long_hours: log.rules.long_hours,
    short_hours: log.rules.short_hours,
    start_gap: log.rules.start_gap,
    required_here: log.rules.required_here,
  }
}

fn read_rules(settings: Settings, last_bib: Int?) -> Rules {
  bib = Bib.of(last_bib else 0)
    else fail Mistake { message: "A bib is a number from 1 to {max_bib}." }
  settings.read_rules(bib)
}

pub view ChangeSettings() {
  var settings = settings_of(logbook.checkpoint)
  var last_bib: Int? = logbook.checkpoint.rules.last_bib

  // Rules that are only half typed affect nothing yet.
  live affected = stops_affected(logbook.checkpoint, read_rules(@settings, @last_bib)) catch _ { 0 }

  fn read_form() -> Change {
    :set_up(@settings.read_place(), read_rules(@settings, @last_bib))
  }

  <FormFrame
    title="Checkpoint and rules"
    accept="Save changes"
    on.submit={desk.submit(() => read_form())}
  >
    <SettingsFields settings={edit @settings}/>
    <label>"Last bib to start" <input inputmode="numeric" value={edit @last_bib}/></label>
    if @affected > 0 {
      <p class="alert warning whole" role="status">
        "This changes the wait for {@affected.with_noun("stop", "stops")} already in the log, and may add or clear flags."
      </p>
    }
  </FormFrame>
}
