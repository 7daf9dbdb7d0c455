// The fields for a checkpoint's place, rules and roster, which are used to start it and to change
// it.
import unicode
import ../rules/checkpoint { Miles, MilesAnHour, Place, max_miles, max_speed }
import ../rules/race { Bib, Rest, RestHours, Rules, StartGap, max_rest_hours, max_start_gap }
import ../rules/roster { Starter, read_roster }
import ./mistake { Mistake }

// The defaults are the Iditarod's.
pub data Settings {
  name: Text = "",
  previous: Text = "",
  miles: Int? = none,
  usual_speed: Int? = 8,
  long_hours: Int? = 24,
  short_hours: Int? = 8,
  start_gap: Int? = 2,
  required_here: Rest? = none,
}

pub fn Settings.read_place(self) -> Place {
  (name, previous) = (unicode.trim(@name), unicode.trim(@previous))
  if name.is_empty() or previous.is_empty() {
    fail Mistake { message: "Name this checkpoint and the one before it." }
  }

  miles = Miles.of(@miles else 0)
    else fail Mistake { message: "Give the distance in whole miles, up to {max_miles}." }
  usual_speed = MilesAnHour.of(@usual_speed else 0)
    else fail Mistake { message: "Give the usual speed in whole miles an hour, up to {max_speed}." }
  Place { name, previous, miles, usual_speed }
}

pub fn Settings.read_rules(self, last_bib: Bib) -> Rules {
  (long_hours, short_hours) = (read_hours(@long_hours), read_hours(@short_hours))
  if short_hours >= long_hours {
    fail Mistake { message: "The long rest has to be the longer one." }
  }

  start_gap = StartGap.of(@start_gap else -1)
    else fail Mistake { message: "Teams start from 0 to {max_start_gap} minutes apart." }
  Rules { long_hours, short_hours, required_here: @required_here, start_gap, last_bib }
}

fn read_hours(hours: Int?) -> RestHours {
  RestHours.of(hours else 0)
    else fail Mistake { message: "A rest lasts from 1 to {max_rest_hours} hours." }
}

pub view SettingsFields(edit settings: Settings) {
  <label>"This checkpoint" <input value={edit @settings.name}/></label>
  <label>"Previous checkpoint" <input value={edit @settings.previous}/></label>
  <label>"Miles between them" <input inputmode="numeric" value={edit @settings.miles}/></label>
  <label>
    "Usual speed, in mph" <input inputmode="numeric" value={edit @settings.usual_speed}/>
  </label>
  <label>
    "Long rest, in hours" <input inputmode="numeric" value={edit @settings.long_hours}/>
  </label>
  <label>
    "Short rest, in hours" <input inputmode="numeric" value={edit @settings.short_hours}/>
  </label>
  <label>
    "Minutes between starts" <input inputmode="numeric" value={edit @settings.start_gap}/>
  </label>
  <label>
    "Required here"
    <select value={edit @settings.required_here}>
      <option value="">"Neither: mushers choose"</option>
      <option value="short">"The short rest"</option>
      <option value="long">"The long rest"</option>
    </select>
  </label>
}

pub view RosterField(edit roster: Text, hint: Str) {
  <label class="whole">
    "Teams"
    <textarea
      class="roster"
      aria-label="Teams"
      placeholder={"1 Ada Kalluk\n2 Tor Eriksen"}
      value={edit @roster}
    ></textarea>
    <small>"A bib and a name on each line. {hint}"</small>
  </label>
}

pub fn read_starters(roster: Str) -> List<Starter> {
  starters = read_roster(roster) catch line {
    fail Mistake { message: "“{line.text}” needs a bib and then a name, as in 7 Marta Reyes." }
  }

  if starters.is_empty() { fail Mistake { message: "List at least one team." } }
  starters
}
