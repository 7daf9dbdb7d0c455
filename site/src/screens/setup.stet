// The rules in plain words, and the roster.
import icons { Icon }
import ../daylight { DaylightSwitch }
import ../forms/desk
import ../logbook
import ../wall_clock { span }
import ../wording { rest_name }
import ./backup { Backup }
import ./roster_table { RosterTable }

pub view Setup() {
  <h1>"Setup"</h1>
  <div class="setup">
    <div class="panels">
      <RulesInWords/><Backup/><section aria-label="Screen"><DaylightSwitch/></section>
    </div>
    <section aria-label="Roster">
      <header>
        <h2>"Teams"</h2>
        <button on.click={desk.open(:add_teams)}><Icon name={icons.plus}/>"Add teams"</button>
      </header>
      <RosterTable/>
    </section>
  </div>
}

view RulesInWords() {
  live place = logbook.checkpoint.place
  live rules = logbook.checkpoint.rules

  <section aria-label="Rules">
    <h2>"{@place.name}, {@place.miles} miles from {@place.previous}"</h2>
    <ul>
      <li>
        "Each team owes one {rest_name(@rules, :long)} and one {rest_name(@rules, :short)}, each in a single unbroken stop."
      </li>
      <li>
        if @rules.required_here is some(rest) {
          "A team that still owes the {rest_name(@rules, rest)} has to take it here."
        } else {
          "Mushers choose whether to take either one here."
        }
      </li>
      <li>
        "Teams started {span(@rules.start_gap)} apart, and bib {@rules.last_bib} went last. A team's head start is added, once, to its {rest_name(@rules, :long)}."
      </li>
    </ul>
    <div class="row">
      <button on.click={desk.open(:change_settings)}>
        <Icon name={icons.pencil}/>"Change the rules"
      </button>
    </div>
  </section>
}
