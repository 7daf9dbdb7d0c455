// An entry under the wrong bib can be taken back, and that team then owes just the rests that it
// owed before. These follow from what `Change.apply` claims.
import ../checkpoint { Checkpoint }
import ../race { Taken }
import ../stop { Stop }
import ../team { Radioed, Team }
import ./outcome { is_team_kept }

// `mistaken` is the log after the entry, and `mended` is the log once it has been taken back.
pub proof fn a_deleted_check_in_leaves_nothing(
  team: Team,
  stop: Stop,
  taken: Taken,
  mistaken: Checkpoint,
  mended: Checkpoint,
) {
  require is_team_kept(:arrive(team.bib, stop, taken), team, mistaken)
  require mistaken.teams.get(team.bib) is some(here)
    and is_team_kept(:delete_stop(team.bib, team.stops.size, stop), here, mended)
  claim is_as_it_was(team, mended)
}

pub proof fn a_withdrawn_radio_call_leaves_nothing(
  team: Team,
  radioed: Radioed,
  taken: Taken,
  mistaken: Checkpoint,
  mended: Checkpoint,
) {
  require team.radioed is none and is_team_kept(:radio(team.bib, radioed, taken), team, mistaken)
  require mistaken.teams.get(team.bib) is some(expected)
    and is_team_kept(:take_off_trail(team.bib), expected, mended)
  claim is_as_it_was(team, mended)
}

spec fn is_as_it_was(team: Team, log: Checkpoint) -> Bool {
  log.teams.get(team.bib) is some(now)
    and now.taken_earlier == team.taken_earlier
    and now.radioed == team.radioed
    and now.stops == team.stops
}
