// A form is filled in from the log as it's `seen` when the form opens, and sends all of its fields
// back. By then another tab may have changed some of them, which the form would undo.
import ./change { Change }
import ./checkpoint { Checkpoint }
import ./claims/outcome { are_settings_after, is_team_kept }
import ./paste { after_sheet }
import ./race { Bib }
import ./stop { WakeUp }
import ./team { Team }

// Whether this change would replace something that has been entered since its form was opened.
pub fn is_stale(change: Change, seen: Checkpoint, log: Checkpoint) -> Bool {
  // It never stands in the way of someone who works in one tab, or of any departure.
  claim if identical(seen, log) or change is :leave(_, _, _, _) { not result }

  match change {
    :set_up(_, _) => seen.place != log.place or seen.rules != log.rules
    :edit_team(bib, _, _) => any_change(bib, seen, log, is_roster_entry_changed)
    :remove_team(bib) => any_change(bib, seen, log, (was, now) => was != now)
    :radio(bib, _, _) | :take_off_trail(bib) => any_change(bib, seen, log, is_radio_call_changed)
    :paste(sheet) => log.teams.any(
      (bib, team) => any_change(bib, seen, log, is_radio_call_changed)
        and after_sheet(team, sheet) != team
    )
    :arrive(bib, _, _) => any_change(bib, seen, log, are_rests_at_risk)
    :set_wake_up(bib, index, _) | :clear_wake_up(bib, index) =>
      any_change(bib, seen, log, (was, now) => wake_up_of(was, index) != wake_up_of(now, index))
    // These two carry the stop as it was, which `Change.apply` compares.
    :correct(_, _, _, _) | :delete_stop(_, _, _) => false
    // These only add to the log, or have no form.
    :add_teams(_) | :drop_dog(_, _, _) | :leave(_, _, _, _) | :fly_out(_, _, _, _) | :report(_) =>
      false
  }
}

// If the team has gone, `Change.apply` says so.
fn any_change(
  bib: Bib,
  seen: Checkpoint,
  log: Checkpoint,
  differs: pure fn(Team, Team) -> Bool,
) -> Bool {
  seen.teams.get(bib) is some(was) and log.teams.get(bib) is some(now) and differs(was, now)
}

fn is_roster_entry_changed(was: Team, now: Team) -> Bool {
  was.musher != now.musher or was.taken_earlier != now.taken_earlier
}

fn is_radio_call_changed(was: Team, now: Team) -> Bool {
  was.radioed != now.radioed or are_rests_at_risk(was, now)
}

fn wake_up_of(team: Team, index: Size) -> WakeUp? { (try team.stops.get(index)).wake_up }

// Once a team has a stop, the rests that come with a check-in or a radioed time are ignored.
fn are_rests_at_risk(was: Team, now: Team) -> Bool {
  now.stops.is_empty() and was.taken_earlier != now.taken_earlier
}

// In both of these, a change that isn't stale has turned `log` into `after`.

pub proof fn newer_settings_are_kept(
  change: Change,
  seen: Checkpoint,
  log: Checkpoint,
  after: Checkpoint,
) {
  require not is_stale(change, seen, log) and are_settings_after(change, log, after)
  claim log.place == seen.place or after.place == log.place
  claim log.rules == seen.rules or after.rules == log.rules
}

pub proof fn newer_details_are_kept(
  change: Change,
  seen: Checkpoint,
  log: Checkpoint,
  after: Checkpoint,
  was: Team,
  now: Team,
) {
  require seen.teams.get(now.bib) == was and log.teams.get(now.bib) == now
  require not is_stale(change, seen, log) and is_team_kept(change, now, after)

  spec kept = after.teams.get(now.bib)
  claim now.musher == was.musher or kept?.musher == now.musher
  claim now.radioed == was.radioed or kept?.radioed == now.radioed

  // Deleting a first stop is meant to take back the rests that its check-in noted.
  claim now.taken_earlier == was.taken_earlier
    or kept?.taken_earlier == now.taken_earlier
    or change is :delete_stop(_, 0, _)
}
