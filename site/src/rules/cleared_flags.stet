// Flags are worked out from the log, so a correction can clear one. These records show the race
// judge what was flagged before.
import ./change { Change }
import ./checkpoint { Checkpoint }
import ./claims/flag_changes { are_records_of }
import ./race { Bib, Minute }
import ./rests { rulings }
import ./visits { Visit, all_visits }

pub type Cause = corrected_stop | deleted_stop | roster_change | rules_change

// The first four fields are as they stood before the change.
pub data ClearedFlag {
  bib: Bib,
  musher: Text,
  left_at: Minute,
  minutes_early: Int,
  changed_at: Minute,
  cause: Cause,
}

// A record for each flag that this change cleared or made smaller, as it turned `before` into
// `after`.
pub fn flags_cleared_by(
  change: Change,
  before: Checkpoint,
  after: Checkpoint,
  now: Minute,
) -> List<ClearedFlag> {
  claim if cause_of(change) is none {
    result.is_empty()
  } else {
    are_records_of(result, change, before, after.rules, after.teams, now)
  }

  cause = cause_of(change) else return []
  all_visits(before)
    .filter(visit => flag_after(change, visit, after) < visit.ruling.minutes_early)
    .map(visit => ClearedFlag {
      bib: visit.bib,
      musher: visit.musher,
      left_at: visit.stop.departure?.at else panic("only a departure is flagged"),
      minutes_early: visit.ruling.minutes_early,
      changed_at: now,
      cause,
    })
}

// No other change can alter a flag, as claims/flag_changes.stet proves.
pub fn cause_of(change: Change) -> Cause? {
  match change {
    :correct(_, _, _, _) => :corrected_stop
    :delete_stop(_, _, _) => :deleted_stop
    :edit_team(_, _, _) => :roster_change
    :set_up(_, _) => :rules_change
    else => none
  }
}

// How many minutes early this stop is now. When a stop is deleted, the team's later ones move up.
fn flag_after(change: Change, visit: Visit, after: Checkpoint) -> Int {
  var index = visit.index
  if change is :delete_stop(bib, deleted, _) and bib == visit.bib {
    if deleted == index { return 0 }
    if deleted < index { index -= 1 }
  }

  rulings(after.rules, after.teams[visit.bib])[index].minutes_early
}
