// Which changes can add, alter or clear the flag on a departure that's already in the log, and the
// records that they leave. cleared_flags.stet has the code that makes those records.
import ../change { Change }
import ../checkpoint { Checkpoint }
import ../cleared_flags { ClearedFlag, cause_of }
import ../race { Bib, Minute, Rules }
import ../rests { rulings }
import ../stop { Stop }
import ../team { Team }
import ../visits { Visit, all_visits }
import ./fit { fits }
import ./outcome { are_settings_after, is_team_kept }

// README.md lists these in a volunteer's words. `index` is the departed stop's.
spec fn can_alter_flag(change: Change, rules: Rules, team: Team, index: Int) -> Bool {
  match change {
    :correct(bib, changed, _, corrected) => bib == team.bib
      and ((changed <= index and not is_same_stay(team.stops.get(changed), corrected))
        or (changed == index and team.stops.get(changed)?.penalty != corrected.penalty))
    :delete_stop(bib, deleted, _) => bib == team.bib and deleted <= index
    :edit_team(bib, _, taken_earlier) => bib == team.bib and taken_earlier != team.taken_earlier
    :set_up(_, new_rules) => new_rules != rules
    else => false
  }
}

// Dogs and wake-ups don't come into it, and a penalty only matters to its own stop.
spec fn is_same_stay(one: Stop?, other: Stop) -> Bool {
  one is some(stop)
    and stop.arrived_at == other.arrived_at
    and stop.departure?.at == other.departure?.at
    and stop.declared == other.declared
    and stop.has_scratched == other.has_scratched
}

// Each of the team's departures is still in the log, and is as many minutes early as it was.
pub spec fn are_flags_kept(change: Change, rules: Rules, team: Team, log: Checkpoint) -> Bool {
  every index, stop in team.stops {
    if stop.departure is some(out) and not can_alter_flag(change, rules, team, index) {
      log.teams.get(team.bib) is some(after)
        and index < after.stops.size
        and after.stops[index].departure?.at == out.at
        and rulings(log.rules, after)[index].minutes_early
          == rulings(rules, team)[index].minutes_early
    }
  }
}

pub proof fn flags_are_kept(change: Change, before: Checkpoint, team: Team, log: Checkpoint) {
  require before.teams.get(team.bib) == team and fits(change, before)
  require are_settings_after(change, before, log) and is_team_kept(change, team, log)
  claim are_flags_kept(change, before.rules, team, log)

  if log.teams.get(team.bib) is some(after) {
    prove every index, stop in team.stops {
      if stop.departure is not none and not can_alter_flag(change, before.rules, team, index) {
        log.rules == before.rules
          and are_alike_up_to(team, after, index + 1)
          and after.stops[index].penalty == stop.penalty
      }
    }

    prove every index, stop in team.stops {
      if are_alike_up_to(team, after, index + 1) and after.stops[index].penalty == stop.penalty {
        rulings(before.rules, after)[index] == rulings(before.rules, team)[index]
      }
    } by {
      rulings_go_by_stays(before.rules, team, after, index + 1)
    }
  }
}

pub spec fn are_alike_up_to(one: Team, other: Team, count: Int) -> Bool {
  one.bib == other.bib
    and one.taken_earlier == other.taken_earlier
    and 0 <= count <= min(one.stops.size, other.stops.size)
    and every i in 0..count { is_same_stay(one.stops[i], other.stops[i]) }
}

pub proof fn rulings_go_by_stays(rules: Rules, one: Team, other: Team, count: Int) {
  require are_alike_up_to(one, other, count)
  claim every i in 0..count {
    rulings(rules, one)[i].rest == rulings(rules, other)[i].rest
      and rulings(rules, one)[i].earned == rulings(rules, other)[i].earned
  }

  if count > 0 { rulings_go_by_stays(rules, one, other, count - 1) }
}

// There's one record for each stop in `before` whose flag is gone or smaller under these rules and
// teams.
pub spec fn are_records_of(
  records: [ClearedFlag],
  change: Change,
  before: Checkpoint,
  rules: Rules,
  teams: Map<Bib, Team>,
  now: Minute,
) -> Bool {
  opaque
  lowered =
    all_visits(before).filter(it => flag_left(change, it, rules, teams) < it.ruling.minutes_early)
  records.size == lowered.size
    and every i, visit in lowered { is_record_of(records[i], visit, change, now) }
}

// A stop that's no longer in the log has no flag.
spec fn flag_left(change: Change, visit: Visit, rules: Rules, teams: Map<Bib, Team>) -> Int {
  team = teams.get(visit.bib) else return 0
  place = match change {
    :delete_stop(bib, deleted, _) if bib == visit.bib and deleted == visit.index => return 0
    :delete_stop(bib, deleted, _) if bib == visit.bib and deleted < visit.index => visit.index - 1
    else => visit.index
  }

  rulings(rules, team).get(place)?.minutes_early else 0
}

spec fn is_record_of(record: ClearedFlag, visit: Visit, change: Change, now: Minute) -> Bool {
  record.bib == visit.bib
    and record.musher == visit.musher
    and record.left_at == visit.stop.departure?.at
    and record.minutes_early == visit.ruling.minutes_early
    and record.changed_at == now
    and match record.cause {
      :corrected_stop => change is :correct(_, _, _, _)
      :deleted_stop => change is :delete_stop(_, _, _)
      :roster_change => change is :edit_team(_, _, _)
      :rules_change => change is :set_up(_, _)
    }
}

pub proof fn other_changes_need_no_record(
  change: Change,
  before: Checkpoint,
  log: Checkpoint,
  now: Minute,
) {
  require every _, team in before.teams { are_flags_kept(change, before.rules, team, log) }
  claim if cause_of(change) is none {
    are_records_of([], change, before, log.rules, log.teams, now)
  }

  if cause_of(change) is none {
    prove every visit in all_visits(before) {
      flag_left(change, visit, log.rules, log.teams) >= visit.ruling.minutes_early
    }
  }
}
