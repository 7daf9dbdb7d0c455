// What an accepted change does to the log, and what it leaves alone. Every field stays as it was
// unless an arm here says otherwise, so a new kind of change can alter nothing until it's given
// one.
import ../change { Change }
import ../checkpoint { Checkpoint }
import ../race { Bib, Taken }
import ../sheet { Sheet }
import ../stop { Dog, Stop }
import ../team { Radioed, Team }

pub spec fn are_settings_after(change: Change, before: Checkpoint, after: Checkpoint) -> Bool {
  (place, rules) = match change {
    :set_up(new_place, new_rules) => (new_place, new_rules)
    else => (before.place, before.rules)
  }

  after.place == place
    and after.rules == rules
    and after.heard
      == if change is :report(reading) { some(reading.heard_in(before)) } else { before.heard }
    and after.last_sheet_at
      == if change is :paste(sheet) { some(sheet.at) } else { before.last_sheet_at }
}

// A team stays in the log unless it's removed before it has been here.
pub spec fn is_team_kept(change: Change, before: Team, log: Checkpoint) -> Bool {
  if change is :remove_team(bib) and bib == before.bib {
    return before.stops.is_empty() and not log.teams.has(bib)
  }

  after = log.teams.get(before.bib) else return false
  if change is :paste(sheet) { return is_team_after_sheet(sheet, before, after) }
  if team_named(change) != before.bib { return after == before }
  are_details_after(change, before, after) and are_stops_after(change, before.stops, after.stops)
}

// A team only joins the log from a start list, and with nothing recorded about it.
pub spec fn is_new_starter(change: Change, team: Team) -> Bool {
  change is :add_teams(starters)
    and starters.any(it => it.bib == team.bib and it.musher == team.musher)
    and team.stops.is_empty()
    and team.radioed is none
    and not (team.taken_earlier.long or team.taken_earlier.short)
}

pub spec fn is_team_after_sheet(sheet: Sheet, before: Team, after: Team) -> Bool {
  line = sheet.lines.get(before.bib) else return after == before
  if before.radioed is some(known) and known.left_at > sheet.at { return after == before }

  is_new = before.stops.is_empty()
  if line is not :out(_, _) and not (is_new and before.radioed is not none) {
    return after == before
  }

  ticked = rests_on_roster(before)
  radioed = if line is :out(out, _) {
    some(Radioed { left_at: out.at, dogs: out.dogs })
  } else {
    none
  }

  taken_earlier = match line {
    _ if not is_new => before.taken_earlier
    :out(_, had) => Taken { long: had.long or ticked.long, short: had.short or ticked.short }
    :here | :scratched => ticked
  }

  without_radio = match line {
    _ if not is_new => before.taken_without_radio
    :out(_, _) => some(ticked)
    :here | :scratched => none
  }

  after.bib == before.bib
    and after.musher == before.musher
    and after.stops == before.stops
    and after.radioed == radioed
    and after.taken_earlier == taken_earlier
    and after.taken_without_radio == without_radio
    and after.taken_without_check_in == before.taken_without_check_in
}

// The earlier rests that a team with no stop has now, without any that its radioed departure noted.
pub spec fn rests_on_roster(team: Team) -> Taken {
  has = team.taken_earlier
  if team.radioed is none { return has }
  ticked = team.taken_without_radio else has
  Taken { long: has.long and ticked.long, short: has.short and ticked.short }
}

spec fn team_named(change: Change) -> Bib? {
  match change {
    :edit_team(bib, _, _) | :radio(bib, _, _) | :take_off_trail(bib) | :arrive(bib, _, _) => bib
    :drop_dog(bib, _, _) | :fly_out(bib, _, _, _) | :leave(bib, _, _, _) => bib
    :set_wake_up(bib, _, _) | :clear_wake_up(bib, _) => bib
    :correct(bib, _, _, _) | :delete_stop(bib, _, _) => bib
    else => none
  }
}

spec fn are_details_after(change: Change, before: Team, after: Team) -> Bool {
  musher = if change is :edit_team(_, name, _) { name } else { before.musher }
  radioed = match change {
    :radio(_, heard, _) => some(heard)
    :take_off_trail(_) => none
    else => before.radioed
  }

  after.musher == musher and after.radioed == radioed and are_rests_after(change, before, after)
}

spec fn are_rests_after(change: Change, before: Team, after: Team) -> Bool {
  (had, is_new) = (before.taken_earlier, before.stops.is_empty())
  taken_earlier = match change {
    :edit_team(_, _, taken) => taken
    :radio(_, _, taken) | :arrive(_, _, taken) if is_new => taken
    :take_off_trail(_) if is_new => before.taken_without_radio else had
    :delete_stop(_, 0, _) => before.taken_without_check_in else had
    else => had
  }

  without_radio = match change {
    :edit_team(_, _, taken) => before.taken_without_radio.map(it => it.following(had, taken))
    :radio(_, _, _) if is_new and before.radioed is none => some(had)
    :radio(_, _, _) if is_new => some(before.taken_without_radio else had)
    :take_off_trail(_) => none
    else => before.taken_without_radio
  }

  without_check_in = match change {
    :edit_team(_, _, taken) => before.taken_without_check_in.map(it => it.following(had, taken))
    :arrive(_, _, _) if is_new => some(had)
    :delete_stop(_, 0, _) => none
    else => before.taken_without_check_in
  }

  after.taken_earlier == taken_earlier
    and after.taken_without_radio == without_radio
    and after.taken_without_check_in == without_check_in
}

spec fn are_stops_after(change: Change, before: [Stop], after: [Stop]) -> Bool {
  match change {
    :arrive(_, stop, _) => after == before + [stop]
    :delete_stop(_, index, _) => index < before.size and after == before.without(index)
    :correct(_, index, _, corrected) =>
      index < before.size and after == before.with_item_at(index, corrected)
    :drop_dog(_, index, _)
      | :fly_out(_, index, _, _)
      | :set_wake_up(_, index, _)
      | :clear_wake_up(_, index)
      | :leave(_, index, _, _) => index < before.size
        and after.size == before.size
        and is_stop_after(change, before[index], after[index])
        and every i, stop in before { i == index or after[i] == stop }
    else => after == before
  }
}

// Only a correction alters a stop's arrival, its count in, its declared rest, its scratch or its
// penalty.
spec fn is_stop_after(change: Change, before: Stop, after: Stop) -> Bool {
  departure = if change is :leave(_, _, out, _) { some(out) } else { before.departure }
  wake_up = match change {
    :set_wake_up(_, _, asked) => some(asked)
    :clear_wake_up(_, _) => none
    else => before.wake_up
  }

  after.arrived_at == before.arrived_at
    and after.dogs_in == before.dogs_in
    and after.declared == before.declared
    and after.has_scratched == before.has_scratched
    and after.penalty == before.penalty
    and after.departure == departure
    and after.wake_up == wake_up
    and are_dropped_after(change, before.dropped, after.dropped)
}

spec fn are_dropped_after(change: Change, before: [Dog], after: [Dog]) -> Bool {
  match change {
    :drop_dog(_, _, dog) => after == before + [dog]
    :leave(_, _, _, dogs) => after == before + dogs
    :fly_out(_, _, number, at) => number < before.size
      and after == before.with_item_at(number, Dog { ..before[number], flown_out_at: at })
    else => after == before
  }
}
