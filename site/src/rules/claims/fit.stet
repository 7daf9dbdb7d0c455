// Which changes the log has to accept.
import ../change { Change }
import ../checkpoint { Checkpoint }
import ../race { Bib }
import ../roster { Starter }
import ../stop { Departure, Dog, Stop }

pub spec fn fits(change: Change, log: Checkpoint) -> Bool {
  match change {
    :set_up(_, rules) => every bib, _ in log.teams { bib <= rules.last_bib }
    :add_teams(starters) => can_join(starters, log)
    :edit_team(bib, _, _) | :radio(bib, _, _) | :take_off_trail(bib) => log.teams.has(bib)
    :remove_team(bib) => log.teams.get(bib) is some(team) and team.stops.is_empty()
    :paste(sheet) => if log.last_sheet_at is some(last) { last <= sheet.at }
    :arrive(bib, stop, _) => log.teams.get(bib) is some(team) and can_follow(team.stops, stop)
    :drop_dog(bib, index, _) => stop_in(log, bib, index) is some(stop)
      and stop.departure is none
      and stop.dropped.size + 1 < stop.dogs_in
    :fly_out(bib, index, dog, _) =>
      stop_in(log, bib, index) is some(stop) and dog < stop.dropped.size
    :set_wake_up(bib, index, _) | :clear_wake_up(bib, index) => stop_in(log, bib, index) is not none
    :leave(bib, index, departure, dropped) =>
      stop_in(log, bib, index) is some(stop) and can_leave(stop, departure, dropped)
    :report(_) => true
    :correct(bib, index, was, corrected) => log.teams.get(bib) is some(team)
      and team.stops.get(index) == was
      and can_follow(team.stops[..index], corrected)
      and if team.stops.get(index + 1) is some(next) { can_follow([corrected], next) }
    :delete_stop(bib, index, was) => stop_in(log, bib, index) == was
  }
}

pub spec fn stop_in(log: Checkpoint, bib: Bib, index: Size) -> Stop? {
  (try log.teams.get(bib)).stops.get(index)
}

spec fn can_join(starters: [Starter], log: Checkpoint) -> Bool {
  every i, starter in starters {
    starter.bib <= log.rules.last_bib
      and not log.teams.has(starter.bib)
      and every earlier in 0..i { starters[earlier].bib != starter.bib }
  }
}

spec fn can_follow(stops: [Stop], next: Stop) -> Bool {
  if stops.last() is some(last) { last.departure is some(out) and out.at <= next.arrived_at }
}

spec fn can_leave(stop: Stop, departure: Departure, dropped: [Dog]) -> Bool {
  stop.departure is none
    and departure.at >= stop.arrived_at
    and departure.dogs + stop.dropped.size + dropped.size == stop.dogs_in
}
