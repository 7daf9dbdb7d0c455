// The words that more than one screen uses.
import ./rules/change { Change }
import ./rules/checkpoint { Checkpoint }
import ./rules/race { Bib, Rest, Rules }
import ./rules/refusal { Refusal }
import ./rules/visits { Visit, visits_of }
import ./wall_clock { clock, span, when }

pub fn rest_name(rules: Rules, rest: Rest) -> Text { "{rules.hours(rest)}-hour rest" }

pub fn dogs(count: Int) -> Text { count.with_noun("dog", "dogs") }

pub fn before_release(at: Int, visit: Visit) -> Text {
  margin = visit.ruling.may_leave_at - at
  if margin == 0 { return "just when they may leave" }
  side = if margin > 0 { "before" } else { "after" }
  "{span(margin.abs())} {side} they may leave"
}

// Says what a change did, given the log that it left.
pub fn describe(change: Change, log: Checkpoint, now: Int) -> Text {
  match change {
    :set_up(_, _) => "The setup was changed."
    :add_teams(starters) => "{starters.size.with_noun("team", "teams")} added."
    :edit_team(bib, _, _) => "Bib {bib}'s details were changed."
    :remove_team(bib) => "Bib {bib} is off the roster."
    :radio(bib, _, _) => "Bib {bib} is on the trail."
    :take_off_trail(bib) => "Bib {bib} is no longer expected."
    :paste(sheet) => "{log.place.previous}'s {clock(sheet.at)} sheet was pasted in."
    :arrive(bib, stop, _) => "Bib {bib} is in with {dogs(stop.dogs_in)}."
    :drop_dog(_, _, dog) => "{dog.name} is with the vets."
    :fly_out(bib, index, number, at) => {
      name = visit_in(log, bib, index).stop.dropped[number].name
      if at is none { "{name} is back with the vets." } else { "{name} has flown out." }
    }
    :report(reading) => "The {clock(reading.at)} report has been read."
    :correct(bib, _, _, _) => "Bib {bib}'s stop was changed."
    :delete_stop(bib, _, _) => "Bib {bib}'s stop was deleted."
    :set_wake_up(bib, _, wake_up) => "Bib {bib} will be woken at {when(wake_up.at, now)}."
    :clear_wake_up(bib, _) => "Bib {bib} is off the wake-up list."
    :leave(bib, index, departure, _) => {
      early = visit_in(log, bib, index).ruling.minutes_early
      flag = if early > 0 { ", and flagged as {span(early)} early" } else { "" }
      "Bib {bib} is out with {dogs(departure.dogs)}{flag}."
    }
  }
}

fn visit_in(log: Checkpoint, bib: Bib, index: Size) -> Visit {
  visits_of(log.rules, log.teams.get(bib) else panic("this team was just changed"))[index]
}

pub fn explain(refusal: Refusal) -> Text {
  match refusal {
    :already_here => "This team is already checked in."
    :already_left => "This team has already been checked out."
    :out_before_in => "A team can't leave before it came in."
    :overlaps_another_stop => "That runs into another of this team's stops. Check the times."
    :miscount(expected, counted) if counted < expected => "That leaves {dogs(expected - counted)} unaccounted for. Count again, or first record any dog left with the vets."
    :miscount(expected, _) =>
      "This team has only {dogs(expected)}. Count again, or correct the arrival."
    :no_dogs_left => "A team has to keep at least one dog."
    :no_such_entry => "That's no longer in the log."
    :changed_meanwhile => "This was changed in another tab. Cancel, and open it again."
    :bib_taken(bib) => "Bib {bib} is already in use."
    :past_last_bib(bib, last_bib) =>
      "Bib {bib} can't start after the last bib, which is {last_bib}."
    :has_stops => "This team has been here, so it stays in the log."
    :older_sheet => "A newer sheet has already been saved."
  }
}
