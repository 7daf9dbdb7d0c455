// Everything that can be done to a log. A form makes one of these, and changes nothing itself.
import ./checkpoint { Checkpoint, Place }
import ./claims/fit { fits, stop_in }
import ./claims/flag_changes {
  are_flags_kept, are_records_of, flags_are_kept, other_changes_need_no_record,
}
import ./claims/outcome { are_settings_after, is_new_starter, is_team_kept }
import ./cleared_flags { flags_cleared_by }
import ./race { Bib, Minute, Rules, Taken }
import ./refusal { Refusal }
import ./report { Reading }
import ./roster { Starter }
import ./sheet { Sheet }
import ./stop { Departure, Dog, Stop, WakeUp }
import ./tally { tally }
import ./team { Radioed }

// `index` says which of the team's stops is meant.
pub type Change =
  | set_up(place: Place, rules: Rules)
  | add_teams(starters: List<Starter>)
  | edit_team(bib: Bib, musher: Text, taken_earlier: Taken)
  | remove_team(bib: Bib)
  | radio(bib: Bib, radioed: Radioed, taken_earlier: Taken)
  | take_off_trail(bib: Bib)
  | paste(sheet: Sheet)
  | arrive(bib: Bib, stop: Stop, taken_earlier: Taken)
  | drop_dog(bib: Bib, index: Size, dog: Dog)
  | fly_out(bib: Bib, index: Size, dog: Size, at: Minute?)
  | set_wake_up(bib: Bib, index: Size, wake_up: WakeUp)
  | clear_wake_up(bib: Bib, index: Size)
  | leave(bib: Bib, index: Size, departure: Departure, dropped: List<Dog>)
  | report(reading: Reading)
  // These two are refused unless the stop is still as it `was` when their form was opened.
  | correct(bib: Bib, index: Size, was: Stop, corrected: Stop)
  | delete_stop(bib: Bib, index: Size, was: Stop)

pub fn Change.apply(self, edit log: Checkpoint, now: Minute) {
  // Only a change that doesn't fit the log is refused. No rest comes into that, so a departure
  // whose time and count are sound is recorded however early it is, and whichever dogs it leaves
  // behind.
  claim succeeds == fits(self, old log)
  claim if fails { identical(log, old log) }

  // An accepted change is recorded as it was given, and alters nothing else.
  claim if succeeds { are_settings_after(self, old log, log) }
  claim if succeeds {
    every _, team in old log.teams { is_team_kept(self, team, log) }
  }

  claim every bib, team in log.teams { (old log).teams.has(bib) or is_new_starter(self, team) }
  claim if succeeds and self is :add_teams(starters) {
    every starter in starters { log.teams.has(starter.bib) }
  }

  claim if succeeds and self is :leave(bib, index, departure, _) {
    stop_in(log, bib, index) is some(stop) and stop.departure == departure
  }

  // The dogs on a sheet aren't here yet, or have been counted in already.
  claim if self is :paste(_) { tally(log) == tally(old log) }

  // No change but those that `can_alter_flag` lists can add, alter or clear a departure's flag.
  claim if succeeds {
    every _, team in old log.teams { are_flags_kept(self, old log.rules, team, log) }
  } by {
    flags_are_kept(self, old log, team, log)
  }

  // Each flag that's cleared or made smaller gets one record, and the older records stay as they
  // are.
  spec older = old log.cleared_flags
  claim older.size <= log.cleared_flags.size and log.cleared_flags[..older.size] == older
  claim if self is :paste(_) { log.cleared_flags == older }
  claim if succeeds {
    are_records_of(log.cleared_flags[older.size..], self, old log, log.rules, log.teams, now)
  } by {
    other_changes_need_no_record(self, old log, log, now)
  }

  before = copy log
  @enter(edit log)
  records = flags_cleared_by(self, before, log, now)
  log.add_cleared_flags(records)
}

// Makes the change itself. The claims of `apply` rest on these.
fn Change.enter(self, edit log: Checkpoint) {
  claim succeeds == fits(self, old log) by { cases self }
  claim if fails { identical(log, old log) }
  claim log.cleared_flags == old log.cleared_flags
  claim if self is :paste(_) { tally(log) == tally(old log) }
  claim if succeeds { are_settings_after(self, old log, log) }
  claim if succeeds {
    every _, team in old log.teams { is_team_kept(self, team, log) }
  } by {
    cases self
  }

  claim every bib, team in log.teams { (old log).teams.has(bib) or is_new_starter(self, team) }
  claim if succeeds and self is :add_teams(starters) {
    every starter in starters { log.teams.has(starter.bib) }
  }

  match self {
    :set_up(place, rules) => {
      log.set_rules(rules)
      log.place = place
    }
    :add_teams(starters) => {
      var grown = copy log
      for starter in starters { grown.add_team(starter.bib, starter.musher) }
      log = grown
    }
    :edit_team(bib, musher, taken_earlier) => log.change_team(bib, team => {
      team.musher = musher
      team.correct_earlier_rests(taken_earlier)
    })
    :remove_team(bib) => log.remove_team(bib)
    :radio(bib, radioed, taken_earlier) =>
      log.change_team(bib, team => team.put_on_trail(radioed, taken_earlier))
    :take_off_trail(bib) => log.change_team(bib, team => team.take_off_trail())
    :paste(sheet) => log.paste(sheet)
    :arrive(bib, stop, taken_earlier) =>
      log.change_team(bib, team => team.check_in(stop, taken_earlier))
    :drop_dog(bib, index, dog) => log.change_stop(bib, index, stop => stop.drop_dog(dog))
    :fly_out(bib, index, dog, at) =>
      log.change_stop(bib, index, stop => stop.set_flown_out(dog, at))
    :set_wake_up(bib, index, wake_up) => log.change_stop(bib, index, stop => stop.wake_up = wake_up)
    :clear_wake_up(bib, index) => log.change_stop(bib, index, stop => stop.wake_up = none)
    :leave(bib, index, departure, dropped) => log.change_stop(bib, index, stop => {
      stop.drop_dogs(dropped)
      stop.leave(departure)
    })
    :report(reading) => log.heard = reading.heard_in(log)
    :correct(bib, index, was, corrected) => log.change_stop(bib, index, stop => {
      if stop != was { fail Refusal.changed_meanwhile }
      stop = corrected
    })
    :delete_stop(bib, index, was) => log.change_team(bib, team => {
      if team.stops.get(index) != was { fail Refusal.changed_meanwhile }
      team.delete_stop(index)
    })
  }
}
