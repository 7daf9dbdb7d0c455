// What mushers and volunteers rely on when a sheet is pasted. These follow from what `sheet_of` and
// `Change.apply` claim.
import ../checkpoint { Checkpoint }
import ../race { Rest }
import ../rests { rulings }
import ../sheet { Sheet, has_finished, sheet_of }
import ../stop { Stop }
import ../team { Team }
import ./outcome { are_settings_after, is_team_kept, rests_on_roster }

// What `Change.apply` says of a paste that it accepts.
spec fn is_pasted(sheet: Sheet, before: Checkpoint, after: Checkpoint) -> Bool {
  are_settings_after(:paste(sheet), before, after)
    and (every _, team in before.teams { is_team_kept(:paste(sheet), team, after) })
    and (every bib, _ in after.teams { before.teams.has(bib) })
    and after.cleared_flags == before.cleared_flags
}

// `gone` has left the previous checkpoint, and is `expected` here. It's checked in with the rests
// that the paste left it, and with any stop at all.
pub proof fn finished_rests_are_handed_on(
  previous: Checkpoint,
  gone: Team,
  sheet: Sheet,
  expected: Team,
  pasted: Checkpoint,
  stop: Stop,
  arrived: Checkpoint,
) {
  require previous.teams.get(expected.bib) == gone
  require sheet.lines.get(gone.bib) == sheet_of(previous, sheet.at).lines.get(gone.bib)
  require gone.stops.last() is some(last) and last.departure is not none and not last.has_scratched
  require expected.stops.is_empty()
  require if expected.radioed is some(radioed) { radioed.left_at <= sheet.at }
  require is_team_kept(:paste(sheet), expected, pasted)
  require pasted.teams.get(expected.bib) is some(team)
    and is_team_kept(:arrive(team.bib, stop, team.taken_earlier), team, arrived)

  spec here = arrived.teams[expected.bib]
  spec ruling = rulings(arrived.rules, here)[0]

  // It isn't held again for a rest that it has finished, or for its adjustment.
  claim every rest: Rest {
    if has_finished(previous.rules, gone, rest) {
      here.taken_earlier.has(rest) and ruling.rest != rest
    }
  }

  claim if has_finished(previous.rules, gone, :long) { ruling.adjustment == 0 }

  // It still owes any other that isn't ticked on the roster, and is held if that's required here.
  claim every rest: Rest {
    if not has_finished(previous.rules, gone, rest) and not rests_on_roster(expected).has(rest) {
      not here.taken_earlier.has(rest)
        and if arrived.rules.required_here == rest and not stop.has_scratched {
          ruling.may_leave_at >= stop.arrived_at + arrived.rules.hours(rest) * 60
        }
    }
  }
}

// A team can't be let off a rest by a sheet that doesn't say it has had it.
pub proof fn a_paste_gives_no_rest_unsaid(sheet: Sheet, before: Checkpoint, after: Checkpoint) {
  require is_pasted(sheet, before, after)
  claim every bib, team in before.teams {
    every rest: Rest {
      if has_finished(after.rules, after.teams[bib], rest) {
        has_finished(before.rules, team, rest)
          or (sheet.lines.get(bib) is some(:out(_, had)) and had.has(rest))
      }
    }
  }
}

// A ruling has a stop's wait and its flag.
pub proof fn a_paste_alters_no_stop(sheet: Sheet, before: Checkpoint, after: Checkpoint) {
  require is_pasted(sheet, before, after)
  claim every bib, team in before.teams {
    after.teams.get(bib) is some(kept)
      and kept.stops == team.stops
      and rulings(after.rules, kept) == rulings(before.rules, team)
  }
}

pub proof fn a_second_paste_changes_nothing(
  sheet: Sheet,
  before: Checkpoint,
  once: Checkpoint,
  twice: Checkpoint,
) {
  require is_pasted(sheet, before, once) and is_pasted(sheet, once, twice)
  claim twice == once
}
