// Says what a sheet would do to each team, before it's saved.
import ../rules/checkpoint { Checkpoint }
import ../rules/paste { after_sheet, is_out_of_date }
import ../rules/race { Rest, Rules, Taken }
import ../rules/sheet { Line, Sheet }
import ../rules/team { Radioed, Team }
import ../wall_clock { when }
import ../wording { dogs, rest_name }

// What becomes of one line, in sentences. `skipped` has the reason.
pub data Effect {
  key bib: Int,
  musher: Text? = none,
  skipped: Text? = none,
  changes: List<Text> = [],
  warnings: List<Text> = [],
}

pub fn Effect.is_nothing(self) -> Bool {
  @skipped is none and @changes.is_empty() and @warnings.is_empty()
}

// Warnings come first, as a phone shows only the top of a long list.
pub fn effects_of(sheet: Sheet, log: Checkpoint, now: Int) -> List<Effect> {
  sheet.lines
    .map((bib, _) => effect_on(bib, sheet, log, now))
    .sorted_by(it => (it.warnings.is_empty(), it.changes.is_empty(), it.bib))
}

fn effect_on(bib: Int, sheet: Sheet, log: Checkpoint, now: Int) -> Effect {
  team = log.team_with(bib) else return Effect { bib, skipped: "this bib isn't on the roster" }
  if is_out_of_date(sheet, team) and team.radioed is some(radioed) {
    skipped = "radioed out at {when(radioed.left_at, now)}, after this sheet was written"
    return Effect { bib, musher: team.musher, skipped }
  }

  (line, after) = (sheet.lines[bib], after_sheet(team, sheet))
  var changes = List<Text>()
  if after.radioed != team.radioed { changes.push(trail_change(team, after, line, log, now)) }
  for rest in Rest.all {
    match (team.taken_earlier.has(rest), after.taken_earlier.has(rest)) {
      (false, true) => changes.push("Has had the {rest_name(log.rules, rest)}.")
      (true, false) => changes.push("Owes the {rest_name(log.rules, rest)} again.")
      else => {}
    }
  }

  Effect { bib, musher: team.musher, changes, warnings: disagreements(after, line, log.rules) }
}

fn trail_change(before: Team, after: Team, line: Line, log: Checkpoint, now: Int) -> Text {
  radioed = after.radioed else {
    reason = if line is :scratched { "scratched" } else { "still at {log.place.previous}" }
    return "Comes off the trail: {reason}."
  }

  left = "left {time_and_dogs(radioed, now)}"
  was = before.radioed.map(it => ", not {time_and_dogs(it, now)}") else ""
  if not before.stops.is_empty() {
    "Already checked in, so only the radioed departure changes: {left}{was}."
  } else if before.radioed is none {
    "Goes on the trail: {left}."
  } else {
    "Stays on the trail: {left}{was}."
  }
}

fn time_and_dogs(radioed: Radioed, now: Int) -> Text {
  "at {when(radioed.left_at, now)}{radioed.dogs.map(it => " with {dogs(it)}") else ""}"
}

// Where the log will still differ from the line, once the sheet has been saved.
fn disagreements(team: Team, line: Line, rules: Rules) -> List<Text> {
  :out(out, had) = line else return []
  var found = List<Text>()
  if team.stops.first() is some(first) and first.dogs_in != out.dogs {
    found.push("Left with {dogs(out.dogs)}, but was checked in with {first.dogs_in}.")
  }

  if had != team.taken_earlier {
    found.push(
      "Had {rests(had, rules)} by this sheet, but {rests(team.taken_earlier, rules)} by the roster. Only the roster in Setup can change that."
    )
  }

  found
}

fn rests(taken: Taken, rules: Rules) -> Text {
  match Rest.all.filter(rest => taken.has(rest)) {
    [] => "neither rest"
    [rest] => "the {rest_name(rules, rest)}"
    else => "both rests"
  }
}
