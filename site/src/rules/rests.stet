// Applies the rest rules to a team's stops. Nothing here is saved, so a corrected time corrects
// every ruling that follows from it.
import ./race { Bib, Rest, Rules, Taken }
import ./stop { Penalty, Stop }
import ./team { Team }

// What the rules say about one stop.
pub data Ruling {
  // The rest that the team has to finish before it may leave.
  rest: Rest?,
  // The minutes of starting adjustment that are added to that rest.
  adjustment: Int,
  // The penalty that the team is held for, after any rest and adjustment.
  penalty: Penalty,
  may_leave_at: Int,
  // This is 0 unless the team has left, and left too soon.
  minutes_early: Int,
  // The rests that the team earned by the time that it left.
  earned: Taken,
}

// Whether the stop has any wait, though that may be over by now.
pub fn Ruling.has_wait(self) -> Bool { @rest is not none or @penalty > 0 }

// When the team would be free to go but for its penalty.
pub fn Ruling.rest_ends_at(self) -> Int { @may_leave_at - @penalty }

// The required rest, unless the team has it behind it already.
pub fn required_rest(rules: Rules, taken: Taken) -> Rest? {
  claim result
    == if rules.required_here is some(rest) and not taken.has(rest) { some(rest) } else { none }

  rest = try rules.required_here
  if taken.has(rest) { none } else { rest }
}

// A team is held for the longer of the rest that's required and the one that it declared.
fn rest_due(required: Rest?, taken: Taken, stop: Stop) -> Rest? {
  if stop.has_scratched { return none }
  [Rest.long, :short].first_where(
    rest => required == rest or (stop.declared == rest and not taken.has(rest))
  )
}

// Rules on a stop that a team makes with the rests in `taken` behind it.
pub fn rule_on(rules: Rules, bib: Bib, taken: Taken, stop: Stop) -> Ruling {
  required = required_rest(rules, taken)
  rest = rest_due(required, taken, stop)
  adjustment = if rest == :long { rules.adjustment(bib) } else { 0 }
  hours: Int = if rest is some(due) { rules.hours(due) } else { 0 }
  penalty: Penalty = if stop.has_scratched { 0 } else { stop.penalty }
  rest_ends_at = stop.arrived_at + hours * 60 + adjustment
  may_leave_at = rest_ends_at + penalty
  minutes_early = if stop.departure is some(out) { max(may_leave_at - out.at, 0) } else { 0 }
  var earned = Taken {}
  if stop.departure is some(out) and rest is some(due) {
    // A team that leaves during its penalty is flagged, but has had its rest.
    if out.at >= rest_ends_at { earned.add(due) }

    // A required short rest runs inside a long one.
    if required == :short and out.at - stop.arrived_at >= rules.short_hours * 60 {
      earned.add(:short)
    }
  }

  Ruling { rest, adjustment, penalty, may_leave_at, minutes_early, earned }
}

// Gives a ruling for each of a team's stops. The claims are the page's promises about rests.
pub fn rulings(rules: Rules, team: Team) -> List<Ruling> {
  claim result.size == team.stops.size

  // A stop is held for the rest that's required here, or else the one that was declared, unless
  // the team has scratched or has that rest behind it. A long one can be declared over a short one.
  claim every i, ruling in result {
    is_rest_due(rules, team, result[..i], team.stops[i], ruling.rest)
  }

  // The wait runs from this stop's own arrival, however long the team's other stops were.
  claim every i, ruling in result {
    ruling.may_leave_at
      == team.stops[i].arrived_at + full_wait(rules, team.bib, ruling.rest) + ruling.penalty
  }

  // A stop is held for its own penalty and no other, unless the team has scratched.
  claim every i, ruling in result {
    ruling.penalty == if team.stops[i].has_scratched { 0 } else { team.stops[i].penalty }
  }

  // The adjustment that's shown is the part of that wait which isn't the rest or a penalty.
  claim every ruling in result {
    ruling.adjustment
      == if ruling.rest == :long {
        full_wait(rules, team.bib, :long) - rules.long_hours * 60
      } else {
        0
      }
  }

  // A rest is earned by one unbroken stay of the full length, and in no other way.
  claim every i, ruling in result {
    every rest: Rest {
      ruling.earned.has(rest)
        == (has_stayed(team.stops[i], full_wait(rules, team.bib, rest))
          and counts_toward(rules, team, result[..i], ruling.rest, rest))
    }
  }

  // Whatever it declares, a team that leaves unflagged has had the rest that's required here.
  claim every i, ruling in result {
    if rules.required_here is some(required) and team.stops[i].departure is not none {
      team.stops[i].has_scratched
        or ruling.minutes_early > 0
        or is_behind(team, result[..i + 1], required)
    }
  }

  // Every early departure is flagged, to the minute, and no other is.
  claim every i, ruling in result {
    ruling.minutes_early == match team.stops[i].departure {
      some(out) if out.at < ruling.may_leave_at => ruling.may_leave_at - out.at
      else => 0
    }
  }

  // The adjustment is served exactly once, with the long rest, and not here if that was earlier.
  claim result.sum(adjustment_served)
    == if has_earned(result, :long) { rules.adjustment(team.bib) } else { 0 }

  // No musher is held again for a rest that they've finished.
  claim every i, ruling in result {
    if ruling.rest is some(rest) { not is_behind(team, result[..i], rest) }
  }

  var taken = team.taken_earlier, found = List<Ruling>()
  for stop in team.stops {
    // Only whole rests are carried from one stop to the next, and never minutes.
    invariant taken.long == is_behind(team, found, :long)
    invariant taken.short == is_behind(team, found, :short)

    ruling = rule_on(rules, team.bib, taken, stop)
    taken.add_all(ruling.earned)
    found.push(ruling)
  }

  found
}

// The rests that a team has behind it as its stop with this index begins.
pub fn taken_before(rules: Rules, team: Team, index: Size) -> Taken {
  require index <= team.stops.size
  claim every rest: Rest {
    result.has(rest) == is_behind(team, rulings(rules, team)[..index], rest)
  }

  var taken = team.taken_earlier
  for ruling in rulings(rules, team)[..index] { taken.add_all(ruling.earned) }

  taken
}

// The rest of this file says what the claims mean, without the code that they check.

spec fn full_wait(rules: Rules, bib: Bib, rest: Rest?) -> Int {
  match rest {
    some(:long) => rules.long_hours * 60 + max(rules.last_bib - bib, 0) * rules.start_gap
    some(:short) => rules.short_hours * 60
    none => 0
  }
}

spec fn has_stayed(stop: Stop, minutes: Int) -> Bool {
  stop.departure is some(out) and out.at - stop.arrived_at >= minutes
}

spec fn has_earned(rulings: [Ruling], rest: Rest) -> Bool {
  rulings.any(ruling => ruling.earned.has(rest))
}

spec fn is_behind(team: Team, earlier: [Ruling], rest: Rest) -> Bool {
  up_the_trail = if rest == :long { team.taken_earlier.long } else { team.taken_earlier.short }
  up_the_trail or has_earned(earlier, rest)
}

spec fn is_rest_due(rules: Rules, team: Team, earlier: [Ruling], stop: Stop, rest: Rest?) -> Bool {
  if stop.has_scratched {
    rest is none
  } else if rules.required_here is some(required) and not is_behind(team, earlier, required) {
    rest
      == if stop.declared == :long and not is_behind(team, earlier, :long) {
        Rest.long
      } else {
        required
      }
  } else if stop.declared is some(declared) and not is_behind(team, earlier, declared) {
    rest == declared
  } else {
    rest is none
  }
}

// A stop counts toward the rest that it's held for. It counts toward both only if that's the long
// one, and the team owes a short one that's required here.
spec fn counts_toward(
  rules: Rules,
  team: Team,
  earlier: [Ruling],
  held_for: Rest?,
  rest: Rest,
) -> Bool {
  held_for == rest
    or (held_for == :long
      and rest == :short
      and rules.required_here == :short
      and not is_behind(team, earlier, :short))
}

spec fn adjustment_served(ruling: Ruling) -> Int {
  if ruling.earned.long { ruling.adjustment } else { 0 }
}
