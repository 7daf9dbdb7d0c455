// What a judge and a musher rely on when a penalty is given. These follow from what `rulings` and
// `sheet_of` claim. `rule_on`, in rests.stet, is what applies one.
import ../race { Rules }
import ../rests { rulings }
import ../sheet { Line, is_line_for }
import ../team { Team }
import ./flag_changes { are_alike_up_to, rulings_go_by_stays }

// `plain` is the team as it would be with no penalties.
spec fn is_without_penalties(plain: Team, team: Team) -> Bool {
  plain.stops.size == team.stops.size
    and are_alike_up_to(plain, team, team.stops.size)
    and every i, stop in plain.stops {
      stop.penalty == 0 and stop.departure == team.stops[i].departure
    }
}

pub proof fn a_penalty_adds_just_its_minutes(rules: Rules, team: Team, plain: Team) {
  require is_without_penalties(plain, team)

  spec ruled = rulings(rules, team)
  spec otherwise = rulings(rules, plain)

  // Each wait is longer by that stop's own penalty, unless the team has scratched.
  claim every i, stop in team.stops {
    ruled[i].may_leave_at
      == otherwise[i].may_leave_at + (if stop.has_scratched { 0 } else { stop.penalty })
  }

  // No team that's still racing gets away unflagged before it has sat out all of its penalty.
  claim every i, stop in team.stops {
    if stop.departure is some(out) and not stop.has_scratched and ruled[i].minutes_early == 0 {
      out.at >= otherwise[i].may_leave_at + stop.penalty
    }
  }

  // A penalty never costs a team a rest, earns it one, or has it serve its adjustment again.
  claim every i, ruling in ruled {
    ruling.earned == otherwise[i].earned and ruling.adjustment == otherwise[i].adjustment
  }

  rulings_go_by_stays(rules, plain, team, team.stops.size)
}

pub proof fn no_penalty_reaches_the_sheet(rules: Rules, team: Team, plain: Team, line: Line?) {
  require is_without_penalties(plain, team)
  claim is_line_for(rules, team, line) == is_line_for(rules, plain, line)

  rulings_go_by_stays(rules, plain, team, team.stops.size)
}
