// What one checkpoint hands on to the next: where each of its teams is, and the rests it has had.
import ./checkpoint { Checkpoint }
import ./race { Minute, Rest, Rules, Taken }
import ./rests { rulings, taken_before }
import ./stop { Departure }
import ./team { Team }

pub type Line = out(departure: Departure, had: Taken) | here | scratched

// The lines go by bib. In a sheet that was pasted, that may be a number which no team has.
pub data Sheet { at: Minute, lines: Map<Int, Line> = Map() }

pub fn sheet_of(log: Checkpoint, now: Minute) -> Sheet {
  claim result.at == now

  // Each team that has been here has a line for its latest stop, in bib order, and no other has.
  claim every bib, team in log.teams { is_line_for(log.rules, team, result.lines.get(bib)) }
  claim every bib, _ in result.lines { log.teams.any((other, _) => other == bib) }
  claim every i in 1..result.lines.size { result.lines.keys()[i - 1] < result.lines.keys()[i] }

  var sheet = Sheet { at: now }
  teams = log.teams_by_bib()
  for done, team in teams {
    invariant every it in teams[..done] { is_line_for(log.rules, it, sheet.lines.get(it.bib)) }
    invariant every bib, _ in sheet.lines {
      every next in teams[done..] { bib < next.bib }
    }

    if line_of(log.rules, team) is some(line) { sheet.lines[team.bib] = line }
  }

  sheet
}

fn line_of(rules: Rules, team: Team) -> Line? {
  claim is_line_for(rules, team, result)

  latest = try team.stops.last()
  if latest.has_scratched { return :scratched }
  departure = latest.departure else return :here
  :out(departure, taken_before(rules, team, team.stops.size))
}

pub spec fn is_line_for(rules: Rules, team: Team, line: Line?) -> Bool {
  stop = team.stops.last() else return line is none
  match line {
    some(:out(departure, had)) => not stop.has_scratched
      and stop.departure == departure
      and every rest: Rest { had.has(rest) == has_finished(rules, team, rest) }
    some(:here) => not stop.has_scratched and stop.departure is none
    some(:scratched) => stop.has_scratched
    none => false
  }
}

pub spec fn has_finished(rules: Rules, team: Team, rest: Rest) -> Bool {
  team.taken_earlier.has(rest) or rulings(rules, team).any(ruling => ruling.earned.has(rest))
}
