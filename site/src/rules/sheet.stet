// What one checkpoint hands on to the next: where each of its teams is, and the rests it has had.
import ./checkpoint { Checkpoint }
import ./race { Minute, Rules, Taken }
import ./rests { taken_before }
import ./stop { Departure }
import ./team { Team }

pub type Line = out(departure: Departure, had: Taken) | here | scratched

// The lines go by bib. In a sheet that was pasted, that may be a number which no team has.
pub data Sheet { at: Minute, lines: Map<Int, Line> = Map() }

pub fn sheet_of(log: Checkpoint, now: Minute) -> Sheet {
  var sheet = Sheet { at: now }
  for team in log.teams_by_bib() {
    if line_of(log.rules, team) is some(line) { sheet.lines[team.bib] = line }
  }

  sheet
}

fn line_of(rules: Rules, team: Team) -> Line? {
  latest = try team.stops.last()
  if latest.has_scratched { return :scratched }
  departure = latest.departure else return :here
  :out(departure, taken_before(rules, team, team.stops.size))
}
