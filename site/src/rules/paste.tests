import ./change { Change }
import ./checkpoint { Checkpoint }
import ./fixtures { takotna }
import ./race { Minute, Rules, Taken }
import ./refusal { Refusal }
import ./sheet { Line }
import ./stop { Departure, Stop }

const long = Taken { long: true }

fn out(at: Minute, had: Taken = Taken {}) -> Line { :out(Departure { at, dogs: 15 }, had) }

fn paste(at: Minute, line: Line) -> Change {
  :paste(Sheet { at, lines: Map.of_pairs([(1, line), (3, line)]) })
}

// Bib 2 never has a line, and bib 3 isn't on the roster.
fn after(changes: [Change]) -> Checkpoint {
  var log = Checkpoint(takotna, Rules { last_bib: 3 })
  for bib in 1..=2 { log.add_team(bib, "Musher") }
  for change in changes { change.apply(edit log, 999) }

  expect log.teams.keys() == [1, 2] and log.teams[2] == Team(2, "Musher")
  log
}

test "an out line makes or replaces the radioed departure, and its rests" {
  first = each(paste(100, out(90, had: long)), :radio(1, Radioed { left_at: 90 }, long))
  expect after([first]).teams[1].taken_earlier == long

  team = after([first, paste(100, out(80, had: Taken { short: true }))]).teams[1]
  expect team.radioed == Radioed { left_at: 80, dogs: 15 }
  expect team.taken_earlier == Taken { short: true }
}

test "a team that hasn't left after all comes off the trail, and loses the rests that were noted" {
  line = each(Line.here, :scratched)
  expect after([paste(100, out(90, had: long)), paste(110, line)]).teams[1] == Team(1, "Musher")
}

test "a rest that was ticked on the roster stays, whichever came first" {
  (tick, sheet) = (Change.edit_team(1, "Musher", long), paste(100, out(90)))
  line = each(out(95), :here)
  expect after([tick, sheet, paste(110, line)]).teams[1].taken_earlier == long
  expect after([sheet, tick, paste(110, line)]).teams[1].taken_earlier == long
}

test "a tick that the radioed form took off is gone for good once a sheet has been pasted" {
  unticked: List<Change> = [
    :edit_team(1, "Musher", long),
    :radio(1, Radioed { left_at: 90 }, Taken {}),
  ]
  first = paste(100, out(90, had: each(Taken {}, long)))
  second = each(paste(110, out(90)), paste(110, :here), :take_off_trail(1))
  expect after(unticked + [first, second]).teams[1].taken_earlier == Taken {}
}

test "a line is skipped if the team was radioed out after the sheet's time, and only then" {
  line = each(out(90, had: long), :here, :scratched)
  radio = Change.radio(1, Radioed { left_at: 101 }, Taken {})
  expect after([radio, paste(100, line)]).teams == after([radio]).teams
  expect after([radio, paste(101, line)]).teams != after([radio]).teams
}

fn all_but_radioed(team: Team) -> (Text, Taken, Taken?, Taken?, List<Stop>) {
  (
    team.musher,
    team.taken_earlier,
    team.taken_without_radio,
    team.taken_without_check_in,
    team.stops,
  )
}

test "a sheet that comes late sets only the radioed time and dogs" {
  arrive = Change.arrive(1, Stop(200, 14), Taken { short: true })
  late = paste(100, out(90, had: long))
  team = copy after([arrive, late]).teams[1]
  expect team.radioed == Radioed { left_at: 90, dogs: 15 }
  expect all_but_radioed(team) == all_but_radioed(after([arrive]).teams[1])
  expect after([arrive, late, paste(110, each(Line.here, :scratched))]).teams[1] == team
}

test "if that check-in was under the wrong bib, the same sheet then brings the rests" {
  (stop, late) = (Stop(200, 14), paste(100, out(90, had: long)))
  log = after([:arrive(1, stop, Taken {}), late, :delete_stop(1, 0, stop), late])
  expect log == after([late])
}

test "an older sheet is refused, even after one that had nothing new" {
  expect after([paste(100, :here), paste(99, out(90))]) fails Refusal.older_sheet
  expect after([paste(100, :here), paste(100, out(90))]).teams[1].radioed is not none
}
