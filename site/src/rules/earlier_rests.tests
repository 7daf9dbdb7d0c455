// A team's rests from earlier checkpoints, against a model that keeps every tick and where it was
// made.
import ./change { Change }
import ./checkpoint { Checkpoint }
import ./fixtures { takotna }
import ./race { Rest, Rules, Taken }
import ./sheet { Line, Sheet }
import ./stop { Departure, Stop }
import ./team { Radioed }

type Source = radio | check_in | roster
type Entry = note(Source, Taken) | withdraw_radio_call | delete_first_stop | paste(Line)

// A box for an earlier rest that somebody ticked or cleared.
data Tick { source: Source, rest: Rest, is_taken: Bool }

fn last_word(ticks: [Tick], rest: Rest) -> Bool {
  ticks.last_where(it => it.rest == rest)?.is_taken else false
}

test "a team's earlier rests are what the entries that still stand say" (entries: [Entry]) {
  var log = Checkpoint(takotna, Rules { last_bib: 1 }), ticks = List<Tick>(), stop = Stop(0, 4)
  log.add_team(1, "Ada")
  stop.leave(Departure { at: 0, dogs: 4 })
  for entry in entries {
    has_been_here = not log.teams[1].stops.is_empty()
    change: Change = match entry {
      :note(:radio, taken) => :radio(1, Radioed { left_at: 0 }, taken)
      :note(:check_in, taken) => :arrive(1, stop, taken)
      :note(:roster, taken) => :edit_team(1, "Ada", taken)
      :withdraw_radio_call => :take_off_trail(1)
      :delete_first_stop => :delete_stop(1, 0, stop)
      :paste(line) => :paste(Sheet { at: 4_000_000_000, lines: Map.of_pairs([(1, line)]) })
    }

    change.apply(edit log, 0) catch _ { continue }
    match entry {
      :note(source, taken) => if source == :roster or not has_been_here {
        for rest in Rest.all {
          is_taken = taken.has(rest)
          if is_taken != last_word(ticks, rest) { ticks.push(Tick { source, rest, is_taken }) }
        }
      }
      // Once a team has been here, what the radio said is as good as on the roster.
      :withdraw_radio_call if has_been_here => for edit tick in ticks {
        if tick.source == :radio { tick.source = :roster }
      }
      :withdraw_radio_call => ticks.retain(it => it.source != :radio)
      :delete_first_stop => ticks.retain(it => it.source != :check_in)
      :paste(_) if has_been_here => {}
      :paste(line) => {
        // A tick that has been taken off since is gone for good.
        had_before = Rest.all.filter(rest => last_word(ticks, rest))
        ticks.retain(it => it.source != :radio and had_before.has(it.rest))
        for rest in Rest.all {
          if line is :out(_, had) and had.has(rest) {
            ticks.push(Tick { source: :radio, rest, is_taken: true })
          }
        }
      }
    }

    expect log.teams[1].taken_earlier
      == Taken { long: last_word(ticks, :long), short: last_word(ticks, :short) }
  }
}
