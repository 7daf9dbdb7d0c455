import json
import ./fixtures { takotna }
import ./race { Rest, Rules, Taken }
import ./stop { Departure, Stop }

type TeamNumber = Int where 1 <= it <= 2
type StopNumber = Int where 0 <= it <= 2
type Stay = Int where 0 <= it <= 200
type LongHours = Int where 2 <= it <= 3

data Plan { stay: Stay, declared: Rest?, penalty: Stay? }

type Step =
  | correct(StopNumber, Plan, has_left: Bool, has_scratched: Bool)
  | delete(StopNumber)
  | edit_team(musher: Text, Taken)
  | remove_team
  | set_up(LongHours, required_here: Rest?)

fn stop_at(arrived_at: Minute, plan: Plan, has_left: Bool = true) -> Stop {
  var stop = Stop(arrived_at, 4, declared: plan.declared)
  stop.penalty = plan.penalty else 0
  if has_left {
    stop.leave(Departure { at: arrived_at + plan.stay, dogs: 4 })
  }

  stop
}

fn change_for(step: Step, log: Checkpoint, bib: Bib) -> Change? {
  stops = (try log.teams.get(bib)).stops
  match step {
    :correct(index, plan, has_left, has_scratched) => {
      was = try stops.get(index)
      var corrected = stop_at(was.arrived_at, plan, has_left: has_left)
      corrected.has_scratched = has_scratched
      :correct(bib, index, was, corrected)
    }
    :delete(index) => :delete_stop(bib, index, try stops.get(index))
    :edit_team(musher, taken) => :edit_team(bib, musher, taken)
    :remove_team => :remove_team(bib)
    :set_up(long_hours, required_here) =>
      :set_up(takotna, Rules { ..log.rules, long_hours, required_here })
  }
}

// No step alters a time in, so this model knows a stop by that, and not by its place in a list.
test "each flag that shrinks or goes leaves one record, and nothing else does" (
  plans: [Plan; 6],
  steps: [(TeamNumber, Step)],
) {
  var log = Checkpoint(takotna, Rules { long_hours: 2, short_hours: 1, last_bib: 5 })
  for bib in 1..=2 { log.add_team(bib, "Musher {bib}") }
  for i, plan in plans {
    Change.arrive(i % 2 + 1, stop_at(i * 1000, plan), Taken {}).apply(edit log, 0)
  }

  var expected = List<ClearedFlag>()
  for now, (bib, step) in steps {
    before = all_visits(log)
    change = change_for(step, log, bib) else continue
    change.apply(edit log, now) catch _ { continue }
    for was in before {
      left = all_visits(log).first_where(it => it.stop.arrived_at == was.stop.arrived_at)
      if (left?.ruling.minutes_early else 0) >= was.ruling.minutes_early { continue }
      expected.push(ClearedFlag {
        bib: was.bib,
        musher: was.musher,
        left_at: was.stop.departure?.at else panic("it was flagged"),
        minutes_early: was.ruling.minutes_early,
        changed_at: now,
        cause: match step {
          :correct(_, _, _, _) => :corrected_stop
          :delete(_) => :deleted_stop
          :edit_team(_, _) | :remove_team => :roster_change
          :set_up(_, _) => :rules_change
        },
      })
    }

    expect log.cleared_flags == expected
  }

  expect json.try_decode<Checkpoint>(json.encode(log)) == log
}
