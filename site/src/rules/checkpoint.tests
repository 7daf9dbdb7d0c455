import ./fixtures { takotna }
import ./race { Minute, Rest, Taken }
import ./rests { taken_before }
import ./stop { Departure, Dog, WakeUp }
import ./tally { Tally, tally }
import ./visits { all_visits, leaving_order, wake_up_list }

fn three_teams(rules: Rules = Rules { last_bib: 3 }) -> Checkpoint {
  var checkpoint = Checkpoint(takotna, rules)
  for bib in 1..=3 { checkpoint.add_team(bib, "Musher {bib}") }
  checkpoint
}

test "a bib is used once, and none comes after the last" {
  var checkpoint = three_teams()
  expect checkpoint.add_team(2, "Ada") fails Refusal.bib_taken(2)
  expect checkpoint.add_team(4, "Ada") fails Refusal.past_last_bib(4, 3)
  expect checkpoint.set_rules(Rules { last_bib: 1 }) fails Refusal.past_last_bib(3, 1)
}

test "only a team that hasn't been here can be removed, and the adjustments stay" {
  var checkpoint = three_teams()
  checkpoint.change_team(1, team => team.arrive(Stop(0, 14, declared: :long)))
  expect checkpoint.remove_team(1) fails Refusal.has_stops
  checkpoint.remove_team(3)
  expect all_visits(checkpoint).map(it => it.ruling.adjustment) == [4]
}

test "a later starter who comes in behind can be first out" {
  var checkpoint = three_teams()
  checkpoint.change_team(1, team => team.arrive(Stop(100, 14, declared: :long)))
  checkpoint.change_team(3, team => team.arrive(Stop(103, 14, declared: :long)))
  checkpoint.change_team(2, team => team.arrive(Stop(500, 14, declared: :short)))
  expect leaving_order(all_visits(checkpoint)).map(it => it.bib) == [2, 3, 1]
}

test "nobody is woken after they've gone" {
  var checkpoint = three_teams()
  for bib in 1..=3 {
    var stop = Stop(0, 14)
    stop.wake_up = WakeUp { at: 100 - bib }
    if bib == 2 { stop.leave(Departure { at: 5, dogs: 14 }) }
    checkpoint.change_team(bib, team => team.arrive(stop))
  }

  expect wake_up_list(all_visits(checkpoint)).map(it => it.visit.bib) == [3, 1]
}

// The model follows one team a minute at a time, with a stopwatch that a departure resets.
data Model {
  taken: Taken = Taken {},
  stopwatch: Int = 0,
  resting: Rest? = none,
  is_taking_both: Bool = false,
  penalty: Int = 0,
  dogs: Tally = Tally {},
}

type Pause = Int where 0 <= it <= 150
type Step = arrive(Rest?) | pass(Pause) | penalize(Pause) | drop_dog | fly_out | leave

// With rests of one and two hours, generated pauses fall on both sides of them.
test "the log agrees with a stopwatch and a head count" (required_here: Rest?, steps: List<Step>) {
  var checkpoint = three_teams(Rules { long_hours: 2, short_hours: 1, last_bib: 3, required_here })
  var model = Model {}, now: Minute = 0
  for step in steps {
    last = max((checkpoint.teams.get(1)?.stops.size else 0) - 1, 0)
    is_here = model.dogs.here_in_teams > 0
    match step {
      :pass(minutes) => {
        now += minutes
        model.stopwatch += minutes
      }
      :arrive(declared) if not is_here => {
        checkpoint.change_team(1, team => team.arrive(Stop(now, 3, declared: declared)))
        model.resting =
          [required_here, declared].filter_map(it => it).first_where(it => not model.taken.has(it))
        model.is_taking_both = required_here == :short
          and declared == :long
          and model.taken == Taken {}
        if model.is_taking_both { model.resting = :long }
        model.stopwatch = 0
        model.penalty = 0
        model.dogs.arrived += 3
        model.dogs.here_in_teams = 3
      }
      :penalize(minutes) if is_here => {
        checkpoint.change_stop(1, last, stop => stop.penalty = minutes)
        model.penalty = minutes
      }
      :drop_dog if model.dogs.here_in_teams > 1 => {
        checkpoint.change_team(1, team => team.change_stop(last, stop => stop.drop_dog(Dog {
          name: "Rex",
        })))

        model.dogs.here_in_teams -= 1
        model.dogs.with_vets += 1
      }
      :fly_out => {
        stop = all_visits(checkpoint).last()?.stop else continue
        dog = stop.dropped.find_where(it => it.flown_out_at is none) else continue
        checkpoint.change_stop(1, last, it => it.set_flown_out(dog, now))
        model.dogs.with_vets -= 1
        model.dogs.flown_out += 1
      }
      :leave if is_here => {
        departure = Departure { at: now, dogs: model.dogs.here_in_teams }
        checkpoint.change_stop(1, last, stop => stop.leave(departure))
        needed = match model.resting {
          some(:long) => 124
          some(:short) => 60
          none => 0
        }

        expect all_visits(checkpoint)[last].ruling.minutes_early
          == max(needed + model.penalty - model.stopwatch, 0)
        if model.stopwatch >= needed and model.resting is some(rest) { model.taken.add(rest) }
        if model.stopwatch >= 60 and model.is_taking_both { model.taken.add(:short) }
        expect taken_before(checkpoint.rules, checkpoint.teams[1], last + 1) == model.taken
        model.dogs.left_in_teams += replace(edit model.dogs.here_in_teams, 0)
      }
      else => {}
    }

    expect tally(checkpoint) == model.dogs
  }
}
