import ./race { Minute }
import ./stop { Departure }

const day = 24 * 60

// Bib 1 starts 20 minutes ahead of bib 11.
const rules = Rules { last_bib: 11 }

fn Team.stay(edit self, from: Minute, minutes: Int, declared: Rest?, penalty: Penalty = 0) {
  var stop = Stop(from, 14, declared: declared)
  stop.penalty = penalty
  stop.leave(Departure { at: from + minutes, dogs: 14 })
  @arrive(stop)
}

test "the long rest carries the adjustment, and the short one doesn't" {
  var team = Team(1, "Ada")
  team.stay(0, 8 * 60, :short)
  team.stay(1000, day + 20, :long)
  expect rulings(rules, team).map(it => (it.may_leave_at, it.earned))
    == [(480, Taken { short: true }), (2460, Taken { long: true })]
}

test "two half rests don't make a whole one" {
  var team = Team(1, "Ada")
  team.stay(0, 13 * 60, :long)
  team.stay(13 * 60, 13 * 60, :long)
  expect rulings(rules, team).map(it => it.minutes_early) == [680, 680]
  expect taken_before(rules, team, 2) == Taken {}
}

test "a team that skips only its adjustment is early, and still owes all of it" {
  var team = Team(1, "Ada")
  team.stay(0, day + 19, :long)
  team.arrive(Stop(2000, 14, declared: :long))
  expect rulings(rules, team).map(it => (it.minutes_early, it.may_leave_at))
    == [(1, 1460), (0, 3460)]
}

test "a team that has served its adjustment isn't held for it again" {
  var team = Team(1, "Ada")
  team.stay(0, day + 20, :long)
  team.arrive(Stop(2000, 14, declared: :long))
  expect rulings(rules, team).map(it => it.adjustment) == [20, 0]
  expect taken_before(rules, team, 0) == Taken {}
  expect taken_before(rules, team, 1) == Taken { long: true }

  team.correct_earlier_rests(Taken { long: true })
  expect rulings(rules, team).map(it => it.may_leave_at) == [0, 2000]
}

test "a required rest holds a team that declares no longer one, unless it scratches" {
  required = Rules { ..rules, required_here: :short }
  for declared in [none, some(Rest.short)] {
    expect rule_on(required, 1, Taken {}, Stop(0, 14, declared: declared)).may_leave_at == 480
  }

  expect rule_on(required, 1, Taken { long: true }, Stop(0, 14, declared: :long)).may_leave_at
    == 480

  var scratched = Stop(0, 14)
  scratched.has_scratched = true
  expect rule_on(required, 1, Taken {}, scratched).rest is none
}

test "a long stay that wasn't declared earns nothing" {
  var team = Team(1, "Ada")
  team.stay(0, 2 * day, none)
  expect taken_before(rules, team, 1) == Taken {}
}

test "where the short rest is required, a long one finishes each as its time is up" {
  (minutes, early, taken) = each(
    (479, 981, Taken {}),
    (480, 980, Taken { short: true }),
    (1459, 1, Taken { short: true }),
    (1460, 0, Taken { short: true, long: true }),
  )
  required = Rules { ..rules, required_here: :short }
  var team = Team(1, "Ada")
  team.stay(0, minutes, :long)
  expect rulings(required, team)[0].minutes_early == early
  expect taken_before(required, team, 1) == taken
}

test "no other stop finishes both rests" {
  (required_here, declared, taken) = each<(Rest?, Rest, Taken)>(
    (none, :long, Taken { long: true }),
    (:long, :long, Taken { long: true }),
    (:long, :short, Taken { long: true }),
    (:short, :short, Taken { short: true }),
  )
  var team = Team(1, "Ada")
  team.stay(0, 2 * day, declared)
  expect taken_before(Rules { ..rules, required_here }, team, 1) == taken
}

test "a penalty follows the rest and the adjustment, which count once they've been served" {
  (minutes, early, taken) = each(
    (1459, 31, Taken {}),
    (1460, 30, Taken { long: true }),
    (1489, 1, Taken { long: true }),
    (1490, 0, Taken { long: true }),
  )
  var team = Team(1, "Ada")
  team.stay(0, minutes, :long, penalty: 30)
  expect rulings(rules, team).map(it => (it.may_leave_at, it.minutes_early)) == [(1490, early)]
  expect taken_before(rules, team, 1) == taken
}

test "a penalty isn't a rest, and what's left of it isn't carried to the next stop" {
  var team = Team(1, "Ada")
  team.stay(100, 9 * 60, none, penalty: 10 * 60)
  team.stay(1000, 0, none)
  expect rulings(rules, team).map(it => (it.may_leave_at, it.minutes_early))
    == [(700, 60), (1000, 0)]
  expect taken_before(rules, team, 2) == Taken {}
}
