import ./checkpoint { Miles, MilesAnHour }
import ./fixtures { takotna }
import ./race { Rules, Taken }
import ./stop { Stop }

// Teams leave the previous checkpoint at the first time, and arrive at the second if there is one.
fn after(runs: [(Minute, Minute?)]) -> Checkpoint {
  var checkpoint = Checkpoint(takotna, Rules { last_bib: 99 })
  for i, (left_at, arrived_at) in runs {
    checkpoint.add_team(i + 1, "Musher")
    checkpoint.change_team(i + 1, team => {
      team.put_on_trail(Radioed { left_at }, Taken {})
      if arrived_at is some(at) { team.arrive(Stop(at, 14)) }
    })
  }

  checkpoint
}

test "before anyone is in, the estimate uses the usual speed" {
  checkpoint = after([(50, none), (10, none)])
  expect pace(checkpoint) == Pace { minutes: 135, runs: 0 }
  expect incoming(checkpoint).map(it => (it.bib, it.due_at)) == [(2, 145), (1, 185)]
}

test "a team that rested or camped on the way doesn't throw off the estimate" {
  (slow_run, due_at) = each((270, 860), (600, 850))
  checkpoint = after([(0, 150), (0, slow_run), (0, 160), (700, none)])
  expect incoming(checkpoint).map(it => (it.bib, it.due_at)) == [(4, due_at)]
  expect pace(after([(0, 150), (0, slow_run)])).minutes == 150
}

test "only the five latest runs count" {
  runs: List<(Minute, Minute?)> = [
    (1000, 1200), (0, 100), (1, 101), (2, 102), (3, 103), (1001, 1211), (1002, 1222),
  ]
  expect pace(after(runs)) == Pace { minutes: 200, runs: 5 }
}

test "a radioed time that's no earlier than the arrival is a mistake, and not a run" {
  expect pace(after([(200, 150), (150, 150)])) == Pace { minutes: 135, runs: 0 }
}

test "a team moves along the leg, waits at its end, and is overdue after an hour" {
  team = incoming(after([(100, none)]))[0]
  expect [90, 100, 127, 235, 999].map(now => team.percent_done(now)) == [0, 0, 20, 100, 100]
  expect not team.is_overdue(294) and team.is_overdue(295)
}

type RunMinutes = Int where -5 <= it <= 200

test "the pace is the middle of the last five runs at from half to twice the usual speed" (
  miles: Miles,
  usual_speed: MilesAnHour,
  runs: [RunMinutes],
) {
  count = min(runs.size, 99)
  var checkpoint =
    after(List.filled_by(count, i => (Minute(1000 + i - runs[i]), some(Minute(1000 + i)))))
  checkpoint.place = Place { ..checkpoint.place, miles, usual_speed }

  usual = F64(usual_speed)
  possible =
    runs[..count].filter(it => it > 0 and usual / 2.0 <= F64(miles * 60) / F64(it) <= usual * 2.0)
  latest = possible[max(possible.size - 5, 0)..].sorted()
  expect pace(checkpoint).runs == latest.size
  if not latest.is_empty() {
    expect pace(checkpoint).minutes == latest[(latest.size - 1) / 2]
  }
}

test "a run at exactly twice the usual speed counts" {
  var checkpoint = after([(0, 60), (2, 61)])
  checkpoint.place.usual_speed = 9
  expect pace(checkpoint) == Pace { minutes: 60, runs: 1 }
}

test "a run at exactly half the usual speed counts, and a slower one doesn't" {
  expect pace(after([(0, 270), (0, 271)])) == Pace { minutes: 270, runs: 1 }
}

test "a run that's too fast or too slow doesn't take one of the five places" {
  latest: (Minute, Minute?) = each((200, 205), (200, 471))
  runs: List<(Minute, Minute?)> = [(0, 140), (50, 150), (50, 160), (50, 170), (50, 180), latest]
  expect pace(after(runs)) == Pace { minutes: 120, runs: 5 }
}
