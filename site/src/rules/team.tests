import ./stop { Departure }

fn stay(from: Minute, to: Minute) -> Stop {
  var stop = Stop(from, 14)
  stop.leave(Departure { at: to, dogs: 14 })
  stop
}

test "a team that's here can't arrive again" {
  var team = Team(7, "Ada")
  team.arrive(Stop(100, 14))
  expect team.is_here()
  expect team.arrive(Stop(200, 14)) fails Refusal.already_here
}

test "a team can't come back before it left" {
  var team = Team(7, "Ada")
  team.arrive(stay(100, 200))
  expect team.arrive(Stop(199, 14)) fails Refusal.overlaps_another_stop
  team.arrive(Stop(200, 14))
}

test "a correction can't run one stop into another" {
  var team = Team(7, "Ada")
  team.arrive(stay(100, 200))
  team.arrive(stay(300, 400))
  expect team.change_stop(0, stop => stop = Stop(100, 14)) fails Refusal.overlaps_another_stop
  expect team.change_stop(1, stop => stop = Stop(150, 14)) fails Refusal.overlaps_another_stop
  expect team.change_stop(2, stop => stop = Stop(500, 14)) fails Refusal.no_such_entry
  team.change_stop(1, stop => stop = Stop(250, 14))
  team.delete_stop(0)
  expect team.stops == [Stop(250, 14)]
}
