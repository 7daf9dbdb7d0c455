// Estimates when teams will come in, from the departures that the previous checkpoint radios.
import ./checkpoint { Checkpoint, Place }
import ./race { Bib, Minute }
import ./team { Radioed, Team }

// The trail changes through a night, so only this many of the latest runs set the pace.
const runs_considered = 5

// A team this many minutes past its estimate is worth a call on the radio.
pub const overdue_after = 60

// How long the leg takes. `runs` is how many real runs that rests on, or 0 for the usual speed.
pub data Pace { minutes: Int, runs: Size }

pub data Incoming { bib: Bib, musher: Text, radioed: Radioed, due_at: Int }

data Run { arrived_at: Int, minutes: Int }

// Only a team's first arrival ends a run from the previous checkpoint.
fn run_of(team: Team) -> Run? {
  radioed = try team.radioed
  arrived_at = (try team.stops.first()).arrived_at
  Run { arrived_at, minutes: arrived_at - radioed.left_at }
}

// A run at over twice the usual speed, or in no time at all, comes from a slip in one of its times.
// One at under half of it had a camp or a mishap. Neither says how long the next team will take.
fn Run.sets_the_pace(self, place: Place) -> Bool {
  @minutes * 2 * place.usual_speed >= place.miles * 60
    and @minutes * place.usual_speed <= 2 * place.miles * 60
}

// A musher who rests on the trail would drag a mean a long way, and doesn't move a median. Of two
// middle values this takes the quicker, as it's better to be outside too soon than too late.
fn median(minutes: [Int]) -> Int? {
  claim (result is none) == minutes.is_empty()
  claim if result is some(middle) { minutes.has(middle) }

  if minutes.is_empty() { return none }
  minutes.sorted()[(minutes.size - 1) / 2]
}

pub fn pace(checkpoint: Checkpoint) -> Pace {
  // Whatever times were entered, no team is expected to come at over twice the usual speed, or at
  // under half of it.
  claim result.minutes * 2 * checkpoint.place.usual_speed >= checkpoint.place.miles * 60
  claim result.minutes * checkpoint.place.usual_speed <= 2 * checkpoint.place.miles * 60

  place = checkpoint.place
  var runs = checkpoint.teams_by_bib().filter_map(run_of).filter(run => run.sets_the_pace(place))
  runs.sort_by(run => -run.arrived_at)
  runs.truncate(runs_considered)
  usual = (place.miles * 60).ceil_div(place.usual_speed)
  Pace { minutes: median(runs.map(run => run.minutes)) else usual, runs: runs.size }
}

// The teams that have left the previous checkpoint and haven't reached this one, soonest first.
pub fn incoming(checkpoint: Checkpoint) -> List<Incoming> {
  claim every bib, team in checkpoint.teams {
    if team.stops.is_empty() and team.radioed is not none { result.any(it => it.bib == bib) }
  }

  claim every later in 0..result.size {
    every earlier in 0..later { result[earlier].bib != result[later].bib }
  }

  // Each has yet to come in, and is due one typical run after its own radioed departure.
  claim every it in result { is_on_the_trail(it, checkpoint) }
  claim every it in result { it.due_at == it.radioed.left_at + pace(checkpoint).minutes }
  claim every i in 1..result.size { result[i - 1].due_at <= result[i].due_at }

  run_time = pace(checkpoint).minutes
  var found = List<Incoming>()
  teams = checkpoint.teams_by_bib()
  for team in teams {
    invariant every it in found { is_on_the_trail(it, checkpoint) }

    if team.stops.is_empty() and team.radioed is some(radioed) {
      found.push(Incoming {
        bib: team.bib,
        musher: team.musher,
        radioed,
        due_at: radioed.left_at + run_time,
      })
    }
  }

  found.sorted_by(it => it.due_at)
}

spec fn is_on_the_trail(listed: Incoming, checkpoint: Checkpoint) -> Bool {
  checkpoint.teams.get(listed.bib) is some(team)
    and team.stops.is_empty()
    and listed.musher == team.musher
    and listed.radioed == team.radioed
}

pub fn Incoming.is_overdue(self, now: Int) -> Bool { now - @due_at >= overdue_after }

// However the other teams ran, one that would have been in an hour ago at half the usual speed is
// overdue.
pub proof fn no_run_hides_a_missing_team(checkpoint: Checkpoint, now: Minute) {
  spec place = checkpoint.place
  claim every team in incoming(checkpoint) {
    if (now - 60 - team.radioed.left_at) * place.usual_speed >= 2 * place.miles * 60 {
      team.is_overdue(now)
    }
  }
}

// How far along the leg the team should be, from 0 to 100.
pub fn Incoming.percent_done(self, now: Int) -> Int {
  if now >= @due_at { return 100 }
  if now <= @radioed.left_at { return 0 }
  (now - @radioed.left_at) * 100 / (@due_at - @radioed.left_at)
}
