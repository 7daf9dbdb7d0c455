// Where all the dogs are. The count of those that arrived is made apart from the others, and is
// proved to equal their sum.
import ./checkpoint { Checkpoint }
import ./stop { Stop }

// A dog whose team comes through twice is counted in and out twice.
pub data Tally {
  arrived: Int = 0,
  left_in_teams: Int = 0,
  flown_out: Int = 0,
  here_in_teams: Int = 0,
  with_vets: Int = 0,
}

pub fn Tally.departed(self) -> Int { @left_in_teams + @flown_out }

pub fn Tally.still_here(self) -> Int { @here_in_teams + @with_vets }

pub fn tally(checkpoint: Checkpoint) -> Tally {
  claim result.arrived == result.departed() + result.still_here()
  claim result.arrived == checkpoint.teams.values().sum(team => team.stops.sum(it => it.dogs_in))

  // Each dog is counted where it is.
  spec teams = checkpoint.teams.values()
  claim result.left_in_teams == teams.sum(team => team.stops.sum(gone_in_team))
  claim result.flown_out == teams.sum(team => team.stops.sum(gone_by_air))
  claim result.here_in_teams == teams.sum(team => team.stops.sum(in_the_yard))
  claim result.with_vets == teams.sum(team => team.stops.sum(in_care))

  // A dog that still needs feeding is never counted as departed.
  claim result.still_here()
    == teams.sum(team => team.stops.sum(in_the_yard)) + teams.sum(team => team.stops.sum(in_care))

  var total = Tally {}
  for team in checkpoint.teams.values() {
    for stop in team.stops { total.add(stop) }
  }

  total
}

fn Tally.add(edit self, stop: Stop) {
  @arrived += stop.dogs_in
  match stop.departure {
    some(out) => @left_in_teams += out.dogs
    none => @here_in_teams += stop.dogs_in_team()
  }

  @flown_out += stop.dropped.count(dog => dog.flown_out_at is not none)
  @with_vets += stop.dropped.count(dog => dog.flown_out_at is none)
}

// The rest of this file says what the claims mean, without the code that they check.

spec fn gone_in_team(stop: Stop) -> Int {
  if stop.departure is some(out) { out.dogs } else { 0 }
}

spec fn gone_by_air(stop: Stop) -> Int { stop.dropped.count(dog => dog.flown_out_at is not none) }

spec fn in_the_yard(stop: Stop) -> Int {
  if stop.departure is none { stop.dogs_in - stop.dropped.size } else { 0 }
}

spec fn in_care(stop: Stop) -> Int { stop.dropped.count(dog => dog.flown_out_at is none) }
