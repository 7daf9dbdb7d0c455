// Where all the dogs are. The count of those that arrived is made apart from the others, and is
// proved to equal their sum.
import ./checkpoint { Checkpoint }
import ./stop { Stop }

// A dog whose team comes through twice is counted in and out twice.
pub data Tally {
  arrived: Int = 0,
  left_in_teams: Int = 0,
  flown_out: Int = 0,
  here_in_teams: Int = 0,
  with_vets: Int = 0,
}

pub fn Tally.departed(self) -> Int { @left_in_teams + @flown_out }

pub fn Tally.still_here(self) -> Int { @here_in_teams + @with_vets }

pub fn tally(checkpoint: Checkpoint) -> Tally {
  claim result.arrived == result.departed() + result.still_here()
  claim result.arrived == checkpoint.teams.values().sum(team => team.stops.sum(it => it.dogs_in))

  var total = Tally {}
  for team in checkpoint.teams.values() {
    for stop in team.stops { total.add(stop) }
  }

  total
}

fn Tally.add(edit self, stop: Stop) {
  @arrived += stop.dogs_in
  match stop.departure {
    some(out) => @left_in_teams += out.dogs
    none => @here_in_teams += stop.dogs_in_team()
  }

  @flown_out += stop.dropped.count(dog => dog.flown_out_at is not none)
  @with_vets += stop.dropped.count(dog => dog.flown_out_at is none)
}
