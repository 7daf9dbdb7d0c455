// A team and its stops here. Most stop once, but one that turns back in a storm stops again.
import json { Json }
import ./race { Bib, Minute, Taken }
import ./refusal { Refusal }
import ./stop { DogCount, Stop }

// What the previous checkpoint said over the radio as the team left it.
pub data Radioed { left_at: Minute, dogs: DogCount? = none }

pub type Team {
  pub readonly bib: Bib,
  pub musher: Text,
  // The rests that the team finished at earlier checkpoints.
  pub taken_earlier: Taken = Taken {},
  // What those would be without the radioed departure, and without the first check-in. They're
  // put back if that entry is taken back, as it was most likely about another team.
  pub taken_without_radio: Taken? = none,
  pub taken_without_check_in: Taken? = none,
  pub radioed: Radioed? = none,
  pub readonly stops: List<Stop> = [],
}
  // A team is never here twice at once, so no dog or minute of rest is counted twice.
  claim every i in 1..@stops.size { comes_before(@stops[i - 1], @stops[i]) }

pub Team is Json

fn comes_before(earlier: Stop, later: Stop) -> Bool {
  earlier.departure is some(out) and out.at <= later.arrived_at
}

pub fn Team.new(bib: Bib, musher: Str) -> Team { Team { bib, musher } }

pub fn Team.is_here(self) -> Bool { @stops.last() is some(stop) and stop.is_open() }

pub fn Team.has_scratched(self) -> Bool { @stops.last() is some(stop) and stop.has_scratched }

pub fn Team.is_unheard_of(self) -> Bool { @stops.is_empty() and @radioed is none }

// How many dogs the team had when it was last counted, here or up the trail.
pub fn Team.expected_dogs(self) -> Int? {
  if @stops.last() is some(stop) { return stop.dogs_in_team() }
  radioed = try @radioed
  Int(try radioed.dogs)
}

pub fn Team.arrive(edit self, stop: Stop) {
  claim if succeeds { @stops == old @stops + [stop] } else { identical(self, old self) }
  claim if old @stops.is_empty() { succeeds }

  if @is_here() { fail Refusal.already_here }
  if @stops.last() is some(last) and not comes_before(last, stop) {
    fail Refusal.overlaps_another_stop
  }

  @stops.push(stop)
}

// Changes one stop, as long as it still fits between the team's others.
pub fn Team.change_stop(edit self, index: Size, change: fn(edit Stop) fails Refusal) {
  var stop = @stops.get(index) else fail Refusal.no_such_entry
  change(edit stop)
  if index > 0 and not comes_before(@stops[index - 1], stop) { fail Refusal.overlaps_another_stop }
  if index + 1 < @stops.size and not comes_before(stop, @stops[index + 1]) {
    fail Refusal.overlaps_another_stop
  }

  @stops[index] = stop
}

// This is for a check-in under the wrong bib.
pub fn Team.delete_stop(edit self, index: Size) {
  if index >= @stops.size { fail Refusal.no_such_entry }
  _ = @stops.remove(index)
}
