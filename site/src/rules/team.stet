// A team and its stops here. Most stop once, but one that turns back in a storm stops again.
import json { Json }
import ./race { Bib, Minute, Taken }
import ./refusal { Refusal }
import ./stop { DogCount, Stop }

// What the previous checkpoint said over the radio as the team left it.
pub data Radioed { left_at: Minute, dogs: DogCount? = none }

pub type Team {
  pub readonly bib: Bib,
  pub musher: Text,
  // The rests that the team finished at earlier checkpoints.
  pub readonly taken_earlier: Taken = Taken {},
  // What those would be without the radioed departure, and without the first check-in. The methods
  // at the foot of this file keep these in step, and nothing else reads them but the claims.
  internal readonly taken_without_radio: Taken? = none,
  internal readonly taken_without_check_in: Taken? = none,
  pub readonly radioed: Radioed? = none,
  pub readonly stops: List<Stop> = [],
}
  // A team is never here twice at once, so no dog or minute of rest is counted twice.
  claim every i in 1..@stops.size { comes_before(@stops[i - 1], @stops[i]) }

pub Team is Json

fn comes_before(earlier: Stop, later: Stop) -> Bool {
  earlier.departure is some(out) and out.at <= later.arrived_at
}

pub fn Team.new(bib: Bib, musher: Str) -> Team { Team { bib, musher } }

pub fn Team.is_here(self) -> Bool { @stops.last() is some(stop) and stop.is_open() }

pub fn Team.has_scratched(self) -> Bool { @stops.last() is some(stop) and stop.has_scratched }

pub fn Team.is_unheard_of(self) -> Bool { @stops.is_empty() and @radioed is none }

// How many dogs the team had when it was last counted, here or up the trail.
pub fn Team.expected_dogs(self) -> Int? {
  if @stops.last() is some(stop) { return stop.dogs_in_team() }
  radioed = try @radioed
  Int(try radioed.dogs)
}

// Adds a stop, and leaves the earlier rests alone. `check_in` notes those too.
pub fn Team.arrive(edit self, stop: Stop) {
  claim if succeeds { @stops == old @stops + [stop] } else { identical(self, old self) }
  claim if old @stops.is_empty() { succeeds }

  if @is_here() { fail Refusal.already_here }
  if @stops.last() is some(last) and not comes_before(last, stop) {
    fail Refusal.overlaps_another_stop
  }

  @stops.push(stop)
}

// Changes one stop, as long as it still fits between the team's others.
pub fn Team.change_stop(edit self, index: Size, change: fn(edit Stop) fails Refusal) {
  var stop = @stops.get(index) else fail Refusal.no_such_entry
  change(edit stop)
  if index > 0 and not comes_before(@stops[index - 1], stop) { fail Refusal.overlaps_another_stop }
  if index + 1 < @stops.size and not comes_before(stop, @stops[index + 1]) {
    fail Refusal.overlaps_another_stop
  }

  @stops[index] = stop
}

// The rest of this file has all that alters a team's earlier rests.
//
// A radioed departure, a sheet's line or the first check-in can note them. If that entry is taken
// back, it was most likely about another team, so the rests go back to what they were without it.
// Once a team has a stop, its rulings depend on them, and a form that was left open in another tab
// mustn't replace them in passing. From then on, only the roster or deleting that stop alters them.

// A rest that's changed on the roster stays so, whatever is taken back afterward.
pub fn Team.correct_earlier_rests(edit self, corrected: Taken) {
  was = replace(edit @taken_earlier, corrected)
  @taken_without_radio = @taken_without_radio.map(it => it.following(was, corrected))
  @taken_without_check_in = @taken_without_check_in.map(it => it.following(was, corrected))
}

pub fn Team.check_in(edit self, stop: Stop, taken_earlier: Taken) {
  if @stops.is_empty() {
    @taken_without_check_in = replace(edit @taken_earlier, taken_earlier)
  }

  @arrive(stop)
}

// This is for a check-in under the wrong bib.
pub fn Team.delete_stop(edit self, index: Size) {
  if index >= @stops.size { fail Refusal.no_such_entry }
  _ = @stops.remove(index)
  if index == 0 and @taken_without_check_in.take() is some(taken) { @taken_earlier = taken }
}

pub fn Team.put_on_trail(edit self, radioed: Radioed, taken_earlier: Taken) {
  if @stops.is_empty() {
    @taken_without_radio = @rests_without_radio()
    @taken_earlier = taken_earlier
  }

  @radioed = radioed
}

pub fn Team.take_off_trail(edit self) {
  if @stops.is_empty() and @taken_without_radio is some(taken) { @taken_earlier = taken }
  @taken_without_radio = none
  @radioed = none
}

// A line replaces the rests that an older departure noted, and adds to those from the roster.
pub fn Team.put_on_trail_by_sheet(edit self, radioed: Radioed, had: Taken) {
  if @stops.is_empty() {
    @taken_earlier = @rests_still_ticked()
    @taken_without_radio = @taken_earlier
    @taken_earlier.add_all(had)
  }

  @radioed = radioed
}

// A team that has come in did leave, whatever a sheet says, so it keeps its radioed departure.
pub fn Team.take_off_trail_by_sheet(edit self) {
  if not @stops.is_empty() or @radioed is none { return }
  @taken_earlier = @rests_still_ticked()
  @taken_without_radio = none
  @radioed = none
}

// A departure may have nothing to put back. That's so if it came while the team had a stop, which
// has since been deleted, or if it's in a log from before rests could be taken back. The rests that
// the team has then count as the roster's.
fn Team.rests_without_radio(self) -> Taken {
  if @radioed is none { @taken_earlier } else { @taken_without_radio else @taken_earlier }
}

// A sheet mustn't give a rest that its line doesn't. So unlike `take_off_trail`, it doesn't put
// back a roster's tick that was taken off in the radioed form.
fn Team.rests_still_ticked(self) -> Taken { @rests_without_radio().shared_with(@taken_earlier) }
