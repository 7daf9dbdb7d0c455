// One unbroken stay at the checkpoint, and the count of the dogs that came in with it.
import json { Json }
import ./race { Minute, Rest }
import ./refusal { Refusal }

// No race allows nearly this many, so a larger count is a slip of the finger.
pub const max_dogs = 30
pub const max_penalty = 1440

pub type DogCount = Int where 1 <= it <= max_dogs

// The minutes that a race judge has added to a team's wait, or 0 for none.
pub type Penalty = Int where 0 <= it <= max_penalty

// A dog that was left in the veterinarians' care.
pub data Dog { name: Text, reason: Text = "", flown_out_at: Minute? = none }
pub data Departure { at: Minute, dogs: DogCount }

// The musher has asked to be woken at this time, and is asleep in this place.
pub data WakeUp { at: Minute, place: Text = "" }

pub type Stop {
  pub readonly arrived_at: Minute,
  pub readonly dogs_in: DogCount,
  pub readonly dropped: List<Dog> = [],
  pub readonly departure: Departure? = none,
  // The rest that the musher says they're taking.
  pub declared: Rest? = none,
  pub has_scratched: Bool = false,
  pub wake_up: WakeUp? = none,
  pub penalty: Penalty = 0,
}
  // A team can't leave more dogs behind than it brought, and keeps at least one.
  claim @dropped.size < @dogs_in
  // Every dog that came in has either gone out with the team or been left with the vets.
  claim if @departure is some(out) { @dogs_in == out.dogs + @dropped.size }
  claim if @departure is some(out) { @arrived_at <= out.at }

pub Stop is Json

pub fn Stop.new(arrived_at: Minute, dogs_in: DogCount, declared: Rest? = none) -> Stop {
  Stop { arrived_at, dogs_in, declared }
}

pub fn Stop.is_open(self) -> Bool { @departure is none }

pub fn Stop.dogs_in_team(self) -> Int { @dogs_in - @dropped.size }

pub fn Stop.drop_dog(edit self, dog: Dog) {
  claim succeeds == (old @departure is none and old @dropped.size + 1 < @dogs_in)
  claim if succeeds { identical(self, Stop { ..old self, dropped: @dropped }) }
  claim if succeeds { @dropped == old @dropped + [dog] } else { identical(self, old self) }

  if not @is_open() { fail Refusal.already_left }
  if @dogs_in_team() == 1 { fail Refusal.no_dogs_left }
  @dropped.push(dog)
}

pub fn Stop.drop_dogs(edit self, dogs: [Dog]) {
  claim succeeds
    == (dogs.is_empty() or (old @departure is none and old @dropped.size + dogs.size < @dogs_in))
  claim identical(self, Stop { ..old self, dropped: @dropped })
  claim if succeeds { @dropped == old @dropped + dogs }

  for dog in dogs { @drop_dog(dog) }
}

// Records when a dropped dog left the village, or with none that it's still here after all.
pub fn Stop.set_flown_out(edit self, dog: Size, at: Minute?) {
  if dog >= @dropped.size { fail Refusal.no_such_entry }
  @dropped[dog].flown_out_at = at
}

pub spec fn Stop.accepts(self, departure: Departure) -> Bool {
  @departure is none and departure.at >= @arrived_at and departure.dogs + @dropped.size == @dogs_in
}

// No rest comes into this, because a team that leaves early has still left.
pub fn Stop.leave(edit self, departure: Departure) {
  claim succeeds == (old self).accepts(departure)
  claim if succeeds { identical(self, Stop { ..old self, departure }) }
  claim if fails { identical(self, old self) }

  if not @is_open() { fail Refusal.already_left }
  if departure.at < @arrived_at { fail Refusal.out_before_in }
  if departure.dogs != @dogs_in_team() {
    fail Refusal.miscount(expected: @dogs_in_team(), counted: departure.dogs)
  }

  @departure = departure
}

// The times and counts depend on each other, so they're corrected together.
pub fn Stop.correct(
  edit self,
  arrived_at: Minute,
  dogs_in: DogCount,
  dropped: List<Dog>,
  departure: Departure?,
) {
  claim if succeeds { @arrived_at == arrived_at and @dogs_in == dogs_in }
  claim if succeeds { @dropped == dropped and @departure == departure }
  claim if fails { identical(self, old self) }

  if dropped.size >= dogs_in { fail Refusal.no_dogs_left }
  var corrected = Stop { ..self, arrived_at, dogs_in, dropped, departure: none }
  if departure is some(out) { corrected.leave(out) }
  self = corrected
}
