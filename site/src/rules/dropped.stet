// The dogs that teams have left behind, as the Dogs screen lists them.
import ./checkpoint { Checkpoint }
import ./stop { Dog }
import ./visits { Visit, all_visits, is_in_log, is_listed_before }

// `number` is the dog's place among those that were dropped in that visit.
pub data DroppedDog { visit: Visit, number: Size, dog: Dog }

pub data DroppedDogs { with_vets: List<DroppedDog>, flown_out: List<DroppedDog> }

pub fn dropped_dogs(log: Checkpoint) -> DroppedDogs {
  // Every dog that was dropped is on the list for where it is now.
  claim every bib, team in log.teams {
    every index, stop in team.stops {
      every number, dog in stop.dropped {
        (if dog.flown_out_at is none { result.with_vets } else { result.flown_out }).any(
          it => it.visit.bib == bib and it.visit.index == index and it.number == number
        )
      }
    }
  }

  // The lists have no other dog, and none twice.
  claim every it in result.with_vets { was_dropped(it, log) and it.dog.flown_out_at is none }
  claim every it in result.flown_out { was_dropped(it, log) and it.dog.flown_out_at is not none }
  claim is_in_order(result.with_vets) and is_in_order(result.flown_out)

  dogs = dogs_of(all_visits(log))
  DroppedDogs {
    with_vets: dogs.filter(it => it.dog.flown_out_at is none),
    flown_out: dogs.filter(it => it.dog.flown_out_at is not none),
  }
}

fn dogs_of(visits: [Visit]) -> List<DroppedDog> {
  proved require every later in 0..visits.size {
    every earlier in 0..later { is_listed_before(visits[earlier], visits[later]) }
  }

  claim every visit in visits {
    every number, dog in visit.stop.dropped { result.has(DroppedDog { visit, number, dog }) }
  }

  claim every it in result {
    visits.has(it.visit) and it.visit.stop.dropped.get(it.number) == it.dog
  }

  claim is_in_order(result)

  var found = List<DroppedDog>()
  for done, visit in visits {
    invariant every it in found {
      every next in visits[done..] { is_listed_before(it.visit, next) }
    }

    found.append(List.filled_by(visit.stop.dropped.size, number => DroppedDog {
      visit,
      number,
      dog: visit.stop.dropped[number],
    }))
  }

  found
}

spec fn was_dropped(dropped: DroppedDog, log: Checkpoint) -> Bool {
  is_in_log(dropped.visit, log) and dropped.visit.stop.dropped.get(dropped.number) == dropped.dog
}

// They go by bib, then by stop, and then in the order in which they were dropped.
spec fn is_in_order(dogs: [DroppedDog]) -> Bool {
  every later in 0..dogs.size {
    every earlier in 0..later { is_ahead(dogs[earlier], dogs[later]) }
  }
}

spec fn is_ahead(one: DroppedDog, other: DroppedDog) -> Bool {
  is_listed_before(one.visit, other.visit)
    or (one.visit == other.visit and one.number < other.number)
}
