// The lists that the page shows: every stop with its ruling, who may leave next, and who to wake.
import ./checkpoint { Checkpoint }
import ./race { Bib, Rules }
import ./rests { Ruling, rulings }
import ./stop { Dog, Stop, WakeUp }
import ./team { Team }

// A stop, with whose it is and what the rules say about it. `index` is its place in the team's.
pub data Visit { bib: Bib, musher: Text, index: Size, stop: Stop, ruling: Ruling }

pub fn Visit.id(self) -> Text { "{@bib}-{@index}" }

// The minutes until the team may leave, which is 0 once it may.
pub fn Visit.wait_left(self, now: Int) -> Int { max(@ruling.may_leave_at - now, 0) }

pub fn visits_of(rules: Rules, team: Team) -> List<Visit> {
  claim result.size == team.stops.size
  claim every i, visit in result { visit.bib == team.bib and visit.stop == team.stops[i] }
  claim every i, visit in result { visit.index == i and visit.ruling == rulings(rules, team)[i] }

  ruled = rulings(rules, team)
  List.filled_by(team.stops.size, index => Visit {
    bib: team.bib,
    musher: team.musher,
    index,
    stop: team.stops[index],
    ruling: ruled[index],
  })
}

pub fn all_visits(checkpoint: Checkpoint) -> List<Visit> {
  checkpoint.teams_by_bib().flat_map(team => visits_of(checkpoint.rules, team))
}

// How many stops would be ruled on differently under other rules.
pub fn stops_affected(checkpoint: Checkpoint, other: Rules) -> Int {
  checkpoint.teams.values().sum(team => {
    (now, then) = (rulings(checkpoint.rules, team), rulings(other, team))
    List.filled_by(now.size, i => now[i] != then[i]).count(differs => differs)
  })
}

// The teams that are here and still racing, in the order in which they may leave.
pub fn leaving_order(visits: [Visit]) -> List<Visit> {
  claim is_permutation(
    result,
    visits.filter(it => it.stop.departure is none and not it.stop.has_scratched),
  )
  claim every i in 1..result.size {
    result[i - 1].ruling.may_leave_at <= result[i].ruling.may_leave_at
  }

  visits
    .filter(it => it.stop.is_open() and not it.stop.has_scratched)
    .sorted_by(it => it.ruling.may_leave_at)
}

pub fn scratched_here(visits: [Visit]) -> List<Visit> {
  visits.filter(it => it.stop.is_open() and it.stop.has_scratched)
}

pub fn early_departures(visits: [Visit]) -> List<Visit> {
  visits.filter(it => it.ruling.minutes_early > 0)
}

// `number` is the dog's place among those that were dropped in that visit.
pub data DroppedDog { visit: Visit, number: Size, dog: Dog }

pub fn dropped_dogs(visits: [Visit]) -> List<DroppedDog> {
  var found = List<DroppedDog>()
  for visit in visits {
    for number, dog in visit.stop.dropped { found.push(DroppedDog { visit, number, dog }) }
  }

  found
}

pub data Sleeper { visit: Visit, wake_up: WakeUp }

pub fn Sleeper.is_due(self, now: Int) -> Bool { @wake_up.at <= now }

// The mushers who are here and have asked to be woken, soonest first.
pub fn wake_up_list(visits: [Visit]) -> List<Sleeper> {
  claim every visit in visits {
    if visit.stop.departure is none and visit.stop.wake_up is some(wake_up) {
      result.has(Sleeper { visit, wake_up })
    }
  }

  claim every sleeper in result { sleeper.visit.stop.departure is none }
  claim every i in 1..result.size { result[i - 1].wake_up.at <= result[i].wake_up.at }

  var sleepers = List<Sleeper>()
  for visit in visits {
    if visit.stop.is_open() and visit.stop.wake_up is some(wake_up) {
      sleepers.push(Sleeper { visit, wake_up })
    }
  }

  sleepers.sorted_by(it => it.wake_up.at)
}
