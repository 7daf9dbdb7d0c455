// The lists that the page shows: every stop with its ruling, who may leave next, and who to wake.
import ./checkpoint { Checkpoint }
import ./race { Bib, Rest, Rules }
import ./rests { Ruling, rulings }
import ./stop { Stop, WakeUp }
import ./team { Team }

// A stop, with whose it is and what the rules say about it. `index` is its place in the team's.
pub data Visit { bib: Bib, musher: Text, index: Size, stop: Stop, ruling: Ruling }

pub fn Visit.id(self) -> Text { "{@bib}-{@index}" }

// The minutes until the team may leave, which is 0 once it may.
pub fn Visit.wait_left(self, now: Int) -> Int { max(@ruling.may_leave_at - now, 0) }

pub spec fn is_in_log(visit: Visit, checkpoint: Checkpoint) -> Bool {
  checkpoint.teams.get(visit.bib) is some(team)
    and visit.musher == team.musher
    and team.stops.get(visit.index) == visit.stop
    and visit.ruling == rulings(checkpoint.rules, team)[visit.index]
}

pub spec fn is_listed_before(one: Visit, other: Visit) -> Bool {
  one.bib < other.bib or (one.bib == other.bib and one.index < other.index)
}

pub fn visits_of(rules: Rules, team: Team) -> List<Visit> {
  claim result.size == team.stops.size
  claim every i, visit in result { visit.bib == team.bib and visit.stop == team.stops[i] }
  claim every visit in result { visit.musher == team.musher }
  claim every i, visit in result { visit.index == i and visit.ruling == rulings(rules, team)[i] }

  ruled = rulings(rules, team)
  List.filled_by(team.stops.size, index => Visit {
    bib: team.bib,
    musher: team.musher,
    index,
    stop: team.stops[index],
    ruling: ruled[index],
  })
}

// Every stop in the log, once, with its own ruling.
pub fn all_visits(checkpoint: Checkpoint) -> List<Visit> {
  claim every visit in result { is_in_log(visit, checkpoint) }
  claim every bib, team in checkpoint.teams {
    every index in 0..team.stops.size { result.any(it => it.bib == bib and it.index == index) }
  }

  claim every later in 0..result.size {
    every earlier in 0..later { is_listed_before(result[earlier], result[later]) }
  }

  teams = checkpoint.teams_by_bib()
  var visits = List<Visit>()
  for done, team in teams {
    invariant every listed in teams[..done] {
      every index in 0..listed.stops.size {
        visits.any(it => it.bib == listed.bib and it.index == index)
      }
    }

    invariant every visit in visits {
      every next in teams[done..] { visit.bib < next.bib }
    }

    visits.append(visits_of(checkpoint.rules, team))
  }

  visits
}

// How many stops would have another wait under other rules.
pub fn stops_affected(checkpoint: Checkpoint, other: Rules) -> Int {
  checkpoint.teams.values().sum(team => {
    (now, then) = (rulings(checkpoint.rules, team), rulings(other, team))
    List.filled_by(now.size, i => wait_of(now[i]) != wait_of(then[i])).count(differs => differs)
  })
}

fn wait_of(ruling: Ruling) -> (Rest?, Int, Int) {
  (ruling.rest, ruling.adjustment, ruling.may_leave_at)
}

// The teams that are here and still racing, in the order in which they may leave.
pub fn leaving_order(visits: [Visit]) -> List<Visit> {
  claim is_permutation(
    result,
    visits.filter(it => it.stop.departure is none and not it.stop.has_scratched),
  )
  claim every i in 1..result.size {
    result[i - 1].ruling.may_leave_at <= result[i].ruling.may_leave_at
  }

  visits
    .filter(it => it.stop.is_open() and not it.stop.has_scratched)
    .sorted_by(it => it.ruling.may_leave_at)
}

pub fn scratched_here(visits: [Visit]) -> List<Visit> {
  // With the leaving order, this puts each team that's here in the yard once.
  claim is_permutation(
    leaving_order(visits) + result,
    visits.filter(it => it.stop.departure is none),
  )

  visits.filter(it => it.stop.is_open() and it.stop.has_scratched)
}

pub fn early_departures(visits: [Visit]) -> List<Visit> {
  claim every visit: Visit {
    result.count_of(visit)
      == if visit.ruling.minutes_early > 0 { visits.count_of(visit) } else { 0 }
  }

  visits.filter(it => it.ruling.minutes_early > 0)
}

// The board flags each stop in the log that ended before its wait did, to the minute, and no other.
pub proof fn early_departures_reach_the_board(log: Checkpoint) {
  spec flagged = early_departures(all_visits(log))
  claim every bib, team in log.teams {
    every index, ruling in rulings(log.rules, team) {
      if team.stops[index].departure is some(out) and out.at < ruling.may_leave_at {
        flagged.any(it => it.bib == bib and it.index == index)
      }
    }
  }

  claim every visit in flagged {
    is_in_log(visit, log)
      and visit.stop.departure is some(out)
      and out.at < visit.ruling.may_leave_at
      and visit.ruling.minutes_early == visit.ruling.may_leave_at - out.at
  }
}

// A musher who's told that they're free to go is never flagged for going, and the warning that any
// other gets at check-out is for as many minutes as their flag.
pub proof fn nobody_is_flagged_unwarned(log: Checkpoint, visit: Visit) {
  require is_in_log(visit, log)
  claim if visit.stop.departure is some(out) {
    visit.wait_left(out.at) == visit.ruling.minutes_early
  }
}

pub data Sleeper { visit: Visit, wake_up: WakeUp }

pub fn Sleeper.is_due(self, now: Int) -> Bool { @wake_up.at <= now }

// The mushers who are here and have asked to be woken, soonest first.
pub fn wake_up_list(visits: [Visit]) -> List<Sleeper> {
  claim every visit in visits {
    if visit.stop.departure is none and visit.stop.wake_up is some(wake_up) {
      result.has(Sleeper { visit, wake_up })
    }
  }

  // Nobody is on it twice, or without asking, or for another time than they asked for.
  claim is_permutation(
    result.map(it => it.visit),
    visits.filter(it => it.stop.departure is none and it.stop.wake_up is not none),
  )
  claim every sleeper in result { sleeper.visit.stop.wake_up == sleeper.wake_up }
  claim every sleeper in result { sleeper.visit.stop.departure is none }
  claim every i in 1..result.size { result[i - 1].wake_up.at <= result[i].wake_up.at }

  var sleepers = List<Sleeper>()
  for visit in visits {
    if visit.stop.is_open() and visit.stop.wake_up is some(wake_up) {
      sleepers.push(Sleeper { visit, wake_up })
    }
  }

  sleepers.sorted_by(it => it.wake_up.at)
}
