// Works out what headquarters hasn't heard yet. That goes by what was read and not by when, so an
// entry that's made late or corrected afterward still gets into the next report.
import json { Json }
import ./checkpoint { Checkpoint }
import ./race { Bib, Minute, Rest }
import ./rests { rulings }
import ./stop { Dog, Penalty }
import ./visits { Visit, all_visits }

// These are saved in what headquarters has heard, so a case has to keep its shape.
//
// A hold has two cases because `held` was being saved before there were penalties. A case's values
// are saved by position, so with a third one, no older log that had reported a hold would open.
//
// `until` isn't a Minute because a wait that starts near the last Minute ends after it. A u32 has
// room for that, and unlike an Int, it keeps out a saved number that's too large to show as a time.
pub type Happening =
  | came_in(at: Minute, dogs: Int)
  | held(rest: Rest, until: u32)
  | dropped(name: Text, reason: Text)
  | flown_out(name: Text)
  | scratched
  | went_out(at: Minute, dogs: Int, minutes_early: Int)
  // A stop that's held for a penalty has this in place of `held`.
  | penalized(rest: Rest?, penalty: Penalty, until: u32)

pub data Fact { bib: Bib, what: Happening }

// All that had been read over the radio by this time.
pub data Heard { at: Minute, facts: List<Fact> }
pub Heard is Json

// `withdrawn` has the facts that were read, and have since turned out to be wrong.
pub data News { withdrawn: List<Fact>, added: List<Fact> }

// A report that's being read out. Its words are those for this log at this time, so they stay fixed
// while the open log goes on changing.
pub data Reading { at: Minute, log: Checkpoint }

// Everything that happened in these stops, under the right bib, and nothing else.
pub fn facts(visits: [Visit]) -> List<Fact> {
  claim every fact: Fact { times(result, fact) == times_among(visits, fact) }

  visits.flat_map(visit => happenings(visit).map(what => Fact { bib: visit.bib, what }))
}

fn happenings(visit: Visit) -> List<Happening> {
  claim every what: Happening { times(result, what) == times_in(visit, what) }

  (stop, ruling) = (visit.stop, visit.ruling)
  var found: List<Happening> = [:came_in(stop.arrived_at, stop.dogs_in)]
  if ruling.penalty > 0 {
    found.push(:penalized(ruling.rest, ruling.penalty, u32(ruling.may_leave_at)))
  } else if ruling.rest is some(rest) {
    found.push(:held(rest, u32(ruling.may_leave_at)))
  }

  spec on_arrival = found
  for done, dog in stop.dropped {
    invariant every what: Happening {
      times(found, what) == times(on_arrival, what) + times_dropped(stop.dropped[..done], what)
    }

    found.push(:dropped(dog.name, dog.reason))
  }

  if stop.has_scratched { found.push(:scratched) }
  if stop.departure is some(out) {
    found.push(:went_out(out.at, out.dogs, ruling.minutes_early))
  }

  spec on_leaving = found
  for done, dog in stop.dropped {
    invariant every what: Happening {
      times(found, what) == times(on_leaving, what) + times_flown(stop.dropped[..done], what)
    }

    if dog.flown_out_at is not none { found.push(:flown_out(dog.name)) }
  }

  found
}

// What the next report has to say.
pub fn unheard(log: Checkpoint) -> News {
  // Headquarters is told of each departure with its flag, unless it has heard just that already.
  claim every bib, team in log.teams {
    every index, ruling in rulings(log.rules, team) {
      if team.stops[index].departure is some(out) {
        has_been_told(log, result, Fact {
          bib,
          what: :went_out(out.at, out.dogs, ruling.minutes_early),
        })
      }
    }
  }

  // Whoever writes down every report ends up with just what happened.
  claim every fact: Fact {
    times(read_out(log), fact) - times(result.withdrawn, fact) + times(result.added, fact)
      == times_among(all_visits(log), fact)
  }

  news(log.heard?.facts else [], facts(all_visits(log)))
}

// What headquarters has heard once this has been read to the end. `log` is the log as it is by
// then.
pub fn Reading.heard_in(self, log: Checkpoint) -> Heard {
  // Nothing is marked as heard, or as taken back, that wasn't in the words being read.
  claim every fact: Fact {
    -times(unheard(@log).withdrawn, fact)
      <= times(result.facts, fact) - times(read_out(log), fact)
      <= times(unheard(@log).added, fact)
  }

  // All of them are marked, so the next report has just what has changed since they were fixed.
  claim if log.heard == @log.heard {
    every fact: Fact {
      times(result.facts, fact) == times_among(all_visits(@log), fact)
    }
  }

  claim result.at == @at

  fixed = facts(all_visits(@log))

  // What was said is all that's due, unless an earlier report has been undone or redone meanwhile.
  (said, due) = (unheard(@log), news(log.heard?.facts else [], fixed))
  unsaid = without(due.added, said.added)
  not_taken_back = without(due.withdrawn, said.withdrawn)
  Heard { at: @at, facts: without(fixed, unsaid) + not_taken_back }
}

// Whether there will be something for the next report, once this one has been read.
pub fn Reading.leaves_news(self, log: Checkpoint) -> Bool {
  left = news(@heard_in(log).facts, facts(all_visits(log)))
  not (left.added.is_empty() and left.withdrawn.is_empty())
}

fn without(all: [Fact], others: [Fact]) -> List<Fact> {
  claim every fact: Fact {
    times(result, fact) == max(times(all, fact) - times(others, fact), 0)
  }

  news(others, all).added
}

fn news(heard: [Fact], current: [Fact]) -> News {
  // Whoever writes down every report ends up with just what's in the log.
  claim every fact: Fact {
    times(heard, fact) - times(result.withdrawn, fact) + times(result.added, fact)
      == times(current, fact)
  }

  // Nothing is withdrawn only to be read again.
  claim every fact: Fact {
    times(result.withdrawn, fact) == 0 or times(result.added, fact) == 0
  }

  var withdrawn: List<Fact> = copy heard, added = List<Fact>()
  for fact in current {
    // Two dogs can have one name, so each fact that was heard cancels only one.
    if withdrawn.find_where(it => it == fact) is some(place) {
      _ = withdrawn.remove(place)
    } else {
      added.push(fact)
    }
  }

  News { withdrawn, added }
}

spec fn times<T: Equal>(items: [T], item: T) -> Int { items.count(it => it == item) }

spec fn read_out(log: Checkpoint) -> [Fact] {
  if log.heard is some(heard) { heard.facts } else { [] }
}

spec fn has_been_told(log: Checkpoint, report: News, fact: Fact) -> Bool {
  times(report.added, fact) > 0 or times(read_out(log), fact) > times(report.withdrawn, fact)
}

spec fn times_among(visits: [Visit], fact: Fact) -> Int {
  visits.sum(visit => if visit.bib == fact.bib { times_in(visit, fact.what) } else { 0 })
}

// How many times this happened in a stop.
spec fn times_in(visit: Visit, what: Happening) -> Int {
  (stop, ruling) = (visit.stop, visit.ruling)
  match what {
    :came_in(at, dogs) => once_if(at == stop.arrived_at and dogs == stop.dogs_in)
    :held(rest, until) =>
      once_if(rest == ruling.rest and until == ruling.may_leave_at and ruling.penalty == 0)
    :penalized(rest, penalty, until) => once_if(
      rest == ruling.rest
        and until == ruling.may_leave_at
        and 0 < penalty
        and penalty == ruling.penalty
    )
    :dropped(_, _) => times_dropped(stop.dropped, what)
    :flown_out(_) => times_flown(stop.dropped, what)
    :scratched => once_if(stop.has_scratched)
    :went_out(at, dogs, minutes_early) => once_if(
      stop.departure is some(out)
        and at == out.at
        and dogs == out.dogs
        and minutes_early == ruling.minutes_early
    )
  }
}

spec fn times_dropped(dogs: [Dog], what: Happening) -> Int {
  dogs.count(dog => what == :dropped(dog.name, dog.reason))
}

spec fn times_flown(dogs: [Dog], what: Happening) -> Int {
  dogs.count(dog => dog.flown_out_at is not none and what == :flown_out(dog.name))
}

spec fn once_if(is_so: Bool) -> Int {
  if is_so { 1 } else { 0 }
}
