// Works out what headquarters hasn't heard yet. That goes by what was read and not by when, so an
// entry that's made late or corrected afterward still gets into the next report.
import json { Json }
import ./race { Bib, Minute, Rest }
import ./visits { Visit }

pub type Happening =
  | came_in(at: Minute, dogs: Int)
  | held(rest: Rest, until: u32)
  | dropped(name: Text, reason: Text)
  | flown_out(name: Text)
  | scratched
  | went_out(at: Minute, dogs: Int, minutes_early: Int)

pub data Fact { bib: Bib, what: Happening }

// All that had been read over the radio by this time.
pub data Heard { at: Minute, facts: List<Fact> }
pub Heard is Json

// `withdrawn` has the facts that were read, and have since turned out to be wrong.
pub data News { withdrawn: List<Fact>, added: List<Fact> }

pub fn facts(visits: [Visit]) -> List<Fact> {
  visits.flat_map(visit => happenings(visit).map(what => Fact { bib: visit.bib, what }))
}

fn happenings(visit: Visit) -> List<Happening> {
  stop = visit.stop
  var found: List<Happening> = [:came_in(stop.arrived_at, stop.dogs_in)]
  if visit.ruling.rest is some(rest) { found.push(:held(rest, u32(visit.ruling.may_leave_at))) }
  for dog in stop.dropped { found.push(:dropped(dog.name, dog.reason)) }
  if stop.has_scratched { found.push(:scratched) }
  if stop.departure is some(out) {
    found.push(:went_out(out.at, out.dogs, visit.ruling.minutes_early))
  }

  for dog in stop.dropped {
    if dog.flown_out_at is not none { found.push(:flown_out(dog.name)) }
  }

  found
}

pub fn news(heard: [Fact], current: [Fact]) -> News {
  // Whoever writes down every report ends up with just what's in the log.
  claim every fact: Fact {
    times(heard, fact) - times(result.withdrawn, fact) + times(result.added, fact)
      == times(current, fact)
  }

  // Nothing is withdrawn only to be read again.
  claim every fact: Fact {
    times(result.withdrawn, fact) == 0 or times(result.added, fact) == 0
  }

  var withdrawn: List<Fact> = copy heard, added = List<Fact>()
  for fact in current {
    // Two dogs can have one name, so each fact that was heard cancels only one.
    if withdrawn.find_where(it => it == fact) is some(place) {
      _ = withdrawn.remove(place)
    } else {
      added.push(fact)
    }
  }

  News { withdrawn, added }
}

spec fn times(facts: [Fact], fact: Fact) -> Int { facts.count(it => it == fact) }
