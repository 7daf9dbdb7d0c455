// The race's rest rules, and the extra waiting that evens out a staggered start.
import json { Json }

pub const max_bib = 999
pub const max_rest_hours = 72
pub const max_start_gap = 60

// A moment, in whole minutes since 1970 in UTC. A rest is measured in these and not by the wall
// clock, so it keeps its length on the night that the clocks change.
pub type Minute = Int where 0 <= it <= 4_000_000_000

// Teams start in the order of their bibs.
pub type Bib = Int where 1 <= it <= max_bib
pub type RestHours = Int where 1 <= it <= max_rest_hours
pub type StartGap = Int where 0 <= it <= max_start_gap

// Every team owes each of these once in the race. The long one carries the starting adjustment.
pub type Rest = long | short

pub data Rules {
  long_hours: RestHours = 24,
  short_hours: RestHours = 8,
  // A team that still owes this rest has to take it at this checkpoint.
  required_here: Rest? = none,
  // The minutes between one team's start and the next one's.
  start_gap: StartGap = 2,
  last_bib: Bib,
} where short_hours < long_hours

pub Rules is Json

pub fn Rules.hours(self, rest: Rest) -> RestHours {
  match rest {
    :long => @long_hours
    :short => @short_hours
  }
}

// The minutes by which this team started ahead of the last one, and so has to wait.
pub fn Rules.adjustment(self, bib: Bib) -> Int {
  claim result >= 0

  max(@last_bib - bib, 0) * @start_gap
}

// Once two teams have waited out their adjustments, neither has gained from starting first.
pub proof fn starts_are_evened_out(rules: Rules, one: Bib, other: Bib) {
  require one <= rules.last_bib and other <= rules.last_bib
  claim one * rules.start_gap + rules.adjustment(one)
    == other * rules.start_gap + rules.adjustment(other)
  claim rules.adjustment(rules.last_bib) == 0
}

// The rests that a team has behind it.
pub data Taken { long: Bool = false, short: Bool = false }
pub Taken is Json

pub fn Taken.has(self, rest: Rest) -> Bool {
  match rest {
    :long => @long
    :short => @short
  }
}

pub fn Taken.add(edit self, rest: Rest) {
  match rest {
    :long => @long = true
    :short => @short = true
  }
}

pub fn Taken.add_all(edit self, more: Taken) {
  self = Taken { long: @long or more.long, short: @short or more.short }
}

pub fn Taken.shared_with(self, other: Taken) -> Taken {
  Taken { long: @long and other.long, short: @short and other.short }
}

// These rests, but with each one that changed from `before` to `after` as it is in `after`.
pub fn Taken.following(self, before: Taken, after: Taken) -> Taken {
  claim every rest: Rest {
    result.has(rest) == (if before.has(rest) == after.has(rest) { self } else { after }).has(rest)
  }

  Taken {
    long: if before.long == after.long { @long } else { after.long },
    short: if before.short == after.short { @short } else { after.short },
  }
}

test "the first team out waits longest, and the last not at all" {
  rules = Rules { last_bib: 33, start_gap: 2 }
  expect rules.adjustment(1) == 64
  expect rules.adjustment(32) == 2
  expect rules.adjustment(33) == 0
}

expect Rules { last_bib: 33, start_gap: 0 }.adjustment(1) == 0
