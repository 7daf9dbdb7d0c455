// Which day and minute a typed time means. That depends on what it's the time of.
import time { Date, TimeOfDay }
import ../rules/race { Minute }
import ../wall_clock { best_day, minutes_at, nearest_day }

// `anchor` is the time that the form opened with, and `release` is when the team may leave.
pub type Subject =
  | past(anchor: Int)
  | new_wake_up(release: Int, opened_at: Int)
  | saved_wake_up(at: Int, opened_at: Int)

// There's no minute if the clocks skip that time on that day.
pub data Placed { day: Date, minute: Minute? }

// Each subject makes two choices: a day, unless one is `given`, and then a minute on it, since the
// clock shows some times twice in the fall.
pub fn Subject.place(self, shown: TimeOfDay, given: Date?, now: Minute) -> Placed {
  match self {
    :past(anchor) => {
      day = given else nearest_day(shown, anchor)
      place_on(day, shown, it => nearest_that_has_come(it, anchor, now))
    }
    :new_wake_up(release, opened_at) => {
      day = given
        else best_day(shown, max(release, opened_at), it => last_by_release(it, release, opened_at))
      place_on(day, shown, it => next_to_come(it, now))
    }
    :saved_wake_up(at, opened_at) => {
      day = given
        else best_day(shown, max(at, opened_at), it => nearest_to_saved(it, at, opened_at))
      place_on(day, shown, it => nearest_to_saved(it, at, opened_at))
    }
  }
}

fn place_on<Rank: Ordered + Copy>(day: Date, shown: TimeOfDay, rank: fn(Int) -> Rank) -> Placed {
  Placed { day, minute: minutes_at(day, shown).min_by(it => rank(it)) }
}

// The next four rank a minute. Each is named for the one that it ranks lowest, which is chosen.

fn nearest_that_has_come(minute: Int, anchor: Int, now: Int) -> (Bool, Int) {
  (minute > now, (minute - anchor).abs())
}

// If none is still to come, it's the latest.
fn next_to_come(minute: Int, now: Int) -> (Bool, Int) { (minute < now, (minute - now).abs()) }

// If there's none by the release that isn't long past, it's the first after it that isn't.
fn last_by_release(minute: Int, release: Int, opened_at: Int) -> (Bool, Bool, Int) {
  (is_long_past(minute, opened_at), minute > release, (minute - release).abs())
}

// It's one that isn't long past, and the earlier of two that are as near.
fn nearest_to_saved(minute: Int, saved: Int, opened_at: Int) -> (Bool, Int, Int) {
  (is_long_past(minute, opened_at), (minute - saved).abs(), minute)
}

// A wake-up that's less than an hour past is meant to be due at once.
fn is_long_past(minute: Int, opened_at: Int) -> Bool { opened_at - minute >= 60 }
