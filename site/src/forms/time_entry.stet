// A time as it's being typed. The day follows the time by itself, until someone picks one.
import time { Date, TimeOfDay }
import ../rules/race { Minute }
import ../wall_clock

// Something in a form that has to be put right before the log is even asked.
pub data Mistake { message: Text }

// What the time is of, which decides the day that a typed one falls on.
pub type Subject =
  | past(anchor: Int)
  | new_wake_up(release: Int, opened_at: Int)
  | saved_wake_up(at: Int, opened_at: Int)

pub type TimeEntry {
  pub readonly text: Text,
  pub readonly day: Date,
  is_day_picked: Bool = false,
  // The minute that's meant, until something is typed. The clock shows some times twice in the
  // fall.
  exact: Minute?,
  subject: Subject,
}

// For something that has already happened.
pub fn TimeEntry.new(minute: Int) -> TimeEntry {
  TimeEntry {
    text: wall_clock.clock(minute),
    day: wall_clock.day(minute),
    exact: Minute.of(minute),
    subject: :past(minute),
  }
}

pub fn TimeEntry.about(subject: Subject, minute: Int) -> TimeEntry {
  TimeEntry { ..TimeEntry(minute), subject }
}

pub fn TimeEntry.set_text(edit self, text: Str) {
  @text = text
  @exact = none
  if not @is_day_picked and wall_clock.read_clock(text) is some(shown) {
    @day = @subject.day_meant(shown)
  }
}

fn Subject.day_meant(self, shown: TimeOfDay) -> Date {
  match self {
    :past(anchor) => wall_clock.nearest_day(shown, anchor)
    :new_wake_up(release, opened_at) =>
      wall_clock.best_day(shown, max(release, opened_at), it => rank_of_new(it, release, opened_at))
    :saved_wake_up(at, opened_at) =>
      wall_clock.best_day(shown, max(at, opened_at), it => rank_of_move(it, at, opened_at))
  }
}

// A wake-up that's less than an hour past is meant to be due at once.
fn is_long_past(minute: Int, now: Int) -> Bool { now - minute >= 60 }

// The lowest is the last by the release, or else the first after it, that isn't long past.
fn rank_of_new(minute: Int, release: Int, now: Int) -> (Bool, Bool, Int) {
  (is_long_past(minute, now), minute > release, (minute - release).abs())
}

// The lowest is the nearest to the saved wake-up, or the earlier of two, that isn't long past.
fn rank_of_move(minute: Int, saved: Int, now: Int) -> (Bool, Int, Int) {
  (is_long_past(minute, now), (minute - saved).abs(), minute)
}

pub fn TimeEntry.pick_day(edit self, day: Date) {
  @day = day
  @exact = none
  @is_day_picked = true
}

pub fn TimeEntry.nudge(edit self, minutes: Int, now: Minute) {
  if @minute(now) is some(minute) {
    moved = TimeEntry(minute + minutes)
    (@text, @day, @exact) = (moved.text, moved.day, moved.exact)
  }
}

// Of two minutes that the clock shows alike, this takes the nearer one on the right side of `now`.
pub fn TimeEntry.minute(self, now: Minute) -> Minute? {
  if @exact is not none { return @exact }
  minutes = wall_clock.minutes_at(@day, try wall_clock.read_clock(@text))
  match @subject {
    :past(anchor) => minutes.min_by(it => (it > now, (it - anchor).abs()))
    :new_wake_up(_, _) => minutes.min_by(it => (it < now, (it - now).abs()))
    :saved_wake_up(at, opened_at) => minutes.min_by(it => rank_of_move(it, at, opened_at))
  }
}

pub fn TimeEntry.read(self, now: Minute) -> Minute {
  if wall_clock.read_clock(@text) is none {
    fail Mistake { message: "Write the time on the 24-hour clock, as in 02:14 or 1430." }
  }

  @minute(now) else fail Mistake { message: "The clocks never showed {@text.trim()} on that day." }
}

// Reads the time of something that has already happened.
pub fn TimeEntry.read_past(self, now: Minute) -> Minute {
  minute = @read(now)
  if minute > now {
    fail Mistake {
      message: "{wall_clock.when(minute, now)} hasn't come yet. Check the time and the day.",
    }
  }

  minute
}
