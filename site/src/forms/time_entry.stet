// A time as it's being typed. The day follows the time by itself, until someone picks one.
import time { Date }
import ../rules/race { Minute }
import ../wall_clock

// Something in a form that has to be put right before the log is even asked.
pub data Mistake { message: Text }

pub type TimeEntry {
  pub readonly text: Text,
  pub readonly day: Date,
  is_day_picked: Bool = false,
  // The minute that's meant, until something is typed. The clock shows some times twice in the
  // fall.
  exact: Minute?,
  // A typed time is taken to be within twelve hours of this.
  anchor: Int,
  is_upcoming: Bool = false,
}

// For something that has already happened.
pub fn TimeEntry.new(minute: Int) -> TimeEntry {
  TimeEntry {
    text: wall_clock.clock(minute),
    day: wall_clock.day(minute),
    exact: Minute.of(minute),
    anchor: minute,
  }
}

pub fn TimeEntry.upcoming(minute: Int, anchor: Int) -> TimeEntry {
  TimeEntry { ..TimeEntry(minute), anchor, is_upcoming: true }
}

pub fn TimeEntry.set_text(edit self, text: Str) {
  @text = text
  @exact = none
  if not @is_day_picked and wall_clock.read_clock(text) is some(shown) {
    @day = wall_clock.nearest_day(shown, @anchor)
  }
}

pub fn TimeEntry.pick_day(edit self, day: Date) {
  @day = day
  @exact = none
  @is_day_picked = true
}

pub fn TimeEntry.nudge(edit self, minutes: Int, now: Minute) {
  if @minute(now) is some(minute) {
    moved = TimeEntry(minute + minutes)
    (@text, @day, @exact) = (moved.text, moved.day, moved.exact)
  }
}

// Of two minutes that the clock shows alike, this takes the nearer one on the right side of `now`.
pub fn TimeEntry.minute(self, now: Minute) -> Minute? {
  if @exact is not none { return @exact }
  minutes = wall_clock.minutes_at(@day, try wall_clock.read_clock(@text))
  if @is_upcoming {
    minutes.min_by(it => (it < now, (it - now).abs()))
  } else {
    minutes.min_by(it => (it > now, (it - @anchor).abs()))
  }
}

pub fn TimeEntry.read(self, now: Minute) -> Minute {
  if wall_clock.read_clock(@text) is none {
    fail Mistake { message: "Write the time on the 24-hour clock, as in 02:14 or 1430." }
  }

  @minute(now) else fail Mistake { message: "The clocks never showed {@text.trim()} on that day." }
}

// Reads the time of something that has already happened.
pub fn TimeEntry.read_past(self, now: Minute) -> Minute {
  minute = @read(now)
  if minute > now {
    fail Mistake {
      message: "{wall_clock.when(minute, now)} hasn't come yet. Check the time and the day.",
    }
  }

  minute
}
