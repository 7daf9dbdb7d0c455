// A time as it's being typed. The day follows the time by itself, until someone picks one.
import time { Date }
import ../rules/race { Minute }
import ../wall_clock
import ./mistake { Mistake }
import ./placing { Subject }

pub type TimeEntry {
  pub readonly text: Text,
  pub readonly day: Date,
  is_day_picked: Bool = false,
  // The minute that's meant, until something is typed. The clock shows some times twice in the
  // fall.
  exact: Minute?,
  subject: Subject,
}

// For something that has already happened.
pub fn TimeEntry.new(minute: Int) -> TimeEntry {
  TimeEntry {
    text: wall_clock.clock(minute),
    day: wall_clock.day(minute),
    exact: Minute.of(minute),
    subject: :past(minute),
  }
}

pub fn TimeEntry.about(subject: Subject, minute: Int) -> TimeEntry {
  TimeEntry { ..TimeEntry(minute), subject }
}

pub fn TimeEntry.set_text(edit self, text: Str, now: Minute) {
  @text = text
  @exact = none
  if not @is_day_picked and wall_clock.parse_time(text) is some(shown) {
    @day = @subject.place(shown, none, now).day
  }
}

pub fn TimeEntry.pick_day(edit self, day: Date) {
  @day = day
  @exact = none
  @is_day_picked = true
}

pub fn TimeEntry.nudge(edit self, minutes: Int, now: Minute) {
  if @minute(now) is some(minute) {
    moved = TimeEntry(minute + minutes)
    (@text, @day, @exact) = (moved.text, moved.day, moved.exact)
  }
}

// There's none if the text isn't a time, or is one that the clocks skip on that day.
pub fn TimeEntry.minute(self, now: Minute) -> Minute? {
  if @exact is not none { return @exact }
  @subject.place(try wall_clock.parse_time(@text), @day, now).minute
}

pub fn TimeEntry.read(self, now: Minute) -> Minute {
  if wall_clock.parse_time(@text) is none {
    fail Mistake { message: "Write the time on the 24-hour clock, as in 02:14 or 1430." }
  }

  @minute(now) else fail Mistake { message: "The clocks never showed {@text.trim()} on that day." }
}

// Reads the time of something that has already happened.
pub fn TimeEntry.read_past(self, now: Minute) -> Minute {
  minute = @read(now)
  if minute > now {
    fail Mistake {
      message: "{wall_clock.when(minute, now)} hasn't come yet. Check the time and the day.",
    }
  }

  minute
}
