// A time as it's being typed. The day follows the time by itself, until someone picks one.
import time { Date }
import ../rules/race { Minute }
import ../wall_clock

// Something in a form that has to be put right before the log is even asked.
pub data Mistake { message: Text }

pub type TimeEntry {
  pub readonly text: Text,
  pub readonly day: Date,
  is_day_picked: Bool = false,
  // A typed time is taken to be within twelve hours of this.
  anchor: Int,
}

pub fn TimeEntry.new(minute: Int, anchor: Int? = none) -> TimeEntry {
  TimeEntry {
    text: wall_clock.clock(minute),
    day: wall_clock.day(minute),
    anchor: anchor else minute,
  }
}

pub fn TimeEntry.set_text(edit self, text: Str) {
  @text = text
  if not @is_day_picked and wall_clock.read_clock(text) is some(shown) {
    @day = wall_clock.nearest_day(shown, @anchor)
  }
}

pub fn TimeEntry.pick_day(edit self, day: Date) {
  @day = day
  @is_day_picked = true
}

pub fn TimeEntry.nudge(edit self, minutes: Int) {
  if @minute() is some(minute) {
    self = TimeEntry {
      ..TimeEntry(minute + minutes),
      is_day_picked: @is_day_picked,
      anchor: @anchor,
    }
  }
}

pub fn TimeEntry.minute(self) -> Minute? {
  wall_clock.minute_at(@day, try wall_clock.read_clock(@text), @anchor)
}

pub fn TimeEntry.read(self) -> Minute {
  if wall_clock.read_clock(@text) is none {
    fail Mistake { message: "Write the time on the 24-hour clock, as in 02:14 or 1430." }
  }

  @minute() else fail Mistake { message: "The clocks never showed {@text.trim()} on that day." }
}

// Reads the time of something that has already happened.
pub fn TimeEntry.read_past(self, now: Minute) -> Minute {
  minute = @read()
  if minute > now {
    fail Mistake {
      message: "{wall_clock.when(minute, now)} hasn't come yet. Check the time and the day.",
    }
  }

  minute
}
