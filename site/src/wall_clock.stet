// Turns the log's minutes into what the clock on the wall says, and back. Times are in the device's
// zone, or in UTC if it has none, and on the 24-hour clock that's used over the radio.
import locale
import time { Date, TimeOfDay }
import ./rules/race { Minute }

pub fn minute_of(moment: Moment) -> Minute { moment.seconds() / 60 }

// A moment whose time in UTC is what the local clock showed at this minute.
fn as_local(minute: Int) -> Moment {
  moment = Moment.from_seconds(minute * 60)
  moment + (locale.utc_offset(moment) else 0s)
}

pub fn day(minute: Int) -> Date { time.date(as_local(minute)) }

pub fn time_of_day(minute: Int) -> TimeOfDay { time.time_of_day(as_local(minute)) }

// As in "02:14".
pub fn clock(minute: Int) -> Text {
  shown = time_of_day(minute)
  "{shown.hour.zero_pad(2)}:{shown.minute.zero_pad(2)}"
}

// As in "2027-03-01 02:14".
pub fn stamp(minute: Int) -> Text { "{day(minute)} {clock(minute)}" }

const weekdays: [Str; 7] = ["Mon", "Tue", "Wed", "Thu", "Fri", "Sat", "Sun"]

pub fn weekday(date: Date) -> Str { weekdays[date.weekday() - 1] }

pub fn month_and_day(date: Date) -> Text { "{time.month_names[date.month - 1][..3]} {date.day}" }

// Names the day unless it's today: by its weekday if that's near enough to be clear, or its date.
pub fn day_unless_today(minute: Int, now: Int) -> Text? {
  date = day(minute)
  match time.days_between(day(now), date).abs() {
    0 => none
    1..=3 => weekday(date)
    else => month_and_day(date)
  }
}

// As in "02:14" or "Sun 23:50".
pub fn when(minute: Int, now: Int) -> Text {
  if day_unless_today(minute, now) is some(name) { "{name} {clock(minute)}" } else { clock(minute) }
}

// As in "45 min", "8 h" or "24 h 6 min".
pub fn span(minutes: Int) -> Text {
  match (minutes / 60, minutes % 60) {
    (0, rest) => "{rest} min"
    (hours, 0) => "{hours} h"
    (hours, rest) => "{hours} h {rest} min"
  }
}

// As in "in 45 min", "now" or "8 h ago".
pub fn from_now(minute: Int, now: Int) -> Text {
  if minute == now { return "now" }
  if minute > now { "in {span(minute - now)}" } else { "{span(now - minute)} ago" }
}

// Reads "02:14" or "2:14", and also "0214" or "214", since a phone's number pad has no colon.
pub fn parse_time(typed: Str) -> TimeOfDay? {
  text = typed.trim()
  (hour, minute) = match text.cut(':') {
    (before, some(after)) => (before, after)
    else => {
      if text.size < 3 or not text.bytes.all(it => it.is_digit()) { return none }
      (text[..text.size - 2], text[text.size - 2..])
    }
  }

  if hour.size > 2 or minute.size != 2 { return none }
  TimeOfDay.of(try hour.parse_digits(10), try minute.parse_digits(10), 0)
}

// The next two find the day for a time, and measure differently on a night when the clocks change.
// `nearest_day` goes by the clock's face, so that a time in or out is within 12 hours either way as
// a volunteer reads them. `best_day` ranks real minutes, since a wake-up has to fall within a wait,
// and that keeps its length.

// The day on which the clock shows this time nearest to `anchor`, or the later of two. So "23:55",
// typed just after midnight, means a few minutes ago.
pub fn nearest_day(shown: TimeOfDay, anchor: Int) -> Date {
  ahead = day(anchor).at(shown) - as_local(anchor)
  shift = if ahead > 12h { -1 } else if ahead <= -12h { 1 } else { 0 }
  day(anchor).plus_days(shift) else day(anchor)
}

// Of the day of `around` and the two beside it, the one on which this time has the lowest rank. A
// time that the clocks skip is ranked as the start of the next hour, when they jump, so that it can
// be refused and not put on another day.
pub fn best_day<Rank: Ordered + Copy>(
  shown: TimeOfDay,
  around: Int,
  rank: fn(Int) -> Rank,
) -> Date {
  days = [-1, 0, 1].filter_map(shift => day(around).plus_days(shift))
  best = days.min_by(date => {
    ranks = minutes_at(date, shown).map(it => rank(it))
    ranks.min() else rank(first_minute_at(date, shown) - shown.minute)
  })

  best else panic("the day itself is one of them")
}

// For a time that the clocks skip, this is when they would have shown it.
fn first_minute_at(date: Date, shown: TimeOfDay) -> Int {
  (locale.moment_at(date, shown) else date.at(shown)).seconds().floor_div(60)
}

// The minutes at which the clock shows this day and time. There are none in the hour that's skipped
// in spring, and two in the hour that's repeated in the fall.
pub fn minutes_at(date: Date, shown: TimeOfDay) -> List<Minute> {
  first = first_minute_at(date, shown)
  [first, first + 60].filter_map(it => Minute.of(it)).filter(it => time_of_day(it) == shown)
}
