// Which minute a typed wake-up means, against a model that reads Alaska's clocks minute by minute.
import messages { Intl, Zone }
import ../rules/race { Minute, Rules }
import ../rules/stop { Stop }
import ../rules/team { Team }
import ../rules/visits { visits_of }

// 2027-03-14 at 11:00 UTC, when 02:00 becomes 03:00, and 11-07 at 10:00, when it becomes 01:00.
const clocks_go_forward = 30_083_700
const clocks_go_back = 30_426_360

fn offset_at(minute: Int) -> Int {
  if clocks_go_forward <= minute < clocks_go_back { -8 * 60 } else { -9 * 60 }
}

type Alaska {}

Alaska is Intl {
  fn utc_offset_seconds(self, at: Moment, _zone: Zone) -> Int? { offset_at(at.seconds() / 60) * 60 }

  forward format,
    format_parts,
    translate,
    format_number,
    format_moment,
    format_relative_time,
    format_list,
    zone_name,
    first_weekday,
    decimal_mark,
    date_order,
    ranks,
    language_tag,
    language_prefix
}

with Intl = messages.English {}

table Night | at: Int {
  ordinary  | clocks_go_forward - 7 * 1440
  spring    | clocks_go_forward
  fall      | clocks_go_back
}

// Times are on or beside a half hour, so that they often tie, or are just an hour past.
type HalfHours = Int where -60 <= it <= 60
type Nudge = Int where -1 <= it <= 1
data Time { half_hours: HalfHours, nudge: Nudge }

fn Time.on(self, night: Night) -> Minute { night.at + @half_hours * 30 + @nudge }

// What the clock shows, in minutes after midnight.
fn shown_at(minute: Int) -> Int { (minute + offset_at(minute)) % 1440 }

// Each minute at which the clock shows this, of those that aren't an hour past. A time that it
// skips has a place in the list too, at the moment when it jumps.
fn times_to_come(shown: Int, now: Int) -> List<Int> {
  List
    .filled_by(5 * 1440, i => now - 59 + i)
    .filter(it => shown_at(it) == shown or (it == clocks_go_forward and shown / 60 == 2))
}

// What the form makes of a time that's typed for a team that may leave at `release`.
fn typed_in(shown: Int, now: Minute, release: Minute, saved: Minute?) -> Minute? {
  var team = Team(1, "Ada"), stop = Stop(release - 72 * 60, 14, declared: :long)
  stop.wake_up = saved.map(at => WakeUp { at })
  team.arrive(stop) catch _ { panic("it's the team's first stop") }

  var entry = first_entry(visits_of(Rules { long_hours: 72, last_bib: 1 }, team)[0], now)
  entry.set_text("{shown / 60}:{(shown % 60).zero_pad(2)}", now)
  entry.minute(now)
}

// A time that the clocks skip is refused, and not put on another day.
fn unless_skipped(minute: Int?, shown: Int) -> Int? {
  if minute is some(it) and shown_at(it) == shown { it } else { none }
}

test "a time typed over a wake-up is the nearest to it that isn't an hour past" (
  night: Night,
  now: Time,
  release: Time,
  saved: Time,
  typed: Time,
) with Intl = Alaska {} {
  (shown, was) = (shown_at(typed.on(:ordinary)), saved.on(night))
  nearest = times_to_come(shown, now.on(night)).min_by(it => ((it - was).abs(), it))
  expect typed_in(shown, now.on(night), release.on(night), was) == unless_skipped(nearest, shown)
}

test "a first wake-up is the last such time by the release, or else the next that isn't an hour past" (
  night: Night,
  opened: Time,
  free: Time,
  typed: Time,
) with Intl = Alaska {} {
  (shown, now, release) = (shown_at(typed.on(:ordinary)), opened.on(night), free.on(night))
  times = times_to_come(shown, now)
  meant = times.last_where(it => it <= release) else times[0]

  // In the hour that's repeated, it's the first of the two that's still to come.
  alike = times.filter(it => (it - meant).abs() <= 60)
  next = alike.first_where(it => it >= now) else alike[alike.size - 1]
  expect typed_in(shown, now, release, none) == unless_skipped(next, shown)
}
