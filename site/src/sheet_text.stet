// A sheet as the text message that carries it.
import time { Date }
import unicode
import ./rules/checkpoint { Checkpoint }
import ./rules/race { Minute, Taken }
import ./rules/sheet { Line, Sheet }
import ./rules/stop { Departure, DogCount, max_dogs }
import ./wall_clock { minutes_at, parse_time, stamp }
import ./wording

// Why a sheet is refused. The lines are numbered from 1, blank ones included.
pub data BadLine { number: Int, text: Text, reason: Text }

// A line that isn't blank. Its words are in lower case, and a comma is a word.
data Typed { number: Int, text: Text, words: List<Text> }

const every_taken: List<Taken> = [
  Taken {},
  Taken { short: true },
  Taken { long: true },
  Taken { long: true, short: true },
]

const unreadable = "It can't be read. A line is like “4 here”, “5 scratched” or “3 out 2027-03-01 02:52, 15 dogs, had long”."

pub fn write_sheet(from: Str, sheet: Sheet) -> List<Text> {
  ["From {from} at {stamp(sheet.at)}"] + sheet.lines.map((bib, line) => "{bib} {write_line(line)}")
}

fn write_line(line: Line) -> Text {
  match line {
    :out(out, had) => "out {stamp(out.at)}, {wording.dogs(out.dogs)}, had {word_for(had)}"
    :here => "here"
    :scratched => "scratched"
  }
}

fn word_for(had: Taken) -> Str {
  match (had.short, had.long) {
    (false, false) => "none"
    (true, false) => "short"
    (false, true) => "long"
    (true, true) => "both"
  }
}

// Reads a sheet that's to be pasted into this log, or fails at its first bad line.
pub fn read_sheet(text: Str, log: Checkpoint, now: Minute) -> Sheet {
  var lines = List<Typed>()
  for i, line in text.lines() {
    words = words_of(line)
    if not words.is_empty() {
      lines.push(Typed { number: i + 1, text: unicode.trim(line), words })
    }
  }

  heading = lines.first() else fail Typed { number: 1, text: "", words: [] }.bad(no_heading(log))
  var sheet = Sheet { at: heading.read_heading(log, now) }
  for line in lines[1..] {
    bib = line.words[0].parse_digits(10) else fail line.bad(unreadable)
    if sheet.lines.has(bib) { fail line.bad("Bib {bib} already has a line.") }
    known = log.team_with(bib)?.radioed?.left_at
    sheet.lines[bib] = line.read_after_bib(sheet.at, known)
  }

  sheet
}

fn words_of(text: Str) -> List<Text> {
  unicode.words(text.replace(",", " , ")).map(word => unicode.name_key(word))
}

fn Typed.bad(self, reason: Str) -> BadLine { BadLine { number: @number, text: @text, reason } }

fn no_heading(log: Checkpoint) -> Text {
  "The heading is missing. A sheet begins like “From {log.place.previous} at 2027-03-01 03:00”."
}

fn Typed.read_heading(self, log: Checkpoint, now: Minute) -> Minute {
  ["from", _, .., "at", date, clock] = @words else fail @bad(no_heading(log))
  if @words[1..@words.size - 3] != words_of(log.place.previous) {
    fail @bad("The previous checkpoint is {log.place.previous}.")
  }

  at = @read_time(date, clock, now, log.last_sheet_at)
  if at > now {
    fail @bad("That time hasn't come yet. Check both devices' clocks and time zones.")
  }

  if log.has_sheet_after(at) {
    fail @bad("It's older than a sheet that has already been saved.")
  }

  at
}

fn Typed.read_after_bib(self, sheet_at: Minute, known: Minute?) -> Line {
  match @words[1..] {
    ["here"] => :here
    ["scratched"] => :scratched
    ["out", date, clock, ",", count, "dog" | "dogs", ",", "had", rests] => {
      had = every_taken.first_where(it => word_for(it) == rests) else fail @bad(unreadable)
      dogs = DogCount.of(count.to_int() else fail @bad(unreadable))
        else fail @bad("A team has from 1 to {max_dogs} dogs.")
      at = @read_time(date, clock, sheet_at, known)
      if at > sheet_at { fail @bad("That time out is after the sheet's own time.") }
      :out(Departure { at, dogs }, had)
    }
    else => fail @bad(unreadable)
  }
}

// The clock shows some times twice in the fall. Of those that aren't after `limit`, this takes the
// one that the log already has, so that pasting again moves nothing, or else the later one.
fn Typed.read_time(self, date: Str, clock: Str, limit: Minute, known: Minute?) -> Minute {
  (some(day), some(shown)) = (Date.parse(date), parse_time(clock))
    else fail @bad("Its time can't be read. A time is like “2027-03-01 02:52”.")
  minutes_at(day, shown).min_by(it => (it > limit, it != known, -it))
    else fail @bad("The clocks never showed {clock} on that day.")
}
