import messages
import ./helpers { sheet_a }
import ./rules/checkpoint { Place }
import ./rules/fixtures { takotna }
import ./rules/race { Rules }

with Intl = messages.English {}

fn at(text: Str) -> Minute {
  wall_clock.minute_of(time.parse("2027-{text}:00Z") else panic("not a time"))
}

fn log_after(previous: Str = "McGrath") -> Checkpoint {
  Checkpoint(Place { ..takotna, previous }, Rules { last_bib: 16 })
}

fn read(text: Str) -> Sheet { read_sheet(text, log_after(), at("03-01T09:00")) }

test "a sheet is read as it's written, whatever its case, blank lines and spaces" {
  text = each(
    "From McGrath at 2027-03-01 03:00\n3 out 2027-03-01 02:52, 1 dog, had long\n4 here\n0 scratched",
    "\r\n FROM  mcgrath\tAT 2027-03-01 03:00 \r\n \n3 Out 2027-03-01\u{a0}02:52 ,1 DOGS ,  had Long\n4 HERE\n\n0 Scratched\n",
  )
  sheet = read(text)
  expect sheet.at == at("03-01T03:00") and sheet.lines.keys() == [3, 4, 0]
  expect sheet.lines.values()
    == [:out(Departure { at: at("03-01T02:52"), dogs: 1 }, Taken { long: true }), :here, :scratched]
}

test "the previous checkpoint's name has to match whole" {
  log = log_after(previous: "Øvre  Camp, at Mile 9")
  expect read_sheet("from øVRE camp, at mile 9 at 2027-03-01 03:00", log, at("03-01T03:00")).at
    == at("03-01T03:00")
  name = each("Øvre Camp", "Mile 9", "Ovre Camp, at Mile 9", "Øvre Camp, at Mile 9 at 9")
  expect read_sheet("From {name} at 2027-03-01 03:00", log, at("03-01T03:00")) fails BadLine {
    number: 1,
    ..,
  }
}

test "a sheet is refused with the line at fault, and the reason" {
  (sound, broken, number, reason) = each(
    ("From McGrath at 2027-03-01 03:00", "", 2, "The heading is missing."),
    (" at 2027-03-01 03:00", "", 1, "The heading is missing."),
    ("McGrath", "Nikolai", 1, "The previous checkpoint is McGrath."),
    ("03:00", "09:01", 1, "That time hasn't come yet."),
    ("03:00", "03:0", 1, "Its time can't be read."),
    ("02:52", "03:01", 4, "That time out is after the sheet's own time."),
    ("02-28 11:03", "02-29 11:03", 2, "Its time can't be read."),
    ("2027-02-28 11:03", "0000-01-01 11:03", 2, "The clocks never showed"),
    ("2027-02-28 11:03", "9999-12-31 23:59", 2, "The clocks never showed"),
    ("15 dogs", "0 dogs", 4, "A team has from 1 to 30 dogs."),
    ("15 dogs", "31 dogs", 4, "A team has from 1 to 30 dogs."),
    ("15 dogs", "many dogs", 4, "It can't be read."),
    ("had long", "had", 4, "It can't be read."),
    ("had long", "had lo", 4, "It can't be read."),
    ("had long", "had long short", 4, "It can't be read."),
    ("4 here", "4", 5, "It can't be read."),
    ("4 here", "-4 here", 5, "It can't be read."),
    ("7 here", "7 here\n\n03 here", 9, "Bib 3 already has a line."),
    ("7 here", "7 here\n7 here", 8, "Bib 7 already has a line."),
    ("7 here", "7 here\n{sheet_a}", 8, "It can't be read."),
  )
  text = sheet_a.replace(sound, broken)
  _ = read(text) catch bad {
    expect (bad.number, bad.text) == (number, text.lines()[number - 1])
    expect bad.reason.starts_with(reason)
    return
  }

  panic("it wasn't refused")
}

test "each limit is itself allowed" {
  text = sheet_a.replace("03:00", "09:00").replace("02:52, 15", "09:00, 30")
  var log = log_after()
  log.paste(read(text))
  expect read_sheet(text, log, at("03-01T09:00")) == read(text)
  expect read_sheet(text.replace("09:00", "08:59"), log, at("03-01T09:00")) fails BadLine {
    number: 1,
    ..,
  }
}

test "a message that's cut off anywhere is refused, or has only whole lines" {
  whole = read(sheet_a)
  sheet = read(sheet_a[..each(0..sheet_a.size)]) catch _ { return }
  expect sheet.at == whole.at and sheet.lines.all((bib, line) => whole.lines[bib] == line)
}

test "every sheet reads back as it was written" (name: Text, time: Minute, lines: [(u16, Line)]) {
  previous = "Camp {name.replace("\n", " ")}"
  var sheet = Sheet { at: time }
  for (bib, line) in lines {
    sheet.lines[bib] = line
    if line is :out(out, _) { sheet.at = max(sheet.at, out.at) }
  }

  text = write_sheet(previous, sheet).join("\n")
  expect read_sheet(text, log_after(previous: previous), sheet.at) == sheet
}

test "no text makes it panic" (text: Text) {
  _ = read(
    each("", "From ", "From McGrath at ", "{sheet_a}\n", "{sheet_a}\n9 out ") + text
  ) catch _ {
    return
  }
}
