// A sheet as the text message that carries it.
import ./rules/race { Taken }
import ./rules/sheet { Line, Sheet }
import ./wall_clock { stamp }
import ./wording

pub fn write_sheet(from: Str, sheet: Sheet) -> List<Text> {
  ["From {from} at {stamp(sheet.at)}"] + sheet.lines.map((bib, line) => "{bib} {write_line(line)}")
}

fn write_line(line: Line) -> Text {
  match line {
    :out(out, had) => "out {stamp(out.at)}, {wording.dogs(out.dogs)}, had {word_for(had)}"
    :here => "here"
    :scratched => "scratched"
  }
}

fn word_for(had: Taken) -> Str {
  match (had.short, had.long) {
    (false, false) => "none"
    (true, false) => "short"
    (false, true) => "long"
    (true, true) => "both"
  }
}
