// The log as rows, for its table and for its CSV file.
import csv
import fields { Fields }
import ../rules/race { Rules }
import ../rules/visits { Visit }
import ../wall_clock { span, stamp }

pub data Row {
  id: Text,
  bib: Int,
  musher: Text,
  time_in: Int,
  dogs_in: Int,
  time_out: Int?,
  dogs_out: Int?,
  dropped: Text,
  stay: Int?,
  rest: Text,
  penalty: Int?,
  remark: Text,
  minutes_early: Int,
}

pub Row is Fields

pub fn row_of(rules: Rules, visit: Visit) -> Row {
  stop = visit.stop
  Row {
    id: visit.id(),
    bib: visit.bib,
    musher: visit.musher,
    time_in: stop.arrived_at,
    dogs_in: stop.dogs_in,
    time_out: stop.departure.map(out => Int(out.at)),
    dogs_out: stop.departure.map(out => Int(out.dogs)),
    dropped: stop.dropped.map(dog => dog.name).join(", "),
    stay: stop.departure.map(out => out.at - stop.arrived_at),
    rest: rest_text(rules, visit),
    penalty: if stop.penalty > 0 { some(Int(stop.penalty)) } else { none },
    remark: remark(visit),
    minutes_early: visit.ruling.minutes_early,
  }
}

fn rest_text(rules: Rules, visit: Visit) -> Text {
  rest = visit.ruling.rest else return ""
  adjustment = visit.ruling.adjustment
  if adjustment > 0 {
    "{rules.hours(rest)} h + {span(adjustment)}"
  } else {
    "{rules.hours(rest)} h"
  }
}

fn remark(visit: Visit) -> Text {
  if visit.stop.has_scratched { return "Scratched" }
  if visit.stop.is_open() { return "Here" }
  if visit.ruling.minutes_early > 0 { return "Left {span(visit.ruling.minutes_early)} early" }
  if visit.ruling.rest is none { "" } else { "Rest complete" }
}

pub fn csv_of(rows: [Row]) -> Text {
  var writer = csv.Writer.for_people(',')
  writer.write_row([
    "Bib", "Musher", "In", "Dogs in", "Out", "Dogs out", "Dropped", "Rest", "Remark", "Penalty",
  ])
  for row in rows {
    time_out = row.time_out.map(stamp) else ""
    dogs_out = row.dogs_out.map(dogs => "{dogs}") else ""
    penalty = row.penalty.map(minutes => "{minutes}") else ""
    writer.write_row([
      "{row.bib}",
      row.musher,
      stamp(row.time_in),
      "{row.dogs_in}",
      time_out,
      dogs_out,
      row.dropped,
      row.rest,
      row.remark,
      penalty,
    ])
  }

  // Without this mark, Excel garbles a name such as Sørlie.
  "\u{feff}{writer.take_text()}"
}
