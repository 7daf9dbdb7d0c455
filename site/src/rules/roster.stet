// Reads a start list as someone would type it, or paste it from a sheet or a web page.
import unicode
import ./race { Bib }

pub data Starter { bib: Bib, musher: Text }
pub data UnreadableLine { text: Text }

const digits = ascii_set("0123456789")
const separators = ascii_set(" \t,.;:)-")

pub fn read_roster(text: Str) -> List<Starter> {
  var starters = List<Starter>()
  for line in text.lines() {
    trimmed = unicode.trim(line)
    if trimmed.is_empty() { continue }
    starters.push(read_line(trimmed) else fail UnreadableLine { text: trimmed })
  }

  starters
}

fn read_line(line: Str) -> Starter? {
  text = line.strip_prefix("#") else line
  bib_end = text.bytes.skip(0, digits)
  bib = try Bib.of(try text[..bib_end].to_int())

  // In a row from a spreadsheet, any columns after the name are left out.
  (name, _) = text[text.bytes.skip(bib_end, separators)..].cut('\t')
  musher = unicode.trim(name)
  if musher.is_empty() { none } else { Starter { bib, musher } }
}

test "a bib and a name can be separated in the usual ways" {
  for line in [
    "7 Åse Moe",
    "#7 Åse Moe",
    "07. Åse Moe",
    "\n 7, Åse Moe \r\n\n",
    "7\tÅse Moe\tNome",
  ] {
    expect read_roster(line) == [Starter { bib: 7, musher: "Åse Moe" }]
  }
}

test "a line needs both a bib and a name" {
  for line in ["Ada", "7", "7 -", "0 Ada", "1000 Ada", "99999999999999999999 Ada"] {
    expect read_roster("1 Tor\n{line}") fails UnreadableLine { text: line }
  }
}

test "no text makes it panic" (text: Text) {
  _ = read_roster(text) catch _ { return }
}
