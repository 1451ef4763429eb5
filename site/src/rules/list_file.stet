// The station list as a CSV file of two columns, for sharing it and for keeping a copy.
import csv
import ./names { Entry }

const column_titles: List<Text> = ["Name", "Sounds like"]

pub data Imported { entries: List<Entry>, skipped: Int }

pub fn write(entries: [Entry]) -> Text {
  var out = csv.Writer.for_programs(',')
  out.write_row(column_titles)
  for entry in entries { out.write_row([entry.name, entry.sounds_like]) }
  out.take_text()
}

// A row is skipped unless it has just a name and a pronunciation.
pub fn read(text: Str) -> Imported? {
  rows = csv.rows(text.trim_prefix("\u{feff}"), csv.guess_separator(text)) catch _ { return none }
  has_titles = rows.first()?.first()?.trim().lower_ascii() == "name"
  body = rows[if has_titles { 1 } else { 0 }..]
  entries =
    body.filter_map(row => if row is [name, sound] { names.entry_from(name, sound) } else { none })
  if entries.is_empty() { none } else { Imported { skipped: body.size - entries.size, entries } }
}

test "a list reads back from its file" {
  entries: List<Entry> = [Entry { name: "Siobhán, Jr", sounds_like: "shiv-\"AWN\"" }]
  expect read(write(entries)) == Imported { entries, skipped: 0 }
}

expect read(each("", "Name,Sounds like", "Just some prose.", "\"Cley,KLY")) is none
