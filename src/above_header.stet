// Looks for readings above a file's header. A download whose own header wasn't recognized may come
// first, and its rows mustn't be dropped without a word.
import csv
import ./sheet { Sheet, bad_line, cells_of, is_value }

// Above the header, a CR ends a row too. A part is what lies between two line breaks.
data Part { line: Size, text: Str }

pub fn refuse_readings(sheet: Sheet) {
  var parts = List<Part>()
  for index, line in sheet.lines_above() {
    for text in line.split('\r') {
      if not text.is_empty() { parts.push(Part { line: index + 1, text }) }
    }
  }

  for index, part in parts {
    rows = possible_rows(parts[index..], sheet.header.width, sheet.settings.csv_separator())
    if rows.any(cells => is_reading(sheet, cells)) {
      fail bad_line(part.line, "it's a reading above the header")
    }
  }
}

// Returns the cells of the row that begins with the first part. If its quotes don't match, there's
// no telling why, so this returns the cells that each cause would give.
fn possible_rows(parts: [Part], width: Size, separator: csv.Separator) -> List<List<Text>> {
  first = parts[0].text
  [cells_of(first, separator)] catch _ {
    // The last cell's closing quote was left off. Earlier quoted cells stay whole.
    closed = "{first}\""

    // A stray quote, such as a ditto mark, opened a cell that swallows the ones after it.
    unquoted = first.replace("\"", "")

    // Nothing is wrong, but a quoted cell has a line break, so the row goes on in the next parts.
    joined = join_quoted(parts, width, separator)
    [closed, unquoted, joined].map(row => cells_of(row, separator) catch _ { [] })
  }
}

// Joins parts while a quoted cell is open. A good row has no cell with both a line break and the
// separator, so each later part with a separator adds a cell. After `width` of those the row would
// be longer than the header, and this stops, or one stray quote could join the whole file.
fn join_quoted(parts: [Part], width: Size, separator: csv.Separator) -> Text {
  var row = Text(parts[0].text), is_open = ends_in_quotes(row, separator), parts_with_separator = 0
  for part in parts[1..] {
    if not is_open or parts_with_separator >= width { break }
    row.add("\n{part.text}")

    // The added quote stands for the open cell, so that the whole row needn't be read again.
    is_open = ends_in_quotes("\"\n{part.text}", separator)
    if part.text.has(separator) { parts_with_separator += 1 }
  }

  row
}

fn ends_in_quotes(text: Str, separator: csv.Separator) -> Bool {
  _ = cells_of(text, separator) catch e { return e.kind is :unclosed_quote }
  false
}

fn is_reading(sheet: Sheet, cells: [Text]) -> Bool {
  sheet.time_of(cells) is not none
    and sheet.settings.probes.any((_, heading) => is_value(sheet.cell(cells, heading)))
}
