// Reads a logger's download. It refuses what's unclear, since a guess could lose a warm value.
import csv
import error
import ./file_settings { Settings, Unit }
import ./probes { Reading, Values }
import ./protocol { Celsius, Degrees, Name }
import ./sheet { Sheet, bad_line, cells_of, find_columns, is_value }
import ./temperature { Fahrenheit, Temperature }

const max_lines = 50_000

// A row that has a value. `line` counts the file's first as 1.
pub data Row { line: Size, reading: Reading }

pub fn read(text: Str, settings: Settings, unit: Unit) -> List<Row> {
  named = settings.headings()
  if Set.of(named).size < named.size { fail error.bad_request("a heading is named twice") }
  if text.trim_suffix("\n").count("\n") >= max_lines {
    fail bad_line(max_lines + 1, "a file has at most {max_lines} lines")
  }

  (sheet, separator) = (Sheet(text, settings), settings.csv_separator())
  refuse_readings_above(sheet)

  var rows = List<Row>()
  sheet.each_row_below((line, cells) => {
    // Two stray quotes would make one such cell of all the rows between them.
    if cells.any(cell => cell.has('\n') and cell.has(separator)) {
      fail bad_line(line, "a quoted cell has both a line break and the separator")
    }

    if find_columns(cells, named) is some(columns) {
      if columns != sheet.header.columns {
        fail bad_line(line, "it's a header whose columns have moved")
      }
    } else if sheet.header.shares_heading(cells) and sheet.time_of(cells) is none {
      // With a good time, it would be a row that names a column, as an alarm's does.
      fail bad_line(line, "it's a header that lacks a named heading")
    } else if read_row(sheet, line, cells, unit) is some(reading) {
      rows.push(Row { line, reading })
    }
  })

  rows
}

// Returns none if the row has no value.
fn read_row(sheet: Sheet, line: Size, cells: [Text], unit: Unit) -> Reading? {
  var values = Map<Name, Temperature?>()
  for probe, heading in sheet.settings.probes {
    cell = sheet.cell(cells, heading)
    if not is_value(cell) { continue }
    values[probe] = read_temperature(cell, unit)
      else fail bad_line(line, "a value isn't a temperature with at most two decimal places")
  }

  if values.is_empty() { return none }
  order = sheet.settings.date_order
  at = sheet.time_of(cells)
    else fail bad_line(line, "it needs a date in {order} order, and a 24-hour time")
  Reading { at, values: Values(values) }
}

fn read_temperature(cell: Str, unit: Unit) -> Temperature? {
  written = try Degrees.read(cell.replace(",", "."))
  match unit {
    :celsius => Celsius.of(written).map(temperature.of_celsius)
    :fahrenheit => Fahrenheit.of(written).map(temperature.of_fahrenheit)
  }
}

// Above the header, a CR ends a row too. A part is what lies between two line breaks.
data Part { line: Size, text: Str }

// A download whose own header wasn't recognized may come first.
fn refuse_readings_above(sheet: Sheet) {
  var parts = List<Part>()
  for index, line in sheet.lines_above() {
    for text in line.split('\r') {
      if not text.is_empty() { parts.push(Part { line: index + 1, text }) }
    }
  }

  for index, part in parts {
    rows = possible_rows(parts[index..], sheet.header.width, sheet.settings.csv_separator())
    if rows.any(cells => is_reading(sheet, cells)) {
      fail bad_line(part.line, "it's a reading above the header")
    }
  }
}

// Returns the cells of the row that begins with the first part. If its quotes don't match, they may
// be strays, or a cell may go on in the next parts, so this returns each way to read it.
fn possible_rows(parts: [Part], width: Size, separator: csv.Separator) -> List<List<Text>> {
  first = parts[0].text
  [cells_of(first, separator)] catch _ {
    ["{first}\"", first.replace("\"", ""), join_quoted(parts, width, separator)].map(
      row => cells_of(row, separator) catch _ { [] }
    )
  }
}

// Joins parts while a quoted cell is open, but not into a row that's longer than the header.
fn join_quoted(parts: [Part], width: Size, separator: csv.Separator) -> Text {
  var row = Text(parts[0].text), is_open = ends_in_quotes(row, separator), cells = 1
  for part in parts[1..] {
    if not is_open or cells > width { break }
    row.add("\n{part.text}")
    is_open = ends_in_quotes("\"\n{part.text}", separator)
    if part.text.has(separator) { cells += 1 }
  }

  row
}

fn ends_in_quotes(text: Str, separator: csv.Separator) -> Bool {
  _ = cells_of(text, separator) catch e { return e.kind is :unclosed_quote }
  false
}

fn is_reading(sheet: Sheet, cells: [Text]) -> Bool {
  sheet.time_of(cells) is not none
    and sheet.settings.probes.any((_, heading) => is_value(sheet.cell(cells, heading)))
}
