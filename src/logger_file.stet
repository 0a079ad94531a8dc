// Reads a logger's download. It refuses what's unclear, since a guess could lose a warm value.
import error
import ./above_header
import ./file_settings { Settings, Unit }
import ./probe_reading { Reading, Values }
import ./protocol { Celsius, Degrees, Name }
import ./sheet { Sheet, bad_line, find_columns, is_value }
import ./temperature { Fahrenheit, Temperature }

const max_lines = 50_000

// A row that has a value. `line` counts the file's first as 1.
pub data Row { line: Size, reading: Reading }

pub fn read(text: Str, settings: Settings, unit: Unit) -> List<Row> {
  named = settings.headings()
  if Set.of(named).size < named.size { fail error.bad_request("a heading is named twice") }
  if text.trim_suffix("\n").count("\n") >= max_lines {
    fail bad_line(max_lines + 1, "a file has at most {max_lines} lines")
  }

  (sheet, separator) = (Sheet(text, settings), settings.csv_separator())
  above_header.refuse_readings(sheet)

  var rows = List<Row>()
  sheet.each_row_below((line, cells) => {
    // Two stray quotes would make one such cell of all the rows between them.
    if cells.any(cell => cell.has('\n') and cell.has(separator)) {
      fail bad_line(line, "a quoted cell has both a line break and the separator")
    }

    if find_columns(cells, named) is some(columns) {
      if columns != sheet.header.columns {
        fail bad_line(line, "it's a header whose columns have moved")
      }
    } else if sheet.header.shares_heading(cells) and sheet.time_of(cells) is none {
      // With a good time, it would be a row that names a column, as an alarm's does.
      fail bad_line(line, "it's a header that lacks a named heading")
    } else if read_row(sheet, line, cells, unit) is some(reading) {
      rows.push(Row { line, reading })
    }
  })

  rows
}

// Returns none if the row has no value.
fn read_row(sheet: Sheet, line: Size, cells: [Text], unit: Unit) -> Reading? {
  var values = Map<Name, Temperature?>()
  for probe, heading in sheet.settings.probes {
    cell = sheet.cell(cells, heading)
    if not is_value(cell) { continue }
    values[probe] = read_temperature(cell, unit)
      else fail bad_line(line, "a value isn't a temperature with at most two decimal places")
  }

  if values.is_empty() { return none }
  order = sheet.settings.date_order
  at = sheet.time_of(cells)
    else fail bad_line(line, "it needs a date in {order} order, and a 24-hour time")
  Reading { at, values: Values(values) }
}

fn read_temperature(cell: Str, unit: Unit) -> Temperature? {
  written = try Degrees.read(cell.replace(",", "."))
  match unit {
    :celsius => Celsius.of(written).map(temperature.of_celsius)
    :fahrenheit => Fahrenheit.of(written).map(temperature.of_fahrenheit)
  }
}
