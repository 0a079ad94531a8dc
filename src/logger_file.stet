// Reads a logger's download. It refuses what's unclear, since a guess could lose a warm value.
import csv
import error
import unicode
import ./file_settings { Separator, Settings, Unit }
import ./logger_clock
import ./probes { Reading, Values }
import ./protocol { Celsius, Degrees, Name }
import ./temperature { Fahrenheit, Temperature }

const max_lines = 50_000

// A row that has a value. `line` counts the file's first as 1.
pub data Row { line: Size, reading: Reading }

pub fn read(text: Str, settings: Settings, unit: Unit) -> List<Row> {
  named = settings.headings()
  if Set.of(named).size < named.size { fail error.bad_request("a heading is named twice") }
  if text.trim_suffix("\n").count("\n") >= max_lines {
    fail bad_line(max_lines + 1, "a file has at most {max_lines} lines")
  }

  (lines, separator) = (lines_of(text), settings.csv_separator())
  header = find_header(lines, named, separator)
  refuse_readings_above(header, lines, settings)

  var rows = List<Row>()
  each_row_below(header, lines, separator, (line, cells) => {
    // Two stray quotes would make one such cell of all the rows between them.
    if cells.any(cell => cell.has('\n') and cell.has(separator)) {
      fail bad_line(line, "a quoted cell has both a line break and the separator")
    }

    if find_columns(cells, named) is some(columns) {
      if columns != header.columns {
        fail bad_line(line, "it's a header whose columns have moved")
      }
    } else if header.shares_heading(cells) and read_time(cells, header, settings) is none {
      // With a good time, it would be a row that names a column, as an alarm's does.
      fail bad_line(line, "it's a header that lacks a named heading")
    } else if read_row(cells, line, header, settings, unit) is some(reading) {
      rows.push(Row { line, reading })
    }
  })

  rows
}

// The time that a kept file's settings gave each line. This can't use `read`, which refuses some
// files that an older build kept.
pub fn times_by_line(text: Str, settings: Settings) -> Map<Size, Moment> {
  (lines, separator) = (lines_of(text), settings.csv_separator())
  header = find_header(lines, settings.headings(), separator)
  var times = Map<Size, Moment>()
  each_row_below(header, lines, separator, (line, cells) => {
    if read_time(cells, header, settings) is some(at) { times[line] = at }
  })

  times
}

pub data ProbeColumn { heading: Text, position: Size, separator: Separator }

// A file with two lines of headings has two for each column.
pub fn ProbeColumn.is_same_as(self, other: ProbeColumn) -> Bool {
  @heading == other.heading or (@position == other.position and @separator == other.separator)
}

pub data Layout { header_line: Size, columns: Map<Name, ProbeColumn> }

// Where each probe's values are, in a text that these settings have been accepted for.
pub fn layout(text: Str, settings: Settings) -> Layout {
  header = find_header(lines_of(text), settings.headings(), settings.csv_separator())
  var columns = Map<Name, ProbeColumn>()
  for probe, named in settings.probes {
    heading = unicode.trim(named)
    position = header.columns[heading]
    columns[probe] = ProbeColumn { heading, position, separator: settings.separator }
  }

  Layout { header_line: header.line, columns }
}

// A repeat of the header may repeat the byte order mark too.
fn lines_of(text: Str) -> List<Str> { text.lines().map(line => line.trim_prefix("\u{feff}")) }

const leniency = csv.Leniency { quotes: :allow_stray, trim_around_quotes: true }

// `columns` says where each named heading is.
data Header { line: Size, width: Size, columns: Map<Text, Size> }

fn find_header(lines: [Str], named: [Text], separator: csv.Separator) -> Header {
  for index, line in lines {
    // Each line is read by itself, so that a quote above the header can't reach it.
    cells = cells_of(line, separator) catch _ { continue }
    columns = find_columns(cells, named) else continue
    if cells.count(cell => columns.has(unicode.trim(cell))) > columns.size {
      fail bad_line(index + 1, "the header has a named heading twice")
    }

    return Header { line: index + 1, width: cells.size, columns }
  }

  fail error.bad_request("no line has every named heading", code: "bad_file")
}

// Below the header, a quoted cell may run over several lines. `visit` gets the row's first.
fn each_row_below(
  header: Header,
  lines: [Str],
  separator: csv.Separator,
  visit: fn(Size, [Text]) fails error.Error,
) {
  body = csv.repair(lines[header.line..].join("\n"), separator, leniency)
  var reader = csv.reader(body, separator)
  reader.max_cells = header.width
  loop {
    has_row = reader.next() catch e {
      if e.kind is :too_many_cells {
        fail bad_line(header.line + e.line, "it's longer than the header")
      }

      fail bad_line(header.line + e.line, e.kind.message())
    }

    if not has_row { return }
    visit(header.line + reader.line, reader.row)
  }
}

fn cells_of(row: Str, separator: csv.Separator) -> List<Text> {
  var rows = csv.rows(csv.repair(row, separator, leniency), separator)
  rows.pop() else []
}

// Above the header, a CR ends a row too. A part is what lies between two line breaks.
data Part { line: Size, text: Str }

// A download whose own header wasn't recognized may come first.
fn refuse_readings_above(header: Header, lines: [Str], settings: Settings) {
  var parts = List<Part>()
  for index, line in lines[..header.line - 1] {
    for text in line.split('\r') {
      if not text.is_empty() { parts.push(Part { line: index + 1, text }) }
    }
  }

  for index, part in parts {
    rows = possible_rows(parts[index..], header.width, settings.csv_separator())
    if rows.any(cells => is_reading(cells, header, settings)) {
      fail bad_line(part.line, "it's a reading above the header")
    }
  }
}

// Returns the cells of the row that begins with the first part. If its quotes don't match, they may
// be strays, or a cell may go on in the next parts, so this returns each way to read it.
fn possible_rows(parts: [Part], width: Size, separator: csv.Separator) -> List<List<Text>> {
  first = parts[0].text
  [cells_of(first, separator)] catch _ {
    ["{first}\"", first.replace("\"", ""), join_quoted(parts, width, separator)].map(
      row => cells_of(row, separator) catch _ { [] }
    )
  }
}

// Joins parts while a quoted cell is open, but not into a row that's longer than the header.
fn join_quoted(parts: [Part], width: Size, separator: csv.Separator) -> Text {
  var row = Text(parts[0].text), is_open = ends_in_quotes(row, separator), cells = 1
  for part in parts[1..] {
    if not is_open or cells > width { break }
    row.add("\n{part.text}")
    is_open = ends_in_quotes("\"\n{part.text}", separator)
    if part.text.has(separator) { cells += 1 }
  }

  row
}

fn ends_in_quotes(text: Str, separator: csv.Separator) -> Bool {
  _ = cells_of(text, separator) catch e { return e.kind is :unclosed_quote }
  false
}

fn is_reading(cells: [Text], header: Header, settings: Settings) -> Bool {
  read_time(cells, header, settings) is not none
    and settings.probes.any((_, heading) => is_value(header.cell(cells, heading)))
}

fn is_value(cell: Str) -> Bool { cell.char_list().any(unicode.is_digit) }

fn find_columns(cells: [Text], named: [Text]) -> Map<Text, Size>? {
  var columns = Map<Text, Size>()
  for heading in named {
    columns[heading] = try cells.find_where(cell => unicode.trim(cell) == heading)
  }

  columns
}

fn Header.shares_heading(self, cells: [Text]) -> Bool {
  cells.any(cell => @columns.has(unicode.trim(cell)))
}

// A short row's missing cells are empty.
fn Header.cell(self, cells: [Text], heading: Str) -> Str {
  from cells

  unicode.trim(cells.get(@columns[unicode.trim(heading)]) else return "")
}

// Returns none if the row has no value.
fn read_row(cells: [Text], line: Size, header: Header, settings: Settings, unit: Unit) -> Reading? {
  var values = Map<Name, Temperature?>()
  for probe, heading in settings.probes {
    cell = header.cell(cells, heading)
    if not is_value(cell) { continue }
    values[probe] = read_temperature(cell, unit)
      else fail bad_line(line, "a value isn't a temperature with at most two decimal places")
  }

  if values.is_empty() { return none }
  at = read_time(cells, header, settings)
    else fail bad_line(line, "it needs a date in {settings.date_order} order, and a 24-hour time")
  Reading { at, values: Values(values) }
}

fn read_time(cells: [Text], header: Header, settings: Settings) -> Moment? {
  Settings { date_order, offset, .. } = settings
  time = header.cell(cells, settings.time_column)
  heading = settings.date_column else return logger_clock.read_joined(time, date_order, offset)
  logger_clock.read_apart(header.cell(cells, heading), time, date_order, offset)
}

fn read_temperature(cell: Str, unit: Unit) -> Temperature? {
  written = try Degrees.read(cell.replace(",", "."))
  match unit {
    :celsius => Celsius.of(written).map(temperature.of_celsius)
    :fahrenheit => Fahrenheit.of(written).map(temperature.of_fahrenheit)
  }
}

fn bad_line(line: Size, reason: error.Sentence) -> error.Error {
  on_line(line, error.bad_request(reason, code: "bad_file"))
}

// The message then begins with the line's number.
pub fn on_line(line: Size, refusal: error.Error) -> error.Error {
  error.with_field(refusal, "line {line}", logged_as: "line {line}")
}
