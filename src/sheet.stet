// A logger's text, seen as the rows and columns under its header. It doesn't judge the values.
import csv
import error
import unicode
import ./file_settings { Settings }
import ./logger_clock

pub type Sheet {
  lines: List<Str>,
  pub readonly settings: read Settings,
  pub readonly header: Header,
}

// `line` counts the file's first as 1, and `columns` says where each named heading is.
pub data Header { line: Size, width: Size, columns: Map<Text, Size> }

// Fails unless some line has every named heading.
pub fn Sheet.new(text: Str, settings: Settings) -> Sheet {
  // A repeat of the header may repeat the byte order mark too.
  lines = text.lines().map(line => line.trim_prefix("\u{feff}"))
  header = find_header(lines, settings.headings(), settings.csv_separator())
  Sheet { lines, settings, header }
}

fn find_header(lines: [Str], named: [Text], separator: csv.Separator) -> Header {
  for index, line in lines {
    // Each line is read by itself, so that a quote above the header can't reach it.
    cells = cells_of(line, separator) catch _ { continue }
    columns = find_columns(cells, named) else continue
    if cells.count(cell => columns.has(unicode.trim(cell))) > columns.size {
      fail bad_line(index + 1, "the header has a named heading twice")
    }

    return Header { line: index + 1, width: cells.size, columns }
  }

  fail error.bad_request("no line has every named heading", code: "bad_file")
}

// Returns none unless the cells have every named heading.
pub fn find_columns(cells: [Text], named: [Text]) -> Map<Text, Size>? {
  var columns = Map<Text, Size>()
  for heading in named {
    columns[heading] = try cells.find_where(cell => unicode.trim(cell) == heading)
  }

  columns
}

pub fn Header.shares_heading(self, cells: [Text]) -> Bool {
  cells.any(cell => @columns.has(unicode.trim(cell)))
}

pub fn Sheet.lines_above(self) -> [Str] { @lines[..@header.line - 1] }

const leniency = csv.Leniency { quotes: :allow_stray, trim_around_quotes: true }

// Below the header, a quoted cell may run over several lines. `visit` gets the row's first.
pub fn Sheet.each_row_below(self, visit: fn(Size, [Text]) fails error.Error) {
  separator = @settings.csv_separator()
  body = csv.repair(@lines[@header.line..].join("\n"), separator, leniency)
  var reader = csv.reader(body, separator)
  reader.max_cells = @header.width
  loop {
    has_row = reader.next() catch e {
      if e.kind is :too_many_cells {
        fail bad_line(@header.line + e.line, "it's longer than the header")
      }

      fail bad_line(@header.line + e.line, e.kind.message())
    }

    if not has_row { return }
    visit(@header.line + reader.line, reader.row)
  }
}

// Reads one row by itself.
pub fn cells_of(row: Str, separator: csv.Separator) -> List<Text> {
  var rows = csv.rows(csv.repair(row, separator, leniency), separator)
  rows.pop() else []
}

// The row's cell under a named heading. A short row's missing cells are empty.
pub fn Sheet.cell(self, cells: [Text], heading: Str) -> Str {
  from cells

  unicode.trim(cells.get(@header.columns[unicode.trim(heading)]) else return "")
}

// Returns none unless the row has a good time.
pub fn Sheet.time_of(self, cells: [Text]) -> Moment? {
  Settings { date_order, offset, .. } = @settings
  time = @cell(cells, @settings.time_column)
  heading = @settings.date_column else return logger_clock.read_joined(time, date_order, offset)
  logger_clock.read_apart(@cell(cells, heading), time, date_order, offset)
}

// A probe's cell with no digit, such as "---", is no value.
pub fn is_value(cell: Str) -> Bool { cell.char_list().any(unicode.is_digit) }

pub fn bad_line(line: Size, reason: error.Sentence) -> error.Error {
  on_line(line, error.bad_request(reason, code: "bad_file"))
}

// The message then begins with the line's number.
pub fn on_line(line: Size, refusal: error.Error) -> error.Error {
  error.with_field(refusal, "line {line}", logged_as: "line {line}")
}
