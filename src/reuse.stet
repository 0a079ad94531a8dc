// Keeps a file that's sent again from making one of its values count twice.
import error
import unicode
import ./file_settings { Separator, Settings }
import ./kept_file { KeptFile }
import ./logger_file { Row }
import ./probes { Probes }
import ./protocol { Name }
import ./sheet { Sheet }

// `copies` are the treatment's kept files that have this very text, and `rows` are what `settings`
// read from it.
pub fn check(text: Str, settings: Settings, rows: [Row], copies: [KeptFile], probes: Probes) {
  if copies.is_empty() { return }
  new_sheet = Sheet(text, settings)
  new_columns = probe_columns(new_sheet)
  times = Map.of(settings.probes.keys(), probe => (probe, times_of(probe, rows)))
  for kept in copies {
    kept_sheet = Sheet(text, kept.settings.value)
    pairs = sharing_a_column(probe_columns(kept_sheet), new_columns)
    if pairs.is_empty() { continue }

    // Other writes wait for this, so the text is only read again if its times could differ.
    moved = if has_same_clock(kept_sheet, new_sheet) { [] } else { moved_rows(rows, kept_sheet) }
    for (earlier, probe) in pairs {
      if moved.any(row => row.reading.values.has(probe)) {
        fail already_used(kept, "read one of these columns at other times")
      }

      if probe != earlier and probes.were_in_together(probe, earlier, times[probe]) {
        fail already_used(kept, "gave one of these columns to another probe in the fruit")
      }
    }
  }
}

// Whether the two have one header, and differ only in their probes.
fn has_same_clock(one: Sheet, other: Sheet) -> Bool {
  one.header.line == other.header.line
    and Settings { ..one.settings, probes: other.settings.probes } == other.settings
}

// The rows that the kept file read at other times. Other settings may still give the same times, as
// "Z" and "+00:00" do. This can't use `logger_file.read`, which refuses some files that an older
// build kept.
fn moved_rows(rows: [Row], kept: Sheet) -> List<Row> {
  var kept_times = Map<Size, Moment>()
  kept.each_row_below((line, cells) => {
    if kept.time_of(cells) is some(at) { kept_times[line] = at }
  })

  rows.filter(row => kept_times.get(row.line) is some(at) and at != row.reading.at)
}

fn times_of(probe: Name, rows: [Row]) -> List<Moment> {
  rows.filter_map(row => if row.reading.values.has(probe) { row.reading.at } else { none })
}

data ProbeColumn { heading: Text, position: Size, separator: Separator }

// A file with two lines of headings has two for each column.
fn ProbeColumn.is_same_as(self, other: ProbeColumn) -> Bool {
  @heading == other.heading or (@position == other.position and @separator == other.separator)
}

fn probe_columns(sheet: Sheet) -> Map<Name, ProbeColumn> {
  var columns = Map<Name, ProbeColumn>()
  for probe, named in sheet.settings.probes {
    heading = unicode.trim(named)
    position = sheet.header.columns[heading]
    columns[probe] = ProbeColumn { heading, position, separator: sheet.settings.separator }
  }

  columns
}

// Each column that both read gives one pair, of the kept file's probe and the new one's.
fn sharing_a_column(
  kept: Map<Name, ProbeColumn>,
  new: Map<Name, ProbeColumn>,
) -> List<(Name, Name)> {
  var pairs = List<(Name, Name)>()
  for earlier, kept_column in kept {
    for probe, column in new {
      if column.is_same_as(kept_column) { pairs.push((earlier, probe)) }
    }
  }

  pairs
}

fn already_used(kept: KeptFile, how: error.Sentence) -> error.Error {
  error.conflict("file {kept.number} has the same text, and {how}", code: "already_used")
}
