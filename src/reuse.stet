// Keeps a file that's sent again from making one of its values count twice.
import error
import ./file_settings { Settings }
import ./kept_file { KeptFile }
import ./logger_file { ProbeColumn, Row }
import ./probes { Probes }
import ./protocol { Name }

// `copies` are the treatment's kept files that have this very text, and `rows` are what `settings`
// read from it.
pub fn check(text: Str, settings: Settings, rows: [Row], copies: [KeptFile], probes: Probes) {
  if copies.is_empty() { return }
  layout = logger_file.layout(text, settings)
  times = Map.of(settings.probes.keys(), probe => (probe, times_of(probe, rows)))
  for kept in copies {
    kept_settings = kept.settings.value
    kept_layout = logger_file.layout(text, kept_settings)
    pairs = sharing_a_column(kept_layout.columns, layout.columns)
    if pairs.is_empty() { continue }

    // Other writes wait for this, so the text is only read again if its times could differ.
    has_same_clock = kept_layout.header_line == layout.header_line
      and differ_only_in_probes(kept_settings, settings)
    moved = if has_same_clock { [] } else { moved_rows(rows, text, kept_settings) }
    for (earlier, probe) in pairs {
      if moved.any(row => row.reading.values.has(probe)) {
        fail already_used(kept, "read one of these columns at other times")
      }

      if probe != earlier and probes.were_in_together(probe, earlier, times[probe]) {
        fail already_used(kept, "gave one of these columns to another probe in the fruit")
      }
    }
  }
}

fn differ_only_in_probes(one: Settings, other: Settings) -> Bool {
  Settings { ..one, probes: other.probes } == other
}

// Other settings may still give the same times, as "Z" and "+00:00" do.
fn moved_rows(rows: [Row], text: Str, kept: Settings) -> List<Row> {
  kept_times = logger_file.times_by_line(text, kept)
  rows.filter(row => kept_times.get(row.line) is some(at) and at != row.reading.at)
}

fn times_of(probe: Name, rows: [Row]) -> List<Moment> {
  rows.filter_map(row => if row.reading.values.has(probe) { row.reading.at } else { none })
}

// Each column that both read gives one pair, of the kept file's probe and the new one's.
fn sharing_a_column(
  kept: Map<Name, ProbeColumn>,
  new: Map<Name, ProbeColumn>,
) -> List<(Name, Name)> {
  var pairs = List<(Name, Name)>()
  for earlier, kept_column in kept {
    for probe, column in new {
      if column.is_same_as(kept_column) { pairs.push((earlier, probe)) }
    }
  }

  pairs
}

fn already_used(kept: KeptFile, how: error.Sentence) -> error.Error {
  error.conflict("file {kept.number} has the same text, and {how}", code: "already_used")
}
