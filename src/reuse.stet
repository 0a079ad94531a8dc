// Keeps a file that's sent again from making one of its values count twice.
import error
import ./logger_file { KeptFile, ProbeColumn, Row, Settings }
import ./probes { Probes }
import ./protocol { Name }

// `copies` are the treatment's kept files that have this very text, and `rows` are what `settings`
// read from it.
pub fn check(text: Str, settings: Settings, rows: [Row], copies: [KeptFile], probes: Probes) {
  if copies.is_empty() { return }
  columns = logger_file.probe_columns(text, settings)
  times = Map.of(columns.keys(), probe => (probe, times_of(probe, rows)))
  for kept in copies {
    pairs = sharing_a_column(logger_file.probe_columns(text, kept.settings.value), columns)
    if pairs.is_empty() { continue }

    // This goes by the times and not the settings, since "Z" and "+00:00" give the same ones.
    kept_times = logger_file.times_by_line(text, kept.settings.value)
    moved = rows.filter(row => kept_times.get(row.line) is some(at) and at != row.reading.at)
    for (earlier, probe) in pairs {
      if moved.any(row => row.reading.values.has(probe)) {
        fail already_used(kept, "read one of these columns at other times")
      }

      if probe != earlier and probes.were_in_together(probe, earlier, times[probe]) {
        fail already_used(kept, "gave one of these columns to another probe in the fruit")
      }
    }
  }
}

fn times_of(probe: Name, rows: [Row]) -> List<Moment> {
  rows.filter_map(row => if row.reading.values.has(probe) { row.reading.at } else { none })
}

// Each column that both read gives one pair, of the kept file's probe and the new one's.
fn sharing_a_column(
  kept: Map<Name, ProbeColumn>,
  new: Map<Name, ProbeColumn>,
) -> List<(Name, Name)> {
  var pairs = List<(Name, Name)>()
  for earlier, kept_column in kept {
    for probe, column in new {
      if column.is_same_as(kept_column) { pairs.push((earlier, probe)) }
    }
  }

  pairs
}

fn already_used(kept: KeptFile, how: error.Sentence) -> error.Error {
  error.conflict("file {kept.number} has the same text, and {how}", code: "already_used")
}
