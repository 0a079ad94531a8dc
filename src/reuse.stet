// Keeps a file that's sent again from making one of its values count twice.
import error
import ./logger_file { KeptFile, Row, Settings }
import ./probes { Probes }

// `copies` are the treatment's kept files that have this very text, and `rows` are what `settings`
// read from it.
pub fn check(text: Str, settings: Settings, rows: [Row], copies: [KeptFile], probes: Probes) {
  if copies.is_empty() { return }
  columns = logger_file.probe_columns(text, settings)
  times = Map.of(columns.keys(), probe => {
    (
      probe,
      rows.filter_map(row => if row.reading.values.has(probe) { row.reading.at } else { none }),
    )
  })

  for kept in copies {
    for earlier, kept_column in logger_file.probe_columns(text, kept.settings.value) {
      for probe, column in columns {
        if not column.is_same_as(kept_column) { continue }
        if probe != earlier and probes.were_in_together(probe, earlier, times[probe]) {
          fail already_used(
            kept,
            "gave one of these columns to another probe that was in the fruit",
          )
        }
      }
    }
  }
}

fn already_used(kept: KeptFile, how: error.Sentence) -> error.Error {
  error.conflict("file {kept.number} has the same text, and {how}", code: "already_used")
}
