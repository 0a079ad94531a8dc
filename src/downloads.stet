// The routes for the files that are downloaded from a treatment's loggers.
import codec
import error
import format { Flat }
import json { Json }
import sha256
import server/http { Request, Response, SignedIn }
import server/saved_state { Tx }
import server/verbs { Verbs }
import ./accounts
import ./file_settings { Settings, Unit }
import ./guide { Guide }
import ./kept_file { FileName, KeptFile, Summary }
import ./logger_file { Row }
import ./paging
import ./probe_reading { Reading, Values }
import ./protocol { Name }
import ./readings { Refused }
import ./reuse
import ./sheet
import ./signature { Signature }
import ./state { database, State }
import ./treatment { Treatment }

const max_files = 100

pub fn add_routes(edit router: http.Router<Text>) {
  router.read("GET /treatments/:id/files", list)
  router.read("GET /treatments/:id/files/:number", show)

  // A file may have 1,200,000 values, which is ten times what a batch may.
  router.with(http.Options { max_body: 4 << 20, memory: 1 << 30, cpu: 30s }, group => {
    group.write("POST /treatments/:id/files", submit)
  })
}

data NewFile is Json {
  name: FileName,
  text: Text,
  settings: Flat<Settings>,
  unit: Unit = :celsius,
  preview: Bool = false,
}

data Reply is Json { guide: Flat<Guide>, file: Summary }

fn submit(caller: SignedIn<Text>, request: Request, id: Str, new: NewFile) -> Response {
  rows = request.compute(() => Frozen.of(logger_file.read(new.text, new.settings.value, new.unit)))
  database.write(request, caller, (state, tx) => {
    http.json_of(200, take_file(edit state, edit tx, id, new, rows))
  })
}

// Whether a file is kept depends on whether it saves a value, so the values are added first. If
// anything then fails, `database.write` undoes the whole change, as `dry_run` does for a preview.
fn take_file(edit state: State, edit tx: Tx, id: Str, new: NewFile, rows: [Row]) -> Reply {
  claim if new.preview { tx.saves_nothing() }

  // A file that saved a value is kept, with its text and its unit as they were sent.
  spec number = (old state).files.count_in(:under(id)) + 1
  claim if succeeds and result.file.saved > 0 {
    state.file_texts.row((id, number)) == new.text
      and state.files.row((id, number)) is some(kept)
      and kept.unit == new.unit
      and kept.summary.value == result.file
  }

  if new.preview { tx.dry_run() }
  var treatment = state.open_treatment(id)
  entered = accounts.sign(tx)
  file = add_values(edit state, edit treatment, id, new, rows, entered)
  if file.saved > 0 {
    check_may_keep(state, id, treatment, new, rows, file)
    keep(edit state, id, new, file, entered)
  }

  state.treatments.put(id, treatment)
  Reply { guide: Flat(guide.describe(id, treatment, state.samples(id, treatment))), file }
}

fn add_values(
  edit state: State,
  edit treatment: Treatment,
  id: Str,
  new: NewFile,
  rows: [Row],
  entered: Signature,
) -> Summary {
  // Rule 9: no value is lost, unless it's from before its probe was placed.
  claim if succeeds {
    every row in rows {
      every placement in (old treatment).probes.placements {
        if placement.at <= row.reading.at
            and row.reading.values.get(placement.probe) is some(some(value)) {
          state.readings.row((id, row.reading.at)) is some(stored)
            and stored.values.get(placement.probe) == some(some(value))
        }
      }
    }
  }

  first_placed = treatment.probes.first_placements()
  for probe, _ in new.settings.value.probes {
    if first_placed.has(probe) { continue }
    refusal = error.conflict("that probe has never been placed", code: "not_placed")
    fail error.with_field(refusal, "probes.{probe}")
  }

  (batch, lines) = skip_early(rows, first_placed)
  saved = readings.add_batch(
    edit state.readings,
    edit state.additions,
    edit treatment,
    id,
    batch,
    entered,
  ) catch Refused(refused) {
    fail sheet.on_line(lines[refused.index], refused.error)
  }

  (times, taken) = (batch.map(reading => reading.at), batch.sum(reading => reading.values.size))
  Summary {
    sha256: codec.hex(sha256.sha256(new.text)),
    saved,
    repeated: taken - saved,
    skipped: rows.sum(row => row.reading.values.size) - taken,
    from: times.min(),
    through: times.max(),
  }
}

// A logger often starts before its probes are in the fruit. Returns the readings that are left, and
// the line of each.
fn skip_early(rows: [Row], first_placed: Map<Name, Moment>) -> (List<Reading>, List<Size>) {
  claim every row in rows {
    every probe: Name {
      if first_placed.get(probe) is some(first)
          and first <= row.reading.at
          and row.reading.values.get(probe) is some(some(value)) {
        any reading in result.0 {
          reading.at == row.reading.at and reading.values.get(probe) == some(some(value))
        }
      }
    }
  }

  var batch = List<Reading>(), lines = List<Size>()
  for row in rows {
    Reading { at, values } = row.reading
    timely = Values.of(values.filter((probe, _) => at >= first_placed[probe])) else continue
    batch.push(Reading { at, values: timely })
    lines.push(row.line)
  }

  (batch, lines)
}

// `already_used` comes last, since it's only for a file that nothing else refuses.
fn check_may_keep(
  state: State,
  id: Str,
  treatment: Treatment,
  new: NewFile,
  rows: [Row],
  summary: Summary,
) {
  kept = state.files.all().under(id).values()
  if kept.size >= max_files {
    fail error.conflict("a treatment keeps at most {max_files} files", code: "too_many")
  }

  copies = kept.filter(earlier => earlier.summary.value.sha256 == summary.sha256)
  reuse.check(new.text, new.settings.value, rows, copies, treatment.probes)
}

fn keep(edit state: State, id: Str, new: NewFile, summary: Summary, entered: Signature) {
  number = state.files.count_under(id) + 1
  kept = KeptFile {
    number,
    name: new.name,
    settings: new.settings,
    unit: new.unit,
    entered,
    summary: Flat(summary),
  }

  state.files.insert((id, number), kept)
  state.file_texts.insert((id, number), new.text)
}

data Files is Json { files: List<KeptFile>, next: Text? }

fn list(_: SignedIn<Text>, request: Request, id: Str, wanted: paging.Wanted) -> Files {
  database.read(request, state => {
    if not state.treatments.has(id) { fail error.not_found() }
    page = state.files.all().under(id).page(wanted.from, wanted.limit, (_, kept) => kept)
    Files { files: page.items, next: page.next }
  })
}

data WholeFile is Json { kept: Flat<KeptFile>, text: Text }

fn show(_: SignedIn<Text>, request: Request, id: Str, number: Int) -> WholeFile {
  database.read(request, state => {
    kept = error.found(state.files.get((id, number)))
    text = state.file_texts.get((id, number)) else panic("a file is kept with its text")
    WholeFile { kept: Flat(kept), text }
  })
}
