// The routes for a treatment's readings.
import error
import json { Json }
import server/http { Request, Response, SignedIn }
import server/verbs { Verbs }
import ./accounts
import ./facts
import ./guide
import ./paging
import ./probes { Reading, Values }
import ./protocol { Celsius, Degrees, Name }
import ./signature { Signature }
import ./state { database, ReadingTable, SavedReading }
import ./treatment { Treatment }

const max_batch = 5_000
const max_readings = 100_000  // One a minute for 69 days.

pub fn add_routes(edit router: http.Router<Text>) {
  router.read("GET /treatments/:id/readings", list)
  router.with(http.Options { max_body: 4 << 20 }, group => {
    group.write("POST /treatments/:id/readings", submit)
  })
}

type Batch = List<Reading> where 1 <= it.size <= max_batch, "must be 1 to 5000 readings"
data NewReadings is Json { readings: Batch }

fn submit(caller: SignedIn<Text>, request: Request, id: Str, new: NewReadings) -> Response {
  database.write(request, caller, (state, tx) => {
    var treatment = state.open_treatment(id)
    add_batch(edit state.readings, edit treatment, id, new.readings, accounts.sign(tx))
    if state.readings.count_under(id) > max_readings {
      fail error.conflict("a treatment has at most {max_readings} readings", code: "too_many")
    }

    state.treatments.put(id, treatment)
    http.json_of(200, guide.describe(id, treatment, state.samples(id, treatment)))
  })
}

fn add_batch(
  edit rows: ReadingTable,
  edit treatment: Treatment,
  id: Str,
  batch: Batch,
  entered: Signature,
) {
  claim only_adds(old rows, rows, id, entered.at)
  claim if (old treatment).probes.heed_retests() { treatment.probes.heed_retests() }
  claim if succeeds {
    every reading in batch {
      rows.row((id, reading.at)) is some(saved) and say_the_same(saved.values, reading.values)
    }
  }

  // A reading is only said to differ if some probe already has another value at that time.
  claim if fails error.Error { code: "differs", .. } {
    any reading in batch {
      rows.row((id, reading.at)) is some(saved) and contradict(saved.values, reading.values)
    }
  }

  spec began_right = facts.of(id, old treatment, old rows).explain_faults()
  claim if succeeds and began_right { facts.of(id, treatment, rows).explain_faults() }

  // Nor does it disturb another treatment's.
  claim facts.keep_others(old rows, rows, id) by { facts.others_are_kept(old rows, rows, id) }

  for reading in batch {
    // Each reading is noted and saved together, so the marks never fall behind the table.
    invariant if began_right { facts.of(id, treatment, rows).explain_faults() }

    if is_repeat(rows, id, reading) { continue }
    spec earlier = facts.of(id, treatment, rows)
    treatment.probes.note_reading(treatment.plan.protocol, reading, entered.at)
    rows.insert((id, reading.at), SavedReading { values: reading.values, entered })
    spec later = facts.of(id, treatment, rows)
    prove if began_right { later.explain_faults() } by {
      facts.reading_keeps_faults(earlier, later, reading)
    }
  }
}

spec fn only_adds(before: ReadingTable, after: ReadingTable, id: Str, now: Moment) -> Bool {
  every key: (Text, Moment) {
    identical(after.row(key), before.row(key))
      or (key.0 == id and key.1 <= now and before.row(key) is none)
  }
}

// Each probe gave the same value in both, or none in either.
spec fn say_the_same(one: Values, other: Values) -> Bool {
  every probe: Name {
    every value: Celsius {
      (one.get(probe) == some(some(value))) == (other.get(probe) == some(some(value)))
    }
  }
}

spec fn contradict(one: Values, other: Values) -> Bool {
  any probe: Name {
    one.get(probe) is some(some(first))
      and other.get(probe) is some(some(second))
      and first != second
  }
}

// A logger's whole history may be sent again, as long as it says the same.
fn is_repeat(rows: ReadingTable, id: Str, reading: Reading) -> Bool {
  saved = rows.get((id, reading.at)) else return false
  if not (includes(saved.values, reading.values) and includes(reading.values, saved.values)) {
    fail error.conflict("there's already a different reading at {reading.at}", code: "differs")
  }

  true
}

// Null is the same as leaving a probe out, so only the probes that gave a value are compared.
fn includes(whole: Values, part: Values) -> Bool {
  part.all((probe, value) => value is none or whole.get(probe) == some(value))
}

// `values` is by probe, as it was sent. `corrected` is by position, and is null if that had no
// valid probe or no value.
data ReadingView { at: Moment, values: Values, corrected: Map<Text, Degrees?>, entered: Signature }
data Readings is Json { readings: List<ReadingView>, next: Text? }

fn list(_: SignedIn<Text>, request: Request, id: Str, wanted: paging.Wanted) -> Readings {
  database.read(request, state => {
    treatment = error.found(state.treatments.get(id))
    rows = state.readings.all().under(id)
    page = rows.page(wanted.from, wanted.limit, ((_, at), saved) => view(treatment, at, saved))
    Readings { readings: page.items, next: page.next }
  })
}

fn view(treatment: Treatment, at: Moment, saved: SavedReading) -> ReadingView {
  (protocol, reading) = (treatment.plan.protocol, Reading { at, values: saved.values })
  var corrected = Map<Text, Degrees?>()
  for position in protocol.positions {
    corrected[position] = treatment.probes.observe(protocol, position, reading).temperature()
  }

  ReadingView { at, values: saved.values, corrected, entered: saved.entered }
}
