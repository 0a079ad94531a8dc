// The routes for a treatment's readings.
import error
import json { Json }
import server/http { Request, Response, SignedIn }
import server/verbs { Verbs }
import ./accounts
import ./facts
import ./guide
import ./paging
import ./probe_reading { Reading, Values, includes }
import ./protocol { Degrees, Name }
import ./signature { Signature }
import ./state { Addition, AdditionTable, database, ReadingTable, SavedReading }
import ./temperature { Temperature }
import ./treatment { Treatment }

const max_batch = 5_000
const max_readings = 100_000  // One a minute for 69 days.

pub fn add_routes(edit router: http.Router<Text>) {
  router.read("GET /treatments/:id/readings", list)
  router.with(http.Options { max_body: 4 << 20 }, group => {
    group.write("POST /treatments/:id/readings", submit)
  })
}

type Batch = List<Reading> where 1 <= it.size <= max_batch, "must be 1 to 5000 readings"
data NewReadings is Json { readings: Batch }

fn submit(caller: SignedIn<Text>, request: Request, id: Str, new: NewReadings) -> Response {
  database.write(request, caller, (state, tx) => {
    var treatment = state.open_treatment(id)
    entered = accounts.sign(tx)
    _ = add_batch(
      edit state.readings,
      edit state.additions,
      edit treatment,
      id,
      new.readings,
      entered,
    ) catch Refused(refused) {
      fail refused.error
    }

    state.treatments.put(id, treatment)
    http.json_of(200, guide.describe(id, treatment, state.samples(id, treatment)))
  })
}

// Which of a batch's readings was refused, and why.
pub data Refused { index: Size, error: error.Error }

// Returns how many of the values were new. It fails with `Refused` if one reading is to blame, and
// with a plain error if there would be too many. Either way, the change has to fail too, since some
// rows may have been written.
pub fn add_batch(
  edit rows: ReadingTable,
  edit additions: AdditionTable,
  edit treatment: Treatment,
  id: Str,
  batch: [Reading],
  entered: Signature,
) -> Int {
  claim only_adds(old rows, rows, id, entered.at)
  claim every key: (Text, Moment, Int) {
    identical(additions.row(key), (old additions).row(key))
      or (key.0 == id and (old additions).row(key) is none)
  }

  claim if (old treatment).probes.heed_retests() { treatment.probes.heed_retests() }
  claim if succeeds {
    every reading in batch {
      rows.row((id, reading.at)) is some(saved) and includes(saved.values, reading.values)
    }
  }

  // A reading is only said to differ if some probe already has another value at that time.
  claim if fails Refused { index, error: error.Error { code: "differs", .. } } {
    batch.get(index) is some(reading)
      and rows.row((id, reading.at)) is some(saved)
      and contradict(saved.values, reading.values)
  }

  spec began_right = facts.of(id, old treatment, old rows).explain_faults()
  claim if succeeds and began_right { facts.of(id, treatment, rows).explain_faults() }

  // Nor does it disturb another treatment's.
  claim facts.keep_others(old rows, rows, id) by { facts.others_are_kept(old rows, rows, id) }

  var new_count = 0
  for index, part in batch {
    // Each reading is noted and saved together, so the marks never fall behind the table.
    invariant if began_right { facts.of(id, treatment, rows).explain_faults() }

    row = match rows.get((id, part.at)) {
      none => {
        new_count += part.values.count((_, value) => value is not none)
        SavedReading { values: part.values, entered }
      }
      some(saved) => {
        found = new_values(saved.values, part) catch e { fail Refused { index, error: e } }
        new = found else continue
        new_count += new.size
        count = additions.count_under((id, part.at))
        additions.insert((id, part.at, count), Addition { values: new, entered })
        values = merge(saved.values, new, part.at) catch e {
          prove e.code != "differs"
          fail Refused { index, error: e }
        }

        SavedReading { ..saved, values }
      }
    }

    reading = Reading { at: part.at, values: row.values }
    spec earlier = facts.of(id, treatment, rows)
    treatment.probes.note_reading(treatment.plan.protocol, reading, entered.at) catch e {
      prove e.code != "differs"
      fail Refused { index, error: e }
    }

    rows.put((id, reading.at), row)
    spec later = facts.of(id, treatment, rows)
    prove if began_right { later.explain_faults() } by {
      facts.reading_keeps_faults(earlier, later, reading)
    }
  }

  if rows.count_under(id) > max_readings {
    fail error.conflict("a treatment has at most {max_readings} readings", code: "too_many")
  }

  new_count
}

// Returns the values of the probes that had none, if there are any. A logger's whole history may be
// sent again, as long as it says the same. Null is the same as leaving a probe out.
fn new_values(saved: Values, part: Reading) -> Values? {
  claim (fails error.Error { code: "differs", .. }) == contradict(saved, part.values)
  claim if succeeds {
    every name: Name {
      is_new = part.values.get(name) is some(some(_)) and saved.get(name) is not some(some(_))
      result?.get(name) == if is_new { part.values.get(name) } else { none }
    }
  }

  var new = Map<Name, Temperature?>()
  for probe, value in part.values {
    sent = value else continue
    match saved.get(probe) {
      some(some(known)) if known == sent => {}
      some(some(_)) =>
        fail error.conflict("there's already a different reading at {part.at}", code: "differs")
      some(none) | none => new[probe] = sent
    }
  }

  if new.is_empty() { none } else { new }
}

fn merge(saved: Values, new: Values, at: Moment) -> Values {
  claim if succeeds {
    every name: Name {
      result.get(name) == if new.has(name) { new.get(name) } else { saved.get(name) }
    }
  }

  var merged: Map<Name, Temperature?> = saved
  for probe, value in new { merged[probe] = value }
  Values.of(merged) else fail error.bad_request("the reading at {at} would name over 24 probes")
}

spec fn only_adds(before: ReadingTable, after: ReadingTable, id: Str, now: Moment) -> Bool {
  every key: (Text, Moment) {
    identical(after.row(key), before.row(key))
      or (key.0 == id
        and key.1 <= now
        and after.row(key) is some(later)
        and if before.row(key) is some(was) { later.keeps_history(was) } else { true })
  }
}

spec fn contradict(one: Values, other: Values) -> Bool {
  any probe: Name {
    one.get(probe) is some(some(first))
      and other.get(probe) is some(some(second))
      and first != second
  }
}

// `values` is by probe, as it was sent. `corrected` is by position, and is null if that had no
// valid probe or no value.
data ReadingView {
  at: Moment,
  values: Values,
  corrected: Map<Text, Degrees?>,
  entered: Signature,
  added: List<Addition>,
}

data Readings is Json { readings: List<ReadingView>, next: Text? }

fn list(_: SignedIn<Text>, request: Request, id: Str, wanted: paging.Wanted) -> Readings {
  database.read(request, state => {
    treatment = error.found(state.treatments.get(id))
    rows = state.readings.all().under(id)
    page = rows.page(wanted.from, wanted.limit, ((_, at), saved) => {
      view(treatment, at, saved, state.additions.all().under((id, at)).values())
    })

    Readings { readings: page.items, next: page.next }
  })
}

fn view(treatment: Treatment, at: Moment, saved: SavedReading, added: [Addition]) -> ReadingView {
  (protocol, reading) = (treatment.plan.protocol, Reading { at, values: saved.values })
  var corrected = Map<Text, Degrees?>()
  for position in protocol.positions {
    corrected[position] = treatment.probes.observe(protocol, position, reading).temperature()
  }

  ReadingView { at, values: saved.values, corrected, entered: saved.entered, added }
}
