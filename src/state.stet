// The stored data, and the rules that every change to it has to follow.
import error
import json { Json }
import server/saved_state { Tx }
import server/store
import ./accounts { Role }
import ./facts
import ./kept_file { KeptFile }
import ./probe_reading { Reading, Values }
import ./probes { Probes, heed_retests }
import ./protocol { Protocol }
import ./record { Record }
import ./samples
import ./signature { Signature }
import ./stretch { Sample }
import ./treatment { Treatment }

pub data Destination { protocol: Protocol, entered: Signature }

// `values` has all that was sent for its time, and `entered` is the first sender's.
pub data SavedReading { values: Values, entered: Signature }

// Whether it still has each value of `was`, and its sender. This is for the claims and the rules.
pub fn SavedReading.keeps_history(self, was: SavedReading) -> Bool {
  @entered == was.entered
    and was.values.all((probe, value) => value is none or @values.get(probe) == some(value))
}

// By treatment and time.
pub type ReadingTable = store.Table<(Text, Moment), SavedReading, store.OnDisk>

// The new values that a later sender brought to a reading.
pub data Addition { values: Values, entered: Signature }
pub Addition is Json

// By treatment, time and order of arrival. These are kept apart from the readings, which each step
// goes through, and would make that three times as slow.
pub type AdditionTable = store.Table<(Text, Moment, Int), Addition, store.OnDisk>

pub data TreatmentIndexes { status: store.Index<Text> }

pub TreatmentIndexes is store.Indexes<Text, Treatment> {
  fn add_keys(edit self, _id: Text, treatment: Treatment) { @status.add(treatment.status.name) }
}

pub type State {
  pub destinations: store.Table<Text, Destination> = store.Table(),
  pub treatments: store.Table<Text, Treatment, store.InMemory, TreatmentIndexes> = store.Table(),
  pub readings: ReadingTable = store.Table(),
  pub additions: AdditionTable = store.Table(),
  // By treatment and number. The texts are kept apart, so that a list of files needn't read them.
  pub files: store.Table<(Text, Int), KeptFile, store.OnDisk> = store.Table(),
  pub file_texts: store.Table<(Text, Int), Text, store.OnDisk> = store.Table(),
  // By treatment.
  pub records: store.Table<Text, Record, store.OnDisk> = store.Table(),
}

pub State is store.Tables

pub const database = saved_state.Database<State>.new()

// Returns a treatment that may still be changed.
pub fn State.open_treatment(self, id: Str) -> Treatment {
  treatment = error.found(@treatments.get(id))
  if treatment.status is not :open {
    fail error.conflict("the treatment has been {treatment.status}", code: "closed")
  }

  treatment
}

// Always works from the original readings, so a late one or a failed retest is never overlooked.
pub fn State.samples(self, id: Str, treatment: Treatment) -> List<Sample> {
  claim facts.of(id, treatment, @readings).match_samples(result)

  spec saved = facts.of(id, treatment, @readings)
  (protocol, probes) = (treatment.plan.protocol, treatment.probes)
  var found = List<Sample>()
  for row in @readings.all().under(id) {
    invariant every key: (Text, Moment) {
      if _rest.rows_left().get(key) is some(left) {
        key.0 == id and identical(@readings.row(key), some(left))
      }
    }

    invariant every sample in found {
      saved.reading(sample.at) is some(earlier) and samples.shows(sample, protocol, probes, earlier)
    }

    invariant every at: Moment {
      if saved.reading(at) is not none {
        _rest.rows_left().has((id, at)) or samples.has_sample_at(found, at)
      }
    }

    reading = Reading { at: row.key().1, values: row.value().values }
    found.push(samples.of_reading(protocol, probes, reading))
  }

  samples.with_lapses(protocol, probes, found)
}

pub fn State.record_for(self, id: Str, treatment: Treatment, issued: Signature) -> Record {
  spec saved = facts.of(id, treatment, @readings)
  claim if succeeds { saved.bear_out(result) }

  // Fruit that has had its cold spell gets its record, unless a break still needs a decision.
  claim if saved.have_cold_spell(treatment.schedule()) {
    succeeds or fails error.Error { code: "undecided", .. }
  }

  found = @samples(id, treatment)
  prove if saved.have_cold_spell(treatment.schedule()) {
    treatment.progress(found).qualifies(treatment.terms())
  } by {
    facts.cold_spell_is_found(saved, found, treatment.schedule())
  }

  made = record.issue(id, treatment, found, @files.all().under(id).values(), issued)
  proof facts.record_is_borne_out(saved, found, made)
  made
}

pub State is saved_state.Stored {
  keeps_members = true

  // Each of these functions has the rules that a change to its table has to pass.
  fn rules(before: State, after: State, edit tx: Tx) {
    guard_destinations(before, after, edit tx)
    guard_treatments(before, after, edit tx)
    guard_readings(before, after, edit tx)
    guard_files(before, after, edit tx)
    guard_records(before, after, edit tx)

    // These two tie new records, and each treatment's probes, to all of the saved readings. They
    // aren't checked as the server runs, which would take another pass over those.
    if not tx.skips_proof {
      proved require after.bears_out_new_records(before)
      proved require if before.is_valid() { after.is_valid() }
    }
  }
}

fn guard_destinations(before: State, after: State, edit tx: Tx) {
  State { destinations, .. } = after

  by_officer =
    destinations.all_changes(before.destinations, (_, _, _) => tx.role >= Role.officer.rank)
  kept_by_officer = tx.keeps_rule("only an officer sets a destination's rules", by_officer)
  proved require kept_by_officer
}

fn guard_treatments(before: State, after: State, edit tx: Tx) {
  State { destinations, treatments, records, .. } = after

  from_destination = treatments.all_changes(before.treatments, (_, earlier, later) => {
    plan = later?.plan else return true
    earlier is not none or destinations.get(plan.destination)?.protocol == plan.protocol
  })

  kept_from_destination =
    tx.keeps_rule("a treatment begins with its destination's rules", from_destination)
  proved require kept_from_destination

  same_plan = treatments.all_changes(before.treatments, (_, earlier, later) => {
    earlier is none or later?.plan == earlier?.plan
  })

  kept_same_plan = tx.keeps_rule("a treatment keeps the rules that it began with", same_plan)
  proved require kept_same_plan

  own_schedule = treatments.all_changes(before.treatments, (_, earlier, later) => {
    changed = later else return true
    was = earlier
      else return changed.plan.protocol.schedules.has(changed.plan.first_schedule)
        and changed.switches_fairly(0)
    changed.switches_fairly(was.decisions.size)
  })

  kept_own_schedule = tx.keeps_rule(
    "a treatment only moves to its own longer, warmer schedules, or back",
    own_schedule,
  )
  proved require kept_own_schedule

  decisions_stay = treatments.all_changes(before.treatments, (_, earlier, later) => {
    was = earlier else return true
    later is some(changed) and changed.decisions.first_items(was.decisions.size) == was.decisions
  })

  kept_decisions_stay = tx.keeps_rule("a decision is never rewritten", decisions_stay)
  proved require kept_decisions_stay

  probes_stay = treatments.all_changes(before.treatments, (_, earlier, later) => {
    was = earlier else return true
    later is some(changed) and changed.probes.keeps_history(was.probes)
  })

  kept_probes_stay = tx.keeps_rule("tests and placements are never rewritten", probes_stay)
  proved require kept_probes_stay

  steps_in_time = treatments.all_changes(before.treatments, (_, earlier, later) => {
    changed = later else return true
    changed.probes.adds_in_time(earlier?.probes else Probes(), tx.now)
  })

  kept_steps_in_time =
    tx.keeps_rule("a test or a placement is dated after the readings, and not ahead", steps_in_time)
  proved require kept_steps_in_time

  own_tolerance = treatments.all_changes(before.treatments, (_, earlier, later) => {
    changed = later else return true
    changed.probes.tests_by(changed.plan.protocol, earlier?.probes else Probes())
  })

  kept_own_tolerance =
    tx.keeps_rule("an ice test is judged by its treatment's rules", own_tolerance)
  proved require kept_own_tolerance

  closed_stay = treatments.all_old_rows(before.treatments, earlier => earlier.status is :open)
  kept_closed_stay = tx.keeps_rule("a closed treatment never changes", closed_stay)
  proved require kept_closed_stay

  has_record = treatments.all_changes(before.treatments, (id, _, later) => {
    later?.status != :recorded or records.has(id)
  })

  kept_has_record = tx.keeps_rule("a recorded treatment has a record", has_record)
  proved require kept_has_record
}

// These cover the readings, and the additions to them.
fn guard_readings(before: State, after: State, edit tx: Tx) {
  State { readings, additions, .. } = after

  read_in_past = readings.all_changes(before.readings, ((_, at), _, _) => at <= tx.now)
  kept_read_in_past = tx.keeps_rule("a reading isn't from the future", read_in_past)
  proved require kept_read_in_past

  values_stay = readings.all_changes(before.readings, (_, earlier, later) => {
    was = earlier else return true
    later is some(changed) and changed.keeps_history(was)
  })

  kept_values_stay = tx.keeps_rule("a submitted value is never changed or removed", values_stay)
  proved require kept_values_stay

  read_while_open = readings.all_changes(before.readings, ((id, _), _, _) => {
    before.treatments.get(id)?.status == :open
  })

  kept_read_while_open = tx.keeps_rule("only an open treatment takes readings", read_while_open)
  proved require kept_read_while_open

  additions_stay = additions.all_changes(before.additions, ((id, _, _), earlier, _) => {
    earlier is none and before.treatments.get(id)?.status == :open
  })

  kept_additions_stay =
    tx.keeps_rule("an addition is only saved once, and to an open treatment", additions_stay)
  proved require kept_additions_stay
}

// These cover the kept files, and their texts.
fn guard_files(before: State, after: State, edit tx: Tx) {
  State { files, file_texts, .. } = after

  files_stay = files.all_old_rows(before.files, _ => false)
    and file_texts.all_old_rows(before.file_texts, _ => false)
  kept_files_stay = tx.keeps_rule("a kept file is never changed or removed", files_stay)
  proved require kept_files_stay

  filed_while_open = files.all_changes(before.files, ((id, number), _, _) => {
    before.treatments.get(id)?.status == :open and file_texts.has((id, number))
  })

  kept_filed_while_open =
    tx.keeps_rule("a file is kept with its text, for an open treatment", filed_while_open)
  proved require kept_filed_while_open
}

fn guard_records(before: State, after: State, edit tx: Tx) {
  State { treatments, files, records, .. } = after

  records_stay = records.all_old_rows(before.records, _ => false)
  kept_records_stay = tx.keeps_rule("a record is never changed or removed", records_stay)
  proved require kept_records_stay

  record_closes = records.all_changes(before.records, (id, _, _) => {
    before.treatments.get(id)?.status == :open and treatments.get(id)?.status == :recorded
  })

  kept_record_closes = tx.keeps_rule("a record closes its treatment", record_closes)
  proved require kept_record_closes

  heeds_retests = records.all_changes(before.records, (_, _, later) => {
    later is some(issued) and heed_retests(issued.placements, issued.ice_tests)
  })

  tx.guard_rule("a record is no kinder than its probes' retests", heeds_retests)
  if not tx.skips_proof {
    proved require if before.is_valid() { heeds_retests }
  }

  quotes_treatment = records.all_changes(before.records, (id, _, later) => {
    later is some(issued) and treatments.get(id) is some(closed) and issued.quotes(id, closed)
  })

  kept_quotes_treatment = tx.keeps_rule("a record quotes its treatment", quotes_treatment)
  proved require kept_quotes_treatment

  lists_files = records.all_changes(before.records, (id, _, later) => {
    later?.files == files.all().under(id).values()
  })

  // The prover can't tell that two walks of a table on disk agree, so this one is only checked.
  tx.guard_rule("a record lists its treatment's files", lists_files)
}

spec fn State.bears_out_new_records(self, before: State) -> Bool {
  every id: Text {
    if before.records.row(id) is none and @records.row(id) is some(issued) {
      @treatments.row(id) is some(closed) and facts.of(id, closed, @readings).bear_out(issued)
    }
  }
}

// Each treatment's probes are marked as faulty just as its saved readings and tests say, and
// an open one's are corrected as its retests say.
spec fn State.is_valid(self) -> Bool {
  every id: Text {
    match @treatments.row(id) {
      some(treatment) => facts.of(id, treatment, @readings).explain_faults()
        and (treatment.status is not :open or treatment.probes.heed_retests())
      none => every at: Moment { @readings.row((id, at)) is none }
    }
  }
}

pub proof fn new_state_is_valid() { claim State {}.is_valid() }
