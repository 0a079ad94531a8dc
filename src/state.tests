// These tests break each rule that `State.rules` checks, on purpose. The routes never do, so
// nothing else would notice if a rule were weakened or removed.
import ./examples { ines, new_treatment, hour, example_file, reading, usa_protocol }
import ./kept_file { FileName }
import ./protocol { Celsius, Name, Schedule }
import ./treatment { Choice, Decision }

// The first rule that the edit breaks. Tests name it, so that one rule can't stand in for another.
fn broken_rule(before: State, make_edit: fn(edit State), role: Role = :officer) -> Text? {
  var after = copy before, tx = saved_state.fake_tx("ann", ines.at, role.rank)
  make_edit(edit after)
  saved_state.run_rules(before, after, edit tx)
  tx.broken_rule.map(refusal => "{refusal}")
}

fn is_allowed(before: State, make_edit: fn(edit State)) -> Bool {
  broken_rule(before, make_edit, :inspector) is none
}

fn State.edit_treatment(edit self, change: fn(edit Treatment) fails error.Error) {
  expect @treatments.update("t", change)
}

fn State.add_usa(edit self) {
  @destinations.put("usa", Destination { protocol: usa_protocol(), entered: ines })
}

fn State.put_reading(edit self, at: Int, values: Str) {
  @readings.put(("t", hour(at)), SavedReading { values: reading(at, values).values, entered: ines })
}

fn with_treatment() -> State {
  var state = State {}
  state.treatments.insert("t", new_treatment())
  state.put_reading(1, `{"a":4}`)
  state
}

test "only an officer sets a destination's rules" {
  expect broken_rule(State {}, state => state.add_usa()) is none
  expect broken_rule(State {}, state => state.add_usa(), :inspector)
    == "only an officer sets a destination's rules"
}

test "a treatment begins with its destination's rules" {
  var before = State {}, lenient = new_treatment()
  before.add_usa()
  lenient.plan.protocol.max_gap_minutes = 999
  rule = "a treatment begins with its destination's rules"
  expect is_allowed(before, state => state.treatments.insert("t", new_treatment()))
  expect broken_rule(before, state => state.treatments.insert("t", lenient)) == rule
  expect broken_rule(State {}, state => state.treatments.insert("t", new_treatment())) == rule
}

test "a treatment keeps the rules that it began with" {
  rule = "a treatment keeps the rules that it began with"
  expect broken_rule(with_treatment(), state => state.treatments.remove("t")) == rule
  expect broken_rule(with_treatment(), state => {
    state.edit_treatment(treatment => treatment.plan.protocol.max_gap_minutes = 999)
  }) == rule
}

fn decision(choice: Choice, schedule: Schedule) -> Decision {
  Decision { choice, schedule, prompted_by: none, accepts: none, entered: ines }
}

fn rule_for_decisions(earlier: List<Decision>, later: List<Decision>) -> Text? {
  var before = with_treatment()
  before.edit_treatment(treatment => {
    treatment.plan.protocol.schedules.append([only_longer, only_warmer])
    treatment.decisions = earlier
  })

  broken_rule(before, state => state.edit_treatment(treatment => treatment.decisions = later))
}

const only_longer = Schedule { name: "longer", limit: 1.11, days: 15 }
const only_warmer = Schedule { name: "warmer", limit: 1.12, days: 14 }

test "a treatment only moves to its own longer, warmer schedules, or back" {
  rule = "a treatment only moves to its own longer, warmer schedules, or back"
  [cold, mild, warm] = usa_protocol().schedules else panic("it has three")
  to_mild = decision(:switch, mild)
  expect rule_for_decisions([], [decision(:restart, cold), to_mild, decision(:switch, warm)])
    is none
  expect rule_for_decisions([to_mild], [to_mild, decision(:restart, mild)]) is none
  expect rule_for_decisions([to_mild], [to_mild, decision(:switch, cold)]) is none
  expect rule_for_decisions([to_mild], [to_mild, decision(:restart, cold)]) == rule
  expect rule_for_decisions([to_mild], [to_mild, to_mild]) == rule
  to_warm = decision(:switch, warm)
  expect rule_for_decisions([to_mild, to_warm], [to_mild, to_warm, to_mild]) is none
  expect rule_for_decisions([to_warm], [to_warm, to_mild]) == rule
  expect rule_for_decisions([], [decision(:restart, mild)]) == rule
  for schedule in [cold, only_longer, only_warmer, Schedule { ..mild, limit: 9 }] {
    expect rule_for_decisions([], [decision(:switch, schedule)]) == rule
  }

  var before = State {}, made_up = new_treatment()
  before.add_usa()
  made_up.plan.first_schedule.days = 1
  expect broken_rule(before, state => state.treatments.insert("t", made_up)) == rule
}

test "a decision is never rewritten" {
  [_, mild, warm] = usa_protocol().schedules else panic("it has three")
  rule = "a decision is never rewritten"
  expect rule_for_decisions([decision(:switch, warm)], []) == rule
  expect rule_for_decisions([decision(:switch, warm)], [decision(:switch, mild)]) == rule
}

test "a submitted value is never changed or removed" {
  rule = "a submitted value is never changed or removed"
  expect is_allowed(with_treatment(), state => state.put_reading(1, `{"a":4,"b":0}`))
  expect broken_rule(with_treatment(), state => state.put_reading(1, each(`{"a":null}`, `{"b":4}`)))
    == rule
  expect is_allowed(with_treatment(), state => state.put_reading(2, `{"a":0}`))
  expect broken_rule(with_treatment(), state => state.put_reading(1, `{"a":0}`)) == rule
  expect broken_rule(with_treatment(), state => state.readings.remove(("t", hour(1)))) == rule
  expect broken_rule(with_treatment(), state => {
    _ = state.readings.update(("t", hour(1)), saved => saved.entered.by = "eve")
  }) == rule
}

fn State.put_addition(edit self, order: Int, by: Str) {
  addition = Addition { values: reading(1, `{"b":0}`).values, entered: Signature { ..ines, by } }
  @additions.put(("t", hour(1), order), addition)
}

test "an addition is only saved once, and to an open treatment" {
  rule = "an addition is only saved once, and to an open treatment"
  var before = with_treatment()
  before.put_addition(0, "ivan")
  expect is_allowed(before, state => state.put_addition(1, "eve"))
  expect broken_rule(before, state => state.put_addition(0, "eve")) == rule
  expect broken_rule(before, state => state.additions.remove(("t", hour(1), 0))) == rule
  before.close()
  expect broken_rule(before, state => state.put_addition(1, "eve")) == rule
}

fn State.put_file(edit self, number: Int, name: FileName = "a.csv", text: Str = "At,A") {
  @files.put(("t", number), example_file(number, name))
  @file_texts.put(("t", number), text)
}

test "a kept file is never changed or removed" {
  rule = "a kept file is never changed or removed"
  var before = with_treatment()
  before.put_file(1)
  expect is_allowed(before, state => state.put_file(2))
  expect broken_rule(before, state => state.put_file(1, name: "b.csv")) == rule
  expect broken_rule(before, state => state.put_file(1, text: "At,B")) == rule
  expect broken_rule(before, state => state.files.remove(("t", 1))) == rule
  expect broken_rule(before, state => state.file_texts.remove(("t", 1))) == rule
}

test "a file is kept with its text, for an open treatment" {
  rule = "a file is kept with its text, for an open treatment"
  var before = with_treatment()
  expect broken_rule(before, state => state.files.put(("t", 1), example_file(1, "a.csv"))) == rule
  before.close()
  expect broken_rule(before, state => state.put_file(1)) == rule
}

test "a reading isn't from the future" {
  expect is_allowed(with_treatment(), state => state.put_reading(10_000, `{"a":0}`))
  expect broken_rule(with_treatment(), state => state.put_reading(10_001, `{"a":0}`))
    == "a reading isn't from the future"
}

// `reads` is what an ice test reads, or what a reading reports.
type Step =
  | ice(probe: Name, reads: Celsius, at: Int)
  | place(probe: Name, at: Int)
  | note(reads: Celsius, at: Int)

// The clock is far ahead here, so that a step can be dated after the change that saves it.
fn probes_after(steps: [Step], protocol: Protocol = usa_protocol()) -> Probes {
  var probes = Probes()
  entered = Signature { by: "ines", at: hour(20_000) }
  for step in steps {
    match step {
      :ice(probe, reads, at) => probes.add_test(protocol, probe, [reads, reads], hour(at), entered)
      :place(probe, at) => probes.place(protocol, "front", probe, hour(at), entered)
      :note(reads, at) => probes.note_reading(protocol, reading(at, "\{\"a\":{reads}}"), entered.at)
    }
  }

  probes
}

// Both treatments have had probe a tested and placed first.
fn rule_between(earlier: [Step], later: [Step]) -> Text? {
  start: List<Step> = [:ice("a", 0, 0), :place("a", 1)]
  rule_for_probes(probes_after(start + earlier), probes_after(start + later))
}

fn rule_for_probes(earlier: Probes, later: Probes) -> Text? {
  var before = with_treatment()
  before.edit_treatment(treatment => treatment.probes = earlier)
  broken_rule(before, state => state.edit_treatment(treatment => treatment.probes = later))
}

test "tests and placements are never rewritten" {
  rule = "tests and placements are never rewritten"
  expect rule_between([], [:ice("b", 0, 2), :place("b", 3), :ice("a", 1, 4)]) is none
  expect rule_between([:note(-9, 5)], [:note(-9, 5), :note(-9, 4)]) is none

  // A test is dropped, given a kinder correction, or moved.
  expect rule_between([:ice("a", 1, 2)], []) == rule
  expect rule_between([:ice("b", 0, 2)], [:ice("b", 0.3, 2)]) == rule
  expect rule_between([:ice("b", 0, 2)], [:ice("b", 0, 3)]) == rule

  // A placement is dropped or moved.
  expect rule_between([:ice("a", 0, 2), :place("a", 4)], [:ice("a", 0, 2)]) == rule
  expect rule_between([:ice("a", 0, 2), :place("a", 4)], [:ice("a", 0, 2), :place("a", 2)]) == rule

  // A fault is forgotten or put off.
  expect rule_between([:note(-9, 5)], [:note(0, 5)]) == rule
  expect rule_between([:note(-9, 5)], [:note(-9, 6)]) == rule
}

test "a test or a placement is dated after the readings, and not ahead" {
  rule = "a test or a placement is dated after the readings, and not ahead"
  expect rule_between([:note(4, 5)], [:note(4, 5), :ice("b", 0, 6), :place("b", 10_000)]) is none
  expect rule_between([:note(4, 5)], [:ice("a", 0, 5), :note(4, 5)]) == rule
  expect rule_between(
    [:ice("b", 0, 2), :note(4, 5)],
    [:ice("b", 0, 2), :place("b", 5), :note(4, 5)],
  ) == rule
  expect rule_between([], [:ice("b", 0, 10_001)]) == rule
  expect rule_between([], [:ice("b", 0, 2), :place("b", 10_001)]) == rule
}

test "an ice test is judged by its treatment's rules" {
  lenient = Protocol { ..usa_protocol(), max_probe_error: 1 }
  expect rule_for_probes(Probes(), probes_after([:ice("a", 0.31, 0)])) is none
  expect rule_for_probes(Probes(), probes_after([:ice("a", 0.31, 0)], lenient))
    == "an ice test is judged by its treatment's rules"
}

fn State.add_record(edit self) {
  treatment = @treatments.get("t") else panic("it was added")
  cold = List.filled_by(337, i => Sample { at: hour(i), evidence: :complete(0) })
  @records.put("t", record.issue("t", treatment, cold, @files.all().values(), ines))
}

fn State.mark_recorded(edit self) { @edit_treatment(treatment => treatment.status = :recorded) }

fn State.close(edit self) {
  @add_record()
  @mark_recorded()
}

test "a treatment is recorded just when it gets a record" {
  expect is_allowed(with_treatment(), state => state.close())
  expect broken_rule(with_treatment(), state => state.add_record())
    == "a record closes its treatment"
  expect broken_rule(with_treatment(), state => state.mark_recorded())
    == "a recorded treatment has a record"
}

test "a record is no kinder than its probes' retests" {
  var before = with_treatment()
  drifted = probes_after([:ice("a", 0.3, 0), :place("a", 1), :ice("a", -0.3, 2)])
  before.edit_treatment(treatment => treatment.probes = drifted)
  expect broken_rule(before, state => {
    state.close()
    _ = state.records.update("t", issued => issued.placements[0].correction = 0.29)
  }) == "a record is no kinder than its probes' retests"
}

test "a record quotes its treatment" {
  expect broken_rule(with_treatment(), state => {
    state.close()
    _ = state.records.update("t", issued => match each(0..4) {
      0 => issued.lot = "MSCU-2"
      1 => issued.schedule = issued.protocol.schedules[1]
      2 => issued.protocol.max_gap_minutes = 1
      else => issued.treatment = "u"
    })
  }) == "a record quotes its treatment"
}

test "a record lists its treatment's files" {
  var before = with_treatment()
  before.put_file(1)
  expect is_allowed(before, state => state.close())
  expect broken_rule(before, state => {
    state.close()
    _ = state.records.update("t", issued => issued.files = match each(0..3) {
      0 => none
      1 => some([])
      else => some([example_file(1, "b.csv")])
    })
  }) == "a record lists its treatment's files"
}

test "a record never changes, and nor does the treatment behind it" {
  var closed = with_treatment()
  closed.close()
  expect broken_rule(closed, state => state.records.remove("t"))
    == "a record is never changed or removed"
  expect broken_rule(closed, state => state.put_reading(2, `{"a":0}`))
    == "only an open treatment takes readings"
  expect broken_rule(closed, state => state.edit_treatment(treatment => treatment.status = :open))
    == "a closed treatment never changes"
}
