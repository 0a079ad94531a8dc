// A slow model of one treatment, written from NOTES.md and README.md. It keeps just what was
// entered, and shares no code with the server. Time goes in slots of six hours from slot 0, and
// temperatures are in hundredths of a degree. A reading's values are kept multiplied by 9, so that
// one in °F is exact.

pub const rules = """
  \{"positions": ["front", "back"], "max_probe_error": 0.3, "lowest_plausible": -3,
   "precool_to": 0.5, "max_gap_minutes": 720, "schedules": [
     \{"name": "cold", "limit": 1.11, "days": 1},
     \{"name": "mild", "limit": 1.67, "days": 2},
     \{"name": "slow", "limit": 1.67, "days": 3},
     \{"name": "warm", "limit": 2.22, "days": 3}]}
  """

pub table Schedule | limit: Int | slots: Int {
  cold             | 111        | 4
  mild             | 167        | 8
  slow             | 167        | 12
  warm             | 222        | 12
}

pub type Position = front | back
pub type Probe = a | b | c | d
pub type Fault = failed_test | implausible
pub type Values = Map<Probe, Int>

pub type Step =
  | ice_test(probe: Probe, error: Int, slot: Int)
  | place(position: Position, probe: Probe, slot: Int)
  | submit(List<(Int, Values)>)
  | send_file(rows: List<(Int, Values)>, is_fahrenheit: Bool)
  | restart
  | switch(Schedule)
  | record

data Test { probe: Probe, error: Int, slot: Int }
data Placement { position: Position, test: Int, slot: Int }

pub data Break { cause: Text, slot: Int }
pub data Correction { probe: Probe, position: Position, first: Int, last: Int }

// What became of a file's values.
pub data Tally { saved: Int = 0, repeated: Int = 0, skipped: Int = 0, span: (Int, Int)? = none }

// `ends` are the slots of a stretch's first and last complete readings.
pub data Outcome { ends: (Int, Int)? = none, last_break: Break? = none, is_met: Bool = false }

pub type Model {
  tests: List<Test> = [],
  placements: List<Placement> = [],
  accepted: List<Break> = [],
  former: List<Schedule> = [],
  pub readonly readings: Map<Int, Values> = Map(),
  pub readonly parts: Map<Int, List<Values>> = Map(),  // The new values that each sending brought.
  pub readonly tallies: List<Tally> = [],              // One for each file that was accepted.
  pub readonly schedule: Schedule = :cold,
  pub readonly is_recorded: Bool = false,
}

pub fn Model.new() -> Model { Model {} }

// Returns the code that the step should be refused with, if any.
pub fn Model.apply(edit self, step: Step) -> Str? {
  if @is_recorded { return "closed" }
  match step {
    :ice_test(probe, error, slot) => {
      if slot < @earliest_step() { return "out_of_order" }
      @tests.push(Test { probe, error, slot })
    }
    :place(position, probe, slot) => {
      if slot < @earliest_step() { return "out_of_order" }
      @placements.push(Placement {
        position,
        test: @spare_test(probe) else return "not_tested",
        slot,
      })
    }
    :submit(batch) => return @take_batch(convert(batch, value => value * 9))
    :send_file(rows, is_fahrenheit) => return @take_file(convert(rows, value => if is_fahrenheit {
      (value - 3_200) * 5
    } else {
      value * 9
    }))
    :restart => @accepted.push(@open_break() else return "no_break")
    :switch(schedule) => {
      if not (@alternatives() + @ways_back()).has(schedule) { return "not_offered" }
      @former.push(@schedule)
      @schedule = schedule
      if @outcome(schedule).last_break is some(lost) { @accepted.push(lost) }
    }
    :record => {
      if not @outcome(@schedule).is_met { return "not_complete" }
      if @open_break() is not none { return "undecided" }
      @is_recorded = true
    }
  }

  none
}

pub fn each_value(values: Values, by: fn(Int) -> Int) -> Values {
  Map.of(values.keys(), probe => (probe, by(values[probe])))
}

pub fn convert(rows: [(Int, Values)], by: fn(Int) -> Int) -> List<(Int, Values)> {
  rows.map(((slot, values)) => (slot, each_value(values, by)))
}

// A kept value as a reply gives it.
pub fn shown(kept: Int) -> Int { (kept + 8).floor_div(9) }

fn Model.take_batch(edit self, batch: [(Int, Values)]) -> Str? {
  var readings = copy @readings, parts = copy @parts
  for (slot, values) in batch {
    edit merged = readings.get_or_insert(slot, Values())
    if values.any((probe, value) => (merged.get(probe) else value) != value) { return "differs" }
    if values.any((probe, _) => not @was_placed(probe, slot)) { return "not_placed" }
    new = values.filter((probe, _) => not merged.has(probe))
    for probe, value in new { merged[probe] = value }
    if not new.is_empty() { parts.get_or_insert(slot, []).push(new) }
  }

  @readings = readings
  @parts = parts
  none
}

// The file names just the probes that have a value in it.
fn Model.take_file(edit self, rows: [(Int, Values)]) -> Str? {
  var tally = Tally {}, batch = List<(Int, Values)>(), seen = Set<(Int, Probe)>()
  for (slot, values) in rows {
    for probe, _ in values {
      if not @was_placed(probe, Int.max_value()) { return "not_placed" }
      if not @was_placed(probe, slot) {
        tally.skipped += 1
        continue
      }

      is_known = seen.has((slot, probe)) or @readings.get(slot)?.has(probe) == true
      if is_known { tally.repeated += 1 } else { tally.saved += 1 }
      seen.add((slot, probe))
      (first, last) = tally.span else (slot, slot)
      tally.span = (min(first, slot), max(last, slot))
    }

    batch.push((slot, values.filter((probe, _) => @was_placed(probe, slot))))
  }

  if @take_batch(batch.filter(((_, values)) => not values.is_empty())) is some(code) { return code }

  @tallies.push(tally)
  none
}

pub fn Model.earliest_step(self) -> Int {
  slots = @tests.map(test => test.slot)
    + @placements.map(placement => placement.slot)
    + @readings.map((slot, _) => slot + 1)
  slots.max() else 0
}

fn Test.has_passed(self) -> Bool { @error.abs() <= 30 }

fn Model.spare_test(self, probe: Probe) -> Int? {
  latest = try @tests.find_last_where(test => test.probe == probe)
  is_spare = @tests[latest].has_passed() and @placements.all(placement => placement.test != latest)
  if is_spare { latest } else { none }
}

fn Model.was_placed(self, probe: Probe, slot: Int) -> Bool {
  @placements.any(placement => placement.slot <= slot and @tests[placement.test].probe == probe)
}

// The placement of the probe that's valid in that position then.
fn Model.valid_placement(self, position: Position, slot: Int) -> Placement? {
  placement = try @placements.last_where(
    placement => placement.position == position and placement.slot <= slot
  )
  test = @tests[placement.test]
  is_retested = @tests[placement.test + 1..].any(later => {
    later.probe == test.probe and (later.slot <= slot or not later.has_passed())
  })

  is_faulty = @readings.any((at, values) => {
    placement.slot <= at <= slot
      and values.get(test.probe) is some(value)
      and value < (test.error - 300) * 9
  })

  if is_retested or is_faulty { none } else { placement }
}

// Of the placement's test and its probe's next, if that passed, the error that's the worse for the
// fruit.
fn Model.error_of(self, placement: Placement) -> Int {
  test = @tests[placement.test]
  retests = @tests[placement.test + 1..].filter(later => later.probe == test.probe)
  if retests is [next, ..] and next.has_passed() { min(test.error, next.error) } else { test.error }
}

// How each placement is corrected, by its first test and in the end.
pub fn Model.corrections(self) -> List<Correction> {
  @placements.map(placement => Correction {
    probe: @tests[placement.test].probe,
    position: placement.position,
    first: -@tests[placement.test].error,
    last: -@error_of(placement),
  })
}

// Each probe that has been found faulty in the fruit, and how.
pub fn Model.faults(self) -> List<(Probe, Fault)> {
  var found = List<(Probe, Fault)>()
  for index, placement in @placements {
    test = @tests[placement.test]
    retests = @tests[placement.test + 1..].filter(later => later.probe == test.probe)
    successors = @placements[index + 1..].filter(later => later.position == placement.position)
    ends = retests.map(later => later.slot) + successors.map(later => later.slot)
    is_implausible = @readings.any((at, values) => {
      placement.slot <= at
        and ends.all(end => at < end)
        and values.get(test.probe) is some(value)
        and value < (test.error - 300) * 9
    })

    if retests.any(later => not later.has_passed()) {
      found.push((test.probe, :failed_test))
    } else if is_implausible {
      found.push((test.probe, :implausible))
    }
  }

  found
}

pub fn Model.has_just_failed(self, probe: Probe) -> Bool {
  @tests.last() is some(test) and test.probe == probe and not test.has_passed()
}

// The probe that's valid in that position then, and the error that it was placed with.
pub fn Model.probe_at(self, position: Position, slot: Int) -> (Probe, Int)? {
  @valid_placement(position, slot)
    .map(placement => (@tests[placement.test].probe, @tests[placement.test].error))
}

// The corrected value, multiplied by 9.
pub fn Model.temperature(self, position: Position, slot: Int) -> Int? {
  placement = try @valid_placement(position, slot)
  (try (try @readings.get(slot)).get(@tests[placement.test].probe)) - @error_of(placement) * 9
}

pub fn Model.outcome(self, schedule: Schedule) -> Outcome {
  var outcome = Outcome {}
  for slot in 0..=@earliest_step() {
    is_valid = Position.all.all(position => @probe_at(position, slot) is not none)
    if is_valid and not @readings.has(slot) { continue }
    found = Position.all.filter_map(position => @temperature(position, slot))
    if outcome.ends is some((first, last)) {
      cause: Str? = if slot - last > 2 {
        "missing_data"
      } else if not is_valid {
        "invalid_probe"
      } else if found.any(value => value > schedule.limit * 9) {
        "warm_spell"
      } else {
        none
      }

      if cause is some(name) {
        outcome = Outcome { last_break: Break { cause: name, slot } }
      } else if found.size == 2 {
        outcome.ends = (first, slot)
        if slot - first >= schedule.slots { return Outcome { ..outcome, is_met: true } }
      }
    }

    if outcome.ends is none and found.count(value => value <= 50 * 9) == 2 {
      outcome.ends = (slot, slot)
    }
  }

  outcome
}

pub fn Model.open_break(self) -> Break? {
  latest = try @outcome(@schedule).last_break
  if @accepted.has(latest) { none } else { latest }
}

pub fn Model.alternatives(self) -> List<Schedule> {
  if @outcome(@schedule).is_met { return [] }
  Schedule.all.filter(other => other.slots > @schedule.slots and other.limit > @schedule.limit)
}

// The schedules that it has had and has met, while it hasn't met its own.
pub fn Model.ways_back(self) -> List<Schedule> {
  if @outcome(@schedule).is_met { return [] }
  Schedule.all.filter(other => @former.has(other) and @outcome(other).is_met)
}

// The switches that are allowed, and whose schedules are met in full.
pub fn Model.ways_to_finish(self) -> List<Schedule> {
  allowed = @alternatives() + @ways_back()
  Schedule.all.filter(other => allowed.has(other) and @outcome(other).is_met)
}

pub fn Model.stage(self) -> Str {
  if @is_recorded { return "recorded" }
  if @open_break() is not none { return "decide" }
  outcome = @outcome(@schedule)
  if outcome.is_met { return "issue_record" }
  vacancies = Position.all.count(position => @probe_at(position, @earliest_step()) is none)
  if vacancies > Probe.all.count(probe => @spare_test(probe) is not none) { return "test_probes" }
  if vacancies > 0 { return "place_probes" }
  if outcome.ends is none { "precool" } else { "hold_cold" }
}
