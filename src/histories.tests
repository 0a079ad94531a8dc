// Makes up a treatment's history, takes it through the routes, and compares each reply with the
// model's.
import json { Json }
import random
import server/scenarios { Reply }
import ./model {
  Fault, Model, Outcome, Position, Probe, Schedule, Step, Tally, Values, convert, each_value, shown,
}
import ./protocol { Degrees }
import ./scenes { Job, job_without_probes, open_treatment, time_at, with_server }

with scenarios

fn pick<T: Copy + Owned>(edit rng: random.Rng, choices: [T]) -> T {
  choices[rng.below(choices.size)]
}

// Most of these are cold. The others lie on each side of each limit.
fn make_values(edit rng: random.Rng, model: Model, slot: Int) -> Values {
  var values = Values()
  for position in Position.all {
    (probe, error) = model.probe_at(position, slot) else continue
    if rng.below(25) == 0 { continue }
    odd = pick(edit rng, [50, 51, 111, 112, 112, 167, 168, 222, 223, -300, -301, -301])
    values[probe] = error + if rng.below(8) == 0 { odd } else { 20 }
  }

  if values.is_empty() or rng.below(30) == 0 { values[pick(edit rng, Probe.all)] = 900 }
  values
}

// One probe's values come apart from the others', in the same batch or in the next.
fn by_two_loggers(edit rng: random.Rng, batch: [(Int, Values)]) -> List<Step> {
  apart = pick(edit rng, batch[0].1.keys())
  parts = [true, false].map(is_apart => {
    batch
      .map(((slot, values)) => (slot, values.filter((probe, _) => (probe == apart) == is_apart)))
      .filter(((_, values)) => not values.is_empty())
  })

  batches = if rng.below(2) == 0 { [parts[0] + parts[1]] } else { parts }
  batches.filter(part => not part.is_empty()).map(part => Step.submit(part))
}

// The fruit is precooled, and then stays just above the coldest limit for two or three days.
fn make_mild_spell(edit rng: random.Rng, model: Model, from: Int) -> List<(Int, Values)> {
  placed = Position.all.filter_map(position => model.probe_at(position, from))
  List.filled_by(8 + rng.below(6), i => {
    (from + i, Map.of(placed, ((probe, error)) => (probe, error + if i == 0 { 20 } else { 112 })))
  })
}

// What the list of readings gives for that slot.
fn listed_values(model: Model, slot: Int) -> Values? {
  each_value(try model.readings.get(slot), shown)
}

fn make_steps(edit rng: random.Rng, model: Model) -> List<Step> {
  now = model.earliest_step()
  (probe, slot) = (pick(edit rng, Probe.all), max(now + pick(edit rng, [-1, 0, 0, 0, 0, 1, 1]), 0))
  ice_test = Step.ice_test(probe, pick(edit rng, [-31, -30, -30, 0, 0, 30, 30, 31]), slot)
  vacant = Position.all.first_where(position => model.probe_at(position, now) is none)
  if vacant is some(position) and rng.below(5) != 0 {
    return [ice_test, :place(position, probe, slot)]
  }

  if model.outcome(model.schedule).is_met {
    if model.stage() == "decide" and rng.below(2) == 0 { return [:record, :restart] }
    if rng.below(3) == 0 { return [:record] }
  }

  // If this were taken often, few histories would last long enough to meet a long schedule.
  if not model.ways_back().is_empty() and rng.below(12) == 0 {
    return [:switch(pick(edit rng, model.ways_back()))]
  }

  if model.stage() == "decide" and rng.below(3) == 0 {
    return [if rng.below(2) == 0 { :restart } else { :switch(pick(edit rng, Schedule.all)) }]
  }

  match rng.below(24) {
    0 => [ice_test]
    1 => [ice_test, :place(pick(edit rng, Position.all), probe, slot)]
    2 => [pick(edit rng, [Step.restart, :record, :switch(pick(edit rng, Schedule.all))])]
    3..=6 => {
      late = rng.below(now + 1)
      again = if rng.below(2) == 0 { listed_values(model, late) } else { none }
      [:submit([(late, again else make_values(edit rng, model, late))])]
    }
    7 if vacant is none => [:submit(make_mild_spell(edit rng, model, now)), :restart]
    else => {
      var batch = List<(Int, Values)>(), next = now
      for _ in 0..=rng.below(4) {
        next += pick(edit rng, [0, 0, 0, 0, 0, 0, 0, 0, 0, 0, 0, 1, 1, 1, 2])
        batch.push((next, make_values(edit rng, model, next)))
        next += 1
      }

      rng.shuffle(edit batch)
      var steps = if rng.below(3) == 0 { by_two_loggers(edit rng, batch) } else { [:submit(batch)] }

      // The inspector may switch just before the readings that would have met the schedule.
      if rng.below(8) == 0 { steps.insert(0, :switch(pick(edit rng, Schedule.all))) }
      steps
    }
  }
}

// Some batches come as files, which may begin with an older row. A value in °F is the nearest
// on one side or the other of the batch's.
fn perhaps_as_file(edit rng: random.Rng, model: Model, step: Step) -> Step {
  :submit(batch) = step else return step
  if rng.below(3) != 0 { return step }
  early = rng.below(model.earliest_step() + 1)
  values = listed_values(model, early) else batch[0].1
  rows = if rng.below(2) == 0 { [(early, values)] + batch } else { batch }
  if rng.below(2) == 0 { return :send_file(rows, false) }
  lean = pick(edit rng, [0, 4])
  :send_file(convert(rows, value => (value * 9 + lean).floor_div(5) + 3_200), true)
}

// The histories begin long enough ago that none of them reaches the present.
fn hour_of(slot: Int) -> Int { slot * 6 - 10_000 }

fn time_of(slot: Int) -> Moment { time_at(hour_of(slot)) }

data SentReading is Json { at: Moment, values: Map<Text, Degrees> }

fn as_sent(slot: Int, values: Values) -> SentReading {
  var named = Map<Text, Degrees>()
  for probe, value in values { named[probe.name] = Degrees.units(value) }
  SentReading { at: time_of(slot), values: named }
}

fn as_listed(slot: Int, kept: Values) -> SentReading { as_sent(slot, each_value(kept, shown)) }

// This logger's clock is three hours behind UTC.
fn as_file(rows: [(Int, Values)], unit: Str) -> Text {
  named = Probe.all.filter(probe => rows.any(((_, values)) => values.has(probe)))
  var text = "At,{named.map(probe => probe.name).join(",")}\n"
  for (slot, values) in rows {
    text.add("{time_of(slot) - 3h}".first_bytes(19))
    for probe in named {
      text.add(if values.get(probe) is some(value) { ",{Degrees.units(value)}" } else { ",---" })
    }

    text.add("\n")
  }

  probes = Map.of(named, probe => (Text(probe.name), Text(probe.name)))
  file =
    json.object().put("name", "log.csv").put("text", text).put("probes", probes).put("unit", unit)
  file.put("time_column", "At").put("date_order", "ymd").put("offset", "-03:00").finish()
}

fn send(job: Job, step: Step) -> Reply {
  match step {
    :ice_test(probe, error, slot) => job.test_probe(probe.name, Degrees.units(error), hour_of(slot))
    :place(position, probe, slot) => job.place(position.name, probe.name, hour_of(slot))
    :submit(batch) => {
      readings = batch.map(((slot, values)) => as_sent(slot, values))
      job.post("readings", json.object().put("readings", readings).finish())
    }
    :send_file(rows, is_fahrenheit) =>
      job.post("files", as_file(rows, if is_fahrenheit { "F" } else { "C" }))
    :restart => job.post("restart")
    :switch(schedule) => job.switch_to(schedule.name)
    :record => job.post("record")
  }
}

// The parts of the replies that the model predicts.
data Named { name: Text }
data Credit is Json { from: Moment?, through: Moment?, minutes: Int }
data Offer { choice: Text, schedule: Named, credit: Credit }
data Break { cause: Text, at: Moment }
data Placement { correction: Degrees }

data Guide is Json {
  stage: Text,
  schedule: Named,
  credit: Credit,
  open_break: Break?,
  offers: List<Offer>,
  placements: List<Placement>,
}

data Corrected is Json { corrected: Map<Text, Degrees?> }
data Part { values: Map<Text, Degrees> }
data Added is Json { added: List<Part> }

data File is Json { saved: Int, repeated: Int, skipped: Int, from: Moment?, through: Moment? }
data Files is Json { files: List<File> }

fn file_of(tally: Tally) -> File {
  Tally { saved, repeated, skipped, span } = tally
  (from, through) = (span.map(ends => time_of(ends.0)), span.map(ends => time_of(ends.1)))
  File { saved, repeated, skipped, from, through }
}

fn files_of(model: Model) -> Files {
  Files { files: model.tallies.filter(tally => tally.saved > 0).map(file_of) }
}

fn credit_of(outcome: Outcome) -> Credit {
  (first, last) = outcome.ends else return Credit { from: none, through: none, minutes: 0 }
  Credit { from: time_of(first), through: time_of(last), minutes: (last - first) * 360 }
}

fn guide_of(model: Model) -> Guide {
  open_break = model.open_break()
  var schedules = if open_break is none { [] } else { [model.schedule] + model.alternatives() }
  for schedule in model.ways_to_finish() { schedules.push_unique(schedule) }
  Guide {
    stage: model.stage(),
    schedule: Named { name: model.schedule.name },
    credit: credit_of(model.outcome(model.schedule)),
    open_break: open_break.map(found => Break { cause: found.cause, at: time_of(found.slot) }),
    offers: schedules.map(schedule => Offer {
      choice: if schedule == model.schedule { "restart" } else { "switch" },
      schedule: Named { name: schedule.name },
      credit: credit_of(model.outcome(schedule)),
    }),
    placements: model.corrections()
      .map(placement => Placement { correction: Degrees.units(placement.last) }),
  }
}

table words_for(fault: Fault) -> Str {
  :failed_test => "failed its test"
  :implausible => "gave an implausible value"
}

// Until the cold spell is complete, the guide names each faulty probe. It never blames a sound one.
fn check_blame(instruction: Str, model: Model) {
  (faults, is_met) = (model.faults(), model.outcome(model.schedule).is_met)
  for probe in Probe.all {
    for fault in Fault.all {
      is_named = instruction.contains("Probe {probe} {words_for(fault)}")
      if faults.has((probe, fault)) {
        expect is_named == not is_met
      } else if is_named {
        expect fault is :failed_test and model.has_just_failed(probe)
      }
    }
  }
}

// Until the cold spell is complete, the guide gives each correction that was raised, and no other.
fn check_drift(instruction: Str, model: Model) {
  is_met = model.outcome(model.schedule).is_met
  raised = model.corrections().filter(placement => placement.last > placement.first and not is_met)
  expect instruction.count("drifted") == raised.size
  for found in raised {
    expect instruction.contains(
      "Probe {found.probe} drifted, so its retest raised the correction of its stay at "
        + "{found.position} from {Degrees.units(found.first)} °C to {Degrees.units(found.last)} °C."
    )
  }
}

fn check_ways_to_finish(instruction: Str, model: Model) {
  expect Schedule.all.filter(
    schedule => instruction.contains("already met the schedule {schedule}")
  ) == model.ways_to_finish()
}

fn check_record(issued: Reply, model: Model) {
  outcome = model.outcome(model.schedule)
  expect json.decode<Credit>(issued.body) == credit_of(outcome)
  expect issued.text_at("schedule.name") == model.schedule.name
  expect json.decode<Files>(issued.body) == files_of(model)

  (first, last) = outcome.ends else panic("it was met")
  var warmest = -300 * 9
  for slot in first..=last {
    for position in Position.all {
      warmest = max(warmest, model.temperature(position, slot) else warmest)
    }
  }

  expect json.decode<Degrees>(issued.json_at("warmest")) == Degrees.units(shown(warmest))
}

fn check_readings(listed: Reply, model: Model) {
  expect listed.int_at("readings.size") == model.readings.size
  for index, slot in model.readings.keys().sorted() {
    row = listed.json_at("readings.{index}")
    expect json.decode<SentReading>(row) == as_listed(slot, model.readings[slot])
    expect json.decode<Added>(row).added
      == model.parts[slot][1..].map(values => Part { values: as_listed(slot, values).values })
    expect json.decode<Corrected>(row).corrected == Map.of(Position.all, position => {
      (
        Text(position.name),
        model.temperature(position, slot).map(value => Degrees.units(shown(value))),
      )
    })
  }
}

// Opens another treatment beside `neighbor`, whose destination has the model's rules. Adds what
// happened to `seen`, so that a test can tell what its histories reached.
fn follow_one(neighbor: Job, edit rng: random.Rng, edit seen: Set<Text>) {
  job = open_treatment(neighbor.inspector)
  var model = Model()
  for _ in 0..30 {
    was_recorded = model.is_recorded
    for made in make_steps(edit rng, model) {
      step = perhaps_as_file(edit rng, model, made)
      if step is :switch(schedule) and model.ways_back().has(schedule) { seen.add("switch back") }
      refusal = model.apply(step)
      reply = send(job, step)
      if refusal is some(code) {
        expect reply.status() == 409 and reply.text_at("error") == code
        seen.add(code)
      } else if step is :record {
        expect reply.status() == 201
        check_record(reply, model)
        seen.add("{model.schedule} record")
        if model.parts.any((_, parts) => parts.size > 1) { seen.add("record after a merge") }
        if model.readings.any((_, values) => values.any((_, value) => value % 9 != 0)) {
          seen.add("record with a value between hundredths")
        }

        if model.corrections().any(placement => placement.last > placement.first) {
          seen.add("record after drift")
        }

        if model.outcome(model.schedule).last_break is some(lost) {
          seen.add("record after {lost.cause}")
        }
      } else {
        expect json.decode<Guide>(reply.body) == guide_of(model)
        check_blame(reply.text_at("instruction"), model)
        check_drift(reply.text_at("instruction"), model)
        check_ways_to_finish(reply.text_at("instruction"), model)
        if model.stage() != "decide" and model.ways_to_finish() != model.ways_back() {
          seen.add("onward switch that finishes")
        }

        if step is :send_file(_, _) and model.tallies.last() is some(tally) {
          expect json.decode<File>(reply.json_at("file")) == file_of(tally)
          if tally.saved > 0 and tally.skipped > 0 { seen.add("file that skips") }
          if tally.saved == 0 { seen.add("file that saves nothing") }
        }
      }
    }

    if was_recorded { break }
  }

  expect json.decode<Guide>(job.guide().body) == guide_of(model)
  check_readings(job.readings(), model)
  expect json.decode<Files>(job.inspector.get("{job.path}/files").body) == files_of(model)
}

test "histories through the routes agree with the model, and reach each kind of ending" {
  set_time_limit(5m)
  with_server(() => {
    job = job_without_probes(model.rules)
    var rng = random.new(1), seen = Set<Text>()
    for _ in 0..60 { follow_one(job, edit rng, edit seen) }
    expect seen.keys().sorted() == [
      "closed",
      "cold record",
      "differs",
      "file that saves nothing",
      "file that skips",
      "mild record",
      "no_break",
      "not_complete",
      "not_offered",
      "not_placed",
      "not_tested",
      "onward switch that finishes",
      "out_of_order",
      "record after a merge",
      "record after drift",
      "record after invalid_probe",
      "record after missing_data",
      "record after warm_spell",
      "record with a value between hundredths",
      "slow record",
      "switch back",
      "undecided",
      "warm record",
    ]
  })
}

test "any other history agrees with the model too" (seed: u64) {
  with_server(() => {
    var rng = random.new(seed), seen = Set<Text>()
    follow_one(job_without_probes(model.rules), edit rng, edit seen)
  })
}
