const one_day = Terms { limit: 1.11, days: 1, precool_to: 0.5, max_gap_minutes: 720 }

fn at(offset: Duration) -> Moment { Moment.epoch() + offset }

fn sample(offset: Duration, evidence: Evidence) -> Sample { Sample { at: at(offset), evidence } }

fn cold(offsets: [Duration]) -> List<Sample> { offsets.map(offset => sample(offset, :complete(0))) }

test "without readings there's no credit" { expect follow([], one_day) == Progress {} }

test "part of a minute earns nothing" {
  short = follow(cold([0s, 12h, 24h - 1ms]), one_day)
  expect short.minutes == 1_439 and not short.qualifies(one_day)
  expect follow(cold([30s, 12h + 30s, 24h + 30s]), one_day).qualifies(one_day)
}

test "credit begins once every probe is precooled" {
  samples = [sample(0h, :complete(0.51)), sample(1h, :partial(0)), sample(2h, :complete(0.5))]
  expect follow(samples, one_day) == Progress { stretch: Stretch { first: 2, last: 2 } }

  // Precooling to a temperature above the limit isn't enough.
  expect follow([sample(0h, :complete(2))], Terms { ..one_day, precool_to: 4 }) == Progress {}
}

test "a reading at the limit counts, and one above it breaks the stretch" {
  expect follow(cold([0h]) + [sample(1h, :complete(1.11))], one_day).minutes == 60
  warm = sample(1h, each(Evidence.complete(1.12), Evidence.partial(1.12)))
  expect follow(cold([0h]) + [warm], one_day)
    == Progress { last_break: Break { cause: :warm_spell, at: at(1h) } }
}

test "a gap may be as long as allowed, and no longer" {
  expect follow(cold([0h, 12h]), one_day).minutes == 720
  expect follow(cold([0h, 12h + 1ms]), one_day) == Progress {
    stretch: Stretch { first: 1, last: 1 },
    last_break: Break { cause: :missing_data, at: at(12h + 1ms) },
  }
}

test "a partial reading neither earns credit nor shortens a gap" {
  begun = cold([0h]) + [sample(6h, :partial(0))]
  expect follow(begun, one_day).minutes == 0
  expect follow(begun + cold([12h]), one_day).minutes == 720
  expect follow(begun + cold([13h]), one_day).last_break?.cause == :missing_data
}

test "an invalid probe breaks the stretch" {
  progress = follow(cold([0h, 1h]) + [sample(2h, :invalid)] + cold([3h, 4h]), one_day)
  expect progress.minutes == 60 and progress.last_break?.cause == :invalid_probe
}

test "warmth after the cold spell doesn't undo it" {
  expect follow(cold([0h, 12h, 24h]) + [sample(25h, :complete(9))], one_day)
    == Progress { stretch: Stretch { first: 0, last: 2 }, minutes: 1_440 }
}

// The model tries every pair of readings as the ends of a stretch.
fn model_minutes(samples: [Sample], first: Int, last: Int) -> Int? {
  :complete(start) = samples[first].evidence else return none
  if start > 0.5 or samples[last].evidence is not :complete(_) { return none }
  var complete_seconds = List<Int>()
  for each_sample in samples[first..last + 1] {
    match each_sample.evidence {
      :invalid => return none
      :partial(value) => if (value else 0) > 1.11 { return none }
      :complete(value) => {
        if value > 1.11 { return none }
        complete_seconds.push(each_sample.at.seconds())
      }
    }
  }

  for i in 1..complete_seconds.size {
    if complete_seconds[i] - complete_seconds[i - 1] > 720 * 60 { return none }
  }

  (samples[last].at.seconds() - samples[first].at.seconds()) / 60
}

fn model_qualifying(samples: [Sample]) -> Stretch? {
  for last in 0..samples.size {
    for first in 0..=last {
      if (model_minutes(samples, first, last) else 0) >= 1_440 { return Stretch { first, last } }
    }
  }

  none
}

test "every short history agrees with the model" {
  delays = [6h - 1s, 12h, 12h + 1s]
  kinds: List<Evidence> = [
    :complete(0.5),
    :complete(1.11),
    :complete(1.12),
    :partial(none),
    :partial(1.12),
    :invalid,
  ]
  choices = delays.size * kinds.size
  for history in 0..choices.pow(4) {
    var samples = cold([0h]), code = history, offset = 0h
    for _ in 0..4 {
      offset += delays[code % delays.size]
      samples.push(sample(offset, kinds[code / delays.size % kinds.size]))
      code /= choices
    }

    progress = follow(samples, one_day)
    expect (if progress.qualifies(one_day) { progress.stretch } else { none })
      == model_qualifying(samples)
    expect progress.minutes == match progress.stretch {
      some(stretch) => model_minutes(samples, stretch.first, stretch.last)
      none => 0
    }
  }
}
