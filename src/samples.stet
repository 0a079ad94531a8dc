// Turns readings, and what's known of the probes, into the samples that a schedule is checked on.
// Samples don't depend on the schedule, and aren't stored.
import ./probe_reading { Reading }
import ./probes { Probes, measured }
import ./protocol { Degrees, Protocol }
import ./stretch { Sample }
import ./temperature { steps_in }

pub fn of_reading(protocol: Protocol, probes: Probes, reading: Reading) -> Sample {
  claim result.at == reading.at
  claim (result.evidence is :invalid) == any position in protocol.positions {
    probes.observe(protocol, position, reading) is :invalid
  }

  claim (result.evidence is :complete(_)) == every position in protocol.positions {
    probes.observe(protocol, position, reading) is :measured(_)
  }

  // One warm probe is never hidden by the others.
  claim every position in protocol.positions {
    if probes.observe(protocol, position, reading) is :measured(corrected) {
      result.evidence is :invalid or (result.warmest() is some(top) and corrected <= top)
    }
  }

  // Nor is the fruit made to look warmer than it was, or a valid probe taken for an invalid one.
  claim shows(result, protocol, probes, reading)

  var warmest: Degrees? = none, is_complete = true
  for index, position in protocol.positions {
    invariant is_complete == every done in protocol.positions[..index] {
      probes.observe(protocol, done, reading) is :measured(_)
    }

    invariant if warmest is some(top) { probes.any_at(top, protocol, reading) }
    invariant every placement in probes.placements {
      if protocol.positions[..index].has(placement.position)
          and measured(placement, protocol, reading) is some(value) {
        warmest is some(top)
          and value <= steps_in(top)
          and not probes.is_too_cold(placement, protocol, reading)
      }
    }

    match probes.observe(protocol, position, reading) {
      :invalid => return Sample { at: reading.at, evidence: :invalid }
      :silent => is_complete = false
      :measured(corrected) => warmest = max(warmest else corrected, corrected)
    }
  }

  if is_complete and warmest is some(value) {
    return Sample { at: reading.at, evidence: :complete(value) }
  }

  Sample { at: reading.at, evidence: :partial(warmest) }
}

// A position may lose its valid probe and get another between two readings. That time mustn't earn
// credit, so it gets a sample of its own. The result is in order of time.
pub fn with_lapses(
  protocol: Protocol,
  probes: Probes,
  take of_readings: List<Sample>,
) -> List<Sample> {
  claim stretch.is_in_order(result)

  // No reading is dropped, and nothing is made up.
  claim every given in old of_readings { has_sample_at(result, given.at) }
  claim every sample in result {
    (old of_readings).has(sample) or is_lapse(sample, protocol, probes)
  }

  claim has_every_lapse(result, protocol, probes)

  var samples = probes.lapses(protocol).map(at => Sample { at, evidence: :invalid })
  samples.append(of_readings)
  samples.sort_by(sample => sample.at)
  proof one_for_each_time(samples)
  samples.dedup_by(sample => sample.at)
  samples
}

// The sample says what the valid probes measured, and no more.
pub spec fn shows(sample: Sample, protocol: Protocol, probes: Probes, reading: Reading) -> Bool {
  is_valid = probes.cover(protocol, reading.at) and probes.none_too_cold(protocol, reading)

  (sample.evidence is not :invalid) == is_valid
    and (sample.evidence is :complete(_)) == (is_valid and probes.all_report(protocol, reading))
    and match sample.evidence {
      :invalid => true
      :partial(none) => every placement in probes.placements {
        measured(placement, protocol, reading) is none
      }
      :complete(top) | :partial(some(top)) =>
        probes.any_at(top, protocol, reading) and probes.none_above(top, protocol, reading)
    }
}

pub spec fn has_sample_at(samples: [Sample], at: Moment) -> Bool {
  any sample in samples { sample.at == at }
}

pub spec fn is_lapse(sample: Sample, protocol: Protocol, probes: Probes) -> Bool {
  sample.evidence is :invalid and not probes.cover(protocol, sample.at)
}

// Whenever a position loses its valid probe, there's a sample from a time when it had none.
pub spec fn has_every_lapse(samples: [Sample], protocol: Protocol, probes: Probes) -> Bool {
  every earlier: Moment {
    every later: Moment {
      if earlier <= later
          and probes.cover(protocol, earlier)
          and not probes.cover(protocol, later) {
        any sample in samples {
          earlier < sample.at <= later and not probes.cover(protocol, sample.at)
        }
      }
    }
  }
}

proof fn one_for_each_time(sorted: [Sample]) {
  require every later in 0..sorted.size {
    every earlier in 0..later { sorted[earlier].at <= sorted[later].at }
  }

  spec kept = sorted.deduped_by(sample => sample.at)
  claim stretch.is_in_order(kept)
  claim every sample in kept { sorted.has(sample) }
  claim every sample in sorted { has_sample_at(kept, sample.at) }

  if sorted.size > 0 { one_for_each_time(sorted[..sorted.size - 1]) }
}
