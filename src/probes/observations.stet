// Decides what a reading shows of each position, and which probes it shows to be faulty.
part of probes

// Checks a reading that's new or has new values. A probe that reports an implausible value is
// faulty from then on.
pub fn Probes.note_reading(edit self, protocol: Protocol, reading: Reading, now: Moment) {
  claim @keeps_history(old self)
    and @tests == old @tests
    and @placements.size == old @placements.size
  claim if fails { identical(self, old self) }
  claim if (old self).heed_retests() { @heed_retests() }
  claim if succeeds { reading.at <= now and @takes_in(reading, protocol, old self) }

  at = reading.at
  if at > now {
    fail error.bad_request("the reading at {at} is in the future")
  }

  for probe, _ in reading.values {
    if not @placements.any(placement => placement.at <= at and placement.probe == probe) {
      fail error.conflict(
        "the reading at {at} names a probe that hadn't been placed",
        code: "not_placed",
      )
    }
  }

  @last_reading_at = max(@last_reading_at else at, at)
  for edit placement in @placements {
    if placement.is_valid(at) and placement.observe(protocol, @tests, reading) is :invalid {
      placement.faulty_from = at
    }
  }
}

// What a reading shows of one position. A temperature is corrected, and rounded up to a hundredth.
pub type Observation = measured(Degrees) | silent | invalid

pub fn Observation.temperature(self) -> Degrees? {
  if self is :measured(corrected) { corrected } else { none }
}

pub fn Probes.observe(self, protocol: Protocol, position: Str, reading: Reading) -> Observation {
  claim if result is :measured(corrected) {
    corrected >= protocol.lowest_plausible and any placement in @placements {
      vouches(placement, position, reading.at)
        and reading.values.get(placement.probe) is some(some(reported))
        and rounds_up_to(reported.steps + steps_in(placement.correction), corrected)
    }
  }

  claim if result is :silent {
    any placement in @placements {
      vouches(placement, position, reading.at)
        and reading.values.get(placement.probe) is not some(some(_))
    }
  }

  // A valid probe is believed, unless its value is implausible.
  claim every placement in @placements {
    if vouches(placement, position, reading.at) {
      match corrected_value(placement, reading.values) {
        none => result is :silent
        some(_) if @is_too_cold(placement, protocol, reading) => result is :invalid
        some(value) => result is :measured(corrected) and rounds_up_to(value, corrected)
      }
    }
  }

  placement = @valid_placement(position, reading.at) else return :invalid
  placement.observe(protocol, @tests, reading)
}

// A retest doesn't change which values are plausible, or it could clear a faulty probe.
fn Placement.observe(self, protocol: Protocol, tests: [IceTest], reading: Reading) -> Observation {
  some(some(reported)) = reading.values.get(@probe) else return :silent
  if reported.is_below(protocol.lowest_plausible - @first_correction(tests)) { return :invalid }
  :measured(reported.rounded_up() + @correction)
}
