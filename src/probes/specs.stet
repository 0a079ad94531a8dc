// The terms in which claims speak of probes. None of this is ever run.
part of probes

// The probe was in that position then, and hasn't been found faulty as of that time.
pub spec fn vouches(placement: Placement, position: Str, at: Moment) -> Bool {
  placement.position == position
    and placement.at <= at
    and (if placement.removed_at is some(removed) { at < removed } else { true })
    and (if placement.faulty_from is some(fault) { at < fault } else { true })
}

// The probe was valid in some position then.
spec fn Probes.counts(self, probe: Name, at: Moment) -> Bool {
  any placement in @placements {
    placement.probe == probe and vouches(placement, placement.position, at)
  }
}

// This is exact, so it's in steps.
pub spec fn corrected_value(placement: Placement, values: Values) -> Int? {
  some(some(reported)) = values.get(placement.probe) else return none
  reported.steps + steps_in(placement.correction)
}

// Every position has a valid probe at that moment.
pub spec fn Probes.cover(self, protocol: Protocol, at: Moment) -> Bool {
  every position in protocol.positions {
    any placement in @placements { vouches(placement, position, at) }
  }
}

// Every position has a valid probe that gave a value.
pub spec fn Probes.all_report(self, protocol: Protocol, reading: Reading) -> Bool {
  every position in protocol.positions {
    any placement in @placements {
      vouches(placement, position, reading.at)
        and corrected_value(placement, reading.values) is not none
    }
  }
}

// The corrected value, if the probe was valid then and in a required position.
pub spec fn measured(placement: Placement, protocol: Protocol, reading: Reading) -> Int? {
  is_required = protocol.positions.has(placement.position)
  if not is_required or not vouches(placement, placement.position, reading.at) { return none }
  corrected_value(placement, reading.values)
}

// By the test that the probe was placed on, its value is too cold to believe.
pub spec fn Probes.is_too_cold(
  self,
  placement: Placement,
  protocol: Protocol,
  reading: Reading,
) -> Bool {
  reading.values.get(placement.probe) is some(some(reported))
    and @tests.get(placement.test)?.correction is some(first)
    and reported.steps + steps_in(first) < steps_in(protocol.lowest_plausible)
}

pub spec fn Probes.none_too_cold(self, protocol: Protocol, reading: Reading) -> Bool {
  every placement in @placements {
    measured(placement, protocol, reading) is none or not @is_too_cold(placement, protocol, reading)
  }
}

pub spec fn Probes.none_above(self, high: Degrees, protocol: Protocol, reading: Reading) -> Bool {
  every placement in @placements {
    if measured(placement, protocol, reading) is some(value) { value <= steps_in(high) }
  }
}

pub spec fn Probes.any_at(self, shown: Degrees, protocol: Protocol, reading: Reading) -> Bool {
  any placement in @placements {
    measured(placement, protocol, reading) is some(value) and rounds_up_to(value, shown)
  }
}

// The probe was in the fruit for that reading, and its value is too cold to believe.
pub spec fn Probes.is_implausible(
  self,
  placement: Placement,
  protocol: Protocol,
  reading: Reading,
) -> Bool {
  placement.at <= reading.at
    and not is_marked_by(placement.removed_at, reading.at)
    and @is_too_cold(placement, protocol, reading)
}

pub spec fn Probes.heed_retests(self) -> Bool { heed_retests(@placements, @tests) }

pub spec fn Probes.failed_retest(self, placement: Placement) -> Bool {
  any index, test in @tests {
    index > placement.test and test.probe == placement.probe and test.correction is none
  }
}

spec fn Probes.have_noted(self, at: Moment) -> Bool {
  @last_reading_at is some(latest) and at <= latest
}

// Each probe that's implausible in this reading is faulty by then.
pub spec fn Probes.have_marked(self, protocol: Protocol, reading: Reading) -> Bool {
  @have_noted(reading.at) and every placement in @placements {
    if @is_implausible(placement, protocol, reading) {
      is_marked_by(placement.faulty_from, reading.at)
    }
  }
}

// The reading has been noted, and has made just the probes that it shows to be faulty so.
pub spec fn Probes.takes_in(self, reading: Reading, protocol: Protocol, earlier: Probes) -> Bool {
  @last_reading_at == max(earlier.last_reading_at else reading.at, reading.at)
    and @tests == earlier.tests
    and @placements.size == earlier.placements.size
    and every index, was in earlier.placements {
      is_new_fault = earlier.is_implausible(was, protocol, reading)
        and not is_marked_by(was.faulty_from, reading.at)
      @placements[index]
        == if is_new_fault { Placement { ..was, faulty_from: reading.at } } else { was }
    }
}

// No probe has gone in or out as of a reading that was noted, or become faulty but by a retest.
pub spec fn Probes.leaves_readings_alone(self, earlier: Probes) -> Bool {
  opaque
  @last_reading_at == earlier.last_reading_at and every index, placement in @placements {
    if earlier.placements.get(index) is some(was) {
      (placement.removed_at == was.removed_at
          or (placement.removed_at is some(removed) and not @have_noted(removed)))
        and (placement.faulty_from == was.faulty_from or @failed_retest(placement))
    } else {
      placement.faulty_from is none and not @have_noted(placement.at)
    }
  }
}

spec fn is_marked_by(mark: Moment?, at: Moment) -> Bool { mark is some(marked) and marked <= at }
