// Decides which probes pass in ice water, and how each is corrected.
part of probes

const max_tests = 100

// Ice water is at 0 °C. The lowest reading sets the correction, since that makes the fruit look
// warmest.
fn correction_from(readings: IceReadings, tolerance: Tolerance) -> Degrees? {
  claim (result is not none) == every reading in readings { -tolerance <= reading <= tolerance }

  // A correction never makes the fruit look colder than any of the ice readings would.
  claim if result is some(correction) {
    readings.has(-correction) and every reading in readings { reading + correction >= 0 }
  }

  if readings.any(reading => reading < -tolerance or reading > tolerance) { return none }
  -(readings.min() else panic("a test has readings"))
}

// Testing a probe takes it out of the fruit. If it fails, nobody knows when it began to drift, so
// none of its readings count.
pub fn Probes.add_test(
  edit self,
  protocol: Protocol,
  probe: Name,
  readings: IceReadings,
  at: Moment,
  entered: Signature,
) {
  claim if succeeds {
    @tests.last()?.correction == correction_from(readings, protocol.max_probe_error)
  }

  claim if succeeds and correction_from(readings, protocol.max_probe_error) is none {
    every placement in @placements {
      if placement.probe == probe { placement.faulty_from == placement.at }
    }
  }

  claim @keeps_history(old self) and @leaves_readings_alone(old self)
  claim if succeeds { @heed_retests() }

  @check_time(at, entered.at)
  if @tests.size >= max_tests {
    fail error.conflict("a treatment has at most {max_tests} ice tests", code: "too_many")
  }

  correction = correction_from(readings, protocol.max_probe_error)
  @tests.push(IceTest { probe, readings, correction, at, entered })
  for edit placement in @placements {
    if placement.probe != probe { continue }
    if placement.removed_at is none { placement.removed_at = at }
    if correction is none { placement.faulty_from = placement.at }
  }

  @apply_retests()
}

// A probe may have drifted at any time between two tests. So its whole placement is corrected by
// whichever of them makes the fruit look warmer.
pub fn Probes.apply_retests(edit self) {
  claim @heed_retests()

  // Only corrections change, and none is lowered.
  claim @tests == old @tests
    and @last_reading_at == old @last_reading_at
    and @placements.size == old @placements.size
  claim every index, was in old @placements {
    @placements[index] == Placement { ..was, correction: @placements[index].correction }
      and @placements[index].correction >= was.correction
  }

  for edit placement in @placements {
    for index, test in @tests {
      if index <= placement.test or test.probe != placement.probe { continue }
      if test.correction is some(found) { placement.correction = max(placement.correction, found) }
      break  // Only the next test counts.
    }
  }
}

// The correction that the placement began with, whatever a retest has shown since.
pub fn Placement.first_correction(self, tests: [IceTest]) -> Degrees {
  tests[@test].correction else panic("a probe is only placed after it passes")
}

// The probes that are ready to be placed.
pub fn Probes.spares(self) -> List<Name> {
  Set.of(@tests.map(test => test.probe)).keys().filter(probe => @unused_pass(probe) is not none)
}

// Returns the probe's latest test, if it passed and hasn't been placed since.
fn Probes.unused_pass(self, probe: Str) -> Size? {
  latest = try @tests.find_last_where(test => test.probe == probe)
  is_used = @placements.any(placement => placement.test == latest)
  if @tests[latest].correction is none or is_used { none } else { latest }
}
