// What `State.rules` and the claims ask of a change to the probes. These decide nothing, and the
// code that does mustn't call them, or one slip would change both.
part of probes

// Whether tests and placements have only been added since `earlier`, no correction has been lowered
// and no probe has become valid again.
pub fn Probes.keeps_history(self, earlier: Probes) -> Bool {
  earlier.tests == @tests.first_items(earlier.tests.size)
    and earlier.placements.size <= @placements.size
    and every index, was in earlier.placements { @placements[index].keeps_history(was) }
}

fn Placement.keeps_history(self, was: Placement) -> Bool {
  self == Placement {
    ..was,
    correction: @correction,
    removed_at: @removed_at,
    faulty_from: @faulty_from,
  }
    and @correction >= was.correction
    and (was.removed_at is none or @removed_at == was.removed_at)
    and (if was.faulty_from is some(first_known) {
      @faulty_from is some(fault) and fault <= max(first_known, was.at)
    } else {
      true
    })
}

// Whether no placement is corrected more kindly than its probe's next test gives, if that passed.
pub fn heed_retests(placements: [Placement], tests: [IceTest]) -> Bool {
  every placed in 0..placements.size {
    every index, test in tests {
      if test.correction is some(found) and placements[placed].is_next_test(tests, index) {
        placements[placed].correction >= found
      } else {
        true
      }
    }
  }
}

// Whether that test is the probe's first since the one that it was placed on.
fn Placement.is_next_test(self, tests: [IceTest], index: Int) -> Bool {
  @test < index < tests.size
    and tests[index].probe == @probe
    and every between in @test + 1..index { tests[between].probe != @probe }
}

// Whether the tests and placements since `earlier` are later than all of its readings, and none is
// in the future.
pub fn Probes.adds_in_time(self, earlier: Probes, now: Moment) -> Bool {
  (every index in earlier.tests.size..@tests.size { earlier.is_timely(@tests[index].at, now) })
    and every index in earlier.placements.size..@placements.size {
      earlier.is_timely(@placements[index].at, now)
    }
}

fn Probes.is_timely(self, at: Moment, now: Moment) -> Bool {
  at <= now and not (@last_reading_at is some(latest) and at <= latest)
}

// Whether the tests since `earlier` were passed, failed and corrected by this protocol.
pub fn Probes.tests_by(self, protocol: Protocol, earlier: Probes) -> Bool {
  every index in earlier.tests.size..@tests.size {
    @tests[index].correction == correction_from(@tests[index].readings, protocol.max_probe_error)
  }
}
