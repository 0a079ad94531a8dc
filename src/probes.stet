// A treatment's probes: how each did in ice water, and where and when it was in the fruit.
// This file has what's saved about them, and what's always true of that.

// These parts make the decisions.
part probes/ice_tests, probes/placements, probes/observations

// These only check them.
part probes/store_checks, probes/specs, proofs/probes

import error
import json { Json }
import server/store
import ./probe_reading { Reading, Values }
import ./protocol { Celsius, Degrees, Name, Protocol, Tolerance }
import ./signature { Signature }
import ./temperature { rounds_up_to, steps_in }

pub type IceReadings = List<Celsius> where 2 <= it.size <= 10, "must be 2 to 10 temperatures"

// `correction` is added to what the probe reports. It's none if the probe failed.
pub data IceTest {
  probe: Name,
  readings: IceReadings,
  correction: Degrees?,
  at: Moment,
  entered: Signature,
}

pub IceTest is Json { writes_null = true }

// One probe's time in one position. The guide's instruction calls this its stay.
pub data Placement {
  position: Name,
  probe: Name,
  test: Size,           // Which of the ice tests vouches for it.
  correction: Degrees,  // That test's, or the probe's next test's if that passed and is higher.
  at: Moment,
  entered: Signature,
  removed_at: Moment? = none,
  faulty_from: Moment? = none,
}

pub Placement is Json

pub type Probes {
  pub readonly tests: List<IceTest> = [],
  pub readonly placements: List<Placement> = [],
  pub readonly last_reading_at: Moment? = none,
}
  // A probe is only placed after passing a test, and is corrected as that test found, unless its
  // next found a higher correction.
  // allow(slow-guard): there are at most 100 tests, and a placement for each.
  claim every placement in @placements {
    placement.test < @tests.size
      and @tests[placement.test].probe == placement.probe
      and @tests[placement.test].correction is some(first)
      and first <= placement.correction
      and (first == placement.correction or any index, test in @tests {
        test.correction == placement.correction and placement.is_next_test(@tests, index)
      })
  }
  // A probe is out of the fruit once another takes its position. The two didn't share a test.
  // allow(slow-guard): there are at most 100 tests, and a placement for each.
  claim every later in 0..@placements.size {
    every earlier in 0..later {
      @placements[earlier].test != @placements[later].test
        and (@placements[earlier].position != @placements[later].position
          or is_marked_by(@placements[earlier].removed_at, @placements[later].at))
    }
  }
  // It's also out once it's tested again. If it fails, it was faulty from the start.
  // allow(slow-guard): there are at most 100 tests, and a placement for each.
  claim every placement in @placements {
    every index, test in @tests {
      if index > placement.test and test.probe == placement.probe {
        is_marked_by(placement.removed_at, test.at)
          and (test.correction is not none or placement.faulty_from == placement.at)
      }
    }
  }
  // Nothing else takes it out.
  // allow(slow-guard): there are at most 100 tests, and a placement for each.
  claim every index, placement in @placements {
    if placement.removed_at is some(removed) {
      (any later, next in @placements {
        later > index and next.position == placement.position and next.at == removed
      })
        or any later, test in @tests {
          later > placement.test and test.probe == placement.probe and test.at == removed
        }
    }
  }

pub Probes is store.Row

pub fn Probes.new() -> Probes { Probes {} }

// Ice tests and placements both have to pass this.
fn Probes.check_time(self, at: Moment, now: Moment) {
  if at > now {
    fail error.with_field(error.bad_request("is in the future"), "at")
  }

  if @tests.any(test => test.at > at) or @placements.any(placement => placement.at > at) {
    fail error.conflict("tests and placements have to be entered in order", code: "out_of_order")
  }

  // Otherwise a warm reading could be explained away by a swap or a kinder correction.
  if @last_reading_at is some(latest) and at <= latest {
    fail error.conflict("it has to come after the reading at {latest}", code: "out_of_order")
  }
}
