// A treatment's probes: how each did in ice water, and where and when it was in the fruit.
import error
import json { Json }
import server/store
import ./protocol { Celsius, Degrees, Name, Protocol, Tolerance }
import ./signature { Signature }

const max_tests = 100

pub type IceReadings = List<Celsius> where 2 <= it.size <= 10, "must be 2 to 10 temperatures"

// `correction` is added to what the probe reports. It's none if the probe failed.
pub data IceTest {
  probe: Name,
  readings: IceReadings,
  correction: Degrees?,
  at: Moment,
  entered: Signature,
}

pub IceTest is Json { writes_null = true }

// One stay of a probe in the fruit.
pub data Placement {
  position: Name,
  probe: Name,
  test: Size,  // Which of the ice tests vouches for it.
  correction: Degrees,
  at: Moment,
  entered: Signature,
  removed_at: Moment? = none,
  faulty_from: Moment? = none,
}

pub Placement is Json

pub type Probes {
  pub readonly tests: List<IceTest> = [],
  pub readonly placements: List<Placement> = [],
}

pub Probes is store.Row

pub fn Probes.new() -> Probes { Probes {} }

// Ice water is at 0 °C. The lowest reading sets the correction, since that makes the fruit look
// warmest.
fn correction_from(readings: IceReadings, tolerance: Tolerance) -> Degrees? {
  if readings.any(reading => reading < -tolerance or reading > tolerance) { return none }
  -(readings.min() else panic("a test has readings"))
}

// Testing a probe takes it out of the fruit. If it fails, nobody knows when it began to drift, so
// none of its readings count.
pub fn Probes.add_test(
  edit self,
  protocol: Protocol,
  probe: Name,
  readings: IceReadings,
  at: Moment,
  entered: Signature,
) {
  @check_time(at, entered.at)
  if @tests.size >= max_tests {
    fail error.conflict("a treatment has at most {max_tests} ice tests", code: "too_many")
  }

  correction = correction_from(readings, protocol.max_probe_error)
  @tests.push(IceTest { probe, readings, correction, at, entered })
  for edit placement in @placements {
    if placement.probe != probe { continue }
    if placement.removed_at is none { placement.removed_at = at }
    if correction is none { placement.faulty_from = placement.at }
  }
}

// Replaces any probe that's in that position.
pub fn Probes.place(
  edit self,
  protocol: Protocol,
  position: Name,
  probe: Name,
  at: Moment,
  entered: Signature,
) {
  if not protocol.positions.has(position) {
    fail error.with_field(error.bad_request("isn't one of the destination's"), "position")
  }

  @check_time(at, entered.at)
  test = @unused_pass(probe) else fail error.conflict(
    "a probe has to pass an ice test before each placement",
    code: "not_tested",
  )
  correction = @tests[test].correction else panic("it passed")
  for edit placement in @placements {
    if placement.position == position and placement.removed_at is none { placement.removed_at = at }
  }

  @placements.push(Placement { position, probe, test, correction, at, entered })
}

// Returns the probe's latest test, if it passed and hasn't been placed since.
fn Probes.unused_pass(self, probe: Str) -> Size? {
  latest = try @tests.find_last_where(test => test.probe == probe)
  is_used = @placements.any(placement => placement.test == latest)
  if @tests[latest].correction is none or is_used { none } else { latest }
}

fn Probes.check_time(self, at: Moment, now: Moment) {
  if at > now {
    fail error.with_field(error.bad_request("is in the future"), "at")
  }

  if @tests.any(test => test.at > at) or @placements.any(placement => placement.at > at) {
    fail error.conflict("tests and placements have to be entered in order", code: "out_of_order")
  }
}

// The probes that are ready to be placed.
pub fn Probes.spares(self) -> List<Name> {
  Set.of(@tests.map(test => test.probe)).keys().filter(probe => @unused_pass(probe) is not none)
}

// The positions that have no valid probe now.
pub fn Probes.vacancies(self, protocol: Protocol) -> List<Name> {
  protocol.positions.filter(position => not @placements.any(placement => {
    placement.position == position
      and placement.removed_at is none
      and placement.faulty_from is none
  }))
}
