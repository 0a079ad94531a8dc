// A treatment's probes: how each did in ice water, and where and when it was in the fruit.
part probes/store_checks, probes/specs, proofs/probes

import error
import json { Json }
import server/store
import ./probe_reading { Reading, Values }
import ./protocol { Celsius, Degrees, Name, Protocol, Tolerance }
import ./signature { Signature }
import ./temperature { rounds_up_to, steps_in }

const max_tests = 100

pub type IceReadings = List<Celsius> where 2 <= it.size <= 10, "must be 2 to 10 temperatures"

// `correction` is added to what the probe reports. It's none if the probe failed.
pub data IceTest {
  probe: Name,
  readings: IceReadings,
  correction: Degrees?,
  at: Moment,
  entered: Signature,
}

pub IceTest is Json { writes_null = true }

// One stay of a probe in the fruit.
pub data Placement {
  position: Name,
  probe: Name,
  test: Size,           // Which of the ice tests vouches for it.
  correction: Degrees,  // That test's, or the probe's next test's if that passed and is higher.
  at: Moment,
  entered: Signature,
  removed_at: Moment? = none,
  faulty_from: Moment? = none,
}

pub Placement is Json

pub type Probes {
  pub readonly tests: List<IceTest> = [],
  pub readonly placements: List<Placement> = [],
  pub readonly last_reading_at: Moment? = none,
}
  // A probe is only placed after passing a test, and is corrected as that test found, unless its
  // next found a higher correction.
  // allow(slow-guard): there are at most 100 tests, and a placement for each.
  claim every placement in @placements {
    placement.test < @tests.size
      and @tests[placement.test].probe == placement.probe
      and @tests[placement.test].correction is some(first)
      and first <= placement.correction
      and (first == placement.correction or any index, test in @tests {
        test.correction == placement.correction and placement.is_next_test(@tests, index)
      })
  }
  // A probe is out of the fruit once another takes its position. The two didn't share a test.
  // allow(slow-guard): there are at most 100 tests, and a placement for each.
  claim every later in 0..@placements.size {
    every earlier in 0..later {
      @placements[earlier].test != @placements[later].test
        and (@placements[earlier].position != @placements[later].position
          or is_marked_by(@placements[earlier].removed_at, @placements[later].at))
    }
  }
  // It's also out once it's tested again. If it fails, it was faulty from the start.
  // allow(slow-guard): there are at most 100 tests, and a placement for each.
  claim every placement in @placements {
    every index, test in @tests {
      if index > placement.test and test.probe == placement.probe {
        is_marked_by(placement.removed_at, test.at)
          and (test.correction is not none or placement.faulty_from == placement.at)
      }
    }
  }
  // Nothing else takes it out.
  // allow(slow-guard): there are at most 100 tests, and a placement for each.
  claim every index, placement in @placements {
    if placement.removed_at is some(removed) {
      (any later, next in @placements {
        later > index and next.position == placement.position and next.at == removed
      })
        or any later, test in @tests {
          later > placement.test and test.probe == placement.probe and test.at == removed
        }
    }
  }

pub Probes is store.Row

pub fn Probes.new() -> Probes { Probes {} }

// Ice water is at 0 °C. The lowest reading sets the correction, since that makes the fruit look
// warmest.
fn correction_from(readings: IceReadings, tolerance: Tolerance) -> Degrees? {
  claim (result is not none) == every reading in readings { -tolerance <= reading <= tolerance }

  // A correction never makes the fruit look colder than any of the ice readings would.
  claim if result is some(correction) {
    readings.has(-correction) and every reading in readings { reading + correction >= 0 }
  }

  if readings.any(reading => reading < -tolerance or reading > tolerance) { return none }
  -(readings.min() else panic("a test has readings"))
}

// Testing a probe takes it out of the fruit. If it fails, nobody knows when it began to drift, so
// none of its readings count.
pub fn Probes.add_test(
  edit self,
  protocol: Protocol,
  probe: Name,
  readings: IceReadings,
  at: Moment,
  entered: Signature,
) {
  claim if succeeds {
    @tests.last()?.correction == correction_from(readings, protocol.max_probe_error)
  }

  claim if succeeds and correction_from(readings, protocol.max_probe_error) is none {
    every placement in @placements {
      if placement.probe == probe { placement.faulty_from == placement.at }
    }
  }

  claim @keeps_history(old self) and @leaves_readings_alone(old self)
  claim if succeeds { @heed_retests() }

  @check_time(at, entered.at)
  if @tests.size >= max_tests {
    fail error.conflict("a treatment has at most {max_tests} ice tests", code: "too_many")
  }

  correction = correction_from(readings, protocol.max_probe_error)
  @tests.push(IceTest { probe, readings, correction, at, entered })
  for edit placement in @placements {
    if placement.probe != probe { continue }
    if placement.removed_at is none { placement.removed_at = at }
    if correction is none { placement.faulty_from = placement.at }
  }

  @apply_retests()
}

// A probe may have drifted at any time between two tests. So its whole stay is corrected by
// whichever of them makes the fruit look warmer.
pub fn Probes.apply_retests(edit self) {
  claim @heed_retests()

  // Only corrections change, and none is lowered.
  claim @tests == old @tests
    and @last_reading_at == old @last_reading_at
    and @placements.size == old @placements.size
  claim every index, was in old @placements {
    @placements[index] == Placement { ..was, correction: @placements[index].correction }
      and @placements[index].correction >= was.correction
  }

  for edit placement in @placements {
    for index, test in @tests {
      if index <= placement.test or test.probe != placement.probe { continue }
      if test.correction is some(found) { placement.correction = max(placement.correction, found) }
      break  // Only the next test counts.
    }
  }
}

// The correction that the stay began with, whatever a retest has shown since.
pub fn Placement.first_correction(self, tests: [IceTest]) -> Degrees {
  tests[@test].correction else panic("a probe is only placed after it passes")
}

// Replaces any probe that's in that position.
pub fn Probes.place(
  edit self,
  protocol: Protocol,
  position: Name,
  probe: Name,
  at: Moment,
  entered: Signature,
) {
  claim @keeps_history(old self) and @leaves_readings_alone(old self)
  claim if (old self).heed_retests() { @heed_retests() }

  if not protocol.positions.has(position) {
    fail error.with_field(error.bad_request("isn't one of the destination's"), "position")
  }

  @check_time(at, entered.at)
  test = @unused_pass(probe) else fail error.conflict(
    "a probe has to pass an ice test before each placement",
    code: "not_tested",
  )
  correction = @tests[test].correction else panic("it passed")
  for edit placement in @placements {
    if placement.position == position and placement.removed_at is none { placement.removed_at = at }
  }

  @placements.push(Placement { position, probe, test, correction, at, entered })
}

// Returns the probe's latest test, if it passed and hasn't been placed since.
fn Probes.unused_pass(self, probe: Str) -> Size? {
  latest = try @tests.find_last_where(test => test.probe == probe)
  is_used = @placements.any(placement => placement.test == latest)
  if @tests[latest].correction is none or is_used { none } else { latest }
}

fn Probes.check_time(self, at: Moment, now: Moment) {
  if at > now {
    fail error.with_field(error.bad_request("is in the future"), "at")
  }

  if @tests.any(test => test.at > at) or @placements.any(placement => placement.at > at) {
    fail error.conflict("tests and placements have to be entered in order", code: "out_of_order")
  }

  // Otherwise a warm reading could be explained away by a swap or a kinder correction.
  if @last_reading_at is some(latest) and at <= latest {
    fail error.conflict("it has to come after the reading at {latest}", code: "out_of_order")
  }
}

// When each probe was first placed, if it ever was.
pub fn Probes.first_placements(self) -> Map<Name, Moment> {
  claim every placement in @placements {
    result.get(placement.probe) is some(first) and first <= placement.at
  }

  var first = Map<Name, Moment>()
  for placement in @placements {
    first[placement.probe] = min(first.get(placement.probe) else placement.at, placement.at)
  }

  first
}

// Whether both probes were in the fruit at one of these times, even if faulty.
pub fn Probes.were_in_together(self, one: Name, other: Name, times: [Moment]) -> Bool {
  // No time is overlooked at which both probes' values count.
  claim every at in times {
    if @counts(one, at) and @counts(other, at) { result }
  }

  ones = @placements.filter(placement => placement.probe == one)
  others = @placements.filter(placement => placement.probe == other)
  times.any(at => ones.any(stay => stay.is_in(at)) and others.any(stay => stay.is_in(at)))
}

// The probes that are ready to be placed.
pub fn Probes.spares(self) -> List<Name> {
  Set.of(@tests.map(test => test.probe)).keys().filter(probe => @unused_pass(probe) is not none)
}

// The positions that have no valid probe now.
pub fn Probes.vacancies(self, protocol: Protocol) -> List<Name> {
  protocol.positions.filter(position => not @placements.any(placement => {
    placement.position == position
      and placement.removed_at is none
      and placement.faulty_from is none
  }))
}

// Checks a reading that's new or has new values. A probe that reports an implausible value is
// faulty from then on.
pub fn Probes.note_reading(edit self, protocol: Protocol, reading: Reading, now: Moment) {
  claim @keeps_history(old self)
    and @tests == old @tests
    and @placements.size == old @placements.size
  claim if fails { identical(self, old self) }
  claim if (old self).heed_retests() { @heed_retests() }
  claim if succeeds { reading.at <= now and @takes_in(reading, protocol, old self) }

  at = reading.at
  if at > now {
    fail error.bad_request("the reading at {at} is in the future")
  }

  for probe, _ in reading.values {
    if not @placements.any(placement => placement.at <= at and placement.probe == probe) {
      fail error.conflict(
        "the reading at {at} names a probe that hadn't been placed",
        code: "not_placed",
      )
    }
  }

  @last_reading_at = max(@last_reading_at else at, at)
  for edit placement in @placements {
    if placement.is_valid(at) and placement.observe(protocol, @tests, reading) is :invalid {
      placement.faulty_from = at
    }
  }
}

// What a reading shows of one position. A temperature is corrected, and rounded up to a hundredth.
pub type Observation = measured(Degrees) | silent | invalid

pub fn Observation.temperature(self) -> Degrees? {
  if self is :measured(corrected) { corrected } else { none }
}

pub fn Probes.observe(self, protocol: Protocol, position: Str, reading: Reading) -> Observation {
  claim if result is :measured(corrected) {
    corrected >= protocol.lowest_plausible and any placement in @placements {
      vouches(placement, position, reading.at)
        and reading.values.get(placement.probe) is some(some(reported))
        and rounds_up_to(reported.steps + steps_in(placement.correction), corrected)
    }
  }

  claim if result is :silent {
    any placement in @placements {
      vouches(placement, position, reading.at)
        and reading.values.get(placement.probe) is not some(some(_))
    }
  }

  // A valid probe is believed, unless its value is implausible.
  claim every placement in @placements {
    if vouches(placement, position, reading.at) {
      match corrected_value(placement, reading.values) {
        none => result is :silent
        some(_) if @is_too_cold(placement, protocol, reading) => result is :invalid
        some(value) => result is :measured(corrected) and rounds_up_to(value, corrected)
      }
    }
  }

  placement = @valid_placement(position, reading.at) else return :invalid
  placement.observe(protocol, @tests, reading)
}

// The times at which a position was left without a valid probe.
pub fn Probes.lapses(self, protocol: Protocol) -> List<Moment> {
  claim every at in result { not @cover(protocol, at) }

  // However briefly a position is left without one, that's noticed.
  claim every earlier: Moment {
    every later: Moment {
      if earlier <= later and @cover(protocol, earlier) and not @cover(protocol, later) {
        any at in result { earlier < at <= later }
      }
    }
  }

  ends = @placements.filter_map(placement => placement.removed_at)
    + @placements.filter_map(placement => placement.faulty_from)
  prove every earlier: Moment {
    every later: Moment {
      if earlier <= later and @cover(protocol, earlier) and not @cover(protocol, later) {
        any at in ends { earlier < at <= later and not @cover(protocol, at) }
      }
    }
  } by {
    cover_ends_at_a_mark(self, protocol, ends, earlier, later)
  }

  ends.filter(at => protocol.positions.any(position => @valid_placement(position, at) is none))
}

fn Probes.valid_placement(self, position: Str, at: Moment) -> read Placement? {
  @placements.last_where(placement => placement.is_valid(at) and placement.position == position)
}

fn Placement.is_in(self, at: Moment) -> Bool {
  @at <= at and not (@removed_at is some(removed) and removed <= at)
}

fn Placement.is_valid(self, at: Moment) -> Bool {
  @is_in(at) and not (@faulty_from is some(fault) and fault <= at)
}

// A retest doesn't change which values are plausible, or it could clear a faulty probe.
fn Placement.observe(self, protocol: Protocol, tests: [IceTest], reading: Reading) -> Observation {
  some(some(reported)) = reading.values.get(@probe) else return :silent
  if reported.is_below(protocol.lowest_plausible - @first_correction(tests)) { return :invalid }
  :measured(reported.rounded_up() + @correction)
}
