// Says what's true of a treatment's saved readings, for the claims. None of this is ever run.
part proofs/facts

import ./probe_reading { Reading, includes }
import ./probes { Placement, Probes }
import ./protocol { Degrees, Protocol, Schedule }
import ./record { Record }
import ./samples
import ./state { ReadingTable }
import ./stretch { Sample, Terms }
import ./treatment { Treatment }

// What's saved about one treatment's fruit. It doesn't depend on the schedule.
pub data Facts { protocol: Protocol, probes: Probes, readings: ReadingTable, id: Text }

pub spec fn of(id: Str, current: Treatment, readings: ReadingTable) -> Facts {
  Facts { protocol: current.plan.protocol, probes: current.probes, readings, id }
}

pub spec fn Facts.reading(self, at: Moment) -> Reading? {
  saved = try @readings.row((@id, at))
  Reading { at, values: saved.values }
}

// A probe is marked as faulty from its first implausible value, and otherwise only if it failed a
// retest. The rest of this file relies on those marks, and `State.rules` proves that they're right.
pub spec fn Facts.explain_faults(self) -> Bool {
  opaque
  (every at: Moment {
    if @reading(at) is some(reading) { @probes.have_marked(@protocol, reading) }
  }) and every placement in @probes.placements { @has_cause(placement) }
}

// Changing the table from `before` to `after` leaves every other treatment's faults explained.
pub spec fn keep_others(before: ReadingTable, after: ReadingTable, id: Str) -> Bool {
  every other: Text {
    every current: Treatment {
      if other != id and of(other, current, before).explain_faults() {
        of(other, current, after).explain_faults()
      }
    }
  }
}

spec fn Facts.has_cause(self, placement: Placement) -> Bool {
  fault = placement.faulty_from else return true
  @probes.failed_retest(placement)
    or (@reading(fault) is some(reading) and @probes.is_implausible(placement, @protocol, reading))
}

pub spec fn Facts.is_complete(self, at: Moment) -> Bool {
  @reading(at) is some(reading) and @probes.all_report(@protocol, reading)
}

// Every position had a valid probe at that moment, and none was implausible or above `limit`.
pub spec fn Facts.is_within(self, limit: Degrees, at: Moment) -> Bool {
  @probes.cover(@protocol, at)
    and if @reading(at) is some(reading) {
      @probes.none_above(limit, @protocol, reading) and @probes.none_too_cold(@protocol, reading)
    } else {
      true
    }
}

pub spec fn Facts.was_read_lately(self, from: Moment, at: Moment) -> Bool {
  any earlier: Moment {
    from <= earlier < at
      and at.micros() - earlier.micros() <= @protocol.max_gap_minutes * 60_000_000
      and @is_complete(earlier)
  }
}

// Rules 1 to 3: the fruit was precooled at `from`, and nothing broke the stretch until `through`.
pub spec fn Facts.stayed_cold(self, limit: Degrees, from: Moment, through: Moment) -> Bool {
  from <= through
    and @is_complete(from)
    and @is_complete(through)
    and @is_within(@protocol.precool_to, from)
    and (every at: Moment {
      if from <= at <= through { @is_within(limit, at) }
    })
    and every at: Moment {
      if from < at <= through { @was_read_lately(from, at) }
    }
}

pub spec fn Facts.have_cold_spell(self, schedule: Schedule) -> Bool {
  any from: Moment {
    any through: Moment {
      through - from >= schedule.days * 24h and @stayed_cold(schedule.limit, from, through)
    }
  }
}

// A valid probe measured a value that rounds up to `top` during that time, and none measured more.
pub spec fn Facts.is_warmest(self, top: Degrees, from: Moment, through: Moment) -> Bool {
  (every at: Moment {
    if from <= at <= through { @is_within(top, at) }
  })
    and any at: Moment {
      from <= at <= through
        and @reading(at) is some(reading)
        and @probes.any_at(top, @protocol, reading)
    }
}

// What the record says of the cold spell is true.
pub spec fn Facts.bear_out(self, issued: Record) -> Bool {
  @stayed_cold(issued.schedule.limit, issued.from, issued.through)
    and issued.through - issued.from >= issued.schedule.days * 24h
    and issued.minutes == (issued.through - issued.from) / 1m
    and @is_warmest(issued.warmest, issued.from, issued.through)
}

// The samples are in order, with one for each saved reading and each lapse, and no others.
pub spec fn Facts.match_samples(self, found: [Sample]) -> Bool {
  stretch.is_in_order(found)
    and samples.has_every_lapse(found, @protocol, @probes)
    and (every at: Moment {
      if @reading(at) is not none { samples.has_sample_at(found, at) }
    })
    and every sample in found {
      match @reading(sample.at) {
        some(reading) => samples.shows(sample, @protocol, @probes, reading)
        none => samples.is_lapse(sample, @protocol, @probes)
      }
    }
}

// Under any schedule, credit is the whole minutes of a stretch that the saved readings bear out.
pub proof fn credit_is_earned(saved: Facts, found: [Sample], schedule: Schedule) {
  require saved.match_samples(found)

  spec terms = stretch.terms(saved.protocol, schedule)
  spec credit = treatment.credit(stretch.follow(found, terms), found, terms)
  claim if credit.from is some(from) and credit.through is some(through) {
    saved.stayed_cold(schedule.limit, from, through) and credit.minutes == (through - from) / 1m
  } else {
    credit.minutes == 0
  }

  claim credit.remaining_minutes == max(schedule.days * 1_440 - credit.minutes, 0)

  if stretch.follow(found, terms).stretch is some(ends) {
    unbroken_is_cold(saved, found, ends.first, ends.last, terms)
  }
}

// Rule 4: if the saved readings have a full cold spell anywhere, it's found.
pub proof fn cold_spell_is_found(saved: Facts, found: [Sample], schedule: Schedule) {
  require saved.match_samples(found), saved.have_cold_spell(schedule)

  spec terms = stretch.terms(saved.protocol, schedule)
  claim stretch.follow(found, terms).minutes >= schedule.days * 1_440

  prove every last in 0..found.size {
    every first in 0..last {
      if saved.stayed_cold(terms.limit, found[first].at, found[last].at) {
        stretch.is_unbroken(found, first, last, terms)
      }
    }
  } by {
    cold_is_unbroken(saved, found, first, last, terms)
  }
}
