// Finds the stretch of readings that earns credit under a schedule.
import json { Json }
import ./protocol { Days, Degrees, GapMinutes, Protocol, Schedule }

// What one reading shows. Each temperature is the warmest probe's, corrected and rounded up.
pub type Evidence =
  | complete(Degrees)  // Every required probe is valid and gave a value.
  | partial(Degrees?)  // Every required probe is valid, but some gave no value.
  | invalid            // A position has no valid probe.

pub data Sample { at: Moment, evidence: Evidence }

pub fn Sample.warmest(self) -> Degrees? {
  match @evidence {
    :complete(warmest) => warmest
    :partial(warmest) => warmest
    :invalid => none
  }
}

pub data Terms { limit: Degrees, days: Days, precool_to: Degrees, max_gap_minutes: GapMinutes }

pub fn terms(protocol: Protocol, schedule: Schedule) -> Terms {
  Terms {
    limit: schedule.limit,
    days: schedule.days,
    precool_to: protocol.precool_to,
    max_gap_minutes: protocol.max_gap_minutes,
  }
}

pub fn Terms.required_minutes(self) -> Int { @days * 24 * 60 }

// The positions of a stretch's first and last complete samples.
pub data Stretch { first: Size, last: Size }

pub type Cause = warm_spell | missing_data | invalid_probe

// `at` is the time of the sample that showed the break.
pub data Break { cause: Cause, at: Moment }
pub Break is Json

pub data Progress {
  stretch: Stretch? = none,   // The first that's long enough, or else the one that's running.
  minutes: Int = 0,           // What that stretch has earned.
  last_break: Break? = none,  // The latest break before it.
}

pub fn Progress.qualifies(self, terms: Terms) -> Bool { @minutes >= terms.required_minutes() }

// Stops at the first stretch that qualifies, since the fruit is treated from then on.
pub fn follow(samples: [Sample], terms: Terms) -> Progress {
  // Credit is exactly the whole minutes of one unbroken stretch.
  claim is_earned(result, samples, terms)

  // No stretch that's long enough is overlooked.
  claim if is_in_order(samples) and not result.qualifies(terms) {
    none_qualifies(samples, samples.size, terms)
  }

  // Nor is an earlier one.
  claim if is_in_order(samples) and result.qualifies(terms) and result.stretch is some(found) {
    none_qualifies(samples, found.last, terms)
  }

  // A buyer is never told of cold that nobody measured.
  claim if result.stretch is some(found) { is_vouched_for(samples, found, terms) }

  var progress = Progress {}
  for index, sample in samples {
    // The credit so far is earned, and is still short of the schedule.
    invariant is_earned(progress, samples, terms) and progress.minutes < terms.days * 1_440
    invariant if progress.stretch is some(running) {
      running.last < index
        and holds_until(samples, running.first, index, terms)
        and last_complete_before(samples, index) == samples[running.last].at
    }

    invariant every first in 0..index {
      if holds_until(samples, first, index, terms) {
        progress.stretch is some(running) and running.first <= first
      }
    }

    if progress.stretch is some(stretch) {
      if break_cause(sample, samples[stretch.last].at, terms) is some(cause) {
        progress = Progress { last_break: Break { cause, at: sample.at } }
      } else if sample.evidence is :complete(_) {
        progress.stretch = Stretch { first: stretch.first, last: index }
        progress.minutes = (sample.at - samples[stretch.first].at) / 1m
        if progress.qualifies(terms) { return progress }
      }
    }

    // The sample that ends a long gap may itself begin the next stretch.
    if progress.stretch is none and is_precooled(sample, terms) {
      progress.stretch = Stretch { first: index, last: index }
    }
  }

  progress
}

fn is_precooled(sample: Sample, terms: Terms) -> Bool {
  sample.evidence is :complete(warmest) and warmest <= min(terms.precool_to, terms.limit)
}

fn break_cause(sample: Sample, last_complete: Moment, terms: Terms) -> Cause? {
  if sample.at - last_complete > terms.max_gap_minutes * 1m { return :missing_data }
  match sample.evidence {
    :invalid => :invalid_probe
    :complete(warmest) | :partial(some(warmest)) if warmest > terms.limit => :warm_spell
    :complete(_) | :partial(_) => none
  }
}

// The rest of this file states the rules for the claims. It shares no code with the search.

pub spec fn is_in_order(samples: [Sample]) -> Bool {
  every later in 0..samples.size {
    every earlier in 0..later { samples[earlier].at < samples[later].at }
  }
}

pub spec fn is_valid_and_cold(sample: Sample, limit: Degrees) -> Bool {
  match sample.evidence {
    :complete(warmest) | :partial(some(warmest)) => warmest <= limit
    :partial(none) => true
    :invalid => false
  }
}

spec fn last_complete_before(samples: [Sample], index: Int) -> Moment? {
  if index <= 0 or index > samples.size { return none }
  previous = samples[index - 1]
  if previous.evidence is :complete(_) {
    previous.at
  } else {
    last_complete_before(samples, index - 1)
  }
}

spec fn keeps_stretch(samples: [Sample], index: Int, terms: Terms) -> Bool {
  0 <= index < samples.size
    and is_valid_and_cold(samples[index], terms.limit)
    and last_complete_before(samples, index) is some(previous)
    and samples[index].at.micros() - previous.micros() <= terms.max_gap_minutes * 60_000_000
}

// The fruit is precooled at `first`, and nothing before `end` breaks the stretch.
spec fn holds_until(samples: [Sample], first: Int, end: Int, terms: Terms) -> Bool {
  0 <= first < end <= samples.size
    and samples[first].evidence is :complete(warmest)
    and warmest <= terms.precool_to
    and warmest <= terms.limit
    and every index in first + 1..end { keeps_stretch(samples, index, terms) }
}

pub spec fn is_unbroken(samples: [Sample], first: Int, last: Int, terms: Terms) -> Bool {
  holds_until(samples, first, last + 1, terms) and samples[last].evidence is :complete(_)
}

spec fn whole_minutes(from: Moment, through: Moment) -> Int {
  (through.micros() - from.micros()) / 60_000_000
}

spec fn is_earned(progress: Progress, samples: [Sample], terms: Terms) -> Bool {
  Stretch { first, last } = progress.stretch else return progress.minutes == 0
  is_unbroken(samples, first, last, terms)
    and progress.minutes == whole_minutes(samples[first].at, samples[last].at)
}

spec fn none_qualifies(samples: [Sample], end: Int, terms: Terms) -> Bool {
  every last in 0..end {
    every first in 0..last {
      if is_unbroken(samples, first, last, terms) {
        whole_minutes(samples[first].at, samples[last].at) < terms.days * 1_440
      }
    }
  }
}

// At any moment of the stretch, every probe had been seen cold no more than one gap earlier.
spec fn is_vouched_for(samples: [Sample], found: Stretch, terms: Terms) -> Bool {
  found.first <= found.last < samples.size and every moment: Moment {
    if samples[found.first].at <= moment <= samples[found.last].at {
      any index in found.first..=found.last {
        samples[index].evidence is :complete(warmest)
          and warmest <= terms.limit
          and 0s <= moment - samples[index].at <= terms.max_gap_minutes * 1m
      }
    }
  }
}

// Sample `index` comes no more than one gap after a complete one from `first` on.
pub spec fn is_in_time(samples: [Sample], first: Int, index: Int, terms: Terms) -> Bool {
  0 <= first and index < samples.size and any earlier in first..index {
    samples[earlier].evidence is :complete(_)
      and samples[index].at.micros() - samples[earlier].at.micros()
        <= terms.max_gap_minutes * 60_000_000
  }
}

// Restates `is_unbroken` without its recursion.
pub proof fn unbroken_means(samples: [Sample], first: Int, last: Int, terms: Terms) {
  require is_in_order(samples), 0 <= first <= last < samples.size
  claim is_unbroken(samples, first, last, terms)
    == (samples[first].evidence is :complete(_)
      and samples[last].evidence is :complete(_)
      and is_valid_and_cold(samples[first], terms.precool_to)
      and (every index in first..=last { is_valid_and_cold(samples[index], terms.limit) })
      and every index in first + 1..=last { is_in_time(samples, first, index, terms) })

  if samples[first].evidence is :complete(_) {
    prove every index in first + 1..=last {
      keeps_stretch(samples, index, terms)
        == (is_valid_and_cold(samples[index], terms.limit)
          and is_in_time(samples, first, index, terms))
    }
  }
}
