// Finds the stretch of readings that earns credit under a schedule.
import ./protocol { Days, Degrees, GapMinutes, Protocol, Schedule }

// What one reading shows. Each temperature is the warmest probe's, after correction.
pub type Evidence =
  | complete(Degrees)  // Every required probe is valid and gave a value.
  | partial(Degrees?)  // Every required probe is valid, but some gave no value.
  | invalid            // A position has no valid probe.

pub data Sample { at: Moment, evidence: Evidence }

pub data Terms { limit: Degrees, days: Days, precool_to: Degrees, max_gap_minutes: GapMinutes }

pub fn terms(protocol: Protocol, schedule: Schedule) -> Terms {
  Terms {
    limit: schedule.limit,
    days: schedule.days,
    precool_to: protocol.precool_to,
    max_gap_minutes: protocol.max_gap_minutes,
  }
}

pub fn Terms.required_minutes(self) -> Int { @days * 24 * 60 }

// The positions of a stretch's first and last complete samples.
pub data Stretch { first: Size, last: Size }

pub type Cause = warm_spell | missing_data | invalid_probe

// `at` is the time of the reading that showed the break.
pub data Break { cause: Cause, at: Moment }

pub data Progress {
  stretch: Stretch? = none,   // The first that's long enough, or else the one that's running.
  minutes: Int = 0,           // What that stretch has earned.
  last_break: Break? = none,  // The latest break before it.
}

pub fn Progress.qualifies(self, terms: Terms) -> Bool { @minutes >= terms.required_minutes() }

// Stops at the first stretch that qualifies, since the fruit is treated from then on.
pub fn follow(samples: [Sample], terms: Terms) -> Progress {
  var progress = Progress {}
  for index, sample in samples {
    if progress.stretch is some(stretch) {
      if break_cause(sample, samples[stretch.last].at, terms) is some(cause) {
        progress = Progress { last_break: Break { cause, at: sample.at } }
      } else if sample.evidence is :complete(_) {
        progress.stretch = Stretch { first: stretch.first, last: index }
        progress.minutes = (sample.at - samples[stretch.first].at) / 1m
        if progress.qualifies(terms) { return progress }
      }
    }

    // The sample that ends a long gap may itself begin the next stretch.
    if progress.stretch is none and is_precooled(sample, terms) {
      progress.stretch = Stretch { first: index, last: index }
    }
  }

  progress
}

fn is_precooled(sample: Sample, terms: Terms) -> Bool {
  sample.evidence is :complete(warmest) and warmest <= min(terms.precool_to, terms.limit)
}

fn break_cause(sample: Sample, last_complete: Moment, terms: Terms) -> Cause? {
  if sample.at - last_complete > terms.max_gap_minutes * 1m { return :missing_data }
  match sample.evidence {
    :invalid => :invalid_probe
    :complete(warmest) | :partial(some(warmest)) if warmest > terms.limit => :warm_spell
    :complete(_) | :partial(_) => none
  }
}
