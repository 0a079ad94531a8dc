// One lot of fruit's way through a destination's protocol.
import json { Json }
import ./probes { Probes }
import ./protocol { Name, Protocol, Schedule }
import ./signature { Signature }
import ./stretch { Progress, Sample, Terms }

pub type Label = Text
  where not it.is_blank() and it.size <= 200, "must be 1 to 200 bytes, and not blank"

// What's settled when a treatment is opened. The protocol is a copy of the destination's.
pub data Plan {
  lot: Label,
  fruit: Label,
  destination: Name,
  protocol: Protocol,
  first_schedule: Schedule,
  opened: Signature,
}

pub data Treatment { plan: Plan, probes: Probes = Probes() }

pub fn Treatment.schedule(self) -> Schedule { @plan.first_schedule }

pub fn Treatment.terms(self) -> Terms { stretch.terms(@plan.protocol, @schedule()) }

// What a stretch has earned toward a schedule.
pub data Credit { from: Moment?, through: Moment?, minutes: Int, remaining_minutes: Int }
pub Credit is Json

pub fn credit(progress: Progress, samples: [Sample], terms: Terms) -> Credit {
  Credit {
    from: progress.stretch.map(found => samples[found.first].at),
    through: progress.stretch.map(found => samples[found.last].at),
    minutes: progress.minutes,
    remaining_minutes: max(terms.required_minutes() - progress.minutes, 0),
  }
}
