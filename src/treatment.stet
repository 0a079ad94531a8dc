// One lot of fruit's way through a destination's protocol.
import ./probes { Probes }
import ./protocol { Name, Protocol, Schedule }
import ./signature { Signature }

pub type Label = Text
  where not it.is_blank() and it.size <= 200, "must be 1 to 200 bytes, and not blank"

// What's settled when a treatment is opened. The protocol is a copy of the destination's.
pub data Plan {
  lot: Label,
  fruit: Label,
  destination: Name,
  protocol: Protocol,
  first_schedule: Schedule,
  opened: Signature,
}

pub data Treatment { plan: Plan, probes: Probes = Probes() }

pub fn Treatment.schedule(self) -> Schedule { @plan.first_schedule }
