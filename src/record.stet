// The treatment record, which says that a lot has met its destination's schedule.
import error
import json { Json }
import ./kept_file { KeptFile }
import ./probes { IceTest, Placement }
import ./protocol { Degrees, Protocol, Schedule }
import ./signature { Signature }
import ./stretch { Sample, Terms }
import ./treatment { Decision, Treatment }

// This is stored whole, so that no later change to the program can alter what was certified.
pub data Record {
  treatment: Text,
  lot: Text,
  fruit: Text,
  destination: Text,
  schedule: Schedule,
  from: Moment,
  through: Moment,
  minutes: Int,
  warmest: Degrees,  // Of any probe during the stretch, corrected and rounded up.
  issued: Signature,
  protocol: Protocol,
  ice_tests: List<IceTest>,
  placements: List<Placement>,
  decisions: List<Decision>,
  files: List<KeptFile>? = none,  // This is left out of a record from before files were kept.
}

pub Record is Json

pub fn issue(
  id: Str,
  current: Treatment,
  samples: [Sample],
  files: [KeptFile],
  issued: Signature,
) -> Record {
  claim if succeeds { result.quotes(id, current) }

  // What the record says of the cold spell is true of the samples, by the rules that it quotes.
  claim if succeeds { is_borne_out(result, samples) }

  // Fruit that has met its schedule gets its record, once any break has been decided.
  claim succeeds
    == (current.progress(samples).minutes >= current.schedule().days * 1_440
      and current.open_break(current.progress(samples)) is none)

  claim if fails and current.progress(samples).minutes >= current.schedule().days * 1_440 {
    fails error.Error { code: "undecided", .. }
  }

  progress = current.progress(samples)
  if not progress.qualifies(current.terms()) {
    fail error.conflict("the cold spell isn't complete", code: "not_complete")
  }

  if current.open_break(progress) is not none {
    fail error.conflict("an earlier break still needs a decision", code: "undecided")
  }

  found = progress.stretch else panic("only a stretch earns credit")
  during = samples[found.first..found.last + 1]
  Record {
    treatment: id,
    lot: current.plan.lot,
    fruit: current.plan.fruit,
    destination: current.plan.destination,
    schedule: current.schedule(),
    from: samples[found.first].at,
    through: samples[found.last].at,
    minutes: progress.minutes,
    warmest: during.filter_map(sample => sample.warmest()).max()
      else panic("its ends are complete"),
    issued,
    protocol: current.plan.protocol,
    ice_tests: current.probes.tests,
    placements: current.probes.placements,
    decisions: current.decisions,
    files: copy files,
  }
}

// Whether all that the record says of the lot, its rules, its probes and its decisions is so.
pub fn Record.quotes(self, id: Str, closed: Treatment) -> Bool {
  plan = closed.plan
  @treatment == id
    and (@lot == plan.lot and @fruit == plan.fruit and @destination == plan.destination)
    and (@protocol == plan.protocol and @schedule == closed.schedule())
    and (@ice_tests == closed.probes.tests and @placements == closed.probes.placements)
    and @decisions == closed.decisions
}

pub spec fn is_borne_out(issued: Record, samples: [Sample]) -> Bool {
  terms = Terms {
    limit: issued.schedule.limit,
    days: issued.schedule.days,
    precool_to: issued.protocol.precool_to,
    max_gap_minutes: issued.protocol.max_gap_minutes,
  }

  issued.through - issued.from >= issued.schedule.days * 24h
    and issued.minutes == (issued.through - issued.from) / 1m
    and any last in 0..samples.size {
      any first in 0..last {
        samples[first].at == issued.from
          and samples[last].at == issued.through
          and stretch.is_unbroken(samples, first, last, terms)
          and is_warmest(issued.warmest, samples, first, last)
      }
    }
}

pub spec fn is_warmest(top: Degrees, samples: [Sample], first: Int, last: Int) -> Bool {
  0 <= first <= last < samples.size
    and (every index in first..=last { stretch.is_valid_and_cold(samples[index], top) })
    and any index in first..=last {
      samples[index].evidence is :complete(value) | :partial(some(value)) and value == top
    }
}
