// Tells an inspector where a treatment stands, and what to do next.
import json { Json }
import ./protocol { Protocol, Schedule }
import ./treatment { Treatment }

pub type Stage = test_probes

pub data Guide {
  id: Text,
  stage: Stage,
  instruction: Text,
  lot: Text,
  fruit: Text,
  destination: Text,
  schedule: Schedule,
  protocol: Protocol,
}

pub Guide is Json

pub fn describe(id: Str, treatment: Treatment) -> Guide {
  plan = treatment.plan
  stage = Stage.test_probes
  Guide {
    id,
    stage,
    instruction: instruction(stage, treatment),
    lot: plan.lot,
    fruit: plan.fruit,
    destination: plan.destination,
    schedule: treatment.schedule(),
    protocol: plan.protocol,
  }
}

fn instruction(stage: Stage, treatment: Treatment) -> Text {
  protocol = treatment.plan.protocol
  match stage {
    :test_probes => "Test a probe in ice water for each of: {protocol.positions.join(", ")}. "
      + "It has to read within {protocol.max_probe_error} °C of zero at least twice."
  }
}
