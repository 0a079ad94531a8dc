// Tells an inspector where a treatment stands, and what to do next.
import json { Json }
import ./probes { IceTest, Placement }
import ./protocol { Protocol, Schedule }
import ./treatment { Treatment }

pub type Stage = test_probes | place_probes | precool

pub data Guide {
  id: Text,
  stage: Stage,
  instruction: Text,
  lot: Text,
  fruit: Text,
  destination: Text,
  schedule: Schedule,
  protocol: Protocol,
  ice_tests: List<IceTest>,
  placements: List<Placement>,
}

pub Guide is Json

pub fn describe(id: Str, treatment: Treatment) -> Guide {
  plan = treatment.plan
  stage = stage_of(treatment)
  Guide {
    id,
    stage,
    instruction: instruction(stage, treatment),
    lot: plan.lot,
    fruit: plan.fruit,
    destination: plan.destination,
    schedule: treatment.schedule(),
    protocol: plan.protocol,
    ice_tests: treatment.probes.tests,
    placements: treatment.probes.placements,
  }
}

fn stage_of(treatment: Treatment) -> Stage {
  vacancies = treatment.probes.vacancies(treatment.plan.protocol)
  if vacancies.size > treatment.probes.spares().size { return :test_probes }
  if not vacancies.is_empty() { return :place_probes }
  :precool
}

fn instruction(stage: Stage, treatment: Treatment) -> Text {
  (protocol, schedule) = (treatment.plan.protocol, treatment.schedule())
  (vacancies, spares) = (treatment.probes.vacancies(protocol), treatment.probes.spares())
  match stage {
    :test_probes =>
      "Test {(vacancies.size - spares.size).with_noun("probe", "probes")} in ice water, "
        + "for {vacancies.join(", ")}. Take at least two readings of each, which all have to be "
        + "within {protocol.max_probe_error} °C of zero."
    :place_probes => "Place a probe at {vacancies.join(", ")}. Ready: {spares.join(", ")}."
    :precool => "Precool the fruit, and submit readings. Credit begins once every probe is at or "
      + "below {min(protocol.precool_to, schedule.limit)} °C."
  }
}
