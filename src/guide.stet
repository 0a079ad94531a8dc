// Tells an inspector where a treatment stands, and what to do next.
import json { Json }
import ./probes { IceTest, Placement }
import ./protocol { Protocol, Schedule }
import ./stretch { Progress, Sample }
import ./treatment { Credit, Treatment }

pub type Stage = test_probes | place_probes | precool | hold_cold | issue_record

pub data Guide {
  id: Text,
  stage: Stage,
  instruction: Text,
  credit: Credit,
  lot: Text,
  fruit: Text,
  destination: Text,
  schedule: Schedule,
  protocol: Protocol,
  ice_tests: List<IceTest>,
  placements: List<Placement>,
}

pub Guide is Json

pub fn describe(id: Str, current: Treatment, samples: [Sample]) -> Guide {
  plan = current.plan
  progress = stretch.follow(samples, current.terms())
  credit = treatment.credit(progress, samples, current.terms())
  stage = stage_of(current, progress)
  Guide {
    id,
    stage,
    instruction: instruction(stage, current, credit),
    credit,
    lot: plan.lot,
    fruit: plan.fruit,
    destination: plan.destination,
    schedule: current.schedule(),
    protocol: plan.protocol,
    ice_tests: current.probes.tests,
    placements: current.probes.placements,
  }
}

fn stage_of(current: Treatment, progress: Progress) -> Stage {
  if progress.qualifies(current.terms()) { return :issue_record }
  vacancies = current.probes.vacancies(current.plan.protocol)
  if vacancies.size > current.probes.spares().size { return :test_probes }
  if not vacancies.is_empty() { return :place_probes }
  if progress.stretch is none { :precool } else { :hold_cold }
}

fn instruction(stage: Stage, current: Treatment, credit: Credit) -> Text {
  (protocol, schedule) = (current.plan.protocol, current.schedule())
  (vacancies, spares) = (current.probes.vacancies(protocol), current.probes.spares())
  match stage {
    :test_probes =>
      "Test {(vacancies.size - spares.size).with_noun("probe", "probes")} in ice water, "
        + "for {vacancies.join(", ")}. Take at least two readings of each, which all have to be "
        + "within {protocol.max_probe_error} °C of zero."
    :place_probes => "Place a probe at {vacancies.join(", ")}. Ready: {spares.join(", ")}."
    :precool => "Precool the fruit, and submit readings. Credit begins once every probe is at or "
      + "below {min(protocol.precool_to, schedule.limit)} °C."
    :hold_cold => "Keep every probe at or below {schedule.limit} °C for another {spell_out(credit.remaining_minutes)}. "
      + "Readings have to be at most {protocol.max_gap_minutes} min apart."
    :issue_record => "The cold spell is complete. Issue the treatment record."
  }
}

fn spell_out(minutes: Int) -> Text {
  "{minutes / 1_440} d {minutes / 60 % 24} h {minutes % 60} min"
}
