// Tells an inspector where a treatment stands, and what to do next.
import json { Json }
import ./probes { IceTest, Placement }
import ./protocol { Protocol, Schedule }
import ./stretch { Break, Cause, Progress, Sample, Terms }
import ./treatment { Abandonment, AllowedSwitch, Choice, Credit, Decision, Treatment }

pub type Stage =
  | test_probes
  | place_probes
  | precool
  | hold_cold
  | decide
  | issue_record
  | recorded
  | abandoned

// One way to go on, with the credit that it keeps and the steps that it leaves.
pub data Offer { choice: Choice, schedule: Schedule, credit: Credit, steps_left: List<Stage> }

pub data Guide {
  id: Text,
  stage: Stage,
  instruction: Text,
  credit: Credit,
  open_break: Break?,
  offers: List<Offer>,
  lot: Text,
  fruit: Text,
  destination: Text,
  schedule: Schedule,
  protocol: Protocol,
  ice_tests: List<IceTest>,
  placements: List<Placement>,
  decisions: List<Decision>,
  abandonment: Abandonment?,
}

pub Guide is Json

pub fn describe(id: Str, current: Treatment, samples: [Sample]) -> Guide {
  spec found = current.progress(samples)
  spec is_finished = found.minutes >= current.schedule().days * 1_440

  // The guide and its offers work out credit in one way, so an offer's is what choosing it gives.
  claim result.schedule == current.schedule()
    and result.credit == credit_under(current.plan.protocol, result.schedule, samples)
  claim every offer in result.offers {
    offer.credit == credit_under(current.plan.protocol, offer.schedule, samples)
  }

  // After a break, it first offers a restart and each longer, warmer schedule.
  spec warmer =
    current.allowed_switches(found, samples).filter(allowed => allowed.is_longer_and_warmer)
  claim (result.stage is :decide)
    == (current.status is :open and current.open_break(found) is not none)
  claim if result.stage is :decide {
    result.offers.size >= 1 + warmer.size
      and result.offers[0].choice is :restart
      and result.offers[0].schedule == current.schedule()
      and every index, allowed in warmer {
        result.offers[index + 1].choice is :switch
          and result.offers[index + 1].schedule == allowed.schedule
      }
  }

  // Any other offer is an allowed switch to a schedule that's been met.
  spec after_break = if current.status is :open and current.open_break(found) is not none {
    1 + warmer.size
  } else {
    0
  }

  claim every index in after_break..result.offers.size {
    current.status is :open
      and result.offers[index].choice is :switch
      and current.may_switch_to(result.offers[index].schedule, found, samples)
      and current.can_finish_on(result.offers[index].schedule, samples)
  }

  // It says to issue the record only after a full cold spell, and never asks for one to be
  // repeated.
  claim if result.stage is :issue_record { is_finished }
  claim if is_finished and current.status is :open {
    result.stage is :issue_record
      or (result.offers.size == 1 and result.offers[0].steps_left == [:issue_record])
  }

  // Nor does it ask that of fruit whose treatment an allowed switch would finish.
  claim every schedule in current.plan.protocol.schedules {
    if current.status is :open and not is_finished and current.can_finish_on(schedule, samples) {
      any offer in result.offers {
        offer.choice is :switch
          and offer.schedule == schedule
          and offer.steps_left == [:issue_record]
      }
    }
  }

  plan = current.plan
  progress = current.progress(samples)
  credit = treatment.credit(progress, samples, current.terms())
  open_break = current.open_break(progress)
  stage: Stage = match current.status {
    :recorded => :recorded
    :abandoned => :abandoned
    :open if open_break is not none => :decide
    :open => steps_left(current, progress, current.terms())[0]
  }

  switches = if current.status is :open { current.allowed_switches(progress, samples) } else { [] }
  Guide {
    id,
    stage,
    instruction: probe_notice(current, credit)
      + instruction(stage, current, credit, open_break)
      + finish_notice(switches),
    credit,
    open_break,
    offers: offers(stage, current, switches, samples),
    lot: plan.lot,
    fruit: plan.fruit,
    destination: plan.destination,
    schedule: current.schedule(),
    protocol: plan.protocol,
    ice_tests: current.probes.tests,
    placements: current.probes.placements,
    decisions: current.decisions,
    abandonment: current.abandonment,
  }
}

fn steps_left(current: Treatment, progress: Progress, terms: Terms) -> List<Stage> {
  if progress.qualifies(terms) { return [:issue_record] }
  vacancies = current.probes.vacancies(current.plan.protocol)
  var steps = List<Stage>()
  if vacancies.size > current.probes.spares().size { steps.push(:test_probes) }
  if not vacancies.is_empty() { steps.push(:place_probes) }
  if progress.stretch is none { steps.push(:precool) }
  steps + [:hold_cold, :issue_record]
}

// A switch that leaves more to do is only offered after a break, though it's allowed at any time.
fn offers(
  stage: Stage,
  current: Treatment,
  switches: [AllowedSwitch],
  samples: [Sample],
) -> List<Offer> {
  if stage is not :decide {
    return switch_offers(current, switches.filter(allowed => allowed.is_met), samples)
  }

  [offer(current, :restart, current.schedule(), samples)]
    + switch_offers(current, switches.filter(allowed => allowed.is_longer_and_warmer), samples)
    + switch_offers(current, switches.filter(allowed => not allowed.is_longer_and_warmer), samples)
}

fn switch_offers(current: Treatment, switches: [AllowedSwitch], samples: [Sample]) -> List<Offer> {
  switches.map(allowed => offer(current, :switch, allowed.schedule, samples))
}

fn offer(current: Treatment, choice: Choice, schedule: Schedule, samples: [Sample]) -> Offer {
  terms = stretch.terms(current.plan.protocol, schedule)
  progress = stretch.follow(samples, terms)
  Offer {
    choice,
    schedule,
    credit: treatment.credit(progress, samples, terms),
    steps_left: steps_left(current, progress, terms),
  }
}

fn instruction(stage: Stage, current: Treatment, credit: Credit, open_break: Break?) -> Text {
  (protocol, schedule) = (current.plan.protocol, current.schedule())
  (vacancies, spares) = (current.probes.vacancies(protocol), current.probes.spares())
  match stage {
    :test_probes => failed_spare_notice(current)
      + "Test {(vacancies.size - spares.size).with_noun("probe", "probes")} in ice water, "
      + "for {vacancies.join(", ")}. Take at least two readings of each, which all have to be "
      + "within {protocol.max_probe_error} °C of zero."
    :place_probes => "Place a probe at {vacancies.join(", ")}. Ready: {spares.join(", ")}."
    :precool => "Precool the fruit, and submit readings. Credit begins once every probe is at or "
      + "below {min(protocol.precool_to, schedule.limit)} °C."
    :hold_cold => "Keep every probe at or below {schedule.limit} °C for another {spell_out(credit.remaining_minutes)}. "
      + "Readings have to be at most {protocol.max_gap_minutes} min apart."
    :decide => {
      Break { cause, at } = open_break else panic("there's only a break to decide about")
      "The stretch was broken at {at}, because {explain(cause)}. Choose one of the offers."
    }
    :issue_record => "The cold spell is complete. Issue the treatment record."
    :recorded => "The treatment record has been issued."
    :abandoned => "The treatment was abandoned, and has no record."
  }
}

// A fault or drift can wipe out a stretch from its start, which leaves no break to show for it.
fn probe_notice(current: Treatment, credit: Credit) -> Text {
  if current.status is not :open or credit.remaining_minutes == 0 { return "" }
  fault_notice(current) + drift_notice(current)
}

fn fault_notice(current: Treatment) -> Text {
  var notice = ""
  for placement in current.probes.placements {
    from = placement.faulty_from else continue
    has_failed = current.probes.tests[placement.test..].any(test => {
      test.probe == placement.probe and test.correction is none
    })

    cause = if has_failed { "failed its test" } else { "gave an implausible value" }
    notice.add("Probe {placement.probe} {cause}, ")
    notice.add("so its stay at {placement.position} earns no credit from {from}. ")
  }

  notice
}

fn drift_notice(current: Treatment) -> Text {
  var notice = ""
  for placement in current.probes.placements {
    first = placement.first_correction(current.probes.tests)
    if placement.correction == first { continue }
    notice.add("Probe {placement.probe} drifted, so its retest raised the correction of its stay ")
    notice.add("at {placement.position} from {first} °C to {placement.correction} °C. ")
  }

  notice
}

fn finish_notice(switches: [AllowedSwitch]) -> Text {
  var notice = ""
  for allowed in switches {
    if not allowed.is_met { continue }
    notice.add(" The fruit has already met the schedule {allowed.schedule.name}, ")
    notice.add("so a switch to it leaves only the record to issue.")
  }

  notice
}

// `fault_notice` covers a probe that has been in the fruit.
fn failed_spare_notice(current: Treatment) -> Text {
  latest = current.probes.tests.last() else return ""
  was_placed = current.probes.placements.any(placement => placement.probe == latest.probe)
  if latest.correction is not none or was_placed { return "" }
  "Probe {latest.probe} failed its test. "
}

table explain(cause: Cause) -> Str {
  :warm_spell    => "the fruit was warmer than the limit"
  :missing_data  => "complete readings were too far apart"
  :invalid_probe => "a position had no valid probe"
}

fn spell_out(minutes: Int) -> Text {
  "{minutes / 1_440} d {minutes / 60 % 24} h {minutes % 60} min"
}

// `facts.credit_is_earned` says what this means for the saved readings.
spec fn credit_under(protocol: Protocol, schedule: Schedule, samples: [Sample]) -> Credit {
  terms = stretch.terms(protocol, schedule)
  treatment.credit(stretch.follow(samples, terms), samples, terms)
}
