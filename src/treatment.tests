import ./examples { hour, ines, new_treatment }
import ./record

test "a schedule is only offered if it's both longer and warmer" {
  var treatment = new_treatment()
  treatment.plan.protocol.schedules = [
    treatment.schedule(),
    Schedule { name: "longer", limit: 1.11, days: 15 },
    Schedule { name: "warmer", limit: 1.12, days: 14 },
    Schedule { name: "both", limit: 1.12, days: 15 },
  ]
  expect treatment.allowed_switches(Progress {}, []).map(allowed => allowed.schedule.name)
    == ["both"]
}

fn broken_at(start: Int) -> List<Sample> {
  [
    Sample { at: hour(start), evidence: :complete(0) },
    Sample { at: hour(start + 1), evidence: :invalid },
  ]
}

test "a treatment has at most 1,000 decisions" {
  var treatment = new_treatment()
  for i in 0..=1_000 {
    samples = broken_at(i)
    if i < 1_000 {
      treatment.restart(samples, ines)
    } else {
      expect treatment.restart(samples, ines) fails error.Error { code: "too_many", .. }
    }
  }
}

test "the limit on decisions doesn't keep a finished cold spell from its record" {
  var treatment = new_treatment()
  for i in 0..1_000 { treatment.restart(broken_at(i), ines) }
  samples = broken_at(1_000)
    + List.filled_by(337, i => Sample { at: hour(1_002 + i), evidence: :complete(0) })
  treatment.restart(samples, ines)
  expect record.issue("t", treatment, samples, [], ines).from == hour(1_002)
}

test "the limit on decisions doesn't bar the way back to a schedule that's been met" {
  var treatment = new_treatment()
  treatment.switch_to("mild", [], ines)
  for i in 1..1_000 { treatment.restart(broken_at(i), ines) }
  samples = broken_at(1_000)
    + List.filled_by(337, i => Sample { at: hour(1_002 + i), evidence: :complete(0) })
  expect treatment.switch_to("warm", samples, ines) fails error.Error { code: "too_many", .. }
  treatment.switch_to("cold", samples, ines)
  expect record.issue("t", treatment, samples, [], ines).schedule.name == "cold"
}
