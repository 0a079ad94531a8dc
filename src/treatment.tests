import ./examples { hour, ines, new_treatment }

test "a schedule is only offered if it's both longer and warmer" {
  var treatment = new_treatment()
  treatment.plan.protocol.schedules = [
    treatment.schedule(),
    Schedule { name: "longer", limit: 1.11, days: 15 },
    Schedule { name: "warmer", limit: 1.12, days: 14 },
    Schedule { name: "both", limit: 1.12, days: 15 },
  ]
  expect treatment.alternatives(Progress {}).map(schedule => schedule.name) == ["both"]
}

test "a treatment has at most 1,000 decisions" {
  var treatment = new_treatment()
  for i in 0..=1_000 {
    samples = [
      Sample { at: hour(i), evidence: :complete(0) },
      Sample { at: hour(i + 1), evidence: :invalid },
    ]
    if i < 1_000 {
      treatment.restart(samples, ines)
    } else {
      expect treatment.restart(samples, ines) fails error.Error { code: "too_many", .. }
    }
  }
}
