import ./examples { hour, ines, reading, usa_protocol }

fn Probes.try_in_ice(edit self, probe: Name, readings: IceReadings, at: Int = 0) {
  @add_test(usa_protocol(), probe, readings, hour(at), ines)
}

fn Probes.put(edit self, position: Name, probe: Name, at: Int = 0) {
  @place(usa_protocol(), position, probe, hour(at), ines)
}

// Probe a reads 0.2 °C too warm, and b reads 0.1 °C too cold.
fn both_placed() -> Probes {
  var probes = Probes {}
  probes.try_in_ice("a", [0.2, 0.2])
  probes.try_in_ice("b", [-0.1, -0.1])
  probes.put("front", "a")
  probes.put("back", "b")
  probes
}

expect correction_from([0.3, 0.3], 0.3) == -0.3
expect correction_from([0.1, -0.3, 0], 0.3) == 0.3
expect correction_from([0, 0.31], 0.3) is none
expect correction_from([-0.31, 0], 0.3) is none

test "a probe is placed only if its latest test passed, and once for each test" {
  var probes = Probes {}
  expect probes.put("front", "a") fails error.Error { code: "not_tested", .. }
  probes.try_in_ice("a", [0, 0])
  probes.try_in_ice("a", [0, 0.4])
  expect probes.put("front", "a") fails error.Error { code: "not_tested", .. }
  probes.try_in_ice("a", [0, 0])
  expect probes.spares() == ["a"]
  expect probes.put("roof", "a") fails error.Error { status: 400, .. }
  probes.put("front", "a")
  expect probes.put("back", "a") fails error.Error { code: "not_tested", .. }
  expect probes.spares().is_empty() and probes.vacancies(usa_protocol()) == ["back"]
}

test "a retest takes a probe out, and a failed one discredits its whole placement" {
  var probes = both_placed()
  probes.try_in_ice("a", [0, 0], at: 5)
  probes.try_in_ice("b", [-0.5, -0.5], at: 6)
  expect probes.placements.map(placement => (placement.removed_at, placement.faulty_from))
    == [(some(hour(5)), none), (some(hour(6)), some(hour(0)))]
  expect probes.vacancies(usa_protocol()) == ["front", "back"] and probes.spares() == ["a"]
}

test "a correction may be raised, but lowering it rewrites history" {
  var raised = both_placed()
  raised.try_in_ice("a", [0, 0], at: 5)
  lowered = Probes {
    ..raised,
    placements: [Placement { ..raised.placements[0], correction: -0.2 }, raised.placements[1]],
  }

  expect raised.keeps_history(lowered) and not lowered.keeps_history(raised)
}

test "steps are entered in order, and not ahead of time" {
  var probes = both_placed()
  probes.try_in_ice("c", [0, 0], at: 5)
  expect probes.put("front", "c", at: 4) fails error.Error { code: "out_of_order", .. }
  expect probes.put("front", "c", at: 10_001) fails error.Error { status: 400, .. }
  probes.put("front", "c", at: 7)
  expect probes.try_in_ice("d", [0, 0], at: 6) fails error.Error { code: "out_of_order", .. }
  expect probes.placements[0].removed_at == hour(7)
}

test "a treatment has at most 100 ice tests" {
  var probes = Probes {}
  for _ in 0..100 { probes.try_in_ice("a", [0, 0]) }
  expect probes.try_in_ice("a", [0, 0]) fails error.Error { code: "too_many", .. }
}

fn Probes.note(edit self, at: Int, values: Str) {
  @note_reading(usa_protocol(), reading(at, values), ines.at)
}

fn Probes.front(self, at: Int, values: Str) -> Observation {
  @observe(usa_protocol(), "front", reading(at, values))
}

test "a value is corrected for the probe that was in place at the time" {
  var probes = both_placed()
  probes.try_in_ice("c", [-0.3, -0.3], at: 5)
  probes.put("front", "c", at: 5)
  expect probes.front(-1, `{"a":1}`) == :invalid
  expect probes.front(4, `{"a":1,"c":1}`) == :measured(0.8)
  expect probes.front(5, `{"a":1,"c":1}`) == :measured(1.3)
  expect probes.front(5, each(`{"a":1}`, `{"c":null}`)) == :silent
}

test "a probe is faulty from its first implausible value, whenever that arrives" {
  var probes = both_placed()
  probes.note(1, `{"a":-2.8}`)
  expect probes.vacancies(usa_protocol()).is_empty()
  for at in [5, 3, 7] { probes.note(at, `{"a":-2.81}`) }
  expect probes.front(2, `{"a":0.2}`) == :measured(0) and probes.front(3, `{"a":0.2}`) == :invalid
  expect probes.vacancies(usa_protocol()) == ["front"]
}

test "a probe that's out for a retest isn't valid, and the ice isn't held against it" {
  var probes = both_placed()
  probes.try_in_ice("a", [0.3, 0.3], at: 5)
  probes.note(6, `{"a":-127}`)
  probes.put("front", "a", at: 7)
  expect [4, 5, 7].map(at => probes.front(at, `{"a":1}`))
    == [:measured(0.8), :invalid, :measured(0.7)]
  expect probes.placements.all(placement => placement.faulty_from is none)
}

test "a step can't be dated before a reading that's already in" {
  var probes = both_placed()
  probes.try_in_ice("c", [0, 0])
  for at in [5, 2] { probes.note(at, `{"a":4}`) }
  expect probes.put("front", "c", at: 5) fails error.Error { code: "out_of_order", .. }
  expect probes.try_in_ice("a", [0.3, 0.3], at: 4) fails error.Error { code: "out_of_order", .. }
}

test "a reading can't be from the future, or from a probe that hadn't been placed" {
  var probes = both_placed()
  expect probes.note(10_001, `{"a":0}`) fails error.Error { status: 400, .. }
  expect probes.note(-1, `{"a":0}`) fails error.Error { code: "not_placed", .. }
  expect probes.note(1, `{"A":0}`) fails error.Error { code: "not_placed", .. }
}
