import ./examples { hour, ines, usa_protocol }

fn Probes.try_in_ice(edit self, probe: Name, readings: IceReadings, at: Int = 0) {
  @add_test(usa_protocol(), probe, readings, hour(at), ines)
}

fn Probes.put(edit self, position: Name, probe: Name, at: Int = 0) {
  @place(usa_protocol(), position, probe, hour(at), ines)
}

// Probe a reads 0.2 °C too warm, and b reads 0.1 °C too cold.
fn both_placed() -> Probes {
  var probes = Probes {}
  probes.try_in_ice("a", [0.2, 0.2])
  probes.try_in_ice("b", [-0.1, -0.1])
  probes.put("front", "a")
  probes.put("back", "b")
  probes
}

expect correction_from([0.3, 0.3], 0.3) == -0.3
expect correction_from([0.1, -0.3, 0], 0.3) == 0.3
expect correction_from([0, 0.31], 0.3) is none
expect correction_from([-0.31, 0], 0.3) is none

test "a probe is placed only if its latest test passed, and once for each test" {
  var probes = Probes {}
  expect probes.put("front", "a") fails error.Error { code: "not_tested", .. }
  probes.try_in_ice("a", [0, 0])
  probes.try_in_ice("a", [0, 0.4])
  expect probes.put("front", "a") fails error.Error { code: "not_tested", .. }
  probes.try_in_ice("a", [0, 0])
  expect probes.spares() == ["a"]
  expect probes.put("roof", "a") fails error.Error { status: 400, .. }
  probes.put("front", "a")
  expect probes.put("back", "a") fails error.Error { code: "not_tested", .. }
  expect probes.spares().is_empty() and probes.vacancies(usa_protocol()) == ["back"]
}

test "a retest takes a probe out, and a failed one discredits its whole stay" {
  var probes = both_placed()
  probes.try_in_ice("a", [0, 0], at: 5)
  probes.try_in_ice("b", [-0.5, -0.5], at: 6)
  expect probes.placements.map(placement => (placement.removed_at, placement.faulty_from))
    == [(some(hour(5)), none), (some(hour(6)), some(hour(0)))]
  expect probes.vacancies(usa_protocol()) == ["front", "back"] and probes.spares() == ["a"]
}

test "steps are entered in order, and not ahead of time" {
  var probes = both_placed()
  probes.try_in_ice("c", [0, 0], at: 5)
  expect probes.put("front", "c", at: 4) fails error.Error { code: "out_of_order", .. }
  expect probes.put("front", "c", at: 10_001) fails error.Error { status: 400, .. }
  probes.put("front", "c", at: 7)
  expect probes.try_in_ice("d", [0, 0], at: 6) fails error.Error { code: "out_of_order", .. }
  expect probes.placements[0].removed_at == hour(7)
}

test "a treatment has at most 100 ice tests" {
  var probes = Probes {}
  for _ in 0..100 { probes.try_in_ice("a", [0, 0]) }
  expect probes.try_in_ice("a", [0, 0]) fails error.Error { code: "too_many", .. }
}
