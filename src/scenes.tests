// What the scenes share. A scene runs the real server on a simulated network, disk and clock.
import json
import time
import server/scenarios { Reply, TestClient, anonymous, as_user, start }
import ./examples { usa }
import ./main
import ./protocol { Celsius }

pub fn with_server(scene: fn()) {
  scenarios.run(
    main.main,
    settings: ["OFFICER_NAME=olga", "OFFICER_PASSWORD=olga's password"],
    scene,
  )
}

// Starts on an older build's data folder. A test can't check a password that was hashed outside it,
// so this adds the officer pia.
pub fn with_old_data(folder: [(Str, [u8])], scene: fn()) {
  scenarios.run(main.main, autostart: false, () => {
    for (name, contents) in folder { scenarios.write_file("data/{name}", contents) }
    start_as("pia")
    scene()
  })
}

pub fn start_as(officer: Str) {
  start(["OFFICER_NAME={officer}", "OFFICER_PASSWORD={officer}'s password"])
}

pub fn log_in(name: Str) -> TestClient {
  as_user(name)
    .with_login(anonymous().post("/login", "name={name}&password={name}'s+password", :form))
}

pub fn add_person(name: Str, role: Str = "inspector") -> TestClient {
  person = json.object().put("name", name).put("password", "{name}'s password").put("role", role)
  expect log_in("olga").post("/people", person.finish()).status() == 201
  log_in(name)
}

// An inspector at work on one treatment.
pub data Job { inspector: TestClient, path: Text }

pub fn open_treatment(inspector: TestClient, plan: Str = grapes) -> Job {
  opened = inspector.post("/treatments", plan)
  expect opened.status() == 201
  Job { inspector, path: "/treatments/{opened.text_at("id")}" }
}

// The `job_` helpers are for a new server. They add the inspector ines and the destination too.
pub fn job_without_probes(rules: Str = usa) -> Job {
  inspector = add_person("ines")
  expect log_in("olga").put("/destinations/usa", rules).status() == 201
  open_treatment(inspector)
}

// The one treatment with that status under `with_old_data`.
pub fn only_job(status: Str) -> Job {
  inspector = log_in("pia")
  id = inspector.get("/treatments?status={status}").text_at("treatments.0.id")
  Job { inspector, path: "/treatments/{id}" }
}

pub const grapes = `{"lot":"MSCU-1","fruit":"grapes","destination":"usa","schedule":"cold"}`

pub fn Job.guide(self) -> Reply { @inspector.get(@path) }

pub fn Job.post(self, step: Str, body: Str = "") -> Reply {
  @inspector.post("{@path}/{step}", body)
}

// Scenes count hours from fourteen months before the server starts.
pub fn time_at(hour: Int) -> Moment {
  (time.parse("2026-01-01T00:00:00Z") else panic("that's a time")) + hour * 1h
}

pub fn Job.test_probe(self, probe: Str, reads: Celsius, hour: Int = 0) -> Reply {
  test = json.object().put("probe", probe).put("readings", [reads, reads]).put("at", time_at(hour))
  @post("ice-tests", test.finish())
}

pub fn Job.place(self, position: Str, probe: Str, hour: Int = 0) -> Reply {
  placement = json.object().put("position", position).put("probe", probe).put("at", time_at(hour))
  @post("placements", placement.finish())
}

// Tests probes a and b, which read that in ice water, and places them at front and back at hour 0.
pub fn Job.set_up_probes(self, a_error: Celsius, b_error: Celsius) {
  _ = (@test_probe("a", a_error), @test_probe("b", b_error), @place("front", "a"))
  expect @place("back", "b").text_at("stage") == "precool"
}

// By default, probe a reads 0.2 °C too warm, and b reads 0.1 °C too cold.
pub fn job_with_probe_errors(a: Celsius = 0.2, b: Celsius = -0.1, rules: Str = usa) -> Job {
  job = job_without_probes(rules)
  job.set_up_probes(a, b)
  job
}

// Neither probe needs a correction.
pub fn job_with_exact_probes(rules: Str = two_schedules) -> Job {
  job_with_probe_errors(0, 0, rules)
}

pub const cold = `{"a":0.2,"b":0}`

// With the default errors, this is 1.5 °C, which only breaks the coldest schedule.
pub const mild = `{"a":1.7,"b":0}`

// Unlike `usa`, this has no third schedule, and fruit is precooled once it's at the colder limit.
pub const two_schedules = """
  \{"positions": ["front", "back"], "max_probe_error": 0.3, "lowest_plausible": -3,
   "precool_to": 1.11, "max_gap_minutes": 120, "schedules": [
     \{"name": "cold", "limit": 1.11, "days": 14},
     \{"name": "mild", "limit": 1.67, "days": 16}]}
  """

// These aren't in order of length, and fruit at 1.3 °C counts as precooled.
pub const warm_first = """
  \{"positions": ["front", "back"], "max_probe_error": 0.3, "lowest_plausible": -3,
   "precool_to": 1.67, "max_gap_minutes": 120, "schedules": [
     \{"name": "warm", "limit": 2.22, "days": 18},
     \{"name": "cold", "limit": 1.11, "days": 14},
     \{"name": "mild", "limit": 1.67, "days": 16}]}
  """

// A day's schedule, which two readings can meet.
pub fn quick_rules() -> Text { usa.replace("14", "1").replace("120", "1440") }

// Each reading is an hour and its values.
pub fn Job.submit_each(self, batch: [(Int, Text)]) -> Reply {
  readings = batch.map(((hour, values)) => "\{\"at\":\"{time_at(hour)}\",\"values\":{values}}")
  @post("readings", "\{\"readings\":[{readings.join(",")}]}")
}

// A reading every hour, including the last.
pub fn Job.submit(self, first: Int, last: Int, values: Str) -> Reply {
  @submit_each(List.filled_by(last - first + 1, i => (first + i, Text(values))))
}

pub fn Job.submit_at(self, at: Str, values: Str) -> Reply {
  @post("readings", "\{\"readings\":[\{\"at\":\"{at}\",\"values\":{values}}]}")
}

pub fn Job.readings(self) -> Reply { @inspector.get("{@path}/readings?limit=1000") }

pub fn Job.switch_to(self, schedule: Str) -> Reply {
  @post("switch", json.object().put("schedule", schedule).finish())
}

pub fn Job.record(self) -> Reply { @inspector.get("{@path}/record") }
