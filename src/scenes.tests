// What the scenes share. A scene runs the real server on a simulated network, disk and clock.
import json
import server/scenarios { TestClient, anonymous, as_user }

pub const first_officer = ["OFFICER_NAME=olga", "OFFICER_PASSWORD=olga's password"]

pub fn log_in(name: Str) -> TestClient {
  as_user(name)
    .with_login(anonymous().post("/login", "name={name}&password={name}'s+password", :form))
}

pub fn add_person(name: Str, role: Str = "inspector") -> TestClient {
  person = json.object().put("name", name).put("password", "{name}'s password").put("role", role)
  expect log_in("olga").post("/people", person.finish()).status() == 201
  log_in(name)
}

pub const usa = """
  \{"positions": ["front", "back"], "max_probe_error": 0.3, "lowest_plausible": -3,
   "precool_to": 0.5, "max_gap_minutes": 120, "schedules": [
     \{"name": "cold", "limit": 1.11, "days": 14},
     \{"name": "mild", "limit": 1.67, "days": 16},
     \{"name": "warm", "limit": 2.22, "days": 18}]}
  """
