// Tries every route, as each kind of caller and in generated orders. The scenes on each subject are
// in scenes/, downloads.tests and reuse.tests.
import json
import server/access_test { Customer }
import server/request_search
import server/scenarios { as_user }
import ./scenes { add_person, cold, grapes, log_in, mild, open_treatment, quick_rules, with_server }

with scenarios

const short_file = `{"name":"a.csv","text":"At,A\n2026-01-01 00:30,0.2","time_column":"At",`
  + `"probes":{"a":"A"},"date_order":"ymd","offset":"+00:00"}`

// Everyone works for one agency, so a customer here is just one inspector and their work. This
// sends each route a request that works, for the next two tests to start from.
fn set_up_inspector(name: Str) -> Customer {
  (officer, inspector) = (log_in("olga"), add_person(name))
  _ = add_person("{name}-temp")
  _ = officer.delete("/people/{name}-temp")
  password =
    json.object().put("old_password", "{name}'s password").put("new_password", "{name}'s password")
  renewed = as_user(name).with_login(inspector.post("/password", password.finish()))
  _ = officer.put("/destinations/usa", quick_rules())

  for ending in ["record", "abandon", ""] {
    job = open_treatment(renewed, grapes.replace("MSCU", name))
    job.set_up_probes(0.2, -0.1)
    expect job.post("files", short_file).status() == 200
    _ = (job.submit(0, 0, cold), job.submit(1, 1, mild), job.post("restart"))
    _ = (job.submit(2, 2, cold), job.submit(3, 3, mild))
    if ending == "record" {
      _ = (job.submit(4, 4, cold), job.submit(28, 28, cold), job.post("restart"))
      expect job.post("record").status() == 201
    } else if ending == "abandon" {
      expect job.switch_to("mild").status() == 200
      expect job.post("abandon", `{"reason":"sold at home"}`).status() == 200
    }
  }

  Customer {
    people: [renewed],
    staff: [officer],
    staff_only: ["PUT /destinations/:name", "/people/*"],
  }
}

test "a stranger sees nothing, and an inspector can't use an officer's routes" {
  set_time_limit(5m)
  access_test.run(with_server, set_up_inspector, [:shared("/*")])
}

test "no sequence of requests breaks a rule or causes a panic" (seed: request_search.Seed) {
  set_time_limit(120s)
  request_search.run(with_server, seed, set_up_inspector)
}
