// Setting and listing the destinations' rules.
import server/scenarios { anonymous, kill, start }
import ../examples { usa }
import ../scenes { add_person, grapes, job_without_probes, log_in, with_server }

with scenarios

test "an officer sets a destination's rules, and they survive a crash" {
  with_server(() => {
    olga = log_in("olga")
    expect anonymous().put("/destinations/usa", usa).status() == 401
    added = olga.put("/destinations/usa", usa)
    expect added.status() == 201 and added.text_at("entered.by") == "olga"
    expect added.json_at("protocol.schedules.0") == `{"name":"cold","limit":1.11,"days":14}`

    kill()
    start([])
    expect olga.put("/destinations/usa", usa).status() == 200
  })
}

test "rules that make no sense are refused" {
  with_server(() => {
    olga = log_in("olga")
    for (good, bad) in [
      (`["front", "back"]`, "[]"),
      (`"back"`, `"front"`),
      (`"back"`, `"b ck"`),
      (`"mild"`, `"cold"`),
      ("0.3", "-0.3"),
      ("1.11", "1.111"),
      ("1.11", "-3"),
      ("0.5", "-3"),
      ("120", "0"),
      ("14", "0"),
    ] {
      expect olga.put("/destinations/usa", usa.replace(good, bad)).status() == 400
    }
  })
}

test "an inspector can read a destination's rules, but not set them or add people" {
  with_server(() => {
    ines = add_person("ines")
    expect add_person("omar", "officer").put("/destinations/usa", usa).status() == 201
    expect ines.get("/destinations/usa").text_at("entered.by") == "omar"
    expect ines.get("/destinations").text_at("destinations.0.name") == "usa"
    expect ines.get("/destinations/japan").status() == 404
    expect ines.put("/destinations/usa", usa).status() == 403

    eve = `{"name":"eve","password":"eve's password","role":"officer"}`
    expect ines.post("/people", eve).status() == 403
  })
}

test "destinations are listed by name, a page at a time" {
  with_server(() => {
    olga = log_in("olga")
    for name in ["usa", "china", "japan"] {
      expect olga.put("/destinations/{name}", usa).status() == 201
    }

    first = olga.get("/destinations?limit=2")
    expect first.int_at("destinations.size") == 2
    expect [0, 1].map(i => first.text_at("destinations.{i}.name")) == ["china", "japan"]
    last = olga.get("/destinations?limit=2&from={first.text_at("next")}")
    expect last.int_at("destinations.size") == 1 and last.text_at("destinations.0.name") == "usa"
    expect not last.body.contains(`"next"`)
    expect [0, 1_000, 1_001].map(limit => olga.get("/destinations?limit={limit}").status())
      == [400, 200, 400]
  })
}

test "a destination's new rules only reach new treatments" {
  with_server(() => {
    job = job_without_probes()
    expect log_in("olga").put("/destinations/usa", usa.replace("14", "15")).status() == 200
    expect job.guide().int_at("schedule.days") == 14
    expect job.inspector.post("/treatments", grapes).int_at("schedule.days") == 15
  })
}
