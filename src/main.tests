import server/scenarios { anonymous, kill, start }
import ./scenes { first_officer, log_in, usa }

with scenarios

fn with_server(scene: fn()) { scenarios.run(main, settings: first_officer, scene) }

test "an officer sets a destination's rules, and they survive a crash" {
  with_server(() => {
    olga = log_in("olga")
    expect anonymous().put("/destinations/usa", usa).status() == 401
    added = olga.put("/destinations/usa", usa)
    expect added.status() == 201 and added.text_at("set_by") == "olga"
    expect added.json_at("protocol.schedules.0") == `{"name":"cold","limit":1.11,"days":14}`

    kill()
    start([])
    expect olga.put("/destinations/usa", usa).status() == 200
  })
}

test "rules that make no sense are refused" {
  with_server(() => {
    olga = log_in("olga")
    for (good, bad) in [
      (`["front", "back"]`, "[]"),
      (`"back"`, `"front"`),
      (`"back"`, `"b ck"`),
      (`"mild"`, `"cold"`),
      ("0.3", "-0.3"),
      ("1.11", "1.111"),
      ("1.11", "-3"),
      ("0.5", "-3"),
      ("120", "0"),
      ("14", "0"),
    ] {
      expect olga.put("/destinations/usa", usa.replace(good, bad)).status() == 400
    }
  })
}
