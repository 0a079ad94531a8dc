// A treatment's way from its ice tests to its record.
import server/scenarios { day, kill, start, wait }
import ../scenes {
  cold, grapes, job_with_probe_errors, job_without_probes, mild, time_at, with_server,
}

with scenarios

test "a treatment needs a known destination and one of its schedules" {
  with_server(() => {
    job = job_without_probes()
    expect job.guide().text_at("stage") == "test_probes"
    for (good, bad, field) in [("usa", "japan", "destination"), ("cold", "icy", "schedule")] {
      refused = job.inspector.post("/treatments", grapes.replace(good, bad))
      expect refused.status() == 400 and refused.text_at("field") == field
    }
  })
}

test "the guide leads through testing and placing the probes" {
  with_server(() => {
    job = job_without_probes()
    expect job.test_probe("a", 0.2).text_at("instruction").starts_with("Test 1 probe in ice water")
    failed = job.test_probe("b", 0.4)
    expect failed.json_at("ice_tests.1.correction") == "null"
    expect failed.text_at("instruction").starts_with("Probe b failed its test. Test 1 probe")
    expect failed.text_at("stage") == "test_probes" and job.place("back", "b").status() == 409
    expect job.test_probe("c", -0.1).text_at("stage") == "place_probes"
    expect job.place("front", "a").text_at("instruction") == "Place a probe at back. Ready: c."

    // Without a time, a step is taken to have happened now.
    placed = job.post("placements", `{"position":"back","probe":"c"}`)
    expect placed.text_at("placements.1.at") == placed.text_at("placements.1.entered.at")
    expect placed.json_at("placements.1.correction") == "0.10"
    expect placed.text_at("stage") == "precool"
  })
}

test "credit runs from precooling until the schedule is met" {
  with_server(() => {
    job = job_with_probe_errors()
    expect job.submit(0, 9, `{"a":0.2,"b":0.41}`).text_at("stage") == "precool"
    holding = job.submit(10, 11, `{"a":0.7,"b":0.4}`)
    expect holding.text_at("stage") == "hold_cold" and holding.int_at("credit.minutes") == 60
    expect holding.text_at("credit.from") == "{time_at(10)}"
    expect holding.text_at("instruction").contains("1.11 °C for another 13 d 23 h 0 min")

    // Time that passes without readings earns nothing.
    wait(day)
    expect job.guide().body == holding.body

    // Probe a reports more than the limit, but is within it once it's corrected.
    expect job.submit(12, 345, `{"a":1.31,"b":0}`).int_at("credit.remaining_minutes") == 60
    expect job.submit(346, 346, cold).text_at("stage") == "issue_record"
  })
}

test "a probe that reads too cold can't hide warm fruit" {
  with_server(() => {
    job = job_with_probe_errors()
    expect job.submit(0, 9, cold).int_at("credit.minutes") == 540
    expect job.submit(10, 10, `{"a":0,"b":1.02}`).int_at("credit.minutes") == 0
  })
}

test "a swap keeps the credit, but time without a probe doesn't, even between readings" {
  with_server(() => {
    job = job_with_probe_errors()
    _ = (job.submit(0, 9, cold), job.test_probe("c", 0, 10), job.place("front", "c", 10))
    expect job.submit(10, 11, `{"c":0,"b":0}`).int_at("credit.minutes") == 660
    _ = (job.test_probe("c", 0, 12), job.place("front", "c", 13))
    expect job.submit(13, 14, `{"c":0,"b":0}`).int_at("credit.minutes") == 60
  })
}

test "a late warm reading takes back the credit that it spoils" {
  with_server(() => {
    job = job_with_probe_errors()
    _ = job.submit(0, 99, cold)
    expect job.submit(101, 336, cold).text_at("stage") == "issue_record"
    late = job.submit(100, 100, mild)
    expect late.text_at("stage") == "decide" and late.int_at("credit.minutes") == 235 * 60
  })
}

test "a faulty probe has to be tested and placed again" {
  with_server(() => {
    job = job_with_probe_errors()
    _ = (job.submit(0, 9, cold), job.submit(10, 10, `{"a":-127,"b":0}`))
    broken = job.submit(11, 12, cold)
    expect broken.text_at("open_break.cause") == "invalid_probe"
    expect broken.json_at("offers.0.steps_left")
      == `["test_probes","place_probes","precool","hold_cold","issue_record"]`
    expect job.post("restart").text_at("stage") == "test_probes"
    _ = (job.test_probe("a", 0.2, 13), job.place("front", "a", 13))
    expect job.submit(13, 14, cold).int_at("credit.minutes") == 60
  })
}

test "a record is issued once the schedule is met, and then nothing changes" {
  with_server(() => {
    job = job_with_probe_errors()
    _ = (job.submit(0, 99, cold), job.submit(100, 100, `{"a":1.2}`), job.submit(101, 335, cold))
    expect job.post("record").text_at("error") == "not_complete" and job.record().status() == 404
    _ = (job.submit(336, 340, cold), job.submit(341, 341, mild))
    issued = job.post("record")
    expect issued.status() == 201 and issued.int_at("minutes") == 14 * 1_440
    expect (issued.text_at("from"), issued.text_at("through")) == ("{time_at(0)}", "{time_at(336)}")
    expect issued.json_at("warmest") == "1.00" and issued.text_at("issued.by") == "ines"
    expect issued.json_at("files") == "[]"

    kill()
    start([])
    expect job.guide().text_at("stage") == "recorded"
    for refused in [
      job.post("record"),
      job.post("restart"),
      job.switch_to("mild"),
      job.submit(342, 342, cold),
      job.test_probe("a", 2, 342),
      job.place("front", "a", 342),
    ] {
      expect refused.status() == 409 and refused.text_at("error") == "closed"
    }

    expect job.record().body == issued.body
  })
}

test "a stretch after a break is found, but the break needs a decision before the record" {
  with_server(() => {
    job = job_with_probe_errors()
    _ = (job.submit(0, 9, cold), job.submit(10, 10, mild))
    found = job.submit(11, 400, cold)
    expect found.int_at("offers.size") == 1
    expect found.json_at("offers.0.steps_left") == `["issue_record"]`
    expect job.post("record").text_at("error") == "undecided"
    expect job.post("restart").text_at("stage") == "issue_record"
    issued = job.post("record")
    expect issued.text_at("from") == "{time_at(11)}"
    expect issued.text_at("decisions.0.prompted_by.cause") == "warm_spell"
  })
}

test "an abandoned treatment leaves the open list, keeps its readings and gets no record" {
  with_server(() => {
    job = job_with_probe_errors()
    _ = (job.submit(0, 336, cold), job.inspector.post("/treatments", grapes.replace("-1", "-2")))
    expect job.inspector.get("/treatments").text_at("treatments.0.lot") == "MSCU-2"
    expect job.inspector.get("/treatments").int_at("treatments.size") == 2

    abandoned = job.post("abandon", `{"reason":"sold at home"}`)
    expect abandoned.text_at("stage") == "abandoned"
    expect abandoned.text_at("abandonment.reason") == "sold at home"
    expect job.inspector.get("/treatments").int_at("treatments.size") == 1
    expect job.inspector.get("/treatments?status=abandoned").text_at("treatments.0.lot") == "MSCU-1"
    expect job.readings().int_at("readings.size") == 337
    expect job.post("record").text_at("error") == "closed"
  })
}
