import json
import random
import tasks
import server/access_test { Customer }
import server/request_search
import server/scenarios { Reply, anonymous, as_user, day, kill, start, wait }
import ./examples { usa }
import ./histories
import ./model
import ./protocol { Celsius }
import ./scenes {
  Job, add_person, cold, grapes, job_with_exact_probes, job_with_probe_errors, job_without_probes,
  log_in, only_job, open_treatment, start_as, time_at, two_schedules, warm_first, with_old_data,
  with_server,
}

with scenarios

test "an officer sets a destination's rules, and they survive a crash" {
  with_server(() => {
    olga = log_in("olga")
    expect anonymous().put("/destinations/usa", usa).status() == 401
    added = olga.put("/destinations/usa", usa)
    expect added.status() == 201 and added.text_at("entered.by") == "olga"
    expect added.json_at("protocol.schedules.0") == `{"name":"cold","limit":1.11,"days":14}`

    kill()
    start([])
    expect olga.put("/destinations/usa", usa).status() == 200
  })
}

test "rules that make no sense are refused" {
  with_server(() => {
    olga = log_in("olga")
    for (good, bad) in [
      (`["front", "back"]`, "[]"),
      (`"back"`, `"front"`),
      (`"back"`, `"b ck"`),
      (`"mild"`, `"cold"`),
      ("0.3", "-0.3"),
      ("1.11", "1.111"),
      ("1.11", "-3"),
      ("0.5", "-3"),
      ("120", "0"),
      ("14", "0"),
    ] {
      expect olga.put("/destinations/usa", usa.replace(good, bad)).status() == 400
    }
  })
}

test "an inspector can read a destination's rules, but not set them or add people" {
  with_server(() => {
    ines = add_person("ines")
    expect add_person("omar", "officer").put("/destinations/usa", usa).status() == 201
    expect ines.get("/destinations/usa").text_at("entered.by") == "omar"
    expect ines.get("/destinations").text_at("destinations.0.name") == "usa"
    expect ines.get("/destinations/japan").status() == 404
    expect ines.put("/destinations/usa", usa).status() == 403

    eve = `{"name":"eve","password":"eve's password","role":"officer"}`
    expect ines.post("/people", eve).status() == 403
  })
}

test "destinations are listed by name, a page at a time" {
  with_server(() => {
    olga = log_in("olga")
    for name in ["usa", "china", "japan"] {
      expect olga.put("/destinations/{name}", usa).status() == 201
    }

    first = olga.get("/destinations?limit=2")
    expect first.int_at("destinations.size") == 2
    expect [0, 1].map(i => first.text_at("destinations.{i}.name")) == ["china", "japan"]
    last = olga.get("/destinations?limit=2&from={first.text_at("next")}")
    expect last.int_at("destinations.size") == 1 and last.text_at("destinations.0.name") == "usa"
    expect not last.body.contains(`"next"`)
    expect [0, 1_000, 1_001].map(limit => olga.get("/destinations?limit={limit}").status())
      == [400, 200, 400]
  })
}

test "logging out ends just that token" {
  with_server(() => {
    job = job_without_probes()
    elsewhere = Job { ..job, inspector: log_in("ines") }
    expect job.inspector.post("/logout", "").status() == 204
    expect job.guide().status() == 401 and elsewhere.guide().status() == 200
  })
}

test "a closed account is shut out, and its name isn't used again" {
  with_server(() => {
    (ines, omar) = (add_person("ines"), add_person("omar", "officer"))
    expect omar.delete("/people/olga").status() == 403
    expect omar.delete("/people/ines").status() == 204
    expect ines.get("/destinations").status() == 401

    again = `{"name":"ines","password":"another password","role":"inspector"}`
    expect omar.post("/people", again).status() == 409
    expect log_in("olga").delete("/people/omar").status() == 204
  })
}

test "an officer who's made by a later start can close the first one's account" {
  with_server(() => {
    start_as("pia")
    (olga, pia) = (log_in("olga"), log_in("pia"))
    expect olga.delete("/people/pia").status() == 403
    start_as("olga")
    expect olga.delete("/people/pia").status() == 403
    expect pia.delete("/people/olga").status() == 204
    expect olga.get("/destinations").status() == 401

    // Starting with her name doesn't let her back in.
    start_as("olga")
    expect olga.get("/destinations").status() == 401
    expect anonymous().post("/login", "name=olga&password=olga's+password", :form).status() == 403
  })
}

type Officer = olga | omar | pia | rosa
type Starts = List<Officer> where it.size <= 5

test "after any starts, an officer can close just the accounts that rank below theirs" (
  starts: Starts,
) {
  with_server(() => {
    // These go from the lowest rank to the highest. A start never promotes omar, whom olga added.
    _ = add_person("omar", "officer")
    var ranked: List<Officer> = [:omar, :olga]
    for officer in starts {
      start_as(officer.name)
      ranked.push_unique(officer)
    }

    clients = ranked.map(officer => log_in(officer.name))
    for rank, client in clients {
      for other in ranked[rank..] { expect client.delete("/people/{other}").status() == 403 }
    }

    for rank in 1..ranked.size {
      expect clients[rank].delete("/people/{ranked[rank - 1]}").status() == 204
      expect clients[rank - 1].get("/destinations").status() == 401
    }
  })
}

test "an account that's named by an email address can be closed" {
  with_server(() => {
    omar = add_person("omar@sag.gob.cl", "officer")
    expect log_in("olga").delete("/people/omar@sag.gob.cl").status() == 204
    expect omar.put("/destinations/usa", usa).status() == 401
  })
}

test "a person can replace the password that an officer gave them" {
  with_server(() => {
    change = `{"old_password":"ines's password","new_password":"only ines knows"}`
    expect add_person("ines").post("/password", change).status() == 200
    expect anonymous().post("/login", "name=ines&password=ines's+password", :form).status() == 401
    expect anonymous().post("/login", "name=ines&password=only+ines+knows", :form).status() == 200
  })
}

test "a treatment needs a known destination and one of its schedules" {
  with_server(() => {
    job = job_without_probes()
    expect job.guide().text_at("stage") == "test_probes"
    for (good, bad, field) in [("usa", "japan", "destination"), ("cold", "icy", "schedule")] {
      refused = job.inspector.post("/treatments", grapes.replace(good, bad))
      expect refused.status() == 400 and refused.text_at("field") == field
    }
  })
}

test "a destination's new rules only reach new treatments" {
  with_server(() => {
    job = job_without_probes()
    expect log_in("olga").put("/destinations/usa", usa.replace("14", "15")).status() == 200
    expect job.guide().int_at("schedule.days") == 14
    expect job.inspector.post("/treatments", grapes).int_at("schedule.days") == 15
  })
}

test "the guide leads through testing and placing the probes" {
  with_server(() => {
    job = job_without_probes()
    expect job.test_probe("a", 0.2).text_at("instruction").starts_with("Test 1 probe in ice water")
    failed = job.test_probe("b", 0.4)
    expect failed.json_at("ice_tests.1.correction") == "null"
    expect failed.text_at("instruction").starts_with("Probe b failed its test. Test 1 probe")
    expect failed.text_at("stage") == "test_probes" and job.place("back", "b").status() == 409
    expect job.test_probe("c", -0.1).text_at("stage") == "place_probes"
    expect job.place("front", "a").text_at("instruction") == "Place a probe at back. Ready: c."

    // Without a time, a step is taken to have happened now.
    placed = job.post("placements", `{"position":"back","probe":"c"}`)
    expect placed.text_at("placements.1.at") == placed.text_at("placements.1.entered.at")
    expect placed.json_at("placements.1.correction") == "0.10"
    expect placed.text_at("stage") == "precool"
  })
}

test "readings are kept as they were sent, and shown with their corrections" {
  with_server(() => {
    job = job_with_probe_errors()
    expect job.submit(2, 2, `{"a":null,"b":0.5}`).status() == 200
    expect job.submit(1, 1, cold).status() == 200
    saved = job.readings()
    expect saved.json_at("readings.0.corrected") == `{"front":0.00,"back":0.10}`
    expect saved.json_at("readings.1.values") == `{"a":null,"b":0.50}`
    expect saved.json_at("readings.1.corrected") == `{"front":null,"back":0.60}`

    page = job.inspector.get("{job.path}/readings?limit=1")
    next = job.inspector.get("{job.path}/readings?limit=1&from={page.text_at("next")}")
    expect next.json_at("readings.0") == saved.json_at("readings.1")
  })
}

test "a reading may be sent again, but a batch that changes one saves nothing" {
  with_server(() => {
    job = job_with_probe_errors()
    expect job.submit(3, 4, cold).status() == 200
    expect job.submit(3, 5, `{"b":0.00,"a":0.20}`).status() == 200
    before = job.readings()
    expect before.int_at("readings.size") == 3
    expect job.submit(1, 3, `{"a":0.2,"b":0.01}`).text_at("error") == "differs"
    expect job.submit(6, 6, each(`{"a":9,"a":0,"b":0}`, `{"a":0.001}`, `{}`)).status() == 400
    expect job.readings().body == before.body
  })
}

test "a missing value may be sent again as null or left out, and is kept as it first came" {
  with_server(() => {
    job = job_with_probe_errors()
    (with_null, left_out) = (`{"a":0.20,"b":null}`, `{"a":0.20}`)
    (first, again) = each((with_null, left_out), (left_out, with_null))
    expect job.submit(1, 1, first).status() == 200
    expect job.submit(1, 2, again).status() == 200
    expect job.readings().json_at("readings.0.values") == first
    expect job.readings().json_at("readings.1.values") == again

    // Null never removes a value.
    before = job.readings().body
    for other in [`{"a":null}`, `{"b":null}`] {
      expect job.submit(1, 1, other).status() == 200 and job.readings().body == before
    }
  })
}

test "a second logger's values are added to the first's, with who sent them" {
  with_server(() => {
    job = job_with_exact_probes()
    officer = Job { ..job, inspector: log_in("olga") }
    expect job.submit(0, 336, `{"a":0.2}`).int_at("credit.minutes") == 0
    merged = officer.submit(0, 336, `{"b":0.2}`)
    expect merged.status() == 200 and merged.int_at("credit.minutes") == 20_160

    listed = job.readings()
    expect listed.int_at("readings.size") == 337
    for index in [0, 5, 336] {
      row = "readings.{index}"
      expect listed.json_at("{row}.values") == `{"a":0.20,"b":0.20}`
      expect listed.text_at("{row}.entered.by") == "ines" and listed.int_at("{row}.added.size") == 1
      expect listed.json_at("{row}.added.0.values") == `{"b":0.20}`
      expect listed.text_at("{row}.added.0.entered.by") == "olga"
    }

    for again in [
      job.submit(0, 336, `{"a":0.2}`),
      officer.submit(0, 336, `{"b":0.2}`),
      job.submit(5, 5, `{"a":null}`),
    ] {
      expect again.status() == 200 and again.body == merged.body
    }

    kill()
    start([])
    expect job.readings().body == listed.body
  })
}

test "a second logger's warm value breaks the stretch, unless its batch changes a value" {
  with_server(() => {
    (job, both) = (job_with_exact_probes(), `{"a":0.2,"b":0.2}`)
    _ = (job.submit(0, 99, both), job.submit(100, 100, `{"a":0.2,"b":null}`))
    expect job.submit(101, 336, both).text_at("stage") == "issue_record"

    before = job.readings().body
    refused = job.submit_each([(100, `{"b":6}`), (101, `{"a":0.3}`)])
    expect refused.status() == 409 and refused.text_at("error") == "differs"
    expect job.readings().body == before

    broken = job.submit(100, 100, `{"b":6}`)
    expect broken.status() == 200 and broken.text_at("stage") == "decide"
    expect broken.text_at("open_break.cause") == "warm_spell"
    expect broken.text_at("open_break.at") == "{time_at(100)}"
    expect broken.int_at("credit.minutes") == 14_100
    expect broken.text_at("credit.from") == "{time_at(101)}"
    expect job.post("record").text_at("error") == "not_complete"
  })
}

test "two readings for one time in a batch are merged, and an added value can show a fault" {
  with_server(() => {
    job = job_with_exact_probes()
    expect job.submit_each([(1, `{"b":0}`), (1, `{"b":0.1}`)]).text_at("error") == "differs"
    faulty = job.submit_each([(1, `{"a":0.2}`), (1, `{"a":null}`), (1, `{"a":0.2,"b":-127}`)])
    expect faulty.status() == 200 and faulty.text_at("placements.1.faulty_from") == "{time_at(1)}"
    expect job.readings().int_at("readings.0.added.size") == 1
    expect job.readings().json_at("readings.0.added.0.values") == `{"b":-127.00}`
  })
}

test "a merged reading names at most 24 probes, which all had been placed by its time" {
  with_server(() => {
    job = job_with_exact_probes()
    spares = List.filled_by(23, i => "p{i}")
    for probe in spares { _ = (job.test_probe(probe, 0), job.place("front", probe)) }
    _ = (job.test_probe("late", 0, 2), job.place("front", "late", 2))
    expect job.submit(1, 1, "\{{spares.map(probe => "\"{probe}\":0").join(",")}}").status() == 200
    expect job.submit(1, 1, `{"late":0}`).text_at("error") == "not_placed"
    expect job.submit(1, 1, `{"a":null,"b":0}`).status() == 200

    full = job.readings().body
    expect job.submit(1, 1, `{"a":0}`).status() == 400
    expect job.submit(1, 1, `{"a":null,"b":0}`).status() == 200 and job.readings().body == full
  })
}

fn Job.submit_at(self, at: Str, values: Str) -> Reply {
  @post("readings", "\{\"readings\":[\{\"at\":\"{at}\",\"values\":{values}}]}")
}

test "a reading's time is an exact instant, however it's written" {
  with_server(() => {
    job = job_with_probe_errors()
    _ = job.submit_at("2026-01-01T01:00:00.000002Z", cold)
    expect job.submit_at("2025-12-31T22:00:00.000002-03:00", mild).text_at("error") == "differs"
    expect job.submit_at("2026-01-01T01:01:00.000001Z", cold).int_at("credit.minutes") == 0
    expect job.submit_at("2026-01-01T01:01:00.000002Z", cold).int_at("credit.minutes") == 1

    kill()
    start([])
    expect job.guide().int_at("credit.minutes") == 1 and job.readings().int_at("readings.size") == 3
    expect job.submit_at("2026-01-01T03:01:00.000003Z", cold).text_at("open_break.cause")
      == "missing_data"
    expect job.submit_at("9999-12-31T23:59:59Z", cold).status() == 400
    expect job.submit_at("0001-01-01T00:00:00Z", cold).text_at("error") == "not_placed"
  })
}

test "readings from each side of 1970 are in order" {
  with_server(() => {
    (job, epoch) = (job_without_probes(), (Moment.epoch() - time_at(0)) / 1h)
    _ = (job.test_probe("a", 0.2, epoch - 2), job.test_probe("b", -0.1, epoch - 2))
    _ = (job.place("front", "a", epoch - 2), job.place("back", "b", epoch - 2))
    expect job.submit(epoch - 2, epoch + 2, cold).int_at("credit.minutes") == 240
    expect job.readings().text_at("readings.0.at") == "{time_at(epoch - 2)}"
  })
}

test "credit runs from precooling until the schedule is met" {
  with_server(() => {
    job = job_with_probe_errors()
    expect job.submit(0, 9, `{"a":0.2,"b":0.41}`).text_at("stage") == "precool"
    holding = job.submit(10, 11, `{"a":0.7,"b":0.4}`)
    expect holding.text_at("stage") == "hold_cold" and holding.int_at("credit.minutes") == 60
    expect holding.text_at("credit.from") == "{time_at(10)}"
    expect holding.text_at("instruction").contains("1.11 °C for another 13 d 23 h 0 min")

    // Time that passes without readings earns nothing.
    wait(day)
    expect job.guide().body == holding.body

    // Probe a reports more than the limit, but is within it once it's corrected.
    expect job.submit(12, 345, `{"a":1.31,"b":0}`).int_at("credit.remaining_minutes") == 60
    expect job.submit(346, 346, cold).text_at("stage") == "issue_record"
  })
}

test "a probe that reads too cold can't hide warm fruit" {
  with_server(() => {
    job = job_with_probe_errors()
    expect job.submit(0, 9, cold).int_at("credit.minutes") == 540
    expect job.submit(10, 10, `{"a":0,"b":1.02}`).int_at("credit.minutes") == 0
  })
}

test "a swap keeps the credit, but time without a probe doesn't, even between readings" {
  with_server(() => {
    job = job_with_probe_errors()
    _ = (job.submit(0, 9, cold), job.test_probe("c", 0, 10), job.place("front", "c", 10))
    expect job.submit(10, 11, `{"c":0,"b":0}`).int_at("credit.minutes") == 660
    _ = (job.test_probe("c", 0, 12), job.place("front", "c", 13))
    expect job.submit(13, 14, `{"c":0,"b":0}`).int_at("credit.minutes") == 60
  })
}

test "a probe that fails a retest takes its credit with it" {
  with_server(() => {
    job = job_with_probe_errors()
    expect job.submit(0, 336, cold).text_at("stage") == "issue_record"
    expect job.test_probe("a", 0.3, 337).text_at("stage") == "issue_record"
    failed = job.test_probe("b", -0.9, 337)
    expect failed.text_at("stage") == "test_probes" and failed.int_at("credit.minutes") == 0
    expect failed.text_at("instruction").starts_with("Probe b failed its test")
  })
}

test "the guide says which probe cost the credit, even if there's no break to show for it" {
  with_server(() => {
    job = job_with_probe_errors()
    _ = (job.submit(1, 200, cold), job.test_probe("c", 0, 201), job.place("front", "c", 201))
    expect job.submit(201, 340, `{"c":0,"b":0}`).text_at("stage") == "issue_record"
    (lost, reason) = if each(true, false) {
      (job.test_probe("a", 2, 341), "Probe a failed its test")
    } else {
      (job.submit(0, 0, `{"a":-127}`), "Probe a gave an implausible value")
    }

    expect lost.text_at("stage") == "hold_cold" and lost.int_at("credit.minutes") == 139 * 60
    expect lost.text_at("instruction").starts_with(reason)

    // The next shift is told too, whatever has been tested since.
    expect job.test_probe("d", 0, 342).text_at("instruction") == lost.text_at("instruction")
  })
}

// Probe a read 0.3 in ice, then 1.41 in the fruit, and then -0.3 in ice.
fn expect_drift_cost_the_credit(job: Job) {
  guide = job.guide()
  expect guide.json_at("placements.0.correction") == "0.30"
  expect job.readings().json_at("readings.0.values.a") == "1.41"
  expect job.readings().json_at("readings.0.corrected.front") == "1.71"
  expect guide.int_at("credit.minutes") == 0 and guide.text_at("stage") == "place_probes"
  expect guide.text_at("instruction")
    == "Probe a drifted, so its retest raised the correction "
      + "of its stay at front from -0.30 °C to 0.30 °C. Place a probe at front. Ready: a."

  refused = job.post("record")
  expect refused.status() == 409 and refused.text_at("error") == "not_complete"
}

test "a passed retest that shows the fruit was too warm takes the credit back" {
  with_server(() => {
    job = job_with_probe_errors(0.3, 0, two_schedules)
    expect job.submit(0, 336, `{"a":1.41,"b":0.2}`).text_at("stage") == "issue_record"
    expect job.test_probe("a", -0.3, 337).status() == 200
    expect_drift_cost_the_credit(job)
  })
}

test "a record uses whichever of a probe's two tests makes the fruit look warmer" {
  with_server(() => {
    first: Celsius = each(0.3, -0.3)
    job = job_with_probe_errors(first, 0, two_schedules)
    _ = job.submit(0, 336, `{"a":0.8,"b":0.2}`)
    expect job.test_probe("a", -first, 337).text_at("instruction")
      == "The cold spell is complete. Issue the treatment record."
    issued = job.post("record")
    expect issued.int_at("minutes") == 20_160 and issued.json_at("warmest") == "1.10"
    expect issued.json_at("placements.0.correction") == "0.30"
  })
}

test "a retest corrects a stay that had already ended, and a later one doesn't" {
  with_server(() => {
    job = job_with_probe_errors(0.3, 0, two_schedules)
    _ = job.submit(0, 99, `{"a":1.2,"b":0.2}`)
    _ = (job.test_probe("c", 0, 100), job.place("front", "c", 100))
    expect job.submit(100, 336, `{"c":0.2,"b":0.2}`).int_at("credit.minutes") == 20_160
    for guide in [job.test_probe("a", 0, 337), job.test_probe("a", -0.3, 338)] {
      expect guide.int_at("credit.minutes") == 14_160
      expect guide.text_at("credit.from") == "{time_at(100)}"
      expect guide.json_at("placements.0.correction") == "0.00"
    }
  })
}

test "a retest doesn't make an implausible value plausible, even one that arrives after it" {
  with_server(() => {
    job = job_with_probe_errors(0.3, 0, two_schedules)
    _ = (job.submit(0, 9, cold), job.test_probe("a", -0.3, 12))
    expect job.submit(10, 10, `{"a":-2.7,"b":0}`).status() == 200
    expect job.readings().json_at("readings.10.corrected.front") == "-2.40"
    faulty = job.submit(11, 11, `{"a":-2.71,"b":0}`)
    expect faulty.text_at("placements.0.faulty_from") == "{time_at(11)}"
    expect job.readings().json_at("readings.11.corrected.front") == "null"
  })
}

// The build of saved/0002, which ignored a passed retest, wrote this data folder and this record.
// It has three treatments with daily readings and the drift of `expect_drift_cost_the_credit`. One
// was recorded, one was abandoned and one is open.
const old_data = embed "golden/saved-0002/"
const old_record: [u8] = embed "golden/saved-0002-record.json"

test "a retest that an older build saved counts in an open treatment, but not in a closed one" {
  with_old_data(old_data, () => {
    for is_restarted in [false, true] {
      if is_restarted { start_as("pia") }
      expect only_job("recorded").record().bytes() == old_record
      for closed in [only_job("recorded"), only_job("abandoned")] {
        expect closed.guide().int_at("credit.minutes") == 20_160
        expect closed.guide().json_at("placements.0.correction") == "-0.30"
        expect closed.readings().json_at("readings.0.corrected.front") == "1.11"
      }

      expect_drift_cost_the_credit(only_job("open"))
    }

    // Closing it now keeps the correction that it was last shown with.
    abandoned = only_job("open").post("abandon", `{"reason":"sold at home"}`)
    expect abandoned.json_at("placements.0.correction") == "0.30"
  })
}

// This is 1.5 °C once it's corrected, which only breaks the coldest schedule.
const mild = `{"a":1.7,"b":0}`

test "after a warm spell, a switch rechecks the readings and leaves them as they were" {
  with_server(() => {
    job = job_with_probe_errors()
    _ = job.submit(0, 99, cold)
    broken = job.submit(100, 101, mild)
    expect broken.text_at("stage") == "decide" and broken.int_at("offers.size") == 3
    expect broken.text_at("open_break.cause") == "warm_spell"
    expect broken.text_at("open_break.at") == "{time_at(100)}"
    expect broken.json_at("offers.0.steps_left") == `["precool","hold_cold","issue_record"]`
    expect broken.int_at("offers.0.credit.remaining_minutes") == 14 * 1_440
    expect broken.json_at("offers.1.steps_left") == `["hold_cold","issue_record"]`
    expect broken.int_at("offers.1.credit.minutes") == 101 * 60

    readings = job.readings().body
    switched = job.switch_to("mild")
    expect switched.text_at("stage") == "hold_cold" and job.readings().body == readings
    expect switched.json_at("credit") == broken.json_at("offers.1.credit")
    expect job.switch_to(each("cold", "mild", "icy")).text_at("error") == "not_offered"
    expect job.submit(102, 383, mild).text_at("stage") == "hold_cold"
    expect job.submit(384, 384, mild).text_at("stage") == "issue_record"
    expect job.switch_to("warm").text_at("error") == "not_offered"
  })
}

test "a restart repeats precooling, and each later break needs its own decision" {
  with_server(() => {
    job = job_with_probe_errors()
    _ = job.submit(0, 9, cold)
    expect job.post("restart").text_at("error") == "no_break"
    _ = job.submit(10, 10, mild)
    expect job.post("restart").text_at("stage") == "precool"
    expect job.submit(11, 12, `{"a":1,"b":0}`).text_at("stage") == "precool"
    expect job.submit(13, 14, cold).int_at("credit.minutes") == 60
    expect job.submit(15, 15, mild).text_at("stage") == "decide"
  })
}

test "no schedule bridges missing data, but the missing readings do" {
  with_server(() => {
    job = job_with_probe_errors()
    _ = job.submit(0, 9, cold)
    broken = job.submit(12, 13, cold)
    expect broken.text_at("open_break.cause") == "missing_data"
    for i in 0..3 { expect broken.int_at("offers.{i}.credit.minutes") == 60 }
    expect job.switch_to("warm").text_at("stage") == "hold_cold"
    expect job.submit(10, 10, cold).int_at("credit.minutes") == 13 * 60
  })
}

// The inspector switched to `mild` after a gap, and the missing readings then met `cold`.
fn job_that_met_its_first_schedule() -> Job {
  (job, both) = (job_with_exact_probes(), `{"a":0.2,"b":0.2}`)
  _ = (job.submit(0, 100, both), job.submit(110, 336, both))
  expect job.switch_to("mild").status() == 200
  refused = job.switch_to("cold")
  expect refused.status() == 409 and refused.text_at("error") == "not_offered"
  expect job.submit(101, 109, both).status() == 200
  job
}

fn offers_in(guide: Reply) -> List<Text> {
  List.filled_by(guide.int_at("offers.size"), i => {
    "{guide.text_at("offers.{i}.choice")} {guide.text_at("offers.{i}.schedule.name")}"
  })
}

test "fruit that turns out to have met an earlier schedule may switch back to it" {
  with_server(() => {
    job = job_that_met_its_first_schedule()
    holding = job.guide()
    expect holding.text_at("stage") == "hold_cold" and holding.text_at("schedule.name") == "mild"
    expect holding.int_at("credit.remaining_minutes") == 2_880
    expect offers_in(holding) == ["switch cold"]
    expect holding.int_at("offers.0.credit.minutes") == 20_160
    expect holding.json_at("offers.0.steps_left") == `["issue_record"]`
    expect holding.text_at("instruction").contains("The fruit has already met the schedule cold")
    expect job.post("record").text_at("error") == "not_complete"

    broken = job.submit(337, 337, `{"a":5,"b":5}`)
    expect broken.text_at("stage") == "decide"
    expect offers_in(broken) == ["restart mild", "switch cold"]
    switched = job.switch_to("cold")
    expect switched.text_at("stage") == "issue_record" and offers_in(switched).is_empty()

    issued = job.post("record")
    expect issued.status() == 201 and issued.text_at("schedule.name") == "cold"
    expect (issued.text_at("from"), issued.text_at("through")) == ("{time_at(0)}", "{time_at(336)}")
    expect issued.int_at("decisions.size") == 2
    expect [0, 1].map(i => issued.text_at("decisions.{i}.schedule.name")) == ["mild", "cold"]
  })
}

test "the way back ends once the schedule in force is met, or the treatment is closed" {
  with_server(() => {
    job = job_that_met_its_first_schedule()
    expect offers_in(job.guide()) == ["switch cold"]
    (ended, code) = if each(true, false) {
      (job.submit(337, 384, cold), "not_offered")
    } else {
      (job.post("abandon", `{"reason":"sold at home"}`), "closed")
    }

    expect offers_in(ended).is_empty() and not ended.text_at("instruction").contains("already met")
    expect job.switch_to("cold").text_at("error") == code
  })
}

test "a schedule that's been met is offered once, even if it's longer and warmer too" {
  with_server(() => {
    job = job_that_met_its_first_schedule()
    _ = (job.switch_to("cold"), job.submit(337, 384, cold))
    broken = job.submit_at("2026-01-05T04:30:00Z", `{"a":1.5,"b":0}`)
    expect offers_in(broken) == ["restart cold", "switch mild"]
    expect broken.text_at("instruction").contains("The fruit has already met the schedule mild")
    expect offers_in(job.post("restart")) == ["switch mild"]
    expect job.switch_to("mild").text_at("stage") == "issue_record"
  })
}

// Here 1.3 °C counts as precooled under `mild`, though it's too warm for `cold`.
fn job_precooled_to_mild() -> Job {
  job_with_exact_probes(two_schedules.replace(`"precool_to": 1.11`, `"precool_to": 1.67`))
}

fn expect_offers_to_finish_on_mild(guide: Reply) {
  expect offers_in(guide) == ["switch mild"] and guide.text_at("schedule.name") == "cold"
  expect guide.int_at("offers.0.credit.minutes") == 23_040
  expect guide.json_at("offers.0.steps_left") == `["issue_record"]`
  expect guide.text_at("instruction").ends_with(
    " The fruit has already met the schedule mild, so a switch to it leaves only the record to issue."
  )
}

test "after a restart, the guide offers a longer, warmer schedule once the fruit has met it" {
  with_server(() => {
    (job, both) = (job_precooled_to_mild(), `{"a":0.2,"b":0.2}`)
    _ = (job.submit(0, 199, both), job.submit(200, 200, `{"a":1.3,"b":0.2}`))
    expect job.post("restart").status() == 200
    expect offers_in(job.submit(201, 383, both)).is_empty()

    holding = job.submit(384, 384, both)
    expect holding.text_at("stage") == "hold_cold" and holding.int_at("credit.minutes") == 10_980
    expect_offers_to_finish_on_mild(holding)
    expect job.switch_to("mild").text_at("stage") == "issue_record"
    issued = job.post("record")
    expect issued.int_at("minutes") == 23_040 and issued.json_at("warmest") == "1.30"
  })
}

test "fruit that was never precooled is offered a schedule that it has met, until it's abandoned" {
  with_server(() => {
    job = job_precooled_to_mild()
    waiting = job.submit(0, 384, `{"a":1.3,"b":1.3}`)
    expect waiting.text_at("stage") == "precool" and waiting.int_at("credit.minutes") == 0
    expect_offers_to_finish_on_mild(waiting)

    ended = job.post("abandon", `{"reason":"sold at home"}`)
    expect offers_in(ended).is_empty() and not ended.text_at("instruction").contains("already met")
  })
}

test "each schedule that's been met is offered in the destination's order, even with a probe out" {
  with_server(() => {
    job = job_with_exact_probes(warm_first)
    _ = job.submit(0, 432, `{"a":1.3,"b":1.3}`)
    guide = job.test_probe("a", -0.1, 433)
    expect guide.text_at("stage") == "place_probes"
    expect offers_in(guide) == ["switch warm", "switch mild"]
    expect [0, 1].map(i => guide.int_at("offers.{i}.credit.minutes")) == [25_920, 23_040]
    for i in 0..2 {
      expect guide.json_at("offers.{i}.steps_left") == `["issue_record"]`
    }

    only_the_record = "so a switch to it leaves only the record to issue."
    expect guide.text_at("instruction")
      == "Probe a drifted, so its retest raised the correction "
        + "of its stay at front from 0.00 °C to 0.10 °C. Place a probe at front. Ready: a. "
        + "The fruit has already met the schedule warm, {only_the_record} "
        + "The fruit has already met the schedule mild, {only_the_record}"
  })
}

test "accepting a gap doesn't accept the warm spell that's left when it's filled" {
  with_server(() => {
    job = job_with_probe_errors()
    _ = (job.submit(0, 9, cold), job.submit(12, 12, mild))
    expect job.post("restart").text_at("decisions.0.accepts.cause") == "missing_data"
    filled = job.submit(10, 11, cold)
    expect filled.text_at("stage") == "decide"
      and filled.text_at("open_break.cause") == "warm_spell"
    expect filled.int_at("offers.1.credit.minutes") == 12 * 60
  })
}

test "a late warm reading takes back the credit that it spoils" {
  with_server(() => {
    job = job_with_probe_errors()
    _ = job.submit(0, 99, cold)
    expect job.submit(101, 336, cold).text_at("stage") == "issue_record"
    late = job.submit(100, 100, mild)
    expect late.text_at("stage") == "decide" and late.int_at("credit.minutes") == 235 * 60
  })
}

test "a faulty probe has to be tested and placed again" {
  with_server(() => {
    job = job_with_probe_errors()
    _ = (job.submit(0, 9, cold), job.submit(10, 10, `{"a":-127,"b":0}`))
    broken = job.submit(11, 12, cold)
    expect broken.text_at("open_break.cause") == "invalid_probe"
    expect broken.json_at("offers.0.steps_left")
      == `["test_probes","place_probes","precool","hold_cold","issue_record"]`
    expect job.post("restart").text_at("stage") == "test_probes"
    _ = (job.test_probe("a", 0.2, 13), job.place("front", "a", 13))
    expect job.submit(13, 14, cold).int_at("credit.minutes") == 60
  })
}

test "a record is issued once the schedule is met, and then nothing changes" {
  with_server(() => {
    job = job_with_probe_errors()
    _ = (job.submit(0, 99, cold), job.submit(100, 100, `{"a":1.2}`), job.submit(101, 335, cold))
    expect job.post("record").text_at("error") == "not_complete" and job.record().status() == 404
    _ = (job.submit(336, 340, cold), job.submit(341, 341, mild))
    issued = job.post("record")
    expect issued.status() == 201 and issued.int_at("minutes") == 14 * 1_440
    expect (issued.text_at("from"), issued.text_at("through")) == ("{time_at(0)}", "{time_at(336)}")
    expect issued.json_at("warmest") == "1.00" and issued.text_at("issued.by") == "ines"
    expect issued.json_at("files") == "[]"

    kill()
    start([])
    expect job.guide().text_at("stage") == "recorded"
    for refused in [
      job.post("record"),
      job.post("restart"),
      job.switch_to("mild"),
      job.submit(342, 342, cold),
      job.test_probe("a", 2, 342),
      job.place("front", "a", 342),
    ] {
      expect refused.status() == 409 and refused.text_at("error") == "closed"
    }

    expect job.record().body == issued.body
  })
}

test "a stretch after a break is found, but the break needs a decision before the record" {
  with_server(() => {
    job = job_with_probe_errors()
    _ = (job.submit(0, 9, cold), job.submit(10, 10, mild))
    found = job.submit(11, 400, cold)
    expect found.int_at("offers.size") == 1
    expect found.json_at("offers.0.steps_left") == `["issue_record"]`
    expect job.post("record").text_at("error") == "undecided"
    expect job.post("restart").text_at("stage") == "issue_record"
    issued = job.post("record")
    expect issued.text_at("from") == "{time_at(11)}"
    expect issued.text_at("decisions.0.prompted_by.cause") == "warm_spell"
  })
}

test "an abandoned treatment leaves the open list, keeps its readings and gets no record" {
  with_server(() => {
    job = job_with_probe_errors()
    _ = (job.submit(0, 336, cold), job.inspector.post("/treatments", grapes.replace("-1", "-2")))
    expect job.inspector.get("/treatments").text_at("treatments.0.lot") == "MSCU-2"
    expect job.inspector.get("/treatments").int_at("treatments.size") == 2

    abandoned = job.post("abandon", `{"reason":"sold at home"}`)
    expect abandoned.text_at("stage") == "abandoned"
    expect abandoned.text_at("abandonment.reason") == "sold at home"
    expect job.inspector.get("/treatments").int_at("treatments.size") == 1
    expect job.inspector.get("/treatments?status=abandoned").text_at("treatments.0.lot") == "MSCU-1"
    expect job.readings().int_at("readings.size") == 337
    expect job.post("record").text_at("error") == "closed"
  })
}

test "histories through the routes agree with the model, and reach each kind of ending" {
  set_time_limit(5m)
  with_server(() => {
    job = job_without_probes(model.rules)
    var rng = random.new(1), seen = Set<Text>()
    for _ in 0..60 { histories.follow_one(job, edit rng, edit seen) }
    expect seen.keys().sorted() == [
      "closed",
      "cold record",
      "differs",
      "file that saves nothing",
      "file that skips",
      "mild record",
      "no_break",
      "not_complete",
      "not_offered",
      "not_placed",
      "not_tested",
      "onward switch that finishes",
      "out_of_order",
      "record after a merge",
      "record after drift",
      "record after invalid_probe",
      "record after missing_data",
      "record after warm_spell",
      "record with a value between hundredths",
      "slow record",
      "switch back",
      "undecided",
      "warm record",
    ]
  })
}

test "any other history agrees with the model too" (seed: u64) {
  with_server(() => {
    var rng = random.new(seed), seen = Set<Text>()
    histories.follow_one(job_without_probes(model.rules), edit rng, edit seen)
  })
}

// A day's schedule, which two readings can meet.
fn quick_rules() -> Text { usa.replace("14", "1").replace("120", "1440") }

test "when a record races with a late warm reading, exactly one of them gets in" {
  with_server(() => {
    job = job_with_probe_errors(rules: quick_rules())
    _ = (job.submit(0, 0, cold), job.submit(24, 24, cold))
    colleague = Job { ..job, inspector: add_person("ivan") }
    statuses = simulate(only: [], () => tasks.map_index(3, i => match i {
      0 => job.post("record").status()
      1 => colleague.submit(12, 12, mild).status()
      else => colleague.post("record").status()
    }))

    expect statuses.count(status => status == 409) == 2
    expect (job.record().status() == 200) == (statuses[1] == 409)
  })
}

test "when a record races with a failed retest, exactly one of them gets in" {
  with_server(() => {
    job = job_with_probe_errors(rules: quick_rules())
    _ = (job.submit(0, 0, cold), job.submit(24, 24, cold))
    statuses = simulate(only: [], () => tasks.map_index(2, i => {
      if i == 0 { job.post("record").status() } else { job.test_probe("a", 0.4, 25).status() }
    }))

    expect statuses == if job.record().status() == 200 { [201, 409] } else { [409, 200] }
  })
}

test "of two different readings for one time, only the acknowledged one is kept" {
  with_server(() => {
    job = job_with_probe_errors()
    sent = [`{"a":0.10}`, `{"a":0.20}`]
    statuses = simulate(only: [], () => tasks.map_index(2, i => job.submit(1, 1, sent[i]).status()))
    expect statuses.sorted() == [200, 409]
    expect job.readings().json_at("readings.0.values")
      == sent[if statuses[0] == 200 { 0 } else { 1 }]
  })
}

test "when two loggers send their values for one time at once, both are kept" {
  with_server(() => {
    job = job_with_probe_errors()
    sent = [`{"a":0.20}`, `{"b":6.00}`]
    statuses = simulate(only: [], () => tasks.map_index(2, i => job.submit(1, 1, sent[i]).status()))
    expect statuses == [200, 200]
    saved = job.readings()
    expect saved.json_at("readings.0.corrected") == `{"front":0.00,"back":6.10}`
    expect saved.int_at("readings.0.added.size") == 1
  })
}

test "whatever fails, a batch is saved whole or not at all, and can be sent again" {
  with_server(() => {
    job = job_with_probe_errors()
    reply = simulate(() => job.submit(0, 2, cold))
    count = job.readings().int_at("readings.size")
    expect count == 3 or (count == 0 and reply.end is not :status(200))
    expect job.submit(0, 2, cold).int_at("credit.minutes") == 120
    expect job.readings().int_at("readings.size") == 3
  })
}

test "whatever fails, an acknowledged record is kept, and a retry gets the same one" {
  with_server(() => {
    job = job_with_probe_errors(rules: quick_rules())
    _ = (job.submit(0, 0, cold), job.submit(24, 24, cold))
    keyed = Job { ..job, inspector: job.inspector.with_header("idempotency-key", "k") }
    reply = simulate(() => keyed.post("record"))
    if reply.end is :status(201) { expect job.record().body == reply.body }
    expect (job.record().status() == 200) == (job.guide().text_at("stage") == "recorded")
    retry = keyed.post("record")
    expect retry.status() == 201 and job.record().body == retry.body
  })
}

const short_file = `{"name":"a.csv","text":"At,A\n2026-01-01 00:30,0.2","time_column":"At",`
  + `"probes":{"a":"A"},"date_order":"ymd","offset":"+00:00"}`

// Everyone works for one agency, so a customer here is just one inspector and their work. This
// sends each route a request that works, for the next two tests to start from.
fn set_up_inspector(name: Str) -> Customer {
  (officer, inspector) = (log_in("olga"), add_person(name))
  _ = add_person("{name}-temp")
  _ = officer.delete("/people/{name}-temp")
  password =
    json.object().put("old_password", "{name}'s password").put("new_password", "{name}'s password")
  renewed = as_user(name).with_login(inspector.post("/password", password.finish()))
  _ = officer.put("/destinations/usa", quick_rules())

  for ending in ["record", "abandon", ""] {
    job = open_treatment(renewed, grapes.replace("MSCU", name))
    job.set_up_probes(0.2, -0.1)
    expect job.post("files", short_file).status() == 200
    _ = (job.submit(0, 0, cold), job.submit(1, 1, mild), job.post("restart"))
    _ = (job.submit(2, 2, cold), job.submit(3, 3, mild))
    if ending == "record" {
      _ = (job.submit(4, 4, cold), job.submit(28, 28, cold), job.post("restart"))
      expect job.post("record").status() == 201
    } else if ending == "abandon" {
      expect job.switch_to("mild").status() == 200
      expect job.post("abandon", `{"reason":"sold at home"}`).status() == 200
    }
  }

  Customer {
    people: [renewed],
    staff: [officer],
    staff_only: ["PUT /destinations/:name", "/people/*"],
  }
}

test "a stranger sees nothing, and an inspector can't use an officer's routes" {
  set_time_limit(5m)
  access_test.run(with_server, set_up_inspector, [:shared("/*")])
}

test "no sequence of requests breaks a rule or causes a panic" (seed: request_search.Seed) {
  set_time_limit(120s)
  request_search.run(with_server, seed, set_up_inspector)
}
