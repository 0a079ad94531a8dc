// Sending readings, sending them again and merging them.
import server/scenarios { kill, start }
import ../scenes {
  Job, cold, job_with_exact_probes, job_with_probe_errors, job_without_probes, log_in, mild,
  time_at, with_server,
}

with scenarios

test "readings are kept as they were sent, and shown with their corrections" {
  with_server(() => {
    job = job_with_probe_errors()
    expect job.submit(2, 2, `{"a":null,"b":0.5}`).status() == 200
    expect job.submit(1, 1, cold).status() == 200
    saved = job.readings()
    expect saved.json_at("readings.0.corrected") == `{"front":0.00,"back":0.10}`
    expect saved.json_at("readings.1.values") == `{"a":null,"b":0.50}`
    expect saved.json_at("readings.1.corrected") == `{"front":null,"back":0.60}`

    page = job.inspector.get("{job.path}/readings?limit=1")
    next = job.inspector.get("{job.path}/readings?limit=1&from={page.text_at("next")}")
    expect next.json_at("readings.0") == saved.json_at("readings.1")
  })
}

test "a reading may be sent again, but a batch that changes one saves nothing" {
  with_server(() => {
    job = job_with_probe_errors()
    expect job.submit(3, 4, cold).status() == 200
    expect job.submit(3, 5, `{"b":0.00,"a":0.20}`).status() == 200
    before = job.readings()
    expect before.int_at("readings.size") == 3
    expect job.submit(1, 3, `{"a":0.2,"b":0.01}`).text_at("error") == "differs"
    expect job.submit(6, 6, each(`{"a":9,"a":0,"b":0}`, `{"a":0.001}`, `{}`)).status() == 400
    expect job.readings().body == before.body
  })
}

test "a missing value may be sent again as null or left out, and is kept as it first came" {
  with_server(() => {
    job = job_with_probe_errors()
    (with_null, left_out) = (`{"a":0.20,"b":null}`, `{"a":0.20}`)
    (first, again) = each((with_null, left_out), (left_out, with_null))
    expect job.submit(1, 1, first).status() == 200
    expect job.submit(1, 2, again).status() == 200
    expect job.readings().json_at("readings.0.values") == first
    expect job.readings().json_at("readings.1.values") == again

    // Null never removes a value.
    before = job.readings().body
    for other in [`{"a":null}`, `{"b":null}`] {
      expect job.submit(1, 1, other).status() == 200 and job.readings().body == before
    }
  })
}

test "a second logger's values are added to the first's, with who sent them" {
  with_server(() => {
    job = job_with_exact_probes()
    officer = Job { ..job, inspector: log_in("olga") }
    expect job.submit(0, 336, `{"a":0.2}`).int_at("credit.minutes") == 0
    merged = officer.submit(0, 336, `{"b":0.2}`)
    expect merged.status() == 200 and merged.int_at("credit.minutes") == 20_160

    listed = job.readings()
    expect listed.int_at("readings.size") == 337
    for index in [0, 5, 336] {
      row = "readings.{index}"
      expect listed.json_at("{row}.values") == `{"a":0.20,"b":0.20}`
      expect listed.text_at("{row}.entered.by") == "ines" and listed.int_at("{row}.added.size") == 1
      expect listed.json_at("{row}.added.0.values") == `{"b":0.20}`
      expect listed.text_at("{row}.added.0.entered.by") == "olga"
    }

    for again in [
      job.submit(0, 336, `{"a":0.2}`),
      officer.submit(0, 336, `{"b":0.2}`),
      job.submit(5, 5, `{"a":null}`),
    ] {
      expect again.status() == 200 and again.body == merged.body
    }

    kill()
    start([])
    expect job.readings().body == listed.body
  })
}

test "a second logger's warm value breaks the stretch, unless its batch changes a value" {
  with_server(() => {
    (job, both) = (job_with_exact_probes(), `{"a":0.2,"b":0.2}`)
    _ = (job.submit(0, 99, both), job.submit(100, 100, `{"a":0.2,"b":null}`))
    expect job.submit(101, 336, both).text_at("stage") == "issue_record"

    before = job.readings().body
    refused = job.submit_each([(100, `{"b":6}`), (101, `{"a":0.3}`)])
    expect refused.status() == 409 and refused.text_at("error") == "differs"
    expect job.readings().body == before

    broken = job.submit(100, 100, `{"b":6}`)
    expect broken.status() == 200 and broken.text_at("stage") == "decide"
    expect broken.text_at("open_break.cause") == "warm_spell"
    expect broken.text_at("open_break.at") == "{time_at(100)}"
    expect broken.int_at("credit.minutes") == 14_100
    expect broken.text_at("credit.from") == "{time_at(101)}"
    expect job.post("record").text_at("error") == "not_complete"
  })
}

test "two readings for one time in a batch are merged, and an added value can show a fault" {
  with_server(() => {
    job = job_with_exact_probes()
    expect job.submit_each([(1, `{"b":0}`), (1, `{"b":0.1}`)]).text_at("error") == "differs"
    faulty = job.submit_each([(1, `{"a":0.2}`), (1, `{"a":null}`), (1, `{"a":0.2,"b":-127}`)])
    expect faulty.status() == 200 and faulty.text_at("placements.1.faulty_from") == "{time_at(1)}"
    expect job.readings().int_at("readings.0.added.size") == 1
    expect job.readings().json_at("readings.0.added.0.values") == `{"b":-127.00}`
  })
}

test "a merged reading names at most 24 probes, which all had been placed by its time" {
  with_server(() => {
    job = job_with_exact_probes()
    spares = List.filled_by(23, i => "p{i}")
    for probe in spares { _ = (job.test_probe(probe, 0), job.place("front", probe)) }
    _ = (job.test_probe("late", 0, 2), job.place("front", "late", 2))
    expect job.submit(1, 1, "\{{spares.map(probe => "\"{probe}\":0").join(",")}}").status() == 200
    expect job.submit(1, 1, `{"late":0}`).text_at("error") == "not_placed"
    expect job.submit(1, 1, `{"a":null,"b":0}`).status() == 200

    full = job.readings().body
    expect job.submit(1, 1, `{"a":0}`).status() == 400
    expect job.submit(1, 1, `{"a":null,"b":0}`).status() == 200 and job.readings().body == full
  })
}

test "a reading's time is an exact instant, however it's written" {
  with_server(() => {
    job = job_with_probe_errors()
    _ = job.submit_at("2026-01-01T01:00:00.000002Z", cold)
    expect job.submit_at("2025-12-31T22:00:00.000002-03:00", mild).text_at("error") == "differs"
    expect job.submit_at("2026-01-01T01:01:00.000001Z", cold).int_at("credit.minutes") == 0
    expect job.submit_at("2026-01-01T01:01:00.000002Z", cold).int_at("credit.minutes") == 1

    kill()
    start([])
    expect job.guide().int_at("credit.minutes") == 1 and job.readings().int_at("readings.size") == 3
    expect job.submit_at("2026-01-01T03:01:00.000003Z", cold).text_at("open_break.cause")
      == "missing_data"
    expect job.submit_at("9999-12-31T23:59:59Z", cold).status() == 400
    expect job.submit_at("0001-01-01T00:00:00Z", cold).text_at("error") == "not_placed"
  })
}

test "readings from each side of 1970 are in order" {
  with_server(() => {
    (job, epoch) = (job_without_probes(), (Moment.epoch() - time_at(0)) / 1h)
    _ = (job.test_probe("a", 0.2, epoch - 2), job.test_probe("b", -0.1, epoch - 2))
    _ = (job.place("front", "a", epoch - 2), job.place("back", "b", epoch - 2))
    expect job.submit(epoch - 2, epoch + 2, cold).int_at("credit.minutes") == 240
    expect job.readings().text_at("readings.0.at") == "{time_at(epoch - 2)}"
  })
}
