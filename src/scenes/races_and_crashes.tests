// Callers who act at once, and writes that meet crashes and disk faults.
import tasks
import server/scenarios
import ../scenes { Job, add_person, cold, job_with_probe_errors, mild, quick_rules, with_server }

with scenarios

test "when a record races with a late warm reading, exactly one of them gets in" {
  with_server(() => {
    job = job_with_probe_errors(rules: quick_rules())
    _ = (job.submit(0, 0, cold), job.submit(24, 24, cold))
    colleague = Job { ..job, inspector: add_person("ivan") }
    statuses = simulate(only: [], () => tasks.map_index(3, i => match i {
      0 => job.post("record").status()
      1 => colleague.submit(12, 12, mild).status()
      else => colleague.post("record").status()
    }))

    expect statuses.count(status => status == 409) == 2
    expect (job.record().status() == 200) == (statuses[1] == 409)
  })
}

test "when a record races with a failed retest, exactly one of them gets in" {
  with_server(() => {
    job = job_with_probe_errors(rules: quick_rules())
    _ = (job.submit(0, 0, cold), job.submit(24, 24, cold))
    statuses = simulate(only: [], () => tasks.map_index(2, i => {
      if i == 0 { job.post("record").status() } else { job.test_probe("a", 0.4, 25).status() }
    }))

    expect statuses == if job.record().status() == 200 { [201, 409] } else { [409, 200] }
  })
}

test "of two different readings for one time, only the acknowledged one is kept" {
  with_server(() => {
    job = job_with_probe_errors()
    sent = [`{"a":0.10}`, `{"a":0.20}`]
    statuses = simulate(only: [], () => tasks.map_index(2, i => job.submit(1, 1, sent[i]).status()))
    expect statuses.sorted() == [200, 409]
    expect job.readings().json_at("readings.0.values")
      == sent[if statuses[0] == 200 { 0 } else { 1 }]
  })
}

test "when two loggers send their values for one time at once, both are kept" {
  with_server(() => {
    job = job_with_probe_errors()
    sent = [`{"a":0.20}`, `{"b":6.00}`]
    statuses = simulate(only: [], () => tasks.map_index(2, i => job.submit(1, 1, sent[i]).status()))
    expect statuses == [200, 200]
    saved = job.readings()
    expect saved.json_at("readings.0.corrected") == `{"front":0.00,"back":6.10}`
    expect saved.int_at("readings.0.added.size") == 1
  })
}

test "whatever fails, a batch is saved whole or not at all, and can be sent again" {
  with_server(() => {
    job = job_with_probe_errors()
    reply = simulate(() => job.submit(0, 2, cold))
    count = job.readings().int_at("readings.size")
    expect count == 3 or (count == 0 and reply.end is not :status(200))
    expect job.submit(0, 2, cold).int_at("credit.minutes") == 120
    expect job.readings().int_at("readings.size") == 3
  })
}

test "whatever fails, an acknowledged record is kept, and a retry gets the same one" {
  with_server(() => {
    job = job_with_probe_errors(rules: quick_rules())
    _ = (job.submit(0, 0, cold), job.submit(24, 24, cold))
    keyed = Job { ..job, inspector: job.inspector.with_header("idempotency-key", "k") }
    reply = simulate(() => keyed.post("record"))
    if reply.end is :status(201) { expect job.record().body == reply.body }
    expect (job.record().status() == 200) == (job.guide().text_at("stage") == "recorded")
    retry = keyed.post("record")
    expect retry.status() == 201 and job.record().body == retry.body
  })
}
