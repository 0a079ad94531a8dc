// What a probe's later ice test does to the credit that it earned.
import server/scenarios
import ../protocol { Celsius }
import ../scenes {
  Job, cold, job_with_probe_errors, only_job, start_as, time_at, two_schedules, with_old_data,
  with_server,
}

with scenarios

test "a probe that fails a retest takes its credit with it" {
  with_server(() => {
    job = job_with_probe_errors()
    expect job.submit(0, 336, cold).text_at("stage") == "issue_record"
    expect job.test_probe("a", 0.3, 337).text_at("stage") == "issue_record"
    failed = job.test_probe("b", -0.9, 337)
    expect failed.text_at("stage") == "test_probes" and failed.int_at("credit.minutes") == 0
    expect failed.text_at("instruction").starts_with("Probe b failed its test")
  })
}

test "the guide says which probe cost the credit, even if there's no break to show for it" {
  with_server(() => {
    job = job_with_probe_errors()
    _ = (job.submit(1, 200, cold), job.test_probe("c", 0, 201), job.place("front", "c", 201))
    expect job.submit(201, 340, `{"c":0,"b":0}`).text_at("stage") == "issue_record"
    (lost, reason) = if each(true, false) {
      (job.test_probe("a", 2, 341), "Probe a failed its test")
    } else {
      (job.submit(0, 0, `{"a":-127}`), "Probe a gave an implausible value")
    }

    expect lost.text_at("stage") == "hold_cold" and lost.int_at("credit.minutes") == 139 * 60
    expect lost.text_at("instruction").starts_with(reason)

    // The next shift is told too, whatever has been tested since.
    expect job.test_probe("d", 0, 342).text_at("instruction") == lost.text_at("instruction")
  })
}

// Probe a read 0.3 in ice, then 1.41 in the fruit, and then -0.3 in ice.
fn expect_drift_cost_the_credit(job: Job) {
  guide = job.guide()
  expect guide.json_at("placements.0.correction") == "0.30"
  expect job.readings().json_at("readings.0.values.a") == "1.41"
  expect job.readings().json_at("readings.0.corrected.front") == "1.71"
  expect guide.int_at("credit.minutes") == 0 and guide.text_at("stage") == "place_probes"
  expect guide.text_at("instruction")
    == "Probe a drifted, so its retest raised the correction "
      + "of its stay at front from -0.30 °C to 0.30 °C. Place a probe at front. Ready: a."

  refused = job.post("record")
  expect refused.status() == 409 and refused.text_at("error") == "not_complete"
}

test "a passed retest that shows the fruit was too warm takes the credit back" {
  with_server(() => {
    job = job_with_probe_errors(0.3, 0, two_schedules)
    expect job.submit(0, 336, `{"a":1.41,"b":0.2}`).text_at("stage") == "issue_record"
    expect job.test_probe("a", -0.3, 337).status() == 200
    expect_drift_cost_the_credit(job)
  })
}

test "a record uses whichever of a probe's two tests makes the fruit look warmer" {
  with_server(() => {
    first: Celsius = each(0.3, -0.3)
    job = job_with_probe_errors(first, 0, two_schedules)
    _ = job.submit(0, 336, `{"a":0.8,"b":0.2}`)
    expect job.test_probe("a", -first, 337).text_at("instruction")
      == "The cold spell is complete. Issue the treatment record."
    issued = job.post("record")
    expect issued.int_at("minutes") == 20_160 and issued.json_at("warmest") == "1.10"
    expect issued.json_at("placements.0.correction") == "0.30"
  })
}

test "a retest corrects a placement that had already ended, and a later one doesn't" {
  with_server(() => {
    job = job_with_probe_errors(0.3, 0, two_schedules)
    _ = job.submit(0, 99, `{"a":1.2,"b":0.2}`)
    _ = (job.test_probe("c", 0, 100), job.place("front", "c", 100))
    expect job.submit(100, 336, `{"c":0.2,"b":0.2}`).int_at("credit.minutes") == 20_160
    for guide in [job.test_probe("a", 0, 337), job.test_probe("a", -0.3, 338)] {
      expect guide.int_at("credit.minutes") == 14_160
      expect guide.text_at("credit.from") == "{time_at(100)}"
      expect guide.json_at("placements.0.correction") == "0.00"
    }
  })
}

test "a retest doesn't make an implausible value plausible, even one that arrives after it" {
  with_server(() => {
    job = job_with_probe_errors(0.3, 0, two_schedules)
    _ = (job.submit(0, 9, cold), job.test_probe("a", -0.3, 12))
    expect job.submit(10, 10, `{"a":-2.7,"b":0}`).status() == 200
    expect job.readings().json_at("readings.10.corrected.front") == "-2.40"
    faulty = job.submit(11, 11, `{"a":-2.71,"b":0}`)
    expect faulty.text_at("placements.0.faulty_from") == "{time_at(11)}"
    expect job.readings().json_at("readings.11.corrected.front") == "null"
  })
}

// The build of saved/0002, which ignored a passed retest, wrote this data folder and this record.
// It has three treatments with daily readings and the drift of `expect_drift_cost_the_credit`. One
// was recorded, one was abandoned and one is open.
const old_data = embed "../golden/saved-0002/"
const old_record: [u8] = embed "../golden/saved-0002-record.json"

test "a retest that an older build saved counts in an open treatment, but not in a closed one" {
  with_old_data(old_data, () => {
    for is_restarted in [false, true] {
      if is_restarted { start_as("pia") }
      expect only_job("recorded").record().bytes() == old_record
      for closed in [only_job("recorded"), only_job("abandoned")] {
        expect closed.guide().int_at("credit.minutes") == 20_160
        expect closed.guide().json_at("placements.0.correction") == "-0.30"
        expect closed.readings().json_at("readings.0.corrected.front") == "1.11"
      }

      expect_drift_cost_the_credit(only_job("open"))
    }

    // Closing it now keeps the correction that it was last shown with.
    abandoned = only_job("open").post("abandon", `{"reason":"sold at home"}`)
    expect abandoned.json_at("placements.0.correction") == "0.30"
  })
}
