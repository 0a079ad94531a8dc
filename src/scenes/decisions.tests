// Restarts and switches, and what the guide offers.
import server/scenarios { Reply }
import ../scenes {
  Job, cold, job_with_exact_probes, job_with_probe_errors, mild, time_at, two_schedules, warm_first,
  with_server,
}

with scenarios

test "after a warm spell, a switch rechecks the readings and leaves them as they were" {
  with_server(() => {
    job = job_with_probe_errors()
    _ = job.submit(0, 99, cold)
    broken = job.submit(100, 101, mild)
    expect broken.text_at("stage") == "decide" and broken.int_at("offers.size") == 3
    expect broken.text_at("open_break.cause") == "warm_spell"
    expect broken.text_at("open_break.at") == "{time_at(100)}"
    expect broken.json_at("offers.0.steps_left") == `["precool","hold_cold","issue_record"]`
    expect broken.int_at("offers.0.credit.remaining_minutes") == 14 * 1_440
    expect broken.json_at("offers.1.steps_left") == `["hold_cold","issue_record"]`
    expect broken.int_at("offers.1.credit.minutes") == 101 * 60

    readings = job.readings().body
    switched = job.switch_to("mild")
    expect switched.text_at("stage") == "hold_cold" and job.readings().body == readings
    expect switched.json_at("credit") == broken.json_at("offers.1.credit")
    expect job.switch_to(each("cold", "mild", "icy")).text_at("error") == "not_offered"
    expect job.submit(102, 383, mild).text_at("stage") == "hold_cold"
    expect job.submit(384, 384, mild).text_at("stage") == "issue_record"
    expect job.switch_to("warm").text_at("error") == "not_offered"
  })
}

test "a restart repeats precooling, and each later break needs its own decision" {
  with_server(() => {
    job = job_with_probe_errors()
    _ = job.submit(0, 9, cold)
    expect job.post("restart").text_at("error") == "no_break"
    _ = job.submit(10, 10, mild)
    expect job.post("restart").text_at("stage") == "precool"
    expect job.submit(11, 12, `{"a":1,"b":0}`).text_at("stage") == "precool"
    expect job.submit(13, 14, cold).int_at("credit.minutes") == 60
    expect job.submit(15, 15, mild).text_at("stage") == "decide"
  })
}

test "no schedule bridges missing data, but the missing readings do" {
  with_server(() => {
    job = job_with_probe_errors()
    _ = job.submit(0, 9, cold)
    broken = job.submit(12, 13, cold)
    expect broken.text_at("open_break.cause") == "missing_data"
    for i in 0..3 { expect broken.int_at("offers.{i}.credit.minutes") == 60 }
    expect job.switch_to("warm").text_at("stage") == "hold_cold"
    expect job.submit(10, 10, cold).int_at("credit.minutes") == 13 * 60
  })
}

// The inspector switched to `mild` after a gap, and the missing readings then met `cold`.
fn job_that_met_its_first_schedule() -> Job {
  (job, both) = (job_with_exact_probes(), `{"a":0.2,"b":0.2}`)
  _ = (job.submit(0, 100, both), job.submit(110, 336, both))
  expect job.switch_to("mild").status() == 200
  refused = job.switch_to("cold")
  expect refused.status() == 409 and refused.text_at("error") == "not_offered"
  expect job.submit(101, 109, both).status() == 200
  job
}

fn offers_in(guide: Reply) -> List<Text> {
  List.filled_by(guide.int_at("offers.size"), i => {
    "{guide.text_at("offers.{i}.choice")} {guide.text_at("offers.{i}.schedule.name")}"
  })
}

test "fruit that turns out to have met an earlier schedule may switch back to it" {
  with_server(() => {
    job = job_that_met_its_first_schedule()
    holding = job.guide()
    expect holding.text_at("stage") == "hold_cold" and holding.text_at("schedule.name") == "mild"
    expect holding.int_at("credit.remaining_minutes") == 2_880
    expect offers_in(holding) == ["switch cold"]
    expect holding.int_at("offers.0.credit.minutes") == 20_160
    expect holding.json_at("offers.0.steps_left") == `["issue_record"]`
    expect holding.text_at("instruction").contains("The fruit has already met the schedule cold")
    expect job.post("record").text_at("error") == "not_complete"

    broken = job.submit(337, 337, `{"a":5,"b":5}`)
    expect broken.text_at("stage") == "decide"
    expect offers_in(broken) == ["restart mild", "switch cold"]
    switched = job.switch_to("cold")
    expect switched.text_at("stage") == "issue_record" and offers_in(switched).is_empty()

    issued = job.post("record")
    expect issued.status() == 201 and issued.text_at("schedule.name") == "cold"
    expect (issued.text_at("from"), issued.text_at("through")) == ("{time_at(0)}", "{time_at(336)}")
    expect issued.int_at("decisions.size") == 2
    expect [0, 1].map(i => issued.text_at("decisions.{i}.schedule.name")) == ["mild", "cold"]
  })
}

test "the way back ends once the schedule in force is met, or the treatment is closed" {
  with_server(() => {
    job = job_that_met_its_first_schedule()
    expect offers_in(job.guide()) == ["switch cold"]
    (ended, code) = if each(true, false) {
      (job.submit(337, 384, cold), "not_offered")
    } else {
      (job.post("abandon", `{"reason":"sold at home"}`), "closed")
    }

    expect offers_in(ended).is_empty() and not ended.text_at("instruction").contains("already met")
    expect job.switch_to("cold").text_at("error") == code
  })
}

test "a schedule that's been met is offered once, even if it's longer and warmer too" {
  with_server(() => {
    job = job_that_met_its_first_schedule()
    _ = (job.switch_to("cold"), job.submit(337, 384, cold))
    broken = job.submit_at("2026-01-05T04:30:00Z", `{"a":1.5,"b":0}`)
    expect offers_in(broken) == ["restart cold", "switch mild"]
    expect broken.text_at("instruction").contains("The fruit has already met the schedule mild")
    expect offers_in(job.post("restart")) == ["switch mild"]
    expect job.switch_to("mild").text_at("stage") == "issue_record"
  })
}

// Here 1.3 °C counts as precooled under `mild`, though it's too warm for `cold`.
fn job_precooled_to_mild() -> Job {
  job_with_exact_probes(two_schedules.replace(`"precool_to": 1.11`, `"precool_to": 1.67`))
}

fn expect_offers_to_finish_on_mild(guide: Reply) {
  expect offers_in(guide) == ["switch mild"] and guide.text_at("schedule.name") == "cold"
  expect guide.int_at("offers.0.credit.minutes") == 23_040
  expect guide.json_at("offers.0.steps_left") == `["issue_record"]`
  expect guide.text_at("instruction").ends_with(
    " The fruit has already met the schedule mild, so a switch to it leaves only the record to issue."
  )
}

test "after a restart, the guide offers a longer, warmer schedule once the fruit has met it" {
  with_server(() => {
    (job, both) = (job_precooled_to_mild(), `{"a":0.2,"b":0.2}`)
    _ = (job.submit(0, 199, both), job.submit(200, 200, `{"a":1.3,"b":0.2}`))
    expect job.post("restart").status() == 200
    expect offers_in(job.submit(201, 383, both)).is_empty()

    holding = job.submit(384, 384, both)
    expect holding.text_at("stage") == "hold_cold" and holding.int_at("credit.minutes") == 10_980
    expect_offers_to_finish_on_mild(holding)
    expect job.switch_to("mild").text_at("stage") == "issue_record"
    issued = job.post("record")
    expect issued.int_at("minutes") == 23_040 and issued.json_at("warmest") == "1.30"
  })
}

test "fruit that was never precooled is offered a schedule that it has met, until it's abandoned" {
  with_server(() => {
    job = job_precooled_to_mild()
    waiting = job.submit(0, 384, `{"a":1.3,"b":1.3}`)
    expect waiting.text_at("stage") == "precool" and waiting.int_at("credit.minutes") == 0
    expect_offers_to_finish_on_mild(waiting)

    ended = job.post("abandon", `{"reason":"sold at home"}`)
    expect offers_in(ended).is_empty() and not ended.text_at("instruction").contains("already met")
  })
}

test "each schedule that's been met is offered in the destination's order, even with a probe out" {
  with_server(() => {
    job = job_with_exact_probes(warm_first)
    _ = job.submit(0, 432, `{"a":1.3,"b":1.3}`)
    guide = job.test_probe("a", -0.1, 433)
    expect guide.text_at("stage") == "place_probes"
    expect offers_in(guide) == ["switch warm", "switch mild"]
    expect [0, 1].map(i => guide.int_at("offers.{i}.credit.minutes")) == [25_920, 23_040]
    for i in 0..2 {
      expect guide.json_at("offers.{i}.steps_left") == `["issue_record"]`
    }

    only_the_record = "so a switch to it leaves only the record to issue."
    expect guide.text_at("instruction")
      == "Probe a drifted, so its retest raised the correction "
        + "of its stay at front from 0.00 °C to 0.10 °C. Place a probe at front. Ready: a. "
        + "The fruit has already met the schedule warm, {only_the_record} "
        + "The fruit has already met the schedule mild, {only_the_record}"
  })
}

test "accepting a gap doesn't accept the warm spell that's left when it's filled" {
  with_server(() => {
    job = job_with_probe_errors()
    _ = (job.submit(0, 9, cold), job.submit(12, 12, mild))
    expect job.post("restart").text_at("decisions.0.accepts.cause") == "missing_data"
    filled = job.submit(10, 11, cold)
    expect filled.text_at("stage") == "decide"
      and filled.text_at("open_break.cause") == "warm_spell"
    expect filled.int_at("offers.1.credit.minutes") == 12 * 60
  })
}
