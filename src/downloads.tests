import tasks
import time
import server/scenarios { kill, start }
import ./scenes {
  Job, job_with_exact_probes, job_with_probe_errors, log_in, only_job, open_treatment, start_as,
  time_at, two_schedules, warm_first, with_old_data, with_server,
}

with scenarios

const sample = """
  Contenedor;MSCU 40" HC
  Fecha;Aire;USDA 1;USDA 2
  31/12/2025 20:00;-1,0;14,5;15,0
  31/12/2025 21:00;-1,0;0,4;0,6
  31/12/2025 21:30;Deshielo
  31/12/2025 22:00;3,5;-0,25;---
  31/12/2025 23:00;-1,0;0,3;"0,5"

  """

const sample_sha256 = "e45c3d468fdcb54e38f801ed4eae15e511256cea0cdbb6afe83b4eaf0a8c1a5c"

const chilean = `"time_column":"Fecha","probes":{"a":"USDA 1","b":"USDA 2"},`
  + `"date_order":"dmy","offset":"-03:00","separator":";"`

// A file whose rows go from hour `first` through hour `last`, and all have the same cells.
fn download(
  first: Int,
  last: Int,
  cells: Str,
  step: Duration = 1h,
  header: Str = "Time,Front,Back",
) -> Text {
  times = List.filled_by((last - first) * 1h / step + 1, i => time_at(first) + i * step)
  rows = times.map(at => "{"{at}".first_bytes(16).replace("T", " ")},{cells}\n")
  "{header}\n{rows.join("")}"
}

// The settings for a `download`.
fn reading_as(probes: Str = `{"a":"Front","b":"Back"}`, offset: Str = "+00:00") -> Text {
  "\"time_column\":\"Time\",\"probes\":{probes},\"date_order\":\"ymd\",\"offset\":\"{offset}\""
}

fn Job.send(self, text: Str, settings: Str = chilean) -> scenarios.Reply {
  @post("files", "\{\"name\":\"reefer.csv\",\"text\":{json.quote(text)},{settings}}")
}

fn Job.preview(self, text: Str, settings: Str = chilean) -> scenarios.Reply {
  @send(text, "{settings},\"preview\":true")
}

fn Job.files(self, rest: Str = "") -> scenarios.Reply { @inspector.get("{@path}/files{rest}") }

// How many values were saved, repeated and skipped.
fn counts(reply: scenarios.Reply) -> (Int, Int, Int) {
  expect reply.status() == 200
  (reply.int_at("file.saved"), reply.int_at("file.repeated"), reply.int_at("file.skipped"))
}

fn span(reply: scenarios.Reply) -> (Moment?, Moment?) {
  (time.parse(reply.text_at("file.from")), time.parse(reply.text_at("file.through")))
}

fn expect_takes_the_sample(job: Job) {
  sent = job.send(sample)
  expect counts(sent) == (5, 0, 2) and span(sent) == (time_at(0), time_at(2))
  expect sent.text_at("file.sha256") == sample_sha256
  expect sent.text_at("stage") == "hold_cold" and sent.int_at("credit.minutes") == 120
  expect sent.body == "{job.guide().body.trim_suffix("}")},\"file\":{sent.json_at("file")}}"

  listed = job.readings()
  expect listed.int_at("readings.size") == 3
  expect [0, 1, 2].map(i => listed.text_at("readings.{i}.at")) == [0, 1, 2].map(i => "{time_at(i)}")
  expect [0, 1, 2].map(i => listed.json_at("readings.{i}.values"))
    == [`{"a":0.40,"b":0.60}`, `{"a":-0.25}`, `{"a":0.30,"b":0.50}`]
}

test "a file's values are saved, apart from those from before their probes were placed" {
  with_server(() => expect_takes_the_sample(job_with_exact_probes()))
}

test "a file whose values are all early saves nothing, and has no span" {
  with_server(() => {
    job = job_with_exact_probes()
    sent = job.send(sample, chilean.replace("-03:00", "+00:00"))
    expect counts(sent) == (0, 0, 7) and job.readings().int_at("readings.size") == 0
    expect sent.json_at("file.from") == "null" and sent.json_at("file.through") == "null"
    expect job.files().body == `{"files":[]}`
  })
}

test "a logger's history may be sent again, and a new warm value in it breaks the stretch" {
  with_server(() => {
    job = job_with_exact_probes()
    _ = job.send(sample)
    expect counts(job.send(sample)) == (0, 5, 2) and job.files().int_at("files.size") == 1
    longer = job.send("{sample}1/1/2026 0:00;;0,2;6")
    expect counts(longer) == (2, 5, 2) and span(longer) == (time_at(0), time_at(3))
    expect longer.text_at("stage") == "decide" and longer.text_at("open_break.at") == "{time_at(3)}"
    expect longer.text_at("open_break.cause") == "warm_spell"
    expect job.files().int_at("files.size") == 2 and job.files("/1").text_at("text") == sample
    expect job.files().int_at("files.1.number") == 2 and job.files("/2").int_at("repeated") == 5
  })
}

test "a file's rows may be in any order, and those for one time are merged" {
  with_server(() => {
    job = job_with_exact_probes()
    rows =
      "2026-01-01 02:00,0.1\n2026-01-01 00:00,0,0\n2026-01-01 02:00,0.10,-127\n2026-01-01 01:00,0"
    sent = job.send("Time,Front,Back\n{rows}", reading_as())
    expect counts(sent) == (5, 1, 0) and span(sent) == (time_at(0), time_at(2))
    expect sent.text_at("placements.1.faulty_from") == "{time_at(2)}"
    expect job.readings().json_at("readings.2.added.0.values") == `{"b":-127.00}`
  })
}

// All that a client can see of the treatment.
fn Job.everything(self) -> List<Text> { [@guide().body, @readings().body, @files().body] }

test "a preview gives the reply that sending it would, and changes nothing" {
  with_server(() => {
    unkeyed = job_with_exact_probes()
    job = Job { ..unkeyed, inspector: unkeyed.inspector.with_header("idempotency-key", "k") }
    text = sample + each("", "1/1/2026 0:00;;0,2;-127")
    before = job.everything()
    previewed = job.preview(text)
    expect previewed.status() == 200 and job.everything() == before
    expect job.guide().text_at("stage") == "precool"

    kill()
    start([])
    expect job.everything() == before

    // It doesn't use up its idempotency key either.
    expect job.send(text, "{chilean},\"preview\":false").body == previewed.body
    expect job.everything() != before
  })
}

// A preview has to get the same refusal.
fn refusal(job: Job, text: Str, settings: Str = chilean) -> Text {
  before = job.everything()
  (previewed, refused) = (job.preview(text, settings), job.send(text, settings))
  expect previewed.status() == refused.status() and previewed.body == refused.body
  expect job.everything() == before
  "{refused.status()} {refused.text_at("error")} {refused.text_at("message")}"
}

test "a refusal names its line, and saves nothing" {
  with_server(() => {
    job = job_with_exact_probes()
    for (line, expected) in [
      ("31/02/2026 00:00;;0,2;0,2", "400 bad_file line 8: "),
      ("01/01/2026 01:00 PM;;0,2;0,2", "400 bad_file line 8: "),
      ("01/01/2026 00:00;;0,2;6 C", "400 bad_file line 8: "),
      ("01/01/2026 00:00;;0,123;0,2", "400 bad_file line 8: "),
      ("01/01/2026 00:00;;0;2;0;2", "400 bad_file line 8: "),
      ("01/01/2020 00:00;;6 C", "400 bad_file line 8: "),
      ("31/12/2025 23:00;;0,9;0,5", "409 differs line 8: there's already a different reading"),
      ("31/12/9999 23:59;;0,2;0,2", "400 bad_request line 8: the reading at "),
    ] {
      expect refusal(job, sample + line).starts_with(expected)
    }

    expect refusal(job, "{sample}01/01/2099 00:00;;0,2;0,2")
      == "400 bad_request line 8: the reading at 2099-01-01T03:00:00.000Z is in the future"
  })
}

test "settings that don't fit the file or the treatment are refused" {
  with_server(() => {
    job = job_with_exact_probes()
    many = List.filled_by(24, i => "\"p{i}\":\"{i}\"").join(",")
    for (good, bad, expected) in [
      ("USDA 2", "USDA 3", "400 bad_file"),
      ("USDA 2", "USDA 1", "400 bad_request"),
      (`"b"`, `"c"`, "409 not_placed"),
      (`"b"`, `"a"`, "400 bad_request"),
      (`"a":"USDA 1","b":"USDA 2"`, "", "400 bad_request"),
      (`"b":"USDA 2"`, many, "400 bad_request"),
      (`"date_order":"dmy",`, "", "400 bad_request"),
      (`"offset":"-03:00",`, "", "400 bad_request"),
      ("-03:00", "-3", "400 bad_request"),
      (`";"`, `"|"`, "400 bad_request"),
      (`"separator"`, `"seperator"`, "400 unknown_name"),
    ] {
      expect refusal(job, sample, chilean.replace(good, bad)).starts_with(expected)
    }

    expect refusal(job, "Fecha;USDA 1;USDA 2", chilean.replace(`"b"`, `"c"`))
      .starts_with("409 not_placed")
  })
}

const marked_file = "\u{feff}Date,Time,Temp\r\n01/02/2026,00:00,0.2\r\n"

const marked = `"date_column":"Date","time_column":"Time","probes":{"a":"Temp"},`
  + `"date_order":"mdy","offset":"+00:00"`

test "two loggers' files are merged, whatever their clocks and formats" {
  with_server(() => {
    job = job_with_exact_probes()
    officer = Job { ..job, inspector: log_in("olga") }
    tabbed = `"time_column":"Time","probes":{"b":"Temp"},"date_order":"ymd","offset":"-04:00",`
      + `"separator":"\t"`
    expect counts(job.send(marked_file, marked)) == (1, 0, 0)
    expect counts(officer.send("Time\tTemp\n2026-01-01 20:00:00\t0.3", tabbed)) == (1, 0, 0)

    listed = job.readings()
    expect listed.int_at("readings.size") == 1
      and listed.text_at("readings.0.at") == "{time_at(24)}"
    expect listed.json_at("readings.0.values") == `{"a":0.20,"b":0.30}`
    expect listed.text_at("readings.0.entered.by") == "ines"
    expect listed.json_at("readings.0.added.0.values") == `{"b":0.30}`
    expect listed.text_at("readings.0.added.0.entered.by") == "olga"
    expect job.files("/1").text_at("text") == marked_file
    expect job.files("/1").text_at("sha256")
      == "9fd47f9500be4650879214cc02d5cd5661e38787e904171f17ab562cf4f39495"
    expect job.files("/1").text_at("date_column") == "Date"
    expect job.files("/1").text_at("separator") == ","
      and job.files("/2").text_at("entered.by") == "olga"
  })
}

test "a spare takes over a column from its placement on, but only at the times it was read at" {
  with_server(() => {
    (job, file) = (job_with_exact_probes(), download(0, 336, "0.2,0.2"))
    _ = (job.test_probe("c", 0, 100), job.place("front", "c", 100))
    expect counts(job.send(file, reading_as())) == (674, 0, 0)
    expect refusal(job, file, reading_as(`{"c":"Front"}`, "-03:00"))
      .starts_with("409 already_used file 1 ")
    again = job.send(file, reading_as(`{"c":"Front"}`))
    expect counts(again) == (237, 0, 100) and span(again) == (time_at(100), time_at(336))
    expect again.text_at("stage") == "issue_record" and again.int_at("credit.minutes") == 20_160
  })
}

test "a file is listed with its settings and what became of it, and only by its own treatment" {
  with_server(() => {
    job = job_with_exact_probes()
    sent = job.send(sample)
    entered = job.readings().json_at("readings.0.entered")
    fields = "\"number\":1,\"name\":\"reefer.csv\",{chilean},\"unit\":\"C\",\"entered\":{entered},"
      + sent.json_at("file").trim_chars(ascii_set("\{}"))
    expect job.files().body == "\{\"files\":[\{{fields}}]}"
    expect job.files("/1").body == "\{{fields},\"text\":{json.quote(sample)}}"
    for number in ["0", "2", "-1", "one"] { expect job.files("/{number}").status() == 404 }

    other = open_treatment(job.inspector)
    expect other.files().int_at("files.size") == 0 and other.files("/1").status() == 404
    unknown = Job { ..job, path: "/treatments/unknown" }
    expect unknown.files().status() == 404 and unknown.send(sample).status() == 404
  })
}

test "a treatment keeps up to 100 files, and one that saves nothing doesn't count" {
  with_server(() => {
    job = job_with_exact_probes()
    for hour in 0..100 {
      expect counts(job.send(download(hour, hour, "0,0"), reading_as())) == (2, 0, 0)
    }

    expect refusal(job, download(100, 100, "0,0"), reading_as()).starts_with("409 too_many")
    expect refusal(job, download(0, 0, "0,0"), reading_as(offset: "-00:30"))
      .starts_with("409 too_many")
    expect counts(job.send(download(99, 99, "0,0"), reading_as())) == (0, 2, 0)
    expect job.submit(100, 100, `{"a":0}`).status() == 200

    listed = job.files()
    expect listed.int_at("files.size") == 100
    for index in 0..100 {
      expect listed.text_at("files.{index}.from") == "{time_at(index)}"
    }

    next = job.files("?from={job.files("?limit=99").text_at("next")}")
    expect next.int_at("files.size") == 1 and next.int_at("files.0.number") == 100
  })
}

test "of files that are sent at once, each that saves a value gets a number of its own" {
  with_server(() => {
    job = job_with_exact_probes()
    texts = ["0.1", "0.2", ",6"].map(cells => download(0, 0, cells))
    statuses =
      simulate(only: [], () => tasks.map_index(3, i => job.send(texts[i], reading_as()).status()))
    expect statuses[..2].sorted() == [200, 409] and statuses[2] == 200
    winner = if statuses[0] == 200 { 0 } else { 1 }
    expect job.readings().json_at("readings.0.values.a") == ["0.10", "0.20"][winner]
    expect job.files().int_at("files.size") == 2
    expect ["/1", "/2"].map(number => job.files(number).text_at("text")).sorted()
      == [texts[2], texts[winner]]
  })
}

test "whatever fails, a file is kept with all of its values or not at all, and can be sent again" {
  with_server(() => {
    job = job_with_exact_probes()
    reply = simulate(() => job.send(sample))
    kept = (job.files().int_at("files.size"), job.readings().int_at("readings.size"))
    expect kept == (1, 3) or (kept == (0, 0) and reply.end is not :status(200))
    expect job.send(sample).int_at("credit.minutes") == 120
    expect job.files().int_at("files.size") == 1 and job.files("/1").text_at("text") == sample
  })
}

test "a record lists the file that it rests on, and then no other is taken" {
  set_time_limit(120s)
  with_server(() => {
    (job, file) = (job_with_exact_probes(), download(0, 432, "0.2,0.2", step: 1m))
    sent = job.send(file, reading_as())
    expect counts(sent) == (51_842, 0, 0)
    issued = job.post("record")
    expect issued.int_at("minutes") == 20_160 and issued.int_at("files.size") == 1
    expect issued.json_at("files") == job.files().json_at("files")
    expect issued.text_at("files.0.sha256") == sent.text_at("file.sha256")
    expect issued.text_at("files.0.name") == "reefer.csv"
    expect issued.text_at("files.0.entered.by") == "ines"
    expect refusal(job, download(433, 433, "0,0"), reading_as()).starts_with("409 closed")

    kill()
    start([])
    expect job.files("/1").text_at("text") == file and job.record().body == issued.body
  })
}

test "when a record races with a file's warm value, exactly one of them gets in" {
  with_server(() => {
    job = job_with_exact_probes()
    _ = job.send(download(0, 336, "0.2,0.2", step: 2h), reading_as())
    statuses = simulate(only: [], () => tasks.map_index(2, i => {
      if i == 0 {
        job.post("record").status()
      } else {
        job.send(download(1, 1, "6"), reading_as()).status()
      }
    }))

    expect statuses == if job.record().status() == 200 { [201, 409] } else { [409, 200] }
    expect job.files().int_at("files.size") == if statuses[1] == 200 { 2 } else { 1 }
  })
}

const us_sample = """
  Date,Air,USDA 1,USDA 2
  12/31/2025 23:00,30.2,58.1,59
  01/01/2026 00:00,30.2,32.72,33.08
  01/01/2026 01:00,38.3,31.55,---
  01/01/2026 02:00,30.2,32,"32,9"

  """

const us_columns = `"time_column":"Date","probes":{"a":"USDA 1","b":"USDA 2"},`
  + `"date_order":"mdy","offset":"+00:00"`

const us = us_columns + `,"unit":"F"`
const in_fahrenheit = reading_as() + `,"unit":"F"`

// One field of each reading, as JSON.
fn Job.each_reading(self, field: Str) -> List<Text> {
  listed = @readings()
  List.filled_by(listed.int_at("readings.size"), i => listed.json_at("readings.{i}.{field}"))
}

test "a file in °F is saved in °C, and is kept as it was sent" {
  with_server(() => {
    job = job_with_exact_probes()
    sent = job.send(us_sample, us)
    expect counts(sent) == (5, 0, 2)
    expect sent.text_at("stage") == "hold_cold" and sent.int_at("credit.minutes") == 120
    expect job.each_reading("values")
      == [`{"a":0.40,"b":0.60}`, `{"a":-0.25}`, `{"a":0.00,"b":0.50}`]
    expect job.each_reading("corrected.front") == ["0.40", "-0.25", "0.00"]
    expect job.each_reading("corrected.back") == ["0.60", "null", "0.50"]
    expect job.files("/1").text_at("unit") == "F" and job.files("/1").text_at("text") == us_sample
    expect counts(job.send(us_sample, us)) == (0, 5, 2)
  })
}

test "a file's unit is C unless it's given as F, in a preview too" {
  with_server(() => {
    job = job_with_exact_probes()
    for settings in [us_columns, us_columns + `,"unit":"C"`] {
      warm = job.preview(us_sample.replace("Air", "Air (°F)"), settings)
      expect counts(warm) == (5, 0, 2)
      expect warm.text_at("stage") == "precool" and warm.int_at("credit.minutes") == 0
    }

    for unit in [
      `"K"`,
      `"f"`,
      `""`,
      `"°F"`,
      `"fahrenheit"`,
      "null",
      "1",
      `["F"]`,
      `{"F":[]}`,
      `{"F":null}`,
    ] {
      expect refusal(job, us_sample, "{us_columns},\"unit\":{unit}").starts_with("400 bad_request")
    }

    previewed = job.preview(us_sample, us)
    expect job.readings().int_at("readings.size") == 0 and job.files().int_at("files.size") == 0
    expect counts(previewed) == (5, 0, 2) and job.send(us_sample, us).body == previewed.body
  })
}

test "a value in °F may repeat a batch's" {
  with_server(() => {
    job = job_with_exact_probes()
    _ = job.submit(0, 0, `{"a":0.4,"b":0.6}`)
    expect counts(job.send(us_sample, us)) == (3, 2, 2)
  })
}

test "a value in °F may differ from a batch's" {
  with_server(() => {
    job = job_with_exact_probes()
    _ = job.submit(0, 0, `{"a":0.9,"b":0.6}`)
    expect refusal(job, us_sample, us).starts_with("409 differs line 3: ")
  })
}

// Both probes read 32.9 for 14 days, apart from a at hour 100.
fn fortnight(at_100: Str) -> Text {
  download(0, 336, "32.9,32.9").replace("01-05 04:00,32.9", "01-05 04:00,{at_100}")
}

test "a value in °F is corrected, and the record lists its file's unit" {
  with_server(() => {
    job = job_with_probe_errors(-0.2, 0, two_schedules)
    warm = job.preview(fortnight("33.8"), in_fahrenheit)
    expect warm.text_at("stage") == "decide" and warm.int_at("credit.minutes") == 14_100
    expect warm.text_at("open_break.cause") == "warm_spell"
    expect warm.text_at("open_break.at") == "{time_at(100)}"
    if each(true, false) {
      expect job.send(fortnight("33.8"), in_fahrenheit).body == warm.body
      return
    }

    _ = job.send(fortnight("32.9"), in_fahrenheit)
    issued = job.post("record")
    expect issued.int_at("minutes") == 20_160 and issued.json_at("warmest") == "0.70"
    expect issued.text_at("files.0.unit") == "F"
  })
}

test "a cell in °F may be unreadable or implausible" {
  with_server(() => {
    job = job_with_exact_probes()
    for cell in ["32.9 F", "32.123"] {
      expect refusal(job, "{us_sample}01/01/2026 03:00,,{cell},32.9", us)
        .starts_with("400 bad_file line 6: ")
    }

    sent = job.send("{us_sample}01/01/2026 03:00,,23,32.9", us)
    expect sent.text_at("placements.0.faulty_from") == "{time_at(3)}"
  })
}

// 34 °F is 1.111… °C, and 33.99 °F is 1.105… °C.
test "a value in °F that's above the limit by under a hundredth doesn't precool, and is a break" {
  with_server(() => {
    job = job_with_exact_probes()
    expect job.preview(download(0, 0, "34,32"), in_fahrenheit).text_at("stage") == "precool"
    expect job.preview(download(0, 0, "33.99,32"), in_fahrenheit).text_at("stage") == "hold_cold"
    expect job.preview(fortnight("33.99"), in_fahrenheit).text_at("stage") == "issue_record"

    sent = job.send(fortnight("34"), in_fahrenheit)
    expect sent.text_at("open_break.cause") == "warm_spell"
    expect job.readings().json_at("readings.100.corrected.front") == "1.12"
    expect job.post("record").text_at("error") == "not_complete"
  })
}

// 26.59 °F is −3.005… °C, and 26.6 °F is −3 °C.
test "a value in °F that's implausible by under a hundredth makes its probe faulty" {
  with_server(() => {
    job = job_with_exact_probes()
    expect job.preview(fortnight("26.6"), in_fahrenheit).text_at("stage") == "issue_record"
    sent = job.send(fortnight("26.59"), in_fahrenheit)
    expect sent.text_at("placements.0.faulty_from") == "{time_at(100)}"
    expect job.post("record").text_at("error") == "not_complete"
  })
}

// These are 0.011… and 0.016… °C.
test "values that are shown alike still differ, after a restart too" {
  with_server(() => {
    job = job_with_exact_probes()
    _ = job.send(download(0, 0, "32.02"), in_fahrenheit)
    kill()
    start([])
    expect job.each_reading("values") == [`{"a":0.02}`]
    expect counts(job.send(download(0, 0, "32.02"), in_fahrenheit)) == (0, 1, 0)
    expect refusal(job, download(0, 0, "32.03"), in_fahrenheit).starts_with("409 differs line 2: ")
    for values in [`{"a":0.01}`, `{"a":0.02}`] {
      expect job.submit(0, 0, values).text_at("error") == "differs"
    }
  })
}

test "files in both units are merged, and outlast a restart" {
  with_server(() => {
    job = job_with_exact_probes()
    _ = (
      job.send(download(0, 1, "32.9,"), in_fahrenheit),
      job.send(download(0, 1, ",0.3"), reading_as()),
    )
    before = job.everything()
    expect job.each_reading("corrected") == List.filled(2, Text(`{"front":0.50,"back":0.30}`))
    expect job.guide().int_at("credit.minutes") == 60
    expect [0, 1].map(i => job.files().text_at("files.{i}.unit")) == ["F", "C"]

    kill()
    start([])
    expect job.everything() == before
  })
}

test "a second header has to keep every named heading in its column" {
  with_server(() => {
    job = job_with_exact_probes()
    first = download(0, 99, "0.2,0.2,-1", header: "Time,Front,Back,Air")
    for header in ["Hora,Air,Front,Back", "Time,Air,Front", "Time,Front,Air"] {
      expect refusal(job, first + download(100, 336, "-1,0.2,6", header: header), reading_as())
        .starts_with("400 bad_file line 102: ")
    }

    expect job.readings().int_at("readings.size") == 0
    second = download(100, 336, "-1,0.2,6", header: "Time,Front,Back,Door")
    expect counts(job.send(first + second, reading_as())) == (674, 0, 0)
  })
}

test "a reading above the header refuses the file" {
  with_server(() => {
    job = job_with_exact_probes()
    below = download(0, 336, "0.2,0.2,-1", header: "Time,Front,Back,Air")
    for (above, line) in [
      ("Time,Front,Back\r\r\n2026-01-05 04:30,6,6\r\r\n", 2),
      ("Time,Front,Back\r2026-01-05 04:30,6,6\r\n", 1),
      ("Time,Front,Back,\"Air\n(C)\"\n2026-01-05 04:30,6,6,-1\n", 3),
      ("Time,Front\n2026-01-05 04:30,6\n", 2),
    ] {
      expect refusal(job, above + below, reading_as()).starts_with("400 bad_file line {line}: ")
    }

    expect job.readings().int_at("readings.size") == 0
  })
}

test "a reading above the header refuses the file, even if it's early and too long" {
  with_server(() => {
    file = "2025-12-31 19:00,6,6,6,6\n{download(0, 0, "0.2,0.2")}"
    expect refusal(job_with_exact_probes(warm_first), file, reading_as())
      == "400 bad_file line 1: it's a reading above the header"
  })
}

test "an empty heading may be named, and a later line of units is then taken for a header" {
  with_server(() => {
    (job, file) =
      (job_with_exact_probes(warm_first), download(0, 1, "0.2,0.2", header: ",Front,Back"))
    settings = reading_as().replace(`"Time"`, `""`)
    expect refusal(job, "{file},°C,°C\n", settings)
      == "400 bad_file line 4: it's a header that lacks a named heading"
    expect counts(job.send(file, settings)) == (4, 0, 0)
  })
}

const annotated = """
  Start,2026-01-01 00:00,Interval,60
  2026-01-01 00:00,Logger started
  Time,Front,Back,Alarm
  ,°C,°C
  2026-01-01 00:00,0.2,0.2,Back
  2026-01-01 00:30,,,Front
  2026-01-01 01:00,0.2,0.2
  """

test "a dated note isn't taken for a reading, nor an alarm that names a column for a header" {
  with_server(() => {
    sent = job_with_exact_probes().send(annotated, reading_as())
    expect counts(sent) == (4, 0, 0) and sent.int_at("credit.minutes") == 60
  })
}

test "one column can't stand for two probes that were in the fruit together" {
  with_server(() => {
    (job, file) = (job_with_exact_probes(), download(0, 336, "0.2,6"))
    expect counts(job.send(file, reading_as(`{"a":"Front"}`))) == (337, 0, 0)

    mistaken = reading_as(`{"b":"Front"}`)
    expect refusal(job, file, mistaken).starts_with("409 already_used file 1 ")
    renamed = job.post("files", "\{\"name\":\"back.csv\",\"text\":{json.quote(file)},{mistaken}}")
    expect renamed.status() == 409 and renamed.text_at("error") == "already_used"

    mended = job.send(file, reading_as(`{"b":"Back"}`))
    expect counts(mended) == (337, 0, 0) and mended.int_at("credit.minutes") == 0
  })
}

test "a file that's sent again is told how it clashes, unless a value differs" {
  with_server(() => {
    (job, file) = (job_with_exact_probes(warm_first), download(0, 2, "0.2,6"))
    expect counts(job.send(file, reading_as(`{"a":"Front"}`))) == (3, 0, 0)

    same_text = "409 already_used file 1 has the same text, and"
    expect refusal(job, file, reading_as(`{"b":"Front"}`, "Z"))
      == "{same_text} gave one of these columns to another probe in the fruit"
    expect refusal(job, file, reading_as(`{"b":"Front"}`, "-03:00"))
      == "{same_text} read one of these columns at other times"
    expect refusal(job, file, reading_as(`{"a":"Back","b":"Front"}`))
      == "409 differs line 2: there's already a different reading at 2026-01-01T00:00:00.000Z"
  })
}

test "a faulty probe is still in the fruit, so its column isn't free" {
  with_server(() => {
    (job, file) = (job_with_exact_probes(), download(0, 2, "-127,6"))
    faulty = job.send(file, reading_as(`{"a":" Front"}`))
    expect faulty.text_at("placements.0.faulty_from") == "{time_at(0)}"
    expect refusal(job, file, reading_as(`{"b":"Front"}`)).starts_with("409 already_used file 1 ")
  })
}

test "of two sendings at once that give one column to two probes, just one gets in" {
  with_server(() => {
    (job, file) = (job_with_exact_probes(), download(0, 2, "0.2,6"))
    settings = [`{"a":"Front"}`, `{"b":"Front"}`].map(probes => reading_as(probes))
    statuses =
      simulate(only: [], () => tasks.map_index(2, i => job.send(file, settings[i]).status()))
    expect statuses.sorted() == [200, 409] and job.files().int_at("files.size") == 1
    expect job.each_reading("values")
      == List.filled(3, Text(if statuses[0] == 200 { `{"a":0.20}` } else { `{"b":0.20}` }))
  })
}

test "a file can't earn credit twice by being sent with another offset" {
  with_server(() => {
    (job, file) = (job_with_exact_probes(), download(0, 334, "0.2,0.2", step: 2h))
    sent = job.send(file, reading_as())
    expect counts(sent) == (336, 0, 0) and sent.int_at("credit.minutes") == 20_040

    kill()
    start([])
    shifted = reading_as(offset: "-03:00")
    expect refusal(job, file, shifted).starts_with("409 already_used file 1 ")
    expect job.guide().int_at("credit.minutes") == 20_040
    expect job.post("record").status() == 409
      and job.post("record").text_at("error") == "not_complete"
    expect counts(job.send(file, reading_as())) == (0, 336, 0)

    other = open_treatment(job.inspector)
    other.set_up_probes(0, 0)
    expect counts(other.send(file, shifted)) == (336, 0, 0)
  })
}

// The build of saved/0004, which kept no files, wrote this data folder and this record. One of its
// treatments was recorded, and the other is as `job_with_exact_probes` leaves it.
const old_data = embed "golden/saved-0004/"
const old_record: [u8] = embed "golden/saved-0004-record.json"

test "an older build's record has no files, and its open treatment takes one" {
  with_old_data(old_data, () => {
    expect only_job("recorded").record().bytes() == old_record
    expect only_job("recorded").files().int_at("files.size") == 0
    expect_takes_the_sample(only_job("open"))

    start_as("pia")
    expect only_job("recorded").record().bytes() == old_record
    expect only_job("open").files("/1").text_at("text") == sample
  })
}

// The build of saved/0005, which only knew °C, wrote these. Each of its two treatments has a batch
// and a file. One was recorded, and the other is open, with values at hours 0, 1 and 3.
const celsius_data = embed "golden/saved-0005/"
const celsius_record: [u8] = embed "golden/saved-0005-record.json"
const celsius_everything: [u8] = embed "golden/saved-0005-open.json"

test "an older build's values, files and record are shown just as it showed them" {
  with_old_data(celsius_data, () => {
    for _ in 0..2 {
      expect only_job("recorded").record().bytes() == celsius_record
      expect "[{only_job("open").everything().join(",")}]".bytes == celsius_everything
      start_as("pia")
    }
  })
}

test "an older build's treatment takes a file in °F, and its own file still has no unit" {
  with_old_data(celsius_data, () => {
    job = only_job("open")
    kept = job.files().json_at("files.0")
    expect counts(job.send("{us_sample}01/02/2026 00:00,,32,32", us)) == (4, 3, 2)
    issued = job.post("record")
    expect issued.int_at("minutes") == 1_440 and issued.json_at("warmest") == "1.11"
    expect issued.json_at("files.0") == kept and issued.text_at("files.1.unit") == "F"
  })
}
