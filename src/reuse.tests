// Sends one text again and again, with other settings each time, while probes go in and out.
import json { Json }
import random
import server/scenarios { Reply }
import ./examples { example_file }
import ./file_settings { ProbeHeadings }
import ./protocol { Degrees }
import ./scenes { Job, job_without_probes, open_treatment, time_at, with_server }

with scenarios

const hours = 6
const positions: List<Text> = ["front", "back"]
const names: List<Text> = ["a", "b", "c", "d"]

// The file has a header in each language, so a column has two headings.
const headers: List<List<Text>> = [
  ["Time", "Front", "Back", "Local"],
  ["Hora", "Frente", "Fondo", "Lugar"],
]

// The ways to read a row's time, and how many minutes late each makes it. The last column is half
// an hour ahead of the first.
table Timing   | column: Int | offset: Str | late: Int {
  utc          | 0           | "Z"         | 0
  zero         | 0           | "+00:00"    | 0
  local        | 3           | "+00:30"    | 0
  wrong_offset | 0           | "-00:30"    | 30
  wrong_column | 3           | "Z"         | 30
}

// `columns` is by probe, and counts the time's as 0.
data Sending { columns: Map<Text, Int>, language: Int, timing: Timing, date_order: Text }

// For each hour, the probes that were in the fruit and the columns that have a value.
data Trial { in_fruit: List<List<Text>>, filled: List<List<Int>> }

fn set_up(job: Job, edit rng: random.Rng) -> Trial {
  var trial = Trial { in_fruit: [], filled: [] }, placed = Map<Text, Text>()
  for hour in 0..hours {
    for index, position in positions {
      if hour > 0 and rng.below(4) != 0 { continue }
      probe = names[if hour == 0 { index } else { rng.below(names.size) }]
      _ = job.test_probe(probe, 0, hour)
      expect job.place(position, probe, hour).status() == 200
      placed.retain((_, other) => other != probe)
      placed[position] = probe
    }

    trial.in_fruit.push(placed.values())
    trial.filled.push([1, 2].filter(_ => rng.below(3) != 0))
  }

  trial
}

// No two values are the same, so a reading shows which cell it came from.
fn Trial.text(self) -> Text {
  var text = headers.map(header => "{header.join(",")}\n").join("")
  for hour, filled in @filled {
    cells = [1, 2].map(column => if filled.has(column) { "0.{column}{hour}" } else { Text("") })

    // Only the last row's date depends on the order. Either way, it's after every swap.
    date = if hour == hours - 1 { "01/02/2026" } else { "01/01/2026" }
    text.add("{date} {hour}:00,{cells.join(",")},{date} {hour}:30\n")
  }

  text
}

fn Trial.draw(self, edit rng: random.Rng) -> Sending {
  var probes = names.filter(probe => @in_fruit.any(present => present.has(probe))), free = [1, 2]
  rng.shuffle(edit probes)
  rng.shuffle(edit free)
  columns = Map.of_pairs(List.filled_by(1 + rng.below(2), i => (probes[i], free[i])))
  timing = Timing.all[rng.below(Timing.all.size)]
  Sending {
    columns,
    language: rng.below(2),
    timing,
    date_order: if rng.below(4) == 0 { "dmy" } else { "mdy" },
  }
}

// Whether README.md's words refuse `later`, once `earlier` has been kept.
fn Trial.clashes(self, earlier: Sending, later: Sending) -> Bool {
  earlier.columns.any((one, column) => later.columns.any((other, same) => {
    same == column and any hour in 0..hours {
      is_shared = one != other and @in_fruit[hour].has(one) and @in_fruit[hour].has(other)
      has_moved = earlier.timing.late != later.timing.late
        or (hour == hours - 1 and earlier.date_order != later.date_order)
      @filled[hour].has(column) and (is_shared or has_moved)
    }
  }))
}

fn Sending.takes_over_from(self, earlier: Sending) -> Bool {
  @columns.any(
    (one, column) => earlier.columns.any((other, same) => same == column and one != other)
  )
}

fn Sending.send(self, job: Job, text: Str, is_preview: Bool) -> Reply {
  header = headers[@language]
  probes = Map.of_pairs(@columns.map((probe, column) => (probe, header[column])))
  file = json.object().put("name", "log.csv").put("text", text).put("preview", is_preview)
  settings = file.put("probes", probes).put("time_column", header[@timing.column])
  job.post("files", settings.put("date_order", @date_order).put("offset", @timing.offset).finish())
}

data Counted { corrected: Map<Text, Degrees?> }
data Listed is Json { readings: List<Counted> }

// Adds what happened to `seen`, so that a test can tell what its trials reached.
fn try_one(neighbor: Job, edit rng: random.Rng, edit seen: Set<Text>) {
  job = open_treatment(neighbor.inspector)
  trial = set_up(job, edit rng)
  var kept = List<Sending>()
  for _ in 0..6 {
    sending = trial.draw(edit rng)

    // With a blank line added, it's a text that has never been kept.
    otherwise = sending.send(job, "{trial.text()}\n", true)
    would_save = otherwise.status() == 200 and otherwise.int_at("file.saved") > 0
    reply = sending.send(job, trial.text(), false)

    // No cell of the file counts for two positions, or at two times.
    listed = json.decode<Listed>(job.readings().body).readings
    counted = listed.flat_map(reading => reading.corrected.values().filter_map(value => value))
    expect Set.of(counted).size == counted.size

    clash = kept.find_where(earlier => trial.clashes(earlier, sending))
    if would_save and clash is some(index) {
      expect reply.status() == 409 and reply.text_at("error") == "already_used"
      expect reply.text_at("message").starts_with("file {index + 1} ")
      seen.add(if index == 0 { "refused by the first" } else { "refused by a later one" })
    } else if would_save {
      expect reply.int_at("file.saved") == otherwise.int_at("file.saved")
      if kept.any(earlier => sending.takes_over_from(earlier)) { seen.add("taken over") }
      kept.push(sending)
    } else if otherwise.status() == 200 {
      expect reply.int_at("file.saved") == 0
    } else {
      expect reply.body == otherwise.body
    }
  }
}

test "sending a kept file again never makes a value count twice, and is otherwise allowed" {
  set_time_limit(120s)
  with_server(() => {
    job = job_without_probes()
    var rng = random.new(1), seen = Set<Text>()
    for _ in 0..60 { try_one(job, edit rng, edit seen) }
    expect seen.keys().sorted() == ["refused by a later one", "refused by the first", "taken over"]
  })
}

test "the same goes for any other sendings" (seed: u64) {
  with_server(() => {
    var rng = random.new(seed), seen = Set<Text>()
    try_one(job_without_probes(), edit rng, edit seen)
  })
}

test "a file that an older build kept is compared too, even if it would now be refused" {
  text = "At,B,Air\n1970-01-01 00:00,6\nAt,B,A\n1970-01-01 01:00,0,0\nAt,B\n1970-01-01 02:00,0"
  var kept = example_file(7, "old.csv")
  kept.settings.value.probes = json.decode<ProbeHeadings>(`{"a": "A", "b": "B"}`)
  expect logger_file.read(text, kept.settings.value, :celsius) fails error.Error {
    code: "bad_file",
    ..,
  }

  // The warm row that it dropped can still be brought in.
  var settings = copy kept.settings.value
  settings.probes = json.decode<ProbeHeadings>(`{"b": "B"}`)
  check(text, settings, logger_file.read(text, settings, :celsius), [kept], Probes())

  settings.offset = "-03:00"
  expect check(
    text,
    settings,
    logger_file.read(text, settings, :celsius),
    [kept],
    Probes(),
  ) fails error.Error { code: "already_used", .. }
}
