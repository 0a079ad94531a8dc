import json
import random
import ./examples { hour, reading }
import ./file_settings { ProbeHeadings, Separator }

// Times count hours from 1970 here.
fn two_probes(separator: Separator = ",") -> Settings {
  probes = json.decode<ProbeHeadings>(`{"a": "T 1", "b": "T 2"}`)
  Settings { time_column: "Time", probes, date_order: :ymd, offset: "+00:00", separator }
}

fn row(line: Size, at: Int, values: Str) -> Row { Row { line, reading: reading(at, values) } }

fn read_celsius(text: Str, settings: Settings = two_probes()) -> List<Row> {
  read(text, settings, :celsius)
}

fn refusal(text: Str, settings: Settings = two_probes(), unit: Unit = :celsius) -> Text {
  _ = read(text, settings, unit) catch e {
    expect e.status == 400 and e.code == "bad_file"
    return e.public_message()
  }

  "accepted"
}

test "the header is the first line with every named heading, whatever junk is above it" {
  above = "\"never closed\nTime,T 1\n\"a\"b,\r,,,,,,,,\n\n1970-01-01 00:00,9,9,9\n"
  expect read_celsius("{above}T 2,Air,Time,T 1\n2,9,1970-01-01 01:00,1")
    == [row(7, 1, `{"a":1,"b":2}`)]
  expect refusal(each(above, "", "time,t 1,t 2")) == "no line has every named heading"
  expect refusal("\nTime,T 1,T 2, T 1 ") == "line 2: the header has a named heading twice"
  expect read_celsius("Time,Air,T 1,Air,T 2") == []
}

test "a stray quote doesn't hide a reading above the header" {
  for above in [
    "Logger 7\n1970-01-01 01:00,\"ajar,6",
    "Logger 7\n1970-01-01 01:00,\"a,b\",6,\"never closed",
    "Logger 7\n1970-01-01 01:00,\"a\"\"b\"c,6",
    "a,\"never closed\n1970-01-01 01:00,40\",\"\n6\"",
  ] {
    expect refusal("{above}\nTime,Note,T 1,T 2") == "line 2: it's a reading above the header"
  }
}

test "a heading can't be named twice" {
  for settings in [
    Settings { ..two_probes(), time_column: " T 1" },
    Settings { ..two_probes(), date_column: "Time" },
  ] {
    expect read_celsius("Time,T 1,T 2", settings) fails error.Error { status: 400, code: "", .. }
  }
}

test "a byte order mark, CR LF, quotes, spaces and short rows are allowed" {
  text = "\u{feff}\"Time\", T 1 ,Note, \"T 2\" \r\n"
    + " 1970-01-01 01:00 ,\" -0,25 \",40\" HC,\u{a0}+6\r\n"
    + "\"1970-01-01T02:00\",1.5,\"a \"\"door\"\", ajar\",7\r\n\r\n"
    + "1970-01-01 03:00,2\r\n"
  expect read_celsius(text)
    == [row(2, 1, `{"a":-0.25,"b":6}`), row(3, 2, `{"a":1.5,"b":7}`), row(5, 3, `{"a":2}`)]
}

test "a tab that separates isn't taken for a space" {
  expect read_celsius("\tTime\tT 1\tT 2\n\t1970-01-01 01:00\t\t \"6\" ", two_probes("\t"))
    == [row(2, 1, `{"b":6}`)]
}

test "a repeat of the header and a row with no value are ignored" {
  text = "Time,T 1,T 2,Air\n\u{feff}Time,T 1,T 2\nPage 1\n,°C,---,5\n  \n1970-01-01 01:00,NaN,6"
  expect read_celsius(text) == [row(6, 1, `{"b":6}`)]
}

test "a cell with a digit has to be a temperature that a batch would accept" {
  start = "Time;T 1;T 2\n1970-01-01 01:00;0;"
  for (cell, value) in [("-10000", "-10000"), ("0,200", "0.2"), ("1e1", "10"), ("-,5", "-0.5")] {
    expect read_celsius(start + cell, two_probes(";")) == [row(2, 1, "\{\"a\":0,\"b\":{value}}")]
  }

  for cell in [
    "6 C",
    "0,123",
    "10000.01",
    "1.234,5",
    "1 2",
    "E1",
    ">9",
    "−6",
    "６",
    "1e999",
    `"6"x`,
  ] {
    for unit in Unit.all {
      expect refusal(start + cell, two_probes(";"), unit).starts_with("line 2: a value isn't")
    }
  }
}

test "a cell in °F is written as one in °C is, and in the same range" {
  start = "Time;T 1;T 2\n1970-01-01 01:00;°F;"
  for (cell, value) in [
    ("-40", "-40"),
    ("32,900", "0.5"),
    ("5e1", "10"),
    ("9999.95", "5537.75"),
    ("-9999.94", "-5573.3"),
  ] {
    expect read(start + cell, two_probes(";"), :fahrenheit) == [row(2, 1, "\{\"b\":{value}}")]
  }

  for cell in ["10000", "-10000"] {
    expect refusal(start + cell, two_probes(";"), :fahrenheit) == "accepted"
  }

  expect refusal(start + "-10000.01", two_probes(";"), :fahrenheit)
    .starts_with("line 2: a value isn't")
}

test "a value needs a good time, and a row can't be longer than the header" {
  start = "Logger 7\nTime,T 1,T 2\n\n"
  expect refusal(start + each(",,6", "Max,6", "1970-01-01,6"))
    .starts_with("line 4: it needs a date")
  expect refusal(start + each("1970-01-01 01:00,0,2,0,2", "1970-01-01 01:00,0,0,", ",,,6"))
    == "line 4: it's longer than the header"
}

test "a date may have its own column" {
  settings = Settings { ..two_probes(), date_column: "Date" }
  expect read_celsius("Time,T 1,T 2,Date\n1:00,0,6,1970/1/2", settings)
    == [row(2, 25, `{"a":0,"b":6}`)]
  expect refusal("Time,T 1,T 2,Date\n1:00,0,6", settings).starts_with("line 2: it needs a date")
}

test "a note may run over two lines, but quotes can't hide a row" {
  (start, warm) = ("Time,T 1,Note,T 2\n1970-01-01 01:00,0,", "1970-01-01 02:00,9,")
  expect read_celsius("{start}\"door\r\nopen\",6\n{warm}")
    == [row(2, 1, `{"a":0,"b":6}`), row(4, 2, `{"a":9}`)]
  for rest in ["\",0\n{warm}\",0", "\"open,0\n{warm},0", "\"open,6", "\r{warm}"] {
    expect refusal(start + rest).starts_with("line 2: ")
  }

  expect refusal("Time,T 1,T 2,Note\r{warm}9\r") == "no line has every named heading"
}

test "a later header can't move the named columns" {
  expect refusal("Time,A,B\nTime,B,A", Settings {
    ..two_probes(),
    probes: json.decode<ProbeHeadings>(`{"a": "A"}`),
  }) == "line 2: it's a header whose columns have moved"
}

test "a file has at most 50,000 lines" {
  full = "\n".repeat(49_998) + "Time,T 1,T 2\n1970-01-01 01:00,6"
  expect read_celsius(full + each("", "\n", "\r\n")) == [row(50_000, 1, `{"a":6}`)]
  expect refusal("\n{full}") == "line 50001: a file has at most 50000 lines"
}

fn written_time(at: Int) -> Text { "{hour(at)}".first_bytes(16) }

// Writes a cell in one of the ways that are allowed.
fn written(edit rng: random.Rng, cell: Str, separator: Str) -> Text {
  padded = " ".repeat(rng.below(2)) + cell + " ".repeat(rng.below(2))
  needs_quotes = cell.contains(separator) or cell.has('"')
  if not needs_quotes and rng.below(2) == 0 { return padded }
  " ".repeat(rng.below(2)) + "\"{padded.replace("\"", "\"\"")}\"" + " ".repeat(rng.below(2))
}

test "any table reads back, however it's written" (
  table: List<(u16, Celsius?, Celsius?, Text)>,
  above: Text,
  seed: u64,
) {
  var rng = random.new(seed), order = [0, 1, 2, 3], expected = List<Row>()
  rng.shuffle(edit order)
  (separator, ending) = ([",", ";", "\t"][rng.below(3)], ["\n", "\r\n"][rng.below(2)])
  var text = "{above}{ending}", lines: List<List<Text>> = [["Time", "T 1", "T 2", "Note"]]
  for (at, a, b, note) in table {
    cells = [a, b].map(value => match value {
      some(known) => "{known}".replace(".", [".", ","][rng.below(2)])
      none => Text(["", "---"][rng.below(2)])
    })

    one_line = note.replace("\n", "").replace("\r", "")
    lines.push([written_time(at), cells[0], cells[1], one_line])
    (for_a, for_b) = (a.map(temperature.of_celsius), b.map(temperature.of_celsius))
    values =
      Map.of_pairs([(Name("a"), for_a), (Name("b"), for_b)]).filter((_, value) => value is not none)
    if Values.of(values) is some(given) {
      line = text.count("\n") + lines.size
      expected.push(Row { line, reading: Reading { at: hour(at), values: given } })
    }
  }

  for cells in lines {
    text.add(
      order.map(column => written(edit rng, cells[column], separator)).join(separator) + ending
    )
  }

  expect read_celsius(text, two_probes(Separator(separator))) == expected
}

type Junk = quote | separator | carriage_return | space | word

test "whatever is in another column, an accepted file loses no value" (notes: List<List<Junk>>) {
  var text = "Time,T 1,Note,T 2\n", expected = List<Reading>()
  for at, note in notes {
    junk = note.map(piece => Text(["\"", ",", "\r", " ", "x"][Int(piece)])).join("")
    text.add("{written_time(at)},5,{junk},6\n")
    expected.push(reading(at, `{"a":5,"b":6}`))
  }

  rows = read_celsius(text) catch error.Error { code: "bad_file", .. } { return }
  expect rows.map(found => found.reading) == expected
}

// A download's columns. The last two aren't named in the settings.
table Column | heading: Str {
  time       | "Time"
  for_a      | "T 1"
  for_b      | "T 2"
  hora       | "Hora"
  air        | "Air"
}

type Columns = List<Column> where 1 <= it.size <= 4

fn Column.is_named(self) -> Bool { self is :time | :for_a | :for_b }

// Probe a reads 1 and b reads 2, whichever columns they're in.
fn download(edit rng: random.Rng, columns: [Column], at: Int) -> Text {
  cells = columns.map(column => match column {
    :time | :hora => written_time(at)
    :for_a => "1"
    :for_b => "2"
    :air => "-1"
  })

  header = columns.map(column => written(edit rng, column.heading, ",")).join(",")
  "{header}\n{cells.join(",")}\n"
}

test "joined downloads give each probe its own values, or else are refused" (
  later: List<Columns>,
  seed: u64,
) {
  var rng = random.new(seed), first: List<Column> = [:time, :for_a, :for_b, :air]
  rng.shuffle(edit first)

  // A header with no named heading can't be told from a note, as README.md says.
  downloads = [first, first.map(column => if column is :air { Column.hora } else { column })]
    + later.filter(columns => columns.any(column => column.is_named()))
  var text = ""
  for at, columns in downloads { text.add(download(edit rng, columns, at)) }

  misfit = downloads.find_where(columns => {
    first.any(column => column.is_named() and columns.find(column) != first.find(column))
  })

  if misfit is some(index) {
    expect refusal(text).starts_with("line {2 * index + 1}: ")
  } else {
    expect read_celsius(text)
      == List.filled_by(downloads.size, at => row(2 * at + 2, at, `{"a":1,"b":2}`))
  }
}

// What may be above a header, apart from readings. Some of it leaves a quote open.
const preamble: List<Text> = [
  "",
  "Logger 7",
  "MSCU 40\" HC",
  "\"never closed",
  "\"",
  "\"a,\"b",
  "Time,T 1",
  "1970-01-01 00:00,Logger started",
  "6,6,6,6,6",
]

// A reading's other cells may be any of these.
const odd_notes: List<Text> = [
  "",
  "40\" HC",
  "\"a \"\"door\"\", ajar\"",
  "\"door\nopen\"",
  "\"door\r\n\r\nleft\ropen\"",
  "\"\nopen\n\"",
]

type Ending = lf | cr_lf | cr | cr_cr_lf

fn Ending.text(self) -> Str { ["\n", "\r\n", "\r", "\r\r\n"][Int(self)] }

test "a row that would be a reading below the header is never dropped from above it" (
  above: List<(u8, Ending)>,
  seed: u64,
) {
  var rng = random.new(seed), order = [0, 1, 2, 3, 4], text = "", first_reading: Int? = none
  rng.shuffle(edit order)
  separator = [",", ";", "\t"][rng.below(3)]
  settings = two_probes(Separator(separator))
  header = order.map(column => Text(["Time", "T 1", "T 2", "Door", "Note"][column])).join(separator)
  for (kind, ending) in above {
    if kind % 3 != 0 {
      text.add(preamble[rng.below(preamble.size)].replace(",", separator) + ending.text())
      continue
    }

    cells = [if rng.below(4) == 0 { Text("Start") } else { written_time(1) }]
      + List.filled_by(2, _ => Text(["", "---", "6"][rng.below(3)]))
    all_cells = cells.map(cell => written(edit rng, cell, separator))
      + List.filled_by(2, _ => odd_notes[rng.below(odd_notes.size)].replace(",", separator))
    line = order.map(column => all_cells[column]).join(separator)
    if first_reading is none and cells[0] != "Start" and cells.has("6") {
      expect read_celsius("{header}\n{line}", settings).size == 1
      first_reading = text.count("\n") + 1
    }

    text.add(line + ending.text())
  }

  found = refusal("{text}\n{header}\n", settings)
  expect match first_reading {
    some(line) => found.starts_with("line {line}: ")
    none => found == "accepted"
  }
}
