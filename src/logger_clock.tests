fn utc(text: Str) -> Moment { time.parse(text) else panic("that's a time") }

test "a date is read in the order that's given, and the offset is taken off" {
  expect read_joined("01/02/2026 00:00", :dmy, "+00:00") == utc("2026-02-01T00:00:00Z")
  expect read_joined("01/02/2026 00:00", :mdy, "Z") == utc("2026-01-02T00:00:00Z")
  expect read_joined("01/02/2026 00:00", :ymd, "+00:00") is none
  expect read_joined("31/12/2025 21:00", :dmy, "-03:00") == utc("2026-01-01T00:00:00Z")
  expect read_joined("2024-2-29T5:44:59", :ymd, "+05:45") == utc("2024-02-28T23:59:59Z")
  expect read_apart("2026/1/1", "0:00", :ymd, "-00:30") == utc("2026-01-01T00:30:00Z")
}

test "nothing else is taken for a time" {
  for text in [
    "",
    "01/01/2026",
    "00:00",
    "29/02/2026 00:00",
    "01/13/2026 00:00",
    "00/01/2026 00:00",
    "001/01/2026 00:00",
    "+1/01/2026 00:00",
    "01/01/26 00:00",
    "01.01.2026 00:00",
    "01-01/2026 00:00",
    "01/01/2026/1 00:00",
    "01/01/2026 24:00",
    "01/01/2026 00:60",
    "01/01/2026 00:0",
    "01/01/2026 00",
    "01/01/2026 00:00:",
    "01/01/2026 00:00:0",
    "01/01/2026 00:00:60",
    "01/01/2026 00:00:00.5",
    "01/01/2026 00:00:00:00",
    "01/01/2026 01:00 PM",
    "01/01/2026T00:00:00Z",
    "01/01/2026T00:00-03:00",
  ] {
    expect read_joined(text, :dmy, "+00:00") is none
  }

  expect read_apart("01/01/2026 00:00", "01:00", :dmy, "+00:00") is none
  expect read_apart("01/01/2026", "02/01/2026 01:00", :dmy, "+00:00") is none
}

test "an offset has a sign, hours and minutes" {
  for text in [
    "", "03:00", "-3", "-3:00", "-0300", "+24:00", "+03:60", "+-3:00", "-03:00:00", "CLT",
  ] {
    expect Offset.of(text) is none
  }
}

test "any time is the instant that RFC 3339 gives it" (
  day: time.DayNumber,
  hour: time.Hour,
  minute: time.MinuteOrSecond,
  second: time.MinuteOrSecond,
  ahead: time.Offset,
  order: DateOrder,
) {
  sign = if ahead < 0 { "-" } else { "+" }
  offset = "{sign}{(ahead.abs() / 60).zero_pad(2)}:{(ahead.abs() % 60).zero_pad(2)}"
  date = Date.from_day_number(day)
  (year, rest) = (date.year.zero_pad(4), "{minute.zero_pad(2)}:{second.zero_pad(2)}")
  written = match order {
    :ymd => "{year}-{date.month}-{date.day}"
    :dmy => "{date.day}/{date.month}/{year}"
    :mdy => "{date.month}/{date.day}/{year}"
  }

  // The library refuses an instant that's outside the years 0 to 9999.
  found = read_joined("{written} {hour}:{rest}", order, offset) else panic("it's a good time")
  if time.parse("{date}T{hour.zero_pad(2)}:{rest}{offset}") is some(expected) {
    expect found == expected
  } else {
    expect date.year is 0 | 9999
  }
}
