// Reads a date and a time as a logger writes them.
import time { Date, TimeOfDay }

pub type DateOrder = ymd | dmy | mdy

// How far the logger's clock is ahead of UTC, written as in RFC 3339.
pub type Offset = Text where read_offset(it) is not none, "must be an offset such as -03:00"

fn read_offset(text: Str) -> Duration? {
  if text == "Z" { return 0s }
  unsigned = try (text.strip_prefix("+") else text.strip_prefix("-"))
  (hours, minutes) = unsigned.cut(':')
  size = try TimeOfDay.of(try number(hours, 2, 2), try number(try minutes, 2, 2), 0)
  Duration.from_ms(size.ms_since_midnight() * if text.starts_with("-") { -1 } else { 1 })
}

// Reads a date and a time that have a cell each.
pub fn read_apart(date: Str, time_of_day: Str, order: DateOrder, offset: Offset) -> Moment? {
  ahead = read_offset(offset) else panic("its type says that it can be read")
  (try read_date(date, order)).at(try read_time(time_of_day)) - ahead
}

const between_date_and_time = ascii_set(" T")

pub fn read_joined(text: Str, order: DateOrder, offset: Offset) -> Moment? {
  gap = try text.find_in(between_date_and_time)
  read_apart(text[..gap], text[gap + 1..], order, offset)
}

fn read_date(text: Str, order: DateOrder) -> Date? {
  parts = if text.has('/') { text.split('/').list() } else { text.split('-').list() }
  [first, second, third] = parts else return none
  (year, month, day) = match order {
    :ymd => (first, second, third)
    :dmy => (third, second, first)
    :mdy => (third, first, second)
  }

  Date.of(try number(year, 4, 4), try number(month, 1, 2), try number(day, 1, 2))
}

fn read_time(text: Str) -> TimeOfDay? {
  (hours, rest) = text.cut(':')
  (minutes, seconds) = (try rest).cut(':')
  TimeOfDay.of(
    try number(hours, 1, 2),
    try number(minutes, 2, 2),
    try number(seconds else "00", 2, 2),
  )
}

fn number(text: Str, min_digits: Int, max_digits: Int) -> Int? {
  if min_digits <= text.size <= max_digits { text.parse_digits(10) } else { none }
}
