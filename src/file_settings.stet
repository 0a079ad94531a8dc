// How a logger's file is to be read, as its sender gave it. These are saved with a kept file.
import csv
import json { Json }
import unicode
import ./logger_clock { DateOrder, Offset }
import ./protocol { Name }

// A record quotes each file's headings, so without a limit it could be too large to save.
pub type Heading = Text where it.size <= 1_000, "must be at most 1000 bytes"

pub type ProbeHeadings = Map<Name, Heading> where 1 <= it.size <= 24, "must name 1 to 24 probes"
pub type Separator = Text where it is "," | ";" | "\t", "must be a comma, a semicolon or a tab"

pub data Settings {
  time_column: Heading,
  date_column: Heading? = none,
  probes: ProbeHeadings,
  date_order: DateOrder,
  offset: Offset,
  separator: Separator = ",",
}

pub Settings is Json

pub fn Settings.csv_separator(self) -> csv.Separator { csv.Separator(@separator[0]) }

// Every heading that's named, without the spaces around it.
pub fn Settings.headings(self) -> List<Text> {
  var named = [@time_column] + @probes.values()
  if @date_column is some(heading) { named.push(heading) }
  named.map(heading => Text(unicode.trim(heading)))
}

// This is outside `Settings`, which a request and a kept file share, because they differ when it's
// left out. A request then means °C, but a file from before there were units is shown without one.
pub type Unit = celsius | fahrenheit

pub Unit is Json {
  celsius as "C"
  fahrenheit as "F"
}
