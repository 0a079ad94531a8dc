// What a destination requires of a cold treatment, as a compliance officer enters it.
import json { Json }

pub type Degrees = Decimal(2)

// A temperature in °C. The range is wide, so that what a broken probe reports can be kept too.
pub type Celsius = Degrees where -10_000 <= it <= 10_000

// What a destination, a schedule, a position or a probe is called. Case matters.
pub type Name = Text where is_name(it), "must be 1 to 40 letters, digits, hyphens or underscores"

fn is_name(text: Str) -> Bool {
  1 <= text.size <= 40 and text.bytes.all(b => b.is_letter() or b.is_digit() or b is '-' | '_')
}

pub type Days = Int where 1 <= it <= 365
pub type GapMinutes = Int where 1 <= it <= 1_440
pub type Tolerance = Degrees where 0 <= it <= 5

// The fruit has to stay at or below `limit` for this many consecutive days.
pub data Schedule { name: Name, limit: Celsius, days: Days }

pub type Positions = List<Name>
  where 1 <= it.size <= 12 and all_differ(it), "must be 1 to 12 different names"

pub type Schedules = List<Schedule>
  where 1 <= it.size <= 10 and all_differ(it.map(schedule => schedule.name)),
    "must be 1 to 10 schedules with different names"

fn all_differ(names: [Name]) -> Bool { Set.of(names).size == names.size }

pub data Protocol {
  positions: Positions,         // Each of these needs a probe.
  max_probe_error: Tolerance,   // How far from 0 °C a probe may read in ice water.
  lowest_plausible: Celsius,    // A probe that reports a colder temperature is faulty.
  precool_to: Celsius,          // A stretch can't begin until every probe is this cold.
  max_gap_minutes: GapMinutes,  // The longest time between two complete readings.
  schedules: Schedules,
}
  where lowest_plausible < precool_to
      and schedules.all(schedule => lowest_plausible < schedule.limit),
    "must have lowest_plausible below precool_to and below each schedule's limit"

pub Protocol is Json
