// Values that the tests share.
import format { Flat }
import json
import ./file_settings { Settings }
import ./kept_file { FileName, KeptFile, Summary }
import ./probe_reading { Reading, Values }
import ./protocol { Protocol }
import ./signature { Signature }
import ./treatment { Plan, Treatment }

pub const usa = """
  \{"positions": ["front", "back"], "max_probe_error": 0.3, "lowest_plausible": -3,
   "precool_to": 0.5, "max_gap_minutes": 120, "schedules": [
     \{"name": "cold", "limit": 1.11, "days": 14},
     \{"name": "mild", "limit": 1.67, "days": 16},
     \{"name": "warm", "limit": 2.22, "days": 18}]}
  """

pub const ines = Signature { by: "ines", at: Moment.epoch() + 10_000h }

pub fn hour(count: Int) -> Moment { Moment.epoch() + count * 1h }

pub fn reading(at: Int, values: Str) -> Reading {
  Reading { at: hour(at), values: json.decode<Values>(values) }
}

pub fn usa_protocol() -> Protocol { json.decode<Protocol>(usa) }

pub fn new_treatment() -> Treatment {
  protocol = usa_protocol()
  Treatment {
    plan: Plan {
      lot: "MSCU-1",
      fruit: "grapes",
      destination: "usa",
      protocol,
      first_schedule: protocol.schedules[0],
      opened: ines,
    },
  }
}

pub fn example_file(number: Int, name: FileName) -> KeptFile {
  settings = `{"time_column": "At", "probes": {"a": "A"}, "date_order": "ymd", "offset": "Z"}`
  summary = Summary {
    sha256: "",
    saved: 1,
    repeated: 0,
    skipped: 0,
    from: hour(1),
    through: hour(1),
  }

  KeptFile {
    number,
    name,
    settings: Flat(json.decode<Settings>(settings)),
    entered: ines,
    summary: Flat(summary),
  }
}
