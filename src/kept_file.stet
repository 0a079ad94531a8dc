// What's saved about a logger's file, and listed in a record.
import format { Flat }
import json { Json }
import ./file_settings { Settings, Unit }
import ./signature { Signature }

// A record quotes each file's name, so without a limit it could be too large to save.
pub type FileName = Text where it.size <= 1_000, "must be at most 1000 bytes"

// What became of a file's values. `from` and `through` span those that weren't skipped.
pub data Summary {
  sha256: Text,
  saved: Int,
  repeated: Int,
  skipped: Int,
  from: Moment?,
  through: Moment?,
}

pub Summary is Json { writes_null = true }

// All that's kept of a file, apart from its text.
pub data KeptFile {
  number: Int,
  name: FileName,
  settings: Flat<Settings>,
  unit: Unit? = none,  // This is left out of a file from before there were units, which is in °C.
  entered: Signature,
  summary: Flat<Summary>,
}

pub KeptFile is Json
