// What the probes reported at one time, before it's corrected or judged.
import json { Json }
import ./protocol { Name }
import ./temperature { Temperature }

// By probe. One that gave no value is none or left out.
pub type Values = Map<Name, Temperature?> where 1 <= it.size <= 24, "must name 1 to 24 probes"

pub data Reading { at: Moment, values: Values }
pub Reading is Json

// Each value that a probe gave in `part` is in `whole`.
pub spec fn includes(whole: Values, part: Values) -> Bool {
  every probe: Name {
    if part.get(probe) is some(some(value)) { whole.get(probe) == some(some(value)) }
  }
}
