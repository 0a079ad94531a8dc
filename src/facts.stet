// Says what's true of a treatment's saved readings, for the claims. None of this is ever run.
import ./probes { Probes, Reading }
import ./protocol { Protocol }
import ./samples
import ./state { ReadingTable }
import ./stretch { Sample }
import ./treatment { Treatment }

// What's saved about one treatment's fruit. It doesn't depend on the schedule.
pub spec data Facts { protocol: Protocol, probes: Probes, readings: ReadingTable, id: Text }

pub spec fn of(id: Str, current: Treatment, readings: ReadingTable) -> Facts {
  Facts { protocol: current.plan.protocol, probes: current.probes, readings, id }
}

pub spec fn Facts.reading(self, at: Moment) -> Reading? {
  saved = try @readings.row((@id, at))
  Reading { at, values: saved.values }
}

// The samples are in order, with one for each saved reading and each lapse, and no others.
pub spec fn Facts.match_samples(self, found: [Sample]) -> Bool {
  stretch.is_in_order(found)
    and samples.has_every_lapse(found, @protocol, @probes)
    and (every at: Moment {
      if @reading(at) is not none { samples.has_sample_at(found, at) }
    })
    and every sample in found {
      match @reading(sample.at) {
        some(reading) => samples.shows(sample, @protocol, @probes, reading)
        none => samples.is_lapse(sample, @protocol, @probes)
      }
    }
}
