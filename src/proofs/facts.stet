// Carries what's proved of samples over to the saved readings that they match.
part of facts

spec fn Facts.has_terms(self, terms: Terms) -> Bool {
  terms.precool_to == @protocol.precool_to and terms.max_gap_minutes == @protocol.max_gap_minutes
}

// Between two samples there's no reading, and no position loses its probe.
proof fn within_throughout(saved: Facts, found: [Sample], first: Int, last: Int, limit: Degrees) {
  require saved.match_samples(found), 0 <= first <= last < found.size
  require every index in first..=last { stretch.is_valid_and_cold(found[index], limit) }
  claim every at: Moment {
    if found[first].at <= at <= found[last].at { saved.is_within(limit, at) }
  }

  prove every index in first..=last { saved.is_within(limit, found[index].at) }
}

proof fn read_throughout(saved: Facts, found: [Sample], first: Int, last: Int, terms: Terms) {
  require stretch.is_in_order(found), saved.has_terms(terms), 0 <= first <= last < found.size
  require every index in first + 1..=last { stretch.is_in_time(found, first, index, terms) }
  require every index in first..=last {
    if found[index].evidence is :complete(_) { saved.is_complete(found[index].at) }
  }

  claim every at: Moment {
    if found[first].at < at <= found[last].at { saved.was_read_lately(found[first].at, at) }
  }

  if first < last { read_throughout(saved, found, first, last - 1, terms) }
}

proof fn unbroken_is_cold(saved: Facts, found: [Sample], first: Int, last: Int, terms: Terms) {
  require saved.match_samples(found), saved.has_terms(terms), 0 <= first <= last < found.size
  require stretch.is_unbroken(found, first, last, terms)
  claim saved.stayed_cold(terms.limit, found[first].at, found[last].at)

  stretch.unbroken_means(found, first, last, terms)
  within_throughout(saved, found, first, last, terms.limit)
  read_throughout(saved, found, first, last, terms)
}

proof fn cold_is_unbroken(saved: Facts, found: [Sample], first: Int, last: Int, terms: Terms) {
  require saved.match_samples(found), saved.has_terms(terms), 0 <= first <= last < found.size
  require saved.stayed_cold(terms.limit, found[first].at, found[last].at)
  claim stretch.is_unbroken(found, first, last, terms)

  stretch.unbroken_means(found, first, last, terms)
  prove every index in first..=last {
    stretch.is_valid_and_cold(found[index], terms.limit)
      and (found[index].evidence is :complete(_)) == saved.is_complete(found[index].at)
  }

  prove every index in first + 1..=last { stretch.is_in_time(found, first, index, terms) } by {
    prove saved.was_read_lately(found[first].at, found[index].at)
  }
}

proof fn warmest_is_measured(saved: Facts, found: [Sample], first: Int, last: Int, top: Degrees) {
  require saved.match_samples(found), record.is_warmest(top, found, first, last)
  claim saved.is_warmest(top, found[first].at, found[last].at)

  within_throughout(saved, found, first, last, top)
}

pub proof fn record_is_borne_out(saved: Facts, found: [Sample], issued: Record) {
  require saved.match_samples(found), record.is_borne_out(issued, found)
  require issued.protocol == saved.protocol
  claim saved.bear_out(issued)

  spec terms = Terms {
    limit: issued.schedule.limit,
    days: issued.schedule.days,
    precool_to: issued.protocol.precool_to,
    max_gap_minutes: issued.protocol.max_gap_minutes,
  }

  prove every last in 0..found.size {
    every first in 0..last {
      if stretch.is_unbroken(found, first, last, terms)
          and record.is_warmest(issued.warmest, found, first, last) {
        saved.stayed_cold(terms.limit, found[first].at, found[last].at)
          and saved.is_warmest(issued.warmest, found[first].at, found[last].at)
      }
    }
  } by {
    unbroken_is_cold(saved, found, first, last, terms)
    warmest_is_measured(saved, found, first, last, issued.warmest)
  }
}

// An ice test or a placement. The proof of `State.rules` finds this by its `about`.
proof fn step_keeps_faults(before: Facts, after: Facts) {
  about before.explain_faults(), after.explain_faults()
  claim if before.explain_faults()
      and after.protocol == before.protocol
      and after.id == before.id
      and identical(after.readings, before.readings)
      and after.probes.keeps_history(before.probes)
      and after.probes.leaves_readings_alone(before.probes) {
    after.explain_faults()
  }
}

pub proof fn reading_keeps_faults(before: Facts, after: Facts, reading: Reading) {
  require before.explain_faults(), after.protocol == before.protocol
  require after.probes.takes_in(reading, before.protocol, before.probes)
  require identical(after.reading(reading.at), some(reading))
  require if before.reading(reading.at) is some(was) { includes(reading.values, was.values) }
  require every at: Moment {
    at == reading.at or identical(after.reading(at), before.reading(at))
  }

  claim after.explain_faults()
}

pub proof fn others_are_kept(before: ReadingTable, after: ReadingTable, id: Str) {
  require every key: (Text, Moment) { key.0 == id or identical(after.row(key), before.row(key)) }
  claim keep_others(before, after, id)
}
