// Puts probes in the fruit, and says which was where at any time.
part of probes

// Replaces any probe that's in that position.
pub fn Probes.place(
  edit self,
  protocol: Protocol,
  position: Name,
  probe: Name,
  at: Moment,
  entered: Signature,
) {
  claim @keeps_history(old self) and @leaves_readings_alone(old self)
  claim if (old self).heed_retests() { @heed_retests() }

  if not protocol.positions.has(position) {
    fail error.with_field(error.bad_request("isn't one of the destination's"), "position")
  }

  @check_time(at, entered.at)
  test = @unused_pass(probe) else fail error.conflict(
    "a probe has to pass an ice test before each placement",
    code: "not_tested",
  )
  correction = @tests[test].correction else panic("it passed")
  for edit placement in @placements {
    if placement.position == position and placement.removed_at is none { placement.removed_at = at }
  }

  @placements.push(Placement { position, probe, test, correction, at, entered })
}

// When each probe was first placed, if it ever was.
pub fn Probes.first_placements(self) -> Map<Name, Moment> {
  claim every placement in @placements {
    result.get(placement.probe) is some(first) and first <= placement.at
  }

  var first = Map<Name, Moment>()
  for placement in @placements {
    first[placement.probe] = min(first.get(placement.probe) else placement.at, placement.at)
  }

  first
}

// Whether both probes were in the fruit at one of these times, even if faulty.
pub fn Probes.were_in_together(self, one: Name, other: Name, times: [Moment]) -> Bool {
  // No time is overlooked at which both probes' values count.
  claim every at in times {
    if @counts(one, at) and @counts(other, at) { result }
  }

  ones = @placements.filter(placement => placement.probe == one)
  others = @placements.filter(placement => placement.probe == other)
  times.any(at => ones.any(placed => placed.is_in(at)) and others.any(placed => placed.is_in(at)))
}

// The positions that have no valid probe now.
pub fn Probes.vacancies(self, protocol: Protocol) -> List<Name> {
  protocol.positions.filter(position => not @placements.any(placement => {
    placement.position == position
      and placement.removed_at is none
      and placement.faulty_from is none
  }))
}

// The times at which a position was left without a valid probe.
pub fn Probes.lapses(self, protocol: Protocol) -> List<Moment> {
  claim every at in result { not @cover(protocol, at) }

  // However briefly a position is left without one, that's noticed.
  claim every earlier: Moment {
    every later: Moment {
      if earlier <= later and @cover(protocol, earlier) and not @cover(protocol, later) {
        any at in result { earlier < at <= later }
      }
    }
  }

  ends = @placements.filter_map(placement => placement.removed_at)
    + @placements.filter_map(placement => placement.faulty_from)
  prove every earlier: Moment {
    every later: Moment {
      if earlier <= later and @cover(protocol, earlier) and not @cover(protocol, later) {
        any at in ends { earlier < at <= later and not @cover(protocol, at) }
      }
    }
  } by {
    cover_ends_at_a_mark(self, protocol, ends, earlier, later)
  }

  ends.filter(at => protocol.positions.any(position => @valid_placement(position, at) is none))
}

fn Probes.valid_placement(self, position: Str, at: Moment) -> read Placement? {
  @placements.last_where(placement => placement.is_valid(at) and placement.position == position)
}

fn Placement.is_in(self, at: Moment) -> Bool {
  @at <= at and not (@removed_at is some(removed) and removed <= at)
}

fn Placement.is_valid(self, at: Moment) -> Bool {
  @is_in(at) and not (@faulty_from is some(fault) and fault <= at)
}
