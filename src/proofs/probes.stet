// The lemma behind `Probes.lapses`.
part of probes

proof fn cover_ends_at_a_mark(
  probes: Probes,
  protocol: Protocol,
  marks: [Moment],
  earlier: Moment,
  later: Moment,
) {
  require earlier <= later, probes.cover(protocol, earlier), not probes.cover(protocol, later)
  require every placement in probes.placements {
    (if placement.removed_at is some(at) { marks.has(at) } else { true })
      and (if placement.faulty_from is some(at) { marks.has(at) } else { true })
  }

  decreases later.micros() - earlier.micros()
  claim any at in marks { earlier < at <= later and not probes.cover(protocol, at) }

  if marks.first_where(at => earlier < at <= later) is some(at) and probes.cover(protocol, at) {
    cover_ends_at_a_mark(probes, protocol, marks, at, later)
  }
}
