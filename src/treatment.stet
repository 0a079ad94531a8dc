// One lot of fruit's way through a destination's protocol.
import error
import json { Json }
import server/store
import ./probes { Probes }
import ./protocol { Name, Protocol, Schedule }
import ./signature { Signature }
import ./stretch { Break, Progress, Sample, Terms }

const max_decisions = 1_000

pub type Label = Text
  where not it.is_blank() and it.size <= 200, "must be 1 to 200 bytes, and not blank"

// What's settled when a treatment is opened. The protocol is a copy of the destination's.
pub data Plan {
  lot: Label,
  fruit: Label,
  destination: Name,
  protocol: Protocol,
  first_schedule: Schedule,
  opened: Signature,
}

pub type Choice = restart | switch

pub data Decision {
  choice: Choice,
  schedule: Schedule,  // The one that applies from then on.
  prompted_by: Break?,
  accepts: Break?,  // The latest break under that schedule, whose lost credit is given up.
  entered: Signature,
}

pub Decision is Json

pub type Status = open | recorded | abandoned
pub data Abandonment { reason: Label, entered: Signature }
pub Abandonment is Json

pub data Treatment {
  plan: Plan,
  probes: Probes = Probes(),
  decisions: List<Decision> = [],
  status: Status = :open,
  abandonment: Abandonment? = none,
} where (status is :abandoned) == (abandonment is not none)

pub Treatment is store.Row {
  version = 2

  // Version 1 ignored what a passed retest showed. A closed treatment stays as it was.
  fn upgrade(take saved: TreatmentV1) -> Treatment {
    claim if result.status is :open {
      result.probes.heed_retests()
    } else {
      result.probes == old saved.probes
    }

    var probes = saved.probes
    if saved.status is :open { probes.apply_retests() }
    Treatment {
      plan: saved.plan,
      probes,
      decisions: saved.decisions,
      status: saved.status,
      abandonment: saved.abandonment,
    }
  }
}

data TreatmentV1 {
  plan: Plan,
  probes: Probes = Probes(),
  decisions: List<Decision> = [],
  status: Status = :open,
  abandonment: Abandonment? = none,
} where (status is :abandoned) == (abandonment is not none)

pub TreatmentV1 is store.Row

pub fn Treatment.schedule(self) -> Schedule {
  @decisions.last()?.schedule else @plan.first_schedule
}

pub fn Treatment.terms(self) -> Terms { stretch.terms(@plan.protocol, @schedule()) }

pub fn Treatment.progress(self, samples: [Sample]) -> Progress { stretch.follow(samples, @terms()) }

// The break that an inspector still has to decide about. This compares the whole break, and not
// just its time, since a late reading can add one before another that was accepted.
pub fn Treatment.open_break(self, progress: Progress) -> Break? {
  latest = try progress.last_break
  if @decisions.any(decision => decision.accepts == latest) { none } else { latest }
}

// A schedule that a treatment may switch to. One that isn't longer and warmer is a way back to one
// that it has had, and is only allowed if it's met.
pub data AllowedSwitch {
  schedule: Schedule,
  is_longer_and_warmer: Bool,
  is_met: Bool,  // The readings meet it in full, so only the record would be left.
}

// These are in the destination's order. There's none once the fruit has met the schedule in force.
pub fn Treatment.allowed_switches(
  self,
  progress: Progress,
  samples: [Sample],
) -> List<AllowedSwitch> {
  claim every allowed in result {
    @may_switch_to(allowed.schedule, progress, samples)
      and allowed.is_longer_and_warmer == @plan.has_longer_and_warmer(@schedule(), allowed.schedule)
      and allowed.is_met == @can_finish_on(allowed.schedule, samples)
  }

  claim every other in @plan.protocol.schedules {
    if @may_switch_to(other, progress, samples) {
      any allowed in result { allowed.schedule == other }
    }
  }

  if progress.qualifies(@terms()) { return [] }
  current = @schedule()
  @plan.protocol.schedules.filter_map(other => {
    is_longer_and_warmer = other.limit > current.limit and other.days > current.days
    has_had =
      other == @plan.first_schedule or @decisions.any(decision => decision.schedule == other)
    if not is_longer_and_warmer and not has_had { return none }

    terms = stretch.terms(@plan.protocol, other)
    is_met = stretch.follow(samples, terms).qualifies(terms)
    if not is_longer_and_warmer and not is_met { return none }
    AllowedSwitch { schedule: other, is_longer_and_warmer, is_met }
  })
}

pub fn Treatment.restart(edit self, samples: [Sample], entered: Signature) {
  claim if succeeds {
    @has_settled(old self, samples) and @schedule() == (old self).schedule()
  }

  // The limit on decisions never stands between a finished cold spell and its record.
  spec before = (old self).progress(samples)
  claim succeeds
    == ((old self).open_break(before) is not none
      and (old @decisions.size < max_decisions or before.qualifies((old self).terms())))

  prompted_by = @open_break(@progress(samples))
    else fail error.conflict("there's no break to restart after", code: "no_break")
  @decide(:restart, @schedule(), prompted_by, samples, entered)
}

pub fn Treatment.switch_to(edit self, name: Str, samples: [Sample], entered: Signature) {
  spec before = (old self).progress(samples)
  claim if succeeds {
    @has_settled(old self, samples)
      and (old self).may_switch_to(@schedule(), before, samples)
      and @schedule().name == name
  }

  // Choosing an allowed switch by its name gives that very schedule. The limit on decisions doesn't
  // bar one that's been met.
  claim every schedule in (old self).plan.protocol.schedules {
    if schedule.name == name
        and (old self).may_switch_to(schedule, before, samples)
        and (old @decisions.size < max_decisions or (old self).can_finish_on(schedule, samples)) {
      succeeds and @schedule() == schedule
    }
  }

  progress = @progress(samples)
  switches = @allowed_switches(progress, samples)
  chosen = switches.first_where(allowed => allowed.schedule.name == name) else fail error.conflict(
    "an unfinished treatment can only switch to a longer, warmer schedule, or back to a met one",
    code: "not_offered",
  )
  @decide(:switch, chosen.schedule, @open_break(progress), samples, entered)
}

fn Treatment.decide(
  edit self,
  choice: Choice,
  schedule: Schedule,
  prompted_by: Break?,
  samples: [Sample],
  entered: Signature,
) {
  terms = stretch.terms(@plan.protocol, schedule)
  progress = stretch.follow(samples, terms)

  // The record needs this decision, so the limit would waste a finished cold spell. Past the limit,
  // each one still takes a new value or test, and so the limits on those bound them.
  if @decisions.size >= max_decisions and not progress.qualifies(terms) {
    fail error.conflict("a treatment has at most {max_decisions} decisions", code: "too_many")
  }

  accepts = progress.last_break
  @decisions.push(Decision { choice, schedule, prompted_by, accepts, entered })
}

// One decision has been added, which leaves no break open, and nothing else has changed.
spec fn Treatment.has_settled(self, earlier: Treatment, samples: [Sample]) -> Bool {
  identical(self, Treatment { ..earlier, decisions: @decisions })
    and @decisions.size == earlier.decisions.size + 1
    and earlier.decisions.is_prefix_of(@decisions)
    and @open_break(@progress(samples)) is none
}

// The schedule in force isn't met, and that one of the treatment's own is longer and warmer or
// would finish it.
pub spec fn Treatment.may_switch_to(
  self,
  schedule: Schedule,
  progress: Progress,
  samples: [Sample],
) -> Bool {
  progress.minutes < @schedule().days * 1_440
    and @plan.protocol.schedules.has(schedule)
    and (@plan.has_longer_and_warmer(@schedule(), schedule) or @can_finish_on(schedule, samples))
}

// The samples meet that schedule in full, and it's longer and warmer or the treatment has had it.
pub spec fn Treatment.can_finish_on(self, schedule: Schedule, samples: [Sample]) -> Bool {
  (@plan.has_longer_and_warmer(@schedule(), schedule)
      or schedule == @plan.first_schedule
      or any decision in @decisions { decision.schedule == schedule })
    and stretch.follow(samples, stretch.terms(@plan.protocol, schedule)).minutes
      >= schedule.days * 1_440
}

// Whether each decision from `first` on kept the schedule, moved to a longer, warmer one, or went
// back to one that the treatment had had.
pub fn Treatment.switches_fairly(self, first: Size) -> Bool {
  every index in first..@decisions.size {
    Decision { choice, schedule, .. } = @decisions[index]
    previous = if index == 0 { @plan.first_schedule } else { @decisions[index - 1].schedule }
    match choice {
      :restart => schedule == previous
      :switch => @plan.has_longer_and_warmer(previous, schedule)
        or (schedule != previous and @had_before(index, schedule))
    }
  }
}

// This is for the store's rules. `allowed_switches` mustn't share it.
fn Treatment.had_before(self, index: Size, schedule: Schedule) -> Bool {
  schedule == @plan.first_schedule
    or any earlier in 0..index { @decisions[earlier].schedule == schedule }
}

// Whether `to` is one of the plan's own schedules, and is longer and warmer than `from`. This is
// for the claims and the store's rules. `allowed_switches` mustn't share it.
fn Plan.has_longer_and_warmer(self, from: Schedule, to: Schedule) -> Bool {
  @protocol.schedules.has(to) and to.days > from.days and to.limit > from.limit
}

pub fn Treatment.abandon(edit self, reason: Label, entered: Signature) {
  self = Treatment { ..self, status: :abandoned, abandonment: Abandonment { reason, entered } }
}

// What a stretch has earned toward a schedule.
pub data Credit { from: Moment?, through: Moment?, minutes: Int, remaining_minutes: Int }
pub Credit is Json

pub fn credit(progress: Progress, samples: [Sample], terms: Terms) -> Credit {
  Credit {
    from: progress.stretch.map(found => samples[found.first].at),
    through: progress.stretch.map(found => samples[found.last].at),
    minutes: progress.minutes,
    remaining_minutes: max(terms.required_minutes() - progress.minutes, 0),
  }
}
