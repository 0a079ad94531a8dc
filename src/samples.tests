// Compares the whole way from ice tests to credit with a model that's written from NOTES.md. Time
// goes in slots of six hours, a schedule takes four of them, and a gap may be two.
import random
import ./examples { hour, ines, usa_protocol }
import ./protocol { Celsius, Name, Schedule }
import ./temperature { Temperature }

const slots = 12
const positions: List<Name> = ["front", "back"]

// One probe's time in the fruit. Temperatures are in hundredths of a degree. `drift` is how much
// lower it read in a passed retest.
data Placement { probe: Name, error: Int, drift: Int = 0, has_failed: Bool = false }

// The placement that each position has, and what its probe reports.
data Slot { placements: List<Int?>, values: List<Int?> }

data History { placements: List<Placement> = [], slots: List<Slot> = [] }

fn History.is_valid(self, slot: Int, position: Int) -> Bool {
  placement = @slots[slot].placements[position] else return false
  not @placements[placement].has_failed and @slots[..slot + 1].all(earlier => {
    earlier.placements[position] != placement
      or (earlier.values[position] else 0) - @placements[placement].error >= -300
  })
}

fn History.true_value(self, slot: Int, position: Int) -> Int? {
  placement = @placements[try @slots[slot].placements[position]]
  (try @slots[slot].values[position]) - placement.error + placement.drift
}

fn History.is_complete(self, slot: Int) -> Bool {
  @slots[slot].values.all(value => value is not none)
}

fn History.is_unbroken(self, first: Int, last: Int, limit: Int) -> Bool {
  if not @is_complete(first) or not @is_complete(last) { return false }
  for slot in first..=last {
    if slot < last and not @is_complete(slot) and not @is_complete(slot + 1) { return false }
    for position in 0..2 {
      highest = if slot == first { 50 } else { limit }
      if not @is_valid(slot, position) or (@true_value(slot, position) else 0) > highest {
        return false
      }
    }
  }

  true
}

// The slots at which the first full cold spell begins and ends.
fn History.cold_spell(self, limit: Int) -> (Int, Int)? {
  for last in 4..slots {
    for first in 0..=last - 4 {
      if @is_unbroken(first, last, limit) { return (first, last) }
    }
  }

  none
}

fn celsius(hundredths: Int) -> Celsius { Degrees.units(hundredths) }

// Makes up a history, and takes its ice tests and placements in `probes`.
fn make_history(edit rng: random.Rng, edit probes: Probes, protocol: Protocol) -> History {
  var history = History {}, placements: List<Int?> = [none, none]
  for slot in 0..slots {
    for index, position in positions {
      if placements[index] is some(placement) and rng.below(25) == 0 {
        has_failed = rng.below(3) == 0
        ice = celsius(if has_failed { 31 } else { 0 })
        probes.add_test(
          protocol,
          history.placements[placement].probe,
          [ice, ice],
          hour(slot * 6),
          ines,
        )
        history.placements[placement].has_failed = has_failed
        if not has_failed {
          history.placements[placement].drift = max(history.placements[placement].error, 0)
        }

        placements[index] = none
      }

      if rng.below(10) < if placements[index] is none { 7 } else { 1 } {
        placement = Placement {
          probe: "p{history.placements.size}",
          error: [-30, 0, 30][rng.below(3)],
        }

        probes.add_test(
          protocol,
          placement.probe,
          [0.3, celsius(placement.error)],
          hour(slot * 6),
          ines,
        )
        probes.place(protocol, position, placement.probe, hour(slot * 6), ines)
        placements[index] = history.placements.size
        history.placements.push(placement)
      }
    }

    var values: List<Int?> = [none, none]
    is_read = rng.below(6) != 0
    for index, placement in placements {
      if not is_read or placement is none or rng.below(20) == 0 { continue }
      values[index] = if rng.below(4) == 0 {
        [80, 81, 111, 141, 142, -290, -301][rng.below(7)]
      } else {
        20
      }
    }

    history.slots.push(Slot { placements, values })
  }

  history
}

fn History.reading(self, slot: Int) -> Reading? {
  var values = Map<Name, Temperature?>()
  for index, value in @slots[slot].values {
    if value is some(reported) and @slots[slot].placements[index] is some(placement) {
      values[@placements[placement].probe] = temperature.of_celsius(celsius(reported))
    }
  }

  if values.is_empty() { none } else { Reading { at: hour(slot * 6), values } }
}

test "random histories agree with the model, in whatever order their readings arrive" {
  protocol = Protocol { ..usa_protocol(), max_gap_minutes: 720 }
  var rng = random.new(1), qualified = 0
  for _ in 0..3_000 {
    var probes = Probes()
    history = make_history(edit rng, edit probes, protocol)
    var readings = List.filled_by(slots, slot => history.reading(slot)).filter_map(found => found)
    rng.shuffle(edit readings)
    for reading in readings { probes.note_reading(protocol, reading, ines.at) }
    samples =
      with_lapses(protocol, probes, readings.map(reading => of_reading(protocol, probes, reading)))

    for limit in [111, 167] {
      terms = stretch.terms(protocol, Schedule { name: "any", limit: celsius(limit), days: 1 })
      progress = stretch.follow(samples, terms)
      found = if progress.qualifies(terms) { progress.stretch } else { none }
      expect found.map(ends => (samples[ends.first].at, samples[ends.last].at))
        == history.cold_spell(limit).map(((first, last)) => (hour(first * 6), hour(last * 6)))
      if found is not none { qualified += 1 }
    }
  }

  // Both answers are common enough for the comparison to mean something.
  expect 1_000 < qualified < 5_000
}
