// These tests break each rule in `State.rules` on purpose. The routes never do, so nothing else
// would notice if a rule were weakened or removed.
import ./examples { ines, new_treatment, hour, reading, usa_protocol }

fn is_allowed(role: Role, before: State, make_edit: fn(edit State)) -> Bool {
  var after = copy before, tx = saved_state.fake_tx("ann", Moment.epoch(), role.rank)
  make_edit(edit after)
  saved_state.run_rules(before, after, edit tx)
  tx.broken_rule is none
}

test "only an officer sets a destination's rules" {
  usa_rules = Destination { protocol: usa_protocol(), entered: ines }
  expect is_allowed(:officer, State {}, state => state.destinations.put("usa", usa_rules))
  expect not is_allowed(:inspector, State {}, state => state.destinations.put("usa", usa_rules))
}

fn put_reading(edit state: State, at: Int, values: Str) {
  saved = SavedReading { values: reading(at, values).values, entered: ines }
  state.readings.put(("t", hour(at)), saved)
}

fn with_treatment() -> State {
  var state = State {}
  state.treatments.insert("t", new_treatment())
  put_reading(edit state, 1, `{"a":4}`)
  state
}

test "a treatment keeps the rules that it began with" {
  expect not is_allowed(:officer, with_treatment(), state => state.treatments.remove("t"))
  expect not is_allowed(:officer, with_treatment(), state => {
    _ = state.treatments.update("t", treatment => { treatment.plan.protocol.max_gap_minutes = 999 })
  })
}

test "a reading is never changed or removed" {
  expect is_allowed(:inspector, with_treatment(), state => put_reading(edit state, 2, `{"a":0}`))
  expect not is_allowed(:officer, with_treatment(), state => put_reading(edit state, 1, `{"a":0}`))
  expect not is_allowed(:officer, with_treatment(), state => state.readings.remove(("t", hour(1))))
}

fn record_of(state: State) -> Record {
  treatment = state.treatments.get("t") else panic("it was added")
  cold = List.filled_by(337, i => Sample { at: hour(i), evidence: :complete(0) })
  record.issue("t", treatment, cold, ines)
}

fn close(edit state: State) {
  state.records.put("t", record_of(state))
  _ = state.treatments.update("t", treatment => { treatment.status = :recorded })
}

test "a record closes its treatment" {
  expect is_allowed(:inspector, with_treatment(), state => close(edit state))
  expect not is_allowed(
    :inspector,
    with_treatment(),
    state => state.records.put("t", record_of(state)),
  )
}

test "a record quotes its treatment" {
  expect not is_allowed(:inspector, with_treatment(), state => {
    close(edit state)
    _ = state.records.update("t", issued => match each(0..4) {
      0 => issued.lot = "MSCU-2"
      1 => issued.schedule = issued.protocol.schedules[1]
      2 => issued.protocol.max_gap_minutes = 1
      else => issued.treatment = "u"
    })
  })
}

test "a record never changes, and nor does the treatment behind it" {
  var closed = with_treatment()
  close(edit closed)
  expect not is_allowed(:officer, closed, state => state.records.remove("t"))
  expect not is_allowed(:officer, closed, state => put_reading(edit state, 2, `{"a":0}`))
  expect not is_allowed(:officer, closed, state => {
    _ = state.treatments.update("t", treatment => { treatment.status = :open })
  })
}
