// These tests break each rule in `State.rules` on purpose. The routes never do, so nothing else
// would notice if a rule were weakened or removed.
import ./examples { ines, new_treatment, usa_protocol }

fn is_allowed(role: Role, before: State, make_edit: fn(edit State)) -> Bool {
  var after = copy before, tx = saved_state.fake_tx("ann", Moment.epoch(), role.rank)
  make_edit(edit after)
  saved_state.run_rules(before, after, edit tx)
  tx.broken_rule is none
}

test "only an officer sets a destination's rules" {
  usa_rules = Destination { protocol: usa_protocol(), entered: ines }
  expect is_allowed(:officer, State {}, state => state.destinations.put("usa", usa_rules))
  expect not is_allowed(:inspector, State {}, state => state.destinations.put("usa", usa_rules))
}

fn with_treatment() -> State {
  var state = State {}
  state.treatments.insert("t", new_treatment())
  state
}

test "a treatment keeps the rules that it began with" {
  expect not is_allowed(:officer, with_treatment(), state => state.treatments.remove("t"))
  expect not is_allowed(:officer, with_treatment(), state => {
    _ = state.treatments.update("t", treatment => { treatment.plan.protocol.max_gap_minutes = 999 })
  })
}
