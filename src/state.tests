// These tests break each rule in `State.rules` on purpose. The routes never do, so nothing else
// would notice if a rule were weakened or removed.
import json
import ./scenes { usa }

fn destination() -> Destination {
  Destination { protocol: json.decode<Protocol>(usa), set_by: "olga", set_at: Moment.epoch() }
}

fn is_allowed(role: Role, before: State, make_edit: fn(edit State)) -> Bool {
  var after = copy before, tx = saved_state.fake_tx("ann", Moment.epoch(), role.rank)
  make_edit(edit after)
  saved_state.run_rules(before, after, edit tx)
  tx.broken_rule is none
}

test "only an officer sets a destination's rules" {
  usa_rules = destination()
  expect is_allowed(:officer, State {}, state => state.destinations.put("usa", usa_rules))
  expect not is_allowed(:inspector, State {}, state => state.destinations.put("usa", usa_rules))
}
