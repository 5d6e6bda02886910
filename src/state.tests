// These tests break each rule in `State.rules` on purpose. The routes never do, so nothing else
// would notice if a rule were weakened or removed.
import ./rulebook { BulletinType }

const six_hourly = Rulebook {
  bulletin_types: [BulletinType { id: "advisory", desk: "public", every_minutes: 360 }],
}

// Returns the name of the rule that this edit breaks.
fn broken_rule(before: State, role: Role, make_edit: fn(edit State)) -> Text? {
  var after = copy before, tx = saved_state.fake_tx("ann", Moment.epoch(), role.rank)
  make_edit(edit after)
  saved_state.run_rules(before, after, edit tx)
  tx.broken_rule.map(failure => "{failure.text()}")
}

test "only a supervisor changes the rulebook" {
  expect broken_rule(State {}, :supervisor, state => state.set_rulebook(six_hourly, 0)) is none
  expect broken_rule(State {}, :forecaster, state => state.set_rulebook(six_hourly, 0))
    == "only a supervisor changes the rulebook"
}
