// These tests break each rule in `State.rules` on purpose. The routes never do, so nothing else
// would notice if a rule were weakened or removed.
import ./position { Stamp }
import ./rulebook { BulletinType }

const six_hourly = Rulebook {
  bulletin_types: [BulletinType { id: "advisory", desk: "public", every_minutes: 360 }],
}

// Returns the name of the rule that this edit breaks.
fn broken_rule(before: State, role: Role, make_edit: fn(edit State) fails error.Error) -> Text? {
  var after = copy before, tx = saved_state.fake_tx("ann", Moment.epoch(), role.rank)
  make_edit(edit after)
  saved_state.run_rules(before, after, edit tx)
  tx.broken_rule.map(failure => "{failure.text()}")
}

test "only a supervisor changes the rulebook" {
  expect broken_rule(State {}, :supervisor, state => state.set_rulebook(six_hourly, 0)) is none
  expect broken_rule(State {}, :forecaster, state => state.set_rulebook(six_hourly, 0))
    == "only a supervisor changes the rulebook"
}

const stamp = Stamp { by: "ann", at: 0 }

const far_out = Position {
  observed_at: 0,
  latitude: 0,
  longitude: 0,
  wind_kt: 40,
  land_km: 900,
  logged: stamp,
}

const advisory = Issue { bulletin_type: "advisory", issued_at: 360, logged: stamp }

// A center whose storm "a" has had one bulletin.
fn center() -> State {
  var state = State {}
  state.set_rulebook(six_hourly, 0)
  state.open_storm("a", "Alfred", "2026", far_out)
  _ = state.issue_bulletin("a", advisory)
  state
}

fn broken_by(make_edit: fn(edit State) fails error.Error) -> Text? {
  broken_rule(center(), :forecaster, make_edit)
}

test "a bulletin can't be removed" {
  expect broken_by(state => state.bulletins.remove(("a", 1)))
    == "what was logged is never edited or removed"
}

test "a number can't be skipped, or used up without a bulletin" {
  expect broken_by(state => { _ = state.issue_bulletin("a", advisory) }) is none
  first = center().bulletins.get(("a", 1)) else panic("it was issued")
  expect broken_by(state => state.bulletins.put(("a", 3), first)) == "bulletin numbers have no gaps"
  expect broken_by(state => {
    _ = state.storms.update("a", storm => { _ = storm.issue(advisory, six_hourly) })
  }) == "bulletin numbers have no gaps"
}

test "a deadline can't be postponed or dropped without a bulletin" {
  rule = "only a bulletin or a handover moves a deadline back or ends it"
  var before = State {}
  before.storms.put("a", Storm("Alfred", "2026", far_out, six_hourly))
  later = Position { ..far_out, logged: Stamp { by: "ann", at: 400 } }
  expect broken_rule(before, :forecaster, state => {
    state.storms.put("a", Storm("Alfred", "2026", later, six_hourly))
  }) == rule

  expect broken_rule(before, :forecaster, state => state.storms.remove("a")) == rule
}

test "a storm can't be closed without a final bulletin on record" {
  final = Issue { ..advisory, final_for: :storm }
  expect broken_by(state => { _ = state.issue_bulletin("a", final) }) is none
  expect broken_by(state => {
    number = state.issue_bulletin("a", final)
    _ = state.bulletins.update(("a", number), bulletin => { bulletin.final_for = none })
  }) == "only a bulletin or a handover moves a deadline back or ends it"
}

test "at most 200 storms are open" {
  for (extra, is_allowed) in [(199, true), (200, false)] {
    broken = broken_by(
      state => for index in 0..extra {
        state.open_storm("{index}", "Storm {index}", "2026", far_out)
      }
    )

    expect (broken is none) == is_allowed
  }
}
