// Most of these tests break a rule in `State.rules` on purpose. The routes never do, so nothing
// else would notice if a rule were weakened or removed.
import random
import ./area { Neighbor }
import ./minutes { moment_of }
import ./position { Stamp }
import ./rulebook { BulletinType, Condition }
import ./samples { fix }
import ./sudden { SpecialRule }

const six_hourly = Rulebook {
  bulletin_types: [BulletinType { id: "advisory", desk: "public", every_minutes: 360 }],
}

// Returns the name of the rule that this edit breaks.
fn broken_rule(
  before: State,
  role: Role,
  now: Minute,
  make_edit: fn(edit State) fails error.Error,
) -> Text? {
  var after = copy before, tx = saved_state.fake_tx("ann", moment_of(now), role.rank)
  make_edit(edit after)
  saved_state.run_rules(before, after, edit tx)
  tx.broken_rule.map(failure => "{failure.text()}")
}

test "only a supervisor changes the rulebook" {
  expect broken_rule(State {}, :supervisor, 0, state => state.set_rulebook(six_hourly, 0)) is none
  expect broken_rule(State {}, :forecaster, 0, state => state.set_rulebook(six_hourly, 0))
    == "only a supervisor changes the rulebook"
}

const stamp = Stamp { by: "ann", at: 0 }

const far_out = fix(0, 40)

const advisory = Issue { bulletin_type: "advisory", issued_at: 360, logged: stamp }

// A center whose storm "a" has had one bulletin.
fn center() -> State {
  var state = State {}
  state.set_rulebook(six_hourly, 0)
  state.open_storm("a", "Alfred", "2026", far_out)
  _ = state.issue_bulletin("a", advisory)
  state
}

fn broken_by(make_edit: fn(edit State) fails error.Error) -> Text? {
  broken_rule(center(), :forecaster, 0, make_edit)
}

const typo = Correction { reason: "A typo.", logged: stamp }

test "nothing that was logged can be edited or removed" {
  var before = center()
  before.correct_bulletin("a", 1, typo)
  _ = before.issue_bulletin("a", Issue { ..advisory, issued_at: 1_080 })
  expect broken_rule(before, :admin, 1_080, state => match each(0..8) {
    0 => state.bulletins.remove(("a", 1))
    1 => state.missed.remove(("a", 0))
    2 => state.positions.remove(("a", 0, 0))
    3 => state.corrections.remove(("a", 1, 1))
    4 => {
      _ = state.bulletins.update(("a", 1), row => { row.issued_at = 350 })
    }
    5 => {
      _ = state.missed.update(("a", 0), row => { row.desk = "marine" })
    }
    6 => {
      _ = state.positions.update(("a", 0, 0), row => { row.wind_kt = 45 })
    }
    else => {
      _ = state.corrections.update(("a", 1, 1), row => { row.reason = "None." })
    }
  }) == "what was logged is never edited or removed"
}

test "a correction can't bring a bulletin with it, to meet the next deadline" {
  expect broken_by(state => state.correct_bulletin("a", 1, typo)) is none
  expect broken_by(state => {
    state.correct_bulletin("a", 1, typo)
    _ = state.issue_bulletin("a", Issue { ..advisory, issued_at: 720 })
  }) == "a correction changes no storm"
}

test "a number can't be skipped, or used up without a bulletin" {
  expect broken_by(state => { _ = state.issue_bulletin("a", advisory) }) is none
  first = center().bulletins.get(("a", 1)) else panic("it was issued")
  expect broken_by(state => state.bulletins.put(("a", 3), first)) == "bulletin numbers have no gaps"
  expect broken_by(state => {
    _ = state.storms.update("a", storm => {
      _ = storm.issue(advisory, six_hourly, last_of_type: 360)
    })
  }) == "bulletin numbers have no gaps"
}

const deadline_rule = "only a bulletin, a handover or an excuse moves a deadline back or ends it"

test "a deadline can't be postponed or dropped without a bulletin" {
  var before = State {}
  before.storms.put("a", Storm("Alfred", "2026", far_out, six_hourly))
  later = Position { ..far_out, logged: Stamp { by: "ann", at: 400 } }
  expect broken_rule(before, :forecaster, 0, state => {
    state.storms.put("a", Storm("Alfred", "2026", later, six_hourly))
  }) == deadline_rule

  expect broken_rule(before, :forecaster, 0, state => state.storms.remove("a")) == deadline_rule
}

fn rules_for(every_minutes: Int, special_within: Int = 45) -> Rulebook {
  special = SpecialRule { within_minutes: special_within, on_new_warning: true }
  Rulebook {
    bulletin_types: [BulletinType { ..six_hourly.bulletin_types[0], every_minutes, special }],
  }
}

test "while one bulletin is overdue, the deadlines after it can't be postponed or dropped" {
  var before = State {}
  before.storms.put("a", Storm("Alfred", "2026", far_out, six_hourly))

  // At 800, it owes 360, 720 and 1,080. A change of cycle that's backdated can lose some of them.
  for (every_minutes, dated, broken) in [
    (1_440, 800, none),
    (1_440, 700, some(deadline_rule)),  // 1,080 becomes 1,440.
    (1_080, 300, some(deadline_rule)),  // 720 is dropped.
    (60, 700, some(deadline_rule)),     // 780 is added, and is already overdue.
  ] {
    expect broken_rule(before, :forecaster, 800, state => {
      _ = state.storms.update("a", storm => storm.follow(rules_for(every_minutes), dated))
    }) == broken
  }
}

fn with_special(due: Minute) -> Storm {
  var storm = Storm("Alfred", "2026", far_out, six_hourly)
  storm.set_warning("north", :watch, rules_for(360, special_within: due), 0)
  storm
}

test "a special can come forward, but can't be postponed, dropped or moved into the past" {
  var before = State {}
  before.storms.put("a", with_special(45))
  for (storm, is_allowed) in [
    (with_special(30), true),
    (with_special(29), false),
    (with_special(46), false),
    (Storm("Alfred", "2026", far_out, six_hourly), false),
  ] {
    broken = broken_rule(before, :forecaster, 30, state => state.storms.put("a", storm))
    expect (broken is none) == is_allowed
  }
}

test "a storm can't be closed without a final bulletin on record" {
  final = Issue { ..advisory, final_for: :storm }
  expect broken_by(state => { _ = state.issue_bulletin("a", final) }) is none
  expect broken_by(state => {
    number = state.issue_bulletin("a", final)
    _ = state.bulletins.update(("a", number), bulletin => { bulletin.final_for = none })
  }) == deadline_rule
}

test "at most 200 storms are open" {
  for (extra, is_allowed) in [(199, true), (200, false)] {
    broken = broken_by(
      state => for index in 0..extra {
        state.open_storm("{index}", "Storm {index}", "2026", far_out)
      }
    )

    expect (broken is none) == is_allowed
  }
}

test "a storm with 200 zones under warning can have no more, but one of them can be raised" {
  var state = center()
  for index in 0..200 { state.set_warning("a", "zone-{index}", :watch, 0) }
  expect state.set_warning("a", "another", :watch, 0) fails error.Error { status: 409, .. }
  expect state.set_warning("a", "zone-0", :warning, 0) succeeds
}

test "a bulletin has at most 100 corrections" {
  var state = center()
  for _ in 0..100 { state.correct_bulletin("a", 1, typo) }
  expect state.correct_bulletin("a", 1, typo) fails error.Error { status: 409, .. }
}

// ## Excuses

fn routine(due: Minute, last_due: Minute) -> Range {
  Range { bulletin_type: "advisory", kind: :routine, due, last_due }
}

fn State.excuse_at(edit self, now: Minute, range: Range) {
  _ = @excuse("a", range, "An outage.", Stamp { by: "sue", at: now })
}

test "only a supervisor excuses, and an excuse is never edited or removed" {
  noon = routine(720, 720)
  expect broken_rule(center(), :supervisor, 800, state => state.excuse_at(800, noon)) is none
  expect broken_rule(center(), :forecaster, 800, state => state.excuse_at(800, noon))
    == "only a supervisor excuses or revokes"

  var before = center()
  before.excuse_at(800, noon)
  expect broken_rule(before, :admin, 800, state => match each(0..2) {
    0 => state.excuses.remove(("a", 1))
    else => {
      _ = state.excuses.update(("a", 1), row => { row.logged.by = "ann" })
    }
  }) == "what was logged is never edited or removed"
}

test "an excuse can't remove a routine deadline that's outside its range, or that hasn't passed" {
  // At 1,500, the deadlines of 720, 1,080 and 1,440 are overdue, and 1,800 is upcoming.
  for (stated, applied, dated, is_allowed) in [
    (routine(1_080, 1_800), routine(1_080, 1_800), 1_500, true),
    (routine(1_080, 1_800), routine(1_080, 1_800), 1_801, false),
    (routine(1_080, 1_080), routine(720, 1_080), 1_500, false),
    (routine(1_080, 1_080), routine(1_080, 1_440), 1_500, false),
    (Range { ..routine(720, 720), kind: :special }, routine(720, 720), 1_500, false),
    (Range { ..routine(720, 720), bulletin_type: "coastal" }, routine(720, 720), 1_500, false),
  ] {
    expect broken_rule(center(), :supervisor, 1_500, state => {
      state.excuse_at(dated, applied)
      _ = state.excuses.update(("a", 1), row => { row.range = stated })
    }) == if is_allowed { none } else { some(deadline_rule) }
  }
}

fn specials(due: Minute, last_due: Minute) -> Range {
  Range { ..routine(due, last_due), kind: :special }
}

// Its special is for two changes, which are due at 45 and 50.
fn warned_center() -> State {
  var state = center()
  state.set_rulebook(rules_for(360), 0)
  state.set_warning("a", "north", :watch, 0)
  state.set_warning("a", "south", :watch, 5)
  state
}

test "an excuse can't call off a change that's outside its range" {
  for (stated, is_allowed) in [
    (specials(45, 50), true),
    (specials(45, 49), false),
    (specials(46, 50), false),
    (routine(45, 50), false),
  ] {
    expect broken_rule(warned_center(), :supervisor, 10, state => {
      state.excuse_at(10, specials(45, 50))
      _ = state.excuses.update(("a", 1), row => { row.range = stated })
    }) == if is_allowed { none } else { some(deadline_rule) }
  }
}

test "only a supervisor revokes, and a revocation is never edited or removed" {
  revocation = Revocation { reason: "A mistake.", logged: Stamp { by: "sue", at: 800 } }
  var before = center()
  before.excuse_at(800, routine(720, 720))
  expect broken_rule(before, :supervisor, 800, state => state.revoke_excuse("a", 1, revocation))
    is none
  expect broken_rule(before, :forecaster, 800, state => state.revoke_excuse("a", 1, revocation))
    == "only a supervisor excuses or revokes"

  before.revoke_excuse("a", 1, revocation)
  expect broken_rule(before, :admin, 800, state => match each(0..2) {
    0 => state.revocations.remove(("a", 1))
    else => {
      _ = state.revocations.update(("a", 1), row => { row.reason = "None." })
    }
  }) == "what was logged is never edited or removed"
}

// ## Handovers

const answer_rule = "a handover's times are in order, and are kept"

fn offered_center(offered_at: Minute) -> State {
  var state = center()
  state.set_rulebook(Rulebook { ..six_hourly, neighbors: [Neighbor { id: "nadi", area: [] }] }, 0)
  state.offer_handover("a", "nadi", Stamp { by: "ann", at: offered_at })
  state
}

fn acknowledged_center(offered_at: Minute, accepted_at: Minute, logged_at: Minute) -> State {
  var state = offered_center(offered_at)
  logged = Stamp { by: "ann", at: logged_at }
  state.acknowledge_handover("a", 1, Acceptance { contact: "Mere", at: accepted_at, logged })
  state
}

test "an answer can't hide when it was logged, or move its offer to be accepted before it" {
  for (offered_at, accepted_at, logged_at, is_allowed) in [
    (600, 600, 800, true),
    (600, 700, 700, false),
    (600, 801, 801, false),
    (500, 550, 800, false),
  ] {
    expect broken_rule(offered_center(600), :forecaster, 800, state => {
      state.storms.put("a", acknowledged_center(offered_at, accepted_at, logged_at).storm("a"))
    }) == if is_allowed { none } else { some(answer_rule) }
  }

  expect broken_rule(offered_center(600), :forecaster, 800, state => {
    state.cancel_handover("a", 1, Stamp { by: "ann", at: 700 })
  }) == answer_rule
}

test "an answer and what it released are never edited or removed" {
  before = acknowledged_center(600, 700, 800)
  expect broken_rule(before, :admin, 900, state => {
    other = each(acknowledged_center(600, 700, 900), offered_center(600), center())
    state.storms.put("a", other.storm("a"))
  }) == answer_rule

  expect broken_rule(before, :admin, 900, state => state.releases.remove(("a", 1)))
    == "what was logged is never edited or removed"
}

// ## Surges

// The coastal type starts on a watch. It may be left out, or have no rule for specials.
fn draw_coastal_rules(edit rng: random.Rng) -> Rulebook {
  if rng.below(5) == 0 { return six_hourly }
  rule = SpecialRule {
    within_minutes: 45,
    wind_rise_kt: 20 + 10 * rng.below(3),
    wind_fall_kt: 20 + 10 * rng.below(3),
  }

  coastal = BulletinType {
    ..six_hourly.bulletin_types[0],
    id: "coastal",
    starts_when: Condition { min_warning: :watch },
    special: if rng.below(5) == 0 { none } else { rule },
  }

  Rulebook { bulletin_types: [six_hourly.bulletin_types[0], coastal] }
}

// The last wind is `limit` above some earlier one, and none of the first `old_count` had got there.
fn has_fresh_rise(winds: [Int], old_count: Int, limit: Int) -> Bool {
  any from in 0..winds.size {
    goal = winds[from] + limit
    winds[winds.size - 1] >= goal and every index in from..old_count { winds[index] < goal }
  }
}

test "no position calls for a special for a surge that was complete before its type started" (
  seed: u64,
) {
  var rng = random.new(seed), state = center(), winds: List<Int> = [far_out.wind_kt]
  var old_count = 1  // of the winds from before the coastal type last started
  for now in 361..500 {
    position = fix(now, 30 + 10 * rng.below(6))
    issue = Issue { ..advisory, issued_at: now, logged: position.logged }
    match rng.below(8) {
      0 => state.set_rulebook(draw_coastal_rules(edit rng), now)
      1..=2 => state.set_warning("a", "north", :watch, now)
      3 => {
        _ = state.issue_bulletin("a", Issue { ..issue, final_for: :storm })
        state.reopen_storm("a", position)
      }
      else => state.log_position("a", position)
    }

    storm = state.storm("a")
    if storm.position == position { winds.push(position.wind_kt) }
    if not storm.series.has("coastal") { old_count = winds.size }
    call = storm.series.get("coastal")?.special?.calls.last() else continue
    if call.raised_at < now { continue }
    rule = state.rules_in_force().find("coastal")?.special else panic("it called for a special")
    if call.reasons.has(:rapid_strengthening) {
      expect rule.wind_rise_kt is some(limit) and has_fresh_rise(winds, old_count, limit)
    }

    if call.reasons.has(:rapid_weakening) {
      expect rule.wind_fall_kt is some(limit)
        and has_fresh_rise(winds.map(wind => -wind), old_count, limit)
    }
  }
}
