// Generated histories, on which the server has to agree with the model.
import random
import server/scenarios
import /src/model { Level }
import /src/samples { draw }
import ./history {
  compare_with_model, Delay, Edition, Kind, Pause, Place, Reach, Sector, Step, Strength, TypeId,
  Which, Zone,
}

with scenarios

type Steps = List<Step> where it.size <= 40

test "the server agrees with a plain model" (edition: Edition, steps: Steps) {
  set_time_limit(5m)
  compare_with_model(edition, steps)
}

// Most steps go to one storm, and few of them close it, so that its history gets deep.
fn draw_step(edit rng: random.Rng) -> Step {
  which = draw(edit rng, [Which.alfred, :alfred, :alfred, :alfred, :bianca, :carl])
  type_id = draw(edit rng, TypeId.all)
  ago = draw(edit rng, [Delay.prompt, :prompt, :prompt, :slow, :forgotten])
  match rng.below(69) {
    0..=9 => :pass(draw(edit rng, [Pause.brief, :short, :medium]))
    10..=11 => :pass(draw(edit rng, [Pause.long, :overnight]))
    12..=14 => :replace_rules(rng.below(3))
    15..=22 => {
      strength = draw(edit rng, Strength.all)
      :move(which, strength, draw(edit rng, Place.all), draw(edit rng, Sector.all), ago)
    }
    23..=27 => :warn(which, draw(edit rng, Zone.all), rng.choice(Level.all[..rng.below(3)]))
    28..=36 => :issue(which, type_id, :routine, ago)
    37..=40 => :issue(which, type_id, :special, ago)
    41..=42 => :issue(which, type_id, :final_for_series, ago)
    43 => :issue(which, type_id, :final_for_storm, ago)
    44 => :hand_over(which)
    45 => draw(edit rng, [Step.crash, :correct(which), :offer(which), :cancel(which)])
    46..=48 => :issue(which, type_id, :both, ago)
    49..=59 => :excuse(which, type_id, draw(edit rng, Kind.all), draw(edit rng, Reach.all))
    60..=64 => :revoke(which, draw(edit rng, [0, 0, 0, 1, 2, 3]))
    else => :reopen(which, draw(edit rng, Strength.all))
  }
}

test "the server agrees with the model through a long and busy history" (
  edition: Edition,
  seed: u64,
) {
  set_time_limit(5m)
  var rng = random.new(seed)
  compare_with_model(edition, List.filled_by(160, _ => draw_step(edit rng)))
}

// Little time passes, so that specials are called off and owed again before their deadlines.
fn draw_step_for_specials(edit rng: random.Rng) -> Step {
  type_id = draw(edit rng, TypeId.all)
  match rng.below(20) {
    0..=1 => :pass(:brief)
    2..=6 => {
      strength = draw(edit rng, Strength.all)
      :move(:alfred, strength, draw(edit rng, Place.all), draw(edit rng, Sector.all), :prompt)
    }
    7..=11 =>
      :excuse(:alfred, type_id, :special, draw(edit rng, [Reach.everything, :around, :ahead]))
    12..=14 => :revoke(:alfred, rng.below(3))
    15 => :issue(:alfred, type_id, :special, draw(edit rng, [Delay.prompt, :slow]))
    16 => draw(edit rng, [
      Step.hand_over(:alfred),
      :issue(:alfred, type_id, :final_for_series, :prompt),
    ])
    17 => :replace_rules(rng.below(3))
    else => :reopen(:alfred, draw(edit rng, Strength.all))
  }
}

test "the server agrees with the model while specials are called off and owed again" (
  edition: Edition,
  seed: u64,
) {
  set_time_limit(5m)
  var rng = random.new(seed)
  compare_with_model(edition, List.filled_by(120, _ => draw_step_for_specials(edit rng)))
}

// Offers are left waiting while other things happen, and are often acknowledged late.
fn draw_step_for_handovers(edit rng: random.Rng) -> Step {
  match rng.below(20) {
    0..=2 => :offer(:alfred)
    3..=5 => :acknowledge(:alfred, draw(edit rng, [Delay.slow, :forgotten]))
    6..=8 => :reopen(:alfred, draw(edit rng, Strength.all))
    9..=12 => :pass(draw(edit rng, [Pause.brief, :short, :medium]))
    else => draw_step(edit rng)
  }
}

test "the server agrees with the model while acknowledgements are logged late" (
  edition: Edition,
  seed: u64,
) {
  set_time_limit(5m)
  var rng = random.new(seed)
  compare_with_model(edition, List.filled_by(120, _ => draw_step_for_handovers(edit rng)))
}

// Lapses are excused and revoked, around finals and acknowledgements that are dated before them.
fn draw_step_for_endings(edit rng: random.Rng) -> Step {
  type_id = draw(edit rng, TypeId.all)
  ago = draw(edit rng, [Delay.slow, :forgotten, :forgotten])
  match rng.below(24) {
    0..=5 => :pass(draw(edit rng, [Pause.short, :medium, :medium]))
    6..=10 =>
      :excuse(:alfred, type_id, draw(edit rng, [Kind.routine, :routine, :special]), :everything)
    11..=13 => :revoke(:alfred, rng.below(2))
    14 => :offer(:alfred)
    15..=16 => :acknowledge(:alfred, ago)
    17 => :issue(:alfred, type_id, :final_for_series, ago)
    18 => :issue(:alfred, type_id, :final_for_storm, ago)
    19..=21 => :reopen(:alfred, draw(edit rng, Strength.all))
    else => draw_step(edit rng)
  }
}

test "the server agrees with the model while excuses are revoked around late endings" (
  edition: Edition,
  seed: u64,
) {
  set_time_limit(5m)
  var rng = random.new(seed)
  compare_with_model(edition, List.filled_by(120, _ => draw_step_for_endings(edit rng)))
}

// Cycles and allowances change often, and most bulletins are logged late.
fn draw_step_for_allowances(edit rng: random.Rng) -> Step {
  type_id = draw(edit rng, TypeId.all)
  match rng.below(20) {
    0..=5 => :pass(draw(edit rng, [Pause.brief, :brief, :short, :short, :medium]))
    6..=7 => :replace_rules(rng.below(3))
    8..=10 =>
      :move(:alfred, draw(edit rng, Strength.all), draw(edit rng, Place.all), :home, :prompt)
    11..=13 => :warn(:alfred, :north, rng.choice(Level.all[..rng.below(3)]))
    14 => :issue(:alfred, type_id, :final_for_series, draw(edit rng, Delay.all))
    else => :issue(:alfred, type_id, :routine, draw(edit rng, Delay.all))
  }
}

test "the server agrees with the model while bulletins are logged late" (
  edition: Edition,
  seed: u64,
) {
  set_time_limit(5m)
  var rng = random.new(seed)
  compare_with_model(edition, List.filled_by(120, _ => draw_step_for_allowances(edit rng)))
}
