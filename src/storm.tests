// Laws that compare two ways to the same end. The model in model.tests can't stand in for these,
// since it was written from the same reading of the rules as the code.
import random
import ./area { Neighbor }
import ./bulletin { Met }
import ./cycle { Cycle }
import ./position { Kilometers, Knots }
import ./rulebook { BulletinType, Condition, FasterCycle }
import ./samples { draw, fix }
import ./special { Call }
import ./sudden { SpecialRule }
import ./timetable { TimetableV1 }

fn draw_rules(edit rng: random.Rng) -> Rulebook {
  cycles = [10, 25, 40, 60, 90, 180]
  advisory = BulletinType {
    id: "advisory",
    desk: "public",
    every_minutes: draw(edit rng, cycles[2..]),
    faster: [
      FasterCycle { when: Condition { min_wind_kt: 64 }, every_minutes: draw(edit rng, cycles) },
      FasterCycle {
        when: Condition { min_warning: :watch },
        every_minutes: draw(edit rng, cycles),
      },
    ],
    offset_minutes: draw(edit rng, [0, 0, 20]),
    early_minutes: draw(edit rng, [0, 10, 30, 90]),
    special: SpecialRule {
      within_minutes: draw(edit rng, [5, 45, 90]),
      wind_rise_kt: 24,
      wind_fall_kt: 50,
      on_landfall: true,
      on_new_warning: true,
    },
  }

  Rulebook { bulletin_types: [advisory] }
}

// One storm, with what the rest of the center keeps for it.
data Scene {
  rules: Rulebook,
  storm: Storm,
  track: List<Position>,
  now: Minute = 0,
  last_issued_at: Minute? = none,
}

type Event = move(Knots, Kilometers) | warn(WarningLevel) | lift | replace_rules(Rulebook)

fn draw_event(edit rng: random.Rng) -> Event {
  match rng.below(6) {
    0..=2 => :move(draw(edit rng, [40, 64, 90]), draw(edit rng, [900, 900, 0]))
    3 => :warn(draw(edit rng, WarningLevel.all))
    4 => :lift
    else => :replace_rules(draw_rules(edit rng))
  }
}

// A position was observed `ago` minutes before it's logged.
fn Scene.take_event(edit self, event: Event, minutes_later: Int, ago: Int = 0) {
  @now += minutes_later
  match event {
    :move(wind_kt, land_km) => {
      position = Position { ..fix(@now, wind_kt, land_km), observed_at: @now - ago }
      @storm.move_to(position, @track, @rules)
      @track.push(position)
    }
    :warn(level) => @storm.set_warning("north", level, @rules, @now)
    :lift => if @storm.warnings.has("north") { @storm.lift_warning("north", @rules, @now) }
    :replace_rules(rules) => {
      @rules = rules
      @storm.follow(rules, @now)
    }
  }
}

fn Scene.issue(edit self, kind: Kind, issued_at: Minute, also_special: Bool = false) -> Bulletin {
  logged = Stamp { by: "ann", at: @now }
  issue = Issue { bulletin_type: "advisory", kind, also_special, issued_at, logged }
  @log(issue, @rules)
}

fn Scene.log(edit self, issue: Issue, rules: Rulebook) -> Bulletin {
  (bulletin, _) = @storm.issue(issue, rules, @last_issued_at)
  @last_issued_at = max(@last_issued_at else issue.issued_at, issue.issued_at)
  bulletin
}

fn Scene.advisory(self) -> Series {
  @storm.series.get("advisory") else panic("it's always called for")
}

// Draws a storm that has some history behind it.
fn draw_scene(edit rng: random.Rng) -> Scene {
  rules = draw_rules(edit rng)
  first = fix(0, 40, 900)
  var scene = Scene { rules, storm: Storm("Alfred", "2026", first, rules), track: [first] }
  for _ in 0..rng.below(8) {
    scene.take_event(draw_event(edit rng), rng.below(40))
    if rng.below(3) == 0 { _ = scene.issue(draw(edit rng, Kind.all), scene.now) }
  }

  scene.now += rng.below(40)
  scene
}

// Two copies of one scene. `bulletin` was logged in `prompt` as it went out, and then the same
// events came to both. It has yet to be logged in `delayed`.
data Twins { prompt: Scene, delayed: Scene, bulletin: Bulletin }

fn draw_twins(edit rng: random.Rng, kind: Kind) -> Twins {
  var prompt = draw_scene(edit rng)
  var delayed = copy prompt
  bulletin = prompt.issue(kind, prompt.now)
  for _ in 0..=rng.below(4) {
    (event, minutes_later) = (draw_event(edit rng), 1 + rng.below(30))
    prompt.take_event(event, minutes_later)
    delayed.take_event(event, minutes_later)
  }

  Twins { prompt, delayed, bulletin }
}

fn Twins.log_delayed(edit self) -> Bulletin { @delayed.issue(@bulletin.kind, @bulletin.issued_at) }

test "a special bulletin does the same, whatever happens before it's logged" (seed: u64) {
  var rng = random.new(seed)
  for _ in 0..20 {
    var twins = draw_twins(edit rng, :special)
    expect twins.log_delayed().met == twins.bulletin.met
    expect twins.delayed.advisory().special == twins.prompt.advisory().special
  }
}

fn Scene.calls(self) -> List<Call> { @advisory().special?.calls else [] }

test "a special counts for the changes that happened before it went out, and for no later one" (
  seed: u64,
) {
  var rng = random.new(seed)
  for _ in 0..50 {
    var scene = draw_scene(edit rng)
    start = scene.now
    _ = scene.issue(:special, start)

    var happened = Map<Minute, Minute>()  // by the time that it was logged
    for _ in 0..=rng.below(4) {
      (event, ago) = (draw_event(edit rng), rng.below(30))
      scene.take_event(event, 1 + rng.below(30), ago)
      happened[scene.now] = if event is :move(_, _) { scene.now - ago } else { scene.now }
    }

    issued_at = start + rng.below(scene.now - start + 1)
    owed = scene.calls()
    past = owed.filter(call => happened[call.raised_at] <= issued_at)
    met = scene.issue(:special, issued_at).met
    covered = owed.filter(call => not scene.calls().has(call))

    expect covered.all(call => past.has(call))
    expect covered.is_empty() == past.is_empty()
    expect met.first()?.due == covered.map(call => call.due).min()
    if owed.all(call => call.raised_at > issued_at) { expect covered == past }
  }
}

// A faster cycle may put another deadline first. The bulletin meets that one, unless it would be
// owed even if the bulletin had been logged at once.
test "a routine bulletin stays on time, whatever happens before it's logged" (seed: u64) {
  var rng = random.new(seed)
  for _ in 0..50 {
    var twins = draw_twins(edit rng, :routine)
    met = twins.bulletin.met.first() else continue
    if twins.bulletin.minutes_late(met) > 0 { continue }
    due = twins.delayed.advisory().timetable.upcoming(twins.bulletin.issued_at)
    is_owed_anyway = twins.prompt.advisory().timetable.upcoming(due) == due
    if not is_owed_anyway {
      expect twins.log_delayed().met == [Met { kind: :routine, due }]
    }
  }
}

test "a routine bulletin that's also a special does what one of each would, with one number" (
  seed: u64,
) {
  var rng = random.new(seed)
  for _ in 0..50 {
    var once = draw_scene(edit rng)
    once.take_event(draw_event(edit rng), 0, ago: rng.below(30))
    var twice = copy once
    issued_at = max(once.now - rng.below(30), 0)
    expect once.issue(:routine, issued_at, also_special: true).met
      == twice.issue(:routine, issued_at).met + twice.issue(:special, issued_at).met
    expect once.advisory() == twice.advisory()
    expect once.storm.last_number == twice.storm.last_number - 1
  }
}

type Ending = final_for_storm | final_for_series | handover

// Ends the advisories and starts them again. A storm that's reopened is just where it was, and is
// as strong unless it's given `wind_kt`.
fn Scene.interrupt(edit self, ending: Ending, wind_kt: Knots? = none) {
  logged = Stamp { by: "ann", at: @now }
  final = Issue { bulletin_type: "advisory", issued_at: @now, logged }
  match ending {
    :final_for_storm => _ = @log(Issue { ..final, final_for: :storm }, @rules)
    :final_for_series => {
      without = Rulebook {
        bulletin_types: [BulletinType { ..@rules.bulletin_types[0], id: "other" }],
      }

      @storm.follow(without, @now)
      _ = @log(Issue { ..final, final_for: :series }, without)
      return @storm.follow(@rules, @now)
    }
    :handover => {
      with_nadi = Rulebook { ..@rules, neighbors: [Neighbor { id: "nadi", area: [] }] }
      @storm.offer_handover("nadi", with_nadi, logged)
      _ = @storm.acknowledge_handover(@storm.handovers.size, Acceptance {
        contact: "Mere",
        at: @now,
        logged,
      })
    }
  }

  position = fix(@now, wind_kt else @storm.position.wind_kt, @storm.position.land_km)
  @storm.reopen(position, @track, @rules)
  @track.push(position)
}

test "the wind calls for the same specials, whether or not a type ends and starts again" (
  seed: u64,
) {
  var rng = random.new(seed)
  var steady = draw_scene(edit rng)
  var interrupted = copy steady
  for _ in 0..10 {
    _ = steady.issue(:special, steady.now)
    _ = interrupted.issue(:special, interrupted.now)
    for _ in 0..rng.below(3) { interrupted.interrupt(draw(edit rng, Ending.all)) }

    event = Event.move(draw(edit rng, [40, 64, 90]), 900)
    steady.take_event(event, 30)
    interrupted.take_event(event, 30)
    expect interrupted.advisory().special == steady.advisory().special
  }
}

fn draw_wind(edit rng: random.Rng) -> Knots { draw(edit rng, [30, 40, 52, 64, 76, 90]) }

test "after a reopening, the wind calls for what it would have if the storm had stayed open" (
  seed: u64,
) {
  var rng = random.new(seed)
  var steady = draw_scene(edit rng)
  var reopened = copy steady
  for _ in 0..10 {
    wind_kt = draw_wind(edit rng)
    steady.take_event(:move(wind_kt, steady.storm.position.land_km), 0)
    _ = steady.issue(:special, steady.now)
    reopened.interrupt(draw(edit rng, [Ending.final_for_storm, :handover]), wind_kt)
    expect reopened.advisory().special is none

    for _ in 0..rng.below(3) {
      (event, minutes_later) = (Event.move(draw_wind(edit rng), 900), draw(edit rng, [30, 700]))
      steady.take_event(event, minutes_later)
      reopened.take_event(event, minutes_later)
      expect reopened.advisory().special == steady.advisory().special
    }
  }
}

// How early the rulebook lets an advisory be just now.
fn Scene.allowance(self) -> Int {
  advisory = @rules.bulletin_types[0]
  min(advisory.early_minutes, advisory.interval_for(@storm.threat()) / 2)
}

test "no bulletin is earlier for its deadline than was allowed when it went out" (seed: u64) {
  var rng = random.new(seed)
  for _ in 0..10 {
    var scene = draw_scene(edit rng)
    start = scene.now
    var allowed = List<Int>()  // in each minute from `start` that has ended
    for _ in 0..12 {
      minutes_later = draw(edit rng, [0, 1, 5, 10, 20, 40])
      allowed.grow_by(minutes_later, scene.allowance())
      scene.take_event(draw_event(edit rng), minutes_later)
      if rng.below(4) == 0 { scene.interrupt(:final_for_series) }

      issued_at = max(start, scene.now - rng.below(60))
      for met in scene.issue(:routine, issued_at).met {
        expect met.due - issued_at <= (allowed.get(issued_at - start) else scene.allowance())
      }
    }
  }
}

// ## What older builds saved

fn saved_storm(reported_wind: Position? = none) -> StormV1 {
  cycle = Cycle { every_minutes: 360, offset_minutes: 0 }
  timetable = TimetableV1 { cycle, cycle_from: 1, met_through: 0 }
  advisory = SeriesV1 { desk: "public", timetable, early_minutes: 50, reported_wind }
  StormV1 {
    name: "Alfred",
    season: "2026",
    opened_at: 0,
    last_issued_at: 0,
    position: fix(90, 95),
    series: Map.of_pairs([("advisory", advisory)]),
  }
}

test "an older build's series gives its type's wind baseline, and an ended type keeps its own" {
  (earlier, later) = (fix(30, 60), fix(60, 90))
  var saved = saved_storm(reported_wind: later)
  saved.past_surges = Map.of_pairs([("advisory", earlier), ("coastal", earlier)])
  baselines = Storm.upgrade(saved).wind_baselines
  expect baselines["advisory"] == later and baselines["coastal"] == earlier
}

test "an older build's series keeps its deadline and its allowance" {
  storm = Storm.upgrade(saved_storm())
  timetable = storm.series["advisory"].timetable
  expect timetable.due() == 360 and timetable.allowance_at(100) == 50
}

test "an older build's last_issued_at is a bulletin's only if the storm has had one" {
  saved = StormV1 { ..saved_storm(), last_issued_at: 80 }
  expect Storm.upgrade(saved).milestone == :opening(80)
  expect Storm.upgrade(StormV1 { ..saved, last_number: 1 }).milestone == :bulletin(80)
}
