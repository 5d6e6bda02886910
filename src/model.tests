// A slow, plain version of the center, written from README.md and NOTES.md. It steps through every
// minute, lists every deadline, and calls nothing of the server's. Minutes count from 00:00 on the
// first day.
import json { Json }
import time

// Between these, each type moves, is removed or changes its numbers, and the borders move too.
pub const model_rulebooks: List<Text> = [
  `
    {"bulletin_types": [
      {"id": "advisory", "desk": "public", "every_minutes": 360,
        "faster": [
          {"when": {"min_wind_kt": 64}, "every_minutes": 240},
          {"when": {"min_warning": "warning"}, "every_minutes": 40}],
        "special": {"within_minutes": 45, "on_landfall": true, "on_new_warning": true}},
      {"id": "coastal", "desk": "marine", "starts_when": {"max_land_km": 300}, "every_minutes": 180,
        "offset_minutes": 10, "faster": [{"when": {"min_wind_kt": 64}, "every_minutes": 60}],
        "early_minutes": 15, "special": {"within_minutes": 20, "wind_rise_kt": 24}}],
    "neighbors": [{"id": "nadi", "area": [
      {"south": -25, "north": 0, "west": 160, "east": -120},
      {"south": -25, "north": 0, "west": 80, "east": 100}]}]}
    `,
  `
    {"bulletin_types": [
      {"id": "advisory", "desk": "marine", "every_minutes": 720, "offset_minutes": 180,
        "early_minutes": 300,
        "faster": [
          {"when": {"min_wind_kt": 64, "max_land_km": 300}, "every_minutes": 60},
          {"when": {"min_warning": "watch"}, "every_minutes": 180}],
        "special": {"within_minutes": 90, "wind_rise_kt": 50, "wind_fall_kt": 26, "over_hours": 72,
          "on_area_change": true}}],
    "neighbors": [
      {"id": "reunion", "area": [{"south": -40, "north": 0, "west": 30, "east": 160}]},
      {"id": "nadi", "area": [{"south": -25, "north": 0, "west": 150, "east": 180}]}]}
    `,
  `
    {"bulletin_types": [
      {"id": "advisory", "desk": "public",
        "starts_when": {"min_warning": "watch", "min_wind_kt": 41},
        "every_minutes": 360, "offset_minutes": 20, "early_minutes": 0,
        "special": {"within_minutes": 10, "on_new_warning": true, "on_area_change": true}},
      {"id": "coastal", "desk": "night", "every_minutes": 288, "early_minutes": 120,
        "special": {"within_minutes": 200, "wind_fall_kt": 24, "over_hours": 2,
          "on_landfall": true}}],
    "neighbors": [{"id": "nadi", "area": [{"south": -15, "north": 0, "west": 170, "east": 100}]}]}
    `,
]

// ## The rulebook

pub type Level = watch | warning

data When { min_wind_kt: Int = 0, max_land_km: Int = 20_000, min_warning: Level? = none }
data Faster { when: When, every_minutes: Int }

data Triggers {
  within_minutes: Int,
  wind_rise_kt: Int = 1_000,
  wind_fall_kt: Int = 1_000,
  over_hours: Int = 24,
  on_landfall: Bool = false,
  on_new_warning: Bool = false,
  on_area_change: Bool = false,
}

data Product {
  id: Text,
  desk: Text,
  starts_when: When = When {},
  every_minutes: Int,
  faster: List<Faster> = [],
  offset_minutes: Int = 0,
  early_minutes: Int = 30,
  special: Triggers = Triggers { within_minutes: 0 },
}

// Every position here is at 15 degrees south, which each of the boxes has.
data Meridians { west: Int, east: Int }
data Center { id: Text, area: List<Meridians> }
pub data Rules is Json { bulletin_types: List<Product>, neighbors: List<Center> }

fn Rules.center_at(self, longitude: Int) -> Text? {
  for center in @neighbors {
    for box in center.area {
      eastward = (longitude - box.west).floor_mod(360)
      if eastward < (box.east - box.west).floor_mod(360) { return center.id }
    }
  }

  none
}

// ## One type of bulletin for one storm

pub data Fix { observed_at: Int, logged_at: Int, wind_kt: Int, land_km: Int, longitude: Int }
data Call { due: Int, called_at: Int, reason: Text, fix: Fix? }

// A minute in which a bulletin was early enough for a deadline, until the rules changed.
// An earlier deadline may take its place, if that's no later than `reach`.
data Chance { at: Int, due: Int, reach: Int }

data Line {
  rules: Product,  // as they last stood in the rulebook
  interval: Int,
  start: Fix,
  next: Int = Int.max_value(),
  passed: List<Int> = [],
  last_met: Int = 0,
  changed_at: Int = 0,  // when its cycle or its allowance last did
  chances: List<Chance> = [],
  calls: List<Call> = [],  // for a special
}

fn Line.slot_after(self, start: Int) -> Int {
  var minute = start + 1
  while (minute - @rules.offset_minutes) % @interval != 0 { minute += 1 }
  minute
}

fn Line.allowance(self) -> Int { min(@rules.early_minutes, @interval / 2) }

fn Line.retime(edit self, rules: Product, interval: Int, now: Int) {
  allowance = @allowance()
  is_new_cycle = interval != @interval or rules.offset_minutes != @rules.offset_minutes
  if is_new_cycle or min(rules.early_minutes, interval / 2) != allowance {
    for due in @passed + [@next] {
      for at in due - allowance..min(due, now) {
        was_upcoming = at >= @changed_at
        @chances.push(Chance { at, due, reach: if was_upcoming { due } else { 0 } })
      }
    }

    @changed_at = now
  }

  if is_new_cycle {
    @last_met = min(@last_met, now + interval / 2)
    for edit chance in @chances { chance.reach = min(chance.reach, now + interval / 2) }
  }

  @rules = rules
  @interval = interval
  @next = min(@next, @slot_after(max(now, @last_met)))
  for edit chance in @chances {
    if @next <= chance.reach { chance.due = min(chance.due, @next) }
  }

  last_due = min(@next, @slot_after(now + interval / 2) - 1)
  @chances.retain(chance => chance.due <= last_due)
}

fn Line.call_special(edit self, reason: Str, now: Int, fix: Fix? = none) {
  @calls.push(Call { due: now + @rules.special.within_minutes, called_at: now, reason, fix })
}

fn Line.special_due(self) -> Int? { @calls.map(call => call.due).min() }

// Returns the reasons for a special that a new wind gives. A surge that was complete by `start`,
// where the type came to be owed, is over, whether or not it was one under the rules of its time.
fn Triggers.surges(self, track: [Fix], last_surge: Fix?, start: Fix, fix: Fix) -> List<Text> {
  in_order = track.sorted_by(each => each.observed_at)
  var winds = List<Int>()
  for index, earlier in in_order {
    if fix.observed_at - earlier.observed_at > @over_hours * 60 { continue }
    is_by_start = fix == start or in_order[index..].has(start)
    is_over = is_by_start and not @reasons(winds, earlier).is_empty()
    if is_over or some(earlier) == last_surge { winds.clear() }
    winds.push(earlier.wind_kt)
  }

  @reasons(winds, fix)
}

fn Triggers.reasons(self, winds: [Int], fix: Fix) -> List<Text> {
  var reasons = List<Text>()
  if winds.any(wind => fix.wind_kt - wind >= @wind_rise_kt) { reasons.push("rapid_strengthening") }
  if winds.any(wind => wind - fix.wind_kt >= @wind_fall_kt) { reasons.push("rapid_weakening") }
  reasons
}

data Ruling { number: Int, logged_at: Int }

// A final bulletin or a handover, which took effect at `at`.
data Ending { is_handover: Bool = false, number: Int, at: Int, logged_at: Int }

// A deadline that's no longer owed, and the number and time of the bulletin that met it, or else
// what released it. `called_off` has the changes of a special that hadn't passed.
data Outcome {
  type_id: Text,
  desk: Text,
  kind: Text,
  due: Int,
  met_by: (Int, Int)? = none,
  released_by: Ending? = none,
  excused_by: Ruling? = none,
  called_off: List<Call> = [],
  has_type_ended: Bool = false,
}

fn Line.outcome(self, kind: Str, due: Int, met_by: (Int, Int)? = none) -> Outcome {
  Outcome { type_id: @rules.id, desk: @rules.desk, kind, due, met_by }
}

fn Line.issue_routine(edit self, number: Int, at: Int, max_lead: Int) -> List<Outcome> {
  owed = @passed + [@next]
  upcoming = owed.first_where(due => due >= at) else panic("`next` is never in the past")
  overdue = owed.last_where(due => due < at)
  is_allowed = upcoming - at <= @allowance()
    or @chances.any(chance => chance.at == at and chance.due == upcoming)
  is_early = is_allowed and upcoming - at <= min(max_lead, at - (overdue else -10_000))
  met = if is_early { upcoming } else { overdue else return [] }

  @passed.retain(due => due > met)
  if met == @next { @next = @slot_after(met) }
  @last_met = met
  @chances.retain(chance => chance.due > met)
  owed.filter(due => due < met).map(due => @outcome("routine", due))
    + [@outcome("routine", met, (number, at))]
}

fn Line.issue_special(edit self, number: Int, at: Int) -> List<Outcome> {
  var covered = @calls.filter(call => call.called_at <= at)
  if covered.is_empty() {
    covered = @calls.filter(call => call.fix is some(fix) and fix.observed_at <= at)
  }

  due = covered.map(call => call.due).min() else return []
  @calls.retain(call => not covered.has(call))
  [@outcome("special", due, (number, at))]
}

fn Line.overdue(self, end: Int) -> List<Outcome> {
  var overdue = @passed.filter(due => due < end).map(due => @outcome("routine", due))
  if @special_due() is some(due) and due < end { overdue.push(@outcome("special", due)) }
  overdue
}

// ## One storm

data Start { type_id: Text, at: Int, allowance: Int }

pub data Cyclone {
  name: Text,
  season: Text,
  fix: Fix,
  track: List<Fix> = [],
  is_open: Bool = false,
  opened_at: Int = 0,
  warnings: Map<Text, Level> = Map(),
  lines: Map<Text, Line> = Map(),
  starts: List<Start> = [],
  allowances: Map<(Text, Int), Int> = Map(),  // of each type, in each minute that has ended
  last_surges: Map<Text, Fix> = Map(),
  number: Int = 0,
  last_issued_at: Int = 0,
  last_of_type: Map<Text, Int> = Map(),
  outcomes: List<Outcome> = [],
  handover_count: Int = 0,
  offered_at: Int? = none,  // of the handover that's waiting
  excuse_count: Int = 0,
  revoked: List<Int> = [],
}

pub fn Cyclone.open(edit self, fix: Fix, rules: Rules) {
  @take_wind(fix, rules)
  @is_open = true
  @opened_at = fix.logged_at
  @fix = fix
  @retime(rules, fix.logged_at)
}

// Lets the minute `now` end.
pub fn Cyclone.tick(edit self, now: Int) {
  for type_id, edit line in @lines {
    @allowances[(type_id, now)] = line.allowance()
    if line.next == now {
      line.passed.push(line.next)
      line.next = line.slot_after(line.next)
    }
  }
}

fn Cyclone.meets(self, when: When) -> Bool {
  is_warned = match when.min_warning {
    none => true
    some(:watch) => not @warnings.is_empty()
    some(:warning) => @warnings.values().has(:warning)
  }

  is_warned and @fix.wind_kt >= when.min_wind_kt and @fix.land_km <= when.max_land_km
}

fn Cyclone.retime(edit self, rules: Rules, now: Int) {
  if not @is_open { return }
  for product in rules.bulletin_types {
    if not @meets(product.starts_when) and not @lines.has(product.id) { continue }
    var interval = product.every_minutes
    for faster in product.faster {
      if @meets(faster.when) { interval = min(interval, faster.every_minutes) }
    }

    fresh = Line { rules: product, interval, start: @fix }
    if not @lines.has(product.id) {
      @starts.push(Start { type_id: product.id, at: now, allowance: fresh.allowance() })
    }

    @lines.get_or_insert(product.id, fresh).retime(product, interval, now)
  }
}

pub fn Cyclone.replace_rules(edit self, was: Rules, rules: Rules, now: Int) {
  for product in rules.bulletin_types {
    is_new = was.bulletin_types.all(each => each.id != product.id)
    if @is_open and is_new and not @lines.has(product.id) { @last_surges[product.id] = @fix }
  }

  @retime(rules, now)
}

pub fn Cyclone.move_to(edit self, fix: Fix, rules: Rules) {
  if fix.observed_at < @fix.observed_at { return @track.push(fix) }
  is_landfall = fix.land_km == 0 and @fix.land_km > 0
  has_crossed = rules.center_at(fix.longitude) != rules.center_at(@fix.longitude)
  @fix = fix
  @retime(rules, fix.logged_at)
  for product in rules.bulletin_types {
    edit line = @lines.get(product.id) else continue
    if is_landfall and product.special.on_landfall {
      line.call_special("landfall", fix.logged_at, fix)
    }

    if has_crossed and product.special.on_area_change {
      line.call_special("area_change", fix.logged_at, fix)
    }
  }

  @take_wind(fix, rules)
}

// Each type measures from its last surge, which only calls for a special if the type is owed.
fn Cyclone.take_wind(edit self, fix: Fix, rules: Rules) {
  for product in rules.bulletin_types {
    start = @lines.get(product.id)?.start else fix
    for reason in product.special.surges(@track, @last_surges.get(product.id), start, fix) {
      @last_surges[product.id] = fix
      if edit @lines.get(product.id) is some(line) { line.call_special(reason, fix.logged_at, fix) }
    }
  }

  @track.push(fix)
}

// A level of none lifts the zone's warning.
pub fn Cyclone.warn(edit self, zone: Str, level: Level?, rules: Rules, now: Int) {
  was = @warnings.swap_remove(zone)
  if level is some(new) { @warnings[zone] = new }
  @retime(rules, now)
  if (was, level) is not ((none, some(_)) | (some(:watch), some(:warning))) { return }
  for product in rules.bulletin_types {
    edit line = @lines.get(product.id) else continue
    if product.special.on_new_warning { line.call_special("new_warning", now) }
  }
}

// A bulletin has no more allowance than applied at its time, or than its type later started with.
fn Cyclone.max_lead(self, type_id: Str, at: Int) -> Int {
  var most = @allowances.get((type_id, at)) else Int.max_value()
  for start in @starts {
    if start.type_id == type_id and at < start.at { most = min(most, start.allowance) }
  }

  most
}

pub type Purpose = routine | special | both | final_for_series | final_for_storm

// Returns false if the bulletin is refused.
pub fn Cyclone.issue(
  edit self,
  type_id: Str,
  purpose: Purpose,
  at: Int,
  now: Int,
  rules: Rules,
) -> Bool {
  var line = copy (@lines.get(type_id) else return false)
  is_called_for = rules.bulletin_types.any(each => each.id == type_id and @meets(each.starts_when))
  last_of_type = @last_of_type.get(type_id) else 0
  is_allowed = match purpose {
    :routine | :special | :both => true
    :final_for_series => not is_called_for and at >= max(last_of_type, @fix.observed_at)
    :final_for_storm => at >= max(@last_issued_at, @fix.observed_at)
  }

  if not is_allowed or at < @opened_at { return false }
  @number += 1
  @last_issued_at = max(@last_issued_at, at)
  @last_of_type[type_id] = max(last_of_type, at)
  if purpose is not :special {
    @outcomes += line.issue_routine(@number, at, @max_lead(type_id, at))
  }

  if purpose is not :routine { @outcomes += line.issue_special(@number, at) }
  @lines[type_id] = line

  final = Ending { number: @number, at, logged_at: now }
  if purpose is :final_for_storm { @close(final) }
  if purpose is :final_for_series {
    @outcomes += line.overdue(now)
    @end_line(type_id, final)
  }

  true
}

fn Cyclone.close(edit self, ending: Ending) {
  @outcomes += @overdue(ending.logged_at)
  @offered_at = none
  @is_open = false
  for type_id in @lines.keys() { @end_line(type_id, ending) }
  @warnings = Map()
}

// Whatever passed with no bulletin once the ending took effect is released, even under an excuse.
fn Cyclone.end_line(edit self, type_id: Str, ending: Ending) {
  _ = @lines.swap_remove(type_id)
  for edit outcome in @outcomes {
    if outcome.type_id != type_id or outcome.has_type_ended { continue }
    outcome.has_type_ended = true
    if outcome.met_by is none and outcome.called_off.is_empty() and outcome.due >= ending.at {
      outcome.released_by = ending
    }
  }
}

fn Cyclone.overdue(self, end: Int) -> List<Outcome> {
  @lines.values().flat_map(line => line.overdue(end))
}

// ## Handovers

// Returns false if the offer is refused.
pub fn Cyclone.offer(edit self, now: Int) -> Bool {
  if not @is_open or @offered_at is not none { return false }
  @handover_count += 1
  @offered_at = now
  true
}

// Answers the latest handover. Returns the code of the refusal, if there is one.
pub fn Cyclone.acknowledge(edit self, at: Int, now: Int) -> Text? {
  if @handover_count == 0 { return "not_found" }
  offered_at = @offered_at else return "not_pending"
  if at < offered_at { return "before_offer" }
  if at < @last_issued_at { return "not_last" }
  @close(Ending { is_handover: true, number: @handover_count, at, logged_at: now })
  none
}

// ## Excuses

// Returns the deadlines that leave the desk.
fn Line.excuse(edit self, kind: Str, first: Int, last: Int, now: Int) -> List<Outcome> {
  if kind == "routine" {
    excused = @passed.filter(due => first <= due <= last)
    @passed.retain(due => not excused.has(due))
    return excused.map(due => @outcome(kind, due))
  }

  due = @special_due() else return []
  if due < first or due > last { return [] }
  calls = @calls.filter(call => first <= call.due <= last)
  @calls.retain(call => not calls.has(call))
  [Outcome { ..@outcome(kind, due), called_off: if due < now { [] } else { calls } }]
}

// Returns how many deadlines it covers, which is 0 if it's refused.
pub fn Cyclone.excuse(edit self, type_id: Str, kind: Str, first: Int, last: Int, now: Int) -> Int {
  if edit @lines.get(type_id) is some(line) { @outcomes += line.excuse(kind, first, last, now) }

  var count = 0
  for edit outcome in @outcomes {
    is_asked = outcome.type_id == type_id and outcome.kind == kind and first <= outcome.due <= last
    is_on_time = outcome.met_by is some((_, at)) and at <= outcome.due
    if is_asked and not is_on_time and outcome.released_by is none and outcome.excused_by is none {
      outcome.excused_by = Ruling { number: @excuse_count + 1, logged_at: now }
      count += 1
    }
  }

  if count > 0 { @excuse_count += 1 }
  count
}

// Returns the code of the refusal, if there is one.
pub fn Cyclone.revoke(edit self, number: Int, now: Int) -> Text? {
  if number < 1 or number > @excuse_count { return "not_found" }
  if @revoked.has(number) { return "already_revoked" }

  upcoming = @outcomes.find_where(each => {
    each.excused_by?.number == number and not each.called_off.is_empty()
  })

  if upcoming is some(index) {
    if @outcomes[index].due < now or @outcomes[index].has_type_ended { return "too_late" }
    special = @outcomes.remove(index)
    edit line = @lines.get(special.type_id) else panic("its type hasn't ended")
    line.calls = (special.called_off + line.calls).sorted_by(call => call.called_at)
  }

  for edit outcome in @outcomes {
    if outcome.excused_by?.number == number { outcome.excused_by = none }
  }

  @revoked.push(number)
  none
}

// ## What the center shows

pub data Cause { reason: Text, due: Moment }

// A storm's next deadline of one type and kind.
pub data Owed is Json {
  storm: Text,
  desk: Text,
  bulletin_type: Text,
  kind: Text,
  due: Moment,
  is_overdue: Bool,
  every_minutes: Int? = none,
  next_due: Moment? = none,
  reasons: List<Text> = [],
  changes: List<Cause> = [],
}

pub fn Cyclone.owed(self, now: Int) -> List<Owed> {
  var owed = List<Owed>()
  for bulletin_type, line in @lines {
    special = Owed {
      storm: @name,
      desk: line.rules.desk,
      bulletin_type,
      kind: "special",
      due: moment_at(line.special_due() else 0),
      is_overdue: (line.special_due() else 0) < now,
    }

    var reasons = List<Text>(), changes = List<Cause>()
    for call in line.calls { reasons.push_unique(call.reason) }
    for call in line.calls.sorted_by(each => each.due) {
      changes.push_unique(Cause { reason: call.reason, due: moment_at(call.due) })
    }

    if not reasons.is_empty() { owed.push(Owed { ..special, reasons, changes }) }
    owed.push(Owed {
      ..special,
      kind: "routine",
      due: moment_at(line.passed.first() else line.next),
      is_overdue: not line.passed.is_empty(),
      every_minutes: line.interval,
      next_due: if line.passed.is_empty() { none } else { moment_at(line.next) },
    })
  }

  owed
}

pub fn Cyclone.area(self, rules: Rules) -> Text? { rules.center_at(@fix.longitude) }

pub fn moment_at(minute: Int) -> Moment {
  (time.parse("2027-03-01T00:00:00Z") else panic("that's a time")) + minute * 1m
}

pub data Tally is Json {
  on_time: Int = 0,
  late: Int = 0,
  missing: Int = 0,
  released: Int = 0,
  excused: Int = 0,
}

// One late bulletin, or `count` other deadlines. The model lists those one at a time.
pub data Entry is Json {
  storm: Text,
  desk: Text,
  bulletin_type: Text,
  kind: Text,
  due: Moment,
  status: Text = "missing",
  number: Int? = none,
  issued_at: Moment? = none,
  handover: Int? = none,
  accepted_at: Moment? = none,
  logged_at: Moment? = none,
  logged_by: Text? = none,
  minutes_late: Int? = none,
  count: Int = 1,
  last_due: Moment? = none,
  is_still_owed: Bool = false,
  excuse: Int? = none,
  was: Text? = none,
}

pub data Season is Json {
  totals: Tally = Tally {},
  by_desk: Map<Text, Tally> = Map(),
  lapses: List<Entry> = [],
}

pub fn Season.add_storm(edit self, storm: Cyclone, now: Int) {
  for outcome in storm.outcomes { @add(storm.name, outcome, is_still_owed: false) }
  for outcome in storm.overdue(now) { @add(storm.name, outcome, is_still_owed: true) }
}

fn Season.add(edit self, storm: Str, outcome: Outcome, is_still_owed: Bool) {
  Outcome { type_id, desk, kind, due, met_by, released_by, .. } = outcome
  @totals.add(outcome)
  @by_desk.get_or_insert(desk, Tally {}).add(outcome)

  entry = Entry { storm, desk, bulletin_type: type_id, kind, due: moment_at(due), is_still_owed }
  if outcome.excused_by is some(ruling) {
    return @lapses.push(Entry {
      ..entry,
      status: "excused",
      excuse: ruling.number,
      logged_at: moment_at(ruling.logged_at),
      logged_by: "chief",
      was: if met_by is not none {
        "late"
      } else if outcome.called_off.is_empty() {
        "missing"
      } else {
        "upcoming"
      },
      number: met_by.map(((number, _)) => number),
      issued_at: met_by.map(((_, at)) => moment_at(at)),
      minutes_late: met_by.map(((_, at)) => at - due),
    })
  }

  if released_by is some(ending) {
    logged_at = moment_at(ending.logged_at)
    released = Entry { ..entry, status: "released", logged_at, logged_by: "ann" }
    return @lapses.push(
      if ending.is_handover {
        Entry { ..released, handover: ending.number, accepted_at: moment_at(ending.at) }
      } else {
        Entry { ..released, number: ending.number, issued_at: moment_at(ending.at) }
      }
    )
  }

  (number, at) = met_by else return @lapses.push(entry)
  if at <= due { return }
  @lapses.push(Entry {
    ..entry,
    status: "late",
    number,
    issued_at: moment_at(at),
    minutes_late: at - due,
  })
}

fn Tally.add(edit self, outcome: Outcome) {
  match outcome.met_by {
    _ if outcome.excused_by is not none => @excused += 1
    none => if outcome.released_by is none { @missing += 1 } else { @released += 1 }
    some((_, at)) => if at <= outcome.due { @on_time += 1 } else { @late += 1 }
  }
}
