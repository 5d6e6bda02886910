// One storm, and the bulletins that it owes. Only this module can change those.
import error
import server/store
import ./allowance { FormerAllowance }
import ./bulletin { Bulletin, Issue }
import ./ending { Unmet }
import ./excuse { Range, Upcoming }
import ./handover { Acceptance, Handover, Progress }
import ./minutes { check_not_future, Minute }
import ./names { Name, Slug }
import ./position { Position, Stamp }
import ./rulebook { Rulebook, Threat, WarningLevel }
import ./run { due_from, is_listed, Kind, Run }
import ./series { Series, SeriesV1 }
import ./special { Special }
import ./sudden { Change, Owing }

const max_warning_zones = 200
const max_handovers = 200

pub type Status = active | finalized | handed_over

// A storm's latest bulletin, or its first opening if it has had none. Its final can't be dated
// before either, and a neighbor's acceptance can't be dated before a bulletin.
type Milestone = opening(Minute) | bulletin(Minute)

fn Milestone.at(self) -> Minute {
  match self {
    :opening(at) | :bulletin(at) => at
  }
}

pub type Storm {
  pub readonly name: Name,
  pub readonly season: Slug,
  pub readonly status: Status = :active,
  opened_at: Minute,     // or last reopened
  milestone: Milestone,  // Its time never goes back, even if the clock does.
  pub readonly last_number: Int = 0,
  pub readonly position: Position,                         // the latest that was observed
  pub readonly warnings: Map<Text, WarningLevel> = Map(),  // by zone
  pub readonly handovers: List<Handover> = [],             // numbered from 1
  pub readonly series: Map<Text, Series> = Map(),          // by the id of the bulletin type

  // Where each type measures its next surge from, whether or not it's owed. That's the position
  // that completed its last surge, or else where the storm was when the type joined the rulebook.
  wind_baselines: Map<Text, Position> = Map(),

  // Of each series that has ended since the storm opened. A bulletin may yet be dated in its time.
  past_allowances: Map<Text, List<FormerAllowance>> = Map(),
}

// Everything that was owed still is, and no later than it was.
pub spec fn Storm.is_no_later_than(self, was: Storm, now: Int) -> Bool {
  every type_id, earlier in was.series {
    @series.get(type_id) is some(series) and series.is_no_later_than(earlier, now)
  }
}

// An open storm owes each type that the rules call for, and is on their cycle and desk for each of
// their types that it owes.
pub spec fn Storm.follows(self, rules: Rulebook) -> Bool {
  @status is not :active or every bulletin_type in rules.bulletin_types {
    match @series.get(bulletin_type.id) {
      some(series) => series.follows(bulletin_type, @threat())
      none => not bulletin_type.starts_when.is_met_by(@threat())
    }
  }
}

pub spec fn Storm.keeps_pace(self, now: Int) -> Bool {
  every _, series in @series { series.timetable.keeps_pace(now) }
}

pub spec fn Storm.owes(self, type_id: Str, kind: Kind, deadline: Int) -> Bool {
  @series.get(type_id) is some(series) and series.owes(kind, deadline)
}

// These are just the deadlines that `storm` owed before `end`.
spec fn lists_overdue(runs: [Run], storm: Storm, end: Int) -> Bool {
  every type_id: Text, kind: Kind, deadline: Int {
    is_listed(runs, type_id, kind, deadline)
      == (storm.owes(type_id, kind, deadline) and deadline < end)
  }
}

pub fn Storm.new(name: Name, season: Slug, position: Position, rules: Rulebook) -> Storm {
  now = position.logged.at
  var storm = Storm { name, season, opened_at: now, milestone: :opening(now), position }
  storm.follow(rules, now)
  storm
}

// A storm that forms again, or comes back from a neighbor, goes on from its last bulletin number.
pub fn Storm.reopen(edit self, position: Position, track: [Position], rules: Rulebook) {
  claim @is_no_later_than(old self, position.logged.at)

  if @status is :active {
    fail error.conflict("The storm is already open.", "storm_open")
  }

  if position.observed_at < @position.observed_at {
    fail error.conflict("The storm has a later position than that.", "stale_position")
  }

  now = position.logged.at
  @status = :active
  @opened_at = now
  @position = position
  @measure_wind(track, rules)
  @follow(rules, now)
}

pub fn Storm.rename(edit self, name: Name) { @name = name }

fn Storm.threat(self) -> Threat {
  claim result.wind_kt == @position.wind_kt and result.land_km == @position.land_km
  claim (result.warning is none) == @warnings.is_empty()
  claim (result.warning == some(:warning)) == @warnings.values().has(:warning)

  warning = @warnings.values().max_by(level => level.rank)
  Threat { wind_kt: @position.wind_kt, land_km: @position.land_km, warning }
}

// Brings the timetables into line with the rules, and starts each series that they now call for.
pub fn Storm.follow(edit self, rules: Rulebook, now: Minute) {
  claim @is_no_later_than(old self, now) and @follows(rules)
  claim if (old self).keeps_pace(now) { @keeps_pace(now) }
  claim if @status is :active {
    not @series.is_empty() and every bulletin_type in rules.bulletin_types {
      if bulletin_type.starts_when.is_met_by(@threat()) { @series.has(bulletin_type.id) }
    }
  }

  prove every each in rules.bulletin_types { rules.find(each.id) == some(each) }
  if @status is not :active { return }
  threat = @threat()
  for type_id, edit series in @series {
    invariant every done, each in @series {
      if not _rest.has(done) and rules.find(done) is some(found) { each.follows(found, threat) }
    }

    if rules.find(type_id) is some(bulletin_type) { series.follow(bulletin_type, threat, now) }
  }

  prove every type_id, series in @series {
    if rules.find(type_id) is some(bulletin_type) { series.follows(bulletin_type, threat) }
  }

  for done, bulletin_type in rules.bulletin_types {
    invariant every each in rules.bulletin_types {
      if @series.get(each.id) is some(series) { series.follows(each, threat) }
    }

    invariant every each in rules.bulletin_types[..done] {
      if each.starts_when.is_met_by(threat) { @series.has(each.id) }
    }

    prove rules.find(bulletin_type.id) == some(bulletin_type)
    if bulletin_type.starts_when.is_met_by(threat) and not @series.has(bulletin_type.id) {
      allowances = @past_allowances.swap_remove(bulletin_type.id) else []
      @series[bulletin_type.id] = Series(bulletin_type, threat, now, @position, allowances)
    }
  }

  prove @threat() == threat
}

// Follows a new rulebook. A type that it adds measures its first surge from the current position,
// unless the storm still owes that type from an earlier rulebook.
pub fn Storm.adopt(edit self, rules: Rulebook, added_types: [Slug], now: Minute) {
  claim @is_no_later_than(old self, now) and @follows(rules)
  claim if (old self).keeps_pace(now) { @keeps_pace(now) }

  for type_id in added_types {
    if not @series.has(type_id) { @wind_baselines[type_id] = @position }
  }

  @follow(rules, now)
}

// A position that's older than the current one only fills in the track. The timetables change from
// when a position is logged, and not from when it was observed. `track` has the recent positions
// before this one.
pub fn Storm.move_to(edit self, position: Position, track: [Position], rules: Rulebook) {
  claim @is_no_later_than(old self, position.logged.at)
  claim if (old self).follows(rules) { @follows(rules) }
  claim if (old self).keeps_pace(position.logged.at) { @keeps_pace(position.logged.at) }
  claim if succeeds and position.observed_at >= (old @position).observed_at {
    @position == position
  }

  @check_active()
  if position.observed_at < @position.observed_at { return }
  var changes = List<Change>()
  if position.land_km == 0 and @position.land_km > 0 { changes.push(:landfall) }
  if rules.neighbor_at(position) != rules.neighbor_at(@position) { changes.push(:area_change) }

  @position = position
  @follow(rules, position.logged.at)
  @notice(changes, rules, position.logged.at, position.observed_at)
  @measure_wind(track, rules)
}

// Looks for a surge that the current position completes. Each type measures its next from there,
// but only one that's owed gets a special for it.
fn Storm.measure_wind(edit self, track: [Position], rules: Rulebook) {
  claim @is_no_later_than(old self, @position.logged.at)
  claim if (old self).follows(rules) { @follows(rules) }
  claim if (old self).keeps_pace(@position.logged.at) { @keeps_pace(@position.logged.at) }

  // It starts no series, and touches no routine deadline.
  claim identical(self, Storm { ..old self, series: @series, wind_baselines: @wind_baselines })
  claim every type_id: Text {
    @series.get(type_id)?.timetable == (old @series).get(type_id)?.timetable
  }

  for each in rules.bulletin_types {
    rule = each.special else continue
    var owing = Owing.not_yet
    if edit @series.get(each.id) is some(series) { owing = series.owing_before(@position) }
    changes = rule.wind_changes(track, @position, @wind_baselines.get(each.id), owing)
    if changes.is_empty() { continue }

    @wind_baselines[each.id] = @position
    if edit @series.get(each.id) is some(series) {
      series.notice(rule, changes, @position.logged.at, @position.observed_at)
    }
  }
}

fn Storm.notice(edit self, changes: [Change], rules: Rulebook, now: Minute, observed_at: Minute?) {
  claim @is_no_later_than(old self, now)

  for type_id, edit series in @series {
    if rules.find(type_id)?.special is some(rule) { series.notice(rule, changes, now, observed_at) }
  }
}

pub fn Storm.set_warning(edit self, zone: Slug, level: WarningLevel, rules: Rulebook, now: Minute) {
  claim @is_no_later_than(old self, now)
  claim if succeeds { @warnings.get(zone) == level and @follows(rules) }

  @check_active()
  if @warnings.size >= max_warning_zones and not @warnings.has(zone) {
    fail error.conflict("The storm has too many zones under warning.", "too_many_zones")
  }

  is_raised = level.rank > (@warnings.get(zone)?.rank else 0)
  @warnings[zone] = level
  @follow(rules, now)
  if is_raised { @notice([:new_warning], rules, now, observed_at: none) }
}

pub fn Storm.lift_warning(edit self, zone: Slug, rules: Rulebook, now: Minute) {
  claim @is_no_later_than(old self, now)

  @check_active()
  if not @warnings.has(zone) { fail error.not_found() }
  @warnings.retain((each, _) => each != zone)
  @follow(rules, now)
}

// Gives a bulletin the storm's next number, and settles what it can of its own series. A final for
// a series can't be dated before `last_of_type`, when its type's latest bulletin went out.
pub fn Storm.issue(
  edit self,
  issue: Issue,
  rules: Rulebook,
  last_of_type: Minute?,
) -> (Bulletin, List<Run>) {
  claim if succeeds { @last_number == old @last_number + 1 }
  claim if (old self).follows(rules) { @follows(rules) }
  claim if issue.final_for is none and (old @series).has(issue.bulletin_type) {
    @series.has(issue.bulletin_type)
  }

  claim if issue.final_for != some(:storm) {
    @status == old @status and every type_id, earlier in old @series {
      if type_id != issue.bulletin_type { @series.get(type_id) == some(earlier) }
    }
  }

  // A deadline stays owed, is met or is reported as missed or released. Only a final bulletin ends
  // one without a trace, and only if it hadn't passed.
  claim if succeeds {
    every type_id: Text, kind: Kind, deadline: Int {
      if (old self).owes(type_id, kind, deadline)
          and (issue.final_for is none or deadline < issue.logged.at) {
        @owes(type_id, kind, deadline)
          or result.0.meets(type_id, kind, deadline)
          or is_listed(result.1, type_id, kind, deadline)
          or result.0.releases(type_id, kind, deadline)
      }
    }
  }

  // A final bulletin can't release a deadline from before the storm's latest position.
  claim if succeeds and issue.final_for is not none { issue.issued_at >= @position.observed_at }

  // Only a deadline that was owed and had passed is reported as missed.
  claim if succeeds {
    every type_id: Text, kind: Kind, deadline: Int {
      if is_listed(result.1, type_id, kind, deadline) {
        deadline < issue.issued_at
          and (old self).owes(type_id, kind, deadline)
          and not @owes(type_id, kind, deadline)
      }
    }
  }

  // What's reported as released fell due between a final bulletin and its logging. It was owed,
  // unless it's a special that was waiting behind the one that the bulletin met.
  claim if succeeds {
    every type_id: Text, kind: Kind, deadline: Int {
      if result.0.releases(type_id, kind, deadline) {
        issue.final_for is not none
          and issue.issued_at <= deadline < issue.logged.at
          and ((old self).owes(type_id, kind, deadline)
            or (kind is :special and type_id == issue.bulletin_type))
          and not @owes(type_id, kind, deadline)
      }
    }
  }

  @check_issue(issue, rules, last_of_type)
  edit series = @series.get(issue.bulletin_type) else panic("check_issue found it")
  (bulletin, skipped) = series.issue(issue, @position.observed_at)
  @last_number += 1
  @milestone = :bulletin(max(@milestone.at(), issue.issued_at))
  match issue.final_for {
    none => (bulletin, skipped)
    some(:series) => {
      released = series.overdue(issue.bulletin_type, issue.logged.at)
      @past_allowances[issue.bulletin_type] = series.allowances_until(issue.logged.at)
      @series.retain((type_id, _) => type_id != issue.bulletin_type)
      (Bulletin { ..bulletin, released }, skipped)
    }
    some(:storm) => {
      @cancel_pending_handover(issue.logged)
      Unmet { missed, released } = @close(:finalized, issue.issued_at, issue.logged.at)
      (Bulletin { ..bulletin, released }, skipped + missed)
    }
  }
}

fn Storm.check_issue(self, issue: Issue, rules: Rulebook, last_of_type: Minute?) {
  @check_active()
  if issue.number is some(number) and number != @last_number + 1 {
    fail error.conflict("That isn't the storm's next bulletin number.", "wrong_number")
  }

  if issue.issued_at < @opened_at {
    fail error.conflict("The storm wasn't open at that time.", "before_opening")
  }

  if not @series.has(issue.bulletin_type) {
    fail error.conflict("The storm doesn't owe that type of bulletin.", "not_owed")
  }

  // The deadlines after a final bulletin are released, so dating one too early would excuse them.
  scope = issue.final_for else return
  previous = if scope is :storm { some(@milestone.at()) } else { last_of_type }
  if (previous is some(at) and issue.issued_at < at) or issue.issued_at < @position.observed_at {
    fail error.conflict("The storm has a bulletin or a position from after that time.", "not_last")
  }

  is_called_for = rules.find(issue.bulletin_type) is some(bulletin_type)
    and bulletin_type.starts_when.is_met_by(@threat())
  if scope is :series and is_called_for {
    fail error.conflict("The rulebook still calls for that type of bulletin.", "still_required")
  }
}

fn Storm.check_active(self) {
  if @status is not :active { fail error.conflict("The storm is closed.", "storm_closed") }
}

// Ends all that the storm owes, as of `at`.
fn Storm.close(edit self, status: Status, at: Minute, now: Minute) -> Unmet {
  claim lists_overdue(result.missed, old self, at)
  claim every type_id: Text, kind: Kind, deadline: Int {
    is_listed(result.released, type_id, kind, deadline)
      == ((old self).owes(type_id, kind, deadline) and at <= deadline < now)
  }

  unmet = Unmet { missed: @overdue(at), released: due_from(@overdue(now), at) }
  @status = status
  @series = Map()
  @warnings = Map()
  @past_allowances = Map()
  unmet
}

pub fn Storm.overdue(self, now: Minute) -> List<Run> {
  claim lists_overdue(result, self, now)

  var runs = List<Run>()
  for own_type, series in @series {
    invariant every type_id: Text, kind: Kind, deadline: Int {
      is_listed(runs, type_id, kind, deadline)
        == (not _rest.has(type_id) and @owes(type_id, kind, deadline) and deadline < now)
    }

    runs += series.overdue(own_type, now)
  }

  runs
}

// ## Excuses

// Takes what an excuse covers off the desk, and returns what was overdue and any special that
// wasn't.
pub fn Storm.excuse(edit self, number: Int, range: Range, now: Minute) -> (List<Run>, Upcoming?) {
  edit series = @series.get(range.bulletin_type) else return ([], none)
  series.excuse(number, range, now)
}

// Owes again the special that an excuse called off.
pub fn Storm.reinstate(edit self, number: Int, type_id: Str, special: Special, now: Minute) {
  if edit @series.get(type_id) is some(series) and series.reinstate(number, special, now) { return }
  fail error.conflict("The special's deadline has passed, or its type has ended.", "too_late")
}

// ## Handovers

// Only the latest handover can be waiting for an answer.
pub fn Storm.pending_handover(self) -> Handover? {
  latest = try @handovers.last()
  if latest.progress is :offered { latest } else { none }
}

// An offer changes no deadline. It may be made before the storm has crossed.
pub fn Storm.offer_handover(edit self, center: Slug, rules: Rulebook, stamp: Stamp) {
  @check_active()
  if @pending_handover() is not none {
    fail error.conflict("Another handover is waiting for an answer.", "handover_pending")
  }

  @add_handover(center, :offered, rules, stamp)
}

pub fn Storm.receive_handover(edit self, center: Slug, rules: Rulebook, stamp: Stamp) {
  @add_handover(center, :received, rules, stamp)
}

fn Storm.add_handover(edit self, center: Slug, progress: Progress, rules: Rulebook, stamp: Stamp) {
  rules.check_neighbor(center)
  if @handovers.size >= max_handovers {
    fail error.conflict("The storm has had too many handovers.", "too_many_handovers")
  }

  @handovers.push(Handover { center, logged: stamp, progress })
}

pub fn Storm.cancel_handover(edit self, number: Int, stamp: Stamp) {
  @check_pending(number)
  @cancel_pending_handover(stamp)
}

// Ends all that the storm owes, from when the neighbor accepted.
pub fn Storm.acknowledge_handover(edit self, number: Int, acceptance: Acceptance) -> Unmet {
  claim if succeeds {
    (old self).pending_handover() is not none and number == @handovers.size
  }

  claim if succeeds {
    @handovers.last()?.progress == some(:acknowledged(acceptance))
  }

  claim if succeeds { lists_overdue(result.missed, old self, acceptance.at) }
  claim if succeeds {
    every type_id: Text, kind: Kind, deadline: Int {
      is_listed(result.released, type_id, kind, deadline)
        == ((old self).owes(type_id, kind, deadline)
          and acceptance.at <= deadline < acceptance.logged.at)
    }
  }

  claim if fails { identical(self, old self) }

  @check_pending(number)
  check_not_future(acceptance.at, acceptance.logged.at)
  if acceptance.at < @handovers[number - 1].logged.at {
    fail error.conflict("That handover hadn't been offered at that time.", "before_offer")
  }

  if @milestone is :bulletin(issued_at) and acceptance.at < issued_at {
    fail error.conflict("The storm has a bulletin from after that time.", "not_last")
  }

  @handovers[number - 1].progress = :acknowledged(acceptance)
  @close(:handed_over, acceptance.at, acceptance.logged.at)
}

// An answer names its handover, so that a late one can't be taken for the answer to a newer offer.
fn Storm.check_pending(self, number: Int) {
  if not (1 <= number <= @handovers.size) { fail error.not_found() }
  if number != @handovers.size or @pending_handover() is none {
    fail error.conflict("That handover isn't waiting for an answer.", "not_pending")
  }
}

fn Storm.cancel_pending_handover(edit self, stamp: Stamp) {
  if @pending_handover() is not none { @handovers[@handovers.size - 1].progress = :canceled(stamp) }
}

// ## What older builds saved

pub Storm is store.Row {
  version = 2
  fn upgrade(take old: StormV1) -> Storm {
    var series = Map<Text, Series>(), wind_baselines = take old.past_surges
    for type_id, each in take old.series {
      if each.reported_wind is some(position) { wind_baselines[type_id] = position }
      series[type_id] = each.upgraded()
    }

    Storm {
      name: old.name,
      season: old.season,
      status: old.status,
      opened_at: old.opened_at,
      milestone: if old.last_number > 0 {
        :bulletin(old.last_issued_at)
      } else {
        :opening(old.last_issued_at)
      },
      last_number: old.last_number,
      position: old.position,
      warnings: old.warnings,
      handovers: old.handovers,
      series,
      wind_baselines,
      past_allowances: old.past_allowances,
    }
  }
}

// A type's wind baseline was in its series while it was owed, and otherwise in `past_surges`.
data StormV1 {
  name: Name,
  season: Slug,
  status: Status = :active,
  opened_at: Minute,
  last_issued_at: Minute,
  last_number: Int = 0,
  position: Position,
  warnings: Map<Text, WarningLevel> = Map(),
  handovers: List<Handover> = [],
  series: Map<Text, SeriesV1> = Map(),
  past_surges: Map<Text, Position> = Map(),
  past_allowances: Map<Text, List<FormerAllowance>> = Map(),
}

pub StormV1 is store.Row
