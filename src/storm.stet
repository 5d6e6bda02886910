// One storm, and the bulletins that it owes. Only this module can change those.
import error
import server/store
import ./bulletin { Bulletin, Issue, Missed }
import ./minutes { Minute }
import ./names { Name, Slug }
import ./position { Position }
import ./rulebook { Rulebook, Threat, WarningLevel }
import ./series { Series }
import ./sudden { Change }

const max_warning_zones = 200

pub type Storm {
  pub readonly name: Name,
  pub readonly season: Slug,
  opened_at: Minute,
  pub readonly last_number: Int = 0,
  pub readonly position: Position,                         // the latest that was observed
  pub readonly warnings: Map<Text, WarningLevel> = Map(),  // by zone
  pub readonly series: Map<Text, Series> = Map(),          // by the id of the bulletin type
}
  claim every method except [issue] { keeps_deadlines(old self, self) }

pub Storm is store.Row

// Everything that was owed still is, and no later than it was.
spec fn keeps_deadlines(was: Storm, storm: Storm) -> Bool {
  every type_id, earlier in was.series {
    storm.series.get(type_id) is some(series) and series.is_no_later_than(earlier)
  }
}

pub fn Storm.new(name: Name, season: Slug, position: Position, rules: Rulebook) -> Storm {
  var storm = Storm { name, season, opened_at: position.logged.at, position }
  storm.follow(rules, position.logged.at)
  storm
}

pub fn Storm.rename(edit self, name: Name) { @name = name }

fn Storm.threat(self) -> Threat {
  warning = @warnings.values().max_by(level => level.rank)
  Threat { wind_kt: @position.wind_kt, land_km: @position.land_km, warning }
}

// Brings the timetables into line with the rules, and starts each series that they now call for.
pub fn Storm.follow(edit self, rules: Rulebook, now: Minute) {
  threat = @threat()
  for type_id, edit series in @series {
    if rules.find(type_id) is some(bulletin_type) { series.follow(bulletin_type, threat, now) }
  }

  for bulletin_type in rules.bulletin_types {
    if bulletin_type.starts_when.is_met_by(threat) and not @series.has(bulletin_type.id) {
      @series[bulletin_type.id] = Series(bulletin_type, threat, now)
    }
  }
}

// A position that's older than the current one only fills in the track. The timetables change from
// when a position is logged, and not from when it was observed. `track` has the recent positions
// before this one.
pub fn Storm.move_to(edit self, position: Position, track: [Position], rules: Rulebook) {
  if position.observed_at < @position.observed_at { return }
  var changes = List<Change>()
  if position.land_km == 0 and @position.land_km > 0 { changes.push(:landfall) }

  @position = position
  @follow(rules, position.logged.at)
  @notice(changes, rules, position.logged.at)
  for type_id, edit series in @series {
    if rules.find(type_id)?.special is some(rule) { series.notice_wind(rule, track, position) }
  }
}

fn Storm.notice(edit self, changes: [Change], rules: Rulebook, now: Minute) {
  for type_id, edit series in @series {
    if rules.find(type_id)?.special is some(rule) { series.notice(rule, changes, now) }
  }
}

pub fn Storm.set_warning(edit self, zone: Slug, level: WarningLevel, rules: Rulebook, now: Minute) {
  if @warnings.size >= max_warning_zones and not @warnings.has(zone) {
    fail error.conflict("The storm has too many zones under warning.", "too_many_zones")
  }

  is_raised = level.rank > (@warnings.get(zone)?.rank else 0)
  @warnings[zone] = level
  @follow(rules, now)
  if is_raised { @notice([:new_warning], rules, now) }
}

pub fn Storm.lift_warning(edit self, zone: Slug, rules: Rulebook, now: Minute) {
  if not @warnings.has(zone) { fail error.not_found() }
  @warnings.retain((each, _) => each != zone)
  @follow(rules, now)
}

// Gives a bulletin the storm's next number, and settles what it can of its own series.
pub fn Storm.issue(edit self, issue: Issue) -> (Bulletin, List<Missed>) {
  claim if succeeds { @last_number == old @last_number + 1 }
  claim every type_id, earlier in old @series {
    if type_id != issue.bulletin_type { @series.get(type_id) == some(earlier) }
  }

  if issue.number is some(number) and number != @last_number + 1 {
    fail error.conflict("That isn't the storm's next bulletin number.", "wrong_number")
  }

  if issue.issued_at < @opened_at {
    fail error.conflict("The storm wasn't open at that time.", "before_opening")
  }

  edit series = @series.get(issue.bulletin_type)
    else fail error.conflict("The storm doesn't owe that type of bulletin.", "not_owed")
  issued = series.issue(issue)
  @last_number += 1
  issued
}
