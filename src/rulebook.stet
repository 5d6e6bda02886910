// The supervisor's rules: which bulletins a storm needs, from which desk, and how often.
import error
import json { Json }
import ./area { Neighbor }
import ./cycle { Cycle, Interval, MinutesOfDay }
import ./names { Slug }
import ./position { Kilometers, Knots, Position }
import ./sudden { SpecialRule }

pub table WarningLevel | rank: Int {
  watch                | 1
  warning              | 2
}

// All that the rules ask about a storm. `warning` is the highest level in force anywhere.
pub data Threat { wind_kt: Knots, land_km: Kilometers, warning: WarningLevel? }

// A threat has to meet every bound that's given. There are no bounds in the other direction, such
// as a maximum wind, so a storm can't escape a rule by getting worse.
pub data Condition {
  min_wind_kt: Knots? = none,
  max_land_km: Kilometers? = none,
  min_warning: WarningLevel? = none,
}

pub data FasterCycle { when: Condition, every_minutes: Interval }

pub data BulletinType {
  id: Slug,
  desk: Slug,
  starts_when: Condition = Condition {},
  every_minutes: Interval,
  faster: List<FasterCycle> = [],
  offset_minutes: MinutesOfDay = 0,  // how long after 00:00 UTC its cycles start
  early_minutes: MinutesOfDay = 30,  // how long before a deadline a bulletin can meet it
  special: SpecialRule? = none,
}

pub type BulletinTypes = List<BulletinType>
  where it.size <= 50
      and are_distinct(it.map(each => each.id))
      and it.any(each => each.starts_when == Condition {}),
    "must be at most 50 types with different ids, of which at least one has no starts_when"

pub type Neighbors = List<Neighbor>
  where it.size <= 50 and are_distinct(it.map(each => each.id)),
    "must be at most 50 centers with different ids"

pub data Rulebook is Json { bulletin_types: BulletinTypes, neighbors: Neighbors = [] }

fn are_distinct(ids: [Slug]) -> Bool { ids.all(one => ids.count(other => other == one) == 1) }

pub fn Rulebook.find(self, type_id: Str) -> read BulletinType? {
  claim if result is some(found) { found.id == type_id and @bulletin_types.has(found) }
  claim every each in @bulletin_types {
    if each.id == type_id { result == some(each) }
  }

  @bulletin_types.first_where(each => each.id == type_id)
}

pub fn Rulebook.check_neighbor(self, center: Str) {
  if not @neighbors.any(neighbor => neighbor.id == center) {
    fail error.conflict("The rulebook has no such neighbor.", "unknown_center")
  }
}

// Returns the neighbor whose area a position is in, or none if it's ours.
pub fn Rulebook.neighbor_at(self, position: Position) -> Text? {
  @neighbors.first_where(
    neighbor => neighbor.area.any(box => box.has(position.latitude, position.longitude))
  )?.id
}

pub fn Condition.is_met_by(self, threat: Threat) -> Bool {
  claim result
    == (threat.wind_kt >= (@min_wind_kt else 0)
      and threat.land_km <= (@max_land_km else 20_000)
      and (@min_warning is none
        or threat.warning == @min_warning
        or threat.warning == some(:warning)))

  is_strong = @min_wind_kt is none or (@min_wind_kt is some(wind) and threat.wind_kt >= wind)
  is_near = @max_land_km is none or (@max_land_km is some(land) and threat.land_km <= land)
  is_strong and is_near and rank_of(threat.warning) >= rank_of(@min_warning)
}

fn rank_of(level: WarningLevel?) -> Int { level?.rank else 0 }

// Returns the shortest interval that applies, so the order of `faster` doesn't matter.
pub fn BulletinType.interval_for(self, threat: Threat) -> Interval {
  claim result <= @every_minutes
  claim every rule in @faster {
    if rule.when.is_met_by(threat) { result <= rule.every_minutes }
  }

  claim result == @every_minutes
    or any rule in @faster { rule.when.is_met_by(threat) and result == rule.every_minutes }

  var shortest: Interval = @every_minutes
  for rule in @faster {
    if rule.when.is_met_by(threat) { shortest = min(shortest, rule.every_minutes) }
  }

  shortest
}

pub fn BulletinType.cycle_for(self, threat: Threat) -> Cycle {
  Cycle { every_minutes: @interval_for(threat), offset_minutes: @offset_minutes }
}

// A storm that's stronger, nearer to land or under a higher warning never gets fewer bulletins.
pub proof fn worse_storm_gets_no_fewer(bulletin_type: BulletinType, mild: Threat, worse: Threat) {
  require worse.wind_kt >= mild.wind_kt and worse.land_km <= mild.land_km
  require mild.warning is none or worse.warning == mild.warning or worse.warning == some(:warning)

  claim bulletin_type.interval_for(worse) <= bulletin_type.interval_for(mild)
  claim if bulletin_type.starts_when.is_met_by(mild) { bulletin_type.starts_when.is_met_by(worse) }
}
