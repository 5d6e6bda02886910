// The sudden changes that call for a special bulletin.
import ./cycle { Interval }
import ./position { Position }

pub const max_window_hours = 72

pub type WindChange = Int where 1 <= it <= 300
pub type WindowHours = Int where 1 <= it <= max_window_hours

pub type Change = rapid_strengthening | rapid_weakening | landfall | new_warning | area_change

pub data SpecialRule {
  within_minutes: Interval,
  wind_rise_kt: WindChange? = none,
  wind_fall_kt: WindChange? = none,
  over_hours: WindowHours = 24,
  on_landfall: Bool = false,
  on_new_warning: Bool = false,
  on_area_change: Bool = false,
}

pub fn SpecialRule.covers(self, change: Change) -> Bool {
  match change {
    :rapid_strengthening => @wind_rise_kt is not none
    :rapid_weakening => @wind_fall_kt is not none
    :landfall => @on_landfall
    :new_warning => @on_new_warning
    :area_change => @on_area_change
  }
}

// Compares a new position's wind with the track's, which is in order. Whatever came before
// `reported`, the position that last called for a special, is left out, so that one surge calls for
// only one.
pub fn SpecialRule.wind_changes(
  self,
  track: [Position],
  reported: Position?,
  position: Position,
) -> List<Change> {
  since = position.observed_at - @over_hours * 60
  start = track.find_last_where(each => reported == some(each)) else 0
  var rise = 0, fall = 0
  for earlier in track[start..] {
    if earlier.observed_at >= since {
      rise = max(rise, position.wind_kt - earlier.wind_kt)
      fall = max(fall, earlier.wind_kt - position.wind_kt)
    }
  }

  var changes = List<Change>()
  if @wind_rise_kt is some(limit) and rise >= limit { changes.push(:rapid_strengthening) }
  if @wind_fall_kt is some(limit) and fall >= limit { changes.push(:rapid_weakening) }
  changes
}
