// The sudden changes that call for a special bulletin.
import ./cycle { Interval }
import ./position { Position }

pub const max_window_hours = 72

pub type WindChange = Int where 1 <= it <= 300
pub type WindowHours = Int where 1 <= it <= max_window_hours

pub type Change = rapid_strengthening | rapid_weakening | landfall | new_warning | area_change

pub data SpecialRule {
  within_minutes: Interval,
  wind_rise_kt: WindChange? = none,
  wind_fall_kt: WindChange? = none,
  over_hours: WindowHours = 24,
  on_landfall: Bool = false,
  on_new_warning: Bool = false,
  on_area_change: Bool = false,
}

pub fn SpecialRule.covers(self, change: Change) -> Bool {
  match change {
    :rapid_strengthening => @wind_rise_kt is not none
    :rapid_weakening => @wind_fall_kt is not none
    :landfall => @on_landfall
    :new_warning => @on_new_warning
    :area_change => @on_area_change
  }
}

// Whether a storm owed a type before a new position, and if so, where it was when that started.
pub type Owing = since(Position) | not_yet

// Compares a new position's wind with the track's, which is in order. Whatever came before
// `baseline` is left out, so that one surge calls for only one special.
//
// A surge that was complete before the type was owed is left out too, though it may not have been
// seen at the time, under another rule or with a gap in the track.
pub fn SpecialRule.wind_changes(
  self,
  track: [Position],
  position: Position,
  baseline: Position?,
  owing: Owing,
) -> List<Change> {
  window_start = position.observed_at - @over_hours * 60
  first = track.find_last_where(each => baseline == some(each)) else 0
  started = match owing {
    :since(start) => track.find_last_where(each => each == start) else 0
    :not_yet => track.size
  }

  var winds: Winds? = none
  for index in first..track.size {
    Position { observed_at, wind_kt, .. } = track[index]
    if observed_at < window_start { continue }
    winds = match winds {
      some(before) if index > started or @surges(before, wind_kt).is_empty() => {
        Winds { low: min(before.low, wind_kt), high: max(before.high, wind_kt) }
      }
      else => Winds { low: wind_kt, high: wind_kt }
    }
  }

  @surges(winds else return [], position.wind_kt)
}

// The extremes of the winds that a surge is measured from, in knots.
data Winds { low: Int, high: Int }

fn SpecialRule.surges(self, before: Winds, wind_kt: Int) -> List<Change> {
  (rise, fall) = (wind_kt - before.low, before.high - wind_kt)
  var changes = List<Change>()
  if @wind_rise_kt is some(limit) and rise >= limit { changes.push(:rapid_strengthening) }
  if @wind_fall_kt is some(limit) and fall >= limit { changes.push(:rapid_weakening) }
  changes
}
