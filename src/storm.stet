// One storm, and the bulletins that it owes. Only this module can change those.
import server/store
import ./minutes { Minute }
import ./names { Name, Slug }
import ./position { Position }
import ./rulebook { Rulebook, Threat }
import ./series { Series }

pub type Storm {
  pub readonly name: Name,
  pub readonly season: Slug,
  pub readonly position: Position,                 // the latest that was observed
  pub readonly series: Map<Text, Series> = Map(),  // by the id of the bulletin type
}
  claim every method { keeps_deadlines(old self, self) }

pub Storm is store.Row

// Everything that was owed still is, and no later than it was.
spec fn keeps_deadlines(was: Storm, storm: Storm) -> Bool {
  every type_id, earlier in was.series {
    storm.series.get(type_id) is some(series) and series.is_no_later_than(earlier)
  }
}

pub fn Storm.new(name: Name, season: Slug, position: Position, rules: Rulebook) -> Storm {
  var storm = Storm { name, season, position }
  storm.follow(rules, position.logged.at)
  storm
}

pub fn Storm.rename(edit self, name: Name) { @name = name }

fn Storm.threat(self) -> Threat {
  Threat { wind_kt: @position.wind_kt, land_km: @position.land_km, warning: none }
}

// Brings the timetables into line with the rules, and starts each series that they now call for.
pub fn Storm.follow(edit self, rules: Rulebook, now: Minute) {
  threat = @threat()
  for type_id, edit series in @series {
    if rules.find(type_id) is some(bulletin_type) { series.follow(bulletin_type, threat, now) }
  }

  for bulletin_type in rules.bulletin_types {
    if bulletin_type.starts_when.is_met_by(threat) and not @series.has(bulletin_type.id) {
      @series[bulletin_type.id] = Series(bulletin_type, threat, now)
    }
  }
}
