// The stored data. The parts `operations` and `excusing` change it, and `safeguards` and `promises`
// have the rules that every change has to pass.
part excusing, operations, promises, safeguards

import error
import unicode
import server/saved_state { Tx }
import server/store
import ./accounts { Role }
import ./bulletin { Bulletin, Correction, Issue }
import ./cycle { Span }
import ./ending { Ending, ending_of, Release, Unmet }
import ./excuse { Coverage, Covered, Excuse, is_covered, Range, Revocation, Source }
import ./handover { Acceptance, Handover }
import ./minutes { Minute, minute_of }
import ./names { Name, Remark, Slug }
import ./position { Position, Stamp }
import ./rulebook { Rulebook, WarningLevel }
import ./run { is_listed, Kind, Run }
import ./series { Series }
import ./storm { Status, Storm }
import ./sudden

// The key of `name` is a storm's season and name. One storm under two ids would have two sets of
// bulletin numbers.
data StormIndexes {
  name: store.Index<(Text, Text)>,
  season: store.Index<Text>,
  status: store.Index<Text>,
}

StormIndexes is store.Indexes<Text, Storm> {
  fn add_keys(edit self, _id: Text, storm: Storm) {
    @name.add_unique((storm.season, unicode.name_key(storm.name)))
    @season.add(storm.season)
    @status.add(storm.status.name)
  }
}

pub type State {
  // This has one row at most. It's a table because every change would copy a plain field.
  rulebooks: store.Table<Text, Rulebook> = store.Table(),
  pub readonly storms: store.Table<Text, Storm, store.InMemory, StormIndexes> = store.Table(),

  // by storm, the time of the observation, and the order of logging
  pub readonly positions: store.Table<(Text, Minute, Int), Position> = store.Table(),
  // by storm and number
  pub readonly bulletins: store.Table<(Text, Int), Bulletin> = store.Table(),
  pub readonly missed: store.Table<(Text, Int), Run> = store.Table(),  // by storm, in order

  // by storm, the bulletin's number, and the correction's own, which starts at 1
  pub readonly corrections: store.Table<(Text, Int, Int), Correction> = store.Table(),

  // both by storm and the excuse's number
  pub readonly excuses: store.Table<(Text, Int), Excuse> = store.Table(),
  pub readonly revocations: store.Table<(Text, Int), Revocation> = store.Table(),

  // By storm and the handover's number. They aren't in the storm, which most changes write whole.
  pub readonly releases: store.Table<(Text, Int), Release> = store.Table(),
}

pub State is store.Tables

pub const database = saved_state.Database<State>.new()

const current = "current"

pub fn State.rulebook(self) -> Rulebook? { @rulebooks.get(current) }

pub fn State.rules_in_force(self) -> Rulebook {
  @rulebook() else fail error.conflict("A supervisor has to set the rulebook first.", "no_rulebook")
}

pub fn State.storm(self, id: Str) -> Storm { error.found(@storms.get(id)) }

// Reads each open storm where it is, since a storm can be large to copy.
pub fn State.each_open_storm(self, visit: fn(Str, Storm)) {
  for row in @storms.all_with_key(it => it.status, Status.active.name) {
    row.read(storm => visit(row.key(), storm))
  }
}

pub fn State.storm_ids_of_season(self, season: Str) -> List<Text> {
  @storms.all_with_key(it => it.season, season).keys()
}
