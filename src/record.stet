// A season's record of late and missing bulletins.
import json { Json }
import ./bulletin { Bulletin, Kind, Met, Missed }
import ./cycle { Span }
import ./minutes { Minute }
import ./state { State }
import ./storm { Storm }

// While a run of missing bulletins is still owed, a late one can meet the last of its deadlines.
pub type Outcome =
  | late(number: Int, issued_at: Minute)
  | missing(deadlines: Span, is_still_owed: Bool)

pub data Lapse {
  due: Minute,
  storm_id: Text,
  storm: Text,
  desk: Text,
  bulletin_type: Text,
  kind: Kind,
  outcome: Outcome,
}

pub data Totals is Json { on_time: Int = 0, late: Int = 0, missing: Int = 0 }

pub type Record {
  pub readonly totals: Totals = Totals {},
  pub readonly by_desk: Map<Text, Totals> = Map(),
  pub readonly lapses: List<Lapse> = [],
}

// Returns none if the season has no storm. The lapses are in the order that they were due.
pub fn record_of(state: State, season: Str, now: Minute) -> Record? {
  storms = state.storms_of_season(season)
  if storms.is_empty() { return none }

  var record = Record {}
  for (id, storm) in storms { record.add_storm(state, id, storm, now) }
  record.lapses.sort_by(lapse => lapse.due)
  record
}

fn Record.add_storm(edit self, state: State, id: Str, storm: Storm, now: Minute) {
  for row in state.bulletins.all().under(id) { @add_bulletin(id, storm, row.key().1, row.value()) }
  for row in state.missed.all().under(id) {
    @add_missed(id, storm, row.value(), is_still_owed: false)
  }

  for missed in storm.overdue(now) { @add_missed(id, storm, missed, is_still_owed: true) }
}

fn Record.add_bulletin(edit self, id: Str, storm: Storm, number: Int, bulletin: Bulletin) {
  for met in bulletin.met {
    edit of_desk = @by_desk.get_or_insert(bulletin.desk, Totals {})
    if bulletin.minutes_late(met) == 0 {
      of_desk.on_time += 1
      @totals.on_time += 1
      continue
    }

    of_desk.late += 1
    @totals.late += 1
    @lapses.push(Lapse {
      due: met.due,
      storm_id: id,
      storm: storm.name,
      desk: bulletin.desk,
      bulletin_type: bulletin.bulletin_type,
      kind: met.kind,
      outcome: :late(number, bulletin.issued_at),
    })
  }
}

fn Record.add_missed(edit self, id: Str, storm: Storm, missed: Missed, is_still_owed: Bool) {
  count = missed.deadlines.count()
  @by_desk.get_or_insert(missed.desk, Totals {}).missing += count
  @totals.missing += count
  @lapses.push(Lapse {
    due: missed.deadlines.first(),
    storm_id: id,
    storm: storm.name,
    desk: missed.desk,
    bulletin_type: missed.bulletin_type,
    kind: missed.kind,
    outcome: :missing(missed.deadlines, is_still_owed),
  })
}
