// A season's record of late and missing bulletins.
import error
import format
import json { Json }
import server/http { Request, SignedIn }
import server/verbs { Verbs }
import /src/bulletin { Kind, Missed }
import /src/minutes { Minute, minute_of, moment_of }
import /src/state { database, State }
import /src/storm { Storm }
import ./inputs { PageSize }

pub fn add_routes(edit router: http.Router<Text>) { router.read("GET /seasons/:id/record", show) }

data Late { number: Int, issued_at: Moment, minutes_late: Int }

// A run of `count` deadlines. While they're still owed, a late bulletin can meet the last of them.
data Missing { count: Int, last_due: Moment, is_still_owed: Bool }

type Outcome = late(Late) | missing(Missing)
Outcome is Json { tag = :member("status") }

data Lapse is Json {
  due: Moment,
  storm_id: Text,
  storm: Text,
  desk: Text,
  bulletin_type: Text,
  kind: Kind,
  outcome: format.Flat<Outcome>,
}

data Totals is Json { on_time: Int = 0, late: Int = 0, missing: Int = 0 }

data Record {
  totals: Totals = Totals {},
  by_desk: Map<Text, Totals> = Map(),
  lapses: List<Lapse> = [],
}

fn Record.count(edit self, desk: Str, add: fn(edit Totals)) {
  add(edit @totals)
  add(edit @by_desk.get_or_insert(desk, Totals {}))
}

fn Record.add_storm(edit self, state: State, id: Str, storm: Storm, now: Minute) {
  for row in state.bulletins.all().under(id) {
    ((_, number), bulletin) = (row.key(), row.value())
    for met in bulletin.met {
      minutes_late = bulletin.minutes_late(met)
      if minutes_late == 0 {
        @count(bulletin.desk, totals => totals.on_time += 1)
        continue
      }

      @count(bulletin.desk, totals => totals.late += 1)
      @lapses.push(Lapse {
        due: moment_of(met.due),
        storm_id: id,
        storm: storm.name,
        desk: bulletin.desk,
        bulletin_type: bulletin.bulletin_type,
        kind: met.kind,
        outcome: format.Flat {
          value: :late(Late { number, issued_at: moment_of(bulletin.issued_at), minutes_late }),
        },
      })
    }
  }

  for row in state.missed.all().under(id) {
    @add_missed(id, storm, row.value(), is_still_owed: false)
  }

  for missed in storm.overdue(now) { @add_missed(id, storm, missed, is_still_owed: true) }
}

fn Record.add_missed(edit self, id: Str, storm: Storm, missed: Missed, is_still_owed: Bool) {
  count = missed.deadlines.count()
  @count(missed.desk, totals => totals.missing += count)
  @lapses.push(Lapse {
    due: moment_of(missed.deadlines.first()),
    storm_id: id,
    storm: storm.name,
    desk: missed.desk,
    bulletin_type: missed.bulletin_type,
    kind: missed.kind,
    outcome: format.Flat {
      value: :missing(Missing {
        count,
        last_due: moment_of(missed.deadlines.last()),
        is_still_owed,
      }),
    },
  })
}

data Window is http.Query { from: Size = 0, limit: PageSize = 100 }

data RecordView is Json {
  season: Text,
  as_of: Moment,
  totals: Totals,
  by_desk: Map<Text, Totals>,
  lapses: List<Lapse>,
  next: Int?,
}

// A misspelled season gets 404, since an empty record would look like a perfect one.
fn show(_: SignedIn<Text>, request: Request, id: Str, window: Window) -> RecordView {
  now = minute_of(Clock.now())
  database.read(request, state => {
    storms = state.storms_of_season(id)
    if storms.is_empty() { fail error.not_found() }

    var record = Record {}
    for (storm_id, storm) in storms { record.add_storm(state, storm_id, storm, now) }
    record.lapses.sort_by(lapse => lapse.due)

    total = record.lapses.size
    end = min(window.from + window.limit, total)
    RecordView {
      season: id,
      as_of: moment_of(now),
      totals: record.totals,
      by_desk: record.by_desk,
      lapses: copy record.lapses[min(window.from, end)..end],
      next: if end < total { end } else { none },
    }
  })
}
