// Showing a season's record.
import error
import format
import json { Json }
import server/http { Request, SignedIn }
import server/verbs { Verbs }
import /src/cycle { Span }
import /src/ending { Ending }
import /src/minutes { Minute, minute_of, moment_of }
import /src/record { Lapse, record_of, Totals, Was }
import /src/run { Kind }
import /src/state { database, State }
import ./inputs { PageSize }

pub fn add_routes(edit router: http.Router<Text>) { router.read("GET /seasons/:id/record", show) }

data Late { number: Int, issued_at: Moment, minutes_late: Int }

// A run of `count` deadlines. While they're still owed, a late bulletin can meet the last of them.
data Missing { count: Int, last_due: Moment, is_still_owed: Bool }

// A run of `count` deadlines, and the final bulletin or the handover that released them after they
// had passed.
data Released {
  count: Int,
  last_due: Moment,
  number: Int? = none,
  issued_at: Moment? = none,
  handover: Int? = none,
  accepted_at: Moment? = none,
  logged_at: Moment,
  logged_by: Text,
}

type WasView = late(Late) | missing | upcoming
WasView is Json { tag = :member("was") }

// A run of `count` deadlines, and the excuse that covers them.
data Excused {
  count: Int,
  last_due: Moment,
  excuse: Int,
  reason: Text,
  logged_at: Moment,
  logged_by: Text,
  was: format.Flat<WasView>,
}

type OutcomeView = late(Late) | missing(Missing) | released(Released) | excused(Excused)
OutcomeView is Json { tag = :member("status") }

data LapseView is Json {
  due: Moment,
  storm_id: Text,
  storm: Text,
  desk: Text,
  bulletin_type: Text,
  kind: Kind,
  outcome: format.Flat<OutcomeView>,
}

fn late_view(due: Minute, number: Int, issued_at: Minute) -> Late {
  Late { number, issued_at: moment_of(issued_at), minutes_late: issued_at - due }
}

fn released_view(run: Span, ending: Ending) -> Released {
  Ending { kind, number, at, logged, .. } = ending
  released = Released {
    count: run.count(),
    last_due: moment_of(run.last()),
    logged_at: moment_of(logged.at),
    logged_by: logged.by,
  }

  match kind {
    :final_bulletin => Released { ..released, number, issued_at: moment_of(at) }
    :handover => Released { ..released, handover: number, accepted_at: moment_of(at) }
  }
}

fn excused_view(state: State, id: Str, run: Span, excuse: Int, was: Was) -> Excused {
  (reason, logged) = state.excuses.read((id, excuse), row => (copy row.reason, copy row.logged))
    else panic("an excuse is never removed")
  value: WasView = match was {
    :late(number, issued_at) => :late(late_view(run.first(), number, issued_at))
    :missing => :missing
    :upcoming => :upcoming
  }

  Excused {
    count: run.count(),
    last_due: moment_of(run.last()),
    excuse,
    reason,
    logged_at: moment_of(logged.at),
    logged_by: logged.by,
    was: format.Flat { value },
  }
}

fn lapse_view(state: State, lapse: Lapse) -> LapseView {
  Lapse { due, storm_id, storm, desk, bulletin_type, kind, .. } = lapse
  value: OutcomeView = match lapse.outcome {
    :late(number, issued_at) => :late(late_view(due, number, issued_at))
    :missing(run, is_still_owed) => {
      :missing(Missing { count: run.count(), last_due: moment_of(run.last()), is_still_owed })
    }
    :released(run, ending) => :released(released_view(run, ending))
    :excused(run, excuse, was) => :excused(excused_view(state, storm_id, run, excuse, was))
  }

  outcome = format.Flat { value }
  LapseView { due: moment_of(due), storm_id, storm, desk, bulletin_type, kind, outcome }
}

data Window is http.Query { from: Size = 0, limit: PageSize = 100 }

data RecordView is Json {
  season: Text,
  as_of: Moment,
  totals: Totals,
  by_desk: Map<Text, Totals>,
  lapses: List<LapseView>,
  next: Int?,
}

// A misspelled season gets 404, since an empty record would look like a perfect one.
fn show(_: SignedIn<Text>, request: Request, id: Str, window: Window) -> RecordView {
  now = minute_of(Clock.now())
  database.read(request, state => {
    record = error.found(record_of(state, id, now))
    total = record.lapses.size
    end = min(window.from + window.limit, total)
    RecordView {
      season: id,
      as_of: moment_of(now),
      totals: record.totals,
      by_desk: record.by_desk,
      lapses: record.lapses[min(window.from, end)..end].map(lapse => lapse_view(state, lapse)),
      next: if end < total { end } else { none },
    }
  })
}
