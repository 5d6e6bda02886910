// Logging the bulletins that were issued.
import error
import json { Json }
import server/http { Request, Response, SignedIn }
import server/verbs { Verbs }
import /src/bulletin { Correction, Issue, Scope }
import /src/minutes { moment_of }
import /src/names { Remark, Slug }
import /src/run { Kind }
import /src/state { database, State }
import ./inputs { Paging, SentTime, stamp_of, time_of_event }

pub fn add_routes(edit router: http.Router<Text>) {
  router.write("POST /storms/:id/bulletins", issue)
  router.read("GET /storms/:id/bulletins", list)
  router.write("POST /storms/:id/bulletins/:number/corrections", correct)
}

data MetView is Json { kind: Kind, due: Moment, minutes_late: Int }

data CorrectionView is Json { correction: Int, reason: Text, logged_at: Moment, logged_by: Text }

data BulletinView is Json {
  number: Int,
  bulletin_type: Text,
  desk: Text,
  kind: Kind,
  also_special: Bool,
  final_for: Scope?,
  issued_at: Moment,
  met: List<MetView>,
  logged_at: Moment,
  logged_by: Text,
  corrections: List<CorrectionView>,
}

fn bulletin_view(state: State, id: Str, number: Int) -> BulletinView {
  bulletin = error.found(state.bulletins.get((id, number)))
  corrections = state.corrections.all().under((id, number)).map(row => {
    Correction { reason, logged } = row.value()
    CorrectionView {
      correction: row.key().2,
      reason,
      logged_at: moment_of(logged.at),
      logged_by: logged.by,
    }
  })

  BulletinView {
    number,
    bulletin_type: bulletin.bulletin_type,
    desk: bulletin.desk,
    kind: bulletin.kind,
    also_special: bulletin.also_special,
    final_for: bulletin.final_for,
    issued_at: moment_of(bulletin.issued_at),
    met: bulletin.met.map(met => {
      MetView { kind: met.kind, due: moment_of(met.due), minutes_late: bulletin.minutes_late(met) }
    }),
    logged_at: moment_of(bulletin.logged.at),
    logged_by: bulletin.logged.by,
    corrections,
  }
}

data NewBulletin is Json {
  bulletin_type: Slug,
  kind: Kind = :routine,
  also_special: Bool = false,
  final_for: Scope? = none,
  issued_at: SentTime? = none,
  number: Int? = none,
}

fn issue(caller: SignedIn<Text>, request: Request, id: Str, new: NewBulletin) -> Response {
  database.write(request, caller, (state, tx) => {
    stamp = stamp_of(tx)
    report = Issue {
      bulletin_type: new.bulletin_type,
      kind: new.kind,
      also_special: new.also_special,
      final_for: new.final_for,
      issued_at: time_of_event(new.issued_at, stamp.at),
      number: new.number,
      logged: stamp,
    }

    number = state.issue_bulletin(id, report)
    http.json_of(201, bulletin_view(state, id, number))
  })
}

data BulletinPage is Json { bulletins: List<BulletinView>, next: Text? }

fn list(_: SignedIn<Text>, request: Request, id: Str, paging: Paging) -> BulletinPage {
  database.read(request, state => {
    _ = state.storm(id)
    rows = state.bulletins.all().under(id)
    page =
      rows.page(paging.from, paging.limit, ((_, number), _) => bulletin_view(state, id, number))
    BulletinPage { bulletins: page.items, next: page.next }
  })
}

data NewCorrection is Json { reason: Remark }

fn correct(
  caller: SignedIn<Text>,
  request: Request,
  id: Str,
  number: Int,
  new: NewCorrection,
) -> Response {
  database.write(request, caller, (state, tx) => {
    state.correct_bulletin(id, number, Correction { reason: new.reason, logged: stamp_of(tx) })
    http.json_of(201, bulletin_view(state, id, number))
  })
}
