// Logging the bulletins that were issued.
import json { Json }
import server/http { Request, Response, SignedIn }
import server/verbs { Verbs }
import /src/bulletin { Bulletin, Issue }
import /src/minutes { moment_of }
import /src/names { Slug }
import /src/state { database }
import ./inputs { Paging, stamp_of, time_of_event }

pub fn add_routes(edit router: http.Router<Text>) {
  router.write("POST /storms/:id/bulletins", issue)
  router.read("GET /storms/:id/bulletins", list)
}

data MetView is Json { due: Moment, minutes_late: Int }

data BulletinView is Json {
  number: Int,
  bulletin_type: Text,
  desk: Text,
  issued_at: Moment,
  met: MetView?,
  logged_at: Moment,
  logged_by: Text,
}

fn bulletin_view(number: Int, bulletin: Bulletin) -> BulletinView {
  BulletinView {
    number,
    bulletin_type: bulletin.bulletin_type,
    desk: bulletin.desk,
    issued_at: moment_of(bulletin.issued_at),
    met: bulletin.met.map(due => {
      MetView { due: moment_of(due), minutes_late: max(bulletin.issued_at - due, 0) }
    }),
    logged_at: moment_of(bulletin.logged.at),
    logged_by: bulletin.logged.by,
  }
}

data NewBulletin is Json { bulletin_type: Slug, issued_at: Moment? = none, number: Int? = none }

fn issue(caller: SignedIn<Text>, request: Request, id: Str, new: NewBulletin) -> Response {
  database.write(request, caller, (state, tx) => {
    stamp = stamp_of(tx)
    report = Issue {
      bulletin_type: new.bulletin_type,
      issued_at: time_of_event(new.issued_at, stamp.at),
      number: new.number,
      logged: stamp,
    }

    (number, bulletin) = state.issue_bulletin(id, report)
    http.json_of(201, bulletin_view(number, bulletin))
  })
}

data BulletinPage is Json { bulletins: List<BulletinView>, next: Text? }

fn list(_: SignedIn<Text>, request: Request, id: Str, paging: Paging) -> BulletinPage {
  database.read(request, state => {
    _ = state.storm(id)
    rows = state.bulletins.all().under(id)
    page = rows.page(paging.from, paging.limit, ((_, number), bulletin) => {
      bulletin_view(number, bulletin)
    })

    BulletinPage { bulletins: page.items, next: page.next }
  })
}
