// Excusing lapses, and calling off specials.
import error
import json { Json }
import server/http { Request, Response, SignedIn, Staff }
import server/verbs { Verbs }
import /src/excuse { Range, Revocation }
import /src/minutes { minute_of, moment_of }
import /src/names { Remark, Slug }
import /src/run { Kind }
import /src/state { database, State }
import ./inputs { Paging, SentTime, stamp_of }

pub fn add_routes(edit router: http.Router<Text>) {
  router.write("POST /storms/:id/excuses", add)
  router.read("GET /storms/:id/excuses", list)
  router.write("POST /storms/:id/excuses/:number/revoke", revoke)
}

data ExcuseView is Json {
  number: Int,
  bulletin_type: Text,
  kind: Kind,
  due: Moment,
  last_due: Moment,
  reason: Text,
  count: Int,
  logged_at: Moment,
  logged_by: Text,
  revoked_at: Moment?,
  revoked_by: Text?,
  revoke_reason: Text?,
}

fn excuse_view(state: State, id: Str, number: Int) -> ExcuseView {
  excuse = error.found(state.excuses.get((id, number)))
  revocation = state.revocations.get((id, number))
  ExcuseView {
    number,
    bulletin_type: excuse.range.bulletin_type,
    kind: excuse.range.kind,
    due: moment_of(excuse.range.due),
    last_due: moment_of(excuse.range.last_due),
    reason: excuse.reason,
    count: excuse.count(),
    logged_at: moment_of(excuse.logged.at),
    logged_by: excuse.logged.by,
    revoked_at: revocation.map(each => moment_of(each.logged.at)),
    revoked_by: revocation?.logged.by,
    revoke_reason: revocation?.reason,
  }
}

data NewExcuse is Json {
  bulletin_type: Slug,
  kind: Kind = :routine,
  due: SentTime,
  last_due: SentTime? = none,
  reason: Remark,
}

fn NewExcuse.range(self) -> Range {
  (due, last_due) = (minute_of(@due), minute_of(@last_due else @due))
  if last_due < due {
    fail error.bad_request("The range ends before it starts.", "backward_range")
  }

  Range { bulletin_type: @bulletin_type, kind: @kind, due, last_due }
}

fn add(caller: Staff<Text>, request: Request, id: Str, new: NewExcuse) -> Response {
  database.write(request, caller, (state, tx) => {
    number = state.excuse(id, new.range(), new.reason, stamp_of(tx))
    http.json_of(201, excuse_view(state, id, number))
  })
}

data ExcusePage is Json { excuses: List<ExcuseView>, next: Text? }

fn list(_: SignedIn<Text>, request: Request, id: Str, paging: Paging) -> ExcusePage {
  database.read(request, state => {
    _ = state.storm(id)
    rows = state.excuses.all().under(id)
    page = rows.page(paging.from, paging.limit, ((_, number), _) => excuse_view(state, id, number))
    ExcusePage { excuses: page.items, next: page.next }
  })
}

data NewRevocation is Json { reason: Remark }

fn revoke(
  caller: Staff<Text>,
  request: Request,
  id: Str,
  number: Int,
  new: NewRevocation,
) -> Response {
  database.write(request, caller, (state, tx) => {
    state.revoke_excuse(id, number, Revocation { reason: new.reason, logged: stamp_of(tx) })
    http.json_of(200, excuse_view(state, id, number))
  })
}
