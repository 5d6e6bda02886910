// Opening storms and following them.
import json { Json }
import server/http { Request, Response, SignedIn }
import server/saved_state { Tx }
import server/verbs { Verbs }
import /src/minutes { minute_of }
import /src/names { Name, Slug }
import /src/rulebook { WarningLevel }
import /src/state { database, State }
import /src/storm { Status }
import ./inputs { NewPosition, Paging, stamp_of }
import ./views { position_view, PositionView, storm_view, StormView }

pub fn add_routes(edit router: http.Router<Text>) {
  router.write("POST /storms", open)
  router.read("GET /storms", list)
  router.read("GET /storms/:id", show)
  router.write("POST /storms/:id/reopen", reopen)
  router.write("PUT /storms/:id/name", rename)
  router.write("POST /storms/:id/positions", log_position)
  router.read("GET /storms/:id/positions", list_positions)
  router.write("PUT /storms/:id/warnings/:zone", set_warning)
  router.write("DELETE /storms/:id/warnings/:zone", lift_warning)
}

// A change to a storm is answered with the storm, so that its new deadlines are seen at once.
pub fn respond_with_storm(status: u16, state: State, tx: Tx, id: Str) -> Response {
  http.json_of(status, storm_view(state, id, minute_of(tx.now)))
}

data NewStorm is Json { name: Name, season: Slug, position: NewPosition, from_center: Slug? = none }

fn open(caller: SignedIn<Text>, request: Request, new: NewStorm) -> Response {
  database.write(request, caller, (state, tx) => {
    id = tx.new_id()
    stamp = stamp_of(tx)
    state.open_storm(id, new.name, new.season, new.position.logged(stamp))
    if new.from_center is some(center) { state.receive_handover(id, center, stamp) }
    respond_with_storm(201, state, tx, id)
  })
}

data Reopening is Json { position: NewPosition, from_center: Slug? = none }

fn reopen(caller: SignedIn<Text>, request: Request, id: Str, sent: Reopening) -> Response {
  database.write(request, caller, (state, tx) => {
    stamp = stamp_of(tx)
    state.reopen_storm(id, sent.position.logged(stamp))
    if sent.from_center is some(center) { state.receive_handover(id, center, stamp) }
    respond_with_storm(200, state, tx, id)
  })
}

data StormSummary is Json { id: Text, name: Text, season: Text, status: Status }
data StormPage is Json { storms: List<StormSummary>, next: Text? }

// The newest come first.
fn list(_: SignedIn<Text>, request: Request, paging: Paging) -> StormPage {
  database.read(request, state => {
    page = state.storms.all().reversed().page(paging.from, paging.limit, (id, storm) => {
      StormSummary { id, name: storm.name, season: storm.season, status: storm.status }
    })

    StormPage { storms: page.items, next: page.next }
  })
}

fn show(_: SignedIn<Text>, request: Request, id: Str) -> StormView {
  now = minute_of(Clock.now())
  database.read(request, state => storm_view(state, id, now))
}

data NewName is Json { name: Name }

// A depression is often numbered first, and named later.
fn rename(caller: SignedIn<Text>, request: Request, id: Str, new: NewName) -> Response {
  database.write(request, caller, (state, tx) => {
    state.rename_storm(id, new.name)
    respond_with_storm(200, state, tx, id)
  })
}

fn log_position(caller: SignedIn<Text>, request: Request, id: Str, new: NewPosition) -> Response {
  database.write(request, caller, (state, tx) => {
    state.log_position(id, new.logged(stamp_of(tx)))
    respond_with_storm(201, state, tx, id)
  })
}

data Track is Json { positions: List<PositionView>, next: Text? }

fn list_positions(_: SignedIn<Text>, request: Request, id: Str, paging: Paging) -> Track {
  database.read(request, state => {
    _ = state.storm(id)
    rows = state.positions.all().under(id)
    page = rows.page(paging.from, paging.limit, (_, position) => position_view(position))
    Track { positions: page.items, next: page.next }
  })
}

data NewWarning is Json { level: WarningLevel }

fn set_warning(
  caller: SignedIn<Text>,
  request: Request,
  id: Str,
  zone: Slug,
  new: NewWarning,
) -> Response {
  database.write(request, caller, (state, tx) => {
    state.set_warning(id, zone, new.level, minute_of(tx.now))
    respond_with_storm(200, state, tx, id)
  })
}

fn lift_warning(caller: SignedIn<Text>, request: Request, id: Str, zone: Slug) -> Response {
  database.write(request, caller, (state, tx) => {
    state.lift_warning(id, zone, minute_of(tx.now))
    respond_with_storm(200, state, tx, id)
  })
}
