// A check of the built server, on real sockets and files. It starts in an empty folder, with the
// program's path in PROGRAM, a free port in PORT, and its address in URL.
//
// It runs the busiest center that the limits allow: 200 open storms, each with 50 types of
// bulletin.
import exec
import json { Json }
import settings
import tasks
import web

data Session is Json { token: Text }

const storm_count = 200
const type_count = 50
const password = "a long password"

// Starts the server, and waits until it says that it's ready.
fn start() -> exec.Child {
  program = settings.program("PROGRAM") else panic("PROGRAM isn't set")
  options = exec.Start {
    output: :pipe,
    error: :inherit,
    overrides: exec.any_environment(),
    settings: [
      exec.EnvVar { name: "ADMIN_NAME", value: "chief" },
      exec.EnvVar { name: "ADMIN_PASSWORD", value: password },
    ],
  }

  :started(server) = exec.start(program, options) else panic("the server didn't start")
  if Exec.stream(server, :output)?.next() is none { panic("the server didn't start") }
  server
}

fn log_in() -> web.Client {
  url = settings.url("URL") else panic("URL isn't set")
  var api = web.Client { site: web.site(url) }
  login = json.object().put("name", "chief").put("password", password).finish()
  token = api.post_json<Session>("/login", login).token
  api.auth = web.bearer_from_secret(copy token, url)
  api
}

fn put_rulebook(api: web.Client, every_minutes: Int) {
  bulletin_type = `
    {"id": "type-INDEX", "desk": "desk-INDEX", "every_minutes": EVERY, "faster": [FASTER],
      "special": {"within_minutes": 30, "wind_rise_kt": 30, "over_hours": 72}}
    `
  faster = List.filled(20, `{"when":{"min_wind_kt":200},"every_minutes":5}`).join(",")
  types = List.filled_by(type_count, index => {
    bulletin_type
      .replace("INDEX", "{index}")
      .replace("EVERY", "{every_minutes}")
      .replace("FASTER", faster)
  })

  neighbors = `"neighbors": [{"id": "nadi", "area": []}]`
  rules = json.decode<json.RawJson>("\{\"bulletin_types\": [{types.join(",")}], {neighbors}}")
  _ = api.request("/rulebook", web.Request { method: "PUT", body: :json(json.encode(rules)) })
}

fn position(wind_kt: Int) -> json.Writer {
  json.object()
    .put("latitude", -15)
    .put("longitude", 150)
    .put("wind_kt", wind_kt)
    .put("land_km", 900)
}

data Opened is Json { id: Text }
data Issued is Json { number: Int }
data Handover is Json { logged_at: Text, accepted_at: Text? }
data Storm is Json { handovers: List<Handover> }
data Deadline is Json { kind: Text }
data Desk is Json { deadlines: List<Deadline> }
data Desks is Json { desks: List<Desk> }
data Totals is Json { on_time: Int, excused: Int }
data Record is Json { totals: Totals }

// Returns the storm's id. Its wind rises quickly, so each of its types owes a special too.
fn open_storm(api: web.Client, index: Int) -> Text {
  storm = json.object().put("name", "Storm {index}").put("season", "2027")
  id = api.post_json<Opened>("/storms", storm.object("position", position(40)).finish()).id
  _ = api.post_json<Opened>("/storms/{id}/positions", position(90).finish())
  id
}

fn issue_special(api: web.Client, id: Str, index: Int) -> Int {
  body = json.object().put("bulletin_type", "type-{index}").put("kind", "special").finish()
  api.post_json<Issued>("/storms/{id}/bulletins", body).number
}

// Returns the excuse's number. Its reason is as long as one can be.
fn call_off(api: web.Client, id: Str, index: Int) -> Int {
  body = json.object()
    .put("bulletin_type", "type-{index}")
    .put("kind", "special")
    .put("due", "1970-01-01T00:00:00Z")
    .put("last_due", "9999-12-31T23:59:00Z")
    .put("reason", "🌀".repeat(2_000))
  api.post_json<Issued>("/storms/{id}/excuses", body.finish()).number
}

// Offers a storm, and logs that the neighbor accepted in the same minute.
fn hand_over(api: web.Client, id: Str) {
  offer = api.post_json<Storm>("/storms/{id}/handovers", `{"center": "nadi"}`).handovers[0]
  body = json.object().put("contact", "Mere").put("accepted_at", offer.logged_at).finish()
  answer = api.post_json<Storm>("/storms/{id}/handovers/1/acknowledge", body).handovers[0]
  if answer.accepted_at != offer.logged_at { panic("the time of the handover is lost") }
}

fn main() {
  var server = start()
  api = log_in()
  put_rulebook(api, 360)
  var ids = List<Text>()
  for index in 0..storm_count { ids.push(open_storm(api, index)) }
  put_rulebook(api, 60)

  // Every desk logs a bulletin for one storm at once.
  numbers = tasks.map_index(type_count, index => issue_special(api, ids[0], index))
  if numbers.sorted() != List.filled_by(type_count, index => index + 1) {
    panic("the numbers have a gap")
  }

  // All of another storm's specials are called off at once, and one is then owed again.
  excuses = tasks.map_index(type_count, index => call_off(api, ids[1], index))
  if excuses.sorted() != numbers.sorted() { panic("the excuses' numbers have a gap") }
  _ = api.post_json<Issued>("/storms/{ids[1]}/excuses/1/revoke", `{"reason": "A mistake."}`)
  excused = type_count - 1

  // All of it is really on the disk.
  _ = exec.stop(server, :kill, 0s)
  server = start()
  owed = api.get_json<Desks>("/desks").desks.sum(desk => desk.deadlines.size)
  if owed != 2 * storm_count * type_count - type_count - excused {
    panic("{owed} deadlines are owed")
  }

  totals = api.get_json<Record>("/seasons/2027/record").totals
  if totals.on_time != type_count { panic("a bulletin is lost") }
  if totals.excused != excused { panic("{totals.excused} deadlines are excused") }

  for id in ids { hand_over(api, id) }
  if api.get_json<Desks>("/desks").desks.any(desk => not desk.deadlines.is_empty()) {
    panic("a storm that was handed over is still owed")
  }

  if exec.stop(server, :term, 10s) is not :exited(0) { panic("the server didn't stop cleanly") }
}
