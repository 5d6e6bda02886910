// What a scene can do to the server. Most steps send one request and return its reply. One whose
// name ends in `_at` first waits for that time, and expects the request to be accepted.
import json
import time
import server/scenarios { anonymous, as_user, kill, Reply, start, TestClient, wait }
import /src/area { Neighbor }
import /src/model { Level }
import /src/rulebook { BulletinType, Rulebook }
import ./rulebooks { nadi, reunion }

// ## The clock and the machine

// Turns a time such as "09:30" or "09:30:40" into that moment of the first day.
pub fn today(clock: Str) -> Text {
  seconds = if clock.size > 5 { "" } else { ":00" }
  "2027-03-01T{clock}{seconds}.000Z"
}

pub fn wait_until(clock: Str, day: Int = 1) {
  moment = time.parse(today(clock)) else panic("that's a time")
  wait(moment + (day - 1) * 24h + 1s - Clock.now())
}

pub fn restart() {
  kill()
  start([])
}

// ## Staff and the rulebook

pub fn log_in(name: Str) -> TestClient {
  as_user(name)
    .with_login(anonymous().post("/login", "name={name}&password={name}+password", :form))
}

pub fn hire(boss: TestClient, name: Str, role: Str) -> Reply {
  person = json.object().put("name", name).put("password", "{name} password").put("role", role)
  boss.post("/staff", person.finish())
}

pub fn put_rules(
  client: TestClient,
  types: [BulletinType],
  neighbors: [Neighbor] = [nadi, reunion],
) -> Reply {
  client.put("/rulebook", json.encode(Rulebook { bulletin_types: types, neighbors }))
}

pub fn set_rules(types: [BulletinType]) { expect put_rules(log_in("chief"), types).status() == 200 }

// Returns a new member of the staff, who is signed in.
pub fn new_staff(name: Str, role: Str) -> TestClient {
  expect hire(log_in("chief"), name, role).status() == 201
  log_in(name)
}

// Sets the rulebook, and returns a forecaster.
pub fn open_center(types: [BulletinType]) -> TestClient {
  set_rules(types)
  new_staff("ann", "forecaster")
}

// Returns a forecaster and a supervisor.
pub fn open_supervised_center(types: [BulletinType]) -> (TestClient, TestClient) {
  (open_center(types), new_staff("sue", "supervisor"))
}

// ## Storms

pub fn position(wind_kt: Int, land_km: Int, longitude: Int = 150) -> json.Writer {
  json.object()
    .put("latitude", -15)
    .put("longitude", longitude)
    .put("wind_kt", wind_kt)
    .put("land_km", land_km)
}

pub fn post_storm(
  client: TestClient,
  name: Str,
  take place: json.Writer,
  season: Str = "2026-27",
  from_center: Text? = none,
) -> Reply {
  client.post(
    "/storms",
    opening(place, from_center).put("name", name).put("season", season).finish(),
  )
}

fn opening(take place: json.Writer, from_center: Text?) -> json.Writer {
  body = json.object().object("position", place)
  body.put("from_center", from_center else return body)
}

// Returns the new storm's path.
pub fn open_storm(client: TestClient, name: Str, wind_kt: Int = 40, land_km: Int = 900) -> Text {
  "/storms/{post_storm(client, name, position(wind_kt, land_km)).text_at("id")}"
}

pub fn rename(client: TestClient, storm: Str, name: Str) -> Reply {
  client.put("{storm}/name", json.object().put("name", name).finish())
}

pub fn reopen(
  client: TestClient,
  storm: Str,
  take place: json.Writer,
  from_center: Text? = none,
) -> Reply {
  client.post("{storm}/reopen", opening(place, from_center).finish())
}

pub fn reopen_at(
  client: TestClient,
  storm: Str,
  clock: Str,
  wind_kt: Int,
  land_km: Int = 600,
) -> Reply {
  wait_until(clock)
  reply = reopen(client, storm, position(wind_kt, land_km))
  expect reply.status() == 200
  reply
}

pub fn log_position(client: TestClient, storm: Str, take place: json.Writer) -> Reply {
  client.post("{storm}/positions", place.finish())
}

pub fn log_wind_at(
  client: TestClient,
  storm: Str,
  clock: Str,
  wind_kt: Int,
  land_km: Int = 600,
) -> Reply {
  wait_until(clock)
  reply = log_position(client, storm, position(wind_kt, land_km))
  expect reply.status() == 201
  reply
}

pub fn warn(client: TestClient, storm: Str, level: Level = :warning, zone: Str = "north") -> Reply {
  client.put("{storm}/warnings/{zone}", json.object().put("level", level.name).finish())
}

pub fn warn_at(
  client: TestClient,
  storm: Str,
  clock: Str,
  level: Level = :warning,
  zone: Str = "north",
) {
  wait_until(clock)
  expect warn(client, storm, level, zone).status() == 200
}

pub fn lift(client: TestClient, storm: Str, zone: Str = "north") -> Reply {
  client.delete("{storm}/warnings/{zone}")
}

pub fn lift_at(client: TestClient, storm: Str, clock: Str) {
  wait_until(clock)
  expect lift(client, storm).status() == 200
}

// ## Bulletins

pub fn bulletin(type_id: Str) -> json.Writer { json.object().put("bulletin_type", type_id) }

pub fn special() -> json.Writer { bulletin("advisory").put("kind", "special") }

pub fn final(type_id: Str, scope: Str) -> json.Writer { bulletin(type_id).put("final_for", scope) }

pub fn dated(clock: Str, take body: json.Writer = bulletin("advisory")) -> json.Writer {
  body.put("issued_at", today(clock))
}

pub fn issue(
  client: TestClient,
  storm: Str,
  take body: json.Writer = bulletin("advisory"),
) -> Reply {
  client.post("{storm}/bulletins", body.finish())
}

pub fn correct(client: TestClient, storm: Str, number: Int) -> Reply {
  client.post("{storm}/bulletins/{number}/corrections", `{"reason": "A typo."}`)
}

// ## Handovers

pub fn offer(client: TestClient, storm: Str, center: Str) -> Reply {
  client.post("{storm}/handovers", json.object().put("center", center).finish())
}

pub fn cancel(client: TestClient, storm: Str, number: Int) -> Reply {
  client.post("{storm}/handovers/{number}/cancel", "")
}

pub fn acknowledge(
  client: TestClient,
  storm: Str,
  number: Int,
  accepted_at: Text? = none,
) -> Reply {
  var body = json.object().put("contact", "Mere")
  if accepted_at is some(moment) { body = body.put("accepted_at", moment) }
  client.post("{storm}/handovers/{number}/acknowledge", body.finish())
}

// ## Excuses

pub fn range(due: Str, last_due: Str? = none, type_id: Str = "advisory") -> json.Writer {
  body = bulletin(type_id).put("due", today(due)).put("reason", "An outage.")
  body.put("last_due", today(last_due else return body))
}

pub fn specials(due: Str, last_due: Str? = none) -> json.Writer {
  range(due, last_due).put("kind", "special")
}

pub fn excuse(client: TestClient, storm: Str, take body: json.Writer) -> Reply {
  client.post("{storm}/excuses", body.finish())
}

pub fn revoke(client: TestClient, storm: Str, number: Int) -> Reply {
  client.post("{storm}/excuses/{number}/revoke", `{"reason": "A mistake."}`)
}

// ## Storms that several subjects start from

// Opens a storm at 09:00. A wind of 145 knots is typed for 45 at 09:30, and put right at 09:31.
pub fn mistyped_storm(ann: TestClient) -> Text {
  storm = open_storm(ann, "Alfred", 45, 600)
  _ = log_wind_at(ann, storm, "09:30", 145, land_km: 150)
  _ = log_wind_at(ann, storm, "09:31", 45, land_km: 150)
  storm
}

// Opens a storm at 09:00, and offers it at 10:00.
pub fn offered_storm(ann: TestClient) -> Text {
  storm = open_storm(ann, "Alfred", 45, 600)
  wait_until("10:00")
  expect offer(ann, storm, "nadi").status() == 201
  storm
}
