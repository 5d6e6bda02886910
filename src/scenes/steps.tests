// What a scene can do to the server.
import json
import time
import server/scenarios { anonymous, as_user, kill, Reply, start, TestClient, wait }
import /src/area { Neighbor }
import /src/rulebook { BulletinType, Rulebook }
import ./rulebooks { nadi, reunion }

// ## The clock and the machine

// Turns a time such as "09:30" or "09:30:40" into that moment of the first day.
pub fn today(clock: Str) -> Text {
  seconds = if clock.size > 5 { "" } else { ":00" }
  "2027-03-01T{clock}{seconds}.000Z"
}

pub fn wait_until(clock: Str, day: Int = 1) {
  moment = time.parse(today(clock)) else panic("that's a time")
  wait(moment + (day - 1) * 24h + 1s - Clock.now())
}

pub fn restart() {
  kill()
  start([])
}

// ## Staff and the rulebook

pub fn log_in(name: Str) -> TestClient {
  as_user(name)
    .with_login(anonymous().post("/login", "name={name}&password={name}+password", :form))
}

pub fn hire(boss: TestClient, name: Str, role: Str) -> Reply {
  person = json.object().put("name", name).put("password", "{name} password").put("role", role)
  boss.post("/staff", person.finish())
}

pub fn put_rules(
  client: TestClient,
  types: [BulletinType],
  neighbors: [Neighbor] = [nadi, reunion],
) -> Reply {
  client.put("/rulebook", json.encode(Rulebook { bulletin_types: types, neighbors }))
}

pub fn set_rules(types: [BulletinType]) { expect put_rules(log_in("chief"), types).status() == 200 }

// Returns a new member of the staff, who is signed in.
pub fn new_staff(name: Str, role: Str) -> TestClient {
  expect hire(log_in("chief"), name, role).status() == 201
  log_in(name)
}

// Sets the rulebook, and returns a forecaster.
pub fn open_center(types: [BulletinType]) -> TestClient {
  set_rules(types)
  new_staff("ann", "forecaster")
}

// Returns a forecaster and a supervisor.
pub fn open_supervised_center(types: [BulletinType]) -> (TestClient, TestClient) {
  (open_center(types), new_staff("sue", "supervisor"))
}

// ## Storms

pub fn position(wind_kt: Int, land_km: Int, longitude: Int = 150) -> json.Writer {
  json.object()
    .put("latitude", -15)
    .put("longitude", longitude)
    .put("wind_kt", wind_kt)
    .put("land_km", land_km)
}

pub fn post_storm(client: TestClient, name: Str, take place: json.Writer) -> Reply {
  storm = json.object().put("name", name).put("season", "2026-27").object("position", place)
  client.post("/storms", storm.finish())
}

// Returns the new storm's path.
pub fn open_storm(client: TestClient, name: Str, wind_kt: Int = 40, land_km: Int = 900) -> Text {
  "/storms/{post_storm(client, name, position(wind_kt, land_km)).text_at("id")}"
}

pub fn reopen_at(client: TestClient, storm: Str, clock: Str, wind_kt: Int) -> Reply {
  wait_until(clock)
  client.post("{storm}/reopen", json.object().object("position", position(wind_kt, 600)).finish())
}

pub fn log_position(client: TestClient, storm: Str, take place: json.Writer) -> Reply {
  client.post("{storm}/positions", place.finish())
}

pub fn log_wind_at(client: TestClient, storm: Str, clock: Str, wind_kt: Int) -> Reply {
  wait_until(clock)
  log_position(client, storm, position(wind_kt, 600))
}

pub fn warn_at(client: TestClient, storm: Str, clock: Str) {
  wait_until(clock)
  expect client.put("{storm}/warnings/north", `{"level": "warning"}`).status() == 200
}

pub fn lift_at(client: TestClient, storm: Str, clock: Str) {
  wait_until(clock)
  expect client.delete("{storm}/warnings/north").status() == 200
}

// ## Bulletins

pub fn bulletin(type_id: Str) -> json.Writer { json.object().put("bulletin_type", type_id) }

pub fn special() -> json.Writer { bulletin("advisory").put("kind", "special") }

pub fn final(type_id: Str, scope: Str) -> json.Writer { bulletin(type_id).put("final_for", scope) }

pub fn dated(clock: Str, type_id: Str = "advisory") -> json.Writer {
  bulletin(type_id).put("issued_at", today(clock))
}

pub fn issue(
  client: TestClient,
  storm: Str,
  take body: json.Writer = bulletin("advisory"),
) -> Reply {
  client.post("{storm}/bulletins", body.finish())
}

// ## Handovers

pub fn offer(client: TestClient, storm: Str, center: Str) -> Reply {
  client.post("{storm}/handovers", json.object().put("center", center).finish())
}

pub fn acknowledge(client: TestClient, storm: Str, number: Int) -> Reply {
  client.post("{storm}/handovers/{number}/acknowledge", `{"contact": "Mere"}`)
}

// `clock` is a time of the first day, such as "09:30" or "09:30:40".
fn accepted_at(clock: Str) -> json.Writer {
  seconds = if clock.size > 5 { "" } else { ":00" }
  json.object().put("contact", "Mere").put("accepted_at", "2027-03-01T{clock}{seconds}Z")
}

pub fn accept(client: TestClient, storm: Str, number: Int, clock: Str) -> Reply {
  client.post("{storm}/handovers/{number}/acknowledge", accepted_at(clock).finish())
}

// ## Excuses

pub fn range(due: Str, last_due: Str? = none, type_id: Str = "advisory") -> json.Writer {
  body = bulletin(type_id).put("due", today(due)).put("reason", "An outage.")
  body.put("last_due", today(last_due else return body))
}

pub fn specials(due: Str, last_due: Str? = none) -> json.Writer {
  range(due, last_due).put("kind", "special")
}

pub fn excuse(client: TestClient, storm: Str, take body: json.Writer) -> Reply {
  client.post("{storm}/excuses", body.finish())
}

pub fn revoke(client: TestClient, storm: Str, number: Int) -> Reply {
  client.post("{storm}/excuses/{number}/revoke", `{"reason": "A mistake."}`)
}

// ## Storms that several subjects start from

// Opens a storm at 09:00. A wind of 145 knots is typed for 45 at 09:30, and put right at 09:31.
pub fn mistyped_storm(ann: TestClient) -> Text {
  storm = open_storm(ann, "Alfred", 45, 600)
  wait_until("09:30")
  _ = log_position(ann, storm, position(145, 150))
  wait_until("09:31")
  _ = log_position(ann, storm, position(45, 150))
  storm
}

// Opens a storm at 09:00, and offers it at 10:00.
pub fn offered_storm(ann: TestClient) -> Text {
  storm = open_storm(ann, "Alfred", 45, 600)
  wait_until("10:00")
  expect offer(ann, storm, "nadi").status() == 201
  storm
}
