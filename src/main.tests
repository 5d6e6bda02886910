// These tests run the real server on a simulated network, disk and clock. Each starts on
// 2027-03-01, just after 09:00 UTC.
import json
import server/scenarios { Reply, TestClient, anonymous, as_user, kill, start }

with scenarios

fn with_server(scene: fn()) {
  scenarios.run(main, settings: ["ADMIN_NAME=chief", "ADMIN_PASSWORD=chief password"], scene)
}

fn log_in(name: Str) -> TestClient {
  as_user(name)
    .with_login(anonymous().post("/login", "name={name}&password={name}+password", :form))
}

fn hire(boss: TestClient, name: Str, role: Str) -> Reply {
  person = json.object().put("name", name).put("password", "{name} password").put("role", role)
  boss.post("/staff", person.finish())
}

const rulebook_json = `
  {"bulletin_types": [
    {"id": "advisory", "desk": "public", "every_minutes": 360, "faster": [
      {"when": {"min_wind_kt": 64}, "every_minutes": 240},
      {"when": {"min_warning": "warning"}, "every_minutes": 60}]},
    {"id": "coastal", "desk": "marine", "starts_when": {"max_land_km": 300},
      "every_minutes": 180, "offset_minutes": 30}]}
  `

// ## The rulebook

test "the rulebook is kept through a crash, and hidden from strangers" {
  with_server(() => {
    chief = log_in("chief")
    expect chief.get("/rulebook").status() == 404
    expect chief.put("/rulebook", rulebook_json).status() == 200
    kill()
    start([])
    expect chief.get("/rulebook").text_at("bulletin_types.1.desk") == "marine"
    expect anonymous().get("/rulebook").status() == 401
  })
}

test "a rulebook that makes no sense is refused" {
  with_server(() => {
    chief = log_in("chief")
    for bad in [
      `{"bulletin_types": []}`,
      rulebook_json.replace("coastal", "advisory"),
      rulebook_json.replace("coastal", "Coastal/1"),
      rulebook_json.replace("360", "0"),
      rulebook_json.replace("min_wind_kt", "max_wind_kt"),
      // A weak storm would owe nothing at all.
      rulebook_json.replace(`"public",`, `"public", "starts_when": {"min_wind_kt": 34},`),
    ] {
      expect chief.put("/rulebook", bad).status() == 400
    }
  })
}

// ## Staff

test "nobody gives a role above their own, and a forecaster can't manage anything" {
  with_server(() => {
    expect hire(log_in("chief"), "sue", "supervisor").status() == 201
    sue = log_in("sue")
    expect hire(sue, "eve", "admin").status() == 403
    expect hire(sue, "ann", "forecaster").status() == 201
    expect sue.put("/rulebook", rulebook_json).status() == 200
    expect sue.get("/staff").int_at("staff.size") == 3

    ann = log_in("ann")
    expect ann.get("/rulebook").status() == 200
    expect ann.put("/rulebook", rulebook_json).status() == 403
    expect hire(ann, "bob", "forecaster").status() == 403
  })
}

test "a disabled forecaster is signed out, and can come back once enabled" {
  with_server(() => {
    chief = log_in("chief")
    access = "/staff/{hire(chief, "ann", "forecaster").text_at("id")}/access"
    ann = log_in("ann")
    expect chief.put(access, `{"is_disabled": true}`).status() == 204
    expect ann.get("/rulebook").status() == 401
    expect chief.put(access, `{"is_disabled": false}`).status() == 204
    expect log_in("ann").post("/logout", "").status() == 204
    expect chief.put("/staff/nobody/access", `{"is_disabled": true}`).status() == 404
  })
}

test "a changed password replaces the old one" {
  with_server(() => {
    change = `{"old_password": "chief password", "new_password": "eye of the storm"}`
    expect log_in("chief").put("/me/password", change).status() == 200
    expect anonymous().post("/login", "name=chief&password=chief+password", :form).status() == 401
    expect anonymous().post("/login", "name=chief&password=eye+of+the+storm", :form).status() == 200
  })
}
