// The tests that span every route. Those on one subject are in scenes/.
import json
import server/access_test { Customer }
import server/request_search
import server/scenarios { as_user, wait }
import ./model { model_rulebooks }
import ./scenes/replies { record_path }
import ./scenes/steps {
  acknowledge, cancel, correct, excuse, final, hire, issue, lift, log_in, log_position, offer,
  open_storm, position, post_storm, range, reopen, revoke, special, specials, warn,
}

with scenarios

// Runs the real server on a simulated network, disk and clock, from just after 09:00 UTC on
// 2027-03-01.
pub fn with_server(scene: fn()) {
  scenarios.run(main, settings: ["ADMIN_NAME=chief", "ADMIN_PASSWORD=chief password"], scene)
}

// Everyone at the center shares its data, so these "customers" are just sets of staff.
fn set_up_staff(name: Str) -> Customer {
  chief = log_in("chief")
  _ = chief.put("/rulebook", model_rulebooks[2])
  _ = chief.put("/rulebook", model_rulebooks[0])
  _ = hire(chief, name, "forecaster")
  leaver_id = hire(chief, "{name}2", "forecaster").text_at("id")
  _ = chief.put("/staff/{leaver_id}/access", `{"is_disabled": false}`)
  leaver = log_in("{name}2")
  _ = chief.put("/staff/{leaver_id}/access", `{"is_disabled": true}`)

  password =
    json.object().put("old_password", "{name} password").put("new_password", "{name} password")
  forecaster = as_user(name).with_login(log_in(name).put("/me/password", password.finish()))
  opened = post_storm(forecaster, name, position(40, 100), from_center: "nadi")
  storm = "/storms/{opened.text_at("id")}"
  _ = warn(forecaster, storm)
  _ = log_position(forecaster, storm, position(70, 0))
  _ = issue(forecaster, storm, special())
  _ = correct(forecaster, storm, 1)
  _ = lift(forecaster, storm)
  _ = offer(forecaster, storm, "nadi")
  _ = cancel(forecaster, storm, 2)
  _ = offer(forecaster, storm, "nadi")
  _ = acknowledge(forecaster, storm, 3, "{Clock.now()}")
  _ = reopen(forecaster, storm, position(40, 900))
  _ = warn(forecaster, storm, :watch)
  _ = issue(forecaster, open_storm(forecaster, "{name} II"), final("advisory", "storm"))
  _ = offer(forecaster, storm, "nadi")
  _ = forecaster.get("/desks/public")
  _ = forecaster.get(record_path)
  wait(7h)
  _ = issue(forecaster, storm)
  _ = excuse(chief, storm, range("00:00").put("last_due", "2028-01-01T00:00:00Z"))
  _ = revoke(chief, storm, 1)
  _ = excuse(chief, storm, specials("00:00").put("last_due", "2028-01-01T00:00:00Z"))
  _ = forecaster.get("{storm}/excuses")
  Customer {
    people: [chief, forecaster],
    refused: [
      (forecaster, "PUT /rulebook"),
      (forecaster, "POST /storms/:id/excuses"),
      (forecaster, "POST /storms/:id/excuses/:number/revoke"),
      (forecaster, "/staff/*"),
      (leaver, "/* except /login /healthz"),
    ],
  }
}

test "strangers and disabled staff are refused everywhere, and forecasters manage nothing" {
  set_time_limit(5m)
  access_test.run(with_server, set_up_staff, [:shared("/*")])
}

test "no sequence of requests breaks a rule, panics or gets a 500" (seed: request_search.Seed) {
  set_time_limit(5m)
  request_search.run(with_server, seed, set_up_staff, requests: 150)
}
