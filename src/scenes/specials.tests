// Special bulletins, and the sudden changes that they cover.
import json
import server/scenarios { TestClient }
import /src/main { with_server }
import /src/model { Level, Tally }
import /src/rulebook { BulletinType }
import /src/sudden { SpecialRule }
import ./replies { changes, deadlines, record_path, totals }
import ./rulebooks { advisory, alert_advisory, on_any_threat, shipping }
import ./steps {
  bulletin, dated, final, issue, log_position, log_wind_at, mistyped_storm, open_center, open_storm,
  position, set_rules, special, today, wait_until, warn, warn_at,
}

with scenarios

test "a sudden change adds a special bulletin, and neither kind stands in for the other" {
  with_server(() => {
    ann = open_center([alert_advisory, shipping])
    storm = open_storm(ann, "Alfred")
    wait_until("11:30")
    expect deadlines(log_position(ann, storm, position(69, 900)))
      == ["advisory 12:00", "shipping 00:00"]
    expect deadlines(log_position(ann, storm, position(70, 900)))
      == ["advisory 12:00", "special advisory 12:15", "shipping 00:00"]

    _ = issue(ann, storm, special())
    expect deadlines(log_position(ann, storm, position(75, 900)))
      == ["advisory 12:00", "shipping 00:00"]

    _ = log_position(ann, storm, position(75, 0))
    _ = issue(ann, storm)
    expect deadlines(ann.get(storm))
      == ["special advisory 12:15", "advisory 18:00", "shipping 00:00"]
  })
}

test "only a new or a higher warning is a sudden change" {
  with_server(() => {
    ann = open_center([alert_advisory, shipping])
    storm = open_storm(ann, "Alfred")
    for (level, count) in [(Level.watch, 3), (:watch, 2), (:warning, 3), (:watch, 2)] {
      expect warn(ann, storm, level).int_at("deadlines.size") == count
      _ = issue(ann, storm, special())
    }
  })
}

test "a special shows each distinct change with its own deadline, soonest first" {
  with_server(() => {
    ann = open_center([alert_advisory])
    storm = mistyped_storm(ann)
    mistakes: List<Text> = ["rapid_strengthening 10:15", "rapid_weakening 10:16"]
    expect changes(ann.get(storm)) == mistakes
    expect changes(ann.get("/desks/public")) == mistakes

    sooner = SpecialRule { ..on_any_threat, within_minutes: 10 }
    set_rules([BulletinType { ..advisory, special: sooner }])
    for place in [position(45, 0), position(45, 10), position(46, 0)] {
      _ = log_position(ann, storm, place)
    }

    expect changes(ann.get(storm)) == ["landfall 09:41"] + mistakes
  })
}

// ## Logging after the fact

fn landfall(observed: Str) -> json.Writer { position(45, 0).put("observed_at", today(observed)) }

test "a second change doesn't postpone a special, and an earlier bulletin doesn't cover it" {
  with_server(() => {
    ann = open_center([alert_advisory, shipping])
    storm = open_storm(ann, "Alfred")
    warn_at(ann, storm, "09:00", :watch)
    worse = log_wind_at(ann, storm, "09:30", 40, land_km: 0)
    expect deadlines(worse)[0] == "special advisory 09:45"
    expect worse.json_at("deadlines.0.reasons") == `["new_warning","landfall"]`

    earlier = issue(ann, storm, dated("09:29", special()))
    expect earlier.text_at("met.0.due") == today("09:45")
    expect deadlines(ann.get(storm))[0] == "special advisory 10:15"
    wait_until("10:30")
    expect issue(ann, storm, special()).int_at("met.0.minutes_late") == 15
  })
}

test "a special that went out on time is on time, even if it's logged after another change" {
  with_server(() => {
    ann = open_center([alert_advisory, shipping])
    storm = open_storm(ann, "Alfred")
    warn_at(ann, storm, "09:00", :watch)
    _ = log_wind_at(ann, storm, "09:50", 40, land_km: 0)
    _ = issue(ann, storm, dated("09:40", special()))
    owed = ann.get(storm)
    wait_until("10:10")
    _ = issue(ann, storm, special())

    expect totals(ann) == Tally { on_time: 2 }
    expect deadlines(owed)[0] == "special advisory 10:35"
    expect owed.json_at("deadlines.0.reasons") == `["landfall"]`
  })
}

test "a special that went out before its landfall was logged is on time" {
  with_server(() => {
    ann = open_center([alert_advisory])
    storm = open_storm(ann, "Alfred", 45, 600)
    wait_until("09:15")
    _ = log_position(ann, storm, landfall("09:05"))
    told = issue(ann, storm, dated(each("09:10", "09:05"), special()))
    expect deadlines(ann.get(storm)) == ["advisory 12:00"]
    expect told.text_at("met.0.due") == today("10:00")
    wait_until("10:15")
    expect totals(ann) == Tally { on_time: 1 }
  })
}

test "a special doesn't count for a landfall if it went out before it, or is logged before it" {
  with_server(() => {
    ann = open_center([alert_advisory])
    storm = open_storm(ann, "Alfred", 45, 600)
    wait_until("09:15")
    (issued, is_logged_first) = each(("09:04", false), ("09:10", true))
    if not is_logged_first { _ = log_position(ann, storm, landfall("09:05")) }
    expect issue(ann, storm, dated(issued, special())).json_at("met") == "[]"
    if is_logged_first { _ = log_position(ann, storm, landfall("09:05")) }
    expect deadlines(ann.get(storm)) == ["special advisory 10:00", "advisory 12:00"]
  })
}

test "a special that meets a deadline that it was shown covers no change that's logged later" {
  with_server(() => {
    ann = open_center([alert_advisory])
    storm = open_storm(ann, "Alfred", 45, 600)
    warn_at(ann, storm, "09:00", :watch)
    wait_until("09:42")
    _ = log_position(ann, storm, landfall("09:35"))
    wait_until("09:43")
    told = issue(ann, storm, dated("09:40", special()))
    expect told.int_at("met.size") == 1 and told.text_at("met.0.due") == today("09:45")
    owed = ann.get(storm)
    expect deadlines(owed)[0] == "special advisory 10:27"
    expect owed.json_at("deadlines.0.reasons") == `["landfall"]`
  })
}

test "a special covers the positions that were observed by its time, and other changes stay owed" {
  with_server(() => {
    ann = open_center([alert_advisory])
    storm = open_storm(ann, "Alfred", 45, 600)
    warn_at(ann, storm, "09:12", :watch)
    wait_until("09:15")
    _ = log_position(ann, storm, landfall("09:05"))
    _ = log_position(ann, storm, position(80, 0).put("observed_at", today("09:11")))
    told = issue(ann, storm, dated("09:10", special()))
    expect told.text_at("met.0.due") == today("10:00")
    owed = ann.get(storm)
    expect deadlines(owed)[0] == "special advisory 09:57"
    expect owed.json_at("deadlines.0.reasons") == `["new_warning","rapid_strengthening"]`
  })
}

test "a final bulletin that went out before its landfall was logged meets the special too" {
  with_server(() => {
    ann = open_center([alert_advisory])
    storm = open_storm(ann, "Alfred", 45, 600)
    wait_until("09:15")
    _ = log_position(ann, storm, landfall("09:05"))
    wait_until("10:15")
    _ = issue(ann, storm, dated("09:10", final("advisory", "storm")))
    expect totals(ann) == Tally { on_time: 1 }
  })
}

// ## One bulletin of both kinds

fn routine_and_special() -> json.Writer { bulletin("advisory").put("also_special", true) }

// Opens a storm at 09:00, and logs a surge to 80 knots at `clock`.
fn surging_storm(ann: TestClient, clock: Str) -> Text {
  storm = open_storm(ann, "Alfred", 45, 600)
  _ = log_wind_at(ann, storm, clock, 80)
  storm
}

test "a routine bulletin that's also a special takes one number and meets both deadlines" {
  with_server(() => {
    ann = open_center([alert_advisory])
    storm = surging_storm(ann, "11:40")
    wait_until("11:55")
    both = issue(ann, storm, routine_and_special())
    expect both.int_at("number") == 1 and both.int_at("met.size") == 2
    expect both.text_at("met.0.kind") == "routine" and both.text_at("met.0.due") == today("12:00")
    expect both.text_at("met.1.kind") == "special" and both.text_at("met.1.due") == today("12:25")
    expect totals(ann) == Tally { on_time: 2 }
    expect deadlines(ann.get("/desks/public")) == ["advisory 18:00"]

    // It's accepted when no special is owed, too.
    expect issue(ann, storm, routine_and_special()).int_at("number") == 2
    expect ann.get("{storm}/bulletins").json_at("bulletins.0.also_special") == "true"
  })
}

test "without also_special, a routine bulletin leaves the special owed" {
  with_server(() => {
    ann = open_center([alert_advisory])
    storm = surging_storm(ann, "11:40")
    wait_until("11:55")
    body = bulletin("advisory")
    routine =
      issue(ann, storm, if each(false, true) { body.put("also_special", false) } else { body })
    expect routine.json_at("also_special") == "false"
    expect deadlines(ann.get("/desks/public")) == ["special advisory 12:25", "advisory 18:00"]
  })
}

test "a bulletin of both kinds can be late for the special and too early for the routine one" {
  with_server(() => {
    ann = open_center([alert_advisory])
    storm = surging_storm(ann, "09:30")
    wait_until("10:20")
    both = issue(ann, storm, routine_and_special())
    expect both.int_at("met.size") == 1 and both.text_at("met.0.due") == today("10:15")
    expect both.int_at("met.0.minutes_late") == 5
    expect deadlines(ann.get(record_path), "lapses") == ["special advisory 10:15"]
    expect deadlines(ann.get(storm)) == ["advisory 12:00"]
  })
}

test "also_special changes nothing on a special or a final" {
  with_server(() => {
    ann = open_center([alert_advisory])
    storm = surging_storm(ann, "11:40")
    (body, count) = if each(false, true) { (special(), 1) } else { (final("advisory", "storm"), 2) }
    issued = issue(ann, storm, body.put("also_special", true))
    expect issued.int_at("met.size") == count and issued.json_at("also_special") == "true"
    expect issued.text_at("met.{count - 1}.due") == today("12:25")
  })
}
