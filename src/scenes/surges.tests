// Which winds a surge is measured from.
import server/scenarios { TestClient, wait }
import /src/main { with_server }
import /src/rulebook { BulletinType, Condition }
import /src/sudden { SpecialRule }
import ./replies { changes, deadlines, specials_owed }
import ./rulebooks { advisory, alert_advisory, coastal, on_surge, shipping }
import ./steps {
  acknowledge, excuse, final, issue, lift_at, log_position, log_wind_at, mistyped_storm, offer,
  open_center, open_storm, open_supervised_center, position, reopen_at, restart, set_rules, special,
  specials, wait_until, warn_at,
}

with scenarios

test "a new wind is compared with all of the last `over_hours`, and with nothing older" {
  with_server(() => {
    hours = each(1, 24, 72)
    rule = SpecialRule { ..on_surge, over_hours: hours }
    ann = open_center([BulletinType { ..advisory, special: rule }, shipping])
    (inside, outside) = (open_storm(ann, "Alfred"), open_storm(ann, "Bianca"))
    wait(hours * 1h)
    expect log_position(ann, inside, position(70, 900)).contains("rapid_strengthening")
    wait(1m)
    expect log_position(ann, outside, position(70, 900)).int_at("deadlines.size") == 2
  })
}

test "a surge whose special was called off calls for no other" {
  with_server(() => {
    (ann, sue) = open_supervised_center([advisory])
    storm = open_storm(ann, "Alfred", 45, 600)
    _ = log_position(ann, storm, position(80, 600))
    expect excuse(sue, storm, specials("09:45")).status() == 201
    expect changes(log_position(ann, storm, position(85, 600))) == []
    expect changes(log_position(ann, storm, position(110, 600))) == ["rapid_strengthening 09:45"]
  })
}

// ## A storm that is reopened

// Opens a storm at 09:00, and hands it over at 09:20.
fn departed_storm(ann: TestClient, wind_kt: Int) -> Text {
  storm = open_storm(ann, "Alfred", wind_kt, 600)
  wait_until("09:10")
  _ = offer(ann, storm, "nadi")
  wait_until("09:20")
  expect acknowledge(ann, storm, 1).status() == 200
  storm
}

test "a surge that has had its special calls for no other when the storm is reopened" {
  with_server(() => {
    ann = open_center([alert_advisory, shipping])
    storm = open_storm(ann, "Alfred")
    _ = log_position(ann, storm, position(70, 900))
    _ = issue(ann, storm, special())
    _ = issue(ann, storm, final("advisory", "storm"))
    _ = reopen_at(ann, storm, "15:00", 70, land_km: 900)

    expect deadlines(log_position(ann, storm, position(99, 900)))
      == ["advisory 18:00", "shipping 00:00"]
    expect deadlines(log_position(ann, storm, position(100, 900)))[0] == "special advisory 15:45"
  })
}

test "a surge that a reopening makes calls for no special, and the next is measured from there" {
  with_server(() => {
    ann = open_center([advisory, coastal])
    storm = departed_storm(ann, each(100, 25))
    expect changes(reopen_at(ann, storm, "13:00", 60)) == []
    restart()
    expect changes(log_wind_at(ann, storm, "14:00", 65)) == []
    expect changes(log_wind_at(ann, storm, "15:00", 90)) == ["rapid_strengthening 15:45"]
  })
}

test "a surge that's completed after a reopening counts from before the storm left" {
  with_server(() => {
    ann = open_center([advisory, coastal])
    storm = departed_storm(ann, 45)
    expect changes(reopen_at(ann, storm, "13:00", 60)) == []
    expect changes(log_wind_at(ann, storm, "14:00", 75)) == ["rapid_strengthening 14:45"]
  })
}

// ## A type that starts later

test "a type that starts later owes no special for a mistyped wind that was put right" {
  with_server(() => {
    (ann, sue) = open_supervised_center([advisory, coastal])
    storm = mistyped_storm(ann)
    wait_until("09:40")
    expect excuse(sue, storm, specials("10:15", "10:16")).status() == 201
    restart()
    warn_at(ann, storm, "13:00")
    expect specials_owed(log_wind_at(ann, storm, "14:00", 45)) == []
  })
}

test "a surge that's completed once a type is owed, or by the position that starts it, counts" {
  with_server(() => {
    starts_when = each(Condition { min_warning: :warning }, Condition { min_wind_kt: 75 })
    ann = open_center([advisory, BulletinType { ..coastal, starts_when }])
    storm = open_storm(ann, "Alfred", 45, 600)
    _ = log_wind_at(ann, storm, "09:30", 70)
    warn_at(ann, storm, "13:00")
    expect specials_owed(log_wind_at(ann, storm, "14:00", 75))
      == ["special advisory 14:45", "special coastal 14:45"]
  })
}

test "a type that's new to the rulebook measures from the current position" {
  with_server(() => {
    ann = open_center([advisory, BulletinType { ..coastal, id: "other" }])
    storm = open_storm(ann, "Alfred", 45, 600)
    _ = log_wind_at(ann, storm, "09:30", 70)
    wait_until("12:30")
    set_rules([advisory, coastal])
    restart()
    warn_at(ann, storm, "13:00")
    expect specials_owed(log_wind_at(ann, storm, "14:00", 75)) == ["special advisory 14:45"]
    expect specials_owed(log_wind_at(ann, storm, "14:10", 100))
      == ["special advisory 14:45", "special coastal 14:55"]
  })
}

test "a rule that's tightened later makes no surge out of winds from before the type started" {
  with_server(() => {
    lax = SpecialRule { ..on_surge, wind_rise_kt: 50, wind_fall_kt: 50 }
    ann = open_center([advisory, coastal].map(each => BulletinType { ..each, special: lax }))
    storm = open_storm(ann, "Alfred", 45, 600)
    _ = log_wind_at(ann, storm, "09:30", 80)
    if each(false, true) { warn_at(ann, storm, "12:00") }
    set_rules([advisory, coastal])
    warn_at(ann, storm, "13:00")
    expect specials_owed(log_wind_at(ann, storm, "14:00", 80)) == ["special advisory 14:45"]
  })
}

test "a type that starts later measures from the surge that came before it" {
  with_server(() => {
    brief = SpecialRule { ..on_surge, over_hours: 2 }
    ann = open_center([advisory, coastal].map(each => BulletinType { ..each, special: brief }))
    storm = open_storm(ann, "Alfred", 45, 600)
    _ = log_wind_at(ann, storm, "10:00", 60)
    _ = log_wind_at(ann, storm, "10:30", 75)
    _ = issue(ann, storm, special())
    warn_at(ann, storm, "11:00")
    restart()
    expect specials_owed(log_wind_at(ann, storm, "11:30", 90)) == []
    expect specials_owed(log_wind_at(ann, storm, "11:40", 105))
      == ["special advisory 12:25", "special coastal 12:25"]
  })
}

test "a type that's put back in the rulebook measures afresh only if it's no longer owed" {
  with_server(() => {
    ann = open_center([advisory, coastal])
    storm = open_storm(ann, "Alfred", 45, 600)
    warn_at(ann, storm, "09:10")
    _ = log_wind_at(ann, storm, "09:30", 70)
    wait_until("09:40")
    set_rules([advisory])
    is_back_while_owed = each(true, false)
    wait_until("09:50")
    if is_back_while_owed { set_rules([advisory, coastal]) }
    lift_at(ann, storm, "10:00")
    expect issue(ann, storm, final("coastal", "series")).status() == 201
    wait_until("10:05")
    if not is_back_while_owed { set_rules([advisory, coastal]) }
    restart()

    warn_at(ann, storm, "10:10")
    both: List<Text> = ["special advisory 11:05", "special coastal 11:05"]
    expect specials_owed(log_wind_at(ann, storm, "10:20", 75))
      == if is_back_while_owed { both } else { ["special advisory 11:05"] }
  })
}
