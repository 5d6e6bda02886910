// How early a bulletin may be, above all if that changes before it is logged.
import server/scenarios { wait }
import /src/main { with_server }
import /src/model { Tally }
import /src/rulebook { BulletinType }
import ./replies { deadlines, totals }
import ./rulebooks { advisory, coastal, paced_advisory, when_severe }
import ./steps {
  bulletin, dated, final, issue, lift_at, log_in, log_wind_at, open_center, open_storm, put_rules,
  restart, set_rules, today, wait_until, warn, warn_at,
}

with scenarios

test "the rulebook says how early a bulletin may be, even for a storm that's already open" {
  with_server(() => {
    allowance = each(0, 10, 90)
    is_set_later = each(false, true)
    allowing = BulletinType { ..paced_advisory, early_minutes: allowance }
    ann = open_center([if is_set_later { paced_advisory } else { allowing }])
    storm = open_storm(ann, "Alfred")
    if is_set_later { set_rules([allowing]) }

    wait(3h - (allowance + 1) * 1m)
    expect issue(ann, storm).json_at("met") == "[]"
    wait(1m)
    expect issue(ann, storm).text_at("met.0.due") == today("12:00")
  })
}

// ## An allowance that has since shrunk

test "a bulletin that went out on time is on time, even if the allowance shrinks before it's logged" {
  with_server(() => {
    ann = open_center([BulletinType { ..paced_advisory, early_minutes: 60 }])
    storm = open_storm(ann, "Alfred")
    wait_until("12:02")
    changed = match each(0, 1) {
      0 => warn(ann, storm)
      else => put_rules(log_in("chief"), [BulletinType { ..paced_advisory, early_minutes: 10 }])
    }

    expect changed.status() == 200
    _ = issue(ann, storm, dated("11:15"))
    expect totals(ann) == Tally { on_time: 1 }
  })
}

test "an on-time bulletin that's logged after the storm worsens meets the deadline that this brought" {
  with_server(() => {
    ann = open_center([when_severe(advisory, every_minutes: 15)])
    storm = open_storm(ann, "Alfred", 45, 600)
    _ = log_wind_at(ann, storm, "11:40", 70)
    restart()
    wait_until(each("11:42", "11:50"))
    expect issue(ann, storm, dated("11:35")).text_at("met.0.due") == today("11:45")
    wait_until("12:00")
    expect issue(ann, storm).text_at("met.0.due") == today("12:00")
    wait_until("12:05")
    expect totals(ann) == Tally { on_time: 2 }
  })
}

test "a bulletin doesn't meet a new deadline if it was too early, or that's over half a cycle away" {
  with_server(() => {
    ann = open_center([when_severe(advisory, every_minutes: 15)])
    storm = open_storm(ann, "Alfred", 45, 600)
    (issued, worsened) = each(("11:29", "11:40"), ("11:35", "11:37"))
    _ = log_wind_at(ann, storm, worsened, 70)
    wait_until("11:42")
    expect issue(ann, storm, dated(issued)).json_at("met") == "[]"
    expect deadlines(ann.get(storm)) == ["advisory 11:45"]
  })
}

// ## An allowance that has since grown

test "a forgotten bulletin doesn't get the allowance of a slower cycle that came after it" {
  with_server(() => {
    generous = BulletinType { ..advisory, early_minutes: 120 }
    ann = open_center([when_severe(generous, every_minutes: 60)])
    storm = open_storm(ann, "Alfred", 70, 600)
    wait_until("11:00")
    _ = issue(ann, storm)
    _ = log_wind_at(ann, storm, "11:05", 60)
    restart()

    wait_until("11:10")
    forgotten = issue(ann, storm, dated("10:00"))
    expect forgotten.int_at("number") == 2 and forgotten.json_at("met") == "[]"
    expect deadlines(ann.get(storm)) == ["advisory 12:00"]
    wait_until("11:15")
    expect issue(ann, storm).text_at("met.0.due") == today("12:00")
  })
}

test "a forgotten bulletin is held to half of the cycle that it went out on" {
  with_server(() => {
    ann = open_center([when_severe(advisory, every_minutes: 15)])
    storm = open_storm(ann, "Alfred", 70, 600)
    wait_until("09:30")
    _ = issue(ann, storm)
    _ = log_wind_at(ann, storm, "09:32", 60)
    wait_until("09:35")
    expect issue(ann, storm, dated("09:15")).json_at("met") == "[]"
    expect deadlines(ann.get(storm)) == ["advisory 09:45"]
  })
}

test "a rulebook's larger allowance is only for bulletins from that minute on" {
  with_server(() => {
    ann = open_center([advisory])
    storm = open_storm(ann, "Alfred", 45, 600)
    wait_until("11:10")
    set_rules([BulletinType { ..advisory, early_minutes: 120 }])
    wait_until("11:15")
    expect issue(ann, storm, dated("11:09")).json_at("met") == "[]"
    expect issue(ann, storm, dated("11:10")).text_at("met.0.due") == today("12:00")
  })
}

// ## A type that has since started

test "a bulletin from before its type started has the allowance that the type started with" {
  with_server(() => {
    ann = open_center([advisory, BulletinType { ..coastal, early_minutes: 60 }])
    storm = open_storm(ann, "Alfred", 45, 600)
    warn_at(ann, storm, "11:10")
    set_rules([advisory, BulletinType { ..coastal, early_minutes: 120 }])
    expect issue(ann, storm, dated("10:59", bulletin("coastal"))).json_at("met") == "[]"
    expect issue(ann, storm, dated("11:00", bulletin("coastal"))).text_at("met.0.due")
      == today("12:00")
  })
}

test "a bulletin gains no allowance from its type ending and starting again" {
  with_server(() => {
    ann = open_center([advisory, BulletinType { ..coastal, early_minutes: 30 }])
    storm = open_storm(ann, "Alfred", 45, 600)
    warn_at(ann, storm, "10:00")
    lift_at(ann, storm, "11:10")
    expect issue(ann, storm, final("coastal", "series")).status() == 201
    set_rules([advisory, BulletinType { ..coastal, early_minutes: 120 }])
    restart()
    warn_at(ann, storm, "11:20")
    expect issue(ann, storm, dated("11:09", bulletin("coastal"))).json_at("met") == "[]"
    expect issue(ann, storm, dated("11:15", bulletin("coastal"))).text_at("met.0.due")
      == today("12:00")
  })
}

test "a bulletin from before its type started again is held to the allowance that it started with" {
  with_server(() => {
    generous = BulletinType { ..coastal, early_minutes: 120 }
    ann = open_center([advisory, generous])
    storm = open_storm(ann, "Alfred", 45, 600)
    warn_at(ann, storm, "10:00")
    wait_until("11:05")
    set_rules([advisory, BulletinType { ..coastal, early_minutes: 30 }])
    lift_at(ann, storm, "11:10")
    expect issue(ann, storm, final("coastal", "series")).status() == 201
    warn_at(ann, storm, "11:20")
    wait_until("11:25")
    set_rules([advisory, generous])
    restart()
    expect issue(ann, storm, dated("11:00", bulletin("coastal"))).json_at("met") == "[]"
    expect issue(ann, storm, bulletin("coastal")).text_at("met.0.due") == today("12:00")
  })
}
