// What a final bulletin ends, and how it can be dated. releases.tests has what it releases.
import server/scenarios { move_clock }
import /src/main { with_server }
import ./replies { deadlines, refusal_of }
import ./rulebooks { advisory, alert_advisory, coastal, paced_types, shipping }
import ./steps {
  acknowledge, bulletin, correct, dated, final, issue, lift_at, log_position, log_wind_at, offer,
  open_center, open_storm, position, post_storm, reopen_at, restart, set_rules, today, wait_until,
  warn, warn_at,
}

with scenarios

test "a storm's final bulletin ends all that it owes, and only corrections can follow" {
  with_server(() => {
    ann = open_center(paced_types)
    storm = open_storm(ann, "Alfred", land_km: 100)
    expect deadlines(log_position(ann, storm, position(0, 100))).size == 2
    expect issue(ann, storm, final("advisory", "storm")).status() == 201
    set_rules([alert_advisory, shipping])
    expect ann.get(storm).text_at("status") == "finalized" and deadlines(ann.get(storm)) == []
    expect deadlines(ann.get("/desks/marine")) == []

    expect refusal_of(issue(ann, storm)) == "409 storm_closed"
    expect refusal_of(log_position(ann, storm, position(40, 100))) == "409 storm_closed"
    expect warn(ann, storm, :watch).status() == 409
    expect correct(ann, storm, 1).status() == 201
  })
}

test "one series can end once the rulebook no longer calls for it, and can start again" {
  with_server(() => {
    ann = open_center(paced_types)
    storm = open_storm(ann, "Alfred", land_km: 100)
    expect refusal_of(issue(ann, storm, final("coastal", "series"))) == "409 still_required"
    expect refusal_of(issue(ann, storm, final("advisory", "series"))) == "409 still_required"

    _ = log_position(ann, storm, position(40, 301))
    expect issue(ann, storm, final("coastal", "series")).status() == 201
    expect deadlines(ann.get(storm)) == ["advisory 12:00"]
    wait_until("10:00")
    expect deadlines(log_position(ann, storm, position(40, 300)))
      == ["advisory 12:00", "coastal 12:30"]
  })
}

// ## Dates

test "a final bulletin can't be dated before another, and meets both kinds of deadline" {
  with_server(() => {
    ann = open_center([alert_advisory, shipping])
    storm = open_storm(ann, "Alfred")
    _ = log_wind_at(ann, storm, "11:45", 40, land_km: 0)
    _ = issue(ann, storm, bulletin("shipping"))
    earlier = dated("11:44", final("advisory", "storm"))
    expect refusal_of(issue(ann, storm, earlier)) == "409 not_last"
    expect issue(ann, storm, final("advisory", "storm")).int_at("met.size") == 2
  })
}

test "a final bulletin can't be dated before the storm's last position, to hide what was missed" {
  with_server(() => {
    ann = open_center(paced_types)
    storm = open_storm(ann, "Alfred")
    _ = log_wind_at(ann, storm, "19:00", 20, land_km: 900)
    backdated = dated("11:00", final("advisory", "storm"))
    expect refusal_of(issue(ann, storm, backdated)) == "409 not_last"
  })
}

test "a series' final bulletin can't be dated before its own last one, but can before another's" {
  with_server(() => {
    ann = open_center(paced_types)
    storm = open_storm(ann, "Alfred", land_km: 100)
    _ = log_position(ann, storm, position(40, 900))
    wait_until("10:00")
    _ = issue(ann, storm, bulletin("coastal"))
    wait_until("11:00")
    _ = issue(ann, storm)
    too_early = dated("09:59", final("coastal", "series"))
    expect refusal_of(issue(ann, storm, too_early)) == "409 not_last"
    in_order = dated("10:00", final("coastal", "series"))
    expect issue(ann, storm, in_order).status() == 201
  })
}

test "a series' final can't be dated before a bulletin from before its type started again" {
  with_server(() => {
    ann = open_center([advisory, coastal])
    storm = open_storm(ann, "Alfred", 45, 600)
    warn_at(ann, storm, "10:00")
    wait_until("11:00")
    _ = issue(ann, storm, bulletin("coastal"))
    lift_at(ann, storm, "11:05")
    wait_until("11:10")
    last = final("coastal", "series")
    expect issue(ann, storm, last).status() == 201
    warn_at(ann, storm, "11:20")
    lift_at(ann, storm, "12:05")
    restart()

    for clock in ["09:30", "11:09"] {
      expect refusal_of(issue(ann, storm, dated(clock, last))) == "409 not_last"
    }

    in_order = issue(ann, storm, dated("12:00", last))
    expect in_order.int_at("number") == 3 and in_order.text_at("met.0.due") == today("12:00")
    expect in_order.int_at("met.0.minutes_late") == 0
  })
}

test "a storm's final can't be dated before it was first opened, even if the clock is set back" {
  with_server(() => {
    ann = open_center([advisory])
    opened = post_storm(ann, "Alfred", position(45, 600).put("observed_at", today("07:00")))
    storm = "/storms/{opened.text_at("id")}"
    move_clock(-1h)
    _ = offer(ann, storm, "nadi")
    expect acknowledge(ann, storm, 1).status() == 200
    _ = reopen_at(ann, storm, "08:30", 45)
    if each(false, true) { expect issue(ann, storm).status() == 201 }
    expect refusal_of(issue(ann, storm, final("advisory", "storm"))) == "409 not_last"
    wait_until("09:00")
    expect issue(ann, storm, final("advisory", "storm")).status() == 201
  })
}
