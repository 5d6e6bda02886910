// Deadlines that are released, because their type had ended by the time that they fell due.
import json
import server/scenarios { TestClient, wait }
import /src/main { with_server }
import /src/model { Season, Tally }
import /src/rulebook { BulletinType }
import ./replies { changes, clock_of, deadlines, entries, record_path, refusal_of, totals }
import ./rulebooks { advisory, alert_advisory, coastal, shipping, when_severe }
import ./steps {
  acknowledge, dated, excuse, final, issue, lift_at, log_in, log_position, offer, offered_storm,
  open_center, open_storm, open_supervised_center, position, range, reopen, reopen_at, restart,
  revoke, set_rules, special, today, wait_until, warn_at,
}

with scenarios

const hourly_coastal = BulletinType { ..coastal, every_minutes: 60, special: none }

// ## By a final bulletin

// Opens a storm at 09:00, sets a warning at 10:00, issues its special at 10:10 and waits for 18:05.
fn neglected_storm(ann: TestClient) -> Text {
  storm = open_storm(ann, "Alfred", 45, 600)
  warn_at(ann, storm, "10:00")
  wait_until("10:10")
  _ = issue(ann, storm, special())
  wait_until("18:05")
  expect totals(ann).missing == 10
  storm
}

test "a backdated final bulletin leaves the overdue deadlines that it releases in the record" {
  with_server(() => {
    ann = open_center([alert_advisory, hourly_coastal])
    storm = neglected_storm(ann)
    last = issue(ann, storm, dated("12:00", final("advisory", "storm")))
    expect last.int_at("number") == 2 and last.text_at("met.0.due") == today("12:00")

    record = ann.get(record_path)
    expect deadlines(record, "lapses") == ["coastal 11:00", "coastal 12:00", "advisory 18:00"]
    expect totals(ann) == Tally { on_time: 2, missing: 1, released: 8 }
    expect totals(ann, "marine") == Tally { missing: 1, released: 7 }
    expect totals(ann, "public") == Tally { on_time: 2, released: 1 }
    expect record.text_at("lapses.0.status") == "missing"
    for (entry, desk, count) in [("lapses.1", "marine", 7), ("lapses.2", "public", 1)] {
      expect record.text_at("{entry}.status") == "released"
      expect record.text_at("{entry}.desk") == desk and record.int_at("{entry}.count") == count
      expect record.text_at("{entry}.last_due") == today("18:00")
      expect record.int_at("{entry}.number") == 2
      expect record.text_at("{entry}.issued_at") == today("12:00")
      expect record.text_at("{entry}.logged_at") == today("18:05")
      expect record.text_at("{entry}.logged_by") == "ann"
    }

    page = ann.get("{record_path}?from=1&limit=1")
    expect deadlines(page, "lapses") == ["coastal 12:00"] and page.int_at("next") == 2

    restart()
    expect ann.get(record_path).body == record.body
    _ = reopen_at(ann, storm, "18:05", 45)
    expect ann.get(record_path).body == record.body
  })
}

test "a series' final bulletin releases its own deadlines, and no other type's" {
  with_server(() => {
    ann = open_center([alert_advisory, hourly_coastal])
    storm = neglected_storm(ann)
    lift_at(ann, storm, "18:05")
    _ = issue(ann, storm, dated("09:00", final("coastal", "series")))

    record = ann.get(record_path)
    expect totals(ann) == Tally { on_time: 1, missing: 2, released: 8 }
    expect deadlines(record, "lapses") == ["coastal 11:00", "advisory 12:00"]
    expect record.text_at("lapses.0.status") == "released" and record.int_at("lapses.0.count") == 8
    expect record.text_at("lapses.0.last_due") == today("18:00")
    expect record.text_at("lapses.1.status") == "missing" and record.int_at("lapses.1.count") == 2
    expect record.json_at("lapses.1.is_still_owed") == "true"
  })
}

test "a deadline is listed as released only if it had passed when the final was logged" {
  with_server(() => {
    ann = open_center([alert_advisory, hourly_coastal])
    storm = open_storm(ann, "Alfred", 45, 600)
    (logged, released) = each(("18:00", 0), ("18:01", 1))
    wait_until(logged)
    _ = issue(ann, storm, dated("12:00", final("advisory", "storm")))
    for _ in 0..2 {
      expect totals(ann) == Tally { on_time: 1, released }
      expect deadlines(ann.get(record_path), "lapses") == List.filled(released, "advisory 18:00")
      wait(24h)
    }
  })
}

test "a final bulletin from before a change releases its special" {
  with_server(() => {
    ann = open_center([alert_advisory, hourly_coastal])
    storm = open_storm(ann, "Alfred", 45, 600)
    warn_at(ann, storm, "09:30", :watch)
    wait_until("10:30")
    last = issue(ann, storm, dated("09:20", final("advisory", "storm")))
    expect last.json_at("met") == "[]"

    record = ann.get(record_path)
    expect totals(ann) == Tally { released: 1 }
    expect deadlines(record, "lapses") == ["special advisory 10:15"]
  })
}

test "a final bulletin that meets one special releases the one that was waiting behind it" {
  with_server(() => {
    ann = open_center([alert_advisory, hourly_coastal])
    storm = open_storm(ann, "Alfred", 45, 600)
    warn_at(ann, storm, "09:00", :watch)
    warn_at(ann, storm, "09:30", :watch, "south")
    wait_until("10:30")
    _ = issue(ann, storm, dated("09:20", final("advisory", "storm")))

    record = ann.get(record_path)
    expect totals(ann) == Tally { on_time: 1, released: 1 }
    expect deadlines(record, "lapses") == ["special advisory 10:15"]
  })
}

test "ending a series keeps an overdue special on record, even if a later change is released" {
  with_server(() => {
    ann = open_center([alert_advisory, shipping])
    storm = open_storm(ann, "Alfred")
    warn_at(ann, storm, "09:00", :watch)
    warn_at(ann, storm, "11:00")
    set_rules([BulletinType { ..alert_advisory, id: "other" }, shipping])

    backdated = dated("10:30", final("advisory", "series"))
    expect issue(ann, storm, backdated).int_at("met.0.minutes_late") == 45
    expect deadlines(ann.get(record_path), "lapses") == ["special advisory 09:45"]
  })
}

// ## By a handover

test "a deadline that passed between the acceptance and its logging is in the record as released" {
  with_server(() => {
    ann = open_center([alert_advisory])
    storm = offered_storm(log_in("chief"))
    wait_until("12:40")
    clock = each("11:30", "12:00")
    expect acknowledge(ann, storm, 1, today(clock)).status() == 200

    record = ann.get(record_path)
    expect totals(ann) == Tally { released: 1 }
    expect totals(ann, "public") == totals(ann)
    expect record.json_at("lapses.0")
      == json.object()
        .put("status", "released")
        .put("due", today("12:00"))
        .put("storm_id", storm.trim_prefix("/storms/"))
        .put("storm", "Alfred")
        .put("desk", "public")
        .put("bulletin_type", "advisory")
        .put("kind", "routine")
        .put("count", 1)
        .put("last_due", today("12:00"))
        .put("handover", 1)
        .put("accepted_at", today(clock))
        .put("logged_at", today("12:40"))
        .put("logged_by", "ann")
        .finish()

    restart()
    back = reopen(ann, storm, position(45, 600), from_center: "nadi")
    expect not back.json_at("handovers.1").contains("accepted_at")
    expect ann.get(record_path).body == record.body
  })
}

test "an acknowledgement releases a deadline only if it had passed when that was logged" {
  with_server(() => {
    ann = open_center([alert_advisory])
    storm = offered_storm(ann)
    (logged, released) = each(("12:00", 0), ("12:01", 1))
    wait_until(logged)
    expect acknowledge(ann, storm, 1, today("11:30")).status() == 200
    wait_until("23:00")
    expect totals(ann) == Tally { released }
  })
}

test "a special is missing or released once, by its earliest change" {
  with_server(() => {
    ann = open_center([alert_advisory])
    storm = offered_storm(ann)
    _ = log_position(ann, storm, position(45, 0))
    wait_until("10:30")
    expect changes(log_position(ann, storm, position(80, 0)))
      == ["landfall 10:45", "rapid_strengthening 11:15"]

    wait_until("11:30")
    (clock, status) = each(("10:00", "released"), ("10:45", "released"), ("10:46", "missing"))
    expect acknowledge(ann, storm, 1, today(clock)).status() == 200
    expect entries(ann) == ["{status} 10:45"]
  })
}

// ## Deadlines that were excused

test "no final releases an excused deadline, and an excuse passes over what's on time or released" {
  with_server(() => {
    (ann, sue) = open_supervised_center([when_severe(advisory, every_minutes: 60)])
    storm = open_storm(ann, "Alfred", 70, 150)
    for clock in ["10:00", "11:10"] {
      wait_until(clock)
      _ = issue(ann, storm)
    }

    wait_until("15:10")
    expect excuse(sue, storm, range("15:00")).int_at("count") == 1
    wait_until("15:15")
    last = issue(ann, storm, dated("13:00", final("advisory", "storm")))
    expect last.text_at("met.0.due") == today("13:00")
    expect entries(ann)
      == ["late 11:00", "missing 12:00", "released 14:00", "excused 15:00 by 1, was missing"]

    expect excuse(sue, storm, range("10:00", "15:00")).int_at("count") == 2
    expect totals(ann) == Tally { on_time: 2, released: 1, excused: 3 }
  })
}

test "an acknowledgement doesn't release a deadline while it's excused" {
  with_server(() => {
    (ann, sue) = open_supervised_center([alert_advisory])
    storm = offered_storm(ann)
    wait_until("18:30")
    _ = excuse(sue, storm, range("12:00"))
    expect acknowledge(ann, storm, 1, today("11:30")).status() == 200
    expect entries(ann) == ["excused 12:00 by 1, was missing", "released 18:00"]
    expect refusal_of(excuse(sue, storm, range("18:00"))) == "409 nothing_to_excuse"
    expect revoke(sue, storm, 1).status() == 200
    expect entries(ann) == ["released 12:00", "released 18:00"]
  })
}

// An hourly storm that's offered at 09:30. Its deadlines from 10:00 to 12:00 are excused at 12:10.
fn excused_storm(ann: TestClient, sue: TestClient) -> Text {
  storm = open_storm(ann, "Alfred", 70, 600)
  wait_until("09:30")
  _ = offer(ann, storm, "nadi")
  wait_until("12:10")
  expect excuse(sue, storm, range("10:00", "12:00")).int_at("count") == 3
  storm
}

test "a deadline from after its type ended is released once its excuse is revoked" {
  with_server(() => {
    (ann, sue) = open_supervised_center([when_severe(advisory, every_minutes: 60)])
    storm = excused_storm(ann, sue)
    (is_handover, is_revoked_first) = (each(true, false), each(false, true))
    wait_until("12:15")
    if is_revoked_first { expect revoke(sue, storm, 1).status() == 200 }
    wait_until("12:20")
    if is_handover {
      expect acknowledge(ann, storm, 1, today("11:00")).status() == 200
    } else {
      expect issue(ann, storm, dated("10:20", final("advisory", "storm"))).status() == 201
    }

    wait_until("12:30")
    if not is_revoked_first {
      expect totals(ann) == Tally { excused: 3 }
      expect revoke(sue, storm, 1).status() == 200
    }

    restart()
    expect entries(ann) == ["missing 10:00", "released 11:00 to 12:00"]
    expect totals(ann) == Tally { missing: 1, released: 2 }
    shown = json.decode<Season>(ann.get(record_path).body).lapses[1]
    expect shown.logged_at.map(clock_of) == "12:20" and shown.logged_by == "ann"
    if is_handover {
      expect shown.handover == 1 and shown.accepted_at.map(clock_of) == "11:00"
    } else {
      expect shown.number == 1 and shown.issued_at.map(clock_of) == "10:20"
    }

    expect refusal_of(excuse(sue, storm, range("11:00", "12:00"))) == "409 nothing_to_excuse"
    expect excuse(sue, storm, range("10:00", "12:00")).int_at("count") == 1
  })
}

test "a deadline is released by what ended its own type, whatever ends the storm afterward" {
  with_server(() => {
    (ann, sue) = open_supervised_center([advisory, coastal])
    storm = offered_storm(ann)
    warn_at(ann, storm, "10:00")
    lift_at(ann, storm, "12:10")
    for type_id in ["advisory", "coastal"] { _ = excuse(sue, storm, range("12:00", none, type_id)) }
    expect issue(ann, storm, dated("11:00", final("coastal", "series"))).status() == 201
    expect revoke(sue, storm, 1).status() == 200 and revoke(sue, storm, 2).status() == 200
    expect entries(ann) == ["missing 12:00", "released 12:00"]

    wait_until(each("12:10", "12:20"))
    expect acknowledge(ann, storm, 1, today("11:00")).status() == 200
    _ = reopen_at(ann, storm, "13:00", 45)
    wait_until("18:10")
    _ = excuse(sue, storm, range("18:00"))
    _ = revoke(sue, storm, 3)
    expect entries(ann) == ["released 12:00", "released 12:00", "missing 18:00"]
    record = ann.get(record_path)
    expect record.int_at("lapses.0.handover") == 1 and record.int_at("lapses.1.number") == 1
  })
}
