// Excusing deadlines, and revoking excuses. releases.tests has those whose type has ended.
import json
import tasks
import server/scenarios { TestClient }
import /src/main { with_server }
import /src/model { Tally }
import /src/rulebook { BulletinType }
import ./replies { changes, deadlines, entries, record_path, refusal_of, totals }
import ./rulebooks { advisory, alert_advisory, coastal, when_severe }
import ./steps {
  bulletin, dated, excuse, final, issue, log_in, log_position, log_wind_at, mistyped_storm,
  open_storm, open_supervised_center, position, range, reopen_at, restart, revoke, set_rules,
  special, specials, today, wait_until,
}

with scenarios

const quickening_advisory = when_severe(alert_advisory, every_minutes: 60)

// Its bulletin at 12:20 is late, and its final follows at 13:00.
fn closed_late_storm(ann: TestClient) -> Text {
  storm = open_storm(ann, "Alfred", 45, 600)
  wait_until("12:20")
  _ = issue(ann, storm)
  wait_until("13:00")
  _ = issue(ann, storm, final("advisory", "storm"))
  storm
}

// ## Routine deadlines

test "a late bulletin can be excused after its storm has closed, and is itself unchanged" {
  with_server(() => {
    (ann, sue) = open_supervised_center([quickening_advisory])
    storm = closed_late_storm(ann)
    bulletins = ann.get("{storm}/bulletins").body
    expect excuse(ann, storm, range("12:00")).status() == 403

    (noon, now) = (today("12:00"), today("13:00"))
    excused = excuse(sue, storm, range("12:00"))
    expect excused.status() == 201
    expect excused.body
      == json.object()
        .put("number", 1)
        .put("bulletin_type", "advisory")
        .put("kind", "routine")
        .put("due", noon)
        .put("last_due", noon)
        .put("reason", "An outage.")
        .put("count", 1)
        .put("logged_at", now)
        .put("logged_by", "sue")
        .finish()

    record = ann.get(record_path)
    expect totals(ann) == Tally { excused: 1 }
    expect totals(ann, "public") == totals(ann)
    expect record.json_at("lapses.0")
      == json.object()
        .put("status", "excused")
        .put("was", "late")
        .put("due", noon)
        .put("storm_id", storm.trim_prefix("/storms/"))
        .put("storm", "Alfred")
        .put("desk", "public")
        .put("bulletin_type", "advisory")
        .put("kind", "routine")
        .put("count", 1)
        .put("last_due", noon)
        .put("excuse", 1)
        .put("reason", "An outage.")
        .put("logged_at", now)
        .put("logged_by", "sue")
        .put("number", 1)
        .put("issued_at", today("12:20"))
        .put("minutes_late", 20)
        .finish()

    expect ann.get("{storm}/bulletins").body == bulletins
    expect refusal_of(excuse(sue, storm, range("12:00"))) == "409 nothing_to_excuse"
  })
}

test "a saved run that's partly excused is split, and excuses are listed in pages" {
  with_server(() => {
    (ann, sue) = open_supervised_center([quickening_advisory])
    storm = open_storm(ann, "Alfred", 70, 150)
    wait_until("16:00")
    _ = issue(ann, storm)
    expect excuse(sue, storm, range("13:30", "14:30")).int_at("count") == 1
    expect excuse(sue, storm, range("11:00")).int_at("number") == 2
    expect entries(ann) == [
      "missing 10:00",
      "excused 11:00 by 2, was missing",
      "missing 12:00 to 13:00",
      "excused 14:00 by 1, was missing",
      "missing 15:00",
    ]

    expect excuse(log_in("chief"), storm, range("09:00", "16:00")).int_at("count") == 4
    expect totals(ann) == Tally { on_time: 1, excused: 6 }
    page = ann.get("{storm}/excuses?limit=2")
    expect page.int_at("excuses.size") == 2 and page.text_at("excuses.1.due") == today("11:00")
    rest = ann.get("{storm}/excuses?from={page.text_at("next")}")
    expect rest.int_at("excuses.0.number") == 3 and rest.text_at("excuses.0.logged_by") == "chief"
    expect ann.get("/storms/none/excuses").status() == 404
    expect excuse(sue, "/storms/none", range("12:00")).status() == 404
  })
}

test "overdue deadlines that are excused leave the desk, and the others stay owed" {
  with_server(() => {
    (ann, sue) = open_supervised_center([quickening_advisory])
    storm = open_storm(ann, "Alfred", 70, 150)
    wait_until("15:10")
    expect excuse(sue, storm, range("11:00", "13:00")).int_at("count") == 3
    expect entries(ann) == [
      "missing 10:00, owed",
      "excused 11:00 to 13:00 by 1, was missing",
      "missing 14:00 to 15:00, owed",
    ]

    desk = ann.get("/desks/public")
    expect deadlines(desk) == ["advisory 10:00"]
    expect desk.text_at("deadlines.0.next_due") == today("16:00")

    expect excuse(sue, storm, range("09:00", "23:00")).int_at("count") == 3
    expect deadlines(ann.get("/desks/public")) == ["advisory 16:00"]
    wait_until("16:01")
    expect totals(ann) == Tally { missing: 1, excused: 6 }
  })
}

test "an excuse that's refused takes no number, and leaves the deadline owed" {
  with_server(() => {
    (ann, sue) = open_supervised_center([quickening_advisory])
    storm = open_storm(ann, "Alfred", 45, 600)
    wait_until("12:30")
    noon = bulletin("advisory").put("due", today("12:00"))
    for reason in [" ", "x".repeat(2_001)] {
      expect excuse(sue, storm, noon.put("reason", reason)).status() == 400
    }

    expect excuse(sue, storm, range("12:00", "11:59")).status() == 400
    for body in [range("12:00", type_id: "coastal"), range("12:00").put("kind", "special")] {
      expect refusal_of(excuse(sue, storm, body)) == "409 nothing_to_excuse"
    }

    expect deadlines(ann.get("/desks/public")) == ["advisory 12:00"]
    expect excuse(sue, storm, range("12:00")).int_at("number") == 1
  })
}

test "an excuse can span all the times that can be sent, and its entry stays under its desk" {
  with_server(() => {
    (ann, sue) = open_supervised_center([quickening_advisory])
    storm = open_storm(ann, "Alfred", 45, 600)
    wait_until("12:30")
    (first, last) = each(
      ("0000-01-01T00:00:00Z", "9999-12-31T23:59:59Z"),
      ("0000-01-01T23:59:00+23:59", "9999-12-31T00:00:59-23:59"),
    )
    always = bulletin("advisory").put("due", first).put("last_due", last).put("reason", "A drill.")
    expect excuse(sue, storm, always).int_at("count") == 1
    expect ann.get("{storm}/excuses").int_at("excuses.size") == 1

    set_rules([BulletinType { ..quickening_advisory, desk: "night" }])
    wait_until("18:01")
    expect totals(ann, "public").excused == 1 and totals(ann, "night").missing == 1
  })
}

test "when two excuses race a late bulletin, the deadline is excused just once" {
  with_server(() => {
    (ann, sue) = open_supervised_center([quickening_advisory])
    chief = log_in("chief")
    storm = open_storm(ann, "Alfred", 45, 600)
    wait_until("12:30")
    replies = simulate(only: [], () => tasks.map_index(3, index => match index {
      0 => issue(ann, storm)
      1 => excuse(sue, storm, range("12:00"))
      else => excuse(chief, storm, range("12:00"))
    }))

    expect replies.map(reply => reply.status()).sorted() == [201, 201, 409]
    was = if replies[0].int_at("met.size") == 1 { "late" } else { "missing" }
    expect entries(ann) == ["excused 12:00 by 1, was {was}"]
  })
}

test "a bulletin is late for the overdue deadline that an excuse leaves behind" {
  with_server(() => {
    (ann, sue) = open_supervised_center([BulletinType { ..advisory, every_minutes: 60 }, coastal])
    storm = open_storm(ann, "Alfred", 45, 600)
    wait_until("10:00")
    _ = issue(ann, storm)
    wait_until("12:05")
    expect excuse(sue, storm, range("12:00")).int_at("count") == 1
    restart()

    wait_until("12:10")
    late = issue(ann, storm)
    expect late.text_at("met.0.due") == today("11:00") and late.int_at("met.0.minutes_late") == 70
    expect deadlines(ann.get(storm)) == ["advisory 13:00"]
  })
}

// ## Specials

test "a mistyped wind's special is called off, and its routine deadline excused once it has passed" {
  with_server(() => {
    (ann, sue) = open_supervised_center([quickening_advisory])
    storm = mistyped_storm(ann)
    wait_until("09:40")
    expect excuse(ann, storm, specials("10:15", "10:16")).status() == 403
    called_off = excuse(sue, storm, specials("10:15", "10:16"))
    expect called_off.int_at("number") == 1 and called_off.int_at("count") == 1
    expect deadlines(ann.get(storm)) == ["advisory 10:00"]
    expect entries(ann) == ["excused 10:15 by 1, was upcoming"]

    wait_until("10:00")
    expect excuse(sue, storm, range("10:00")).status() == 409
    wait_until("10:01")
    expect excuse(sue, storm, range("10:00")).int_at("number") == 2
    expect deadlines(ann.get("/desks/public")) == ["advisory 12:00"]
    wait_until("11:55")
    expect issue(ann, storm).int_at("number") == 1
    expect totals(ann) == Tally { on_time: 1, excused: 2 }
    expect entries(ann) == ["excused 10:00 by 2, was missing", "excused 10:15 by 1, was upcoming"]

    paths: List<Text> = [storm, "{storm}/excuses", record_path]
    before = paths.map(path => ann.get(path).body)
    restart()
    expect paths.map(path => ann.get(path).body) == before
  })
}

test "a change outside the range stays owed, at its own deadline" {
  with_server(() => {
    (ann, sue) = open_supervised_center([quickening_advisory])
    storm = mistyped_storm(ann)
    _ = log_wind_at(ann, storm, "09:50", 45, land_km: 0)
    wait_until("10:20")
    expect excuse(sue, storm, specials("10:16", "10:35")).status() == 409
    expect excuse(sue, storm, specials("10:15", "10:16")).int_at("count") == 1
    expect entries(ann) == ["missing 10:00, owed", "excused 10:15 by 1, was missing"]
    expect deadlines(ann.get(storm)) == ["advisory 10:00", "special advisory 10:35"]
    expect changes(ann.get(storm)) == ["landfall 10:35"]

    wait_until("10:30")
    met = issue(ann, storm, special())
    expect met.text_at("met.0.due") == today("10:35") and met.int_at("met.0.minutes_late") == 0
  })
}

test "an excuse doesn't cover a later special, even one that's due in the same minute" {
  with_server(() => {
    (ann, sue) = open_supervised_center([quickening_advisory])
    storm = open_storm(ann, "Alfred", 45, 600)
    _ = log_wind_at(ann, storm, "09:15", 45, land_km: 0)
    expect excuse(sue, storm, specials("09:00", "23:00")).int_at("count") == 1
    _ = log_position(ann, storm, position(10, 0))
    expect changes(ann.get(storm)) == ["rapid_weakening 10:00"]

    wait_until("10:05")
    _ = issue(ann, storm, special())
    expect entries(ann) == ["late 10:00", "excused 10:00 by 1, was upcoming"]
  })
}

test "calling off part of a special can leave a change that's overdue" {
  with_server(() => {
    (ann, sue) = open_supervised_center([advisory, coastal])
    storm = open_storm(ann, "Alfred", 45, 600)
    _ = log_wind_at(ann, storm, "09:15", 75)
    _ = log_wind_at(ann, storm, "09:20", 105)
    wait_until("10:10")
    expect excuse(sue, storm, specials("10:00")).int_at("count") == 1
    restart()

    owed = ann.get(storm)
    expect deadlines(owed) == ["special advisory 10:05", "advisory 12:00"]
    expect owed.json_at("deadlines.0.is_overdue") == "true"
    expect totals(ann) == Tally { missing: 1, excused: 1 }
  })
}

// ## Revoking

test "what was late is late again once its excuse is revoked, and can be excused anew" {
  with_server(() => {
    (ann, sue) = open_supervised_center([quickening_advisory])
    storm = closed_late_storm(ann)
    _ = excuse(log_in("chief"), storm, range("12:00"))
    wait_until("13:05")
    expect revoke(ann, storm, 1).status() == 403
    expect revoke(sue, storm, 2).status() == 404 and revoke(sue, "/storms/none", 1).status() == 404
    expect sue.post("{storm}/excuses/1/revoke", `{"reason": " "}`).status() == 400

    revoked = revoke(sue, storm, 1)
    expect revoked.status() == 200 and revoked.text_at("revoked_at") == today("13:05")
    expect revoked.text_at("revoked_by") == "sue" and revoked.text_at("logged_by") == "chief"
    expect revoked.text_at("revoke_reason") == "A mistake."
    expect revoked.text_at("reason") == "An outage." and revoked.int_at("count") == 1
    expect totals(ann) == Tally { late: 1 }
    expect refusal_of(revoke(sue, storm, 1)) == "409 already_revoked"

    anew = excuse(sue, storm, range("12:00"))
    expect anew.int_at("number") == 2 and entries(ann) == ["excused 12:00 by 2, was late"]
    expect ann.get("{storm}/excuses").json_at("excuses") == "[{revoked.body},{anew.body}]"
  })
}

test "no bulletin meets an excused deadline, and once revoked it's missing but isn't owed" {
  with_server(() => {
    (ann, sue) = open_supervised_center([quickening_advisory])
    storm = open_storm(ann, "Alfred", 45, 600)
    wait_until("12:30")
    _ = excuse(sue, storm, range("12:00"))
    wait_until("12:35")
    backdated = issue(ann, storm, dated("11:55"))
    expect backdated.int_at("met.size") == 0

    wait_until("12:40")
    expect revoke(sue, storm, 1).status() == 200
    expect entries(ann) == ["missing 12:00"]
    expect deadlines(ann.get("/desks/public")) == ["advisory 18:00"]
    expect excuse(sue, storm, range("12:00")).int_at("count") == 1
  })
}

test "whatever fails, an excuse and a revocation that are sent at once and retried each happen once" {
  with_server(() => {
    (ann, sue) = open_supervised_center([quickening_advisory])
    storm = open_storm(ann, "Alfred", 70, 150)
    wait_until("11:10")
    _ = excuse(sue, storm, range("10:00"))
    excuser = sue.with_header("idempotency-key", "excuse")
    revoker = sue.with_header("idempotency-key", "revoke")
    _ = simulate(() => tasks.map_index(2, index => {
      if index == 0 { excuse(excuser, storm, range("11:00")) } else { revoke(revoker, storm, 1) }
    }))

    expect excuse(excuser, storm, range("11:00")).int_at("number") == 2
    expect revoke(revoker, storm, 1).status() == 200
    expect entries(ann) == ["missing 10:00", "excused 11:00 by 2, was missing"]
  })
}

// ## Revoking what called off a special

// Its landfall is logged at 09:15, and the special of 10:00 is called off at 09:20.
fn called_off_storm(ann: TestClient, sue: TestClient) -> Text {
  storm = open_storm(ann, "Alfred", 45, 600)
  _ = log_wind_at(ann, storm, "09:15", 45, land_km: 0)
  wait_until("09:20")
  expect excuse(sue, storm, specials("10:00")).status() == 201
  storm
}

test "a special that was called off is owed again, if that's revoked by its deadline" {
  with_server(() => {
    (ann, sue) = open_supervised_center([quickening_advisory])
    storm = called_off_storm(ann, sue)
    wait_until("10:00")
    expect revoke(sue, storm, 1).status() == 200
    expect changes(ann.get(storm)) == ["landfall 10:00"] and entries(ann) == []
  })
}

test "a special that's owed again joins newer changes, and isn't met by one issued meanwhile" {
  with_server(() => {
    (ann, sue) = open_supervised_center([quickening_advisory])
    storm = called_off_storm(ann, sue)
    expect issue(ann, storm, special()).int_at("met.size") == 0
    _ = log_position(ann, storm, position(10, 0))
    expect revoke(sue, storm, 1).status() == 200
    expect changes(ann.get(storm)) == ["landfall 10:00", "rapid_weakening 10:05"]
  })
}

test "a revocation is too late once the special's deadline has passed, or its type has ended" {
  with_server(() => {
    (ann, sue) = open_supervised_center([quickening_advisory])
    storm = called_off_storm(ann, sue)

    // A final, and then a reopening. They may come in the same minute as the excuse.
    (ended, reopened, revoked): (Str?, Str?, Str) = each(
      (none, none, "10:01"),
      ("09:30", none, "09:40"),
      ("09:30", "09:35", "09:40"),
      ("09:20", "09:20", "09:20"),
    )

    if ended is some(clock) {
      wait_until(clock)
      expect issue(ann, storm, final("advisory", "storm")).status() == 201
    }

    if reopened is some(clock) { _ = reopen_at(ann, storm, clock, 45, land_km: 0) }

    wait_until(revoked)
    expect refusal_of(revoke(sue, storm, 1)) == "409 too_late"
    expect entries(ann) == ["excused 10:00 by 1, was upcoming"] and changes(ann.get(storm)) == []
    expect not ann.get("{storm}/excuses").contains("revoked_at")
  })
}

test "a revocation that's too late for a special leaves the excuse's past lapses excused too" {
  with_server(() => {
    (ann, sue) = open_supervised_center([alert_advisory])
    storm = open_storm(ann, "Alfred", 45, 600)
    _ = log_wind_at(ann, storm, "09:15", 45, land_km: 0)
    wait_until("10:10")
    expect issue(ann, storm, special()).int_at("met.0.minutes_late") == 10
    _ = log_wind_at(ann, storm, "10:15", 80, land_km: 0)
    wait_until("10:20")
    expect excuse(sue, storm, specials("10:00", "11:00")).int_at("count") == 2

    wait_until("11:01")
    expect refusal_of(revoke(sue, storm, 1)) == "409 too_late"
    expect totals(ann) == Tally { excused: 2 }
  })
}

test "a special that's owed again goes to its type's new desk, and what's missing again doesn't" {
  with_server(() => {
    (ann, sue) = open_supervised_center([advisory, coastal])
    storm = open_storm(ann, "Alfred", 45, 600)
    _ = log_wind_at(ann, storm, "12:05", 75)
    wait_until("12:10")
    for body in [range("12:00"), specials("12:50")] {
      expect excuse(sue, storm, body).status() == 201
    }

    wait_until("12:15")
    set_rules([BulletinType { ..advisory, desk: "night" }, coastal])
    wait_until("12:20")
    for number in 1..=2 { expect revoke(sue, storm, number).status() == 200 }
    restart()

    expect deadlines(ann.get("/desks/night")) == ["special advisory 12:50", "advisory 18:00"]
    expect entries(ann) == ["missing 12:00"] and totals(ann, "public") == Tally { missing: 1 }
  })
}
