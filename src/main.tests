// These tests run the real server on a simulated network, disk and clock. Each starts on
// 2027-03-01, just after 09:00 UTC.
import json
import tasks
import server/access_test { Customer }
import server/request_search
import server/scenarios { as_user, kill, start, TestClient, wait }
import ./model { model_rulebooks, Season, Tally }
import ./scenes/replies { changes, clock_of, deadlines, entries, record_path, refusal_of, totals }
import ./scenes/rulebooks {
  advisory_json, coast_json, handover_json, specials_json, two_types, with_faster_cycle,
}
import ./scenes/steps {
  accept, bulletin, dated, excuse, final, hire, issue, lift_at, log_in, log_position,
  mistyped_storm, offer, offered_storm, open_center, open_storm, open_supervised_center, position,
  range, reopen_at, restart, revoke, special, specials, today, wait_until, warn_at,
}

with scenarios

pub fn with_server(scene: fn()) {
  scenarios.run(main, settings: ["ADMIN_NAME=chief", "ADMIN_PASSWORD=chief password"], scene)
}

// ## Neighboring centers

test "ending a series keeps an overdue special on record, even if a later change is released" {
  with_server(() => {
    ann = open_center(specials_json)
    storm = open_storm(ann, "Alfred")
    _ = ann.put("{storm}/warnings/north", `{"level": "watch"}`)
    wait(2h)
    _ = ann.put("{storm}/warnings/north", `{"level": "warning"}`)
    expect log_in("chief").put("/rulebook", specials_json.replace("advisory", "other")).status()
      == 200

    backdated = final("advisory", "series").put("issued_at", "2027-03-01T10:30:00Z")
    expect issue(ann, storm, backdated).int_at("met.0.minutes_late") == 45
    expect deadlines(ann.get(record_path), "lapses") == ["special advisory 09:45"]
  })
}

// ## Logging after the fact

// Opens a storm at 09:00, sets a warning at 10:00, issues its special at 10:10 and waits for 18:05.
fn neglected_storm(ann: TestClient) -> Text {
  storm = open_storm(ann, "Alfred", 45, 600)
  wait(1h)
  _ = ann.put("{storm}/warnings/north", `{"level": "warning"}`)
  wait(10m)
  _ = issue(ann, storm, special())
  wait(7h + 55m)
  expect ann.get(record_path).int_at("totals.missing") == 10
  storm
}

test "a backdated final bulletin leaves the overdue deadlines that it releases in the record" {
  with_server(() => {
    ann = open_center(coast_json)
    storm = neglected_storm(ann)
    last = issue(ann, storm, final("advisory", "storm").put("issued_at", today("12:00")))
    expect last.int_at("number") == 2 and last.text_at("met.0.due") == today("12:00")

    record = ann.get(record_path)
    expect deadlines(record, "lapses") == ["coastal 11:00", "coastal 12:00", "advisory 18:00"]
    expect record.json_at("totals") == `{"on_time":2,"late":0,"missing":1,"released":8,"excused":0}`
    expect record.json_at("by_desk.marine")
      == `{"on_time":0,"late":0,"missing":1,"released":7,"excused":0}`
    expect record.json_at("by_desk.public")
      == `{"on_time":2,"late":0,"missing":0,"released":1,"excused":0}`
    expect record.text_at("lapses.0.status") == "missing"
    for (entry, desk, count) in [("lapses.1", "marine", 7), ("lapses.2", "public", 1)] {
      expect record.text_at("{entry}.status") == "released"
      expect record.text_at("{entry}.desk") == desk and record.int_at("{entry}.count") == count
      expect record.text_at("{entry}.last_due") == today("18:00")
      expect record.int_at("{entry}.number") == 2
      expect record.text_at("{entry}.issued_at") == today("12:00")
      expect record.text_at("{entry}.logged_at") == today("18:05")
      expect record.text_at("{entry}.logged_by") == "ann"
    }

    page = ann.get("{record_path}?from=1&limit=1")
    expect deadlines(page, "lapses") == ["coastal 12:00"] and page.int_at("next") == 2

    kill()
    start([])
    expect ann.get(record_path).body == record.body
    back = json.object().object("position", position(45, 600)).finish()
    expect ann.post("{storm}/reopen", back).status() == 200
    expect ann.get(record_path).body == record.body
  })
}

test "a series' final bulletin releases its own deadlines, and no other type's" {
  with_server(() => {
    ann = open_center(coast_json)
    storm = neglected_storm(ann)
    _ = ann.delete("{storm}/warnings/north")
    _ = issue(ann, storm, final("coastal", "series").put("issued_at", today("09:00")))

    record = ann.get(record_path)
    expect record.json_at("totals") == `{"on_time":1,"late":0,"missing":2,"released":8,"excused":0}`
    expect deadlines(record, "lapses") == ["coastal 11:00", "advisory 12:00"]
    expect record.text_at("lapses.0.status") == "released" and record.int_at("lapses.0.count") == 8
    expect record.text_at("lapses.0.last_due") == today("18:00")
    expect record.text_at("lapses.1.status") == "missing" and record.int_at("lapses.1.count") == 2
    expect record.json_at("lapses.1.is_still_owed") == "true"
  })
}

test "a deadline is listed as released only if it had passed when the final was logged" {
  with_server(() => {
    ann = open_center(coast_json)
    storm = open_storm(ann, "Alfred", 45, 600)
    (delay, released) = each((9h, 0), (9h + 1m, 1))
    wait(delay)
    _ = issue(ann, storm, final("advisory", "storm").put("issued_at", today("12:00")))
    for _ in 0..2 {
      record = ann.get(record_path)
      expect record.json_at("totals")
        == `{"on_time":1,"late":0,"missing":0,"released":N,"excused":0}`.replace("N", "{released}")
      expect deadlines(record, "lapses") == List.filled(released, "advisory 18:00")
      wait(24h)
    }
  })
}

test "a final bulletin from before a change releases its special" {
  with_server(() => {
    ann = open_center(coast_json)
    storm = open_storm(ann, "Alfred", 45, 600)
    wait(30m)
    _ = ann.put("{storm}/warnings/north", `{"level": "watch"}`)
    wait(1h)
    last = issue(ann, storm, final("advisory", "storm").put("issued_at", today("09:20")))
    expect last.json_at("met") == "[]"

    record = ann.get(record_path)
    expect record.json_at("totals") == `{"on_time":0,"late":0,"missing":0,"released":1,"excused":0}`
    expect deadlines(record, "lapses") == ["special advisory 10:15"]
  })
}

test "a final bulletin that meets one special releases the one that was waiting behind it" {
  with_server(() => {
    ann = open_center(coast_json)
    storm = open_storm(ann, "Alfred", 45, 600)
    _ = ann.put("{storm}/warnings/north", `{"level": "watch"}`)
    wait(30m)
    _ = ann.put("{storm}/warnings/south", `{"level": "watch"}`)
    wait(1h)
    _ = issue(ann, storm, final("advisory", "storm").put("issued_at", today("09:20")))

    record = ann.get(record_path)
    expect record.json_at("totals") == `{"on_time":1,"late":0,"missing":0,"released":1,"excused":0}`
    expect deadlines(record, "lapses") == ["special advisory 10:15"]
  })
}

// ## Excuses

// Its bulletin at 12:20 is late, and its final follows at 13:00.
fn closed_late_storm(ann: TestClient) -> Text {
  storm = open_storm(ann, "Alfred", 45, 600)
  wait_until("12:20")
  _ = issue(ann, storm)
  wait_until("13:00")
  _ = issue(ann, storm, final("advisory", "storm"))
  storm
}

test "a late bulletin can be excused after its storm has closed, and is itself unchanged" {
  with_server(() => {
    (ann, sue) = open_supervised_center()
    storm = closed_late_storm(ann)
    bulletins = ann.get("{storm}/bulletins").body
    expect excuse(ann, storm, range("12:00")).status() == 403

    (noon, now) = (today("12:00"), today("13:00"))
    excused = excuse(sue, storm, range("12:00"))
    expect excused.status() == 201
    expect excused.body
      == json.object()
        .put("number", 1)
        .put("bulletin_type", "advisory")
        .put("kind", "routine")
        .put("due", noon)
        .put("last_due", noon)
        .put("reason", "An outage.")
        .put("count", 1)
        .put("logged_at", now)
        .put("logged_by", "sue")
        .finish()

    record = ann.get(record_path)
    expect record.json_at("totals") == `{"on_time":0,"late":0,"missing":0,"released":0,"excused":1}`
    expect record.json_at("by_desk.public") == record.json_at("totals")
    expect record.json_at("lapses.0")
      == json.object()
        .put("status", "excused")
        .put("was", "late")
        .put("due", noon)
        .put("storm_id", storm.trim_prefix("/storms/"))
        .put("storm", "Alfred")
        .put("desk", "public")
        .put("bulletin_type", "advisory")
        .put("kind", "routine")
        .put("count", 1)
        .put("last_due", noon)
        .put("excuse", 1)
        .put("reason", "An outage.")
        .put("logged_at", now)
        .put("logged_by", "sue")
        .put("number", 1)
        .put("issued_at", today("12:20"))
        .put("minutes_late", 20)
        .finish()

    expect ann.get("{storm}/bulletins").body == bulletins
    expect excuse(sue, storm, range("12:00")).text_at("error") == "nothing_to_excuse"
  })
}

test "a saved run that's partly excused is split, and excuses are listed in pages" {
  with_server(() => {
    (ann, sue) = open_supervised_center()
    storm = open_storm(ann, "Alfred", 70, 150)
    wait_until("16:00")
    _ = issue(ann, storm)
    expect excuse(sue, storm, range("13:30", "14:30")).int_at("count") == 1
    expect excuse(sue, storm, range("11:00")).int_at("number") == 2
    expect entries(ann) == [
      "missing 10:00",
      "excused 11:00 by 2, was missing",
      "missing 12:00 to 13:00",
      "excused 14:00 by 1, was missing",
      "missing 15:00",
    ]

    expect excuse(log_in("chief"), storm, range("09:00", "16:00")).int_at("count") == 4
    expect totals(ann) == Tally { on_time: 1, excused: 6 }
    page = ann.get("{storm}/excuses?limit=2")
    expect page.int_at("excuses.size") == 2 and page.text_at("excuses.1.due") == today("11:00")
    rest = ann.get("{storm}/excuses?from={page.text_at("next")}")
    expect rest.int_at("excuses.0.number") == 3 and rest.text_at("excuses.0.logged_by") == "chief"
    expect ann.get("/storms/none/excuses").status() == 404
    expect excuse(sue, "/storms/none", range("12:00")).status() == 404
  })
}

test "overdue deadlines that are excused leave the desk, and the others stay owed" {
  with_server(() => {
    (ann, sue) = open_supervised_center()
    storm = open_storm(ann, "Alfred", 70, 150)
    wait_until("15:10")
    expect excuse(sue, storm, range("11:00", "13:00")).int_at("count") == 3
    expect entries(ann) == [
      "missing 10:00, owed",
      "excused 11:00 to 13:00 by 1, was missing",
      "missing 14:00 to 15:00, owed",
    ]

    desk = ann.get("/desks/public")
    expect deadlines(desk) == ["advisory 10:00"]
    expect desk.text_at("deadlines.0.next_due") == today("16:00")

    expect excuse(sue, storm, range("09:00", "23:00")).int_at("count") == 3
    expect deadlines(ann.get("/desks/public")) == ["advisory 16:00"]
    wait_until("16:01")
    expect totals(ann) == Tally { missing: 1, excused: 6 }
  })
}

test "no final releases an excused deadline, and an excuse passes over what's on time or released" {
  with_server(() => {
    (ann, sue) = open_supervised_center()
    storm = open_storm(ann, "Alfred", 70, 150)
    for clock in ["10:00", "11:10"] {
      wait_until(clock)
      _ = issue(ann, storm)
    }

    wait_until("15:10")
    expect excuse(sue, storm, range("15:00")).int_at("count") == 1
    wait_until("15:15")
    last = issue(ann, storm, final("advisory", "storm").put("issued_at", today("13:00")))
    expect last.text_at("met.0.due") == today("13:00")
    expect entries(ann)
      == ["late 11:00", "missing 12:00", "released 14:00", "excused 15:00 by 1, was missing"]

    expect excuse(sue, storm, range("10:00", "15:00")).int_at("count") == 2
    expect totals(ann) == Tally { on_time: 2, released: 1, excused: 3 }
  })
}

test "an excuse that's refused takes no number, and leaves the deadline owed" {
  with_server(() => {
    (ann, sue) = open_supervised_center()
    storm = open_storm(ann, "Alfred", 45, 600)
    wait_until("12:30")
    noon = bulletin("advisory").put("due", today("12:00"))
    for reason in [" ", "x".repeat(2_001)] {
      expect excuse(sue, storm, noon.put("reason", reason)).status() == 400
    }

    expect excuse(sue, storm, range("12:00", "11:59")).status() == 400
    for body in [range("12:00", type_id: "coastal"), range("12:00").put("kind", "special")] {
      refusal = excuse(sue, storm, body)
      expect refusal.status() == 409 and refusal.text_at("error") == "nothing_to_excuse"
    }

    expect deadlines(ann.get("/desks/public")) == ["advisory 12:00"]
    expect excuse(sue, storm, range("12:00")).int_at("number") == 1
  })
}

test "an excuse can span all the times that can be sent, and its entry stays under its desk" {
  with_server(() => {
    (ann, sue) = open_supervised_center()
    storm = open_storm(ann, "Alfred", 45, 600)
    wait_until("12:30")
    (first, last) = each(
      ("0000-01-01T00:00:00Z", "9999-12-31T23:59:59Z"),
      ("0000-01-01T23:59:00+23:59", "9999-12-31T00:00:59-23:59"),
    )
    always = bulletin("advisory").put("due", first).put("last_due", last).put("reason", "A drill.")
    expect excuse(sue, storm, always).int_at("count") == 1
    expect ann.get("{storm}/excuses").int_at("excuses.size") == 1

    expect sue.put("/rulebook", advisory_json.replace("public", "night")).status() == 200
    wait_until("18:01")
    record = ann.get(record_path)
    expect record.int_at("by_desk.public.excused") == 1
      and record.int_at("by_desk.night.missing") == 1
  })
}

test "a mistyped wind's special is called off, and its routine deadline excused once it has passed" {
  with_server(() => {
    (ann, sue) = open_supervised_center()
    storm = mistyped_storm(ann)
    wait_until("09:40")
    expect excuse(ann, storm, specials("10:15", "10:16")).status() == 403
    called_off = excuse(sue, storm, specials("10:15", "10:16"))
    expect called_off.int_at("number") == 1 and called_off.int_at("count") == 1
    expect deadlines(ann.get(storm)) == ["advisory 10:00"]
    expect entries(ann) == ["excused 10:15 by 1, was upcoming"]

    wait_until("10:00")
    expect excuse(sue, storm, range("10:00")).status() == 409
    wait_until("10:01")
    expect excuse(sue, storm, range("10:00")).int_at("number") == 2
    expect deadlines(ann.get("/desks/public")) == ["advisory 12:00"]
    wait_until("11:55")
    expect issue(ann, storm).int_at("number") == 1
    expect totals(ann) == Tally { on_time: 1, excused: 2 }
    expect entries(ann) == ["excused 10:00 by 2, was missing", "excused 10:15 by 1, was upcoming"]

    paths: List<Text> = [storm, "{storm}/excuses", record_path]
    before = paths.map(path => ann.get(path).body)
    kill()
    start([])
    expect paths.map(path => ann.get(path).body) == before
  })
}

test "a change outside the range stays owed, at its own deadline" {
  with_server(() => {
    (ann, sue) = open_supervised_center()
    storm = mistyped_storm(ann)
    wait_until("09:50")
    _ = log_position(ann, storm, position(45, 0))
    wait_until("10:20")
    expect excuse(sue, storm, specials("10:16", "10:35")).status() == 409
    expect excuse(sue, storm, specials("10:15", "10:16")).int_at("count") == 1
    expect entries(ann) == ["missing 10:00, owed", "excused 10:15 by 1, was missing"]
    expect deadlines(ann.get(storm)) == ["advisory 10:00", "special advisory 10:35"]
    expect changes(ann.get(storm)) == ["landfall 10:35"]

    wait_until("10:30")
    met = issue(ann, storm, special())
    expect met.text_at("met.0.due") == today("10:35") and met.int_at("met.0.minutes_late") == 0
  })
}

test "an excuse doesn't cover a later special, even one that's due in the same minute" {
  with_server(() => {
    (ann, sue) = open_supervised_center()
    storm = open_storm(ann, "Alfred", 45, 600)
    wait_until("09:15")
    _ = log_position(ann, storm, position(45, 0))
    expect excuse(sue, storm, specials("09:00", "23:00")).int_at("count") == 1
    _ = log_position(ann, storm, position(10, 0))
    expect changes(ann.get(storm)) == ["rapid_weakening 10:00"]

    wait_until("10:05")
    _ = issue(ann, storm, special())
    expect entries(ann) == ["late 10:00", "excused 10:00 by 1, was upcoming"]
  })
}

// ## Revoking excuses

test "what was late is late again once its excuse is revoked, and can be excused anew" {
  with_server(() => {
    (ann, sue) = open_supervised_center()
    storm = closed_late_storm(ann)
    _ = excuse(log_in("chief"), storm, range("12:00"))
    wait_until("13:05")
    expect revoke(ann, storm, 1).status() == 403
    expect revoke(sue, storm, 2).status() == 404 and revoke(sue, "/storms/none", 1).status() == 404
    expect sue.post("{storm}/excuses/1/revoke", `{"reason": " "}`).status() == 400

    revoked = revoke(sue, storm, 1)
    expect revoked.status() == 200 and revoked.text_at("revoked_at") == today("13:05")
    expect revoked.text_at("revoked_by") == "sue" and revoked.text_at("logged_by") == "chief"
    expect revoked.text_at("revoke_reason") == "A mistake."
    expect revoked.text_at("reason") == "An outage." and revoked.int_at("count") == 1
    expect totals(ann) == Tally { late: 1 }
    again = revoke(sue, storm, 1)
    expect again.status() == 409 and again.text_at("error") == "already_revoked"

    anew = excuse(sue, storm, range("12:00"))
    expect anew.int_at("number") == 2 and entries(ann) == ["excused 12:00 by 2, was late"]
    expect ann.get("{storm}/excuses").json_at("excuses") == "[{revoked.body},{anew.body}]"
  })
}

test "no bulletin meets an excused deadline, and once revoked it's missing but isn't owed" {
  with_server(() => {
    (ann, sue) = open_supervised_center()
    storm = open_storm(ann, "Alfred", 45, 600)
    wait_until("12:30")
    _ = excuse(sue, storm, range("12:00"))
    wait_until("12:35")
    backdated = issue(ann, storm, bulletin("advisory").put("issued_at", today("11:55")))
    expect backdated.int_at("met.size") == 0

    wait_until("12:40")
    expect revoke(sue, storm, 1).status() == 200
    expect entries(ann) == ["missing 12:00"]
    expect deadlines(ann.get("/desks/public")) == ["advisory 18:00"]
    expect excuse(sue, storm, range("12:00")).int_at("count") == 1
  })
}

// Its landfall is logged at 09:15, and the special of 10:00 is called off at 09:20.
fn called_off_storm(ann: TestClient, sue: TestClient) -> Text {
  storm = open_storm(ann, "Alfred", 45, 600)
  wait_until("09:15")
  _ = log_position(ann, storm, position(45, 0))
  wait_until("09:20")
  expect excuse(sue, storm, specials("10:00")).status() == 201
  storm
}

test "a special that was called off is owed again, if that's revoked by its deadline" {
  with_server(() => {
    (ann, sue) = open_supervised_center()
    storm = called_off_storm(ann, sue)
    wait_until("10:00")
    expect revoke(sue, storm, 1).status() == 200
    expect changes(ann.get(storm)) == ["landfall 10:00"] and entries(ann) == []
  })
}

test "it's owed alongside newer changes, and a special that went out meanwhile doesn't meet it" {
  with_server(() => {
    (ann, sue) = open_supervised_center()
    storm = called_off_storm(ann, sue)
    expect issue(ann, storm, special()).int_at("met.size") == 0
    _ = log_position(ann, storm, position(10, 0))
    expect revoke(sue, storm, 1).status() == 200
    expect changes(ann.get(storm)) == ["landfall 10:00", "rapid_weakening 10:05"]
  })
}

test "it's too late to revoke once the special's deadline has passed, or its type has ended" {
  with_server(() => {
    (ann, sue) = open_supervised_center()
    storm = called_off_storm(ann, sue)

    // A final, and then a reopening. They may come in the same minute as the excuse.
    (ended, reopened, revoked): (Str?, Str?, Str) = each(
      (none, none, "10:01"),
      ("09:30", none, "09:40"),
      ("09:30", "09:35", "09:40"),
      ("09:20", "09:20", "09:20"),
    )

    if ended is some(clock) {
      wait_until(clock)
      expect issue(ann, storm, final("advisory", "storm")).status() == 201
    }

    if reopened is some(clock) {
      wait_until(clock)
      back = json.object().object("position", position(45, 0)).finish()
      expect ann.post("{storm}/reopen", back).status() == 200
    }

    wait_until(revoked)
    refusal = revoke(sue, storm, 1)
    expect refusal.status() == 409 and refusal.text_at("error") == "too_late"
    expect entries(ann) == ["excused 10:00 by 1, was upcoming"] and changes(ann.get(storm)) == []
    expect not ann.get("{storm}/excuses").contains("revoked_at")
  })
}

test "a revocation that's too late for a special leaves the excuse's past lapses excused too" {
  with_server(() => {
    (ann, sue) = open_supervised_center(handover_json)
    storm = open_storm(ann, "Alfred", 45, 600)
    wait_until("09:15")
    _ = log_position(ann, storm, position(45, 0))
    wait_until("10:10")
    expect issue(ann, storm, special()).int_at("met.0.minutes_late") == 10
    wait_until("10:15")
    _ = log_position(ann, storm, position(80, 0))
    wait_until("10:20")
    expect excuse(sue, storm, specials("10:00", "11:00")).int_at("count") == 2

    wait_until("11:01")
    refusal = revoke(sue, storm, 1)
    expect refusal.status() == 409 and refusal.text_at("error") == "too_late"
    expect totals(ann) == Tally { excused: 2 }
  })
}

test "when two excuses race a late bulletin, the deadline is excused just once" {
  with_server(() => {
    (ann, sue) = open_supervised_center()
    chief = log_in("chief")
    storm = open_storm(ann, "Alfred", 45, 600)
    wait_until("12:30")
    replies = simulate(only: [], () => tasks.map_index(3, index => match index {
      0 => issue(ann, storm)
      1 => excuse(sue, storm, range("12:00"))
      else => excuse(chief, storm, range("12:00"))
    }))

    expect replies.map(reply => reply.status()).sorted() == [201, 201, 409]
    was = if replies[0].int_at("met.size") == 1 { "late" } else { "missing" }
    expect entries(ann) == ["excused 12:00 by 1, was {was}"]
  })
}

test "whatever fails, an excuse and a revocation that are sent at once and retried each happen once" {
  with_server(() => {
    (ann, sue) = open_supervised_center()
    storm = open_storm(ann, "Alfred", 70, 150)
    wait_until("11:10")
    _ = excuse(sue, storm, range("10:00"))
    excuser = sue.with_header("idempotency-key", "excuse")
    revoker = sue.with_header("idempotency-key", "revoke")
    _ = simulate(() => tasks.map_index(2, index => {
      if index == 0 { excuse(excuser, storm, range("11:00")) } else { revoke(revoker, storm, 1) }
    }))

    expect excuse(excuser, storm, range("11:00")).int_at("number") == 2
    expect revoke(revoker, storm, 1).status() == 200
    expect entries(ann) == ["missing 10:00", "excused 11:00 by 2, was missing"]
  })
}

// ## When the neighbor accepted

test "a deadline that passed between the acceptance and its logging is in the record as released" {
  with_server(() => {
    ann = open_center(handover_json)
    storm = offered_storm(log_in("chief"))
    wait_until("12:40")
    clock = each("11:30", "12:00")
    expect accept(ann, storm, 1, clock).status() == 200

    record = ann.get(record_path)
    expect totals(ann) == Tally { released: 1 }
    expect record.json_at("by_desk.public") == record.json_at("totals")
    expect record.json_at("lapses.0")
      == json.object()
        .put("status", "released")
        .put("due", today("12:00"))
        .put("storm_id", storm.trim_prefix("/storms/"))
        .put("storm", "Alfred")
        .put("desk", "public")
        .put("bulletin_type", "advisory")
        .put("kind", "routine")
        .put("count", 1)
        .put("last_due", today("12:00"))
        .put("handover", 1)
        .put("accepted_at", today(clock))
        .put("logged_at", today("12:40"))
        .put("logged_by", "ann")
        .finish()

    kill()
    start([])
    back = json.object().object("position", position(45, 600)).put("from_center", "nadi").finish()
    expect not ann.post("{storm}/reopen", back).json_at("handovers.1").contains("accepted_at")
    expect ann.get(record_path).body == record.body
  })
}

test "an acknowledgement releases a deadline only if it had passed when that was logged" {
  with_server(() => {
    ann = open_center(handover_json)
    storm = offered_storm(ann)
    (logged, released) = each(("12:00", 0), ("12:01", 1))
    wait_until(logged)
    expect accept(ann, storm, 1, "11:30").status() == 200
    wait_until("23:00")
    expect totals(ann) == Tally { released }
  })
}

test "a special is missing or released once, by its earliest change" {
  with_server(() => {
    ann = open_center(handover_json)
    storm = offered_storm(ann)
    _ = log_position(ann, storm, position(45, 0))
    wait_until("10:30")
    expect changes(log_position(ann, storm, position(80, 0)))
      == ["landfall 10:45", "rapid_strengthening 11:15"]

    wait_until("11:30")
    (clock, status) = each(("10:00", "released"), ("10:45", "released"), ("10:46", "missing"))
    expect accept(ann, storm, 1, clock).status() == 200
    expect entries(ann) == ["{status} 10:45"]
  })
}

test "an acknowledgement doesn't release a deadline while it's excused" {
  with_server(() => {
    (ann, sue) = open_supervised_center(handover_json)
    storm = offered_storm(ann)
    wait_until("18:30")
    _ = excuse(sue, storm, range("12:00"))
    expect accept(ann, storm, 1, "11:30").status() == 200
    expect entries(ann) == ["excused 12:00 by 1, was missing", "released 18:00"]
    expect refusal_of(excuse(sue, storm, range("18:00"))) == "409 nothing_to_excuse"
    expect revoke(sue, storm, 1).status() == 200
    expect entries(ann) == ["released 12:00", "released 18:00"]
  })
}

// ## Excuses that are revoked, for a type that has ended

// An hourly storm that's offered at 09:30. Its deadlines from 10:00 to 12:00 are excused at 12:10.
fn excused_storm(ann: TestClient, sue: TestClient) -> Text {
  storm = open_storm(ann, "Alfred", 70, 600)
  wait_until("09:30")
  _ = offer(ann, storm, "nadi")
  wait_until("12:10")
  expect excuse(sue, storm, range("10:00", "12:00")).int_at("count") == 3
  storm
}

test "a deadline from after its type ended is released once its excuse is revoked" {
  with_server(() => {
    (ann, sue) = open_supervised_center(with_faster_cycle())
    storm = excused_storm(ann, sue)
    (is_handover, is_revoked_first) = (each(true, false), each(false, true))
    wait_until("12:15")
    if is_revoked_first { expect revoke(sue, storm, 1).status() == 200 }
    wait_until("12:20")
    if is_handover {
      expect accept(ann, storm, 1, "11:00").status() == 200
    } else {
      expect issue(ann, storm, dated("10:20").put("final_for", "storm")).status() == 201
    }

    wait_until("12:30")
    if not is_revoked_first {
      expect totals(ann) == Tally { excused: 3 }
      expect revoke(sue, storm, 1).status() == 200
    }

    restart()
    expect entries(ann) == ["missing 10:00", "released 11:00 to 12:00"]
    expect totals(ann) == Tally { missing: 1, released: 2 }
    shown = json.decode<Season>(ann.get(record_path).body).lapses[1]
    expect shown.logged_at.map(clock_of) == "12:20" and shown.logged_by == "ann"
    if is_handover {
      expect shown.handover == 1 and shown.accepted_at.map(clock_of) == "11:00"
    } else {
      expect shown.number == 1 and shown.issued_at.map(clock_of) == "10:20"
    }

    expect refusal_of(excuse(sue, storm, range("11:00", "12:00"))) == "409 nothing_to_excuse"
    expect excuse(sue, storm, range("10:00", "12:00")).int_at("count") == 1
  })
}

test "it's released by what ended its own type, whatever ends the storm afterward" {
  with_server(() => {
    (ann, sue) = open_supervised_center(two_types())
    storm = offered_storm(ann)
    warn_at(ann, storm, "10:00")
    lift_at(ann, storm, "12:10")
    for type_id in ["advisory", "coastal"] { _ = excuse(sue, storm, range("12:00", none, type_id)) }
    expect issue(ann, storm, dated("11:00", "coastal").put("final_for", "series")).status() == 201
    expect revoke(sue, storm, 1).status() == 200 and revoke(sue, storm, 2).status() == 200
    expect entries(ann) == ["missing 12:00", "released 12:00"]

    wait_until(each("12:10", "12:20"))
    expect accept(ann, storm, 1, "11:00").status() == 200
    _ = reopen_at(ann, storm, "13:00", 45)
    wait_until("18:10")
    _ = excuse(sue, storm, range("18:00"))
    _ = revoke(sue, storm, 3)
    expect entries(ann) == ["released 12:00", "released 12:00", "missing 18:00"]
    record = ann.get(record_path)
    expect record.int_at("lapses.0.handover") == 1 and record.int_at("lapses.1.number") == 1
  })
}

// ## Every route

// Everyone at the center shares its data, so these "customers" are just sets of staff.
fn set_up_staff(name: Str) -> Customer {
  chief = log_in("chief")
  _ = chief.put("/rulebook", model_rulebooks[2])
  _ = chief.put("/rulebook", model_rulebooks[0])
  _ = hire(chief, name, "forecaster")
  leaver_id = hire(chief, "{name}2", "forecaster").text_at("id")
  _ = chief.put("/staff/{leaver_id}/access", `{"is_disabled": false}`)
  leaver = log_in("{name}2")
  _ = chief.put("/staff/{leaver_id}/access", `{"is_disabled": true}`)

  password =
    json.object().put("old_password", "{name} password").put("new_password", "{name} password")
  forecaster = as_user(name).with_login(log_in(name).put("/me/password", password.finish()))
  new_storm = json.object().put("name", name).put("season", "2026-27").put("from_center", "nadi")
  opened = forecaster.post("/storms", new_storm.object("position", position(40, 100)).finish())
  storm = "/storms/{opened.text_at("id")}"
  _ = forecaster.put("{storm}/warnings/north", `{"level": "warning"}`)
  _ = log_position(forecaster, storm, position(70, 0))
  _ = issue(forecaster, storm, special())
  _ = forecaster.post("{storm}/bulletins/1/corrections", `{"reason": "A typo."}`)
  _ = forecaster.delete("{storm}/warnings/north")
  _ = offer(forecaster, storm, "nadi")
  _ = forecaster.post("{storm}/handovers/2/cancel", "")
  _ = offer(forecaster, storm, "nadi")
  _ = forecaster.post(
    "{storm}/handovers/3/acknowledge",
    json.object().put("contact", "Mere").put("accepted_at", "{Clock.now()}").finish(),
  )
  _ = forecaster.post(
    "{storm}/reopen",
    json.object().object("position", position(40, 900)).finish(),
  )
  _ = forecaster.put("{storm}/warnings/north", `{"level": "watch"}`)
  _ = issue(forecaster, open_storm(forecaster, "{name} II"), final("advisory", "storm"))
  _ = offer(forecaster, storm, "nadi")
  _ = forecaster.get("/desks/public")
  _ = forecaster.get(record_path)
  wait(7h)
  _ = issue(forecaster, storm)
  _ = excuse(chief, storm, range("00:00").put("last_due", "2028-01-01T00:00:00Z"))
  _ = revoke(chief, storm, 1)
  _ = excuse(chief, storm, specials("00:00").put("last_due", "2028-01-01T00:00:00Z"))
  _ = forecaster.get("{storm}/excuses")
  Customer {
    people: [chief, forecaster],
    refused: [
      (forecaster, "PUT /rulebook"),
      (forecaster, "POST /storms/:id/excuses"),
      (forecaster, "POST /storms/:id/excuses/:number/revoke"),
      (forecaster, "/staff/*"),
      (leaver, "/* except /login /healthz"),
    ],
  }
}

test "strangers and disabled staff are refused everywhere, and forecasters manage nothing" {
  set_time_limit(5m)
  access_test.run(with_server, set_up_staff, [:shared("/*")])
}

test "no sequence of requests breaks a rule, panics or gets a 500" (seed: request_search.Seed) {
  set_time_limit(5m)
  request_search.run(with_server, seed, set_up_staff, requests: 150)
}
