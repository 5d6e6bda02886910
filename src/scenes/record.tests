// A season's record of late and missing bulletins.
import tasks
import server/scenarios { kill, move_clock, start, wait }
import /src/main { with_server }
import /src/model { Tally }
import /src/rulebook { BulletinType }
import ./replies { deadlines, record_path, totals }
import ./rulebooks {
  advisory, alert_advisory, inshore_coastal, paced_advisory, paced_types, shipping, when_severe,
}
import ./steps {
  final, issue, log_in, log_position, open_center, open_storm, position, put_rules, wait_until,
}

with scenarios

test "the record has what was late, what was skipped and what's still overdue" {
  with_server(() => {
    ann = open_center(paced_types)
    storm = open_storm(ann, "Alfred")
    wait_until("12:00")
    _ = issue(ann, storm)
    wait_until("06:07", day: 2)
    _ = issue(ann, storm)
    wait_until("12:07", day: 2)

    record = ann.get(record_path)
    expect totals(ann) == Tally { on_time: 1, late: 1, missing: 3 }
    expect totals(ann, "public") == totals(ann)
    expect deadlines(record, "lapses") == ["advisory 18:00", "advisory 06:00", "advisory 12:00"]
    expect record.text_at("lapses.0.status") == "missing" and record.int_at("lapses.0.count") == 2
    expect record.json_at("lapses.0.is_still_owed") == "false"
    expect record.int_at("lapses.1.minutes_late") == 7 and record.int_at("lapses.1.number") == 2
    expect record.json_at("lapses.2.is_still_owed") == "true"

    page = ann.get("{record_path}?from=1&limit=1")
    expect deadlines(page, "lapses") == ["advisory 06:00"] and page.int_at("next") == 2
    expect ann.get("{record_path}?from=9").int_at("lapses.size") == 0
    expect ann.get("/seasons/2026/record").status() == 404
  })
}

test "a final bulletin doesn't wipe out what another desk had missed" {
  with_server(() => {
    ann = open_center([alert_advisory, shipping])
    storm = open_storm(ann, "Alfred")
    _ = log_position(ann, storm, position(40, 0))
    wait_until("01:00", day: 2)
    _ = issue(ann, storm, final("shipping", "storm"))
    wait(48h)

    record = ann.get(record_path)
    expect totals(ann, "public") == Tally { missing: 4 }
    expect totals(ann, "marine") == Tally { late: 1 }
    expect deadlines(record, "lapses")[0] == "special advisory 09:45"
  })
}

test "whatever fails, a bulletin that's retried saves each missed deadline once" {
  with_server(() => {
    ann = open_center(paced_types)
    storm = open_storm(ann, "Alfred")
    wait_until("01:00", day: 2)
    client = ann.with_header("idempotency-key", "final")
    _ = simulate(() => issue(client, storm, final("advisory", "storm")))

    expect issue(client, storm, final("advisory", "storm")).int_at("number") == 1
    expect totals(ann) == Tally { late: 1, missing: 2 }
  })
}

test "a rulebook, a position and a late bulletin that arrive together all take effect" {
  with_server(() => {
    ann = open_center(paced_types)
    chief = log_in("chief")
    storm = open_storm(ann, "Alfred")
    wait_until("18:10")
    faster = when_severe(paced_advisory, every_minutes: 120)
    statuses = simulate(only: [], () => tasks.map_index(3, index => match index {
      0 => put_rules(chief, [faster, inshore_coastal]).status()
      1 => log_position(ann, storm, position(64, 900)).status()
      else => issue(ann, storm).status()
    }))

    expect statuses == [200, 201, 201]
    expect deadlines(ann.get(storm)) == ["advisory 20:00"]
    expect ann.get(storm).int_at("deadlines.0.every_minutes") == 120
    expect totals(ann) == Tally { late: 1, missing: 1 }
  })
}

test "deadlines that pass while the server is down for a year are all counted" {
  with_server(() => {
    storm = open_storm(open_center([BulletinType { ..advisory, every_minutes: 1 }]), "Alfred")
    kill()
    move_clock(365 * 24h)
    start([])

    ann = log_in("ann")
    expect issue(ann, storm).int_at("met.0.minutes_late") == 0
    expect totals(ann).missing == 365 * 1_440 - 1
  })
}
