// What each desk sees.
import server/scenarios
import /src/main { with_server }
import /src/model { Tally }
import /src/rulebook { BulletinType }
import ./replies { deadlines, totals }
import ./rulebooks { inshore_coastal, paced_advisory, paced_types }
import ./steps { issue, open_center, open_storm, set_rules, today, wait_until }

with scenarios

test "each desk sees its own deadlines, soonest first" {
  with_server(() => {
    ann = open_center(paced_types)
    expect deadlines(ann.get("/desks/marine")) == []
    _ = open_storm(ann, "Alfred", land_km: 100)
    wait_until("13:00")
    _ = open_storm(ann, "Bianca", wind_kt: 70)

    desks = ann.get("/desks")
    expect desks.text_at("desks.0.desk") == "marine"
    expect deadlines(desks, "desks.0.deadlines") == ["coastal 09:30"]
    expect deadlines(desks, "desks.1.deadlines") == ["advisory 12:00", "advisory 16:00"]
    expect ann.get("/desks/pulbic").status() == 404
  })
}

test "a deadline that passes stays on the desk, beside the next one" {
  with_server(() => {
    ann = open_center(paced_types)
    _ = open_storm(ann, "Alfred")
    wait_until("12:00")
    expect ann.get("/desks/public").json_at("deadlines.0.is_overdue") == "false"
    wait_until("12:01")
    desk = ann.get("/desks/public")
    expect deadlines(desk) == ["advisory 12:00"]
      and desk.json_at("deadlines.0.is_overdue") == "true"
    expect desk.text_at("deadlines.0.next_due") == today("18:00")
  })
}

test "a type that moves to another desk takes what's overdue along, but not what's on record" {
  with_server(() => {
    ann = open_center(paced_types)
    storm = open_storm(ann, "Alfred")
    wait_until("18:10")
    _ = issue(ann, storm)
    wait_until("01:10", day: 2)
    set_rules([BulletinType { ..paced_advisory, desk: "night" }, inshore_coastal])

    expect deadlines(ann.get("/desks/night")) == ["advisory 00:00"]
    expect ann.get("/desks/public").status() == 404
    expect totals(ann, "public") == Tally { late: 1, missing: 1 }
    expect totals(ann, "night") == Tally { missing: 1 }
    expect issue(ann, storm).text_at("desk") == "night"
  })
}
