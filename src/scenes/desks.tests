// What each desk sees.
import server/scenarios { wait }
import /src/main { with_server }
import /src/rulebook { BulletinType }
import ./replies { deadlines, record_path }
import ./rulebooks { inshore_coastal, paced_advisory, paced_types }
import ./steps { issue, open_center, open_storm, set_rules }

with scenarios

test "each desk sees its own deadlines, soonest first" {
  with_server(() => {
    ann = open_center(paced_types)
    expect deadlines(ann.get("/desks/marine")) == []
    _ = open_storm(ann, "Alfred", land_km: 100)
    wait(4h)
    _ = open_storm(ann, "Bianca", wind_kt: 70)

    desks = ann.get("/desks")
    expect desks.text_at("desks.0.desk") == "marine"
    expect deadlines(desks, "desks.0.deadlines") == ["coastal 09:30"]
    expect deadlines(desks, "desks.1.deadlines") == ["advisory 12:00", "advisory 16:00"]
    expect ann.get("/desks/pulbic").status() == 404
  })
}

test "a deadline that passes stays on the desk, beside the next one" {
  with_server(() => {
    ann = open_center(paced_types)
    _ = open_storm(ann, "Alfred")
    wait(3h)
    expect ann.get("/desks/public").json_at("deadlines.0.is_overdue") == "false"
    wait(1m)
    desk = ann.get("/desks/public")
    expect deadlines(desk) == ["advisory 12:00"]
      and desk.json_at("deadlines.0.is_overdue") == "true"
    expect desk.text_at("deadlines.0.next_due") == "2027-03-01T18:00:00.000Z"
  })
}

test "a type that moves to another desk takes what's overdue along, but not what's on record" {
  with_server(() => {
    ann = open_center(paced_types)
    storm = open_storm(ann, "Alfred")
    wait(9h + 10m)
    _ = issue(ann, storm)
    wait(7h)
    set_rules([BulletinType { ..paced_advisory, desk: "night" }, inshore_coastal])

    expect deadlines(ann.get("/desks/night")) == ["advisory 00:00"]
    expect ann.get("/desks/public").status() == 404
    record = ann.get(record_path)
    expect record.json_at("by_desk.public")
      == `{"on_time":0,"late":1,"missing":1,"released":0,"excused":0}`
    expect record.json_at("by_desk.night")
      == `{"on_time":0,"late":0,"missing":1,"released":0,"excused":0}`
    expect issue(ann, storm).text_at("desk") == "night"
  })
}
