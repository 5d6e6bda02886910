// Neighbors' areas, and passing storms between centers. releases.tests has what a handover
// releases.
import json
import tasks
import server/scenarios { move_clock, wait }
import /src/area { Bounds, Neighbor }
import /src/main { with_server }
import /src/model { Tally }
import /src/rulebook { BulletinType }
import /src/sudden { SpecialRule }
import ./replies { deadlines, entries, record_path, refusal_of, totals }
import ./rulebooks { advisory, alert_advisory, nadi, reunion }
import ./steps {
  acknowledge, cancel, final, issue, log_in, log_position, new_staff, offer, offered_storm,
  open_center, open_storm, position, post_storm, put_rules, restart, special, today, wait_until,
  warn,
}

with scenarios

const border_advisory = BulletinType {
  ..advisory,
  special: SpecialRule { within_minutes: 60, on_area_change: true },
}

// ## Areas

test "crossing into a neighbor's area calls for a special, and ends nothing" {
  with_server(() => {
    ann = open_center([border_advisory])
    storm = open_storm(ann, "Alfred")
    expect not ann.get(storm).contains("in_area_of")
    crossed = log_position(ann, storm, position(40, 900, longitude: 160))
    expect crossed.text_at("in_area_of") == "nadi"
    expect deadlines(crossed) == ["special advisory 10:00", "advisory 12:00"]

    _ = issue(ann, storm, special())
    expect deadlines(log_position(ann, storm, position(40, 900, longitude: -179)))
      == ["advisory 12:00"]
  })
}

test "each box of a neighbor's area counts, and the first neighbor has an overlap" {
  with_server(() => {
    ann = new_staff("ann", "forecaster")
    second_box = Bounds { south: -20, north: -10, west: 80, east: 100 }
    neighbors = [Neighbor { ..nadi, area: nadi.area + [second_box] }, reunion]
    expect put_rules(log_in("chief"), [border_advisory], neighbors).status() == 200
    storm = open_storm(ann, "Alfred")
    for (longitude, center, is_crossing) in [
      (95, "nadi", true),
      (85, "nadi", false),
      (170, "nadi", false),
      (79, "reunion", true),
    ] {
      moved = log_position(ann, storm, position(40, 900, longitude))
      expect moved.text_at("in_area_of") == center and moved.contains("area_change") == is_crossing
      expect ann.get("/handovers").text_at("needed.0.center") == center
      _ = issue(ann, storm, special())
    }
  })
}

// ## Offers and answers

test "bulletins are owed until a handover is acknowledged, and what was missed stays on record" {
  with_server(() => {
    ann = open_center([border_advisory])
    storm = open_storm(ann, "Alfred")
    _ = log_position(ann, storm, position(40, 900, longitude: 165))
    _ = issue(ann, storm, special())
    expect ann.get("/handovers").text_at("needed.0.center") == "nadi"
    expect acknowledge(ann, storm, 1).status() == 404

    expect deadlines(offer(ann, storm, "nadi")) == ["advisory 12:00"]
    waiting = ann.get("/handovers")
    expect waiting.int_at("needed.size") == 0 and waiting.int_at("waiting.0.handover.number") == 1

    wait_until("13:00")
    done = acknowledge(ann, storm, 1)
    expect done.text_at("status") == "handed_over" and deadlines(done) == []
    expect done.text_at("handovers.0.contact") == "Mere"
    wait(24h)
    expect totals(ann).missing == 1
    expect ann.get("/handovers").body == `{"needed":[],"waiting":[]}`
  })
}

test "a handover is still needed if the offer went to another neighbor" {
  with_server(() => {
    ann = open_center([border_advisory])
    storm = open_storm(ann, "Alfred")
    _ = log_position(ann, storm, position(40, 900, longitude: 165))
    _ = offer(ann, storm, "reunion")
    outstanding = ann.get("/handovers")
    expect outstanding.text_at("needed.0.center") == "nadi"
    expect outstanding.text_at("waiting.0.handover.center") == "reunion"
  })
}

test "a canceled handover can't be acknowledged, even after another is offered" {
  with_server(() => {
    ann = open_center([border_advisory])
    storm = open_storm(ann, "Alfred")
    expect refusal_of(offer(ann, storm, "miami")) == "409 unknown_center"
    expect offer(ann, storm, "nadi").status() == 201
    expect refusal_of(offer(ann, storm, "reunion")) == "409 handover_pending"
    expect deadlines(cancel(ann, storm, 1)) == ["advisory 12:00"]
    expect offer(ann, storm, "reunion").status() == 201
    expect refusal_of(acknowledge(ann, storm, 1)) == "409 not_pending"
    expect deadlines(ann.get(storm)) == ["advisory 12:00"]
  })
}

test "when a final bulletin races an acknowledgement, just one of them closes the storm" {
  with_server(() => {
    ann = open_center([border_advisory])
    storm = open_storm(ann, "Alfred")
    _ = offer(ann, storm, "nadi")
    statuses = simulate(only: [], () => tasks.map_index(2, index => {
      if index == 0 {
        acknowledge(ann, storm, 1).status()
      } else {
        issue(ann, storm, final("advisory", "storm")).status()
      }
    }))

    closed = ann.get(storm)
    outcome = (statuses, closed.text_at("status"), closed.text_at("handovers.0.status"))
    expect outcome == ([200, 409], "handed_over", "acknowledged")
      or outcome == ([409, 201], "finalized", "canceled")
  })
}

test "a storm can be opened as a handover from a neighbor" {
  with_server(() => {
    ann = open_center([border_advisory])
    opened = post_storm(ann, "Freddy", position(40, 900), from_center: "nadi")
    expect opened.text_at("handovers.0.center") == "nadi"
      and deadlines(opened) == ["advisory 12:00"]
  })
}

// ## When the neighbor accepted

test "an acknowledgement that gives no time was accepted when it's logged" {
  with_server(() => {
    ann = open_center([alert_advisory])
    storm = offered_storm(ann)
    expect not ann.get(storm).contains("accepted_at")
    expect not ann.get("/handovers").contains("accepted_at")

    wait_until("11:20")
    done = acknowledge(ann, storm, 1)
    expect done.text_at("handovers.0.accepted_at") == today("11:20")
    expect done.text_at("handovers.0.answered_at") == today("11:20")
  })
}

test "a handover shows when it was accepted, and also when that was logged and by whom" {
  with_server(() => {
    ann = open_center([alert_advisory])
    storm = offered_storm(log_in("chief"))
    wait_until("11:20")
    done = acknowledge(ann, storm, 1, today("11:05:40"))
    expect done.text_at("status") == "handed_over" and deadlines(done) == []
    expect done.text_at("handovers.0.accepted_at") == today("11:05")
    expect done.text_at("handovers.0.answered_at") == today("11:20")
    expect done.text_at("handovers.0.answer_logged_by") == "ann"

    wait_until("12:30")
    expect entries(ann) == []
    restart()
    expect entries(ann) == [] and ann.get(storm).body == done.body
  })
}

test "a handover can't be accepted in the future or before its offer, but can in the same minute" {
  with_server(() => {
    ann = open_center([alert_advisory])
    storm = offered_storm(ann)
    wait_until("11:20")
    waiting = ann.get(storm)
    expect refusal_of(acknowledge(ann, storm, 1, today("11:21"))) == "400 in_the_future"
    expect refusal_of(acknowledge(ann, storm, 1, today("09:59"))) == "409 before_offer"
    expect ann.get(storm).body == waiting.body
    expect waiting.text_at("handovers.0.status") == "offered"
    expect deadlines(waiting) == ["advisory 12:00"]
    expect acknowledge(ann, storm, 1, today(each("10:00", "11:20:59"))).status() == 200
  })
}

test "a deadline from before the neighbor accepted is missing" {
  with_server(() => {
    ann = open_center([alert_advisory])
    storm = offered_storm(ann)
    wait_until("12:40")
    expect acknowledge(ann, storm, 1, today(each("12:30", "12:01"))).status() == 200
    expect deadlines(ann.get("/desks/public")) == []
    expect entries(ann) == ["missing 12:00"]
    expect ann.get(record_path).json_at("lapses.0.is_still_owed") == "false"
  })
}

test "a handover can't be accepted before a bulletin, but can before a position or a warning" {
  with_server(() => {
    ann = open_center([alert_advisory])
    storm = offered_storm(ann)
    wait_until("11:40")
    _ = issue(ann, storm)
    wait_until("11:50")
    expect log_position(ann, storm, position(45, 650)).status() == 201
    expect warn(ann, storm, :watch).status() == 200
    wait_until("11:55")
    expect refusal_of(acknowledge(ann, storm, 1, today("11:39"))) == "409 not_last"
    expect refusal_of(acknowledge(ann, storm, 1, today("09:59"))) == "409 before_offer"
    expect acknowledge(ann, storm, 1, today("11:40")).status() == 200
    expect totals(ann) == Tally { on_time: 1 }
  })
}

test "the time is checked against the offer that's answered, and only if that's waiting" {
  with_server(() => {
    ann = open_center([alert_advisory])
    storm = offered_storm(ann)
    wait_until("10:30")
    expect cancel(ann, storm, 1).status() == 200
    wait_until("11:00")
    expect offer(ann, storm, "nadi").status() == 201
    wait_until("11:20")
    expect refusal_of(acknowledge(ann, storm, 1, today("10:15"))) == "409 not_pending"
    expect refusal_of(acknowledge(ann, storm, 2, today("10:15"))) == "409 before_offer"
    expect refusal_of(acknowledge(ann, storm, 1, today("11:21"))) == "409 not_pending"
    expect acknowledge(ann, storm, 3, today("11:21")).status() == 404
    expect acknowledge(ann, "/storms/none", 1, today("11:21")).status() == 404

    done = acknowledge(ann, storm, 2, today("11:10"))
    expect done.text_at("handovers.1.accepted_at") == today("11:10")
    expect not done.json_at("handovers.0").contains("accepted_at")
  })
}

test "an offer, a cancellation and a storm that we take over can't be dated" {
  with_server(() => {
    ann = open_center([alert_advisory])
    storm = offered_storm(ann)
    wait_until("10:30")
    dated = json.object().put("accepted_at", today("10:15"))
    canceled = ann.post("{storm}/handovers/1/cancel", dated.finish())
    expect canceled.text_at("handovers.0.answered_at") == today("10:30")
    expect ann.post("{storm}/handovers", dated.put("center", "nadi").finish()).status() == 400
    taken = dated.put("name", "Freddy").put("season", "2026-27").put("from_center", "nadi")
    expect ann.post("/storms", taken.object("position", position(40, 900)).finish()).status() == 400
  })
}

test "a handover isn't accepted before its offer, even if the clock is set back" {
  with_server(() => {
    ann = open_center([alert_advisory])
    storm = offered_storm(ann)
    move_clock(-90m)
    expect refusal_of(acknowledge(ann, storm, 1)) == "409 before_offer"

    // It's now before the storm was opened, but there's no bulletin to be in the way.
    _ = cancel(ann, storm, 1)
    _ = offer(ann, storm, "nadi")
    expect acknowledge(ann, storm, 2).text_at("handovers.1.accepted_at") == today("08:30")
  })
}

test "when a bulletin races an acknowledgement that's dated before it, just one is accepted" {
  with_server(() => {
    ann = open_center([alert_advisory])
    storm = offered_storm(ann)
    wait_until("12:30")
    replies = simulate(only: [], () => tasks.map_index(2, index => {
      if index == 0 { acknowledge(ann, storm, 1, today("11:30")) } else { issue(ann, storm) }
    }))

    if replies[0].status() == 200 {
      expect refusal_of(replies[1]) == "409 storm_closed" and entries(ann) == ["released 12:00"]
    } else {
      expect refusal_of(replies[0]) == "409 not_last" and entries(ann) == ["late 12:00"]
    }
  })
}

test "whatever fails, an acknowledgement that's retried saves each deadline once" {
  with_server(() => {
    ann = open_center([alert_advisory])
    storm = offered_storm(ann)
    wait_until("18:30")
    client = ann.with_header("idempotency-key", "acknowledge")
    _ = simulate(() => acknowledge(client, storm, 1, today("15:00")))

    expect acknowledge(client, storm, 1, today("15:00")).status() == 200
    expect entries(ann) == ["missing 12:00", "released 18:00"]
  })
}
