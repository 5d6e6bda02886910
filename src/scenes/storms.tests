// Opening, naming, following and reopening storms.
import server/scenarios
import /src/main { with_server }
import ./replies { deadlines, refusal_of, totals }
import ./rulebooks { advisory, paced_types }
import ./steps {
  acknowledge, final, issue, lift, log_in, log_position, offer, open_center, open_storm, position,
  post_storm, rename, reopen, today, wait_until, warn,
}

with scenarios

test "a new storm owes the bulletins that its position calls for" {
  with_server(() => {
    expect refusal_of(post_storm(log_in("chief"), "Alfred", position(40, 900))) == "409 no_rulebook"

    ann = open_center(paced_types)
    expect deadlines(ann.get(open_storm(ann, "Alfred"))) == ["advisory 12:00"]
    expect deadlines(ann.get(open_storm(ann, "Bianca", land_km: 300)))
      == ["coastal 09:30", "advisory 12:00"]

    expect ann.get("/storms").text_at("storms.0.name") == "Bianca"
    expect ann.get("/storms/none").status() == 404
    expect post_storm(ann, "Carl", position(301, 0)).status() == 400
    expect refusal_of(post_storm(ann, "Carl", position(40, 0).put("observed_at", today("09:30"))))
      == "400 in_the_future"
  })
}

test "a season has only one storm of each name" {
  with_server(() => {
    ann = open_center(paced_types)
    _ = open_storm(ann, "Alfred")
    depression = open_storm(ann, "05F")
    expect refusal_of(post_storm(ann, "ALFRED", position(40, 900))) == "409 name_taken"
    expect refusal_of(rename(ann, depression, "alfred")) == "409 name_taken"
    expect rename(ann, depression, "Bianca").text_at("name") == "Bianca"
  })
}

// ## Positions and warnings

test "a storm that strengthens keeps its deadline, and gains a bulletin as it nears land" {
  with_server(() => {
    ann = open_center(paced_types)
    wait_until("13:00")
    storm = open_storm(ann, "Alfred")
    wait_until("16:30")

    // The next time on the faster cycle is 20:00.
    stronger = log_position(ann, storm, position(64, 900))
    expect deadlines(stronger) == ["advisory 18:00"]
    expect stronger.int_at("deadlines.0.every_minutes") == 240
    expect deadlines(log_position(ann, storm, position(64, 250)))
      == ["advisory 18:00", "coastal 18:30"]

    // Moving away again doesn't end what has started.
    expect deadlines(log_position(ann, storm, position(30, 900)))
      == ["advisory 18:00", "coastal 18:30"]
  })
}

test "a position that's logged out of order only fills in the track" {
  with_server(() => {
    ann = open_center(paced_types)
    storm = open_storm(ann, "Alfred")
    stale = position(100, 0).put("observed_at", "2027-03-01T16:00:00+10:00")
    expect deadlines(log_position(ann, storm, stale)) == ["advisory 12:00"]
    track = ann.get("{storm}/positions")
    expect track.text_at("positions.0.observed_at") == today("06:00")
    expect track.int_at("positions.1.wind_kt") == 40
    expect track.text_at("positions.1.logged_by") == "ann"
  })
}

test "the highest warning in force sets the cycle" {
  with_server(() => {
    ann = open_center(paced_types)
    storm = open_storm(ann, "Alfred")
    expect deadlines(warn(ann, storm, :watch)) == ["advisory 12:00"]
    expect deadlines(warn(ann, storm, :warning, "south")) == ["advisory 10:00"]
    expect warn(ann, storm, :watch, "west").int_at("deadlines.0.every_minutes") == 60

    lifted = lift(ann, storm, "south")
    expect lifted.int_at("deadlines.0.every_minutes") == 360
    expect deadlines(lifted) == ["advisory 10:00"]
    expect lifted.json_at("warnings") == `{"north":"watch","west":"watch"}`
    expect lift(ann, storm, "south").status() == 404
  })
}

// ## Reopening

test "a storm that comes back goes on from its last number, and owed nothing meanwhile" {
  with_server(() => {
    ann = open_center([advisory])
    storm = open_storm(ann, "Alfred")
    _ = issue(ann, storm)
    _ = offer(ann, storm, "nadi")
    back = position(50, 900)
    expect refusal_of(reopen(ann, storm, back, from_center: "nadi")) == "409 storm_open"
    _ = acknowledge(ann, storm, 1)

    wait_until("15:00", day: 2)
    expect reopen(ann, storm, back, from_center: "miami").status() == 409
    reopened = reopen(ann, storm, back, from_center: "nadi")
    expect deadlines(reopened) == ["advisory 18:00"]
    expect reopened.text_at("handovers.1.status") == "received"
    expect refusal_of(acknowledge(ann, storm, each(1, 2))) == "409 not_pending"
    expect issue(ann, storm).int_at("number") == 2
    expect totals(ann).missing == 0
  })
}

test "a storm can't be reopened at a position that's older than its last" {
  with_server(() => {
    ann = open_center(paced_types)
    storm = open_storm(ann, "Alfred")
    _ = issue(ann, storm, final("advisory", "storm"))
    stale = position(40, 900).put("observed_at", today("08:59"))
    expect refusal_of(reopen(ann, storm, stale)) == "409 stale_position"
  })
}
