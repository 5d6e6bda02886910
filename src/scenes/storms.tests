// Opening, naming, following and reopening storms.
import server/scenarios { Reply }
import /src/main { with_server }
import /src/model { Tally }
import ./replies { deadlines, entries, record_path, refusal_of, totals }
import ./rulebooks { advisory, coastal, paced_types }
import ./steps {
  acknowledge, dated, final, issue, lift, log_in, log_position, log_wind_at, offer, open_center,
  open_storm, position, post_storm, rename, reopen, reopen_at, restart, today, wait_until, warn,
  warn_at,
}

with scenarios

test "a new storm owes the bulletins that its position calls for" {
  with_server(() => {
    expect refusal_of(post_storm(log_in("chief"), "Alfred", position(40, 900))) == "409 no_rulebook"

    ann = open_center(paced_types)
    expect deadlines(ann.get(open_storm(ann, "Alfred"))) == ["advisory 12:00"]
    expect deadlines(ann.get(open_storm(ann, "Bianca", land_km: 300)))
      == ["coastal 09:30", "advisory 12:00"]

    expect ann.get("/storms").text_at("storms.0.name") == "Bianca"
    expect ann.get("/storms/none").status() == 404
    expect post_storm(ann, "Carl", position(301, 0)).status() == 400
    expect refusal_of(post_storm(ann, "Carl", position(40, 0).put("observed_at", today("09:30"))))
      == "400 in_the_future"
  })
}

test "a season has only one storm of each name" {
  with_server(() => {
    ann = open_center(paced_types)
    _ = open_storm(ann, "Alfred")
    depression = open_storm(ann, "05F")
    expect refusal_of(post_storm(ann, "ALFRED", position(40, 900))) == "409 name_taken"
    expect refusal_of(rename(ann, depression, "alfred")) == "409 name_taken"
    expect rename(ann, depression, "Bianca").text_at("name") == "Bianca"
  })
}

test "a closed storm can be renamed, which shows in the record and frees its old name" {
  with_server(() => {
    ann = open_center([advisory, coastal])
    storm = open_storm(ann, "05F", 45, 600)
    wait_until("12:20")
    expect issue(ann, storm, final("advisory", "storm")).status() == 201
    expect rename(ann, storm, "Alfred").status() == 200
    restart()

    expect entries(ann) == ["late 12:00"]
    expect ann.get(record_path).text_at("lapses.0.storm") == "Alfred"
    expect refusal_of(post_storm(ann, "alfred", position(45, 600))) == "409 name_taken"
    expect post_storm(ann, "05F", position(45, 600)).status() == 201
    expect post_storm(ann, "Alfred", position(45, 600), season: "2027-28").status() == 201
  })
}

// ## Positions and warnings

test "a storm that strengthens keeps its deadline, and gains a bulletin as it nears land" {
  with_server(() => {
    ann = open_center(paced_types)
    wait_until("13:00")
    storm = open_storm(ann, "Alfred")
    wait_until("16:30")

    // The next time on the faster cycle is 20:00.
    stronger = log_position(ann, storm, position(64, 900))
    expect deadlines(stronger) == ["advisory 18:00"]
    expect stronger.int_at("deadlines.0.every_minutes") == 240
    expect deadlines(log_position(ann, storm, position(64, 250)))
      == ["advisory 18:00", "coastal 18:30"]

    // Moving away again doesn't end what has started.
    expect deadlines(log_position(ann, storm, position(30, 900)))
      == ["advisory 18:00", "coastal 18:30"]
  })
}

test "a position that's logged out of order only fills in the track" {
  with_server(() => {
    ann = open_center(paced_types)
    storm = open_storm(ann, "Alfred")
    stale = position(100, 0).put("observed_at", "2027-03-01T16:00:00+10:00")
    expect deadlines(log_position(ann, storm, stale)) == ["advisory 12:00"]
    track = ann.get("{storm}/positions")
    expect track.text_at("positions.0.observed_at") == today("06:00")
    expect track.int_at("positions.1.wind_kt") == 40
    expect track.text_at("positions.1.logged_by") == "ann"
  })
}

test "the highest warning in force sets the cycle" {
  with_server(() => {
    ann = open_center(paced_types)
    storm = open_storm(ann, "Alfred")
    expect deadlines(warn(ann, storm, :watch)) == ["advisory 12:00"]
    expect deadlines(warn(ann, storm, :warning, "south")) == ["advisory 10:00"]
    expect warn(ann, storm, :watch, "west").int_at("deadlines.0.every_minutes") == 60

    lifted = lift(ann, storm, "south")
    expect lifted.int_at("deadlines.0.every_minutes") == 360
    expect deadlines(lifted) == ["advisory 10:00"]
    expect lifted.json_at("warnings") == `{"north":"watch","west":"watch"}`
    expect lift(ann, storm, "south").status() == 404
  })
}

// ## Reopening

test "a storm that comes back goes on from its last number, and owed nothing meanwhile" {
  with_server(() => {
    ann = open_center([advisory])
    storm = open_storm(ann, "Alfred")
    _ = issue(ann, storm)
    _ = offer(ann, storm, "nadi")
    back = position(50, 900)
    expect refusal_of(reopen(ann, storm, back, from_center: "nadi")) == "409 storm_open"
    _ = acknowledge(ann, storm, 1)

    wait_until("15:00", day: 2)
    expect reopen(ann, storm, back, from_center: "miami").status() == 409
    reopened = reopen(ann, storm, back, from_center: "nadi")
    expect deadlines(reopened) == ["advisory 18:00"]
    expect reopened.text_at("handovers.1.status") == "received"
    expect refusal_of(acknowledge(ann, storm, each(1, 2))) == "409 not_pending"
    expect issue(ann, storm).int_at("number") == 2
    expect totals(ann).missing == 0
  })
}

test "a storm can't be reopened at a position that's older than its last" {
  with_server(() => {
    ann = open_center(paced_types)
    storm = open_storm(ann, "Alfred")
    _ = issue(ann, storm, final("advisory", "storm"))
    stale = position(40, 900).put("observed_at", today("08:59"))
    expect refusal_of(reopen(ann, storm, stale)) == "409 stale_position"
  })
}

test "reopening a storm brings back none of its warnings or specials" {
  with_server(() => {
    ann = open_center([advisory, coastal])
    storm = open_storm(ann, "Alfred", 45, 600)
    warn_at(ann, storm, "10:05")
    _ = log_wind_at(ann, storm, "10:10", 75)
    wait_until("10:20")
    expect issue(ann, storm, final("coastal", "storm")).status() == 201
    restart()

    reopened = reopen_at(ann, storm, "10:21", 75)
    expect reopened.json_at("warnings") == `{}` and deadlines(reopened) == ["advisory 12:00"]
    expect refusal_of(issue(ann, storm, dated("10:20"))) == "409 before_opening"
    wait_until("11:30")
    expect totals(ann) == Tally { on_time: 1 }
  })
}

// ## Lists

test "positions, bulletins and storms are listed in pages" {
  with_server(() => {
    ann = open_center([advisory, coastal])
    storm = open_storm(ann, "Alfred", 45, 600)
    _ = log_wind_at(ann, storm, "10:00", 50)
    _ = log_position(ann, storm, position(55, 600).put("observed_at", today("09:30")))
    for _ in 0..3 { _ = issue(ann, storm) }
    for name in ["B", "C"] { _ = open_storm(ann, name) }
    restart()

    lists: List<(Text, Text, Text, List<Text>)> = [
      ("{storm}/positions", "positions", "wind_kt", ["45", "55", "50"]),
      ("{storm}/bulletins", "bulletins", "number", ["1", "2", "3"]),
      ("/storms", "storms", "name", [`"C"`, `"B"`, `"Alfred"`]),
    ]

    for (path, list, field, values) in lists {
      page = ann.get("{path}?limit=2")
      rest = ann.get("{path}?limit=2&from={page.text_at("next")}")
      expect column(page, list, field) == values[..2] and column(rest, list, field) == values[2..]
      expect not rest.body.contains(`"next"`)
      for limit in [0, 1_001] { expect ann.get("{path}?limit={limit}").status() == 400 }
    }

    for list in ["positions", "bulletins"] { expect ann.get("/storms/none/{list}").status() == 404 }
  })
}

// Returns the JSON of one field from each item of a list.
fn column(reply: Reply, list: Str, field: Str) -> List<Text> {
  List.filled_by(reply.int_at("{list}.size"), index => reply.json_at("{list}.{index}.{field}"))
}
