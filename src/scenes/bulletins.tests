// Routine bulletins, their numbers and their corrections.
import tasks
import server/scenarios
import /src/main { with_server }
import ./replies { deadlines, refusal_of }
import ./rulebooks { paced_types }
import ./steps {
  bulletin, correct, dated, issue, open_center, open_storm, today, wait_until, warn_at,
}

with scenarios

test "a bulletin meets its own type's deadline, and an extra one meets none" {
  with_server(() => {
    ann = open_center(paced_types)
    storm = open_storm(ann, "Alfred", land_km: 100)
    extra = issue(ann, storm)
    expect extra.int_at("number") == 1 and extra.int_at("met.size") == 0
    expect deadlines(ann.get(storm)) == ["coastal 09:30", "advisory 12:00"]

    wait_until("11:40")
    expect issue(ann, storm).int_at("met.0.minutes_late") == 0
    expect deadlines(ann.get(storm)) == ["coastal 09:30", "advisory 18:00"]
    late = issue(ann, storm, bulletin("coastal"))
    expect late.int_at("number") == 3 and late.int_at("met.0.minutes_late") == 130
    expect deadlines(ann.get(storm)) == ["coastal 12:30", "advisory 18:00"]
  })
}

test "a bulletin that's logged afterward is judged by when it was issued" {
  with_server(() => {
    ann = open_center(paced_types)
    storm = open_storm(ann, "Alfred")
    warn_at(ann, storm, "12:05")
    logged = issue(ann, storm, dated("12:00:59"))
    expect logged.int_at("met.0.minutes_late") == 0
    expect logged.text_at("logged_at") == today("12:05")
    expect deadlines(ann.get(storm)) == ["advisory 13:00"]
  })
}

// ## Numbers

test "a refused bulletin uses no number" {
  with_server(() => {
    ann = open_center(paced_types)
    storm = open_storm(ann, "Alfred")
    for (body, refusal) in [
      (bulletin("coastal"), "409 not_owed"),
      (bulletin("advisory").put("number", 2), "409 wrong_number"),
      (dated("08:59"), "409 before_opening"),
      (bulletin("advisory").put("issued_at", "9999-03-01T08:59:00Z"), "400 in_the_future"),
    ] {
      expect refusal_of(issue(ann, storm, body)) == refusal
    }

    expect issue(ann, storm, bulletin("advisory").put("number", 1)).status() == 201
    expect issue(ann, open_storm(ann, "Bianca")).int_at("number") == 1
  })
}

test "when two desks log the same number at once, only one gets it" {
  with_server(() => {
    ann = open_center(paced_types)
    storm = open_storm(ann, "Alfred", land_km: 100)
    statuses = simulate(only: [], () => tasks.map_index(2, index => {
      issue(ann, storm, bulletin(["advisory", "coastal"][index]).put("number", 1)).status()
    }))

    expect statuses.sorted() == [201, 409]
  })
}

// This runs many times, with a crash, a power loss, a full disk or a failed sync at each step.
test "whatever fails, bulletins that are logged at once and retried are numbered without gaps" {
  with_server(() => {
    ann = open_center(paced_types)
    storm = open_storm(ann, "Alfred")
    clients = List.filled_by(3, index => ann.with_header("idempotency-key", "key-{index}"))
    replies = simulate(() => tasks.map_index(3, index => issue(clients[index], storm)))

    numbers = clients.map(client => issue(client, storm).int_at("number"))
    expect numbers.sorted() == [1, 2, 3]
    expect ann.get("{storm}/bulletins").int_at("bulletins.size") == 3
    for index, reply in replies {
      if reply.end is :status(201) { expect reply.int_at("number") == numbers[index] }
    }
  })
}

test "a correction keeps its bulletin's number, and doesn't satisfy the next deadline" {
  with_server(() => {
    ann = open_center(paced_types)
    storm = open_storm(ann, "Alfred")
    wait_until("12:00")
    _ = issue(ann, storm)
    wait_until("17:55")
    _ = correct(ann, storm, 1)
    corrected = correct(ann, storm, 1)
    expect corrected.int_at("number") == 1 and corrected.int_at("corrections.1.correction") == 2
    expect deadlines(ann.get(storm)) == ["advisory 18:00"]
    expect correct(ann, storm, 2).status() == 404
    expect issue(ann, storm).int_at("number") == 2
  })
}
