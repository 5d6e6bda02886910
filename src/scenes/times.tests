// The times that a request can have.
import server/scenarios
import /src/main { with_server }
import ./rulebooks { advisory, coastal }
import ./steps {
  acknowledge, bulletin, excuse, issue, log_position, offered_storm, open_storm,
  open_supervised_center, position, post_storm, range, reopen, wait_until,
}

with scenarios

test "a time outside the years 0000 to 9999 in UTC is refused, and saves nothing" {
  with_server(() => {
    (ann, sue) = open_supervised_center([advisory, coastal])
    storm = open_storm(ann, "Alfred", 45, 600)
    wait_until("12:30")
    too_late = range("12:00").put("last_due", "9999-12-31T23:59:00-10:00")
    expect excuse(sue, storm, too_late).status() == 400
    too_early = position(45, 600).put("observed_at", "0000-01-01T00:00:00+10:00")
    expect log_position(ann, storm, too_early).status() == 400
    expect ann.get("{storm}/positions").int_at("positions.size") == 1

    accepted = excuse(sue, storm, range("12:00").put("last_due", "9999-12-31T23:59:00Z"))
    expect accepted.int_at("number") == 1 and accepted.int_at("count") == 1
  })
}

test "every field for a time takes just those that RFC 3339 can show in UTC" {
  with_server(() => {
    (ann, sue) = open_supervised_center([advisory, coastal])
    storm = offered_storm(ann)
    for (sent, can_be_shown) in [
      ("0000-01-01T00:00:00+23:59", false),
      ("0000-01-01T00:00:59.999+00:01", false),
      ("0000-01-01T00:00:00Z", true),
      ("0000-01-01T10:00:00+10:00", true),
      ("9999-12-31T13:59:59.999-10:00", true),
      ("9999-12-31T23:59:00-00:01", false),
      ("9999-12-31T23:59:59-23:59", false),
    ] {
      place = position(45, 600).put("observed_at", sent)
      for (field, reply) in [
        ("observed_at", post_storm(ann, "Bianca", place)),
        ("observed_at", log_position(ann, storm, place)),
        ("observed_at", reopen(ann, storm, place)),
        ("issued_at", issue(ann, storm, bulletin("advisory").put("issued_at", sent))),
        ("accepted_at", acknowledge(ann, storm, 1, sent)),
        (
          "due",
          excuse(sue, storm, bulletin("advisory").put("due", sent).put("reason", "A drill.")),
        ),
        ("last_due", excuse(sue, storm, range("12:00").put("last_due", sent))),
      ] {
        is_field_refused = reply.status() == 400 and reply.contains(field)
        expect is_field_refused != can_be_shown
      }
    }
  })
}
