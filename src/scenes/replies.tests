// Reads the server's replies in forms that are short to compare.
import json { Json }
import server/scenarios { Reply, TestClient }
import /src/model { Owed, Season, Tally }

pub fn refusal_of(reply: Reply) -> Text { "{reply.status()} {reply.text_at("error")}" }

pub fn clock_of(moment: Moment) -> Text { "{moment}"[11..16] }

// Returns a reply's deadlines, as in "advisory 12:00" or "special advisory 09:45".
pub fn deadlines(reply: Reply, path: Str = "deadlines") -> List<Text> {
  List.filled_by(reply.int_at("{path}.size"), index => {
    due = reply.text_at("{path}.{index}.due")
    prefix = if reply.text_at("{path}.{index}.kind") == "special" { "special " } else { "" }
    "{prefix}{reply.text_at("{path}.{index}.bulletin_type")} {due[11..16]}"
  })
}

pub fn specials_owed(reply: Reply) -> List<Text> {
  deadlines(reply).filter(deadline => deadline.starts_with("special"))
}

// Returns the changes of the specials that a storm or a desk owes, as in "landfall 10:00".
pub fn changes(reply: Reply) -> List<Text> {
  json.decode<ShownDeadlines>(reply.body).deadlines.flat_map(owed => {
    owed.changes.map(change => "{change.reason} {clock_of(change.due)}")
  })
}

data ShownDeadlines is Json { deadlines: List<Owed> }

pub const record_path = "/seasons/2026-27/record"

// Returns the record's entries, as in "late 12:00" or "excused 11:00 to 13:00 by 1, was missing".
pub fn entries(client: TestClient) -> List<Text> {
  json.decode<Season>(client.get(record_path).body).lapses.map(entry => {
    var line = "{entry.status} {clock_of(entry.due)}"
    if entry.last_due is some(last) and last != entry.due { line.add(" to {clock_of(last)}") }
    if entry.excuse is some(number) { line.add(" by {number}, was {entry.was else ""}") }
    if entry.is_still_owed { line.add(", owed") }
    line
  })
}

// Returns the record's totals, overall or for one desk. Each has to be shown, even if it's 0.
pub fn totals(client: TestClient, desk: Str? = none) -> Tally {
  shown = client.get(record_path).json_at(desk.map(name => "by_desk.{name}") else "totals")
  tally = json.decode<Tally>(shown)
  expect json.encode(tally) == shown
  tally
}
