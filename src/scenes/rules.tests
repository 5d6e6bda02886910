// Setting and replacing the rulebook.
import json
import server/scenarios { anonymous }
import /src/main { with_server }
import /src/rulebook { BulletinType }
import ./replies { deadlines }
import ./rulebooks { advisory, paced_types }
import ./steps { log_in, open_center, open_storm, put_rules, restart, set_rules }

with scenarios

test "the rulebook is kept through a crash, and hidden from strangers" {
  with_server(() => {
    chief = log_in("chief")
    expect chief.get("/rulebook").status() == 404
    expect put_rules(chief, paced_types).status() == 200
    restart()
    expect chief.get("/rulebook").text_at("bulletin_types.1.desk") == "marine"
    expect anonymous().get("/rulebook").status() == 401
  })
}

test "a rulebook that makes no sense is refused" {
  with_server(() => {
    // Of two values for one field, a writer keeps the first.
    plain = json.object().put("id", "advisory")
    other = json.object().put("id", "coastal")
    strong = json.object().put("min_wind_kt", 34)
    cases: List<(List<json.Writer>, Int)> = [
      ([], 400),
      ([plain, plain], 400),
      ([plain, json.object().put("id", "Coastal/1")], 400),
      ([plain.put("every_minutes", 0), other], 400),
      ([plain, other.object("starts_when", json.object().put("max_wind_kt", 64))], 400),
      // A weak storm would owe nothing at all.
      ([plain.object("starts_when", strong), other.object("starts_when", strong)], 400),
      ([plain, other.object("starts_when", strong)], 200),
    ]

    chief = log_in("chief")
    for (starts, status) in cases {
      types =
        starts.map(start => start.put("desk", "public").put("every_minutes", 360).finish_raw())
      rules = json.object().put("bulletin_types", types).finish()
      expect chief.put("/rulebook", rules).status() == status
    }
  })
}

test "a new rulebook applies to open storms, but postpones and drops nothing" {
  with_server(() => {
    ann = open_center(paced_types)
    storm = open_storm(ann, "Alfred", land_km: 100)
    for every_minutes in [60, 1_440] {
      set_rules([BulletinType { ..advisory, every_minutes }])
      expect deadlines(ann.get(storm)) == ["coastal 09:30", "advisory 10:00"]
    }
  })
}

test "a neighbor's box is refused if its south edge is north of its north edge" {
  with_server(() => {
    (south, status) = each((-25, 200), (25, 400))
    box = json.object().put("south", south).put("north", 0).put("west", 160).put("east", -120)
    neighbor = json.object().put("id", "nadi").json_list("area", [box.finish_raw()])
    rules = json.object()
      .raw("bulletin_types", `[{"id": "advisory", "desk": "public", "every_minutes": 360}]`)
      .json_list("neighbors", [neighbor.finish_raw()])
    expect log_in("chief").put("/rulebook", rules.finish()).status() == status
  })
}
