// Setting and replacing the rulebook.
import server/scenarios { anonymous, kill, start }
import /src/main { with_server }
import ./replies { deadlines }
import ./rulebooks { rulebook_json }
import ./steps { log_in, open_center, open_storm }

with scenarios

test "the rulebook is kept through a crash, and hidden from strangers" {
  with_server(() => {
    chief = log_in("chief")
    expect chief.get("/rulebook").status() == 404
    expect chief.put("/rulebook", rulebook_json).status() == 200
    kill()
    start([])
    expect chief.get("/rulebook").text_at("bulletin_types.1.desk") == "marine"
    expect anonymous().get("/rulebook").status() == 401
  })
}

test "a rulebook that makes no sense is refused" {
  with_server(() => {
    chief = log_in("chief")
    for bad in [
      `{"bulletin_types": []}`,
      rulebook_json.replace("coastal", "advisory"),
      rulebook_json.replace("coastal", "Coastal/1"),
      rulebook_json.replace("360", "0"),
      rulebook_json.replace("min_wind_kt", "max_wind_kt"),
      // A weak storm would owe nothing at all.
      rulebook_json.replace(`"public",`, `"public", "starts_when": {"min_wind_kt": 34},`),
    ] {
      expect chief.put("/rulebook", bad).status() == 400
    }
  })
}

test "a new rulebook applies to open storms, but postpones and drops nothing" {
  with_server(() => {
    ann = open_center()
    storm = open_storm(ann, "Alfred", land_km: 100)
    chief = log_in("chief")
    for every in [60, 1_440] {
      rules = `{"bulletin_types": [{"id": "advisory", "desk": "public", "every_minutes": N}]}`
      expect chief.put("/rulebook", rules.replace("N", "{every}")).status() == 200
      expect deadlines(ann.get(storm)) == ["coastal 09:30", "advisory 10:00"]
    }
  })
}
