// The rulebooks that the scenes use.

pub const rulebook_json = `
  {"bulletin_types": [
    {"id": "advisory", "desk": "public", "every_minutes": 360, "faster": [
      {"when": {"min_wind_kt": 64}, "every_minutes": 240},
      {"when": {"min_warning": "warning"}, "every_minutes": 60}]},
    {"id": "coastal", "desk": "marine", "starts_when": {"max_land_km": 300},
      "every_minutes": 180, "offset_minutes": 30}]}
  `

pub fn allowing_early(minutes: Int) -> Text {
  rulebook_json.replace(`"public",`, "\"public\", \"early_minutes\": {minutes},")
}

pub const specials_json = `
  {"bulletin_types": [
    {"id": "advisory", "desk": "public", "every_minutes": 360, "special": {
      "within_minutes": 45, "wind_rise_kt": 30, "on_landfall": true, "on_new_warning": true}},
    {"id": "shipping", "desk": "marine", "every_minutes": 1440}]}
  `

pub const neighbors_json = `
  {"bulletin_types": [{"id": "advisory", "desk": "public", "every_minutes": 360,
    "special": {"within_minutes": 60, "on_area_change": true}}],
  "neighbors": [
    {"id": "nadi", "area": [{"south": -25, "north": 0, "west": 160, "east": -120}]},
    {"id": "reunion", "area": [{"south": -40, "north": 0, "west": 30, "east": 90}]}]}
  `

pub const coast_json = `
  {"bulletin_types": [
    {"id": "advisory", "desk": "public", "every_minutes": 360, "special": {
      "within_minutes": 45, "wind_rise_kt": 30, "on_landfall": true, "on_new_warning": true}},
    {"id": "coastal", "desk": "marine", "starts_when": {"min_warning": "warning"},
      "every_minutes": 60}]}
  `

pub const advisory_json = `
  {"bulletin_types": [
    {"id": "advisory", "desk": "public", "every_minutes": 360,
      "faster": [{"when": {"min_wind_kt": 64, "max_land_km": 200}, "every_minutes": 60}],
      "special": {"within_minutes": 45, "on_landfall": true, "wind_rise_kt": 30, "wind_fall_kt": 30}}]}
  `

pub const handover_json = `
  {"bulletin_types": [{"id": "advisory", "desk": "public", "every_minutes": 360,
    "special": {"within_minutes": 45, "on_landfall": true, "wind_rise_kt": 30}}],
  "neighbors": [{"id": "nadi", "area": [{"south": -25, "north": 0, "west": 160, "east": -120}]}]}
  `

// `extra` has more of the advisory's fields, each with a comma after it.
pub fn two_types(extra: Str = "") -> Text {
  `
    {"bulletin_types": [
      {"id": "advisory", "desk": "public", "every_minutes": 360, EXTRA
        "special": {"within_minutes": 45, "wind_rise_kt": 30, "wind_fall_kt": 30}},
      {"id": "coastal", "desk": "marine", "every_minutes": 360,
        "starts_when": {"min_warning": "warning"},
        "special": {"within_minutes": 45, "wind_rise_kt": 30, "wind_fall_kt": 30}}],
    "neighbors": [{"id": "nadi", "area": []}]}
    `.replace("EXTRA", extra)
}

// The advisory has this cycle from 64 knots.
pub fn with_faster_cycle(every_minutes: Int = 60, early_minutes: Int = 30) -> Text {
  faster = `"faster": [{"when": {"min_wind_kt": 64}, "every_minutes": N}]`
  two_types("{faster.replace("N", "{every_minutes}")}, \"early_minutes\": {early_minutes},")
}

pub fn coastal_allowing(early_minutes: Int) -> Text {
  two_types().replace(`"marine",`, "\"marine\", \"early_minutes\": {early_minutes},")
}
