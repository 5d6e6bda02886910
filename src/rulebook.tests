const advisory = BulletinType {
  id: "advisory",
  desk: "public",
  every_minutes: 360,
  faster: [
    FasterCycle { when: Condition { min_wind_kt: 64, max_land_km: 200 }, every_minutes: 60 },
    FasterCycle { when: Condition { min_warning: :watch }, every_minutes: 180 },
    FasterCycle { when: Condition { min_warning: :warning }, every_minutes: 120 },
  ],
}

fn interval(wind_kt: Knots, land_km: Kilometers, warning: WarningLevel? = none) -> Int {
  advisory.interval_for(Threat { wind_kt, land_km, warning })
}

test "a rule applies only when all of its bounds are met, and a bound includes its own value" {
  expect interval(64, 200) == 60
  expect interval(63, 200) == 360
  expect interval(64, 201) == 360
}

test "the shortest interval that applies wins" {
  expect interval(30, 900, :watch) == 180
  expect interval(30, 900, :warning) == 120
  expect interval(100, 0, :warning) == 60
}
