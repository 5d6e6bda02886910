import ./samples { fix }

const rule = SpecialRule { within_minutes: 60, wind_rise_kt: 30, wind_fall_kt: 40 }

// The type has been owed all along.
fn surges(track: [Position], position: Position, baseline: Position? = none) -> List<Change> {
  rule.wind_changes(track, position, baseline, :since(track[0]))
}

test "a change counts from the lowest or highest wind in the window" {
  track = [fix(0, 50), fix(360, 45), fix(720, 70)]
  expect surges(track, fix(1_080, 74)) == []
  expect surges(track, fix(1_080, 75)) == [:rapid_strengthening]
  expect surges(track, fix(1_080, 31)) == []
  expect surges(track, fix(1_080, 30)) == [:rapid_weakening]
}

test "the window includes its first minute" {
  expect surges([fix(0, 50)], fix(1_440, 80)) == [:rapid_strengthening]
  expect surges([fix(0, 50)], fix(1_441, 80)) == []
}

test "one surge calls for one special, and a second surge for another" {
  track = [fix(0, 50), fix(0, 80)]
  expect surges(track, fix(360, 109), baseline: track[1]) == []
  expect surges(track, fix(360, 110), baseline: track[1]) == [:rapid_strengthening]
}

test "a wind that's logged again for the same time counts toward the next surge" {
  mistyped = fix(360, 150)
  track = [fix(0, 50), mistyped, fix(360, 50)]
  expect surges(track, fix(720, 80), baseline: mistyped).has(:rapid_strengthening)
}

test "the whole track counts once the last surge is older than it" {
  expect surges([fix(9_000, 50)], fix(9_360, 80), baseline: fix(0, 80)) == [:rapid_strengthening]
}

test "a surge that was complete when the type started is over, and the next counts from there" {
  track = [fix(0, 45), fix(60, 55), fix(120, 80), fix(180, 82)]
  owing = Owing.since(track[each(2, 3)])
  expect rule.wind_changes(track, fix(240, 109), none, owing) == []
  expect rule.wind_changes(track, fix(240, 110), none, owing) == [:rapid_strengthening]
  expect rule.wind_changes(track, fix(240, 82), none, :since(track[1])) == [:rapid_strengthening]
}
