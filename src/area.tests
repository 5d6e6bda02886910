test "a box has its south and west edges" {
  box = Bounds { south: -40, north: 0, west: 90, east: 160 }
  expect box.has(-40, 90) and box.has(-0.0001, 159.9999)
  expect not box.has(0, 100) and not box.has(-10, 160) and not box.has(-10, 89.9999)
}

test "a box can cross the date line" {
  box = Bounds { south: -25, north: 0, west: 160, east: -120 }
  expect box.has(-10, each(160, 180, -180, -120.0001))
  expect not box.has(-10, each(159.9999, 0, -120))
}

test "180 east and 180 west are the same place" (box: Bounds, latitude: Latitude) {
  expect box.has(latitude, 180) == box.has(latitude, -180)
}
