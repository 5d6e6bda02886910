test "a call that was saved without its position's time goes by the storm's current position" {
  landfall = Call { due: 600, raised_at: 555, reasons: [:landfall] }
  warning = Call { due: 595, raised_at: 550, reasons: [:new_warning] }
  owed = Special { calls: [warning, landfall] }
  expect owed.split(545, last_observed_at: 545)
    == (some(Special { calls: [landfall] }), some(Special { calls: [warning] }))
  expect owed.split(544, last_observed_at: 545) == (none, some(owed))
}
