// A second has 60 ticks.
test "the time axis is marked every 2 seconds, or every 5 once it's longer than 12" {
  expect time_marks(480) == [(120, "2s"), (240, "4s"), (360, "6s"), (480, "8s")]
  expect time_marks(720).last() == (720, "12s")
  expect time_marks(899) == [(300, "5s"), (600, "10s")]
  expect time_marks(1500).last() == (1500, "25s")
}

test "the cross is labeled with the point of no return" {
  expect doom_label(555) == ["past recovery", "at 555 m"]
  expect doom_label(0) == ["too heavy", "to float"]
}
