import ./samples { two_layers }

test "a layer reaches its full density over its first 80 meters" {
  sea = two_layers()
  expect sea.density_at(0) == 1_020_000 and sea.density_at(200) == 1_020_000
  expect sea.density_at(220) == 1_035_000
  expect sea.density_at(280) == 1_080_000 and sea.density_at(1000) == 1_080_000
}

test "the current changes at the top of a layer" {
  sea = two_layers()
  expect sea.current_at(0) == 10 and sea.current_at(199) == 10
  expect sea.current_at(200) == -20 and sea.current_at(1000) == -20
}
