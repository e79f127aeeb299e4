test "water is depth times density over 1000" {
  expect water_equivalent(1200, 350) == 420
  expect water_equivalent(0, 350) == 0
  expect water_equivalent(0xffff_ffff, 1000) == 0xffff_ffff
}

test "half a millimetre of water rounds up, and anything less rounds down" {
  expect water_equivalent(1, 499) == 0
  expect water_equivalent(1, 500) == 1
  expect water_equivalent(10, 250) == 3  // Rounding half to even would give 2.
  expect water_equivalent(1001, 499) == 499
}

test "impossible measurements are turned away" {
  expect Millimetres.of(-1) is none
  expect Density.of(0) is none and Density.of(1001) is none
}
