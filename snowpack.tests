// The measures, the water formula and a pit's density. The other subjects are in tests/.
import ./tests/helpers { at, layered_pit, on, reading, season_of, water_of }

test "water is depth times density over 1000" {
  expect water_equivalent(1200, 350) == 420
  expect water_equivalent(0, 350) == 0
  expect water_equivalent(0xffff_ffff, 1000) == 0xffff_ffff
}

test "half a millimetre of water rounds up, and anything less rounds down" {
  expect water_equivalent(1, 499) == 0
  expect water_equivalent(1, 500) == 1
  expect water_equivalent(10, 250) == 3  // Rounding half to even would give 2.
  expect water_equivalent(1001, 499) == 499
}

test "impossible measurements are turned away" {
  expect Millimetres.of(-1) is none
  expect Millimetres.of(0x1_0000_0000) is none
  expect Thickness.of(0) is none
  expect Density.of(0) is none and Density.of(1001) is none
}

// The proofs take these ranges as given, so they'd still pass if one were narrowed.
test "measurements at the ends of their ranges are accepted" {
  expect Millimetres.of(0) == 0 and Millimetres.of(0xffff_ffff) == 0xffff_ffff
  expect Thickness.of(1) == 1 and Thickness.of(0xffff_ffff) == 0xffff_ffff
  expect Density.of(1) == 1 and Density.of(1000) == 1000
}

fn layer(thickness_mm: Thickness, density: Density) -> Layer { Layer { thickness_mm, density } }

fn density_of(layers: [Layer]) -> Density { Pit("P", at(0), on("01-01"), layers).density }

test "a thick layer counts for more than a thin one" {
  expect density_of([layer(100, 100), layer(900, 400)]) == 370
  expect density_of([layer(900, 400), layer(100, 100)]) == 370
}

test "a pit's density is rounded half up" {
  expect density_of([layer(50, 300), layer(50, 301)]) == 301
  expect density_of([layer(51, 300), layer(50, 301)]) == 300
}

test "a pit is no lighter than its lightest layer, and no denser than its densest" (
  top: Layer,
  below: List<Layer>,
) {
  layers = below + [top]
  density = density_of(layers)
  expect layers.any(each => each.density <= density)
  expect layers.any(each => each.density >= density)
}

test "a pit's density is rounded before it's used" {
  dug = Pit("P", at(0), on("01-05"), [layer(50, 300), layer(50, 301)])
  expect water_of(season_of([reading("A1", at(-10), "01-05", 500)], [dug])) == [151]
}

test "the whole pit counts, however shallow the snow at the stake" {
  expect water_of(season_of([reading("A1", at(-10), "01-05", 100)], [layered_pit("P")])) == [30]
}

test "a pit with no layers is refused by name" {
  expect density_of([]) fails NoLayers { pit_name: "P" }
  expect "{NoLayers { pit_name: "P" }}" == "pit P has no layers"
}
