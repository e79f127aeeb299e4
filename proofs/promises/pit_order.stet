// Promises that the order of the list of pits matters only in a tie.

part of snowpack

// The order of the pits changes no reading's water, unless two are equally near it and have one
// date.
pub proof fn pit_order_changes_no_water(
  stakes: [Stake],
  at: Size,
  pits: [Pit],
  reordered: [Pit],
  limits: Limits,
  default_density: Density,
) {
  require at < stakes.size, is_permutation(pits, reordered)
  require every first, one in pits {
    every second, other in pits {
      first == second
        or one.date != other.date
        or squared_distance(stakes[at], one) != squared_distance(stakes[at], other)
    }
  }

  claim convert(stakes, pits, limits).rows[at].value?.water_mm
    == convert(stakes, reordered, limits).rows[at].value?.water_mm
  claim convert_with_default_density(stakes, pits, limits, default_density).rows[at].value?.water_mm
    == convert_with_default_density(
      stakes, reordered, limits, default_density,
    ).rows[at].value?.water_mm

  prove every one in 0..pits.size {
    every other in 0..reordered.size {
      if is_best_pit(one, stakes[at], pits, limits)
          and is_best_pit(other, stakes[at], reordered, limits) {
        pits[one].density == reordered[other].density
      }
    }
  } by {
    the_best_pit_ignores_order(one, other, stakes[at], pits, reordered, limits)
  }
}
