// The lemma behind pit_order_changes_no_water.

part of snowpack

proof fn the_best_pit_ignores_order(
  one: Int,
  other: Int,
  stake: Stake,
  pits: [Pit],
  reordered: [Pit],
  limits: Limits,
) {
  require is_permutation(pits, reordered)
  require every first, a in pits {
    every second, b in pits {
      first == second
        or a.date != b.date
        or squared_distance(stake, a) != squared_distance(stake, b)
    }
  }

  claim if is_best_pit(one, stake, pits, limits) and is_best_pit(other, stake, reordered, limits) {
    identical(pits[one], reordered[other])
  }

  // Both lists decide on the same site.
  prove every first in 0..pits.size {
    every second in 0..reordered.size {
      if decides_the_site(first, stake, pits, limits)
          and decides_the_site(second, stake, reordered, limits) {
        identical(pits[first], reordered[second])
      }
    }
  }
}
