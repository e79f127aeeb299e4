// Promises about which of a site's pits a reading gets.

part of snowpack

// A reading never gets a pit if another qualifying pit of the same site is closer in date.
pub proof fn no_reading_gets_a_stale_pit(
  stakes: [Stake],
  at: Size,
  pits: [Pit],
  limits: Limits,
  default_density: Density,
) {
  require at < stakes.size

  spec strict = convert(stakes, pits, limits).rows[at]
  spec lenient = convert_with_default_density(stakes, pits, limits, default_density).rows[at]

  claim not has_a_stale_pit(strict, pits, limits) and not has_a_stale_pit(lenient, pits, limits)
}

// A reading never gets a pit that's listed again later, with the same name, position and date.
pub proof fn no_reading_gets_a_replaced_pit(
  stakes: [Stake],
  at: Size,
  pits: [Pit],
  limits: Limits,
  default_density: Density,
) {
  require at < stakes.size

  spec strict = convert(stakes, pits, limits).rows[at]
  spec lenient = convert_with_default_density(stakes, pits, limits, default_density).rows[at]

  claim not has_a_replaced_pit(strict, pits) and not has_a_replaced_pit(lenient, pits)
}

// If every pit is a site of its own, the pit that decides the site is the one that's used.
pub proof fn lone_pits_are_chosen_by_distance_first(
  stakes: [Stake],
  at: Size,
  pits: [Pit],
  limits: Limits,
  default_density: Density,
) {
  require at < stakes.size
  require every first, one in pits {
    every second, other in pits { first == second or one.name == "" or one.name != other.name }
  }

  spec strict = convert(stakes, pits, limits).rows[at]
  spec lenient = convert_with_default_density(stakes, pits, limits, default_density).rows[at]

  claim has_the_deciding_pit(strict, pits, limits) and has_the_deciding_pit(lenient, pits, limits)
}

spec fn has_a_stale_pit(row: Row, pits: [Pit], limits: Limits) -> Bool {
  some(:pit(used)) = row.value?.source else return false
  used.name != "" and any other in pits {
    other.name == used.name
      and qualifies(other, row.stake, limits)
      and days_between(row.stake.date, other.date).abs()
        < days_between(row.stake.date, used.date).abs()
  }
}

spec fn has_a_replaced_pit(row: Row, pits: [Pit]) -> Bool {
  some(:pit(used)) = row.value?.source else return false
  pit = pits.get(used.index) else return true
  pit.name != "" and any index, other in pits {
    index > used.index
      and other.name == pit.name
      and other.position == pit.position
      and other.date == pit.date
  }
}

spec fn has_the_deciding_pit(row: Row, pits: [Pit], limits: Limits) -> Bool {
  some(:pit(used)) = row.value?.source else return has_no_pit(row.stake, pits, limits)
  decides_the_site(used.index, row.stake, pits, limits)
}
