// The lemma behind any_other_name_changes_no_value.

part of snowpack

proof fn the_rules_ignore_any_other_name(
  named: Row,
  unnamed: Row,
  pits: [Pit],
  limits: Limits,
  default_density: Density?,
) {
  require not names_a_qualifying_pit(named.stake, pits, limits)
  require unnamed.stake == Stake { ..named.stake, pit_name: none }
  require follows_the_rules(named, pits, limits, default_density)
  require follows_the_rules(unnamed, pits, limits, default_density)

  claim named.value == unnamed.value

  // With and without the name, the same pit decides the site.
  prove every first in 0..pits.size {
    every second in 0..pits.size {
      if decides_the_site(first, named.stake, pits, limits)
          and decides_the_site(second, unnamed.stake, pits, limits) {
        first == second
      }
    }
  }
}
