// Promises about what naming a pit does to a season's rows, and what it leaves alone.

part of snowpack

// A reading gets a pit of the name that it gave exactly when such a pit qualifies.
pub proof fn a_named_pit_is_used_if_it_qualifies(
  stakes: [Stake],
  at: Size,
  pits: [Pit],
  limits: Limits,
  default_density: Density,
) {
  require at < stakes.size

  spec strict = convert(stakes, pits, limits).rows[at]
  spec lenient = convert_with_default_density(stakes, pits, limits, default_density).rows[at]

  claim has_its_named_pit(strict) == names_a_qualifying_pit(stakes[at], pits, limits)
  claim has_its_named_pit(lenient) == names_a_qualifying_pit(stakes[at], pits, limits)
}

// A name that no qualifying pit has is as good as none. So it can't reach a pit outside the limits,
// get a reading refused, or bring in the default.
pub proof fn any_other_name_changes_no_value(
  stakes: [Stake],
  at: Size,
  pits: [Pit],
  limits: Limits,
  default_density: Density,
) {
  require at < stakes.size, not names_a_qualifying_pit(stakes[at], pits, limits)

  spec unnamed = Stake { ..stakes[at], pit_name: none }

  claim convert(stakes, pits, limits).rows[at].value
    == convert([unnamed], pits, limits).rows[0].value
  claim convert_with_default_density(stakes, pits, limits, default_density).rows[at].value
    == convert_with_default_density([unnamed], pits, limits, default_density).rows[0].value

  // Any rows that follow the rules agree, so those of the two conversions do.
  prove every row: Row {
    every unnamed_row: Row {
      every default: Density? {
        if row.stake == stakes[at]
            and unnamed_row.stake == unnamed
            and follows_the_rules(row, pits, limits, default)
            and follows_the_rules(unnamed_row, pits, limits, default) {
          row.value == unnamed_row.value
        }
      }
    }
  } by {
    the_rules_ignore_any_other_name(row, unnamed_row, pits, limits, default)
  }
}

// A reading that names no pit gets its site by place and date alone.
pub proof fn a_reading_that_names_no_pit_gets_the_nearest_site(
  stakes: [Stake],
  at: Size,
  pits: [Pit],
  limits: Limits,
  default_density: Density,
) {
  require at < stakes.size, stakes[at].pit_name is none

  spec strict = convert(stakes, pits, limits).rows[at]
  spec lenient = convert_with_default_density(stakes, pits, limits, default_density).rows[at]

  claim has_the_nearest_site(strict, pits, limits) and has_the_nearest_site(lenient, pits, limits)
}

// Naming a pit for one reading changes no other reading's row, and nor does any other change to it.
pub proof fn a_row_rests_on_its_own_reading(
  stakes: [Stake],
  changed: [Stake],
  at: Size,
  pits: [Pit],
  limits: Limits,
  default_density: Density,
) {
  require at < stakes.size, at < changed.size, stakes[at] == changed[at]

  claim convert(stakes, pits, limits).rows[at] == convert(changed, pits, limits).rows[at]
  claim convert_with_default_density(stakes, pits, limits, default_density).rows[at]
    == convert_with_default_density(changed, pits, limits, default_density).rows[at]
}

spec fn names_a_qualifying_pit(stake: Stake, pits: [Pit], limits: Limits) -> Bool {
  any pit in pits { stake.pit_name == pit.name and qualifies(pit, stake, limits) }
}

spec fn has_its_named_pit(row: Row) -> Bool {
  row.value?.source is some(:pit(used)) and row.stake.pit_name == used.name
}

// The order of decides_the_site, with no names in it. A row has no pit only if none qualifies.
spec fn has_the_nearest_site(row: Row, pits: [Pit], limits: Limits) -> Bool {
  stake = row.stake
  some(:pit(used)) = row.value?.source else return has_no_pit(stake, pits, limits)
  any at, nearest in pits {
    are_one_site(used.index, at, pits)
      and qualifies(nearest, stake, limits)
      and every index, other in pits {
        if qualifies(other, stake, limits) {
          (
            squared_distance(stake, nearest),
            days_apart(stake, nearest),
            nearest.date.day_number(),
            at,
          )
            <= (
              squared_distance(stake, other),
              days_apart(stake, other),
              other.date.day_number(),
              index,
            )
        }
      }
  }
}
