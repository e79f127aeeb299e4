// Converts stake snow depths to water equivalent, using the densities from dated snow pits.

pub module

import time { Date, days_between }
import unicode

must be proved
must not panic
must terminate

part water
part pit
part stake
part limits
part sites
part choice
part season
part report
part direction
part rounds
part figures
part winter
part winter_report

// A definition is a `spec fn` that claims are written in. It checks the code, so the two never
// share their logic. A few short ones are beside the claims that use them instead.
part proofs/definitions/choice
part proofs/definitions/rounds
part proofs/definitions/figures
part proofs/definitions/winter

// A promise is a `pub proof fn`, which states a rule that users rely on. The other such rules are
// claims on the function or the type that keeps them.
part proofs/promises/water
part proofs/promises/named_pit
part proofs/promises/sites
part proofs/promises/pit_order
part proofs/promises/winter

// A lemma is only a step in some proof, and may change or go with it.
part proofs/lemmas/named_pit
part proofs/lemmas/pit_order
part proofs/lemmas/direction
part proofs/lemmas/winter

// Only the two conversions lead to a water equivalent or a Season. The helpers between, such as
// row_for, trust any density that they're given, so through one of those an importer could get a
// default that no ban would see.
claim never uses water_equivalent except [convert, convert_with_default_density]
claim never uses Season.new except [convert, convert_with_default_density]

// Gives each reading a row, in the same order. One with no qualifying pit is refused: its row has
// no value, and the total is partial.
pub fn convert(stakes: [Stake], pits: [Pit], limits: Limits) -> Season {
  claim result.rows.size == stakes.size
  claim every index, row in result.rows {
    row.stake == stakes[index] and follows_the_rules(row, pits, limits, none)
  }

  // No value is a guess: each rests on a pit that's close enough in place and in time.
  claim every row in result.rows {
    if row.value is some(value) {
      any pit in pits {
        qualifies(pit, row.stake, limits) and value.density == pit.density
      }
    }
  }

  sites = Sites(pits)
  Season.new(stakes.map(stake => row_for(stake, sites, limits, none)))
}

// Like convert, but a reading with no qualifying pit gets `default_density`, and its value is
// flagged with the source `:default`, as is the total with `:with_default`. This is the only way to
// get a default, so a program can ban it.
pub restricted fn convert_with_default_density(
  stakes: [Stake],
  pits: [Pit],
  limits: Limits,
  default_density: Density,
) -> Season {
  weakens "A stake with no qualifying pit gets a density that nobody measured there."

  claim result.rows.size == stakes.size
  claim every index, row in result.rows {
    row.stake == stakes[index] and follows_the_rules(row, pits, limits, default_density)
  }

  // No guess passes for a measurement, and no measurement is set aside for a guess.
  claim every row in result.rows {
    row.value is some(value) and (value.source is :default) == has_no_pit(row.stake, pits, limits)
  }

  // Someone who's given only a complete total can trust that pits stand behind all of it.
  claim (result.total is :complete(_))
    == every stake in stakes { not has_no_pit(stake, pits, limits) }

  sites = Sites(pits)
  Season.new(stakes.map(stake => row_for(stake, sites, limits, default_density)))
}

fn row_for(stake: Stake, sites: Sites, limits: Limits, default_density: Density?) -> Row {
  claim result.stake == stake and follows_the_rules(result, sites.pits, limits, default_density)

  if choose_pit(stake, sites, limits) is some(index) {
    pit = sites.pits[index]
    used = PitUsed { index, name: pit.name, date: pit.date }
    return row_with(stake, pit.density, :pit(used))
  }

  density = default_density else return Row { stake, value: none }
  row_with(stake, density, :default)
}

fn row_with(stake: Stake, density: Density, take source: Source) -> Row {
  water_mm = water_equivalent(stake.depth_mm, density)
  Row { stake, value: Value { water_mm, density, source } }
}

// What a row has to say about its reading.
pub spec fn follows_the_rules(
  row: Row,
  pits: [Pit],
  limits: Limits,
  default_density: Density?,
) -> Bool {
  value = row.value else return has_no_pit(row.stake, pits, limits) and default_density is none
  is_rounded_half_up(value.water_mm, row.stake.depth_mm * value.density, 1000)
    and match value.source {
      :pit(used) => is_best_pit(used.index, row.stake, pits, limits)
        and value.density == pits[used.index].density
        and used.name == pits[used.index].name
        and used.date == pits[used.index].date
      :default => has_no_pit(row.stake, pits, limits) and default_density == value.density
    }
}
