// Converts stake snow depths to water equivalent, using the densities from dated snow pits.

pub module

import time { Date, days_between }

must be proved
must not panic
must terminate

part water, pit, choice, season

// Gives each stake a row, in the same order. A stake with no qualifying pit is refused: its row has
// no value, and the total is partial.
pub fn convert(stakes: [Stake], pits: [Pit], limits: Limits) -> Season {
  claim result.rows.size == stakes.size
  claim every index, row in result.rows {
    row.stake == stakes[index] and follows_the_rules(row, pits, limits)
  }

  // No value is a guess: each rests on a pit that's close enough in place and in time.
  claim every row in result.rows {
    if row.value is some(value) {
      any pit in pits {
        qualifies(pit, row.stake, limits) and value.density == pit.density
      }
    }
  }

  Season.new(stakes.map(stake => row_for(stake, pits, limits)))
}

fn row_for(stake: Stake, pits: [Pit], limits: Limits) -> Row {
  claim result.stake == stake and follows_the_rules(result, pits, limits)

  index = choose_pit(stake, pits, limits) else return Row { stake, value: none }
  pit = pits[index]
  source: Source = :pit(PitUsed { index, name: pit.name, date: pit.date })
  water_mm = water_equivalent(stake.depth_mm, pit.density)
  Row { stake, value: Value { water_mm, density: pit.density, source } }
}

// What a row has to say about its stake.
pub spec fn follows_the_rules(row: Row, pits: [Pit], limits: Limits) -> Bool {
  value = row.value else return has_no_pit(row.stake, pits, limits)
  is_rounded_half_up(value.water_mm, row.stake.depth_mm * value.density, 1000)
    and match value.source {
      :pit(used) => is_best_pit(used.index, row.stake, pits, limits)
        and value.density == pits[used.index].density
        and used.name == pits[used.index].name
        and used.date == pits[used.index].date
    }
}
