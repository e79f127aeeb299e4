// Promises about what the marks of a winter summary mean.

part of snowpack

// A figure with no mark rests only on pits and bare ground, and lacks no value.
pub proof fn an_unmarked_figure_is_measured(season: Season, span: Days) {
  spec summary = season.winter_summary(span)
  spec stake_ids = stake_ids_in(season.rows)
  spec periods = periods_in(season.rows, span)

  claim every at, round in summary.rounds {
    if is_unmarked(round.mean?.marks) { are_measured(stake_ids, periods[at], season.rows) }
  }

  claim every at, round in summary.rounds {
    if is_unmarked(round.change?.marks) {
      at > 0
        and are_measured(stake_ids, periods[at - 1], season.rows)
        and are_measured(stake_ids, periods[at], season.rows)
    }
  }

  claim if is_unmarked(summary.peak?.marks) {
    every period in periods { are_measured(stake_ids, period, season.rows) }
  }

  claim every at, stake in summary.stakes {
    if is_unmarked(stake.peak?.marks) {
      every period in periods { is_measured(stake_ids[at], period, season.rows) }
    }
  }

  spec by_round = values_by_round(season.rows, periods)
  prove every at in 0..by_round.size {
    every stake_id in stake_ids {
      if by_round[at].get(stake_id)?.is_default == false {
        is_measured(stake_id, periods[at], season.rows)
      }
    }
  } by {
    a_value_without_a_default_is_measured(by_round, season.rows, periods, at, stake_id)
  }

  prove every at, round in summary.rounds {
    if is_unmarked(round.change?.marks) {
      at > 0
        and has_no_gap_or_guess(by_round[at - 1], stake_ids)
        and has_no_gap_or_guess(by_round[at], stake_ids)
    }
  } by {
    an_unmarked_change_has_no_gap_or_guess(round, at, by_round, stake_ids)
  }
}

// A mark is never a false alarm: if each stake is read in each round, and each reading has a pit or
// is of bare ground, then every figure is there and has no mark.
pub proof fn a_fully_measured_winter_has_no_mark(season: Season, span: Days) {
  spec summary = season.winter_summary(span)
  spec stake_ids = stake_ids_in(season.rows)
  spec periods = periods_in(season.rows, span)

  require every row in season.rows {
    row.stake.depth_mm == 0 or row.value?.source is some(:pit(_))
  }

  require every period in periods {
    every stake_id in stake_ids {
      any row in season.rows { is_at(row, stake_id) and is_within(row.stake.date, period) }
    }
  }

  claim every at, round in summary.rounds {
    is_unmarked(round.mean?.marks) and (at == 0 or is_unmarked(round.change?.marks))
  }

  claim season.rows.is_empty() or is_unmarked(summary.peak?.marks)
  claim every stake in summary.stakes { is_unmarked(stake.peak?.marks) }

  spec by_round = values_by_round(season.rows, periods)
  prove every at in 0..by_round.size { has_no_gap_or_guess(by_round[at], stake_ids) } by {
    measured_readings_fill_a_round(by_round, season.rows, periods, stake_ids, at)
  }

  prove every at, round in summary.rounds {
    is_unmarked(round.mean?.marks) and (at == 0 or is_unmarked(round.change?.marks))
  } by {
    each_value_is_of_a_listed_stake(by_round, season.rows, periods, stake_ids)
    whole_rounds_have_no_mark(round, at, by_round, stake_ids)
  }
}

spec fn is_unmarked(found: Marks?) -> Bool {
  found is some(marks) and not marks.is_partial and not marks.has_default
}

// Whether the stake has a value in the round, from a row that has a pit or is of bare ground.
spec fn is_measured(stake_id: StakeId, period: Period, rows: [Row]) -> Bool {
  any at, row in rows {
    counts(at, stake_id, period, rows)
      and (row.stake.depth_mm == 0 or row.value?.source is some(:pit(_)))
  }
}

spec fn are_measured(stake_ids: [StakeId], period: Period, rows: [Row]) -> Bool {
  every stake_id in stake_ids { is_measured(stake_id, period, rows) }
}
