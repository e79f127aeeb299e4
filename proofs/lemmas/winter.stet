// The lemmas behind the claims in winter.stet, and then those behind its promises.

part of snowpack

proof fn no_stake_is_listed_twice(stake_ids: [StakeId], rows: [Row]) {
  require are_the_stakes(stake_ids, rows)

  claim stake_ids.all_distinct(stake_id => stake_id)
}

proof fn each_value_is_of_a_listed_stake(
  by_round: [RoundValues],
  rows: [Row],
  periods: [Period],
  stake_ids: [StakeId],
) {
  require are_the_values(by_round, rows, periods), are_the_stakes(stake_ids, rows)

  claim every values in by_round {
    every stake_id, _ in values { stake_ids.has(stake_id) }
  }
}

// The code only counts a round's values, and doesn't look for the stakes that lack one.
proof fn a_short_round_lacks_a_value(values: RoundValues, stake_ids: [StakeId]) {
  require stake_ids.all_distinct(stake_id => stake_id)
  require every stake_id, _ in values { stake_ids.has(stake_id) }

  claim (values.size < stake_ids.size) == lacks_a_value(values, stake_ids)

  pigeonhole(values.keys(), stake_id => stake_id, stake_ids)
  if not lacks_a_value(values, stake_ids) {
    pigeonhole(stake_ids, stake_id => stake_id, values.keys())
  }
}

proof fn a_history_has_each_value(stake_id: StakeId, by_round: [RoundValues]) {
  spec history = history_of(stake_id, by_round)

  claim history.size <= by_round.size
  claim (history.size < by_round.size) == any values in by_round { not values.has(stake_id) }
  claim every values in by_round {
    if values.get(stake_id) is some(value) { history.has(value) }
  }

  claim every value in history {
    any values in by_round { values.get(stake_id) == value }
  }
}

proof fn a_history_gives_the_stake_peak(found: Peak?, stake_id: StakeId, by_round: [RoundValues]) {
  require is_the_peak_of(found, history_of(stake_id, by_round), by_round.size)

  claim is_the_stake_peak(found, stake_id, by_round)

  a_history_has_each_value(stake_id, by_round)
}

proof fn a_value_without_a_default_is_measured(
  by_round: [RoundValues],
  rows: [Row],
  periods: [Period],
  at: Int,
  stake_id: StakeId,
) {
  require are_the_values(by_round, rows, periods), 0 <= at < by_round.size

  claim if by_round[at].get(stake_id)?.is_default == false {
    is_measured(stake_id, periods[at], rows)
  }
}

// Whether every stake has a value in the round, and none of those rests on the default.
spec fn has_no_gap_or_guess(values: RoundValues, stake_ids: [StakeId]) -> Bool {
  every stake_id in stake_ids { values.get(stake_id)?.is_default == false }
}

proof fn an_unmarked_change_has_no_gap_or_guess(
  round: Round,
  at: Int,
  by_round: [RoundValues],
  stake_ids: [StakeId],
) {
  require has_the_figures(round, at, by_round, stake_ids), is_unmarked(round.change?.marks)

  claim at > 0
    and has_no_gap_or_guess(by_round[at - 1], stake_ids)
    and has_no_gap_or_guess(by_round[at], stake_ids)
}

proof fn measured_readings_fill_a_round(
  by_round: [RoundValues],
  rows: [Row],
  periods: [Period],
  stake_ids: [StakeId],
  at: Int,
) {
  require are_the_values(by_round, rows, periods), 0 <= at < by_round.size
  require every row in rows { is_bare(row) or row.value?.source is some(:pit(_)) }
  require every stake_id in stake_ids {
    any row in rows {
      is_at(row, stake_id) and is_within(row.stake.date, periods[at])
    }
  }

  claim has_no_gap_or_guess(by_round[at], stake_ids)
}

proof fn whole_rounds_have_no_mark(
  round: Round,
  at: Int,
  by_round: [RoundValues],
  stake_ids: [StakeId],
) {
  require has_the_figures(round, at, by_round, stake_ids)
  require stake_ids.size > 0
  require every values in by_round { has_no_gap_or_guess(values, stake_ids) }
  require every values in by_round {
    every stake_id, _ in values { stake_ids.has(stake_id) }
  }

  claim is_unmarked(round.mean?.marks) and (at == 0 or is_unmarked(round.change?.marks))
}
