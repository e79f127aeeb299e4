// Definitions for the claims about a whole winter summary.

part of snowpack

spec fn lacks_a_value(values: RoundValues, stake_ids: [StakeId]) -> Bool {
  any stake_id in stake_ids { not values.has(stake_id) }
}

spec fn has_the_figures(
  round: Round,
  at: Int,
  by_round: [RoundValues],
  stake_ids: [StakeId],
) -> Bool {
  0 <= at < by_round.size
    and round.stakes_with_value == by_round[at].size
    and is_the_mean(round.mean, by_round[at], lacks_a_value(by_round[at], stake_ids))
    and if at == 0 {
      round.change is none
    } else {
      is_the_change(
        round.change,
        by_round[at - 1],
        by_round[at],
        lacks_a_value(by_round[at - 1], stake_ids) or lacks_a_value(by_round[at], stake_ids),
      )
    }
}

spec fn is_the_winter_peak(
  found: Peak?,
  rounds: [Round],
  by_round: [RoundValues],
  stake_ids: [StakeId],
) -> Bool {
  peak = found else return every round in rounds { round.mean is none }
  is_the_highest_mean(peak, rounds)
    and peak.marks.is_partial == any values in by_round { lacks_a_value(values, stake_ids) }
    and peak.marks.has_default == any values in by_round {
      any _, value in values { value.is_default }
    }
}

// Whether the peak is higher, or else as high and no later.
spec fn is_unbeaten(peak: Peak, mm: Int, date: Date) -> Bool {
  mm < peak.mm or (mm == peak.mm and peak.date.day_number() <= date.day_number())
}

spec fn is_the_highest_mean(peak: Peak, rounds: [Round]) -> Bool {
  any round in rounds { round.mean?.mm == peak.mm and round.from == peak.date }
    and every round in rounds {
      if round.mean is some(mean) { is_unbeaten(peak, mean.mm, round.from) }
    }
}

spec fn is_the_stake_peak(found: Peak?, stake_id: StakeId, by_round: [RoundValues]) -> Bool {
  peak = found else return every values in by_round { not values.has(stake_id) }
  any values in by_round {
    values.get(stake_id) is some(best) and best.water_mm == peak.mm and best.date == peak.date
  }
    and every values in by_round {
      if values.get(stake_id) is some(other) { is_unbeaten(peak, other.water_mm, other.date) }
    }
    and peak.marks.is_partial == any values in by_round { not values.has(stake_id) }
    and peak.marks.has_default
      == any values in by_round { values.get(stake_id)?.is_default == true }
}

spec fn is_the_peak_of(found: Peak?, history: [StakeValue], round_count: Int) -> Bool {
  peak = found else return history.size == 0
  any best in history { best.water_mm == peak.mm and best.date == peak.date }
    and every other in history { is_unbeaten(peak, other.water_mm, other.date) }
    and peak.marks.is_partial == (history.size < round_count)
    and peak.marks.has_default == any value in history { value.is_default }
}
