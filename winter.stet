// What the snow held on each visit, what it gained or lost, and when it peaked.

part of snowpack

// One walk of the line. `from` and `to` are the dates of its first and last readings. The change
// is the mean gain since the round just before, over the stakes that have a value in both. A figure
// with no value to work from is none.
pub data Round { from: Date, to: Date, stakes_with_value: Size, mean: Figure?, change: Figure? }

// All the readings that have this name and position. The peak is none if none has a value.
pub data StakeSummary { name: Text, position: Position, peak: Peak? }

// The rounds are in date order, and the stakes in the order that they first appear. The peak is the
// highest mean, with its round's first date.
pub type WinterSummary {
  pub readonly rounds: List<Round>,
  pub readonly peak: Peak?,
  pub readonly stakes: List<StakeSummary>,
}

// A round starts with the earliest reading that's left, and takes every reading up to `span` days
// later, inclusive.
pub fn Season.winter_summary(self, span: Days) -> WinterSummary {
  // The claims of these three functions tie their results to the rows.
  spec the_stake_ids = stake_ids_in(@rows)
  spec the_periods = periods_in(@rows, span)
  spec the_values_by_round = values_by_round(@rows, the_periods)

  claim result.rounds.size == the_periods.size and every at, round in result.rounds {
    round.from == the_periods[at].from
      and round.to == the_periods[at].to
      and has_the_figures(round, at, the_values_by_round, the_stake_ids)
  }

  claim is_the_winter_peak(result.peak, result.rounds, the_values_by_round, the_stake_ids)
  claim result.stakes.size == the_stake_ids.size and every at, stake in result.stakes {
    stake.name == the_stake_ids[at].name
      and stake.position == the_stake_ids[at].position
      and is_the_stake_peak(stake.peak, the_stake_ids[at], the_values_by_round)
  }

  // A missed stake never looks like snowfall or melt.
  claim every at, round in result.rounds {
    if round.change is some(change) and change.mm != 0 {
      at > 0 and not is_unchanged(the_values_by_round[at - 1], the_values_by_round[at])
    }
  }

  // A mean lies between its round's least and greatest values, and none is above the winter's peak.
  claim every at, round in result.rounds {
    if round.mean is some(mean) {
      is_in_range_of(mean.mm, the_values_by_round[at])
        and result.peak is some(peak)
        and mean.mm <= peak.mm
    }
  }

  stake_ids = stake_ids_in(@rows)
  periods = periods_in(@rows, span)
  by_round = values_by_round(@rows, periods)
  prove every values in by_round {
    (values.size < stake_ids.size) == lacks_a_value(values, stake_ids)
  } by {
    // These two meet the third's requirements, which are otherwise slow to prove.
    no_stake_is_listed_twice(stake_ids, @rows)
    each_value_is_of_a_listed_stake(by_round, @rows, periods, stake_ids)
    a_short_round_lacks_a_value(values, stake_ids)
  }

  rounds = List.filled_by(periods.size, at => Round {
    from: periods[at].from,
    to: periods[at].to,
    stakes_with_value: by_round[at].size,
    mean: mean_of(by_round[at], stake_ids.size),
    change: if at == 0 {
      none
    } else {
      change_between(by_round[at - 1], by_round[at], stake_ids.size)
    },
  })

  histories = values_by_stake(by_round)
  stakes = stake_ids.map(stake_id => StakeSummary {
    name: stake_id.name,
    position: stake_id.position,
    peak: if histories.get(stake_id) is some(history) {
      stake_peak(history, rounds.size)
    } else {
      none
    },
  })

  prove every at, stake in stakes { is_the_stake_peak(stake.peak, stake_ids[at], by_round) } by {
    a_history_gives_the_stake_peak(stake.peak, stake_ids[at], by_round)
  }

  WinterSummary { rounds, peak: winter_peak(rounds), stakes }
}

fn winter_peak(rounds: [Round]) -> Peak? {
  claim (result is none) == every round in rounds { round.mean is none }
  claim if result is some(peak) { is_the_highest_mean(peak, rounds) }
  claim if result is some(peak) {
    peak.marks.is_partial == any round in rounds { round.mean?.marks.is_partial != false }
  }

  claim if result is some(peak) {
    peak.marks.has_default == any round in rounds { round.mean?.marks.has_default == true }
  }

  candidates = rounds.filter_map(round => round.mean.map(mean => Peak {
    mm: mean.mm,
    date: round.from,
    marks: mean.marks,
  }))

  prove (candidates.size < rounds.size) == any round in rounds { round.mean is none }

  highest(candidates, rounds.size)
}

fn stake_peak(history: [StakeValue], round_count: Size) -> Peak? {
  claim is_the_peak_of(result, history, round_count)

  candidates = history.map(value => Peak {
    mm: value.water_mm,
    date: value.date,
    marks: Marks { is_partial: false, has_default: value.is_default },
  })

  highest(candidates, round_count)
}
