// What the snow held on each visit, what it gained or lost, and when it peaked.

part of snowpack

// One walk of the line. `from` and `to` are the dates of its first and last readings. The change
// is the mean gain since the round just before, over the stakes that have a value in both. A figure
// with no value to work from is none.
pub data Round { from: Date, to: Date, stakes_with_value: Size, mean: Figure?, change: Figure? }

// All the readings that have this name and position. The peak is none if none has a value.
pub data StakeSummary { name: Text, position: Position, peak: Peak? }

// The rounds are in date order, and the stakes in the order that they first appear. The peak is the
// highest mean, with its round's first date.
pub type WinterSummary {
  pub readonly rounds: List<Round>,
  pub readonly peak: Peak?,
  pub readonly stakes: List<StakeSummary>,
}

// A round starts with the earliest reading that's left, and takes every reading up to `span` days
// later, inclusive.
pub fn Season.winter_summary(self, span: Days) -> WinterSummary {
  // The claims of these three functions tie their results to the rows.
  spec the_sites = sites_in(@rows)
  spec the_periods = periods_in(@rows, span)
  spec the_values = values_by_round(@rows, the_periods)

  claim result.rounds.size == the_periods.size and every at, round in result.rounds {
    round.from == the_periods[at].from
      and round.to == the_periods[at].to
      and has_the_figures(round, at, the_values, the_sites)
  }

  claim is_the_winter_peak(result.peak, result.rounds, the_values, the_sites)
  claim result.stakes.size == the_sites.size and every at, stake in result.stakes {
    stake.name == the_sites[at].name
      and stake.position == the_sites[at].position
      and is_the_stake_peak(stake.peak, the_sites[at], the_values)
  }

  // A missed stake never looks like snowfall or melt.
  claim every at, round in result.rounds {
    if round.change is some(change) and change.mm != 0 {
      at > 0 and not is_unchanged(the_values[at - 1], the_values[at])
    }
  }

  // A mean lies between its round's least and greatest values, and none is above the winter's peak.
  claim every at, round in result.rounds {
    if round.mean is some(mean) {
      is_in_range_of(mean.mm, the_values[at]) and result.peak is some(peak) and mean.mm <= peak.mm
    }
  }

  sites = sites_in(@rows)
  periods = periods_in(@rows, span)
  values = values_by_round(@rows, periods)
  prove every each in values { (each.size < sites.size) == lacks_a_value(each, sites) } by {
    // These two meet the third's requirements, which are otherwise slow to prove.
    no_stake_is_listed_twice(sites, @rows)
    each_value_is_of_a_listed_stake(values, @rows, periods, sites)
    a_short_round_lacks_a_value(each, sites)
  }

  rounds = List.filled_by(periods.size, at => Round {
    from: periods[at].from,
    to: periods[at].to,
    stakes_with_value: values[at].size,
    mean: mean_of(values[at], sites.size),
    change: if at == 0 { none } else { change_between(values[at - 1], values[at], sites.size) },
  })

  histories = values_by_stake(values)
  stakes = sites.map(site => StakeSummary {
    name: site.name,
    position: site.position,
    peak: if histories.get(site) is some(history) {
      stake_peak(history, rounds.size)
    } else {
      none
    },
  })

  prove every at, stake in stakes { is_the_stake_peak(stake.peak, sites[at], values) } by {
    a_history_gives_the_stake_peak(stake.peak, sites[at], values)
  }

  WinterSummary { rounds, peak: winter_peak(rounds), stakes }
}

fn winter_peak(rounds: [Round]) -> Peak? {
  claim (result is none) == every round in rounds { round.mean is none }
  claim if result is some(peak) { is_the_highest_mean(peak, rounds) }
  claim if result is some(peak) {
    peak.marks.is_partial == any round in rounds { round.mean?.marks.is_partial != false }
  }

  claim if result is some(peak) {
    peak.marks.has_default == any round in rounds { round.mean?.marks.has_default == true }
  }

  candidates = rounds.filter_map(round => round.mean.map(mean => Peak {
    mm: mean.mm,
    date: round.from,
    marks: mean.marks,
  }))

  prove (candidates.size < rounds.size) == any round in rounds { round.mean is none }

  highest(candidates, rounds.size)
}

fn stake_peak(history: [Reading], round_count: Size) -> Peak? {
  claim is_the_peak_of(result, history, round_count)

  candidates = history.map(reading => Peak {
    mm: reading.water_mm,
    date: reading.date,
    marks: Marks { is_partial: false, has_default: reading.is_default },
  })

  highest(candidates, round_count)
}

// A figure with no mark rests only on pits and bare ground, and lacks no value.
pub proof fn an_unmarked_figure_is_measured(season: Season, span: Days) {
  spec summary = season.winter_summary(span)
  spec sites = sites_in(season.rows)
  spec periods = periods_in(season.rows, span)

  claim every at, round in summary.rounds {
    if is_unmarked(round.mean?.marks) { are_measured(sites, periods[at], season.rows) }
  }

  claim every at, round in summary.rounds {
    if is_unmarked(round.change?.marks) {
      at > 0
        and are_measured(sites, periods[at - 1], season.rows)
        and are_measured(sites, periods[at], season.rows)
    }
  }

  claim if is_unmarked(summary.peak?.marks) {
    every period in periods { are_measured(sites, period, season.rows) }
  }

  claim every at, stake in summary.stakes {
    if is_unmarked(stake.peak?.marks) {
      every period in periods { is_measured(sites[at], period, season.rows) }
    }
  }

  spec values = values_by_round(season.rows, periods)
  prove every at in 0..values.size {
    every site in sites {
      if values[at].get(site)?.is_default == false { is_measured(site, periods[at], season.rows) }
    }
  } by {
    a_value_without_a_default_is_measured(values, season.rows, periods, at, site)
  }

  prove every at, round in summary.rounds {
    if is_unmarked(round.change?.marks) {
      at > 0
        and has_no_gap_or_guess(values[at - 1], sites)
        and has_no_gap_or_guess(values[at], sites)
    }
  } by {
    an_unmarked_change_has_no_gap_or_guess(round, at, values, sites)
  }
}

// A mark is never a false alarm: if each stake is read in each round, and each reading has a pit or
// is of bare ground, then every figure is there and has no mark.
pub proof fn a_fully_measured_winter_has_no_mark(season: Season, span: Days) {
  spec summary = season.winter_summary(span)
  spec sites = sites_in(season.rows)
  spec periods = periods_in(season.rows, span)

  require every row in season.rows {
    row.stake.depth_mm == 0 or row.value?.source is some(:pit(_))
  }

  require every period in periods {
    every site in sites {
      any row in season.rows { is_at(row, site) and is_within(row.stake.date, period) }
    }
  }

  claim every at, round in summary.rounds {
    is_unmarked(round.mean?.marks) and (at == 0 or is_unmarked(round.change?.marks))
  }

  claim season.rows.is_empty() or is_unmarked(summary.peak?.marks)
  claim every stake in summary.stakes { is_unmarked(stake.peak?.marks) }

  spec values = values_by_round(season.rows, periods)
  prove every at in 0..values.size { is_whole_and_measured(values[at], sites) } by {
    measured_readings_fill_a_round(values, season.rows, periods, sites, at)
  }

  prove every at, round in summary.rounds {
    is_unmarked(round.mean?.marks) and (at == 0 or is_unmarked(round.change?.marks))
  } by {
    whole_rounds_have_no_mark(round, at, values, sites)
  }
}

// The claims are written in terms of these definitions, which the code above doesn't share.

spec fn lacks_a_value(values: Values, sites: [Site]) -> Bool {
  any site in sites { not values.has(site) }
}

spec fn has_the_figures(round: Round, at: Int, values: [Values], sites: [Site]) -> Bool {
  0 <= at < values.size
    and round.stakes_with_value == values[at].size
    and is_the_mean(round.mean, values[at], lacks_a_value(values[at], sites))
    and if at == 0 {
      round.change is none
    } else {
      is_the_change(
        round.change,
        values[at - 1],
        values[at],
        lacks_a_value(values[at - 1], sites) or lacks_a_value(values[at], sites),
      )
    }
}

spec fn is_the_winter_peak(found: Peak?, rounds: [Round], values: [Values], sites: [Site]) -> Bool {
  peak = found else return every round in rounds { round.mean is none }
  is_the_highest_mean(peak, rounds)
    and peak.marks.is_partial == any each in values { lacks_a_value(each, sites) }
    and peak.marks.has_default == any each in values {
      any _, reading in each { reading.is_default }
    }
}

// Whether the peak is higher, or else as high and no later.
spec fn is_unbeaten(peak: Peak, mm: Int, date: Date) -> Bool {
  mm < peak.mm or (mm == peak.mm and peak.date.day_number() <= date.day_number())
}

spec fn is_the_highest_mean(peak: Peak, rounds: [Round]) -> Bool {
  any round in rounds { round.mean?.mm == peak.mm and round.from == peak.date }
    and every round in rounds {
      if round.mean is some(mean) { is_unbeaten(peak, mean.mm, round.from) }
    }
}

spec fn is_the_stake_peak(found: Peak?, site: Site, values: [Values]) -> Bool {
  peak = found else return every each in values { not each.has(site) }
  any each in values {
    each.get(site) is some(best) and best.water_mm == peak.mm and best.date == peak.date
  }
    and every each in values {
      if each.get(site) is some(other) { is_unbeaten(peak, other.water_mm, other.date) }
    }
    and peak.marks.is_partial == any each in values { not each.has(site) }
    and peak.marks.has_default == any each in values { each.get(site)?.is_default == true }
}

spec fn is_the_peak_of(found: Peak?, history: [Reading], round_count: Int) -> Bool {
  peak = found else return history.size == 0
  any best in history { best.water_mm == peak.mm and best.date == peak.date }
    and every other in history { is_unbeaten(peak, other.water_mm, other.date) }
    and peak.marks.is_partial == (history.size < round_count)
    and peak.marks.has_default == any reading in history { reading.is_default }
}

spec fn is_unmarked(found: Marks?) -> Bool {
  found is some(marks) and not marks.is_partial and not marks.has_default
}

// Whether the stake has a value in the round, from a row that has a pit or is of bare ground.
spec fn is_measured(site: Site, period: Period, rows: [Row]) -> Bool {
  any at, row in rows {
    counts(at, site, period, rows)
      and (row.stake.depth_mm == 0 or row.value?.source is some(:pit(_)))
  }
}

spec fn are_measured(sites: [Site], period: Period, rows: [Row]) -> Bool {
  every site in sites { is_measured(site, period, rows) }
}
