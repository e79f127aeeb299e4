// What the snow held on each visit, what it gained or lost, and when it peaked.

part of snowpack

// One walk of the line. `from` and `to` are the dates of its first and last readings. The change
// is the mean gain since the round just before, over the stakes that have a value in both. A figure
// with no value to work from is none.
pub data Round { from: Date, to: Date, stakes_with_value: Size, mean: Figure?, change: Figure? }

// All the readings that have this name and position. The peak is none if they were all refused.
pub data StakeSummary { name: Text, position: Position, peak: Peak? }

// The rounds are in date order, and the stakes in the order that they first appear. The peak is the
// highest mean, with its round's first date.
pub type WinterSummary {
  pub readonly rounds: List<Round>,
  pub readonly peak: Peak?,
  pub readonly stakes: List<StakeSummary>,
}

// A round starts with the earliest reading that's left, and takes every reading up to `span` days
// later, inclusive.
pub fn Season.winter_summary(self, span: Days) -> WinterSummary {
  // The claims of these three functions tie their results to the rows.
  spec the_sites = sites_in(@rows)
  spec the_periods = periods_in(@rows, span)
  spec the_values = values_by_round(@rows, the_periods)

  claim result.rounds.size == the_periods.size and every at, round in result.rounds {
    round.from == the_periods[at].from
      and round.to == the_periods[at].to
      and has_the_figures(round, at, the_values, the_sites)
  }

  // A missed stake never looks like snowfall or melt.
  claim every at, round in result.rounds {
    if round.change is some(change) and change.mm != 0 {
      at > 0 and not is_unchanged(the_values[at - 1], the_values[at])
    }
  }

  // A mean lies between its round's least and greatest values.
  claim every at, round in result.rounds {
    if round.mean is some(mean) { is_in_range_of(mean.mm, the_values[at]) }
  }

  sites = sites_in(@rows)
  periods = periods_in(@rows, span)
  values = values_by_round(@rows, periods)
  prove every each in values { (each.size < sites.size) == lacks_a_value(each, sites) } by {
    a_short_round_lacks_a_value(each, sites)
  }

  rounds = List.filled_by(periods.size, at => Round {
    from: periods[at].from,
    to: periods[at].to,
    stakes_with_value: values[at].size,
    mean: mean_of(values[at], sites.size),
    change: if at == 0 { none } else { change_between(values[at - 1], values[at], sites.size) },
  })

  histories = values_by_stake(values)
  stakes = sites.map(site => StakeSummary {
    name: site.name,
    position: site.position,
    peak: if histories.get(site) is some(history) {
      stake_peak(history, rounds.size)
    } else {
      none
    },
  })

  WinterSummary { rounds, peak: winter_peak(rounds), stakes }
}

fn winter_peak(rounds: [Round]) -> Peak? {
  candidates = rounds.filter_map(round => round.mean.map(mean => Peak {
    mm: mean.mm,
    date: round.from,
    marks: mean.marks,
  }))

  highest(candidates, rounds.size)
}

fn stake_peak(history: [Reading], round_count: Size) -> Peak? {
  candidates = history.map(reading => Peak {
    mm: reading.water_mm,
    date: reading.date,
    marks: Marks { is_partial: false, has_default: reading.is_default },
  })

  highest(candidates, round_count)
}

spec fn lacks_a_value(values: Values, sites: [Site]) -> Bool {
  any site in sites { not values.has(site) }
}

spec fn has_the_figures(round: Round, at: Int, values: [Values], sites: [Site]) -> Bool {
  0 <= at < values.size
    and round.stakes_with_value == values[at].size
    and is_the_mean(round.mean, values[at], lacks_a_value(values[at], sites))
    and if at == 0 {
      round.change is none
    } else {
      is_the_change(
        round.change,
        values[at - 1],
        values[at],
        lacks_a_value(values[at - 1], sites) or lacks_a_value(values[at], sites),
      )
    }
}

// The code only counts a round's values, and doesn't look for the stakes that lack one.
proof fn a_short_round_lacks_a_value(values: Values, sites: [Site]) {
  require sites.all_distinct(site => site)
  require every site, _ in values { sites.has(site) }

  claim (values.size < sites.size) == lacks_a_value(values, sites)

  pigeonhole(values.keys(), site => site, sites)
  if not lacks_a_value(values, sites) { pigeonhole(sites, site => site, values.keys()) }
}
