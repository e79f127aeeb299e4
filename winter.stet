// What the snow held on each visit, what it gained or lost, and when it peaked.

part of snowpack

// One walk of the line. `from` and `to` are the dates of its first and last readings. The change
// is the mean gain since the round just before, over the stakes that have a value in both. A figure
// with no value to work from is none.
pub data Round { from: Date, to: Date, stakes_with_value: Size, mean: Figure?, change: Figure? }

// All the readings that have this name and position. The peak is none if they were all refused.
pub data StakeSummary { name: Text, position: Position, peak: Peak? }

// The rounds are in date order, and the stakes in the order that they first appear. The peak is the
// highest mean, with its round's first date.
pub type WinterSummary {
  pub readonly rounds: List<Round>,
  pub readonly peak: Peak?,
  pub readonly stakes: List<StakeSummary>,
}

// A round starts with the earliest reading that's left, and takes every reading up to `span` days
// later, inclusive.
pub fn Season.winter_summary(self, span: Days) -> WinterSummary {
  sites = sites_in(@rows)
  periods = periods_in(@rows, span)
  values = values_by_round(@rows, periods)
  rounds = List.filled_by(periods.size, at => Round {
    from: periods[at].from,
    to: periods[at].to,
    stakes_with_value: values[at].size,
    mean: mean_of(values[at], sites.size),
    change: if at == 0 { none } else { change_between(values[at - 1], values[at], sites.size) },
  })

  histories = values_by_stake(values)
  stakes = sites.map(site => StakeSummary {
    name: site.name,
    position: site.position,
    peak: if histories.get(site) is some(history) {
      stake_peak(history, rounds.size)
    } else {
      none
    },
  })

  WinterSummary { rounds, peak: winter_peak(rounds), stakes }
}

fn winter_peak(rounds: [Round]) -> Peak? {
  candidates = rounds.filter_map(round => round.mean.map(mean => Peak {
    mm: mean.mm,
    date: round.from,
    marks: mean.marks,
  }))

  highest(candidates, rounds.size)
}

fn stake_peak(history: [Reading], round_count: Size) -> Peak? {
  candidates = history.map(reading => Peak {
    mm: reading.water_mm,
    date: reading.date,
    marks: Marks { is_partial: false, has_default: reading.is_default },
  })

  highest(candidates, round_count)
}
