// What the snow held on each visit, what it gained or lost, and when it peaked.

part of snowpack

// One walk of the line. `from` and `to` are the dates of its first and last readings. The change
// is the mean gain since the round just before, over the stakes that have a value in both. A figure
// with no value to work from is none.
pub data Round { from: Date, to: Date, stakes_with_value: Size, mean: Figure?, change: Figure? }

// All the readings that have this name and position.
pub data StakeSummary { name: Text, position: Position }

// The rounds are in date order, and the stakes in the order that they first appear.
pub type WinterSummary { pub readonly rounds: List<Round>, pub readonly stakes: List<StakeSummary> }

// A round starts with the earliest reading that's left, and takes every reading up to `span` days
// later, inclusive.
pub fn Season.winter_summary(self, span: Days) -> WinterSummary {
  sites = sites_in(@rows)
  periods = periods_in(@rows, span)
  values = values_by_round(@rows, periods)
  rounds = List.filled_by(periods.size, at => Round {
    from: periods[at].from,
    to: periods[at].to,
    stakes_with_value: values[at].size,
    mean: mean_of(values[at], sites.size),
    change: if at == 0 { none } else { change_between(values[at - 1], values[at], sites.size) },
  })

  stakes = sites.map(site => StakeSummary { name: site.name, position: site.position })
  WinterSummary { rounds, stakes }
}
