// The lemmas behind the claims in winter.stet.

part of snowpack

proof fn no_stake_is_listed_twice(sites: [Site], rows: [Row]) {
  require are_the_stakes(sites, rows)

  claim sites.all_distinct(site => site)
}

proof fn each_value_is_of_a_listed_stake(
  values: [Values],
  rows: [Row],
  periods: [Period],
  sites: [Site],
) {
  require are_the_values(values, rows, periods), are_the_stakes(sites, rows)

  claim every each in values {
    every site, _ in each { sites.has(site) }
  }
}

// The code only counts a round's values, and doesn't look for the stakes that lack one.
proof fn a_short_round_lacks_a_value(values: Values, sites: [Site]) {
  require sites.all_distinct(site => site)
  require every site, _ in values { sites.has(site) }

  claim (values.size < sites.size) == lacks_a_value(values, sites)

  pigeonhole(values.keys(), site => site, sites)
  if not lacks_a_value(values, sites) { pigeonhole(sites, site => site, values.keys()) }
}

proof fn a_history_has_each_value(site: Site, values: [Values]) {
  spec history = history_of(site, values)

  claim history.size <= values.size
  claim (history.size < values.size) == any each in values { not each.has(site) }
  claim every each in values {
    if each.get(site) is some(reading) { history.has(reading) }
  }

  claim every reading in history {
    any each in values { each.get(site) == reading }
  }
}

proof fn a_history_gives_the_stake_peak(found: Peak?, site: Site, values: [Values]) {
  require is_the_peak_of(found, history_of(site, values), values.size)

  claim is_the_stake_peak(found, site, values)

  a_history_has_each_value(site, values)
}

proof fn a_value_without_a_default_is_measured(
  values: [Values],
  rows: [Row],
  periods: [Period],
  at: Int,
  site: Site,
) {
  require are_the_values(values, rows, periods), 0 <= at < values.size

  claim if values[at].get(site)?.is_default == false { is_measured(site, periods[at], rows) }
}

spec fn has_no_gap_or_guess(values: Values, sites: [Site]) -> Bool {
  every site in sites { values.get(site)?.is_default == false }
}

proof fn an_unmarked_change_has_no_gap_or_guess(
  round: Round,
  at: Int,
  values: [Values],
  sites: [Site],
) {
  require has_the_figures(round, at, values, sites), is_unmarked(round.change?.marks)

  claim at > 0
    and has_no_gap_or_guess(values[at - 1], sites)
    and has_no_gap_or_guess(values[at], sites)
}

spec fn is_whole_and_measured(values: Values, sites: [Site]) -> Bool {
  sites.size > 0
    and not lacks_a_value(values, sites)
    and every _, reading in values { not reading.is_default }
}

proof fn measured_readings_fill_a_round(
  values: [Values],
  rows: [Row],
  periods: [Period],
  sites: [Site],
  at: Int,
) {
  require are_the_values(values, rows, periods), 0 <= at < values.size, sites.size > 0
  require every row in rows { is_bare(row) or row.value?.source is some(:pit(_)) }
  require every site in sites {
    any row in rows { is_at(row, site) and is_within(row.stake.date, periods[at]) }
  }

  claim is_whole_and_measured(values[at], sites)
}

proof fn whole_rounds_have_no_mark(round: Round, at: Int, values: [Values], sites: [Site]) {
  require has_the_figures(round, at, values, sites)
  require every each in values { is_whole_and_measured(each, sites) }

  claim is_unmarked(round.mean?.marks) and (at == 0 or is_unmarked(round.change?.marks))
}
