// Sorts a season's readings into stakes and rounds, and finds each stake's value in each round.

part of snowpack

pub type Days = Int where it >= 0

// What makes readings one stake. It has nothing to do with the site of a pit.
data Site { name: Text, position: Position }

// A reading that has a value.
data Reading { date: Date, water_mm: Millimetres, is_default: Bool }

// The dates of a round's first and last readings.
data Period { from: Date, to: Date }

// The stakes that have a value in one round.
type Values = Map<Site, Reading>

fn site_of(row: Row) -> Site { Site { name: row.stake.name, position: row.stake.position } }

// Bare ground holds no water whatever the density, and nobody can dig a pit in it. So it has a
// value here even if its row was refused, and never rests on the default.
fn reading_of(row: Row) -> Reading? {
  date = row.stake.date
  if row.stake.depth_mm == 0 { return Reading { date, water_mm: 0, is_default: false } }
  value = try row.value
  Reading { date, water_mm: value.water_mm, is_default: value.source is :default }
}

// Lists each stake once, in the order that they first appear.
fn sites_in(rows: [Row]) -> List<Site> {
  claim are_the_stakes(result, rows)

  var sites = List<Site>(), seen = Set<Site>()
  for at, row in rows {
    invariant every site: Site { seen.has(site) == sites.has(site) }
    invariant are_the_stakes(sites, rows[..at])

    site = site_of(row)
    if seen.has(site) { continue }
    seen.add(site)
    sites.push(site)
  }

  sites
}

fn periods_in(rows: [Row], span: Days) -> List<Period> {
  claim result.is_empty() == rows.is_empty()
  claim are_the_rounds(result, rows, span)

  var dates = rows.map(row => row.stake.date)
  dates.sort_by_int(date => date.day_number())

  var periods = List<Period>()
  for at, date in dates {
    invariant are_spaced(periods, span)
    invariant every period in periods { dates.has(period.from) and dates.has(period.to) }
    invariant every done in dates[..at] {
      any period in periods { is_within(done, period) }
    }

    invariant if periods.last() is some(open) { at > 0 and open.to == dates[at - 1] }

    if periods.last() is some(open) and days_between(open.from, date) <= span {
      periods[periods.size - 1].to = date
    } else {
      periods.push(Period { from: date, to: date })
    }
  }

  periods
}

// Gives the values of each period. A round holds only the stakes that have one, since a table of
// every stake in every round could be far larger than the season.
fn values_by_round(rows: [Row], periods: [Period]) -> List<Values> {
  require periods.is_empty() == rows.is_empty()
  proved require are_in_order(periods), are_all_within(rows, periods)

  claim result.size == periods.size
  claim are_the_values(result, rows, periods)

  var rounds = List.filled_by(periods.size, _ => Values())
  for at, row in rows {
    invariant are_the_values(rounds, rows[..at], periods)

    reading = reading_of(row) else continue
    date = reading.date
    site = site_of(row)

    // A round's index is the number of rounds after the first that have started by this date.
    index = periods[1..].partition_point(each => each.from.day_number() <= date.day_number())
    edit values = rounds[index]

    // A second reading on the same date is a correction, so it replaces the first.
    if values.get(site) is some(held) and held.date.day_number() > date.day_number() { continue }
    values[site] = reading
  }

  rounds
}

// Gives the values of each stake that has any, in date order.
fn values_by_stake(rounds: [Values]) -> Map<Site, List<Reading>> {
  claim every site: Site { listed(result, site) == history_of(site, rounds) }

  var stakes = Map<Site, List<Reading>>()
  for at, values in rounds {
    invariant every site: Site { listed(stakes, site) == history_of(site, rounds[..at]) }

    for site, reading in values {
      invariant every other: Site {
        listed(stakes, other)
          == history_of(other, rounds[..at])
            + if not _rest.has(other) and values.get(other) is some(done) { [done] } else { [] }
      }

      stakes.get_or_insert(site, []).push(reading)
    }
  }

  stakes
}

// The claims are written in terms of these definitions, which the code above doesn't share.

spec fn is_at(row: Row, site: Site) -> Bool {
  row.stake.name == site.name and row.stake.position == site.position
}

// Every reading is of a listed stake, and each stake's first reading comes before any of a later
// one.
spec fn are_the_stakes(sites: [Site], rows: [Row]) -> Bool {
  every row in rows {
    any site in sites { is_at(row, site) }
  }
    and every place, site in sites {
      any first, row in rows {
        is_at(row, site) and every later in place + 1..sites.size {
          every earlier in 0..=first { not is_at(rows[earlier], sites[later]) }
        }
      }
    }
}

spec fn is_within(date: Date, period: Period) -> Bool {
  period.from.day_number() <= date.day_number() <= period.to.day_number()
}

spec fn are_all_within(rows: [Row], periods: [Period]) -> Bool {
  every row in rows {
    any period in periods { is_within(row.stake.date, period) }
  }
}

spec fn are_in_order(periods: [Period]) -> Bool {
  every at, period in periods {
    period.from.day_number() <= period.to.day_number()
      and every before in 0..at { periods[before].to.day_number() < period.from.day_number() }
  }
}

// No round is longer than the span, and none starts on a day that an earlier one could have taken.
spec fn are_spaced(periods: [Period], span: Int) -> Bool {
  every at, period in periods {
    0 <= period.to.day_number() - period.from.day_number() <= span and every before in 0..at {
      period.from.day_number() - periods[before].from.day_number() > span
    }
  }
}

// Each reading is in a round, and each round starts and ends with a reading.
spec fn are_the_rounds(periods: [Period], rows: [Row], span: Int) -> Bool {
  are_spaced(periods, span) and are_all_within(rows, periods) and every period in periods {
    any row in rows { row.stake.date == period.from }
      and any row in rows { row.stake.date == period.to }
  }
}

spec fn is_bare(row: Row) -> Bool { row.stake.depth_mm == 0 }

spec fn could_count(row: Row, site: Site, period: Period) -> Bool {
  is_at(row, site) and is_within(row.stake.date, period) and (is_bare(row) or row.value is not none)
}

// Of a stake's readings in a round that are of bare ground or weren't refused, the latest counts,
// and of two on one date, the later in the list.
spec fn counts(at: Int, site: Site, period: Period, rows: [Row]) -> Bool {
  0 <= at < rows.size and could_count(rows[at], site, period) and every index, other in rows {
    if could_count(other, site, period) {
      (other.stake.date.day_number(), index) <= (rows[at].stake.date.day_number(), at)
    }
  }
}

spec fn is_read_from(reading: Reading, row: Row) -> Bool {
  reading.date == row.stake.date
    and if is_bare(row) {
      reading.water_mm == 0 and not reading.is_default
    } else {
      row.value is some(value)
        and reading.water_mm == value.water_mm
        and reading.is_default == (value.source is :default)
    }
}

spec fn is_the_value(found: Reading?, site: Site, period: Period, rows: [Row]) -> Bool {
  reading = found else return every row in rows { not could_count(row, site, period) }
  any at, row in rows {
    counts(at, site, period, rows) and is_read_from(reading, row)
  }
}

spec fn are_the_values(rounds: [Values], rows: [Row], periods: [Period]) -> Bool {
  rounds.size == periods.size and every at, values in rounds {
    every site: Site { is_the_value(values.get(site), site, periods[at], rows) }
  }
}

spec fn history_of(site: Site, rounds: [Values]) -> [Reading] {
  rounds.filter_map(values => values.get(site))
}

spec fn listed(stakes: Map<Site, List<Reading>>, site: Site) -> [Reading] {
  stakes.get(site) else []
}
