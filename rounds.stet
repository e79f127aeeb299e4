// Sorts a season's readings into stakes and rounds, and finds each stake's value in each round.

part of snowpack

pub type Days = Int where it >= 0

// What makes readings one stake.
data Site { name: Text, position: Position }

// A reading that wasn't refused.
data Reading { date: Date, water_mm: Millimetres, is_default: Bool }

// The dates of a round's first and last readings.
data Period { from: Date, to: Date }

// The stakes that have a value in one round.
type Values = Map<Site, Reading>

fn site_of(row: Row) -> Site { Site { name: row.stake.name, position: row.stake.position } }

// Lists each stake once, in the order that they first appear.
fn sites_in(rows: [Row]) -> List<Site> {
  var sites = List<Site>(), seen = Set<Site>()
  for row in rows {
    site = site_of(row)
    if seen.has(site) { continue }
    seen.add(site)
    sites.push(site)
  }

  sites
}

fn periods_in(rows: [Row], span: Days) -> List<Period> {
  var dates = rows.map(row => row.stake.date)
  dates.sort_by_int(date => date.day_number())

  var periods = List<Period>()
  for date in dates {
    if periods.last() is some(open) and days_between(open.from, date) <= span {
      periods[periods.size - 1].to = date
    } else {
      periods.push(Period { from: date, to: date })
    }
  }

  periods
}

// Gives the values of each period. A round holds only the stakes that have one, since a table of
// every stake in every round could be far larger than the season.
fn values_by_round(rows: [Row], periods: [Period]) -> List<Values> {
  var rounds = List.filled_by(periods.size, _ => Values())
  for row in rows {
    value = row.value else continue
    date = row.stake.date
    site = site_of(row)
    edit values = rounds[periods.partition_point(each => each.to.day_number() < date.day_number())]

    // A second reading on the same date is a correction, so it replaces the first.
    if values.get(site) is some(held) and held.date.day_number() > date.day_number() { continue }
    values[site] = Reading { date, water_mm: value.water_mm, is_default: value.source is :default }
  }

  rounds
}

// Gives the values of each stake that has any, in date order.
fn values_by_stake(rounds: [Values]) -> Map<Site, List<Reading>> {
  var stakes = Map<Site, List<Reading>>()
  for values in rounds {
    for site, reading in values { stakes.get_or_insert(site, []).push(reading) }
  }

  stakes
}
