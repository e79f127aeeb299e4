// Sorts a season's readings into stakes and rounds, and finds each stake's value in each round.

part of snowpack

pub type Days = Int where it >= 0

// Readings with the same name and position are of one stake.
data StakeId { name: Text, position: Position }

// A stake's value in a round, and the date of the reading that gave it.
data StakeValue { date: Date, water_mm: Millimetres, is_default: Bool }

// The dates of a round's first and last readings.
data Period { from: Date, to: Date }

// The value of each stake that has one in a round.
type RoundValues = Map<StakeId, StakeValue>

fn stake_id_of(row: Row) -> StakeId {
  StakeId { name: row.stake.name, position: row.stake.position }
}

// Bare ground holds no water whatever the density, and nobody can dig a pit in it. So it has a
// value here even if its row was refused, and never rests on the default.
fn stake_value_of(row: Row) -> StakeValue? {
  date = row.stake.date
  if row.stake.depth_mm == 0 { return StakeValue { date, water_mm: 0, is_default: false } }
  row_value = try row.value
  StakeValue { date, water_mm: row_value.water_mm, is_default: row_value.source is :default }
}

// Lists each stake once, in the order that they first appear.
fn stake_ids_in(rows: [Row]) -> List<StakeId> {
  claim are_the_stakes(result, rows)

  var stake_ids = List<StakeId>(), seen = Set<StakeId>()
  for at, row in rows {
    invariant every stake_id: StakeId { seen.has(stake_id) == stake_ids.has(stake_id) }
    invariant are_the_stakes(stake_ids, rows[..at])

    stake_id = stake_id_of(row)
    if seen.has(stake_id) { continue }
    seen.add(stake_id)
    stake_ids.push(stake_id)
  }

  stake_ids
}

fn periods_in(rows: [Row], span: Days) -> List<Period> {
  claim result.is_empty() == rows.is_empty()
  claim are_the_rounds(result, rows, span)

  var dates = rows.map(row => row.stake.date)
  dates.sort_by_int(date => date.day_number())

  var periods = List<Period>()
  for at, date in dates {
    invariant are_spaced(periods, span)
    invariant every period in periods { dates.has(period.from) and dates.has(period.to) }
    invariant every done in dates[..at] {
      any period in periods { is_within(done, period) }
    }

    invariant if periods.last() is some(open) { at > 0 and open.to == dates[at - 1] }

    if periods.last() is some(open) and days_between(open.from, date) <= span {
      periods[periods.size - 1].to = date
    } else {
      periods.push(Period { from: date, to: date })
    }
  }

  periods
}

// Gives the values of each round. A round holds only the stakes that have one, since a table of
// every stake in every round could be far larger than the season.
fn values_by_round(rows: [Row], periods: [Period]) -> List<RoundValues> {
  require periods.is_empty() == rows.is_empty()
  proved require are_in_order(periods), are_all_within(rows, periods)

  claim result.size == periods.size
  claim are_the_values(result, rows, periods)

  var by_round = List.filled_by(periods.size, _ => RoundValues())
  for at, row in rows {
    invariant are_the_values(by_round, rows[..at], periods)

    value = stake_value_of(row) else continue
    date = value.date
    stake_id = stake_id_of(row)

    // A round's index is the number of rounds after the first that have started by this date.
    index = periods[1..].partition_point(each => each.from.day_number() <= date.day_number())
    edit values = by_round[index]

    // A second reading on the same date is a correction, so it replaces the first.
    if values.get(stake_id) is some(held) and held.date.day_number() > date.day_number() {
      continue
    }

    values[stake_id] = value
  }

  by_round
}

// Gives each stake that has any values its history, which is those values in date order.
fn values_by_stake(by_round: [RoundValues]) -> Map<StakeId, List<StakeValue>> {
  claim every stake_id: StakeId { listed(result, stake_id) == history_of(stake_id, by_round) }

  var histories = Map<StakeId, List<StakeValue>>()
  for at, values in by_round {
    invariant every stake_id: StakeId {
      listed(histories, stake_id) == history_of(stake_id, by_round[..at])
    }

    for stake_id, value in values {
      invariant every other: StakeId {
        listed(histories, other)
          == history_of(other, by_round[..at])
            + if not _rest.has(other) and values.get(other) is some(done) { [done] } else { [] }
      }

      histories.get_or_insert(stake_id, []).push(value)
    }
  }

  histories
}
