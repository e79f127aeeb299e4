// Definitions for the claims about stakes, rounds and their values.

part of snowpack

spec fn is_at(row: Row, stake_id: StakeId) -> Bool {
  row.stake.name == stake_id.name and row.stake.position == stake_id.position
}

// Every reading is of a listed stake, and each stake's first reading comes before any of a later
// one.
spec fn are_the_stakes(stake_ids: [StakeId], rows: [Row]) -> Bool {
  every row in rows {
    any stake_id in stake_ids { is_at(row, stake_id) }
  }
    and every place, stake_id in stake_ids {
      any first, row in rows {
        is_at(row, stake_id) and every later in place + 1..stake_ids.size {
          every earlier in 0..=first { not is_at(rows[earlier], stake_ids[later]) }
        }
      }
    }
}

spec fn is_within(date: Date, period: Period) -> Bool {
  period.from.day_number() <= date.day_number() <= period.to.day_number()
}

spec fn are_all_within(rows: [Row], periods: [Period]) -> Bool {
  every row in rows {
    any period in periods { is_within(row.stake.date, period) }
  }
}

spec fn are_in_order(periods: [Period]) -> Bool {
  every at, period in periods {
    period.from.day_number() <= period.to.day_number()
      and every before in 0..at { periods[before].to.day_number() < period.from.day_number() }
  }
}

// No round is longer than the span, and none starts on a day that an earlier one could have taken.
spec fn are_spaced(periods: [Period], span: Int) -> Bool {
  every at, period in periods {
    0 <= period.to.day_number() - period.from.day_number() <= span and every before in 0..at {
      period.from.day_number() - periods[before].from.day_number() > span
    }
  }
}

// Each reading is in a round, and each round starts and ends with a reading.
spec fn are_the_rounds(periods: [Period], rows: [Row], span: Int) -> Bool {
  are_spaced(periods, span) and are_all_within(rows, periods) and every period in periods {
    any row in rows { row.stake.date == period.from }
      and any row in rows { row.stake.date == period.to }
  }
}

spec fn is_bare(row: Row) -> Bool { row.stake.depth_mm == 0 }

spec fn could_count(row: Row, stake_id: StakeId, period: Period) -> Bool {
  is_at(row, stake_id)
    and is_within(row.stake.date, period)
    and (is_bare(row) or row.value is not none)
}

// Of a stake's readings in a round that are of bare ground or weren't refused, the latest counts,
// and of two on one date, the later in the list.
spec fn counts(at: Int, stake_id: StakeId, period: Period, rows: [Row]) -> Bool {
  0 <= at < rows.size and could_count(rows[at], stake_id, period) and every index, other in rows {
    if could_count(other, stake_id, period) {
      (other.stake.date.day_number(), index) <= (rows[at].stake.date.day_number(), at)
    }
  }
}

spec fn is_read_from(value: StakeValue, row: Row) -> Bool {
  value.date == row.stake.date
    and if is_bare(row) {
      value.water_mm == 0 and not value.is_default
    } else {
      row.value is some(row_value)
        and value.water_mm == row_value.water_mm
        and value.is_default == (row_value.source is :default)
    }
}

spec fn is_the_value(found: StakeValue?, stake_id: StakeId, period: Period, rows: [Row]) -> Bool {
  value = found else return every row in rows { not could_count(row, stake_id, period) }
  any at, row in rows {
    counts(at, stake_id, period, rows) and is_read_from(value, row)
  }
}

spec fn are_the_values(by_round: [RoundValues], rows: [Row], periods: [Period]) -> Bool {
  by_round.size == periods.size and every at, values in by_round {
    every stake_id: StakeId {
      is_the_value(values.get(stake_id), stake_id, periods[at], rows)
    }
  }
}

spec fn history_of(stake_id: StakeId, by_round: [RoundValues]) -> [StakeValue] {
  by_round.filter_map(values => values.get(stake_id))
}

spec fn listed(histories: Map<StakeId, List<StakeValue>>, stake_id: StakeId) -> [StakeValue] {
  histories.get(stake_id) else []
}
