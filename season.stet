// The table of results, and its total.

part of snowpack

// `index` is the pit's place in the list that was passed in.
pub data PitUsed { index: Size, name: Text, date: Date }

// Where a density came from. `:default` flags a value that no pit supports.
pub type Source = pit(PitUsed) | default

pub data Value { water_mm: Millimetres, density: Density, source: Source }

// A reading that was refused has no value.
pub data Row { stake: Stake, value: Value? }

// The sum of the rows' values, in millimetres. It's partial if a reading was refused. If any row
// rests on the default, it also gives the sum of just those rows. These are cases, so that a caller
// can't take a partial or a guessed sum for a measured season by overlooking a flag.
pub type Total = complete(i128) | partial(i128) | with_default(mm: i128, default_mm: i128)

pub type Season { pub readonly rows: List<Row>, pub readonly total: Total }
  claim match @total {
    :complete(mm) => mm == water_in(@rows) and not has_refusal(@rows) and not has_default(@rows)
    :partial(mm) => mm == water_in(@rows) and has_refusal(@rows) and not has_default(@rows)
    :with_default(mm, default_mm) => mm == water_in(@rows)
      and default_mm == default_water_in(@rows)
      and has_default(@rows)
      and not has_refusal(@rows)
  }

pub spec fn water_in(rows: [Row]) -> Int {
  rows.sum(row => if row.value is some(value) { value.water_mm } else { 0 })
}

pub spec fn default_water_in(rows: [Row]) -> Int {
  rows.sum(row => if row.value is some(value) and value.source is :default {
    value.water_mm
  } else {
    0
  })
}

pub spec fn has_refusal(rows: [Row]) -> Bool {
  any row in rows { row.value is none }
}

pub spec fn has_default(rows: [Row]) -> Bool {
  any row in rows { row.value?.source is some(:default) }
}

fn Season.new(take rows: List<Row>) -> Season {
  // No kind of total could say both.
  proved require not (has_refusal(rows) and has_default(rows))

  claim result.rows == old rows

  var total_mm: i128 = 0, default_mm: i128 = 0
  for row in rows {
    value = row.value else continue
    total_mm += value.water_mm
    if value.source is :default { default_mm += value.water_mm }
  }

  total: Total = if rows.any(row => row.value?.source is some(:default)) {
    :with_default(total_mm, default_mm)
  } else if rows.any(row => row.value is none) {
    :partial(total_mm)
  } else {
    :complete(total_mm)
  }

  Season { rows, total }
}

// The readings that got no value, in their order.
pub fn Season.refused(self) -> List<Stake> {
  claim result.size == @rows.count(row => row.value is none)
  claim every row in @rows {
    if row.value is none { result.has(row.stake) }
  }

  claim every stake in result {
    any row in @rows { row.stake == stake and row.value is none }
  }

  // A refused reading's place in the list is the number of refusals before it.
  claim every index, row in @rows {
    if row.value is none {
      result[@rows[..index].count(each => each.value is none)] == row.stake
    }
  } by {
    prove @rows == @rows[..index] + @rows[index..]
    filter_join(@rows[..index], @rows[index..], each => each.value is none)
  }

  @rows.filter(row => row.value is none).map(row => row.stake)
}
