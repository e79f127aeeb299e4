// The figures of a winter summary, and their marks.

part of snowpack

// A figure is partial if a stake lacks a value that it could have used, and has a default if a
// value that it did use rests on the default density.
pub data Marks { is_partial: Bool, has_default: Bool }

pub data Figure { mm: Int, marks: Marks }

pub data Peak { mm: Int, date: Date, marks: Marks }

fn mean_of(values: RoundValues, stake_count: Size) -> Figure? {
  claim is_the_mean(result, values, values.size < stake_count)
  claim if result is some(mean) { is_in_range_of(mean.mm, values) }

  stake_values = values.values()
  if stake_values.is_empty() { return none }

  var sum: i128 = 0
  for value in stake_values { sum += value.water_mm }

  marks = Marks {
    is_partial: stake_values.size < stake_count,
    has_default: stake_values.any(value => value.is_default),
  }

  Figure { mm: rounded_mean(sum, stake_values.size), marks }
}

// This isn't the difference of the two means, in which a missed stake would look like snowfall or
// melt.
fn change_between(before: RoundValues, after: RoundValues, stake_count: Size) -> Figure? {
  claim is_the_change(result, before, after, before.size < stake_count or after.size < stake_count)
  claim if is_unchanged(before, after) and result is some(change) { change.mm == 0 }

  var gain: i128 = 0, count = 0, has_default = false
  entries = after.entry_list()
  for at, entry in entries {
    invariant count == count_in_both(before, entries[..at])
    invariant gain == gain_since(before, entries[..at])

    now = entry.value
    then = before.get(entry.key) else continue
    gain += now.water_mm - then.water_mm
    count += 1
    if now.is_default or then.is_default { has_default = true }
  }

  if count == 0 { return none }
  marks = Marks { is_partial: min(before.size, after.size) < stake_count, has_default }
  Figure { mm: rounded_mean(gain, count), marks }
}

// Halves round away from zero, so that melt and snowfall round alike.
fn rounded_mean(sum: i128, count: Size) -> Int {
  require count > 0, -0xffff_ffff * count <= sum <= 0xffff_ffff * count

  claim is_rounded_away_from_zero(result, sum, count)

  size = Int((2 * sum.abs() + count) / (2 * count))
  if sum < 0 { -size } else { size }
}

// Returns the earliest of the highest candidates, of which a round gives one or none. Any of them
// could have won with other readings or another default, so all their marks count.
fn highest(candidates: [Peak], round_count: Size) -> Peak? {
  best = try candidates.max_by(each => (each.mm, -each.date.day_number()))
  marks = Marks {
    is_partial: candidates.size < round_count or candidates.any(each => each.marks.is_partial),
    has_default: candidates.any(each => each.marks.has_default),
  }

  Peak { mm: best.mm, date: best.date, marks }
}
