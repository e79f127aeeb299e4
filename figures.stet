// The figures of a winter summary, and their marks.

part of snowpack

// A figure is partial if a stake lacks a value that it could have used, and has a default if a
// value that it did use rests on the default density.
pub data Marks { is_partial: Bool, has_default: Bool }

pub data Figure { mm: Int, marks: Marks }

pub data Peak { mm: Int, date: Date, marks: Marks }

fn mean_of(values: Values, stake_count: Size) -> Figure? {
  readings = values.values()
  if readings.is_empty() { return none }

  var sum: i128 = 0
  for reading in readings { sum += reading.water_mm }

  marks = Marks {
    is_partial: readings.size < stake_count,
    has_default: readings.any(reading => reading.is_default),
  }

  Figure { mm: rounded_mean(sum, readings.size), marks }
}

// This isn't the difference of the two means, in which a missed stake would look like snowfall or
// melt.
fn change_between(before: Values, after: Values, stake_count: Size) -> Figure? {
  var gain: i128 = 0, count = 0, has_default = false
  for site, now in after {
    then = before.get(site) else continue
    gain += now.water_mm - then.water_mm
    count += 1
    if now.is_default or then.is_default { has_default = true }
  }

  if count == 0 { return none }
  marks = Marks { is_partial: count < stake_count, has_default }
  Figure { mm: rounded_mean(gain, count), marks }
}

// Halves round away from zero, so that melt and snowfall round alike.
fn rounded_mean(sum: i128, count: Size) -> Int {
  size = Int((2 * sum.abs() + count) / (2 * count))
  if sum < 0 { -size } else { size }
}

// Returns the earliest of the highest candidates. They're in date order, and a round gives one or
// none. Any of them could have won with other readings or another default, so all their marks
// count.
fn highest(candidates: [Peak], round_count: Size) -> Peak? {
  best = try candidates.max_by(each => each.mm)
  marks = Marks {
    is_partial: candidates.size < round_count or candidates.any(each => each.marks.is_partial),
    has_default: candidates.any(each => each.marks.has_default),
  }

  Peak { mm: best.mm, date: best.date, marks }
}
