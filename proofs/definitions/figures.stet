// Definitions for the claims about means and changes.

part of snowpack

spec fn is_rounded_away_from_zero(rounded: Int, sum: Int, count: Int) -> Bool {
  if sum >= 0 {
    is_rounded_half_up(rounded, sum, count)
  } else {
    is_rounded_half_up(-rounded, -sum, count)
  }
}

spec fn is_the_mean(found: Figure?, values: RoundValues, is_partial: Bool) -> Bool {
  mean = found else return values.size == 0
  values.size > 0
    and is_rounded_half_up(mean.mm, values.values().sum(value => value.water_mm), values.size)
    and mean.marks.is_partial == is_partial
    and mean.marks.has_default == any _, value in values { value.is_default }
}

spec fn is_the_change(
  found: Figure?,
  before: RoundValues,
  after: RoundValues,
  is_partial: Bool,
) -> Bool {
  count = count_in_both(before, after.entry_list())
  change = found else return count == 0
  count > 0
    and is_rounded_away_from_zero(change.mm, gain_since(before, after.entry_list()), count)
    and change.marks.is_partial == is_partial
    and change.marks.has_default == any stake_id, now in after {
      before.get(stake_id) is some(then) and (then.is_default or now.is_default)
    }
}

spec fn count_in_both(before: RoundValues, after: [MapEntry<StakeId, StakeValue>]) -> Int {
  after.count(entry => before.has(entry.key))
}

spec fn gain_since(before: RoundValues, after: [MapEntry<StakeId, StakeValue>]) -> Int {
  after.sum(entry => if before.get(entry.key) is some(then) {
    entry.value.water_mm - then.water_mm
  } else {
    0
  })
}

spec fn is_unchanged(before: RoundValues, after: RoundValues) -> Bool {
  every stake_id, now in after {
    if before.get(stake_id) is some(then) { then.water_mm == now.water_mm }
  }
}

spec fn is_in_range_of(mm: Int, values: RoundValues) -> Bool {
  any _, low in values { low.water_mm <= mm } and any _, high in values { mm <= high.water_mm }
}
