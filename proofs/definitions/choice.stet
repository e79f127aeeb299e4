// Definitions for the claims about the choice of pit.

part of snowpack

pub spec fn qualifies(pit: Pit, stake: Stake, limits: Limits) -> Bool {
  squared_distance(stake, pit) <= limits.max_distance_m * limits.max_distance_m
    and days_apart(stake, pit) <= limits.max_days
}

pub spec fn has_no_pit(stake: Stake, pits: [Pit], limits: Limits) -> Bool {
  every pit in pits { not qualifies(pit, stake, limits) }
}

// Whether the reading gave a name, and it isn't this one.
pub spec fn names_another_pit(stake: Stake, name: Str) -> Bool {
  stake.pit_name is not none and stake.pit_name != name
}

// One pit decides the site, and the best is the best of that site's pits that qualify.
pub spec fn is_best_pit(chosen: Int, stake: Stake, pits: [Pit], limits: Limits) -> Bool {
  0 <= chosen < pits.size
    and qualifies(pits[chosen], stake, limits)
    and any decider in 0..pits.size {
      decides_the_site(decider, stake, pits, limits) and are_one_site(chosen, decider, pits)
    }
    and every index, other in pits {
      if are_one_site(chosen, index, pits) and qualifies(other, stake, limits) {
        is_no_worse_in_site(chosen, index, stake, pits)
      }
    }
}

// Pits with exactly the same name are one site, and one with an empty name is a site of its own.
pub spec fn are_one_site(one: Int, other: Int, pits: [Pit]) -> Bool {
  0 <= one < pits.size
    and 0 <= other < pits.size
    and (one == other or (pits[one].name != "" and pits[one].name == pits[other].name))
}

spec fn are_site_ids(ids: [Size], pits: [Pit]) -> Bool {
  ids.size == pits.size and every one in 0..ids.size {
    every other in 0..ids.size { (ids[one] == ids[other]) == are_one_site(one, other, pits) }
  }
}

// Within a site, the best is the closest in date, then the nearest, then the one dug earlier, then
// the later in the list.
pub spec fn is_no_worse_in_site(one: Int, other: Int, stake: Stake, pits: [Pit]) -> Bool {
  0 <= one < pits.size
    and 0 <= other < pits.size
    and (
      days_apart(stake, pits[one]),
      squared_distance(stake, pits[one]),
      pits[one].date.day_number(),
      -one,
    )
      <= (
        days_apart(stake, pits[other]),
        squared_distance(stake, pits[other]),
        pits[other].date.day_number(),
        -other,
      )
}

// Of the pits that qualify, the site is decided by one that the reading names, then the nearest,
// then the closest in date, then the one dug earlier, then the first in the list.
pub spec fn decides_the_site(chosen: Int, stake: Stake, pits: [Pit], limits: Limits) -> Bool {
  0 <= chosen < pits.size
    and qualifies(pits[chosen], stake, limits)
    and every index, other in pits {
      if qualifies(other, stake, limits) {
        (
          names_another_pit(stake, pits[chosen].name),
          squared_distance(stake, pits[chosen]),
          days_apart(stake, pits[chosen]),
          pits[chosen].date.day_number(),
          chosen,
        )
          <= (
            names_another_pit(stake, other.name),
            squared_distance(stake, other),
            days_apart(stake, other),
            other.date.day_number(),
            index,
          )
      }
    }
}

// Whether the candidate is a pit that qualifies, with that pit's own figures.
spec fn describes(found: Candidate, stake: Stake, pits: [Pit], limits: Limits) -> Bool {
  pit = pits.get(found.index) else return false
  qualifies(pit, stake, limits)
    and found.has_other_name == names_another_pit(stake, pit.name)
    and found.distance_squared == squared_distance(stake, pit)
    and found.days == days_apart(stake, pit)
    and found.day_dug == pit.date.day_number()
}

pub spec fn squared_distance(stake: Stake, pit: Pit) -> Int {
  east = stake.position.east_m - pit.position.east_m
  north = stake.position.north_m - pit.position.north_m
  east * east + north * north
}

pub spec fn days_apart(stake: Stake, pit: Pit) -> Int {
  max(stake.date.day_number(), pit.date.day_number())
    - min(stake.date.day_number(), pit.date.day_number())
}
