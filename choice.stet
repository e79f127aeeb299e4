// Which pit speaks for a stake.

part of snowpack

// One reading of one stake.
pub data Stake { name: Text, position: Position, date: Date, depth_mm: Millimetres }

// How far from a stake a pit may be, in a straight line, and how many days before or after it. A
// pit that's exactly at a limit still counts.
pub data Limits { max_distance_m: u32, max_days: u32 }

// Returns the index of the pit to use, or none if no pit qualifies.
fn choose_pit(stake: Stake, pits: [Pit], limits: Limits) -> Size? {
  claim (result is none) == has_no_pit(stake, pits, limits)
  claim if result is some(chosen) { is_best_pit(chosen, stake, pits, limits) }

  // Squares are compared, so that no square root has to be rounded.
  max_distance = i128(limits.max_distance_m)
  var best: Candidate? = none
  for index, pit in pits {
    invariant (best is none) == has_no_pit(stake, pits[..index], limits)
    invariant if best is some(found) {
      is_best_pit(found.index, stake, pits[..index], limits)
        and found.distance_squared == squared_distance(stake, pits[found.index])
        and found.days == days_apart(stake, pits[found.index])
        and found.day_dug == pits[found.index].date.day_number()
    }

    east = i128(pit.position.east_m) - stake.position.east_m
    north = i128(pit.position.north_m) - stake.position.north_m
    distance_squared = east * east + north * north
    if distance_squared > max_distance * max_distance { continue }
    days = days_between(stake.date, pit.date).abs()
    if days > limits.max_days { continue }

    // The earlier pit wins a tie, since a later one may hold snow that hadn't yet fallen.
    day_dug = pit.date.day_number()
    if best is some(found)
        and (found.distance_squared, found.days, found.day_dug)
          <= (distance_squared, days, day_dug) {
      continue
    }

    best = Candidate { index, distance_squared, days, day_dug }
  }

  best?.index
}

type Candidate { index: Size, distance_squared: i128, days: Int, day_dug: Int }

// The claims are written in terms of these definitions, which the code above doesn't share.

pub spec fn qualifies(pit: Pit, stake: Stake, limits: Limits) -> Bool {
  squared_distance(stake, pit) <= limits.max_distance_m * limits.max_distance_m
    and days_apart(stake, pit) <= limits.max_days
}

pub spec fn has_no_pit(stake: Stake, pits: [Pit], limits: Limits) -> Bool {
  every pit in pits { not qualifies(pit, stake, limits) }
}

// Of the pits that qualify, the best is the nearest, then the closest in date, then the one dug
// earlier, then the first in the list.
pub spec fn is_best_pit(chosen: Int, stake: Stake, pits: [Pit], limits: Limits) -> Bool {
  0 <= chosen < pits.size
    and qualifies(pits[chosen], stake, limits)
    and every index, other in pits {
      if qualifies(other, stake, limits) {
        (
          squared_distance(stake, pits[chosen]),
          days_apart(stake, pits[chosen]),
          pits[chosen].date.day_number(),
          chosen,
        )
          <= (
            squared_distance(stake, other),
            days_apart(stake, other),
            other.date.day_number(),
            index,
          )
      }
    }
}

pub spec fn squared_distance(stake: Stake, pit: Pit) -> Int {
  east = stake.position.east_m - pit.position.east_m
  north = stake.position.north_m - pit.position.north_m
  east * east + north * north
}

pub spec fn days_apart(stake: Stake, pit: Pit) -> Int {
  max(stake.date.day_number(), pit.date.day_number())
    - min(stake.date.day_number(), pit.date.day_number())
}
