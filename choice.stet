// Which pit speaks for a stake.

part of snowpack

// One reading of one stake. If it has a `pit_name`, a qualifying pit of that name is used before
// any other.
pub data Stake {
  name: Text,
  position: Position,
  date: Date,
  depth_mm: Millimetres,
  pit_name: Text? = none,
}

// How far from a stake a pit may be, in a straight line, and how many days before or after it. A
// pit that's exactly at a limit still counts.
pub data Limits { max_distance_m: u32, max_days: u32 }

// Returns the index of the pit to use, or none if no pit qualifies.
fn choose_pit(stake: Stake, pits: [Pit], limits: Limits) -> Size? {
  claim (result is none) == has_no_pit(stake, pits, limits)
  claim if result is some(chosen) { is_best_pit(chosen, stake, pits, limits) }

  // Squares are compared, so that no square root has to be rounded.
  max_distance = i128(limits.max_distance_m)
  var best: Candidate? = none
  for index, pit in pits {
    invariant (best is none) == has_no_pit(stake, pits[..index], limits)
    invariant if best is some(found) {
      is_best_pit(found.index, stake, pits[..index], limits)
        and found.has_other_name == names_another_pit(stake, pits[found.index].name)
        and found.distance_squared == squared_distance(stake, pits[found.index])
        and found.days == days_apart(stake, pits[found.index])
        and found.day_dug == pits[found.index].date.day_number()
    }

    east = i128(pit.position.east_m) - stake.position.east_m
    north = i128(pit.position.north_m) - stake.position.north_m
    distance_squared = east * east + north * north
    if distance_squared > max_distance * max_distance { continue }
    days = days_between(stake.date, pit.date).abs()
    if days > limits.max_days { continue }

    // A name only ranks the pits that qualify, so it can't reach one that's outside the limits.
    has_other_name = stake.pit_name is some(wanted) and wanted != pit.name

    // The earlier pit wins a tie, since a later one may hold snow that hadn't yet fallen.
    day_dug = pit.date.day_number()
    if best is some(found)
        and (found.has_other_name, found.distance_squared, found.days, found.day_dug)
          <= (has_other_name, distance_squared, days, day_dug) {
      continue
    }

    best = Candidate { index, has_other_name, distance_squared, days, day_dug }
  }

  best?.index
}

type Candidate {
  index: Size,
  has_other_name: Bool,
  distance_squared: i128,
  days: Int,
  day_dug: Int,
}

// The claims are written in terms of these definitions, which the code above doesn't share.

pub spec fn qualifies(pit: Pit, stake: Stake, limits: Limits) -> Bool {
  squared_distance(stake, pit) <= limits.max_distance_m * limits.max_distance_m
    and days_apart(stake, pit) <= limits.max_days
}

pub spec fn has_no_pit(stake: Stake, pits: [Pit], limits: Limits) -> Bool {
  every pit in pits { not qualifies(pit, stake, limits) }
}

// Whether the reading gave a name, and it isn't this one.
pub spec fn names_another_pit(stake: Stake, name: Str) -> Bool {
  stake.pit_name is not none and stake.pit_name != name
}

// Of the pits that qualify, the best is one that the reading names, then the nearest, then the
// closest in date, then the one dug earlier, then the first in the list.
pub spec fn is_best_pit(chosen: Int, stake: Stake, pits: [Pit], limits: Limits) -> Bool {
  0 <= chosen < pits.size
    and qualifies(pits[chosen], stake, limits)
    and every index, other in pits {
      if qualifies(other, stake, limits) {
        (
          names_another_pit(stake, pits[chosen].name),
          squared_distance(stake, pits[chosen]),
          days_apart(stake, pits[chosen]),
          pits[chosen].date.day_number(),
          chosen,
        )
          <= (
            names_another_pit(stake, other.name),
            squared_distance(stake, other),
            days_apart(stake, other),
            other.date.day_number(),
            index,
          )
      }
    }
}

pub spec fn squared_distance(stake: Stake, pit: Pit) -> Int {
  east = stake.position.east_m - pit.position.east_m
  north = stake.position.north_m - pit.position.north_m
  east * east + north * north
}

pub spec fn days_apart(stake: Stake, pit: Pit) -> Int {
  max(stake.date.day_number(), pit.date.day_number())
    - min(stake.date.day_number(), pit.date.day_number())
}
