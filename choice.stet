// Which pit speaks for a stake.

part of snowpack

// One reading of one stake. If it has a `pit_name`, a qualifying pit of that name is used before
// any other.
pub data Stake {
  name: Text,
  position: Position,
  date: Date,
  depth_mm: Millimetres,
  pit_name: Text? = none,
}

// How far from a stake a pit may be, in a straight line, and how many days before or after it. A
// pit that's exactly at a limit still counts.
pub data Limits { max_distance_m: u32, max_days: u32 }

// Gives each pit the index of its site's first pit, so that names, which may be long, needn't be
// compared again for each stake.
fn site_ids_of(pits: [Pit]) -> List<Size> {
  claim are_site_ids(result, pits)

  var ids = List<Size>(), by_name = Map<Text, Size>()
  for index, pit in pits {
    invariant ids.size == index
    invariant every name, id in by_name { id < index and pits[id].name == name }
    invariant every done, id in ids {
      if pits[done].name == "" { id == done } else { by_name.get(pits[done].name) == id }
    }

    ids.push(if pit.name.is_empty() { index } else { by_name.get_or_insert(pit.name, index) })
  }

  ids
}

// Returns the index of the pit to use, or none if no pit qualifies.
fn choose_pit(stake: Stake, pits: [Pit], site_ids: [Size], limits: Limits) -> Size? {
  require site_ids.size == pits.size
  proved require are_site_ids(site_ids, pits)

  claim (result is none) == has_no_pit(stake, pits, limits)
  claim if result is some(chosen) { is_best_pit(chosen, stake, pits, limits) }

  decider = try pit_deciding_site(stake, pits, limits)
  site = site_ids[decider.index]

  // A site is never dug again in the very same hole, so here the date comes before the distance.
  // A pit that's listed again is a correction, so the later in the list wins a tie.
  var best = decider
  for index, id in site_ids {
    invariant describes(best, stake, pits, limits) and site_ids[best.index] == site
    invariant every done in 0..index {
      if site_ids[done] == site and qualifies(pits[done], stake, limits) {
        is_no_worse_in_site(best.index, done, stake, pits)
      }
    }

    if id != site { continue }
    found = candidate_for(stake, pits[index], index, limits) else continue
    if (found.days, found.distance_squared, found.day_dug, -found.index)
        < (best.days, best.distance_squared, best.day_dug, -best.index) {
      best = found
    }
  }

  best.index
}

fn pit_deciding_site(stake: Stake, pits: [Pit], limits: Limits) -> Candidate? {
  claim (result is none) == has_no_pit(stake, pits, limits)
  claim if result is some(found) {
    describes(found, stake, pits, limits) and decides_the_site(found.index, stake, pits, limits)
  }

  var best: Candidate? = none
  for index, pit in pits {
    invariant (best is none) == has_no_pit(stake, pits[..index], limits)
    invariant if best is some(held) {
      describes(held, stake, pits, limits)
        and decides_the_site(held.index, stake, pits[..index], limits)
    }

    // A name only ranks the pits that qualify, so it can't reach one that's outside the limits.
    found = candidate_for(stake, pit, index, limits) else continue

    // The earlier pit wins a tie, since a later one may hold snow that hadn't yet fallen.
    if best is some(held)
        and (held.has_other_name, held.distance_squared, held.days, held.day_dug)
          <= (found.has_other_name, found.distance_squared, found.days, found.day_dug) {
      continue
    }

    best = found
  }

  best
}

// Returns none if the pit doesn't qualify.
fn candidate_for(stake: Stake, pit: Pit, index: Size, limits: Limits) -> Candidate? {
  // Squares are compared, so that no square root has to be rounded.
  max_distance = i128(limits.max_distance_m)
  east = i128(pit.position.east_m) - stake.position.east_m
  north = i128(pit.position.north_m) - stake.position.north_m
  distance_squared = east * east + north * north
  if distance_squared > max_distance * max_distance { return none }
  days = days_between(stake.date, pit.date).abs()
  if days > limits.max_days { return none }

  has_other_name = stake.pit_name is some(wanted) and wanted != pit.name
  Candidate { index, has_other_name, distance_squared, days, day_dug: pit.date.day_number() }
}

type Candidate {
  index: Size,
  has_other_name: Bool,
  distance_squared: i128,
  days: Int,
  day_dug: Int,
}
