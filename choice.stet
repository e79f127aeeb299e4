// Which pit speaks for a stake.

part of snowpack

// Returns the index of the pit to use, or none if no pit qualifies.
fn choose_pit(stake: Stake, sites: Sites, limits: Limits) -> Size? {
  claim (result is none) == has_no_pit(stake, sites.pits, limits)
  claim if result is some(chosen) { is_best_pit(chosen, stake, sites.pits, limits) }

  decider = try pit_deciding_site(stake, sites.pits, limits)
  site = sites.ids[decider.index]

  // A site is never dug again in the very same hole, so here the date comes before the distance.
  // A pit that's listed again is a correction, so the later in the list wins a tie.
  var best = decider
  for index, id in sites.ids {
    invariant describes(best, stake, sites.pits, limits) and sites.ids[best.index] == site
    invariant every done in 0..index {
      if sites.ids[done] == site and qualifies(sites.pits[done], stake, limits) {
        is_no_worse_in_site(best.index, done, stake, sites.pits)
      }
    }

    if id != site { continue }
    found = candidate_for(stake, sites.pits[index], index, limits) else continue
    if (found.days, found.distance_squared, found.day_dug, -found.index)
        < (best.days, best.distance_squared, best.day_dug, -best.index) {
      best = found
    }
  }

  best.index
}

fn pit_deciding_site(stake: Stake, pits: [Pit], limits: Limits) -> Candidate? {
  claim (result is none) == has_no_pit(stake, pits, limits)
  claim if result is some(found) {
    describes(found, stake, pits, limits) and decides_the_site(found.index, stake, pits, limits)
  }

  var best: Candidate? = none
  for index, pit in pits {
    invariant (best is none) == has_no_pit(stake, pits[..index], limits)
    invariant if best is some(held) {
      describes(held, stake, pits, limits)
        and decides_the_site(held.index, stake, pits[..index], limits)
    }

    // A name only ranks the pits that qualify, so it can't reach one that's outside the limits.
    found = candidate_for(stake, pit, index, limits) else continue

    // The earlier pit wins a tie, since a later one may hold snow that hadn't yet fallen.
    if best is some(held)
        and (held.has_other_name, held.distance_squared, held.days, held.day_dug)
          <= (found.has_other_name, found.distance_squared, found.days, found.day_dug) {
      continue
    }

    best = found
  }

  best
}
