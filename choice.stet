// Which pit speaks for a reading. One qualifying pit decides the site, and then the best of that
// site's qualifying pits is used.

part of snowpack

// Returns the index of the pit to use, or none if no pit qualifies.
fn choose_pit(stake: Stake, sites: Sites, limits: Limits) -> Size? {
  claim (result is none) == has_no_pit(stake, sites.pits, limits)
  claim if result is some(chosen) { is_best_pit(chosen, stake, sites.pits, limits) }

  decider = try pit_deciding_site(stake, sites.pits, limits)
  best_pit_in_site(decider, stake, sites, limits).index
}

// Between sites, a pit that the reading names wins, then the nearest, then the closest in date,
// then the one dug earlier, since a later one may hold snow that hadn't yet fallen.
fn wins_between_sites(one: Candidate, other: Candidate) -> Bool {
  (one.has_other_name, one.distance_squared, one.days, one.day_dug)
    < (other.has_other_name, other.distance_squared, other.days, other.day_dug)
}

// A site is never dug again in the very same hole, so within one the date comes before the
// distance. A pit that's listed again is a correction, so the later in the list wins a tie.
fn wins_within_site(one: Candidate, other: Candidate) -> Bool {
  (one.days, one.distance_squared, one.day_dug, -one.index)
    < (other.days, other.distance_squared, other.day_dug, -other.index)
}

// The first step. Of pits that tie, the first in the list is kept.
fn pit_deciding_site(stake: Stake, pits: [Pit], limits: Limits) -> Candidate? {
  // When another package adds this one, only a claim this short helps to prove an index in range.
  claim if result is some(found) { found.index < pits.size }

  claim (result is none) == has_no_pit(stake, pits, limits)
  claim if result is some(found) {
    describes(found, stake, pits, limits) and decides_the_site(found.index, stake, pits, limits)
  }

  var best: Candidate? = none
  for index, pit in pits {
    invariant (best is none) == has_no_pit(stake, pits[..index], limits)
    invariant if best is some(held) {
      describes(held, stake, pits, limits)
        and decides_the_site(held.index, stake, pits[..index], limits)
    }

    // A name only ranks the pits that qualify, so it can't reach one that's outside the limits.
    found = candidate_for(stake, pit, index, limits) else continue
    if best is some(held) and not wins_between_sites(found, held) { continue }
    best = found
  }

  best
}

// The second step. It returns the decider itself if no other pit of its site is better.
fn best_pit_in_site(decider: Candidate, stake: Stake, sites: Sites, limits: Limits) -> Candidate {
  require decider.index < sites.pits.size
  proved require describes(decider, stake, sites.pits, limits)
  proved require decides_the_site(decider.index, stake, sites.pits, limits)

  claim result.index < sites.pits.size
  claim is_best_pit(result.index, stake, sites.pits, limits)

  site = sites.ids[decider.index]
  var best = decider
  for index, id in sites.ids {
    invariant describes(best, stake, sites.pits, limits) and sites.ids[best.index] == site
    invariant every done in 0..index {
      if sites.ids[done] == site and qualifies(sites.pits[done], stake, limits) {
        is_no_worse_in_site(best.index, done, stake, sites.pits)
      }
    }

    if id != site { continue }
    found = candidate_for(stake, sites.pits[index], index, limits) else continue
    if wins_within_site(found, best) { best = found }
  }

  best
}
