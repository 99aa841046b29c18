// Searches a lineup for all of its small covers.

import bitset { BitSet }

import ./suspects { Conflict, Lineup }

// A cover is a choice of suspects that misses no conflict.
pub spec fn is_cover(lineup: Lineup, chosen: [Size]) -> Bool {
  every conflict in 0..lineup.involved.size { reaches(lineup, chosen, conflict) }
}

spec fn reaches(lineup: Lineup, chosen: [Size], conflict: Int) -> Bool {
  any at in chosen {
    at < lineup.conflicts.size and lineup.conflicts[at].has(conflict)
  }
}

pub fn first_missed(lineup: Lineup, chosen: [Size]) -> Conflict? {
  claim if result is none { is_cover(lineup, chosen) }

  for conflict in 0..lineup.involved.size {
    if not chosen.any(at => lineup.conflicts[at].has(conflict)) { return conflict }
  }

  none
}

// Returns the covers of up to `max_suspects` that begin with `chosen`, use none of `ruled_out` and
// have no suspect to spare.
pub fn small_covers(
  lineup: Lineup,
  ruled_out: BitSet,
  max_suspects: Int,
  chosen: [Size] = [],
) -> List<List<Size>> {
  claim every cover in result { is_cover(lineup, cover) }
  claim every cover in result {
    every at in cover { chosen.has(at) or not ruled_out.has(at) }
  }

  claim terminates
  decreases max_suspects - chosen.size

  missed = first_missed(lineup, chosen) else return [copy chosen]
  if chosen.size >= max_suspects { return [] }

  var covers = List<List<Size>>(), tried = copy ruled_out
  for at, conflicts in lineup.conflicts {
    invariant every other: Int {
      if ruled_out.has(other) { tried.has(other) }
    }

    if not conflicts.has(missed) or tried.has(at) { continue }

    // This pass finds every cover that has this suspect, so later ones mustn't find them again.
    tried.add(at)
    longer = chosen + [at]
    if has_spare(lineup, longer) { continue }

    // allow(deep-input): each level adds another suspect, and stops at the caller's limit.
    covers.append(small_covers(lineup, tried, max_suspects, longer))
  }

  covers
}

// Whether some chosen suspect is only in conflicts that the others are in too.
fn has_spare(lineup: Lineup, chosen: [Size]) -> Bool {
  chosen.any(spare => {
    var only_its = copy lineup.conflicts[spare]
    for other in chosen {
      if other != spare { only_its.remove_all(lineup.conflicts[other]) }
    }

    only_its.is_empty()
  })
}
