// Says which suspects trust rules out, and when it leaves nothing to explain a disagreement.

import bitset { BitSet }

import ./disagreements { Disagreement }
import ./suspects { Lineup, Suspect }

// Whether there's a disagreement, and none is among trusted converters alone.
pub spec fn can_explain(found: [Disagreement], trusted: Set<Text>) -> Bool {
  found.size > 0 and not any disagreement in found {
    disagreement.involved.size > 0 and every name in disagreement.involved { trusted.has(name) }
  }
}

pub spec fn may_be_blamed(suspect: Suspect, trusted: Set<Text>) -> Bool {
  any name in suspect.converters { not trusted.has(name) }
}

// Returns the first disagreement that involves only trusted converters. Nothing can explain it.
pub fn first_among_trusted(found: [Disagreement], trusted: Set<Text>) -> Disagreement? {
  found.first_where(each => are_all_trusted(each.involved, trusted))
}

// Returns the suspects that trust rules out. One that's only partly trusted stays whole, since the
// routes can't tell its parts apart.
pub fn wholly_trusted(lineup: Lineup, trusted: Set<Text>) -> BitSet {
  claim every at, suspect in lineup.suspects { result.has(at) or may_be_blamed(suspect, trusted) }

  var found = BitSet.new()
  for at, suspect in lineup.suspects {
    if are_all_trusted(suspect.converters, trusted) { found.add(at) }
  }

  found
}

// This is false of an empty list. Every disagreement involves some converter, but that isn't
// proved. If a bug made one that didn't, it mustn't pass for a trusted one and so remove every
// explanation, though the user may have trusted nothing. It makes `guess` panic instead.
fn are_all_trusted(converters: [Text], trusted: Set<Text>) -> Bool {
  not converters.is_empty() and converters.all(name => trusted.has(name))
}
