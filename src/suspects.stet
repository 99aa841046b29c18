// Finds small sets of converters that would explain all of the disagreements.

import bitset { BitSet }

import ./disagreements { Disagreement }
import ./guesses { Option }

// Converters that the tested routes can't tell apart, so any one of them would explain the same.
pub data Suspect {
  converters: List<Text>,

  // How many pairs of routes agreed though one relied on such a converter more than the other, for
  // the samples and features that it's suspected of spoiling. The fewer, the likelier it's at
  // fault.
  agreements: Int,
}

// One faulty converter from each of these suspects would explain every disagreement, and that isn't
// so if a suspect is left out.
pub data Explanation {
  suspects: List<Suspect>,

  // Whether it's given only because no explanation fits the limit on suspects. Then it's the only
  // one, and there may be a better.
  is_guess: Bool = false,
}

// Whether whichever converter is picked from each suspect, one of the picks is among `involved`.
pub spec fn Explanation.touches(self, involved: [Text]) -> Bool {
  any suspect in @suspects { suspect.is_within(involved) }
}

// Whether each suspect has both of two converters, or neither.
pub spec fn keep_together(explanations: [Explanation], a: Text, b: Text) -> Bool {
  every explanation in explanations {
    every suspect in explanation.suspects { suspect.converters.has(a) == suspect.converters.has(b) }
  }
}

// Whether each suspect has a converter that isn't trusted.
pub spec fn respect_trust(explanations: [Explanation], trusted: Set<Text>) -> Bool {
  every explanation in explanations {
    every suspect in explanation.suspects { suspect.may_be_blamed(trusted) }
  }
}

// Whether there's a disagreement, and none is among trusted converters alone.
pub spec fn can_explain(found: [Disagreement], trusted: Set<Text>) -> Bool {
  found.size > 0 and not any disagreement in found {
    disagreement.involved.size > 0 and every name in disagreement.involved { trusted.has(name) }
  }
}

spec fn Suspect.may_be_blamed(self, trusted: Set<Text>) -> Bool {
  any name in @converters { not trusted.has(name) }
}

spec fn Suspect.is_within(self, involved: [Text]) -> Bool {
  @converters.size > 0 and every name in @converters { involved.has(name) }
}

// Whether two converters are in just the same conflicts, and as many agreements speak for each.
spec fn are_alike(a: Text, b: Text, conflicts: [List<Text>], agreements: Map<Text, Int>) -> Bool {
  agreements.get(a) == agreements.get(b)
    and every conflict in conflicts { conflict.has(a) == conflict.has(b) }
}

spec fn Suspect.has_all_alike(self, conflicts: [List<Text>], agreements: Map<Text, Int>) -> Bool {
  every name in @converters {
    every other: Text {
      if are_alike(name, other, conflicts, agreements) { @converters.has(other) }
    }
  }
}

// A suspect, and the conflicts that it's involved in, by their positions.
data Candidate { suspect: Suspect, conflicts: BitSet }

spec fn Candidate.is_truthful(self, conflicts: [List<Text>]) -> Bool {
  every at, conflict in conflicts {
    if @conflicts.has(at) { @suspect.is_within(conflict) }
  }
}

// The conflicts are the different sets of converters that disagreements involve.
type Search { candidates: List<Candidate>, conflicts: List<List<Text>>, max_suspects: Int }
  claim every candidate in @candidates { candidate.is_truthful(@conflicts) }

// Returns every explanation with up to `max_suspects` suspects, or one larger guess if that's
// too few. The smallest come first, and among those the ones with the least in their defense. None
// needs a trusted converter to be at fault, so there may be none at all.
pub fn explain(
  found: [Disagreement],
  agreements: Map<Text, Int>,
  trusted: Set<Text>,
  max_suspects: Int,
) -> List<Explanation> {
  claim (result.size > 0) == can_explain(found, trusted)
  claim respect_trust(result, trusted)
  claim every explanation in result {
    every disagreement in found { explanation.touches(disagreement.involved) }
  }

  claim every a: Text {
    every b: Text {
      if agreements.get(a) == agreements.get(b)
          and every each in found { each.involved.has(a) == each.involved.has(b) } {
        keep_together(result, a, b)
      }
    }
  }

  if found.is_empty() or first_among_trusted(found, trusted) is not none { return [] }

  // The search branches least if it starts with the narrowest conflicts.
  conflicts = Set.of(found.map(each => each.involved)).keys().sorted_by(conflict => conflict.size)

  search = Search { candidates: group_alike(conflicts, agreements), conflicts, max_suspects }
  ruled_out = search.wholly_trusted(trusted)

  var covers = search.covers_from([], ruled_out)
  if covers.is_empty() { covers.push(search.guess(ruled_out)) }

  explanations = covers.map(cover => search.describe(cover))
  prove every disagreement in found { search.conflicts.has(disagreement.involved) }
  prove every conflict in search.conflicts {
    any disagreement in found { disagreement.involved == conflict }
  }

  prove every candidate in search.candidates {
    candidate.suspect.has_all_alike(search.conflicts, agreements)
  }

  prove respect_trust(explanations, trusted)

  ranked = explanations.sorted_by(explanation => {
    (explanation.suspects.size, explanation.suspects.sum(suspect => suspect.agreements))
  })

  prove every a: Text {
    every b: Text {
      if agreements.get(a) == agreements.get(b)
          and every each in found { each.involved.has(a) == each.involved.has(b) } {
        keep_together(ranked, a, b)
      }
    }
  } by {
    prove are_alike(a, b, search.conflicts, agreements)
      and are_alike(b, a, search.conflicts, agreements)
  }

  ranked
}

// Returns the first disagreement that involves only trusted converters. Nothing can explain it.
pub fn first_among_trusted(found: [Disagreement], trusted: Set<Text>) -> Disagreement? {
  found.first_where(each => are_all_trusted(each.involved, trusted))
}

fn are_all_trusted(converters: [Text], trusted: Set<Text>) -> Bool {
  not converters.is_empty() and converters.all(name => trusted.has(name))
}

// Puts converters together if they're in the same conflicts, and as many agreements speak for each.
fn group_alike(conflicts: [List<Text>], agreements: Map<Text, Int>) -> List<Candidate> {
  claim every candidate in result { candidate.suspect.converters.size > 0 }
  claim every candidate in result {
    candidate.is_truthful(conflicts) and candidate.suspect.has_all_alike(conflicts, agreements)
  }

  positions = positions_by_converter(conflicts)
  converters = positions.keys()
  alike = converters.group_by(name => record_of(name, positions, agreements))
  prove every record, names in alike {
    every other: Text {
      names.has(other)
        == (converters.has(other) and record_of(other, positions, agreements) == record)
    }
  }

  prove every name in converters {
    every other: Text {
      if are_alike(name, other, conflicts, agreements) {
        converters.has(other)
          and record_of(other, positions, agreements) == record_of(name, positions, agreements)
      }
    }
  }

  alike.map((record, names) => Candidate {
    suspect: Suspect { converters: names, agreements: record.agreements },
    conflicts: BitSet.of(record.conflicts),
  })
}

// For each converter, the positions of the conflicts that it's in.
fn positions_by_converter(conflicts: [List<Text>]) -> Map<Text, List<Size>> {
  claim every name, positions in result {
    every at in positions { at < conflicts.size and conflicts[at].has(name) }
  }

  claim every a: Text {
    every b: Text {
      if every conflict in conflicts { conflict.has(a) == conflict.has(b) } {
        result.get(a) == result.get(b)
      }
    }
  }

  var positions = Map<Text, List<Size>>()
  for at, conflict in conflicts { add_position(edit positions, conflict, at) }

  positions
}

// Adds `at` once to the list of each converter in a conflict.
fn add_position(edit positions: Map<Text, List<Size>>, conflict: [Text], at: Size) {
  claim every name: Text {
    if conflict.has(name) {
      positions.get(name) is some(now) and now == ((old positions).get(name) else []) + [at]
    } else {
      positions.get(name) == (old positions).get(name)
    }
  }

  for done, converter in conflict {
    invariant every name: Text {
      if conflict[..done].has(name) {
        positions.get(name) is some(now) and now == ((old positions).get(name) else []) + [at]
      } else {
        positions.get(name) == (old positions).get(name)
      }
    }

    if not conflict[..done].has(converter) { positions.get_or_insert(converter, []).push(at) }
  }
}

// What the comparisons say about a converter: which conflicts it's in, and what speaks for it.
data Record { conflicts: List<Size>, agreements: Int }

fn record_of(name: Text, positions: Map<Text, List<Size>>, agreements: Map<Text, Int>) -> Record {
  Record { conflicts: positions.get(name) else [], agreements: agreements.get(name) else 0 }
}

// A cover is a choice of candidates that misses no conflict.
spec fn Search.is_cover(self, chosen: [Size]) -> Bool {
  every conflict in 0..@conflicts.size { @reaches(chosen, conflict) }
}

spec fn Search.reaches(self, chosen: [Size], conflict: Int) -> Bool {
  any at in chosen {
    at < @candidates.size and @candidates[at].conflicts.has(conflict)
  }
}

// A suspect that's only partly trusted stays whole, since the routes can't tell its parts apart.
fn Search.wholly_trusted(self, trusted: Set<Text>) -> BitSet {
  claim every at, candidate in @candidates {
    if are_all_trusted(candidate.suspect.converters, trusted) { result.has(at) }
  }

  var found = BitSet.new()
  for at, candidate in @candidates {
    if are_all_trusted(candidate.suspect.converters, trusted) { found.add(at) }
  }

  found
}

// Returns the small covers that begin with `chosen`, use none of `ruled_out` and have no candidate
// to spare.
fn Search.covers_from(self, chosen: [Size], ruled_out: BitSet) -> List<List<Size>> {
  claim every cover in result { @is_cover(cover) }
  claim every cover in result {
    every at in cover { chosen.has(at) or not ruled_out.has(at) }
  }

  claim terminates
  decreases @max_suspects - chosen.size

  missed = @first_missed(chosen) else return [copy chosen]
  if chosen.size >= @max_suspects { return [] }

  var covers = List<List<Size>>(), tried = copy ruled_out
  for at, candidate in @candidates {
    invariant every other: Int {
      if ruled_out.has(other) { tried.has(other) }
    }

    if not candidate.conflicts.has(missed) or tried.has(at) { continue }

    // This pass finds every cover that has this candidate, so later ones mustn't find them again.
    tried.add(at)
    longer = chosen + [at]

    // allow(deep-input): each level adds another converter, and stops at the caller's limit.
    if not @has_spare(longer) { covers.append(@covers_from(longer, tried)) }
  }

  covers
}

// Finds one cover that uses none of `ruled_out`, in little time however large it has to be.
fn Search.guess(self, ruled_out: BitSet) -> List<Size> {
  claim @is_cover(result) and every at in result { not ruled_out.has(at) }

  // Ruling candidates out could change even a guess that has none of them, and trust mustn't.
  var chosen = @choose_without(BitSet.new())
  if chosen.any(at => ruled_out.has(at)) { chosen = @choose_without(ruled_out) }

  if @first_missed(chosen) is not none { panic("each conflict has a candidate that may be chosen") }
  chosen
}

fn Search.choose_without(self, ruled_out: BitSet) -> List<Size> {
  claim every at in result { not ruled_out.has(at) }

  allowed = List<Size>.filled_by(@candidates.size, at => at).filter(at => not ruled_out.has(at))
  options = allowed.map(at => Option {
    conflicts: @candidates[at].conflicts.list(),
    cost: @candidates[at].suspect.agreements,
  })

  guesses.choose(options, @conflicts.size).map(option => allowed[option])
}

fn Search.first_missed(self, chosen: [Size]) -> Size? {
  claim if result is none { @is_cover(chosen) }

  for conflict in 0..@conflicts.size {
    if not chosen.any(at => @candidates[at].conflicts.has(conflict)) { return conflict }
  }

  none
}

// Whether some candidate is only involved in conflicts that the others are in too.
fn Search.has_spare(self, chosen: [Size]) -> Bool {
  chosen.any(spare => {
    var only_its = copy @candidates[spare].conflicts
    for other in chosen {
      if other != spare { only_its.remove_all(@candidates[other].conflicts) }
    }

    only_its.is_empty()
  })
}

fn Search.describe(self, cover: [Size]) -> Explanation {
  proved require @is_cover(cover)
  claim every conflict in @conflicts { result.touches(conflict) }
  claim every suspect in result.suspects {
    any at in cover { at < @candidates.size and @candidates[at].suspect == suspect }
  }

  suspects = cover.map(at => @candidates[at].suspect).sorted_by(suspect => suspect.converters[..])

  Explanation { suspects, is_guess: suspects.size > @max_suspects }
}
