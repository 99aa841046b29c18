// Finds small sets of converters that would explain all of the disagreements.

import bitset { BitSet }

import ./disagreements { Disagreement }
import ./guesses

// Converters that the tested routes can't tell apart, so any one of them would explain the same.
pub data Suspect {
  converters: List<Text>,

  // How many pairs of routes agreed though one relied on such a converter more than the other, for
  // the samples and features that it's suspected of spoiling. The fewer, the likelier it's at
  // fault.
  agreements: Int,
}

// One faulty converter from each of these suspects would explain every disagreement, and that isn't
// so if a suspect is left out.
pub data Explanation {
  suspects: List<Suspect>,

  // Whether it's given only because no explanation fits the limit on suspects. Then it's the only
  // one, and there may be a better.
  is_guess: Bool = false,
}

// Whether whichever converter is picked from each suspect, one of the picks is among `involved`.
pub spec fn Explanation.touches(self, involved: [Text]) -> Bool {
  any suspect in @suspects { suspect.is_within(involved) }
}

// Whether each suspect has both of two converters, or neither.
pub spec fn keep_together(explanations: [Explanation], a: Text, b: Text) -> Bool {
  every explanation in explanations {
    every suspect in explanation.suspects { suspect.converters.has(a) == suspect.converters.has(b) }
  }
}

// Whether each suspect has a converter that isn't trusted.
pub spec fn respect_trust(explanations: [Explanation], trusted: Set<Text>) -> Bool {
  every explanation in explanations {
    every suspect in explanation.suspects { suspect.may_be_blamed(trusted) }
  }
}

// Whether there's a disagreement, and none is among trusted converters alone.
pub spec fn can_explain(found: [Disagreement], trusted: Set<Text>) -> Bool {
  found.size > 0 and not any disagreement in found {
    disagreement.involved.size > 0 and every name in disagreement.involved { trusted.has(name) }
  }
}

spec fn Suspect.may_be_blamed(self, trusted: Set<Text>) -> Bool {
  any name in @converters { not trusted.has(name) }
}

spec fn Suspect.is_within(self, involved: [Text]) -> Bool {
  @converters.size > 0 and every name in @converters { involved.has(name) }
}

// A conflict is a set of converters that some disagreement involves, so one of them is at fault.
// It's named by its position in a Lineup, and so is a suspect.
pub type Conflict = Size

// The suspects, and the conflicts that they have to explain.
pub type Lineup {
  // For each conflict, the converters that it involves.
  pub readonly involved: List<List<Text>>,

  pub readonly suspects: List<Suspect>,

  // For each suspect, the conflicts that it's in.
  pub readonly conflicts: List<BitSet>,
}
  claim @conflicts.size == @suspects.size and every at, suspect in @suspects {
    suspect.converters.size > 0 and every conflict, names in @involved {
      if @conflicts[at].has(conflict) { suspect.is_within(names) }
    }
  }

// Whether two converters are in just the same conflicts, and as many agreements speak for each.
spec fn are_alike(a: Text, b: Text, involved: [List<Text>], agreements: Map<Text, Int>) -> Bool {
  agreements.get(a) == agreements.get(b)
    and every names in involved { names.has(a) == names.has(b) }
}

spec fn Suspect.has_all_alike(self, involved: [List<Text>], agreements: Map<Text, Int>) -> Bool {
  every name in @converters {
    every other: Text {
      if are_alike(name, other, involved, agreements) { @converters.has(other) }
    }
  }
}

// Returns every explanation with up to `max_suspects` suspects, or one larger guess if that's
// too few. The smallest come first, and among those the ones with the least in their defense. None
// needs a trusted converter to be at fault, so there may be none at all.
pub fn explain(
  found: [Disagreement],
  agreements: Map<Text, Int>,
  trusted: Set<Text>,
  max_suspects: Int,
) -> List<Explanation> {
  claim (result.size > 0) == can_explain(found, trusted)
  claim respect_trust(result, trusted)
  claim every explanation in result {
    every disagreement in found { explanation.touches(disagreement.involved) }
  }

  claim every a: Text {
    every b: Text {
      if agreements.get(a) == agreements.get(b)
          and every each in found { each.involved.has(a) == each.involved.has(b) } {
        keep_together(result, a, b)
      }
    }
  }

  if found.is_empty() or first_among_trusted(found, trusted) is not none { return [] }

  lineup = Lineup.new(found, agreements)
  likeliest(lineup, wholly_trusted(lineup, trusted), max_suspects)
}

// Returns the explanations that use none of the suspects in `ruled_out`, or a guess at one.
fn likeliest(lineup: Lineup, ruled_out: BitSet, max_suspects: Int) -> List<Explanation> {
  claim result.size > 0
  claim every explanation in result { explanation.is_drawn_from(lineup, ruled_out) }

  small = small_covers(lineup, ruled_out, max_suspects)
  if small.is_empty() {
    return [describe(lineup, guesses.guess(lineup, ruled_out), is_guess: true)]
  }

  small.map(cover => describe(lineup, cover, is_guess: false)).sorted_by(explanation => {
    (explanation.suspects.size, explanation.suspects.sum(suspect => suspect.agreements))
  })
}

// Whether it touches every conflict, with suspects of the lineup that aren't ruled out.
spec fn Explanation.is_drawn_from(self, lineup: Lineup, ruled_out: BitSet) -> Bool {
  (every names in lineup.involved { @touches(names) }) and every suspect in @suspects {
    any at, known in lineup.suspects { known == suspect and not ruled_out.has(at) }
  }
}

fn describe(lineup: Lineup, cover: [Size], is_guess: Bool) -> Explanation {
  proved require lineup.is_cover(cover)
  claim every names in lineup.involved { result.touches(names) }
  claim every suspect in result.suspects {
    any at in cover { at < lineup.suspects.size and lineup.suspects[at] == suspect }
  }

  chosen = cover.map(at => lineup.suspects[at])
  Explanation { suspects: chosen.sorted_by(suspect => suspect.converters[..]), is_guess }
}

// Returns the first disagreement that involves only trusted converters. Nothing can explain it.
pub fn first_among_trusted(found: [Disagreement], trusted: Set<Text>) -> Disagreement? {
  found.first_where(each => are_all_trusted(each.involved, trusted))
}

// Returns the suspects that trust rules out. One that's only partly trusted stays whole, since the
// routes can't tell its parts apart.
fn wholly_trusted(lineup: Lineup, trusted: Set<Text>) -> BitSet {
  claim every at, suspect in lineup.suspects { result.has(at) or suspect.may_be_blamed(trusted) }

  var found = BitSet.new()
  for at, suspect in lineup.suspects {
    if are_all_trusted(suspect.converters, trusted) { found.add(at) }
  }

  found
}

// This is false of an empty list. Every disagreement involves some converter, but that isn't
// proved. If a bug made one that didn't, it mustn't pass for a trusted one and so remove every
// explanation, though the user may have trusted nothing. It makes `guess` panic instead.
fn are_all_trusted(converters: [Text], trusted: Set<Text>) -> Bool {
  not converters.is_empty() and converters.all(name => trusted.has(name))
}

// Puts converters together if they're in the same conflicts, and as many agreements speak for each.
pub fn Lineup.new(found: [Disagreement], agreements: Map<Text, Int>) -> Lineup {
  claim every disagreement in found { result.involved.has(disagreement.involved) }
  claim every names in result.involved {
    any disagreement in found { disagreement.involved == names }
  }

  claim every suspect in result.suspects { suspect.has_all_alike(result.involved, agreements) }

  // A search branches least if it starts with the narrowest conflicts.
  involved = Set.of(found.map(each => each.involved)).keys().sorted_by(names => names.size)

  conflicts = conflicts_by_converter(involved)
  converters = conflicts.keys()
  alike = converters.group_by(name => record_of(name, conflicts, agreements))
  prove every record, names in alike {
    every other: Text {
      names.has(other)
        == (converters.has(other) and record_of(other, conflicts, agreements) == record)
    }
  }

  prove every name in converters {
    every other: Text {
      if are_alike(name, other, involved, agreements) {
        converters.has(other)
          and record_of(other, conflicts, agreements) == record_of(name, conflicts, agreements)
      }
    }
  }

  Lineup {
    involved,
    suspects: alike.map((record, names) => Suspect {
      converters: names,
      agreements: record.agreements,
    }),
    conflicts: alike.map((record, _) => BitSet.of(record.conflicts)),
  }
}

// For each converter, the conflicts that it's in.
fn conflicts_by_converter(involved: [List<Text>]) -> Map<Text, List<Conflict>> {
  claim every name, conflicts in result {
    every conflict in conflicts { conflict < involved.size and involved[conflict].has(name) }
  }

  claim every a: Text {
    every b: Text {
      if every names in involved { names.has(a) == names.has(b) } { result.get(a) == result.get(b) }
    }
  }

  var conflicts = Map<Text, List<Conflict>>()
  for conflict, names in involved { add_conflict(edit conflicts, conflict, names) }

  conflicts
}

// Adds a conflict once to the list of each of its converters.
fn add_conflict(edit conflicts: Map<Text, List<Conflict>>, conflict: Conflict, names: [Text]) {
  claim every name: Text {
    if names.has(name) {
      conflicts.get(name) is some(now) and now == ((old conflicts).get(name) else []) + [conflict]
    } else {
      conflicts.get(name) == (old conflicts).get(name)
    }
  }

  for done, converter in names {
    invariant every name: Text {
      if names[..done].has(name) {
        conflicts.get(name) is some(now) and now == ((old conflicts).get(name) else []) + [conflict]
      } else {
        conflicts.get(name) == (old conflicts).get(name)
      }
    }

    if not names[..done].has(converter) { conflicts.get_or_insert(converter, []).push(conflict) }
  }
}

// What the comparisons say about a converter: which conflicts it's in, and what speaks for it.
data Record { conflicts: List<Conflict>, agreements: Int }

fn record_of(
  name: Text,
  conflicts: Map<Text, List<Conflict>>,
  agreements: Map<Text, Int>,
) -> Record {
  Record { conflicts: conflicts.get(name) else [], agreements: agreements.get(name) else 0 }
}

// A cover is a choice of suspects that misses no conflict.
pub spec fn Lineup.is_cover(self, chosen: [Size]) -> Bool {
  every conflict in 0..@involved.size { @reaches(chosen, conflict) }
}

spec fn Lineup.reaches(self, chosen: [Size], conflict: Int) -> Bool {
  any at in chosen { at < @conflicts.size and @conflicts[at].has(conflict) }
}

pub fn Lineup.first_missed(self, chosen: [Size]) -> Conflict? {
  claim if result is none { @is_cover(chosen) }

  for conflict in 0..@involved.size {
    if not chosen.any(at => @conflicts[at].has(conflict)) { return conflict }
  }

  none
}

// Returns the covers of up to `max_suspects` that begin with `chosen`, use none of `ruled_out` and
// have no suspect to spare.
fn small_covers(
  lineup: Lineup,
  ruled_out: BitSet,
  max_suspects: Int,
  chosen: [Size] = [],
) -> List<List<Size>> {
  claim every cover in result { lineup.is_cover(cover) }
  claim every cover in result {
    every at in cover { chosen.has(at) or not ruled_out.has(at) }
  }

  claim terminates
  decreases max_suspects - chosen.size

  missed = lineup.first_missed(chosen) else return [copy chosen]
  if chosen.size >= max_suspects { return [] }

  var covers = List<List<Size>>(), tried = copy ruled_out
  for at, conflicts in lineup.conflicts {
    invariant every other: Int {
      if ruled_out.has(other) { tried.has(other) }
    }

    if not conflicts.has(missed) or tried.has(at) { continue }

    // This pass finds every cover that has this suspect, so later ones mustn't find them again.
    tried.add(at)
    longer = chosen + [at]
    if has_spare(lineup, longer) { continue }

    // allow(deep-input): each level adds another suspect, and stops at the caller's limit.
    covers.append(small_covers(lineup, tried, max_suspects, longer))
  }

  covers
}

// Whether some chosen suspect is only in conflicts that the others are in too.
fn has_spare(lineup: Lineup, chosen: [Size]) -> Bool {
  chosen.any(spare => {
    var only_its = copy lineup.conflicts[spare]
    for other in chosen {
      if other != spare { only_its.remove_all(lineup.conflicts[other]) }
    }

    only_its.is_empty()
  })
}
