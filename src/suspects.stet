// Groups the converters that disagreements involve into suspects.

import bitset { BitSet }

import ./disagreements { Disagreement }

// Converters that the tested routes can't tell apart, so any one of them would explain the same.
pub data Suspect {
  converters: List<Text>,

  // How many pairs of routes agreed though one relied on such a converter more than the other, for
  // the samples and features that it's suspected of spoiling. The fewer, the likelier it's at
  // fault.
  agreements: Int,
}

internal spec fn Suspect.is_within(self, involved: [Text]) -> Bool {
  @converters.size > 0 and every name in @converters { involved.has(name) }
}

// A conflict is a set of converters that some disagreement involves, so one of them is at fault.
// It's named by its position in a Lineup, and so is a suspect.
pub type Conflict = Size

// The suspects, and the conflicts that they have to explain.
pub type Lineup {
  // For each conflict, the converters that it involves.
  pub readonly involved: List<List<Text>>,

  pub readonly suspects: List<Suspect>,

  // For each suspect, the conflicts that it's in.
  pub readonly conflicts: List<BitSet>,
}
  claim @conflicts.size == @suspects.size and every at, suspect in @suspects {
    suspect.converters.size > 0 and every conflict, names in @involved {
      if @conflicts[at].has(conflict) { suspect.is_within(names) }
    }
  }

// Whether two converters are in just the same conflicts, and as many agreements speak for each.
spec fn are_alike(a: Text, b: Text, involved: [List<Text>], agreements: Map<Text, Int>) -> Bool {
  agreements.get(a) == agreements.get(b)
    and every names in involved { names.has(a) == names.has(b) }
}

internal spec fn Suspect.has_all_alike(
  self,
  involved: [List<Text>],
  agreements: Map<Text, Int>,
) -> Bool {
  every name in @converters {
    every other: Text {
      if are_alike(name, other, involved, agreements) { @converters.has(other) }
    }
  }
}

// Puts converters together if they're in the same conflicts, and as many agreements speak for each.
pub fn Lineup.new(found: [Disagreement], agreements: Map<Text, Int>) -> Lineup {
  claim every disagreement in found { result.involved.has(disagreement.involved) }
  claim every names in result.involved {
    any disagreement in found { disagreement.involved == names }
  }

  claim every suspect in result.suspects { suspect.has_all_alike(result.involved, agreements) }

  // A search branches least if it starts with the narrowest conflicts.
  involved = Set.of(found.map(each => each.involved)).keys().sorted_by(names => names.size)

  conflicts = conflicts_by_converter(involved)
  converters = conflicts.keys()
  alike = converters.group_by(name => record_of(name, conflicts, agreements))
  prove every record, names in alike {
    every other: Text {
      names.has(other)
        == (converters.has(other) and record_of(other, conflicts, agreements) == record)
    }
  }

  prove every name in converters {
    every other: Text {
      if are_alike(name, other, involved, agreements) {
        converters.has(other)
          and record_of(other, conflicts, agreements) == record_of(name, conflicts, agreements)
      }
    }
  }

  Lineup {
    involved,
    suspects: alike.map((record, names) => Suspect {
      converters: names,
      agreements: record.agreements,
    }),
    conflicts: alike.map((record, _) => BitSet.of(record.conflicts)),
  }
}

// For each converter, the conflicts that it's in.
fn conflicts_by_converter(involved: [List<Text>]) -> Map<Text, List<Conflict>> {
  claim every name, conflicts in result {
    every conflict in conflicts { conflict < involved.size and involved[conflict].has(name) }
  }

  claim every a: Text {
    every b: Text {
      if every names in involved { names.has(a) == names.has(b) } { result.get(a) == result.get(b) }
    }
  }

  var conflicts = Map<Text, List<Conflict>>()
  for conflict, names in involved { add_conflict(edit conflicts, conflict, names) }

  conflicts
}

// Adds a conflict once to the list of each of its converters.
fn add_conflict(edit conflicts: Map<Text, List<Conflict>>, conflict: Conflict, names: [Text]) {
  claim every name: Text {
    if names.has(name) {
      conflicts.get(name) is some(now) and now == ((old conflicts).get(name) else []) + [conflict]
    } else {
      conflicts.get(name) == (old conflicts).get(name)
    }
  }

  for done, converter in names {
    invariant every name: Text {
      if names[..done].has(name) {
        conflicts.get(name) is some(now) and now == ((old conflicts).get(name) else []) + [conflict]
      } else {
        conflicts.get(name) == (old conflicts).get(name)
      }
    }

    if not names[..done].has(converter) { conflicts.get_or_insert(converter, []).push(conflict) }
  }
}

// What the comparisons say about a converter: which conflicts it's in, and what speaks for it.
data Record { conflicts: List<Conflict>, agreements: Int }

fn record_of(
  name: Text,
  conflicts: Map<Text, List<Conflict>>,
  agreements: Map<Text, Int>,
) -> Record {
  Record { conflicts: conflicts.get(name) else [], agreements: agreements.get(name) else 0 }
}
