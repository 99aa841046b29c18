import random

fn disagreement(take involved: List<Text>) -> Disagreement {
  Disagreement {
    sample: "",
    feature: "",
    format: "",
    first: [],
    second: [],
    distance: 1.0,
    involved,
  }
}

// Each word is a conflict, and each letter a converter. "a+bc" is a, together with b or c.
fn explained(conflicts: Str, max_suspects: Int) -> Text {
  found = conflicts.words().map(word => disagreement(word.char_list().map(letter => "{letter}")))
  explain(found, Map(), Set(), max_suspects)
    .map(explanation => explanation.suspects.map(suspect => suspect.converters.join("")).join("+"))
    .join(" ")
}

test "with no disagreement, nobody is suspected" { expect explain([], Map(), Set(), 3) == [] }

test "a converter that's in every conflict comes before sets of several" {
  expect explained("ab ac ad", 3) == "a b+c+d"
  expect explained("ab ac ad", 2) == "a"
}

test "converters that are always involved together are one suspect" {
  expect explained("abc abc", 3) == "abc"
  expect explained("abc abd", 3) == "ab c+d"
}

test "each explanation is given once, and has nobody to spare" {
  expect explained("ab bc ac", 3) == "a+b a+c b+c"
  expect explained("ab bc", 3) == "b a+c"
}

test "more faults than the limit still get one explanation" {
  expect explained("ab ac de df g", 2) == "a+d+g"
}

const case_count = 300

// Disagreements among 14 converters, and how often each of those was seen to work.
data Case { found: List<Disagreement>, agreements: Map<Text, Int> }

fn random_case(seed: Int) -> Case {
  var rng = random.new(u64(seed))
  names = List.filled_by(14, at => "c{at}")
  found = List.filled_by(10 + rng.below(20), _ => {
    disagreement(
      Set.of(List.filled_by(2 + rng.below(4), _ => names[rng.below(14)])).keys().sorted()
    )
  })

  Case { found, agreements: Map.of(names, name => (name, rng.below(6))) }
}

fn Case.explain(self, max_suspects: Int, trusted: Set<Text> = Set()) -> List<Explanation> {
  explain(@found, @agreements, trusted, max_suspects)
}

fn Case.is_explained_by(self, names: [Text]) -> Bool {
  @found.all(found => names.any(name => found.involved.has(name)))
}

test "no suspect in a guess can be left out, or swapped for one that was less often seen to work" {
  case = random_case(each(0..case_count))
  trusted = Set.of(each(List<Text>(), ["c0"], ["c1", "c2", "c3"]))
  for explanation in case.explain(1, trusted) {
    names = explanation.suspects.map(suspect => suspect.converters[0])
    expect case.is_explained_by(names)
    for suspect in names {
      others = names.filter(name => name != suspect)
      expect not case.is_explained_by(others)
      for name, count in case.agreements {
        if count < case.agreements[suspect] and not trusted.has(name) {
          expect not case.is_explained_by(others + [name])
        }
      }
    }
  }
}

test "a guess usually has the fewest suspects that will do, and seldom two more" {
  extras = List.filled_by(case_count, seed => {
    case = random_case(seed)
    guessed = case.explain(1)[0].suspects.size
    guessed - case.explain(guessed)[0].suspects.size
  })

  expect extras.count(extra => extra == 0) >= case_count * 3 / 4
  expect extras.count(extra => extra >= 2) <= case_count / 100
}

test "trust doesn't change a guess that needs none of the trusted converters" {
  case = random_case(each(0..case_count))
  guess = case.explain(1)
  blamed = Set.of(guess.flat_map(each => each.suspects).flat_map(suspect => suspect.converters))
  expect case.explain(1, Set.of(case.agreements.keys()).difference(blamed)) == guess
}
