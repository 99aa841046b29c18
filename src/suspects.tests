fn disagreement(take involved: List<Text>) -> Disagreement {
  Disagreement {
    sample: "",
    feature: "",
    format: "",
    first: [],
    second: [],
    distance: 1.0,
    involved,
  }
}

// Each word is a conflict, and each letter a converter. "a+bc" is a, together with b or c.
fn explained(conflicts: Str, max_suspects: Int) -> Text {
  found = conflicts.words().map(word => disagreement(word.char_list().map(letter => "{letter}")))
  explain(found, Map(), Set(), max_suspects)
    .map(explanation => explanation.suspects.map(suspect => suspect.converters.join("")).join("+"))
    .join(" ")
}

test "with no disagreement, nobody is suspected" { expect explain([], Map(), Set(), 3) == [] }

test "a converter that's in every conflict comes before sets of several" {
  expect explained("ab ac ad", 3) == "a b+c+d"
  expect explained("ab ac ad", 2) == "a"
}

test "converters that are always involved together are one suspect" {
  expect explained("abc abc", 3) == "abc"
  expect explained("abc abd", 3) == "ab c+d"
}

test "each explanation is given once, and has nobody to spare" {
  expect explained("ab bc ac", 3) == "a+b a+c b+c"
  expect explained("ab bc", 3) == "b a+c"
}

test "more faults than the limit still get one explanation" {
  expect explained("ab ac de df g", 2) == "a+d+g"
}
