import converters { Report }

import ./parcels { add_grams, faithful, parcel_network, relabel, tea }

fn explanations(report: Report) -> List<Text> {
  report.explanations.map(explanation => {
    explanation.suspects.map(suspect => suspect.converters.join(" or ")).join(", and ")
  })
}

test "a fault is pinned on one converter when other routes go around it" {
  var network = parcel_network()
  network.add_converter("ab", "a", "b", faithful)
  network.add_converter("bad", "a", "b", add_grams(_, 9))
  network.add_converter("ba", "b", "a", faithful)
  network.add_sample("tea", "a", tea)
  expect explanations(network.check(4)) == ["bad", "ab, and ba"]
}

test "a reader and a writer that are only ever tested together are reported together" {
  var network = parcel_network()
  network.add_converter("write", "a", "b", relabel(_, "?"))
  network.add_converter("read", "b", "a", faithful)
  network.add_converter("bc", "b", "c", faithful)
  network.add_converter("cb", "c", "b", faithful)
  network.add_sample("tea", "a", tea)
  expect explanations(network.check(each(2..=8))) == ["write or read"]
}

test "an explanation covers the faults in all features and samples" {
  var network = parcel_network()
  network.add_converter("tidy", "a", "a", relabel(_, "?"))
  network.add_converter("pad", "b", "b", add_grams(_, 9))
  network.add_sample("first", "a", tea)
  network.add_sample("second", "b", tea)
  expect explanations(network.check(3, max_suspects: each(1, 2))) == ["pad, and tidy"]
}
