// Comparisons whose answer depends on which of two values comes first.

import ./goods { Goods, add_weight, goods_network, tea, unchanged }

// How much smaller the second weight is.
fn shortfall(a: Goods, b: Goods) -> F64 { max(a.weight - b.weight, 0.0) }

test "a one-sided comparison finds a fault, in whichever order the converters were added" {
  var network = goods_network(shortfall)
  for name in each(["good", "short"], ["short", "good"]) {
    network.add_converter(name, "A", "B", add_weight(_, if name == "short" { -50.0 } else { 0.0 }))
  }

  network.add_sample("tea", "A", tea)

  report = network.check(1)
  expect report.compared_pairs == 2 and report.disagreeing_pairs == 1
  expect report.disagreements.map(found => (found.feature, found.distance)) == [("weight", 50.0)]
  expect report.explanations.map(each => each.suspects.map(suspect => suspect.converters.sorted()))
    == [[["good", "short"]]]
}

test "it finds a drift to its blind side too, in disagreements, loops and rankings alike" {
  var network = goods_network(shortfall)
  network.add_converter("save", "A", "B", add_weight(_, 5.0))
  network.add_converter("load", "B", "A", unchanged)
  network.add_sample("tea", "A", tea)

  report = network.check(4)
  expect report.disagreements.map(
    found => (found.feature, found.first, found.second, found.distance)
  ) == [("weight", [], ["save", "load"], 5.0)]
  expect report.loops.map(found => (found.converters, found.distances))
    == [(["save", "load"], [5.0, 10.0])]
  expect report.ranked_routes("weight", "A", "B")
      .map(route => (route.converters, route.preservation))
    == [(["save"], :changed(5.0))]
}
