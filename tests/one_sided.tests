// Comparisons whose answer depends on which of two values comes first.

import ./helpers { unchanged }
import ./parcels { Parcel, add_grams, parcel_network, tea }

// How much smaller the second weight is.
fn shortfall(a: Parcel, b: Parcel) -> F64 { max(a.grams - b.grams, 0.0) }

test "a one-sided comparison finds a fault, in whichever order the converters were added" {
  var network = parcel_network(shortfall)
  for name in each(["good", "short"], ["short", "good"]) {
    network.add_converter(name, "A", "B", add_grams(_, if name == "short" { -50.0 } else { 0.0 }))
  }

  network.add_sample("tea", "A", tea)

  report = network.check(1)
  expect report.compared_pairs == 2 and report.disagreeing_pairs == 1
  expect report.disagreements.map(found => (found.feature, found.distance)) == [("weight", 50.0)]
  expect report.explanations.map(each => each.suspects.map(suspect => suspect.converters.sorted()))
    == [[["good", "short"]]]
}

test "it finds a drift to its blind side too, in disagreements, loops and rankings alike" {
  var network = parcel_network(shortfall)
  network.add_converter("save", "A", "B", add_grams(_, 5.0))
  network.add_converter("load", "B", "A", unchanged)
  network.add_sample("tea", "A", tea)

  report = network.check(4)
  expect report.disagreements.map(
    found => (found.feature, found.first, found.second, found.distance)
  ) == [("weight", [], ["save", "load"], 5.0)]
  expect report.loops.map(found => (found.converters, found.distances))
    == [(["save", "load"], [5.0, 10.0])]
  expect report.ranked_routes("weight", "A", "B")
      .map(route => (route.converters, route.preservation))
    == [(["save"], :changed(5.0))]
}
