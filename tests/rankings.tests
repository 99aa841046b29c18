import converters { Rejection }

import ./helpers { ranked, unchanged }
import ./numbers { add_lettered, number_network, scale, shift }
import ./parcels { Parcel, add_grams, light_only, parcel_network, relabel, tea }

test "each feature has its own best route, among those that promise it" {
  var network = parcel_network()
  network.add_converter("rough", "a", "b", add_grams(_, 2.0))
  network.add_converter("bare", "a", "b", relabel(_, ""), may_lose: ["label"])
  network.add_converter("broken", "a", "b", add_grams(_, 9.0))
  network.add_converter("back", "b", "a", unchanged)
  network.add_sample("tea", "a", tea)

  report = network.check(4)
  expect ranked(report, "weight", "a", "b")
    == ["bare kept(0)", "rough kept(2)", "broken changed(9)"]
  expect ranked(report, "label", "a", "b") == ["rough kept(0)", "broken kept(0)"]
  expect ranked(report, "label", "a", "a") == ["rough back kept(0)", "broken back kept(0)"]
  expect ranked(report, "label", "b", "a") == []
}

test "a route isn't blamed for a bad way back, and the shorter of two equals wins" {
  var network = parcel_network()
  network.add_converter("ac", "a", "c", unchanged)
  network.add_converter("cb", "c", "b", unchanged)
  network.add_converter("ab", "a", "b", unchanged)
  network.add_converter("bad back", "b", "a", add_grams(_, 9.0))
  network.add_converter("good back", "b", "a", unchanged)
  network.add_sample("tea", "a", tea)
  expect ranked(network.check(3), "weight", "a", "b") == ["ab kept(0)", "ac cb kept(0)"]
}

test "with no way back, the route that the others agree with wins" {
  var network = parcel_network()
  network.add_converter("odd", "a", "b", relabel(_, "?"))
  network.add_converter("one", "a", "b", unchanged)
  network.add_converter("two", "a", "b", unchanged)
  network.add_sample("tea", "a", tea)

  report = network.check(3)
  expect ranked(report, "label", "a", "b") == ["one unknown", "two unknown", "odd unknown"]
  expect report.ranked_routes("label", "a", "b").map(route => route.dissent) == [1, 1, 2]
}

test "dissent adds up over the samples" {
  var network = parcel_network()
  network.add_converter("tidy", "a", "b", relabel(_, "tea"))
  network.add_converter("one", "a", "b", unchanged)
  network.add_converter("two", "a", "b", unchanged)
  for label in ["rice", "salt", "tea"] { network.add_sample(label, "a", relabel(tea, label)) }
  expect network.check(1).ranked_routes("label", "a", "b").map(route => route.dissent) == [2, 2, 4]
}

fn cap(parcel: Parcel) -> Parcel { Parcel { ..parcel, grams: min(parcel.grams, 500.0) } }

test "a route is judged by its worst sample, and rejecting one is better than spoiling it" {
  var network = parcel_network()
  network.add_converter("cap", "a", "b", cap)
  network.add_converter("picky", "a", "b", light_only)
  network.add_converter("rough", "a", "b", add_grams(_, 1.0))
  network.add_converter("back", "b", "a", unchanged)
  network.add_sample("crate", "a", add_grams(tea, 500.0))
  network.add_sample("tea", "a", tea)
  expect ranked(network.check(2), "weight", "a", "b")
    == ["rough kept(1)", "picky kept(0)", "cap changed(100)"]
}

fn heavy_only(parcel: Parcel) -> Parcel {
  if parcel.grams <= 500.0 { fail Rejection { reason: "too light" } }
  parcel
}

test "the shorter of two equals wins, even if an earlier sample only got through the longer" {
  var network = parcel_network()
  network.add_converter("ab", "a", "b", light_only)
  network.add_converter("ac", "a", "c", heavy_only)
  network.add_converter("cb", "c", "b", unchanged)
  network.add_sample("crate", "a", add_grams(tea, 500.0))
  network.add_sample("tea", "a", tea)
  expect ranked(network.check(2), "weight", "a", "b") == ["ab unknown", "ac cb unknown"]
}

test "a route that flips a sign isn't cleared by flipping it again on the way back" {
  var network = number_network()
  network.add_converter("flip", "b", "c", scale(_, -1.0))
  add_lettered(edit network, "ab ad de ec ca cb")
  network.add_sample("four", "a", 4.0)
  expect ranked(network.check(each(4..=7)), "size", "a", "c")
    == ["ad de ec kept(0)", "ab flip changed(8)"]
}

test "a route can't be measured if the only way back uses one of its own converters" {
  var network = number_network()
  network.add_converter("flip", "b", "c", scale(_, -1.0))
  add_lettered(edit network, "ab cd db ca")
  network.add_sample("four", "a", 4.0)
  expect ranked(network.check(6), "size", "a", "d") == ["ab flip cd unknown"]
}

// Nothing reads C, so no route to it can be measured.
test "the best route to a format that's only exported to avoids the likeliest suspect" {
  var network = number_network()
  for name in each(["bad", "good"], ["good", "bad"]) {
    network.add_converter(name, "A", "B", shift(_, if name == "bad" { 50.0 } else { 0.0 }))
  }

  network.add_converter("load", "B", "A", unchanged)
  network.add_converter("export", "B", "C", unchanged)
  network.add_sample("ten", "A", 10.0)
  if each(false, true) { network.trust("bad") }

  report = network.check(4, max_suspects: each(3, 1))
  expect ranked(report, "size", "A", "C") == ["good export unknown", "bad export unknown"]
  expect report.ranked_routes("size", "A", "C").map(route => route.suspicion) == [1, 2]
}

test "routes through a suspect don't win by agreeing with each other" {
  var network = number_network()
  add_lettered(edit network, "ab ac ad ae dc ec db")
  network.add_converter("cb", "c", "b", shift(_, 50.0))
  network.add_sample("ten", "a", 10.0)

  routes = network.check(4).ranked_routes("size", "a", "b").list()
  expect routes.map(route => route.converters.join(" "))
    == ["ab", "ad db", "ac cb", "ad dc cb", "ae ec cb"]
  expect routes.map(route => route.suspicion) == [3, 3, 6, 6, 6]
}
