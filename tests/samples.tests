// Samples that a comparison can't make sense of.

import converters { Network, Problem }

import ./goods { Goods, goods_network, subtract, tea, unchanged }

fn add_samples_with_gaps(edit network: Network<Goods>) {
  network.add_sample("tea", "A", tea)
  for name in ["missing", "absent"] {
    network.add_sample(name, "A", Goods { ..tea, weight: 0.0 / 0.0 })
  }
}

fn honest_network(take distance: fn(Goods, Goods) -> F64) -> Network<Goods> {
  var network = goods_network(distance)
  network.add_converter("save", "A", "B", unchanged)
  network.add_converter("load", "B", "A", unchanged)
  add_samples_with_gaps(edit network)
  network
}

test "a sample with a missing reading is refused, and gets no honest converter suspected" {
  expect honest_network(subtract).check(4) fails :differs_from_itself("missing", "weight")
  expect "{Problem.differs_from_itself("missing", "weight")}"
    == "the sample missing doesn't agree with itself in weight"
}

test "it's refused before any external converter runs, though a good sample comes first" {
  var network = goods_network(subtract), runs = 0
  network.add_external_converter("save", "A", "B")
  network.add_external_converter("load", "B", "A")
  add_samples_with_gaps(edit network)

  expect network.check_with(4, (_, goods) => {
    runs += 1
    goods
  }) fails :differs_from_itself("missing", "weight")

  expect runs == 0

  // The other refusals come first.
  expect network.check(4) fails :needs_runner("save")
}

fn is_known_name(a: Goods, b: Goods) -> Bool { a.name == b.name and a.name != "?" }

test "the first by sample and then by feature is named, even if every converter may lose it" {
  var network = goods_network(subtract)
  network.add_feature("brand", is_known_name)
  network.add_converter("save", "A", "B", unchanged, may_lose: ["weight", "brand"])

  (weight, feature) = each((1000.0, "brand"), (0.0 / 0.0, "weight"))
  network.add_sample("unknown", "A", Goods { name: "?", weight })
  add_samples_with_gaps(edit network)
  expect network.check(4) fails :differs_from_itself("unknown", feature)
}

fn subtract_unless_missing(a: Goods, b: Goods) -> F64 {
  if a.weight.is_nan() and b.weight.is_nan() { 0.0 } else { subtract(a, b) }
}

test "it's checked like any other if the comparison says that two missing readings agree" {
  expect honest_network(subtract_unless_missing).check(4).is_clean()
}

fn noisy_subtract(a: Goods, b: Goods, noise: F64) -> F64 { subtract_unless_missing(a, b) + noise }

test "a sample agrees with itself if it's within the tolerance" {
  expect honest_network(noisy_subtract(_, _, 2.0)).check(4).is_clean()
  expect honest_network(noisy_subtract(_, _, -2.5)).check(4) fails :differs_from_itself(
    "tea",
    "weight",
  )
}
