// Samples that a comparison can't make sense of.

import converters { Network }

import ./goods { Goods, goods_network, subtract, tea, unchanged }

fn add_samples_with_gaps(edit network: Network<Goods>) {
  network.add_sample("tea", "A", tea)
  for name in ["missing", "absent"] {
    network.add_sample(name, "A", Goods { ..tea, weight: 0.0 / 0.0 })
  }
}

fn honest_network(take distance: fn(Goods, Goods) -> F64) -> Network<Goods> {
  var network = goods_network(distance)
  network.add_converter("save", "A", "B", unchanged)
  network.add_converter("load", "B", "A", unchanged)
  add_samples_with_gaps(edit network)
  network
}

test "a sample with a missing reading is refused, and gets no honest converter suspected" {
  expect honest_network(subtract).check(4) fails _
}

fn subtract_unless_missing(a: Goods, b: Goods) -> F64 {
  if a.weight.is_nan() and b.weight.is_nan() { 0.0 } else { subtract(a, b) }
}

test "it's checked like any other if the comparison says that two missing readings agree" {
  expect honest_network(subtract_unless_missing).check(4).is_clean()
}
