import converters { Network, Rejection }

import ./goods { Goods, blank_name, goods_network, subtract, tea, unchanged }

// The only reader may lose the name, so nothing shows what the writer did to it.
fn with_lossy_reader(
  take save: fn(Goods) -> Goods fails Rejection,
  may_lose: [Str] = [],
) -> Network<Goods> {
  var network = goods_network(subtract)
  network.add_converter("save", "A", "B", save, may_lose)
  network.add_converter("load", "B", "A", unchanged, may_lose: ["name"])
  network.add_sample("tea", "A", tea)
  network
}

test "a report isn't clean if a promise was never tested" {
  report = with_lossy_reader(blank_name).check(4)
  expect report.disagreements == [] and report.untested == []
  expect not report.is_clean()
  expect report.summary().contains("\nUntested promises:\n  save: name\n\n")
}
