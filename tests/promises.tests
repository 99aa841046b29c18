import converters { Network, Promise, Rejection, Report }

import ./goods { Goods, blank_name, goods_network, same_name, subtract, tea, unchanged }

// The only reader may lose the name, so nothing shows what the writer did to it.
fn with_lossy_reader(
  take save: fn(Goods) -> Goods fails Rejection,
  may_lose: [Str] = [],
) -> Network<Goods> {
  var network = goods_network(subtract)
  network.add_converter("save", "A", "B", save, may_lose)
  network.add_converter("load", "B", "A", unchanged, may_lose: ["name"])
  network.add_sample("tea", "A", tea)
  network
}

fn untested_promises(report: Report) -> List<Text> {
  report.untested_promises.map(promise => "{promise.converter} {promise.feature}")
}

test "a report isn't clean if a promise was never tested" {
  report = with_lossy_reader(blank_name).check(4)
  expect report.disagreements == [] and report.untested == []
  expect report.untested_promises == [Promise { converter: "save", feature: "name" }]
  expect not report.is_clean()
  expect report.summary().contains("\nUntested promises:\n  save: name\n\n")
}

test "a declared loss is no promise, so it needs no test" {
  report = with_lossy_reader(blank_name, may_lose: ["name"]).check(4)
  expect report.untested_promises == [] and report.is_clean()
}

test "another route tests the promise, whether it's broken or kept" {
  var broken = with_lossy_reader(blank_name), kept = with_lossy_reader(unchanged)
  broken.add_converter("load_all", "B", "A", unchanged)
  kept.add_converter("load_all", "B", "A", unchanged)

  report = broken.check(4)
  expect report.untested_promises == []
  expect report.disagreements.map(found => (found.feature, found.first, found.second))
    == [("name", [], ["save", "load_all"])]
  expect kept.check(4).is_clean()
}

test "an untested converter's promises are listed, but the summary only names the converter" {
  var network = with_lossy_reader(blank_name)
  network.add_converter("print", "A", "C", unchanged)

  report = network.check(4)
  expect report.untested == ["print"]
  expect untested_promises(report) == ["save name", "print name", "print weight"]
  expect report.summary(max_items: each(1, 5))
    .contains("\nUntested converters:\n  print\n\nUntested promises:\n  save: name\n\nBest routes:")
}

test "promises come in the order added, and the summary counts those that it leaves out" {
  var network = with_lossy_reader(blank_name)
  network.add_converter("print", "A", "C", unchanged)
  network.add_converter("export", "A", "B", unchanged, may_lose: ["name"])
  network.add_feature("brand", same_name)
  network.add_converter("dump", "B", "D", unchanged, may_lose: ["weight", "brand"])
  network.add_converter("archive", "A", "E", unchanged)
  network.add_converter("restore", "E", "A", unchanged, may_lose: ["name", "brand"])

  report = network.check(2)
  expect untested_promises(report) == [
    "save name",
    "print name", "print weight", "print brand",
    "dump name",
    "archive name", "archive brand",
  ]
  expect report.summary(max_items: 1).contains("promises:\n  save: name\n  ... and 2 more\n")
}

test "a converter that promises nothing is still untested" {
  var network = with_lossy_reader(blank_name, may_lose: ["name"])
  network.add_converter("sketch", "A", "B", unchanged, may_lose: ["name", "weight"])

  report = network.check(4)
  expect report.untested == ["sketch"] and report.untested_promises == []
  expect not report.is_clean()
}
