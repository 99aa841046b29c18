import converters { Network, Promise, Rejection, Report }

import ./helpers { unchanged }
import ./parcels { Parcel, parcel_network, relabel, same_label, tea }

// The only reader may lose the label, so nothing shows what the writer did to it.
fn with_lossy_reader(
  take save: fn(Parcel) -> Parcel fails Rejection,
  may_lose: [Str] = [],
) -> Network<Parcel> {
  var network = parcel_network()
  network.add_converter("save", "A", "B", save, may_lose)
  network.add_converter("load", "B", "A", unchanged, may_lose: ["label"])
  network.add_sample("tea", "A", tea)
  network
}

fn untested_promises(report: Report) -> List<Text> {
  report.untested_promises.map(promise => "{promise.converter} {promise.feature}")
}

test "a report isn't clean if a promise was never tested" {
  report = with_lossy_reader(relabel(_, "")).check(4)
  expect report.disagreements == [] and report.untested == []
  expect report.untested_promises == [Promise { converter: "save", feature: "label" }]
  expect not report.is_clean()
  expect report.summary().contains("\nUntested promises:\n  save: label\n\n")
}

test "a declared loss is no promise, so it needs no test" {
  report = with_lossy_reader(relabel(_, ""), may_lose: ["label"]).check(4)
  expect report.untested_promises == [] and report.is_clean()
}

test "another route tests the promise, whether it's broken or kept" {
  var broken = with_lossy_reader(relabel(_, "")), kept = with_lossy_reader(unchanged)
  broken.add_converter("load_all", "B", "A", unchanged)
  kept.add_converter("load_all", "B", "A", unchanged)

  report = broken.check(4)
  expect report.untested_promises == []
  expect report.disagreements.map(found => (found.feature, found.first, found.second))
    == [("label", [], ["save", "load_all"])]
  expect kept.check(4).is_clean()
}

test "an untested converter's promises are listed, but the summary only names the converter" {
  var network = with_lossy_reader(relabel(_, ""))
  network.add_converter("print", "A", "C", unchanged)

  report = network.check(4)
  expect report.untested == ["print"]
  expect untested_promises(report) == ["save label", "print label", "print weight"]
  expect report.summary(max_items: each(1, 5)).contains(
    "\nUntested converters:\n  print\n\nUntested promises:\n  save: label\n\nBest routes:"
  )
}

test "promises come in the order added, and the summary counts those that it leaves out" {
  var network = with_lossy_reader(relabel(_, ""))
  network.add_converter("print", "A", "C", unchanged)
  network.add_converter("export", "A", "B", unchanged, may_lose: ["label"])
  network.add_feature("brand", same_label)
  network.add_converter("dump", "B", "D", unchanged, may_lose: ["weight", "brand"])
  network.add_converter("archive", "A", "E", unchanged)
  network.add_converter("restore", "E", "A", unchanged, may_lose: ["label", "brand"])

  report = network.check(2)
  expect untested_promises(report) == [
    "save label",
    "print label", "print weight", "print brand",
    "dump label",
    "archive label", "archive brand",
  ]
  expect report.summary(max_items: 1).contains("promises:\n  save: label\n  ... and 2 more\n")
}

test "a converter that promises nothing is still untested" {
  var network = with_lossy_reader(relabel(_, ""), may_lose: ["label"])
  network.add_converter("sketch", "A", "B", unchanged, may_lose: ["label", "weight"])

  report = network.check(4)
  expect report.untested == ["sketch"] and report.untested_promises == []
  expect not report.is_clean()
}
