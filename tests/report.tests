import converters { Network, RejectedRoute, Rejection }

import ./helpers { unchanged }
import ./parcels { Parcel, add_grams, light_only, parcel_network, tea }

fn there_and_back(take there: fn(Parcel) -> Parcel fails Rejection, grams: F64) -> Network<Parcel> {
  var network = parcel_network()
  network.add_converter("ab", "a", "b", there)
  network.add_converter("ba", "b", "a", unchanged)
  network.add_sample("tea", "a", tea)
  network.add_sample("crate", "a", Parcel { label: "crate", grams })
  network
}

test "a report is clean only if every converter was tested, and nothing went wrong" {
  expect there_and_back(unchanged, 900.0).check(4).is_clean()
  expect not there_and_back(unchanged, 900.0).check(1).is_clean()
  expect not there_and_back(add_grams(_, 9.0), 900.0).check(4).is_clean()
  expect not there_and_back(light_only, 900.0).check(4).is_clean()
}

test "a rejection is reported once, by its shortest route, and makes nobody a suspect" {
  var network = there_and_back(unchanged, 900.0)
  network.add_converter("post", "b", "a", light_only)

  report = network.check(6)
  expect report.rejections
    == [RejectedRoute { sample: "crate", converters: ["ab", "post"], reason: "too heavy" }]
  expect report.disagreements == [] and report.explanations == []
}

fn weigh_exactly(parcel: Parcel) -> Parcel {
  fail Rejection { reason: if parcel.grams > 100.0 { "too heavy" } else { "too light" } }
}

test "one converter's rejections of a sample for two reasons are both reported" {
  var network = parcel_network()
  network.add_converter("pad", "a", "a", add_grams(_, 1.0))
  network.add_converter("post", "a", "b", weigh_exactly)
  network.add_sample("tea", "a", tea)
  expect network.check(3).rejections == [
    RejectedRoute { sample: "tea", converters: ["post"], reason: "too light" },
    RejectedRoute { sample: "tea", converters: ["pad", "post"], reason: "too heavy" },
  ]
}

test "a disagreement's routes can be replayed, to see the two values" {
  network = there_and_back(add_grams(_, 9.0), 900.0)
  found = network.check(2).disagreements[0]
  expect network.replay(found.sample, found.first) == tea
  expect network.replay(found.sample, found.second) == Parcel { label: "tea", grams: 109.0 }
}

test "a route that can't be replayed says why" {
  network = there_and_back(light_only, 900.0)
  expect network.replay("rice", []) fails converters.Problem.unknown_sample("rice")
  expect network.replay("tea", ["ac"]) fails converters.Problem.unknown_converter("ac")
  expect network.replay("tea", ["ab", "ab"]) fails converters.Problem.wrong_format("ab")
  expect network.replay("crate", ["ab"]) fails Rejection { reason: "too heavy" }
}

test "a summary shows each kind of finding, and counts what it leaves out" {
  var network = there_and_back(add_grams(_, 9.0), 900.0)
  network.add_converter("post", "b", "c", light_only)
  expect network.check(4).summary(max_items: 1) == """
    Compared 18 pairs of routes, and 9 disagreed.

    Suspects, likeliest first:
      (ab or ba)

    Disagreements:
      tea, weight: the sample and [ab, ba] differ by 9
      ... and 1 more

    Loops that keep degrading a value:
      tea, weight: [ab, ba] is off by 9 after one lap, and by 18 after 2
      ... and 1 more

    Rejections:
      crate: [ab, post] failed: too heavy

    Untested converters:
      post

    Best routes:
      label, a to a: [ab, ba] kept it
      ... and 5 more

    """
}

test "a summary says how a loop was reached, and when the best route is bad or unmeasured" {
  var network = parcel_network()
  network.add_converter("ab", "a", "b", add_grams(_, 9.0))
  network.add_converter("ba", "b", "a", unchanged)
  network.add_converter("ac", "a", "c", unchanged)
  network.add_converter("cc", "c", "c", add_grams(_, 5.0))
  network.add_sample("tea", "a", tea)

  summary = network.check(3).summary(max_items: 9)
  lines = summary.lines()
  expect lines.has("  tea, weight: [cc] after [ac] is off by 5 after one lap, and by 10 after 2")
  expect lines.has("  weight, a to b: [ab] came back off by 9")
  expect lines.has("  weight, a to c: [ac] couldn't be measured")
}
