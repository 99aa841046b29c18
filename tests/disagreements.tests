import converters { Disagreement }

import ./helpers { unchanged }
import ./numbers { clip, number_network, shift }
import ./parcels { Parcel, add_grams, parcel_network, relabel, spoil_both, tea }

test "two routes that disagree are reported, without blaming the steps that they share" {
  var network = parcel_network()
  network.add_converter("in", "start", "a", unchanged)
  network.add_converter("ab", "a", "b", unchanged)
  network.add_converter("bc", "b", "c", add_grams(_, 5.0))
  network.add_converter("ac", "a", "c", unchanged)
  network.add_sample("tea", "start", tea)

  expect network.check(2).disagreements == []
  expect network.check(3).disagreements == [
    Disagreement {
      sample: "tea",
      feature: "weight",
      format: "c",
      first: ["in", "ac"],
      second: ["in", "ab", "bc"],
      distance: 5.0,
      margin: 2.0,
      involved: ["ab", "bc", "ac"],
    },
  ]
}

test "a round trip is compared with the sample, and the longer routes that it spoils are counted" {
  var network = parcel_network()
  network.add_converter("ab", "a", "b", unchanged)
  network.add_converter("ba", "b", "a", relabel(_, "?"))
  network.add_sample("tea", "a", tea)

  report = network.check(4)
  [found] = report.disagreements else panic("expected one disagreement")
  expect found.feature == "label" and found.first == [] and found.second == ["ab", "ba"]
  expect report.compared_pairs == 8 and report.disagreeing_pairs == 3
}

test "a declared loss excuses that feature, and no other" {
  (may_lose, reported) = each(
    (List<Str>(), "label weight"),
    (["label"], "weight"),
    (["weight"], "label"),
    (["label", "weight"], ""),
  )

  var network = parcel_network()
  network.add_converter("good", "a", "b", unchanged)
  network.add_converter("bad", "a", "b", spoil_both, may_lose)
  network.add_sample("tea", "a", tea)
  expect network.check(1).disagreements.map(found => found.feature).join(" ") == reported
}

test "two routes can disagree though each agrees with a third" {
  var network = parcel_network()
  network.add_converter("exact", "a", "b", unchanged)
  network.add_converter("heavy", "a", "b", add_grams(_, 2.0))
  network.add_converter("light", "a", "b", add_grams(_, -2.0))
  network.add_sample("tea", "a", tea)
  expect network.check(1).disagreements.map(found => found.involved.join(" ")) == ["heavy light"]
}

test "a fault that only one sample shows is reported for that sample" {
  var network = parcel_network()
  network.add_converter("tidy", "a", "a", relabel(_, "tea"))
  network.add_sample("tea", "a", tea)
  network.add_sample("rice", "a", relabel(tea, "rice"))
  expect network.check(3).disagreements.map(found => found.sample) == ["rice"]
}

test "a drift that one lap hides shows up when the loop is repeated past the search" {
  var network = parcel_network()
  network.add_converter("ab", "a", "b", add_grams(_, 1.0))
  network.add_converter("ba", "b", "a", unchanged)
  network.add_sample("tea", "a", tea)
  expect network.check(5, search_length: 2).disagreements == []
  expect network.check(6, search_length: 2).disagreements.map(found => found.second.size) == [6]
}

fn pad_second_time(parcel: Parcel) -> Parcel {
  if parcel.label == "seen" {
    Parcel { label: "done", grams: 102.0 }
  } else {
    relabel(parcel, "seen")
  }
}

fn trim_third_time(parcel: Parcel) -> Parcel {
  if parcel.label == "tea.." { add_grams(parcel, -2.0) } else { relabel(parcel, "{parcel.label}.") }
}

test "the shorter route comes first, even if it was tried later" {
  var network = parcel_network()
  network.add_converter("trim", "a", "a", trim_third_time, may_lose: ["label"])
  network.add_converter("pad", "a", "a", pad_second_time, may_lose: ["label"])
  network.add_sample("tea", "a", tea)

  [found] = network.check(3, search_length: 1).disagreements else panic("expected one disagreement")
  expect found.first == ["pad", "pad"] and found.second == ["trim", "trim", "trim"]
}

test "a check allows just the tolerance that was given" {
  tolerance = each(0.0, 0.001, 2.0, 1e12)
  for (error, count) in [(tolerance, 0), (F64.from_bits(tolerance.bits() + 1), 1)] {
    var network = number_network(tolerance)
    network.add_converter("shift", "a", "a", shift(_, error))
    network.add_sample("zero", "a", 0.0)
    expect network.check(1).disagreeing_pairs == count
  }
}

test "a loss spoils a route only if it's beyond the allowance" {
  (allowance, disagreeing, first, second, involved) = each(
    (3.0, 1, "save load good", "save load clip", "good clip"),
    (2.0, 5, "", "save load", "save load"),
  )

  var network = number_network()
  network.add_converter("save", "A", "B", shift(_, 3.0))
  network.add_converter("load", "B", "A", unchanged)
  network.add_converter("good", "A", "C", unchanged)
  network.add_converter("clip", "A", "C", clip(_, 10.0))
  network.add_allowance("save", "size", allowance)
  network.add_sample("ten", "A", 10.0)

  report = network.check(3)
  expect report.compared_pairs == 8 and report.disagreeing_pairs == disagreeing
  [found] = report.disagreements else panic("expected one disagreement")
  expect found.first.join(" ") == first and found.second.join(" ") == second
  expect found.involved.join(" ") == involved
}
