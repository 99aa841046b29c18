import converters { DegradingLoop, Report }

import ./parcels { Parcel, add_grams, faithful, parcel_network, relabel, tea }

fn escape(parcel: Parcel) -> Parcel { relabel(parcel, "&{parcel.label}") }

fn shorten(parcel: Parcel) -> Parcel {
  relabel(parcel, parcel.label.first_bytes(max(parcel.label.size - 1, 0)))
}

fn rotate(parcel: Parcel) -> Parcel { relabel(parcel, parcel.label[1..] + parcel.label[..1]) }

// Overshoots a weight of 100, and then creeps back toward it.
fn recover(parcel: Parcel) -> Parcel {
  add_grams(parcel, if parcel.grams == 100 { 90 } else { -9 })
}

// Sends the sample round a loop of two converters, of which the second is `back`.
fn check_loop(take back: fn(Parcel) -> Parcel fails converters.Rejection, laps: Int) -> Report {
  var network = parcel_network()
  network.add_converter("ab", "a", "b", faithful)
  network.add_converter("ba", "b", "a", back)
  network.add_sample("tea", "a", tea)
  network.check(2 * laps)
}

test "a drift is reported once, with each lap's distance, when it passes the tolerance" {
  expect check_loop(add_grams(_, 1), 2).loops == []
  expect check_loop(add_grams(_, 1), 4).loops == [
    DegradingLoop {
      sample: "tea",
      feature: "weight",
      entry: [],
      format: "a",
      converters: ["ab", "ba"],
      distances: [1.0, 2.0, 3.0, 4.0],
      margin: 2.0,
    },
  ]
}

test "an exact feature degrades if it goes on changing, which takes two laps to see" {
  expect check_loop(escape, 1).loops == []
  expect check_loop(escape, each(2..6)).loops.map(found => found.feature) == ["label"]
}

test "a loop that wears a value away is still reported when there's nothing left to lose" {
  expect check_loop(shorten, each(2..9)).loops.size == 1
}

test "a loop that settles, cycles or recovers is a disagreement, but isn't degrading" {
  report = match each(0..3) {
    0 => check_loop(relabel(_, "TEA"), 5)
    1 => check_loop(rotate, 5)
    else => check_loop(recover, 5)
  }

  expect report.loops == [] and report.disagreements.size == 1
}

// Gains two grams in every two laps, by going up three and down one.
fn wobble(parcel: Parcel) -> Parcel {
  add_grams(parcel, if parcel.grams % 2 == 0 { 3 } else { -1 })
}

test "a drift is reported even if it sometimes takes a step back" {
  expect check_loop(wobble, 20).loops.map(found => found.distances[19]) == [20.0]
}

test "a loop is found away from the sample's format, and not again with a detour added" {
  var network = parcel_network()
  network.add_converter("ab", "a", "b", faithful)
  network.add_converter("bb", "b", "b", escape)
  network.add_converter("bc", "b", "c", faithful)
  network.add_converter("cb", "c", "b", faithful)
  network.add_sample("tea", "a", tea)

  [found] = network.check(7).loops else panic("expected one loop")
  expect found.entry == ["ab"] and found.format == "b" and found.converters == ["bb"]
}

test "a loop that declares a loss is excused for that feature alone" {
  var network = parcel_network()
  network.add_converter("ab", "a", "b", escape, may_lose: ["label"])
  network.add_converter("ba", "b", "a", add_grams(_, 5))
  network.add_sample("tea", "a", tea)
  expect network.check(6).loops.map(found => found.feature) == ["weight"]
}

test "two loops that share a converter are both reported" {
  var network = parcel_network()
  network.add_converter("ab", "a", "b", faithful)
  network.add_converter("heavy", "b", "a", add_grams(_, 5))
  network.add_converter("light", "b", "a", add_grams(_, -5))
  network.add_sample("tea", "a", tea)
  expect network.check(4).loops.map(found => found.converters.join(" ")) == ["ab heavy", "ab light"]
}

// Adds a letter to the label, and some weight each time that this spells "abc" or "bbc".
fn spell(parcel: Parcel, letter: Str) -> Parcel {
  label = parcel.label + letter
  grams = if label.ends_with("abc") or label.ends_with("bbc") { 5 } else { 0 }
  add_grams(relabel(parcel, label), grams)
}

test "a loop with fewer converters is listed in place of one that's as long and was found first" {
  var network = parcel_network()
  for name in ["a", "b", "c"] {
    network.add_converter(name, "x", "x", spell(_, name), may_lose: ["label"])
  }

  network.add_sample("tea", "x", tea)
  expect network.check(6, search_length: 3).loops.map(found => found.converters.join("")) == ["bbc"]
}
