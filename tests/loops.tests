import converters { DegradingLoop, Network, Report }

import ./helpers { unchanged }
import ./parcels { Parcel, add_grams, parcel_network, relabel, tea }

fn escape(parcel: Parcel) -> Parcel { relabel(parcel, "&{parcel.label}") }

fn shorten(parcel: Parcel) -> Parcel {
  relabel(parcel, parcel.label.first_bytes(max(parcel.label.size - 1, 0)))
}

fn rotate(parcel: Parcel) -> Parcel { relabel(parcel, parcel.label[1..] + parcel.label[..1]) }

// Overshoots a weight of 100, and then creeps back toward it.
fn recover(parcel: Parcel) -> Parcel {
  add_grams(parcel, if parcel.grams == 100.0 { 90.0 } else { -9.0 })
}

// Sends the sample round a loop of two converters, of which the second is `back`.
fn check_loop(take back: fn(Parcel) -> Parcel fails converters.Rejection, laps: Int) -> Report {
  var network = parcel_network()
  network.add_converter("ab", "a", "b", unchanged)
  network.add_converter("ba", "b", "a", back)
  network.add_sample("tea", "a", tea)
  network.check(2 * laps)
}

test "a drift is reported once, with each lap's distance, when it passes the tolerance" {
  expect check_loop(add_grams(_, 1.0), 2).loops == []
  expect check_loop(add_grams(_, 1.0), 4).loops == [
    DegradingLoop {
      sample: "tea",
      feature: "weight",
      entry: [],
      format: "a",
      converters: ["ab", "ba"],
      distances: [1.0, 2.0, 3.0, 4.0],
      margin: 2.0,
    },
  ]
}

test "an exact feature degrades if it goes on changing, which takes two laps to see" {
  expect check_loop(escape, 1).loops == []
  expect check_loop(escape, each(2..6)).loops.map(found => found.feature) == ["label"]
}

test "a loop that wears a value away is still reported when there's nothing left to lose" {
  expect check_loop(shorten, each(2..9)).loops.size == 1
}

test "a loop that settles, cycles or recovers is a disagreement, but isn't degrading" {
  report = match each(0..3) {
    0 => check_loop(relabel(_, "TEA"), 5)
    1 => check_loop(rotate, 5)
    else => check_loop(recover, 5)
  }

  expect report.loops == [] and report.disagreements.size == 1
}

// Gains two grams in every two laps, by going up three and down one.
fn wobble(parcel: Parcel) -> Parcel {
  add_grams(parcel, if parcel.grams % 2.0 == 0.0 { 3.0 } else { -1.0 })
}

test "a drift is reported even if it sometimes takes a step back" {
  expect check_loop(wobble, 20).loops.map(found => found.distances[19]) == [20.0]
}

test "a loop is found away from the sample's format, and not again with a detour added" {
  var network = parcel_network()
  network.add_converter("ab", "a", "b", unchanged)
  network.add_converter("bb", "b", "b", escape)
  network.add_converter("bc", "b", "c", unchanged)
  network.add_converter("cb", "c", "b", unchanged)
  network.add_sample("tea", "a", tea)

  [found] = network.check(7).loops else panic("expected one loop")
  expect found.entry == ["ab"] and found.format == "b" and found.converters == ["bb"]
}

test "a loop that declares a loss is excused for that feature alone" {
  var network = parcel_network()
  network.add_converter("ab", "a", "b", escape, may_lose: ["label"])
  network.add_converter("ba", "b", "a", add_grams(_, 5.0))
  network.add_sample("tea", "a", tea)
  expect network.check(6).loops.map(found => found.feature) == ["weight"]
}

test "two loops that share a converter are both reported" {
  var network = parcel_network()
  network.add_converter("ab", "a", "b", unchanged)
  network.add_converter("heavy", "b", "a", add_grams(_, 5.0))
  network.add_converter("light", "b", "a", add_grams(_, -5.0))
  network.add_sample("tea", "a", tea)
  expect network.check(4).loops.map(found => found.converters.join(" ")) == ["ab heavy", "ab light"]
}

// Adds a letter to the label, and some weight each time that this spells "abc" or "bbc".
fn spell(parcel: Parcel, letter: Str) -> Parcel {
  label = parcel.label + letter
  grams = if label.ends_with("abc") or label.ends_with("bbc") { 5.0 } else { 0.0 }
  add_grams(relabel(parcel, label), grams)
}

test "a loop with fewer converters is listed in place of one that's as long and was found first" {
  var network = parcel_network()
  for name in ["a", "b", "c"] {
    network.add_converter(name, "x", "x", spell(_, name), may_lose: ["label"])
  }

  network.add_sample("tea", "x", tea)
  expect network.check(6, search_length: 3).loops.map(found => found.converters.join("")) == ["bbc"]
}

fn advance(hour: Int, by: Int, day: Int) -> Int { (hour + by) % day }
fn hours_apart(a: Int, b: Int, day: Int) -> F64 { F64(min((a - b).abs(), day - (a - b).abs())) }

// A clock that gains some hours on each lap, and wraps round at the end of the day.
fn clock_network(gain: Int, allowance: F64 = 1.0, day: Int = 24) -> Network<Int> {
  var network = Network<Int>.new()
  network.add_measured_feature("hour", hours_apart(_, _, day), tolerance: 0.001)
  network.add_converter("save", "A", "B", advance(_, gain, day))
  network.add_converter("load", "B", "A", advance(_, 0, day))
  network.add_allowance("save", "hour", allowance)
  network.add_sample("ten", "A", 10 % day)
  network
}

test "a clock that gains an hour on each lap is listed, even once it has come round again" {
  (length, laps) = each((44, 22), (46, 22), (48, 22), (100, 50))
  report = clock_network(1).check(length, search_length: 2)
  distances = List.filled_by(laps, lap => F64(12 - ((lap + 1) % 24 - 12).abs()))
  expect report.loops.map(found => (found.converters, found.distances))
    == [(["save", "load"], distances)]
  expect distances.last() == 2.0
  expect report.disagreements == [] and not report.is_clean()
}

test "a clock that gains half a day only cycles, since its first lap is already beyond the margin" {
  expect clock_network(12).check(48, search_length: 2).loops == []
}

test "if a clock keeps to its allowance, a longer check never clears what a shorter one found" {
  (day, gain, spare) = (each(2..=12), each(1..=4), each(0..=2))
  network = clock_network(gain, F64(gain + spare), day)
  are_clean = List.filled_by(4 * day, more => network.check(2 + more, search_length: 2).is_clean())
  expect are_clean.reversed().is_sorted()
}
