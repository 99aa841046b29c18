// Networks on which a check misleads, in the ways that README.md lists under its limits.

import converters { Network, Rejection, Report }

import ./helpers { explanations, ranked, unchanged }
import ./numbers { add_lettered, difference, number_network, shift }

test "a drift is missed if its loop is longer than the search length" {
  var network = number_network(20.0)
  add_lettered(edit network, "ab", more: 1.0)
  add_lettered(edit network, "ba", more: -1.0)
  add_lettered(edit network, "ac ca bc cb")
  for format in ["a", "b"] { network.add_sample("in {format}", format, 10.0) }
  expect network.check(90, search_length: 2).is_clean()

  report = network.check(90, search_length: 3)
  expect not report.is_clean()
  expect report.loops.map(found => found.sample) == ["in a", "in a", "in b", "in b"]
  for found in report.loops {
    expect found.converters.size == 3
    expect found.distances == List.filled_by(30, lap => F64(lap + 1))
  }
}

test "mistakes that cancel give a clean report, until another route goes around one" {
  var network = number_network()
  network.add_converter("save", "A", "B", shift(_, 50.0))
  network.add_converter("load", "B", "A", shift(_, -50.0))
  for format in ["A", "B"] { network.add_sample("in {format}", format, 10.0) }
  expect network.check(4).is_clean()

  network.add_converter("good", "A", "B", unchanged)
  report = network.check(4)
  expect not report.is_clean()
  expect explanations(report) == ["good", "load and save"]
}

fn to_decibels(power: F64) -> F64 { 10.0 * power.log10() }
fn from_decibels(level: F64) -> F64 { (10.0).pow(level / 10.0) }

fn check_silence(take distance: fn(F64, F64) -> F64) -> Report {
  var network = Network<F64>.new()
  network.add_measured_feature("size", distance, tolerance: 0.001)
  network.add_converter("to_db", "A", "B", to_decibels)
  network.add_converter("from_db", "B", "A", from_decibels)
  network.add_sample("silence", "A", 0.0)
  network.check(4)
}

fn difference_unless_equal(a: F64, b: F64) -> F64 {
  if a == b { 0.0 } else { a - b }
}

test "sound converters are suspected unless the comparison says that equal infinities agree" {
  report = check_silence(difference)
  expect report.compared_pairs == 4 and report.disagreeing_pairs == 1
  expect report.disagreements.map(found => (found.first, found.second, found.distance))
    == [(["to_db"], ["to_db", "from_db", "to_db"], F64.infinity())]
  expect explanations(report) == ["(to_db or from_db)"]

  expect check_silence(difference_unless_equal).is_clean()
}

fn at_most(value: F64, most: F64) -> F64 {
  if value > most { fail Rejection { reason: "too big" } }
  value
}

test "a writer whose output is always rejected isn't suspected, unless another route disagrees" {
  var network = number_network()
  network.add_converter("save", "A", "B", shift(_, 50.0))
  network.add_converter("load", "B", "A", at_most(_, 10.0))
  network.add_sample("ten", "A", 10.0)
  expect explanations(network.check(4)) == []

  network.add_converter("good", "A", "B", unchanged)
  expect explanations(network.check(4))[0] == "save"
}

test "the best route may have lost most, within its allowance" {
  var network = number_network(2.0)
  network.add_converter("rough", "A", "B", shift(_, -57.0))
  network.add_converter("near", "A", "B", shift(_, 3.0))
  network.add_converter("load", "B", "A", unchanged)
  network.add_allowance("rough", "size", 100.0)
  network.add_sample("ten", "A", 10.0)
  expect ranked(network.check(2), "size", "A", "B") == ["rough kept(57)", "near changed(3)"]
}

test "the best route may have rejected most samples" {
  var network = number_network()
  network.add_converter("picky", "A", "B", at_most(_, 1.0))
  network.add_converter("full", "A", "B", unchanged)
  network.add_converter("load", "B", "A", at_most(_, 9.0))
  for value in 1..=10 { network.add_sample("{value}", "A", F64(value)) }
  expect ranked(network.check(4), "size", "A", "B") == ["picky kept(0)", "full unknown"]
}
