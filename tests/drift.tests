// Makes a loop play back a list of weights, so that it's known whether they drift or only cycle.

import random

import converters { DegradingLoop }

import ./parcels { Parcel, parcel_network }

// The label counts the laps.
fn next_weight(parcel: Parcel, weights: List<Int>) -> Parcel {
  Parcel { label: "{parcel.label}.", grams: F64(weights[parcel.label.size + 1]) }
}

// The sample has the first weight, and each lap gives it the next.
fn degrading_loops(weights: List<Int>, allowance: F64 = 0.0) -> List<DegradingLoop> {
  var network = parcel_network()
  network.add_converter("lap", "a", "a", next_weight(_, weights), may_lose: ["label"])
  network.add_allowance("lap", "weight", allowance)
  network.add_sample("sample", "a", Parcel { label: "", grams: F64(weights[0]) })
  network.check(weights.size - 1, search_length: 1).loops
}

test "a weight that drifts far away is reported, however it jitters or swings on the way" {
  var rng = random.new(u64(each(0..50)))
  (jitter, direction) = (each(0..=5), each(1, -1))
  (laps, drift) = (40 + rng.below(20), 1 + rng.below(3))
  weights = List.filled_by(laps + 1, lap => {
    direction.pow(lap) * drift * lap + rng.below(2 * jitter + 1) - jitter
  })

  expect degrading_loops(weights, each(0.0, 10.0)).size == 1
}

test "a weight that goes round a cycle is only reported if it strays after a harmless first lap" {
  var rng = random.new(u64(each(0..50)))
  cycle = List.filled_by(each(1..=6), _ => rng.below(20))
  untidy = List.filled_by(each(0, 1), _ => rng.below(20))
  laps = 2 * cycle.size + 1 + rng.below(20)
  weights = untidy + List.filled_by(laps, lap => cycle[lap % cycle.size])
  allowance = each(0, 5)
  strays = weights.map(weight => (weight - weights[0]).abs() > 2 + allowance)
  count = if strays.has(true) and not strays[1] { 1 } else { 0 }
  expect degrading_loops(weights, F64(allowance)).size == count
}

test "a loop's margin holds between any two laps, however many lie between them" {
  // With an allowance of 8 the margin is 10. Here the first lap does the harm, and then it settles.
  expect degrading_loops([0, 50, 55, 60], 8.0) == []
  expect degrading_loops([0, 50, 55, 61], 8.0).size == 1

  // Here it comes back near enough to its start to be a cycle.
  expect degrading_loops([0, 30, 60, 10, 45, 60], 8.0) == []
  expect degrading_loops([0, 30, 60, 11, 45, 60], 8.0).size == 1
}
