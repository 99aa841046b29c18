// Finds the loops that go on harming a value after its first time round.

import bitset { BitSet }

import ./routes { RoundTrip }
import ./trials { Trial }

// A loop that promised to keep a feature, and did more harm to it in later laps than in the first.
pub data DegradingLoop {
  sample: Text,
  feature: Text,

  // The route that took the sample to the loop, and the format that it arrived in.
  entry: List<Text>,
  format: Text,

  // The converters of one lap, in order.
  converters: List<Text>,

  // How far the value was after each lap from the one that entered the loop.
  distances: List<F64>,
}

// Returns the narrowest loops that degrade the trial's feature. One is left out if it has all of a
// listed one's converters, as when it's the same loop entered somewhere else.
pub fn degrading<Value: Owned>(
  sample: Str,
  trial: Trial<Value>,
  trips: [RoundTrip],
) -> List<DegradingLoop> {
  var loops = List<DegradingLoop>(), listed = List<BitSet>()
  for trip in trips.sorted_by(trip => (BitSet.of(trip.converters).count(), trip.converters.size)) {
    converters = BitSet.of(trip.converters)
    if listed.any(known => converters.has_all(known)) { continue }
    if trip.laps.all(at => trial.can_compare(trip.laps[0], at))
        and keeps_degrading(trial, trip.laps) {
      listed.push(converters)
      loops.push(describe(sample, trial, trip))
    }
  }

  loops
}

// A loop that tidies a value once and then leaves it alone isn't degrading it, and nor is one that
// flips it back and forth. Both are still reported as disagreements.
fn keeps_degrading<Value: Owned>(trial: Trial<Value>, laps: [Size]) -> Bool {
  proved require trial.may_compare_all(laps)

  if laps.size < 3 { return false }
  (start, once, last) = (laps[0], laps[1], laps[laps.size - 1])

  in_all = trial.compare(start, last)
  if in_all.agrees { return false }

  at_first = trial.compare(start, once)
  got_worse = at_first.agrees
    or (in_all.distance >= at_first.distance and not trial.compare(once, last).agrees)
  got_worse and not ever_returns(trial, laps)
}

// Whether some lap brings back a value that the loop had moved away from.
fn ever_returns<Value: Owned>(trial: Trial<Value>, laps: [Size]) -> Bool {
  proved require trial.may_compare_all(laps)

  for position, earlier in laps {
    var has_left = false
    for later in laps[position + 1..] {
      agrees = trial.compare(earlier, later).agrees
      if agrees and has_left { return true }
      if not agrees { has_left = true }
    }
  }

  false
}

fn describe<Value: Owned>(sample: Str, trial: Trial<Value>, trip: RoundTrip) -> DegradingLoop {
  proved require trial.may_compare_all(trip.laps)

  start = trip.laps[0]
  DegradingLoop {
    sample,
    feature: trial.feature.name,
    entry: routes.names(trial.links, trial.outcomes[start].route),
    format: trial.outcomes[start].format,
    converters: routes.names(trial.links, trip.converters),
    distances: trip.laps[1..].map(at => trial.compare(start, at).distance),
  }
}
