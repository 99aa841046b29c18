// Finds the loops that go on harming a value after its first time round.

part proofs/loops

import bitset { BitSet }

import ./routes { RoundTrip }
import ./trials { Trial }

// A loop that promised to keep a feature, and did more harm to it in later laps than in the first.
pub data DegradingLoop {
  sample: Text,
  feature: Text,

  // The route that took the sample to the loop, and the format that it arrived in.
  entry: List<Text>,
  format: Text,

  // The converters of one lap, in order.
  converters: List<Text>,

  // How far the value was after each lap from the one that entered the loop, up to the last lap
  // that was beyond the margin.
  distances: List<F64>,

  // The most that any two laps could have been apart: the tolerance, plus the allowances of one
  // lap. It's 0 in an exact feature.
  margin: F64 = 0.0,
}

// Whether it gives the distances of at least two laps, and the last of those is above zero and no
// less than the first. The value may come back on a later lap, as an hour of the day does.
pub spec fn DegradingLoop.shows_repeated_harm(self) -> Bool {
  @distances.size >= 2
    and @distances[@distances.size - 1] > 0.0
    and @distances[@distances.size - 1] >= @distances[0]
}

// Whether a value gets beyond the loop's margin only after the first lap, whatever happens then. If
// it's beyond at once, it has to end there by harm that the first lap doesn't account for, and not
// just be going round in a cycle.
spec fn degrades<Value: Owned>(trial: Trial<Value>, trip: RoundTrip) -> Bool {
  RoundTrip { converters: lap, laps } = trip
  if laps.size < 3 or not trial.may_compare_all(laps) { return false }
  (start, once, last) = (laps[0], laps[1], laps[laps.size - 1])
  if not trial.laps_differ(lap, start, once) {
    return any later in 2..laps.size { trial.laps_differ(lap, start, laps[later]) }
  }

  trial.laps_differ(lap, start, last)
    and trial.laps_differ(lap, once, last)
    and not trial.differs(once, once)
    and trial.compare_laps(lap, start, last).distance
      >= trial.compare_laps(lap, start, once).distance
    and not is_cycle(trial, trip)
}

// Whether the loop, having reached the value that it ends with, comes back to its start or to its
// first lap's value.
spec fn is_cycle<Value: Owned>(trial: Trial<Value>, trip: RoundTrip) -> Bool {
  RoundTrip { converters: lap, laps } = trip
  any reached, at in laps {
    not trial.laps_differ(lap, at, laps[laps.size - 1]) and any back in reached..laps.size {
      brings_back(trial, trip, 0, back) or brings_back(trial, trip, 1, back)
    }
  }
}

// Whether the lap at `back` has the value at `left` again, and some lap between them didn't.
spec fn brings_back<Value: Owned>(
  trial: Trial<Value>,
  trip: RoundTrip,
  left: Int,
  back: Int,
) -> Bool {
  RoundTrip { converters: lap, laps } = trip
  0 <= left < back < laps.size
    and not trial.laps_differ(lap, laps[left], laps[back])
    and any away in left + 1..back { trial.laps_differ(lap, laps[left], laps[away]) }
}

// Whether each trip that degrades the feature is listed, or a loop is that has no other converters.
pub spec fn account_for<Value: Owned>(
  listed: [DegradingLoop],
  sample: Str,
  trial: Trial<Value>,
  trips: [RoundTrip],
) -> Bool {
  opaque
  every trip in trips {
    if degrades(trial, trip) {
      any found in listed { found.stands_for(sample, trial, trip) }
    }
  }
}

spec fn DegradingLoop.stands_for<Value: Owned>(
  self,
  sample: Str,
  trial: Trial<Value>,
  trip: RoundTrip,
) -> Bool {
  @sample == sample and @feature == trial.feature.name and every name in @converters {
    any converter in trip.converters {
      converter < trial.links.size and trial.links[converter].name == name
    }
  }
}

// Returns the narrowest loops that degrade the trial's feature. One is left out if it has all of a
// listed one's converters, as when it's the same loop entered somewhere else.
pub fn degrading<Value: Owned>(
  sample: Str,
  trial: Trial<Value>,
  trips: [RoundTrip],
) -> List<DegradingLoop> {
  claim account_for(result, sample, trial, trips)
  claim every found in result { found.shows_repeated_harm() }

  var loops = List<DegradingLoop>(), listed = List<BitSet>()
  narrowest_first =
    trips.sorted_by(trip => (BitSet.of(trip.converters).count(), trip.converters.size))
  for position, trip in narrowest_first {
    invariant listed.size == loops.size and every at, found in loops {
      found.sample == sample
        and found.feature == trial.feature.name
        and every name in found.converters {
          any converter, link in trial.links { link.name == name and listed[at].has(converter) }
        }
    }

    invariant every done in narrowest_first[..position] {
      if degrades(trial, done) {
        any found in loops { found.stands_for(sample, trial, done) }
      }
    }

    converters = BitSet.of(trip.converters)
    if listed.any(known => converters.has_all(known)) { continue }
    if trip.laps.all(at => trial.can_compare(trip.laps[0], at)) and keeps_degrading(trial, trip) {
      listed.push(converters)
      loops.push(describe(sample, trial, trip))
    }
  }

  // This saves the prover a long search.
  proof accounts_in_any_order(loops, sample, trial, narrowest_first, trips)

  loops
}

// A loop that tidies a value once and then leaves it alone isn't degrading it, and nor is one that
// flips it back and forth. Either can still be reported as a disagreement.
fn keeps_degrading<Value: Owned>(trial: Trial<Value>, trip: RoundTrip) -> Bool {
  proved require trial.may_compare_all(trip.laps)
  claim result == degrades(trial, trip)

  RoundTrip { converters: lap, laps } = trip
  if laps.size < 3 { return false }
  (start, once, last) = (laps[0], laps[1], laps[laps.size - 1])

  // A drift may wrap round to its start again, as an hour of the day does.
  at_first = trial.compare_laps(lap, start, once)
  if at_first.agrees {
    return laps[2..].any(at => not trial.compare_laps(lap, start, at).agrees)
  }

  in_all = trial.compare_laps(lap, start, last)
  if in_all.agrees { return false }

  went_on_changing =
    not trial.compare_laps(lap, once, last).agrees and not trial.differs_from_itself(once)
  went_on_changing and in_all.distance >= at_first.distance and not only_cycles(trial, trip)
}

// A noisy drift may come back near its start too, but then it goes on to end somewhere new.
fn only_cycles<Value: Owned>(trial: Trial<Value>, trip: RoundTrip) -> Bool {
  proved require trial.may_compare_all(trip.laps), trip.laps.size >= 2
  claim result == is_cycle(trial, trip)

  RoundTrip { converters: lap, laps } = trip
  last = laps[laps.size - 1]
  reached = laps.find_where(at => trial.compare_laps(lap, at, last).agrees) else return false
  comes_back(trial, trip, 0, reached) or comes_back(trial, trip, 1, reached)
}

// Whether some lap from `earliest` on brings back the value at `left`, after moving away from it.
fn comes_back<Value: Owned>(
  trial: Trial<Value>,
  trip: RoundTrip,
  left: Size,
  earliest: Size,
) -> Bool {
  proved require trial.may_compare_all(trip.laps), left < trip.laps.size
  claim result == any back in earliest..trip.laps.size { brings_back(trial, trip, left, back) }

  RoundTrip { converters: lap, laps } = trip
  var has_left = false
  for later in left + 1..laps.size {
    invariant has_left
      == any away in left + 1..later { trial.laps_differ(lap, laps[left], laps[away]) }

    agrees = trial.compare_laps(lap, laps[left], laps[later]).agrees
    if agrees and has_left and later >= earliest { return true }
    if not agrees { has_left = true }
  }

  false
}

fn describe<Value: Owned>(sample: Str, trial: Trial<Value>, trip: RoundTrip) -> DegradingLoop {
  proved require trial.may_compare_all(trip.laps)
  claim if degrades(trial, trip) { result.shows_repeated_harm() }

  start = trip.laps[0]
  gaps = trip.laps[1..].map(at => trial.compare_laps(trip.converters, start, at))
  last = gaps.find_last_where(gap => not gap.agrees) else panic("some lap was beyond the margin")
  DegradingLoop {
    sample,
    feature: trial.feature.name,
    entry: routes.names(trial.links, trial.outcomes[start].route),
    format: trial.outcomes[start].format,
    converters: routes.names(trial.links, trip.converters),
    distances: gaps[..=last].map(gap => gap.distance),
    margin: trial.feature.loop_margin(trip.converters),
  }
}
