// Compares every two routes that meet, and keeps the disagreements that say something new.

part proofs/disagreements

import bitset { BitSet }

import ./routes
import ./subsets { SubsetIndex }
import ./trials { Involvement, Trial }

// Two routes took one sample to the same format, both promised to keep a feature, and their results
// differ in it. A route is the names of its converters. The first is never the longer one, and if
// it's empty then it stands for the sample itself.
pub data Disagreement {
  sample: Text,
  feature: Text,
  format: Text,
  first: List<Text>,
  second: List<Text>,
  distance: F64,

  // The most that the distance could have been: the tolerance, plus the allowance of each step that
  // either route took after they parted. It's 0 in an exact feature.
  margin: F64 = 0.0,

  // The converters that ran after the two routes parted, in the order that they were added. Both
  // routes had the same value until then, so one of these broke its promise. But the harm may be
  // older if either route has ever come back and disagreed with the sample, or if each result
  // differs even from itself, as NaN does. Then it's all of both routes' converters.
  involved: List<Text>,
}

// Whether each disagreement in a trial is listed, or one is that involves no other converters.
pub spec fn account_for<Value: Owned>(
  listed: [Disagreement],
  sample: Str,
  trial: Trial<Value>,
) -> Bool {
  opaque
  every first in 0..trial.outcomes.size {
    every second in 0..trial.outcomes.size {
      if trial.disagree(first, second) {
        any found in listed {
          found.sample == sample
            and found.feature == trial.feature.name
            and trial.involves_all(first, second, found.involved)
        }
      }
    }
  }
}

// A converter, and a feature that it didn't declare it may lose.
pub data Promise { converter: Text, feature: Text }

// What comparing routes has shown so far.
pub type Evidence {
  pub readonly disagreements: List<Disagreement> = [],

  // For each converter in a disagreement, how often it was seen to work on that sample and feature.
  pub readonly agreements: Map<Text, Int> = Map(),

  // The promises that are in a disagreement, or were ever seen to be kept.
  pub readonly tested: Set<Promise> = Set(),

  pub readonly compared_pairs: Int = 0,
  pub readonly disagreeing_pairs: Int = 0,
}

// Whether two converters are in just the same disagreements, and as many agreements speak for each.
pub spec fn Evidence.treats_alike(self, a: Text, b: Text) -> Bool {
  @agreements.get(a) == @agreements.get(b)
    and every found in @disagreements { found.involved.has(a) == found.involved.has(b) }
}

// Whether a promise counts as tested, though nothing has disagreed.
pub spec fn Evidence.clears(self, converter: Text, feature: Text) -> Bool {
  @disagreements.size == 0 and @tested.has(Promise { converter, feature })
}

pub fn Evidence.new() -> Evidence { Evidence {} }

// Two of a trial's outcomes that disagree. If it's listed, it becomes a Disagreement.
data Clash { first: Size, second: Size, distance: F64, involved: BitSet }

pub fn Evidence.gather<Value: Owned>(edit self, sample: Str, trial: Trial<Value>) {
  proved require routes.have_unique_names(trial.links)
  claim account_for(@disagreements, sample, trial)
  claim (old @disagreements).is_prefix_of(@disagreements)
  claim every a, first in trial.links {
    every b, second in trial.links {
      if trial.confounds(a, b) and (old self).treats_alike(first.name, second.name) {
        @treats_alike(first.name, second.name)
      }
    }
  }

  claim every converter, link in trial.links {
    every feature: Text {
      if @clears(link.name, feature) and not (old self).clears(link.name, feature) {
        feature == trial.feature.name and trial.speaks_for(converter)
      }
    }
  }

  Comparisons { clashes: seen, tally, pairs, disagreeing_pairs, .. } = compare_all(trial)
  clashes = narrowest(seen)
  @compared_pairs += pairs
  @disagreeing_pairs += disagreeing_pairs
  @disagreements.append(describe_all(sample, trial, clashes))
  proof listed_by_clashes(@disagreements, sample, trial, clashes)

  for converter, link in trial.links {
    invariant every at, other in trial.links {
      if at < converter and clashes.any(clash => clash.involved.has(at)) {
        @agreements.get(other.name) is some(total)
          and total == ((old @agreements).get(other.name) else 0) + tally.agreements[at]
      } else {
        @agreements.get(other.name) == (old @agreements).get(other.name)
      }
    }

    agreements = tally.agreements[converter]
    is_involved = clashes.any(clash => clash.involved.has(converter))
    if is_involved or agreements > 0 {
      @tested.add(Promise { converter: link.name, feature: trial.feature.name })
    }

    // A fault may only show on some values, so working on other samples is no defense.
    if is_involved { @agreements.get_or_insert(link.name, 0) += agreements }
  }
}

// What the pairs of one trial's outcomes have shown.
data Comparisons {
  involvement: Involvement,
  clashes: List<Clash> = [],
  index: SubsetIndex = SubsetIndex.new(),
  tally: Tally,
  pairs: Int = 0,
  disagreeing_pairs: Int = 0,
}

fn compare_all<Value: Owned>(trial: Trial<Value>) -> Comparisons {
  claim result.is_even_handed(trial) and result.tally.is_earned(trial)
  claim every first in 0..trial.outcomes.size {
    every second in 0..trial.outcomes.size { stand_for_pair(result.clashes, trial, first, second) }
  }

  var comparisons = Comparisons {
    involvement: Involvement.new(trial),
    tally: Tally.new(trial.links.size),
  }

  points = trial.meeting_points()
  for at, point in points {
    invariant every done in points[..at] { stand_for_point(comparisons.clashes, trial, done) }

    comparisons.add_point(trial, point)
  }

  comparisons
}

// Agreement within a tolerance isn't transitive, so no pair can be inferred from the others.
fn Comparisons.add_point<Value: Owned>(edit self, trial: Trial<Value>, point: [Size]) {
  proved require @involvement.is_of(trial)
  proved require trial.may_compare_all(point), @is_even_handed(trial), @tally.is_earned(trial)
  claim @is_even_handed(trial) and @tally.is_earned(trial)
  claim stand_for_point(@clashes, trial, point)
  claim stand_for(@clashes, old @clashes)

  for position, second in point {
    for earlier, first in point[..position] {
      invariant every done in point[..earlier] {
        stand_for_pair(@clashes, trial, done, second)
          and stand_for_pair(@clashes, trial, second, done)
      }

      @add_pair(trial, first, second)
    }
  }
}

fn Comparisons.add_pair<Value: Owned>(edit self, trial: Trial<Value>, first: Size, second: Size) {
  proved require @involvement.is_of(trial)
  proved require trial.may_compare(first, second), @is_even_handed(trial), @tally.is_earned(trial)
  claim @is_even_handed(trial) and @tally.is_earned(trial)
  claim stand_for_pair(@clashes, trial, first, second)
    and stand_for_pair(@clashes, trial, second, first)
  claim stand_for(@clashes, old @clashes)

  first_route = trial.outcomes[first].route
  second_route = trial.outcomes[second].route
  gap = trial.compare(first, second)
  proof trials.margin_ignores_order(trial, first, second)
  prove trial.differs(first, second) == not gap.agrees
  prove if trial.differs(second, first) { not gap.agrees }

  @pairs += 1
  if gap.agrees {
    @tally.add_agreement(first_route, second_route)
  } else {
    @disagreeing_pairs += 1
    involved = @involvement.between(trial, first, second)
    keep_if_new(edit @clashes, edit @index, Clash {
      first,
      second,
      distance: gap.distance,
      involved,
    })
  }
}

// Counts the agreements that speak for each converter. `surplus` is all zeros between calls, and is
// only kept so that each of millions of pairs needn't allocate it.
type Tally { agreements: List<Int>, surplus: List<Int> }
  claim @surplus.size == @agreements.size and every extra in @surplus { extra == 0 }

fn Tally.new(converter_count: Size) -> Tally {
  Tally { agreements: List.filled(converter_count, 0), surplus: List.filled(converter_count, 0) }
}

// An agreement speaks for a converter if one route uses it more often than the other. If they use
// it equally, it may have made the same mistake on both.
fn Tally.add_agreement(edit self, first: [Size], second: [Size]) {
  claim @agreements.size == old @agreements.size and every converter, count in old @agreements {
    is_uneven = first.count(step => step == converter) != second.count(step => step == converter)
    @agreements[converter] == count + if is_uneven { 1 } else { 0 }
  }

  add_uses(edit @surplus, first, 1)
  add_uses(edit @surplus, second, -1)
  credit_surplus(edit @agreements, edit @surplus, first)
  credit_surplus(edit @agreements, edit @surplus, second)
}

inline fn add_uses(edit surplus: List<Int>, route: [Size], sign: Int) {
  for at, converter in route {
    invariant surplus.size == old surplus.size and every other, extra in old surplus {
      surplus[other] == extra + sign * route[..at].count(step => step == other)
    }

    surplus[converter] += sign
  }
}

// Counts an agreement for each of a route's converters that has a surplus, and clears that.
inline fn credit_surplus(edit agreements: List<Int>, edit surplus: List<Int>, route: [Size]) {
  proved require agreements.size == surplus.size

  for at, converter in route {
    invariant every other, extra in old surplus {
      is_cleared = extra != 0 and route[..at].count(step => step == other) > 0
      surplus[other] == (if is_cleared { 0 } else { extra })
        and agreements[other] == (old agreements)[other] + if is_cleared { 1 } else { 0 }
    }

    if replace(edit surplus[converter], 0) != 0 { agreements[converter] += 1 }
  }
}

// One fault spoils every longer route that goes through it. A clash that involves all of another
// one's converters adds nothing, since whatever explains the narrow one explains it too.
fn keep_if_new(edit clashes: List<Clash>, edit index: SubsetIndex, take found: Clash) {
  claim stand_for(clashes, old clashes) and stand_for(clashes, [old found])
  claim every kept in clashes {
    identical(kept, old found) or any known in old clashes { identical(kept, known) }
  }

  // The index only proposes a narrower clash, so no slip in it could lose this one.
  converters = found.involved.list()
  if index.find_within(converters) is some(at) and found.involved.has_all(clashes[at].involved) {
    return
  }

  index.add(converters, clashes.size)
  clashes.push(found)
}

// Leaves out the clashes that a later one made needless, and puts the narrowest first.
fn narrowest(clashes: [Clash]) -> List<Clash> {
  claim stand_for(result, clashes)
  claim every kept in result {
    any known in clashes { identical(kept, known) }
  }

  var kept = List<Clash>(), index = SubsetIndex.new()
  for clash in clashes.sorted_by(clash => clash.involved.count()) {
    keep_if_new(edit kept, edit index, clash)
  }

  kept
}

// Returns the clashes as a user sees them.
fn describe_all<Value: Owned>(
  sample: Str,
  trial: Trial<Value>,
  clashes: [Clash],
) -> List<Disagreement> {
  claim every found in result {
    any clash in clashes { found.describes(sample, trial, clash) }
  }

  claim every clash in clashes {
    any found in result { found.describes(sample, trial, clash) }
  }

  clashes.map(clash => describe(sample, trial, clash))
}

fn describe<Value: Owned>(sample: Str, trial: Trial<Value>, clash: Clash) -> Disagreement {
  claim result.describes(sample, trial, clash)

  Disagreement {
    sample,
    feature: trial.feature.name,
    format: trial.outcomes[clash.first].format,
    first: routes.names(trial.links, trial.outcomes[clash.first].route),
    second: routes.names(trial.links, trial.outcomes[clash.second].route),
    distance: clash.distance,
    margin: trial.margin(clash.first, clash.second),
    involved: routes.names(trial.links, clash.involved.list()),
  }
}
