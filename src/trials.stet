// The only module that calls the user's comparison functions, so that it alone has to see that a
// feature is compared only across routes that promise to keep it.

part proofs/trials

import ./routes { Link, Outcome }

pub type Comparison<Value: Owned> =
  | exact(fn(Value, Value) -> Bool)
  | measured(fn(Value, Value) -> F64)

// Something about a value that converters ought to keep.
pub type Feature<Value: Owned> {
  pub readonly name: Text,
  comparison: Comparison<Value>,
  pub readonly tolerance: F64,

  // The most that one conversion may change it, by the converter's position. The list ends at the
  // last converter that declared an allowance.
  allowances: List<Allowance> = [],
}
  where tolerance.is_finite()
    and tolerance >= 0.0
    and (comparison is :measured(_) or (tolerance == 0.0 and allowances.is_empty()))

pub type Allowance = F64 where it.is_finite() and it >= 0.0

pub fn Feature.new(
  name: Str,
  take comparison: Comparison<Value>,
  tolerance: F64,
) -> Feature<Value> {
  claim every converter: Size { result.allowance(converter) == 0.0 }

  Feature { name, comparison, tolerance }
}

pub fn Feature.is_measured(self) -> Bool { @comparison is :measured(_) }

// A converter that declared no allowance has one of 0.
pub fn Feature.allowance(self, converter: Size) -> Allowance { @allowances.get(converter) else 0.0 }

pub fn Feature.has_allowances(self) -> Bool { not @allowances.is_empty() }

pub fn Feature.allow(edit self, converter: Size, allowance: Allowance) {
  proved require @is_measured()
  claim @has_allowed(old self, converter, allowance)

  @allowances.grow_to(converter + 1, 0.0)
  @allowances[converter] = allowance
}

// Whether one converter now has this allowance, and nothing else has changed.
pub spec fn Feature.has_allowed(
  self,
  before: Feature<Value>,
  converter: Size,
  amount: F64,
) -> Bool {
  @name == before.name
    and identical(@comparison, before.comparison)
    and @tolerance == before.tolerance
    and every other: Size {
      @allowance(other) == if other == converter { amount } else { before.allowance(other) }
    }
}

// Returns how far apart the results of two routes may be. The steps that they share at the start
// don't count, since both got the same value from them.
fn Feature.margin(self, first: [Size], second: [Size]) -> F64 {
  claim result == @tolerance + @allowed_between(first, second)
  claim result >= @tolerance and (@has_allowances() or result == @tolerance)

  if not @has_allowances() { return @tolerance }
  shared = routes.shared_steps(first, second)
  proof @parts_at(first, second, shared)

  // Each route has its own total, so that the rounding is the same whichever comes first.
  @tolerance + (@total_allowance(first[shared..]) + @total_allowance(second[shared..]))
}

// An allowance excuses nothing unless it's in this feature, and its converter ran after the two
// routes parted.
pub proof fn other_allowances_excuse_nothing<Value: Owned>(
  feature: Feature<Value>,
  first: [Size],
  second: [Size],
) {
  require every converter: Size {
    if routes.involves(first, second, converter) { feature.allowance(converter) == 0.0 }
  }

  claim feature.margin(first, second) == feature.tolerance

  spec shared = routes.shared_steps(first, second)
  feature.parts_at(first, second, shared)
  prove every at in shared..first.size { routes.involves(first, second, first[at]) }
  prove every at in shared..second.size { routes.involves(first, second, second[at]) }
  prove feature.allowed_on(first[shared..]) == 0.0
  prove feature.allowed_on(second[shared..]) == 0.0
  prove feature.allowed_between(first, second) == 0.0
}

// Returns how far apart any two laps of a loop may be. Rounding only loses something once, so the
// allowances of one lap have to do for all of them.
pub fn Feature.loop_margin(self, lap: [Size]) -> F64 {
  claim result == @tolerance + @allowed_on(lap)
  claim result >= @tolerance and (@has_allowances() or result == @tolerance)

  @tolerance + @total_allowance(lap)
}

fn Feature.total_allowance(self, steps: [Size]) -> F64 {
  claim result == @allowed_on(steps)

  var total = 0.0
  for at, converter in steps {
    invariant total == @allowed_on(steps[..at])

    total += @allowance(converter)
  }

  total
}

// Whether the user's comparison says that two values agree, in both orders.
pub spec fn Feature.accepts(self, a: Value, b: Value, margin: F64) -> Bool {
  match @comparison {
    :exact(is_same) => is_same(a, b) and is_same(b, a)
    :measured(measure) => is_within(measure(a, b), margin) and is_within(measure(b, a), margin)
  }
}

spec fn is_within(distance: F64, margin: F64) -> Bool {
  distance.is_finite() and -margin <= distance <= margin
}

// A sample has been through no converter, so it may be compared with itself in any feature.
pub fn Feature.accepts_itself(self, sample: Value) -> Bool {
  claim result == @accepts(sample, sample, @tolerance)

  @distance(sample, sample) <= @tolerance
}

// How far apart two values are in one feature, and whether that's near enough.
pub data Gap { distance: F64, agrees: Bool }

// One sample's outcomes, seen through one feature. An outcome is named by its position.
pub data Trial<Value: Owned> {
  links: [Link],
  outcomes: [Outcome<Value>],
  feature: read Feature<Value>,
}

// Whether an outcome exists, and no converter on the way to it may lose the feature.
pub spec fn Trial.promises(self, at: Int) -> Bool {
  0 <= at < @outcomes.size and every converter in @outcomes[at].route {
    converter < @links.size and not @links[converter].may_lose.has(@feature.name)
  }
}

pub spec fn Trial.may_compare(self, first: Int, second: Int) -> Bool {
  @promises(first) and @promises(second) and @outcomes[first].format == @outcomes[second].format
}

pub spec fn Trial.may_compare_all(self, positions: [Size]) -> Bool {
  every at in positions { @may_compare(positions[0], at) }
}

// Whether two outcomes may be compared, and differ.
pub spec fn Trial.differs(self, first: Int, second: Int) -> Bool {
  @may_compare(first, second)
    and @compare(first, second) returns _
    and not @compare(first, second).agrees
}

// The same for two laps of a loop, whose converters are `lap`.
pub spec fn Trial.laps_differ(self, lap: [Size], first: Int, second: Int) -> Bool {
  @may_compare(first, second)
    and @compare_laps(lap, first, second) returns _
    and not @compare_laps(lap, first, second).agrees
}

pub spec fn Trial.disagree(self, first: Int, second: Int) -> Bool {
  first != second and @differs(first, second)
}

// Whether an outcome disagrees with the sample, or was made from one that's spoiled.
pub spec fn Trial.is_spoiled(self, at: Int) -> Bool {
  decreases max(at, 0)

  0 <= at < @outcomes.size
    and (@disagree(0, at)
      or (@outcomes[at].parent is some(parent) and parent < at and @is_spoiled(parent)))
}

pub spec fn Trial.are_spoiled(self, spoiled: [Bool]) -> Bool {
  every at, is_spoiled in spoiled { is_spoiled == @is_spoiled(at) }
}

// Whether two routes may already have had a bad value when they parted.
spec fn Trial.may_share_harm(self, first: Int, second: Int) -> Bool {
  @is_spoiled(first) or @is_spoiled(second) or (@differs(first, first) and @differs(second, second))
}

// Whether a converter could be why two outcomes differ. It ran after their routes parted, or
// anywhere on them if the harm may be older than that.
pub spec fn Trial.involves(self, first: Int, second: Int, converter: Int) -> Bool {
  0 <= first < @outcomes.size
    and 0 <= second < @outcomes.size
    and if @may_share_harm(first, second) {
      any step in @outcomes[first].route + @outcomes[second].route { step == converter }
    } else {
      routes.involves(@outcomes[first].route, @outcomes[second].route, converter)
    }
}

// Whether each of the named converters could be why two outcomes differ.
pub spec fn Trial.involves_all(self, first: Int, second: Int, names: [Text]) -> Bool {
  every name in names {
    any converter, link in @links { link.name == name and @involves(first, second, converter) }
  }
}

// Whether comparing two outcomes says something about a converter. If they agree, it speaks for one
// that the two routes use a different number of times. If not, it casts doubt on those involved.
pub spec fn Trial.bears_on(self, first: Int, second: Int, converter: Int) -> Bool {
  @may_compare(first, second)
    and if @differs(first, second) {
      @involves(first, second, converter)
    } else {
      @outcomes[first].route.count(step => step == converter)
        != @outcomes[second].route.count(step => step == converter)
    }
}

// Whether two outcomes agree, though their routes use a converter a different number of times.
pub spec fn Trial.speaks_for(self, converter: Int) -> Bool {
  any first in 0..@outcomes.size {
    any second in 0..@outcomes.size {
      @bears_on(first, second, converter) and not @differs(first, second)
    }
  }
}

// Whether each comparison says the same about two converters.
pub spec fn Trial.confounds(self, a: Int, b: Int) -> Bool {
  opaque
  every first in 0..@outcomes.size {
    every second in 0..@outcomes.size { @bears_on(first, second, a) == @bears_on(first, second, b) }
  }
}

pub fn Trial.can_compare(self, first: Size, second: Size) -> Bool {
  claim result == @may_compare(first, second)

  @outcomes[first].format == @outcomes[second].format
    and @is_promised(first)
    and @is_promised(second)
}

fn Trial.is_promised(self, at: Size) -> Bool {
  claim result == @promises(at)

  @outcomes[at].route.all(converter => not @links[converter].may_lose.has(@feature.name))
}

// Returns the outcomes that may be compared with each other, as one list for each format, with the
// shortest routes first.
pub fn Trial.meeting_points(self) -> List<List<Size>> {
  claim every point in result { @may_compare_all(point) }

  // Nothing but a declared loss of this very feature keeps two routes to one format apart.
  claim every first in 0..@outcomes.size {
    every second in 0..@outcomes.size {
      if @may_compare(first, second) {
        any point in result { point.has(first) and point.has(second) }
      }
    }
  }

  var promised = List<Size>()
  for at in 0..@outcomes.size {
    invariant every earlier in promised { @promises(earlier) }

    if @is_promised(at) { promised.push(at) }
  }

  promised.sort_by(at => @outcomes[at].route.size)
  by_format = promised.group_by(at => @outcomes[at].format[..])
  points = by_format.values()

  // Each list has only promised outcomes of one format. Without this the proof takes a longer
  // search than an importer's `stet prove` makes.
  prove every format, point in by_format {
    point.size > 0 and every at in point { promised.has(at) and @outcomes[at].format == format }
  }

  // So any of them may be compared with the first.
  prove every _, point in by_format { @may_compare_all(point) }

  // Sorting loses no outcome, and then each is in the list for its format.
  prove every at in 0..@outcomes.size {
    if @promises(at) { promised.has(at) }
  }

  prove every at in promised {
    by_format.get(@outcomes[at].format[..]) is some(point) and point.has(at) and points.has(point)
  }

  points
}

// Returns, for each outcome, whether its route has at any point come back to the sample's format
// and disagreed with the sample.
pub fn Trial.spoiled(self) -> List<Bool> {
  claim @are_spoiled(result)

  var spoiled = List<Bool>()
  for at, outcome in @outcomes {
    was_spoiled = outcome.parent is some(parent) and spoiled[parent]
    spoiled.push(was_spoiled or (at > 0 and @can_compare(0, at) and not @compare(0, at).agrees))
  }

  spoiled
}

pub fn Trial.margin(self, first: Size, second: Size) -> F64 {
  @feature.margin(@outcomes[first].route, @outcomes[second].route)
}

// This runs for each of millions of pairs, and is too long to be inlined unasked.
pub inline fn Trial.compare(self, first: Size, second: Size) -> Gap {
  proved require @may_compare(first, second)
  claim result.agrees == @feature.accepts(
    @outcomes[first].value,
    @outcomes[second].value,
    @feature.margin(@outcomes[first].route, @outcomes[second].route),
  )

  @feature.gap(@outcomes[first].value, @outcomes[second].value, @margin(first, second))
}

pub fn Trial.compare_laps(self, lap: [Size], first: Size, second: Size) -> Gap {
  proved require @may_compare(first, second)
  claim result.agrees
    == @feature.accepts(@outcomes[first].value, @outcomes[second].value, @feature.loop_margin(lap))

  @feature.gap(@outcomes[first].value, @outcomes[second].value, @feature.loop_margin(lap))
}

// Neither whether two outcomes agree nor how far apart they are depends on which comes first.
pub proof fn order_is_ignored<Value: Owned>(trial: Trial<Value>, first: Size, second: Size) {
  require trial.may_compare(first, second)
  claim identical(trial.compare(first, second), trial.compare(second, first))

  margin_ignores_order(trial, first, second)
}

// Whether a value differs even from itself, as NaN does. Then its differing from a later value
// doesn't show that anything changed it.
pub fn Trial.differs_from_itself(self, at: Size) -> Bool {
  proved require @promises(at)
  claim result == @differs(at, at)

  not @compare(at, at).agrees
}

fn Feature.gap(self, a: Value, b: Value, margin: F64) -> Gap {
  proved require margin >= 0.0, @is_measured() or margin == 0.0
  claim result.agrees == @accepts(a, b, margin)

  distance = @distance(a, b)

  // Large allowances can add up to an infinite margin.
  Gap { distance, agrees: distance <= margin and distance.is_finite() }
}

// A comparison may be one-sided, as "how much smaller" is, so the worse of the two orders counts.
fn Feature.distance(self, a: Value, b: Value) -> F64 {
  match @comparison {
    :exact(is_same) => if is_same(a, b) and is_same(b, a) { 0.0 } else { 1.0 }
    :measured(measure) => max(magnitude(measure(a, b)), magnitude(measure(b, a)))
  }
}

// A broken converter often makes NaN, and a plain subtraction is negative half of the time. Neither
// may pass for a small distance.
fn magnitude(distance: F64) -> F64 {
  if distance.is_nan() { F64.infinity() } else { distance.abs() }
}
