// A feature, and how far apart two values are in it. This is a part and not a module, so that `gap`
// and `distance` stay private, and others can only compare two values through a Trial.

part of trials

pub type Comparison<Value: Owned> =
  | exact(fn(Value, Value) -> Bool)
  | measured(fn(Value, Value) -> F64)

// Something about a value that converters ought to keep.
pub type Feature<Value: Owned> {
  pub readonly name: Text,
  comparison: Comparison<Value>,
  pub readonly tolerance: F64,

  // The most that one conversion may change it, by the converter's position. The list ends at the
  // last converter that declared an allowance.
  allowances: List<Allowance> = [],
}
  where tolerance.is_finite()
    and tolerance >= 0.0
    and (comparison is :measured(_) or (tolerance == 0.0 and allowances.is_empty()))

pub fn Feature.new(
  name: Str,
  take comparison: Comparison<Value>,
  tolerance: F64,
) -> Feature<Value> {
  claim every converter: Size { result.allowance(converter) == 0.0 }

  Feature { name, comparison, tolerance }
}

pub fn Feature.is_measured(self) -> Bool { @comparison is :measured(_) }

// Whether the user's comparison says that two values agree, in both orders.
pub spec fn Feature.accepts(self, a: Value, b: Value, margin: F64) -> Bool {
  match @comparison {
    :exact(is_same) => is_same(a, b) and is_same(b, a)
    :measured(measure) => is_within(measure(a, b), margin) and is_within(measure(b, a), margin)
  }
}

spec fn is_within(distance: F64, margin: F64) -> Bool {
  distance.is_finite() and -margin <= distance <= margin
}

// A sample has been through no converter, so it may be compared with itself in any feature.
pub fn Feature.accepts_itself(self, sample: Value) -> Bool {
  claim result == @accepts(sample, sample, @tolerance)

  @distance(sample, sample) <= @tolerance
}

// How far apart two values are in one feature, and whether that's near enough.
pub data Gap { distance: F64, agrees: Bool }

fn Feature.gap(self, a: Value, b: Value, margin: F64) -> Gap {
  proved require margin >= 0.0, @is_measured() or margin == 0.0
  claim result.agrees == @accepts(a, b, margin)

  distance = @distance(a, b)

  // Large allowances can add up to an infinite margin.
  Gap { distance, agrees: distance <= margin and distance.is_finite() }
}

// A comparison may be one-sided, as "how much smaller" is, so the worse of the two orders counts.
fn Feature.distance(self, a: Value, b: Value) -> F64 {
  match @comparison {
    :exact(is_same) => if is_same(a, b) and is_same(b, a) { 0.0 } else { 1.0 }
    :measured(measure) => max(magnitude(measure(a, b)), magnitude(measure(b, a)))
  }
}

// A broken converter often makes NaN, and a plain subtraction is negative half of the time. Neither
// may pass for a small distance.
fn magnitude(distance: F64) -> F64 {
  if distance.is_nan() { F64.infinity() } else { distance.abs() }
}
