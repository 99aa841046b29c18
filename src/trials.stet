// The only module that calls the user's comparison functions, so that it alone has to see that a
// feature is compared only across routes that promise to keep it.

import ./routes { Link, Outcome }

pub type Comparison<Value: Owned> =
  | exact(fn(Value, Value) -> Bool)
  | measured(fn(Value, Value) -> F64)

// Something about a value that converters ought to keep.
pub type Feature<Value: Owned> {
  pub readonly name: Text,
  comparison: Comparison<Value>,
  tolerance: F64,
}

pub fn Feature.new(
  name: Str,
  take comparison: Comparison<Value>,
  tolerance: F64,
) -> Feature<Value> {
  Feature { name, comparison, tolerance }
}

// How far apart two values are in one feature, and whether that's near enough.
pub data Gap { distance: F64, agrees: Bool }

// One sample's outcomes, seen through one feature. An outcome is named by its position.
pub data Trial<Value: Owned> {
  links: [Link],
  outcomes: [Outcome<Value>],
  feature: read Feature<Value>,
}

// Whether every converter on the way to an outcome promises to keep the feature.
pub fn Trial.is_promised(self, at: Size) -> Bool {
  @outcomes[at].route.all(converter => not @links[converter].may_lose.has(@feature.name))
}

// Returns the outcomes that may be compared with each other, as one list for each format, with the
// shortest routes first.
pub fn Trial.meeting_points(self) -> List<List<Size>> {
  var by_format = Map<Str, List<Size>>()
  for at, outcome in @outcomes {
    if @is_promised(at) { by_format.get_or_insert(outcome.format, []).push(at) }
  }

  by_format.map((_, point) => point.sorted_by(at => @outcomes[at].route.size))
}

pub fn Trial.compare(self, first: Size, second: Size) -> Gap {
  require @is_promised(first) and @is_promised(second)
  require @outcomes[first].format == @outcomes[second].format

  distance = @feature.distance(@outcomes[first].value, @outcomes[second].value)
  Gap { distance, agrees: distance <= @feature.tolerance }
}

fn Feature.distance(self, a: Value, b: Value) -> F64 {
  match @comparison {
    :exact(is_same) => if is_same(a, b) { 0.0 } else { 1.0 }
    :measured(measure) => {
      // A broken converter often makes NaN, and a plain subtraction is negative half of the time.
      // Neither may pass for a small distance.
      distance = measure(a, b)
      if distance.is_nan() { F64.infinity() } else { distance.abs() }
    }
  }
}
