// A feature's allowances, and the margins that they add up to.

part of trials

pub type Allowance = F64 where it.is_finite() and it >= 0.0

// A converter that declared no allowance has one of 0.
pub fn Feature.allowance(self, converter: Size) -> Allowance { @allowances.get(converter) else 0.0 }

pub fn Feature.has_allowances(self) -> Bool { not @allowances.is_empty() }

pub fn Feature.allow(edit self, converter: Size, allowance: Allowance) {
  proved require @is_measured()
  claim @has_allowed(old self, converter, allowance)

  @allowances.grow_to(converter + 1, 0.0)
  @allowances[converter] = allowance
}

// Whether one converter now has this allowance, and nothing else has changed.
pub spec fn Feature.has_allowed(
  self,
  before: Feature<Value>,
  converter: Size,
  amount: F64,
) -> Bool {
  @name == before.name
    and identical(@comparison, before.comparison)
    and @tolerance == before.tolerance
    and every other: Size {
      @allowance(other) == if other == converter { amount } else { before.allowance(other) }
    }
}

// Returns how far apart the results of two routes may be. The steps that they share at the start
// don't count, since both got the same value from them.
fn Feature.margin(self, first: [Size], second: [Size]) -> F64 {
  claim result == @tolerance + @allowed_between(first, second)
  claim result >= @tolerance and (@has_allowances() or result == @tolerance)

  if not @has_allowances() { return @tolerance }
  shared = routes.shared_steps(first, second)
  proof @parts_at(first, second, shared)

  // Each route has its own total, so that the rounding is the same whichever comes first.
  @tolerance + (@total_allowance(first[shared..]) + @total_allowance(second[shared..]))
}

// Returns how far apart any two laps of a loop may be. Rounding only loses something once, so the
// allowances of one lap have to do for all of them.
pub fn Feature.loop_margin(self, lap: [Size]) -> F64 {
  claim result == @tolerance + @allowed_on(lap)
  claim result >= @tolerance and (@has_allowances() or result == @tolerance)

  @tolerance + @total_allowance(lap)
}

fn Feature.total_allowance(self, steps: [Size]) -> F64 {
  claim result == @allowed_on(steps)

  var total = 0.0
  for at, converter in steps {
    invariant total == @allowed_on(steps[..at])

    total += @allowance(converter)
  }

  total
}
