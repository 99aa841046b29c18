// Two laws about comparing, and then the terms and lemmas that only the proofs about margins need.

part of trials

// Neither whether two outcomes agree nor how far apart they are depends on which comes first.
pub proof fn order_is_ignored<Value: Owned>(trial: Trial<Value>, first: Size, second: Size) {
  require trial.may_compare(first, second)
  claim identical(trial.compare(first, second), trial.compare(second, first))

  margin_ignores_order(trial, first, second)
}

// An allowance excuses nothing unless it's in this feature, and its converter ran after the two
// routes parted.
pub proof fn other_allowances_excuse_nothing<Value: Owned>(
  feature: Feature<Value>,
  first: [Size],
  second: [Size],
) {
  require every converter: Size {
    if routes.runs_after_parting(first, second, converter) { feature.allowance(converter) == 0.0 }
  }

  claim feature.margin(first, second) == feature.tolerance

  spec shared = routes.shared_steps(first, second)
  feature.parts_at(first, second, shared)
  prove every at in shared..first.size { routes.runs_after_parting(first, second, first[at]) }
  prove every at in shared..second.size { routes.runs_after_parting(first, second, second[at]) }
  prove feature.allowed_on(first[shared..]) == 0.0
  prove feature.allowed_on(second[shared..]) == 0.0
  prove feature.allowed_between(first, second) == 0.0
}

// The allowances of some steps, added up in order.
spec fn Feature.allowed_on(self, steps: [Size]) -> F64 {
  claim result >= 0.0
  claim if every step in steps { @allowance(step) == 0.0 } { result == 0.0 }

  last = steps.last() else return 0.0
  @allowed_on(steps[..steps.size - 1]) + @allowance(last)
}

// The allowances of the steps that either of two routes took after they parted.
spec fn Feature.allowed_between(self, first: [Size], second: [Size]) -> F64 {
  claim result >= 0.0
  claim if not @has_allowances() { result == 0.0 }

  if first.size > 0 and second.size > 0 and first[0] == second[0] {
    return @allowed_between(first[1..], second[1..])
  }

  @allowed_on(first) + @allowed_on(second)
}

proof fn Feature.parts_at(self, first: [Size], second: [Size], shared: Int) {
  require 0 <= shared <= min(first.size, second.size)
  require every at in 0..shared { first[at] == second[at] }
  require shared == min(first.size, second.size) or first[shared] != second[shared]
  claim @allowed_between(first, second)
    == @allowed_on(first[shared..]) + @allowed_on(second[shared..])

  if shared > 0 { @parts_at(first[1..], second[1..], shared - 1) }
}

proof fn Feature.allows_either_order(self, first: [Size], second: [Size]) {
  claim @allowed_between(first, second) == @allowed_between(second, first)

  if first.size > 0 and second.size > 0 { @allows_either_order(first[1..], second[1..]) }
}

pub proof fn margin_ignores_order<Value: Owned>(trial: Trial<Value>, first: Size, second: Size) {
  require first < trial.outcomes.size, second < trial.outcomes.size
  claim trial.margin(first, second) == trial.margin(second, first)

  trial.feature.allows_either_order(trial.outcomes[first].route, trial.outcomes[second].route)
}
