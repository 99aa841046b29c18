// Says which converters a disagreement involves, first as a rule and then as code.

part of trials

// Whether an outcome disagrees with the sample, or was made from one that's spoiled.
spec fn Trial.is_spoiled(self, at: Int) -> Bool {
  decreases max(at, 0)

  0 <= at < @outcomes.size
    and (@disagree(0, at)
      or (@outcomes[at].parent is some(parent) and parent < at and @is_spoiled(parent)))
}

// Whether two routes may already have had a bad value when they parted.
spec fn Trial.may_share_harm(self, first: Int, second: Int) -> Bool {
  @is_spoiled(first) or @is_spoiled(second) or (@differs(first, first) and @differs(second, second))
}

// Whether a converter could be why two outcomes differ. It ran after their routes parted, or
// anywhere on them if the harm may be older than that.
pub spec fn Trial.involves(self, first: Int, second: Int, converter: Int) -> Bool {
  0 <= first < @outcomes.size
    and 0 <= second < @outcomes.size
    and if @may_share_harm(first, second) {
      any step in @outcomes[first].route + @outcomes[second].route { step == converter }
    } else {
      routes.runs_after_parting(@outcomes[first].route, @outcomes[second].route, converter)
    }
}

// Whether each of the named converters could be why two outcomes differ.
pub spec fn Trial.involves_all(self, first: Int, second: Int, names: [Text]) -> Bool {
  every name in names {
    any converter, link in @links { link.name == name and @involves(first, second, converter) }
  }
}

// Whether each of a trial's outcomes is spoiled. Each is in many pairs, so that's worked out once.
pub type Involvement { spoiled: List<Bool> }

pub spec fn Involvement.is_of<Value: Owned>(self, trial: Trial<Value>) -> Bool {
  every at, is_spoiled in @spoiled { is_spoiled == trial.is_spoiled(at) }
}

// Unless this is inlined, the loop over pairs that follows it takes about 1% more instructions.
pub inline fn Involvement.new<Value: Owned>(trial: Trial<Value>) -> Involvement {
  claim result.is_of(trial)

  var spoiled = List<Bool>()
  for at, outcome in trial.outcomes {
    was_spoiled = outcome.parent is some(parent) and spoiled[parent]
    spoiled.push(
      was_spoiled or (at > 0 and trial.can_compare(0, at) and not trial.compare(0, at).agrees)
    )
  }

  Involvement { spoiled }
}

// Returns the converters that could be why two outcomes differ.
pub fn Involvement.between<Value: Owned>(
  self,
  trial: Trial<Value>,
  first: Size,
  second: Size,
) -> BitSet {
  proved require @is_of(trial), trial.may_compare(first, second)
  claim every converter: Int {
    result.has(converter) == trial.involves(first, second, converter)
  }

  // Sound converters may differ over a bad value that was made before the routes parted.
  may_share_harm = @spoiled[first]
    or @spoiled[second]
    or (trial.differs_from_itself(first) and trial.differs_from_itself(second))
  converters_of(trial.outcomes[first].route, trial.outcomes[second].route, may_share_harm)
}

// Returns the converters of two routes, with or without the steps that they share at the start.
fn converters_of(first: [Size], second: [Size], with_shared: Bool) -> BitSet {
  claim every converter: Int {
    result.has(converter)
      == if with_shared {
        any step in first + second { step == converter }
      } else {
        routes.runs_after_parting(first, second, converter)
      }
  }

  // Laps of a loop share hundreds of steps, so those are only taken from one of the routes.
  shared = routes.shared_steps(first, second)
  start = if with_shared { 0 } else { shared }
  var converters = BitSet.of(second[start..])
  for converter in first[shared..] { converters.add(converter) }
  prove every converter: Int {
    converters.has(converter)
      == ((any at in start..second.size { second[at] == converter })
        or any at in shared..first.size { first[at] == converter })
  }

  converters
}
