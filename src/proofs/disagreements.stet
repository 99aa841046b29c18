// The terms and lemmas that only the proofs about comparing routes need.

part of disagreements

// Listing more disagreements loses none.
pub proof fn still_account_for<Value: Owned>(
  listed: [Disagreement],
  more: [Disagreement],
  sample: Str,
  trial: Trial<Value>,
) {
  about account_for(listed, sample, trial), listed.is_prefix_of(more)
  claim if account_for(listed, sample, trial) and listed.is_prefix_of(more) {
    account_for(more, sample, trial)
  }
}

// Whether any converters that touch all of the clashes in `kept` must touch all in `seen` too.
spec fn stand_for(kept: [Clash], seen: [Clash]) -> Bool {
  every wide in seen {
    any narrow in kept {
      every converter: Int {
        if narrow.involved.has(converter) { wide.involved.has(converter) }
      }
    }
  }
}

// Whether each of its converters could be why two outcomes differ.
spec fn Clash.is_within<Value: Owned>(self, trial: Trial<Value>, first: Int, second: Int) -> Bool {
  every converter: Int {
    if @involved.has(converter) { trial.involves(first, second, converter) }
  }
}

// Whether two outcomes agree, or one of the clashes stands for their disagreement.
spec fn stand_for_pair<Value: Owned>(
  clashes: [Clash],
  trial: Trial<Value>,
  first: Int,
  second: Int,
) -> Bool {
  not trial.disagree(first, second)
    or any clash in clashes { clash.is_within(trial, first, second) }
}

spec fn stand_for_point<Value: Owned>(
  clashes: [Clash],
  trial: Trial<Value>,
  point: [Size],
) -> Bool {
  every first in point {
    every second in point { stand_for_pair(clashes, trial, first, second) }
  }
}

// Whether converters that the trial can't tell apart have been treated alike.
spec fn Comparisons.is_even_handed<Value: Owned>(self, trial: Trial<Value>) -> Bool {
  @tally.agreements.size == trial.links.size and every a in 0..trial.links.size {
    every b in 0..trial.links.size {
      if trial.confounds(a, b) {
        @tally.agreements[a] == @tally.agreements[b]
          and every clash in @clashes { clash.involved.has(a) == clash.involved.has(b) }
      }
    }
  }
}

// Whether no converter is credited with an agreement unless one speaks for it.
spec fn Tally.is_earned<Value: Owned>(self, trial: Trial<Value>) -> Bool {
  every converter, count in @agreements { count <= 0 or trial.speaks_for(converter) }
}

// Whether it names this sample and feature, and just the clash's converters.
spec fn Disagreement.describes<Value: Owned>(
  self,
  sample: Str,
  trial: Trial<Value>,
  clash: Clash,
) -> Bool {
  @sample == sample
    and @feature == trial.feature.name
    and (every name in @involved {
      any converter, link in trial.links { link.name == name and clash.involved.has(converter) }
    })
    and every converter, link in trial.links {
      if clash.involved.has(converter) { @involved.has(link.name) }
    }
}

proof fn listed_by_clashes<Value: Owned>(
  listed: [Disagreement],
  sample: Str,
  trial: Trial<Value>,
  clashes: [Clash],
) {
  require every clash in clashes {
    any found in listed { found.describes(sample, trial, clash) }
  }

  require every first in 0..trial.outcomes.size {
    every second in 0..trial.outcomes.size { stand_for_pair(clashes, trial, first, second) }
  }

  claim account_for(listed, sample, trial)
}
