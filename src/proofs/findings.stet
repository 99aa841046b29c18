// The terms that only the proofs about gathering findings need.

part of findings

spec fn trial_of<Value: Owned>(
  tree: Tree<Value>,
  links: [Link],
  feature: Feature<Value>,
) -> Trial<Value> {
  Trial { links, outcomes: tree.outcomes, feature }
}

// Whether it has gained what one sample showed in these features, and lost nothing.
pub spec fn Findings.has_added<Value: Owned>(
  self,
  before: Findings,
  sample: Str,
  tree: Tree<Value>,
  links: [Link],
  features: [Feature<Value>],
) -> Bool {
  before.evidence.disagreements.is_prefix_of(@evidence.disagreements)
    and before.loops.is_prefix_of(@loops)
    and (every feature in features {
      disagreements.account_for(@evidence.disagreements, sample, trial_of(tree, links, feature))
    })
    and (every feature in features {
      loops.account_for(@loops, sample, trial_of(tree, links, feature), tree.round_trips)
    })
    and @stays_even_handed(before, tree, links, features)
    and @clears_only_kept(before, tree, links, features)
}

// Whether two converters are still treated alike, unless the sample told them apart.
spec fn Findings.stays_even_handed<Value: Owned>(
  self,
  before: Findings,
  tree: Tree<Value>,
  links: [Link],
  features: [Feature<Value>],
) -> Bool {
  every a, first in links {
    every b, second in links {
      if before.evidence.treats_alike(first.name, second.name)
          and every feature in features { trial_of(tree, links, feature).confounds(a, b) } {
        @evidence.treats_alike(first.name, second.name)
      }
    }
  }
}

// Whether each promise that has newly been cleared was seen to be kept on this sample.
spec fn Findings.clears_only_kept<Value: Owned>(
  self,
  before: Findings,
  tree: Tree<Value>,
  links: [Link],
  features: [Feature<Value>],
) -> Bool {
  every converter, link in links {
    every name: Text {
      if @evidence.clears(link.name, name) and not before.evidence.clears(link.name, name) {
        any feature in features {
          feature.name == name and trial_of(tree, links, feature).speaks_for(converter)
        }
      }
    }
  }
}
