// Defines the terms in the claims on a Network's calls. Nothing here runs.

part of converters

// Whether there's one more converter, which may lose just the features that it declared.
spec fn Network.has_added(
  self,
  before: Network<Value>,
  name: Str,
  source: Str,
  target: Str,
  may_lose: [Str],
) -> Bool {
  @converters.last() is some(added)
    and identical(@converters[..@converters.size - 1], before.converters)
    and added.link.name == name
    and added.link.source == source
    and added.link.target == target
    and added.link.may_lose.size == may_lose.size
    and every at, feature in may_lose { added.link.may_lose[at] == feature }
}

// Whether a converter promises a measured feature, and has no allowance in it yet.
spec fn Network.may_allow(self, name: Str, feature_name: Str) -> Bool {
  any at, converter in @converters {
    converter.link.name == name
      and not converter.link.may_lose.has(feature_name)
      and any feature in @features {
        feature.name == feature_name and feature.is_measured() and feature.allowance(at) == 0.0
      }
  }
}

// Whether one converter now has this allowance in one feature, and nothing else has changed.
spec fn Network.has_allowed(
  self,
  before: Network<Value>,
  name: Str,
  feature_name: Str,
  amount: F64,
) -> Bool {
  identical(@converters, before.converters)
    and identical(@samples, before.samples)
    and identical(@trusted, before.trusted)
    and @features.size == before.features.size
    and every position, feature in before.features {
      if feature.name == feature_name {
        any at, converter in @converters {
          converter.link.name == name and @features[position].has_allowed(feature, at, amount)
        }
      } else {
        identical(@features[position], feature)
      }
    }
}

// Whether each sample agrees with itself in every feature.
spec fn Network.has_sound_samples(self) -> Bool {
  every _, sample in @samples {
    every feature in @features {
      feature.accepts(sample.value, sample.value, feature.tolerance)
    }
  }
}

spec fn Network.trial(self, tree: Tree<Value>, feature: Feature<Value>) -> Trial<Value> {
  Trial { links: @converters.map(converter => converter.link), outcomes: tree.outcomes, feature }
}

// Whether each sample was sent along every route within the search, and none beyond the limit.
spec fn Network.sent_every_sample(self, max_length: Int, search_length: Int) -> Bool {
  (every name, _ in @samples { Network.send(sample: name) returned _ })
    and @sent_within(max_length, search_length)
}

spec fn Network.sent_within(self, max_length: Int, search_length: Int) -> Bool {
  links = @converters.map(converter => converter.link)
  every Network<Value>.send(_, name) returned tree {
    @samples.get(name) is some(sample)
      and tree.follows(links, sample.format)
      and tree.has_tried_all(links, sample.format, min(search_length, max_length))
      and tree.fits(max_length)
  }
}

spec fn Network.lists_all_observed(self, listed: [Disagreement]) -> Bool {
  every Network<Value>.send(_, sample) returned tree {
    every feature in @features {
      disagreements.account_for(listed, sample, @trial(tree, feature))
    }
  }
}

// Whether the report accounts for every two results that disagreed, whether or not it lists them.
spec fn Network.explains_all_observed(self, found: Report) -> Bool {
  every Network<Value>.send(_, sample) returned tree {
    every feature in @features {
      report.accounts_for(found, @trusted, sample, @trial(tree, feature))
    }
  }
}

// Whether each comparison, in any sample and feature, said the same about two converters.
spec fn Network.confounded(self, a: Int, b: Int) -> Bool {
  every Network<Value>.send returned tree {
    every feature in @features { @trial(tree, feature).confounds(a, b) }
  }
}

spec fn Network.is_even_handed(self, evidence: Evidence) -> Bool {
  every a, first in @converters {
    every b, second in @converters {
      not @confounded(a, b) or evidence.treats_alike(first.link.name, second.link.name)
    }
  }
}

// Whether no suspect has just one of two converters that no comparison told apart.
spec fn Network.groups_all_confounded(self, found: Report) -> Bool {
  every a, first in @converters {
    every b, second in @converters {
      not @confounded(a, b)
        or explanations.keep_together(found.explanations, first.link.name, second.link.name)
    }
  }
}

// Whether each listed loop's distances show repeated harm, and the list accounts for every round
// trip that degraded a value.
spec fn Network.lists_all_degrading(self, listed: [DegradingLoop]) -> Bool {
  (every found in listed { found.shows_repeated_harm() })
    and every Network<Value>.send(_, sample) returned tree {
      every feature in @features {
        loops.account_for(listed, sample, @trial(tree, feature), tree.round_trips)
      }
    }
}

// Whether an agreement, on some sample, spoke for a converter in this very feature.
spec fn Network.saw_kept(self, converter: Int, feature: Feature<Value>) -> Bool {
  any Network<Value>.send returned tree { @trial(tree, feature).speaks_for(converter) }
}

spec fn Network.saw_every_promise_kept(self) -> Bool {
  every at, converter in @converters {
    every feature in @features {
      converter.link.may_lose.has(feature.name) or @saw_kept(at, feature)
    }
  }
}

spec fn Network.clears_only_kept(self, evidence: Evidence) -> Bool {
  every at, converter in @converters {
    every feature in @features {
      not evidence.clears(converter.link.name, feature.name) or @saw_kept(at, feature)
    }
  }
}

// Whether the findings miss nothing in the trees so far, and make no more of them than they show.
spec fn Network.is_true_to_trees(self, found: Findings) -> Bool {
  @lists_all_observed(found.evidence.disagreements)
    and @lists_all_degrading(found.loops)
    and @is_even_handed(found.evidence)
    and @clears_only_kept(found.evidence)
}
