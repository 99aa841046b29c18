// Gathers what each sample showed, and makes a report of it all.

part proofs/findings

import ./disagreements { Evidence, Promise }
import ./explanations { explain }
import ./loops { DegradingLoop }
import ./rankings { Ratings }
import ./report { RejectedRoute, Report }
import ./routes { Link, Tree }
import ./trials { Feature, Trial }
import ./trust

// What the samples so far have shown.
pub type Findings {
  pub readonly evidence: Evidence = Evidence.new(),
  pub readonly loops: List<DegradingLoop> = [],
  ratings: Ratings = Ratings.new(),
  rejections: List<RejectedRoute> = [],
}
  claim every found in @loops { found.shows_repeated_harm() }

pub fn Findings.new() -> Findings { Findings {} }

// Adds all that became of one sample.
pub fn Findings.add_sample<Value: Owned>(
  edit self,
  sample: Str,
  tree: Tree<Value>,
  links: [Link],
  features: [Feature<Value>],
) {
  proved require routes.have_unique_names(links)
  claim @has_added(old self, sample, tree, links, features)

  @rejections.append(report.rejected_routes(sample, links, tree.dead_ends))
  for at, feature in features {
    invariant @has_added(old self, sample, tree, links, features[..at])

    trial = Trial { links, outcomes: tree.outcomes, feature }
    @evidence.gather(sample, trial)
    @ratings.gather(trial)
    @loops.append(loops.degrading(sample, trial, tree.round_trips))
  }
}

pub fn Findings.into_report<Value: Owned>(
  take self,
  links: [Link],
  features: [Feature<Value>],
  trusted: Set<Text>,
  max_suspects: Int,
) -> Report {
  listed = @evidence.disagreements
  Report {
    disagreements: listed,
    loops: @loops,
    explanations: explain(listed, @evidence.agreements, trusted, max_suspects),
    trusted_disagreement: trust.first_among_trusted(listed, trusted),
    rankings: @ratings.rankings(listed),
    rejections: @rejections,
    untested: untested_converters(links, features, @evidence.tested),
    untested_promises: untested_promises(links, features, @evidence.tested),
    measured_features: features
      .filter(feature => feature.is_measured())
      .map(feature => feature.name),
    tolerances: Map.of(features, feature => (feature.name, feature.tolerance)),
    compared_pairs: @evidence.compared_pairs,
    disagreeing_pairs: @evidence.disagreeing_pairs,
  }
}

fn untested_converters<Value: Owned>(
  links: [Link],
  features: [Feature<Value>],
  tested: Set<Promise>,
) -> List<Text> {
  links
    .filter(link => not promises_of(link, features).any(promise => tested.has(promise)))
    .map(link => link.name)
}

fn untested_promises<Value: Owned>(
  links: [Link],
  features: [Feature<Value>],
  tested: Set<Promise>,
) -> List<Promise> {
  claim every link in links {
    every feature in features {
      promise = Promise { converter: link.name, feature: feature.name }
      link.may_lose.has(feature.name) or tested.has(promise) or result.has(promise)
    }
  }

  links.flat_map(link => promises_of(link, features)).filter(promise => not tested.has(promise))
}

fn promises_of<Value: Owned>(link: Link, features: [Feature<Value>]) -> List<Promise> {
  claim every feature in features {
    link.may_lose.has(feature.name)
      or result.has(Promise { converter: link.name, feature: feature.name })
  }

  features
    .filter(feature => not link.may_lose.has(feature.name))
    .map(feature => Promise { converter: link.name, feature: feature.name })
}
