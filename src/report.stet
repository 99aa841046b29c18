// What a check found.

import ./disagreements { Disagreement, Promise }
import ./explanations { Explanation }
import ./loops { DegradingLoop }
import ./rankings { Ranking, RatedRoute }
import ./routes { DeadEnd, Link }
import ./summary { summarize }
import ./trials { Trial }
import ./trust

pub data Report {
  // For each sample and feature, the narrowest disagreements. One is left out only if it involves
  // every converter that a listed one does.
  disagreements: List<Disagreement>,

  // For each sample and feature, the narrowest loops that keep degrading it.
  loops: List<DegradingLoop>,

  // The sets of converters that would explain all of the disagreements, likeliest first. None needs
  // a trusted converter to be at fault, so there are none if a disagreement involves no other.
  explanations: List<Explanation>,

  // The first listed disagreement that involves only trusted converters, if there is one.
  trusted_disagreement: Disagreement? = none,

  // For each feature, the routes from a sample's format to each format that they reached.
  rankings: List<Ranking>,

  // For each sample, the first route on which a converter rejected it for each reason.
  rejections: List<RejectedRoute>,

  // The converters that are in no listed disagreement, and were never seen to work. They need
  // another route to be compared with, a sample that reaches them unspoiled, or a longer limit.
  untested: List<Text>,

  // The promises whose converter is untested in that feature, by converter and then by feature.
  untested_promises: List<Promise>,

  // The features that have a distance. For any other, a distance is 0 for the same and 1 otherwise.
  measured_features: List<Text>,

  // Each feature's tolerance, which is 0 if it's exact.
  tolerances: Map<Text, F64> = Map(),

  // How many pairs of routes were compared, and how many of them disagreed, listed or not. A pair
  // counts once for each sample and feature.
  compared_pairs: Int,
  disagreeing_pairs: Int,
}

// Whether there's an explanation just when one is due, and each touches all of the disagreements.
pub spec fn Report.is_explained(self, trusted: Set<Text>) -> Bool {
  (@explanations.size > 0) == trust.can_explain(@disagreements, trusted)
    and every explanation in @explanations {
      every disagreement in @disagreements { explanation.touches(disagreement.involved) }
    }
}

// Whether disagreements never go unexplained without a reason, and a reason that's given is true.
pub spec fn Report.says_why_unexplained(self, trusted: Set<Text>) -> Bool {
  found = @trusted_disagreement else return @disagreements.size == 0 or @explanations.size > 0
  @explanations.size == 0
    and (any listed in @disagreements { identical(listed, found) })
    and every name in found.involved { trusted.has(name) }
}

// Whether each disagreement in a trial is listed or has a narrower one listed for it, and every
// explanation touches it.
pub spec fn accounts_for<Value: Owned>(
  report: Report,
  trusted: Set<Text>,
  sample: Str,
  trial: Trial<Value>,
) -> Bool {
  opaque
  disagreements.account_for(report.disagreements, sample, trial)
    and every first in 0..trial.outcomes.size {
      every second in 0..trial.outcomes.size {
        if trial.disagree(first, second) {
          (report.explanations.size > 0 or not trust.can_explain(report.disagreements, trusted))
            and every explanation in report.explanations {
              any suspect in explanation.suspects {
                suspect.converters.size > 0
                  and trial.involves_all(first, second, suspect.converters)
              }
            }
        }
      }
    }
}

// Whatever touches a listed disagreement touches all those that it stands for.
pub proof fn explained_by_listed<Value: Owned>(
  report: Report,
  trusted: Set<Text>,
  sample: Str,
  trial: Trial<Value>,
) {
  about accounts_for
  claim if report.is_explained(trusted)
      and disagreements.account_for(report.disagreements, sample, trial) {
    accounts_for(report, trusted, sample, trial)
  }
}

// A route whose last converter rejected what it was given.
pub data RejectedRoute { sample: Text, converters: List<Text>, reason: Text }

pub fn rejected_routes(sample: Str, links: [Link], dead_ends: [DeadEnd]) -> List<RejectedRoute> {
  dead_ends.group_by(end => (end.route[end.route.size - 1], end.reason)).map((_, alike) => {
    RejectedRoute {
      sample,
      converters: routes.names(links, alike[0].route),
      reason: alike[0].reason,
    }
  })
}

// Whether every converter and every promise was tested, and nothing disagreed, was rejected or went
// on degrading.
pub fn Report.is_clean(self) -> Bool {
  claim if @loops.size > 0 { not result }
  claim if @disagreements.size > 0 { not result }

  @disagreements.is_empty()
    and @loops.is_empty()
    and @rejections.is_empty()
    and @untested.is_empty()
    and @untested_promises.is_empty()
}

// Returns the routes between two formats that promise a feature, with the one that preserved it
// best first. It's empty if no sample in `source` reached `target` by such a route.
pub fn Report.ranked_routes(self, feature: Str, source: Str, target: Str) -> [RatedRoute] {
  from self

  ranking = @rankings.first_where(each => {
    each.feature == feature and each.source == source and each.target == target
  }) else return []

  ranking.routes
}

// Returns lines for a person to read, with the first `max_items` of each kind of finding and a
// count of the rest.
pub fn Report.summary(self, max_items: Size = 5) -> Text { summarize(self, max_items) }
