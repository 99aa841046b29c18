// What a check found.

import ./disagreements { Disagreement }
import ./loops { DegradingLoop }
import ./rankings { Ranking, RatedRoute }
import ./suspects { Explanation }

pub data Report {
  // For each sample and feature, the narrowest disagreements. One is left out only if it involves
  // every converter that a listed one does.
  disagreements: List<Disagreement>,

  // For each sample and feature, the narrowest loops that keep degrading it.
  loops: List<DegradingLoop>,

  // The sets of converters that would explain all of the disagreements, likeliest first.
  explanations: List<Explanation>,

  // For each feature, the routes from a sample's format to each format that they reached.
  rankings: List<Ranking>,

  // The converters that no comparison said anything about. They need another route to be compared
  // with, a sample that reaches them, or a longer limit.
  untested: List<Text>,

  // How many pairs of routes were compared, and how many of them disagreed, listed or not. A pair
  // counts once for each sample and feature.
  compared_pairs: Int,
  disagreeing_pairs: Int,
}

// Returns the routes between two formats that promise a feature, with the one that preserved it
// best first. It's empty if no sample in `source` reached `target` by such a route.
pub fn Report.ranked_routes(self, feature: Str, source: Str, target: Str) -> [RatedRoute] {
  from self

  ranking = @rankings.first_where(each => {
    each.feature == feature and each.source == source and each.target == target
  }) else return []

  ranking.routes
}
