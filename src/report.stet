// What a check found.

import ./disagreements { Disagreement }
import ./loops { DegradingLoop }
import ./suspects { Explanation }

pub data Report {
  // For each sample and feature, the narrowest disagreements. One is left out only if it involves
  // every converter that a listed one does.
  disagreements: List<Disagreement>,

  // For each sample and feature, the narrowest loops that keep degrading it.
  loops: List<DegradingLoop>,

  // The sets of converters that would explain all of the disagreements, likeliest first.
  explanations: List<Explanation>,

  // The converters that no comparison said anything about. They need another route to be compared
  // with, a sample that reaches them, or a longer limit.
  untested: List<Text>,

  // How many pairs of routes were compared, and how many of them disagreed, listed or not. A pair
  // counts once for each sample and feature.
  compared_pairs: Int,
  disagreeing_pairs: Int,
}
