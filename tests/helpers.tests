// What the tests share, whatever kind of value they convert.

import converters { Report }

// An honest converter.
pub fn unchanged<Value: Owned + Copy>(value: Value) -> Value { value }

// Words each explanation, and checks that the summary has just those lines for its suspects.
pub fn explanations(report: Report) -> List<Text> {
  lines = report.explanations.map(explanation => {
    explanation.suspects.map(suspect => either_of(suspect.converters)).join(" and ")
  })

  summary = report.summary(max_items: lines.size)
  (_, rest) = summary.cut_text("Suspects, likeliest first:\n")
  (section, _) = (rest else "").cut_text("\n\n")
  expect section.lines().map(line => Text(line.trim())) == lines
  lines
}

fn either_of(names: [Text]) -> Text {
  if names is [only] { only } else { "({names.join(" or ")})" }
}

// Words each route in a ranking, with how well it preserved the feature.
pub fn ranked(report: Report, feature: Str, source: Str, target: Str) -> List<Text> {
  report.ranked_routes(feature, source, target)
    .map(route => "{route.converters.join(" ")} {route.preservation}")
}
