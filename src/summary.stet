// Words a report for a person to read.

import printf

import ./disagreements { Disagreement }
import ./loops { DegradingLoop }
import ./rankings { Ranking }
import ./report { RejectedRoute, Report }
import ./suspects { Explanation }

pub fn summarize(report: Report, max_items: Size) -> Text {
  pairs = report.compared_pairs.with_noun("pair")
  [
    "Compared {pairs} of routes, and {report.disagreeing_pairs.with_commas()} disagreed.\n",
    section("Suspects, likeliest first", report.explanations, max_items, explanation_line),
    section("Disagreements", report.disagreements, max_items, disagreement_line),
    section("Loops that keep degrading a value", report.loops, max_items, loop_line),
    section("Rejections", report.rejections, max_items, rejection_line),
    section("Untested converters", report.untested, max_items, name => name),
    section("Best routes", report.rankings, max_items, ranking_line),
  ].join("")
}

fn section<Item>(title: Str, items: [Item], max_items: Size, line: fn(Item) -> Text) -> Text {
  if items.is_empty() { return "" }

  var text = "\n{title}:\n"
  for item in items.first_items(max_items) { text.add("  {line(item)}\n") }
  if items.size > max_items {
    text.add("  ... and {(items.size - max_items).with_commas()} more\n")
  }

  text
}

fn route_text(converters: [Text]) -> Text {
  if converters.is_empty() { "the sample" } else { "[{converters.join(", ")}]" }
}

fn number_text(distance: F64) -> Text { printf.format_double(distance, 'g', 3) }

fn explanation_line(explanation: Explanation) -> Text {
  explanation.suspects
    .map(suspect => {
      if suspect.converters is [only] { only } else { "({suspect.converters.join(" or ")})" }
    })
    .join(" and ")
}

fn disagreement_line(found: Disagreement) -> Text {
  routes = "{route_text(found.first)} and {route_text(found.second)}"
  "{found.sample}, {found.feature}: {routes} differ by {number_text(found.distance)}"
}

fn loop_line(found: DegradingLoop) -> Text {
  entry = if found.entry.is_empty() { "" } else { " after {route_text(found.entry)}" }
  (first, last) = (found.distances[0], found.distances[found.distances.size - 1])
  harm = "{number_text(first)} after one lap, and {number_text(last)} after {found.distances.size}"
  "{found.sample}, {found.feature}: {route_text(found.converters)}{entry} is off by {harm}"
}

fn rejection_line(found: RejectedRoute) -> Text {
  "{found.sample}: {route_text(found.converters)} failed: {found.reason}"
}

fn ranking_line(ranking: Ranking) -> Text {
  best = ranking.routes[0]
  verdict: Text = match best.preservation {
    :kept(distance) => "kept it, to within {number_text(distance)}"
    :unknown => "couldn't be measured"
    :changed(distance) => "came back off by {number_text(distance)}"
  }

  "{ranking.feature}, {ranking.source} to {ranking.target}: {route_text(best.converters)} {verdict}"
}
