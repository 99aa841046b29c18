// Words a report for a person to read.

import printf

import ./disagreements { Disagreement, Promise }
import ./explanations { Explanation }
import ./loops { DegradingLoop }
import ./rankings { Ranking }
import ./report { RejectedRoute, Report }

pub fn summarize(report: Report, max_items: Size) -> Text {
  pairs = report.compared_pairs.with_noun("pair")
  [
    "Compared {pairs} of routes, and {report.disagreeing_pairs.with_commas()} disagreed.\n",
    section("Suspects, likeliest first", report.explanations, max_items, explanation_line),
    note_on_suspects(report),
    section("Disagreements", report.disagreements, max_items, found => {
      disagreement_line(found, Scale.of(report, found.feature))
    }),
    section("Loops that keep degrading a value", report.loops, max_items, found => {
      loop_line(found, Scale.of(report, found.feature))
    }),
    section("Rejections", report.rejections, max_items, rejection_line),
    section("Untested converters", report.untested, max_items, name => name),
    section("Untested promises", overlooked_promises(report), max_items, promise_line),
    section("Best routes", report.rankings, max_items, ranking => {
      ranking_line(ranking, Scale.of(report, ranking.feature))
    }),
  ].join("")
}

fn section<Item>(title: Str, items: [Item], max_items: Size, line: fn(Item) -> Text) -> Text {
  if items.is_empty() { return "" }

  var text = "\n{title}:\n"
  for item in items.first_items(max_items) { text.add("  {line(item)}\n") }
  if items.size > max_items {
    text.add("  ... and {(items.size - max_items).with_commas()} more\n")
  }

  text
}

fn note_on_suspects(report: Report) -> Text {
  if report.trusted_disagreement is some(found) {
    names = found.involved.join(", ")
    "\nNo suspects, because a disagreement involves only trusted converters:\n  {names}\n"
  } else if report.explanations.any(explanation => explanation.is_guess) {
    "\nThat's one guess, given because no explanation fits the limit on suspects.\n"
  } else {
    ""
  }
}

// An untested converter has its own line, which goes for all of its promises.
fn overlooked_promises(report: Report) -> List<Promise> {
  untested = Set.of(report.untested)
  report.untested_promises.filter(promise => not untested.has(promise.converter))
}

fn route_text(converters: [Text]) -> Text {
  if converters.is_empty() { "the sample" } else { "[{converters.join(", ")}]" }
}

fn number_text(distance: F64) -> Text { printf.format_double(distance, 'g', 4) }

// What a line has to know about its feature, to word a distance and a margin.
data Scale { is_measured: Bool, tolerance: F64? }

fn Scale.of(report: Report, feature: Str) -> Scale {
  Scale {
    is_measured: report.measured_features.has(feature),
    tolerance: report.tolerances.get(feature),
  }
}

// A margin goes without saying unless allowances have widened it.
fn Scale.margin_text(self, margin: F64) -> Text {
  is_widened = @tolerance is some(tolerance) and margin > tolerance
  if is_widened { ", where {number_text(margin)} is allowed" } else { "" }
}

fn explanation_line(explanation: Explanation) -> Text {
  explanation.suspects
    .map(suspect => {
      if suspect.converters is [only] { only } else { "({suspect.converters.join(" or ")})" }
    })
    .join(" and ")
}

fn disagreement_line(found: Disagreement, scale: Scale) -> Text {
  routes = "{route_text(found.first)} and {route_text(found.second)}"
  amount = if scale.is_measured { " by {number_text(found.distance)}" } else { "" }
  "{found.sample}, {found.feature}: {routes} differ{amount}{scale.margin_text(found.margin)}"
}

fn loop_line(found: DegradingLoop, scale: Scale) -> Text {
  entry = if found.entry.is_empty() { "" } else { " after {route_text(found.entry)}" }
  laps = found.distances.size
  (first, last) = (number_text(found.distances[0]), number_text(found.distances[laps - 1]))
  harm = if scale.is_measured {
    "is off by {first} after one lap, and by {last} after {laps}"
  } else {
    "goes on changing it after the first of {laps} laps"
  }

  lap = route_text(found.converters)
  "{found.sample}, {found.feature}: {lap}{entry} {harm}{scale.margin_text(found.margin)}"
}

fn rejection_line(found: RejectedRoute) -> Text {
  "{found.sample}: {route_text(found.converters)} failed: {found.reason}"
}

fn promise_line(promise: Promise) -> Text { "{promise.converter}: {promise.feature}" }

fn ranking_line(ranking: Ranking, scale: Scale) -> Text {
  best = ranking.routes[0]
  verdict: Text = match best.preservation {
    :kept(distance) if distance > 0.0 => "kept it, to within {number_text(distance)}"
    :kept(_) => "kept it"
    :unknown => "couldn't be measured"
    :changed(distance) if scale.is_measured => "came back off by {number_text(distance)}"
    :changed(_) => "came back changed"
  }

  "{ranking.feature}, {ranking.source} to {ranking.target}: {route_text(best.converters)} {verdict}"
}
