// Checks that the random networks are varied enough for the other tests here to mean something.

import ./plain
import ./scenarios {
  Scenario, check, random_scenario, scenario_count, strict_count, trusting_scenario,
}

test "the random networks have all the kinds of finding that the other tests look at" {
  reports = List.filled_by(strict_count, seed => check(random_scenario(seed)))
  expect reports.count(report => report.is_clean()) >= 5
  expect reports.count(report => {
    report.untested_promises.any(promise => not report.untested.has(promise.converter))
  }) >= 20

  expect reports.count(report => report.disagreements.any(found => {
    Set.of(found.involved) != Set.of(plain.parted(found.first, found.second))
  })) >= 5

  expect reports.count(report => report.loops.size > 0) >= 20
  expect reports.count(report => report.loops.any(a => report.loops.any(b => {
    (a.sample, a.feature) == (b.sample, b.feature)
      and a != b
      and a.converters.any(name => b.converters.has(name))
  }))) >= 10

  expect reports.count(report => report.rejections.size > 0) >= 5
  expect reports.count(report => report.rejections.any(a => report.rejections.any(b => {
    (a.sample, a.converters.last()) == (b.sample, b.converters.last()) and a.reason != b.reason
  }))) >= 5

  expect reports.count(report => report.rankings.any(ranking => {
    ranking.routes.any(rated => rated.samples > 1 and rated.dissent > 0)
  })) >= 20

  expect reports.count(report => report.explanations.size > 1) >= 20
  expect reports.count(report => report.explanations.any(each => each.suspects.size > 1)) >= 20
  expect reports.count(report => {
    report.explanations.any(each => each.suspects.any(suspect => suspect.converters.size > 1))
  }) >= 10

  expect reports.count(report => report.explanations.any(each => {
    each.suspects.any(suspect => suspect.converters.size > 1 and suspect.agreements > 0)
  })) >= 10
}

// Whether some ranked route's nearest way home is too rough to count.
fn could_flatter(scenario: Scenario) -> Bool {
  scenario.samples.any(sample => plain.routes(scenario, sample).any(route => {
    plain.is_direct(scenario, route)
      and plain.best_way_home(scenario, sample, "weight", route) is some(best)
      and plain.ways_home(scenario, sample, "weight", route).any(it => it.distance < best.distance)
  }))
}

test "those with allowances have the findings that only allowances make" {
  drawn = List.filled_by(scenario_count - strict_count, at => random_scenario(strict_count + at))
  reports = drawn.map(scenario => check(scenario))
  expect reports.count(report => report.disagreements.any(found => found.margin > 2.0)) >= 20
  expect reports.count(report => report.loops.any(found => found.margin > 2.0)) >= 20
  expect reports.count(report => report.loops.size > 0 and report.disagreements.is_empty()) >= 5
  expect drawn.count(scenario => could_flatter(scenario)) >= 5
}

test "those with trust lose some explanations, all of the small ones, or all that there are" {
  set_time_limit(120s)
  var fewer = 0, larger = 0, unexplained = 0, partly_trusted = 0
  for seed in 0..scenario_count {
    scenario = trusting_scenario(seed)
    (before, after) = (check(random_scenario(seed)).explanations, check(scenario).explanations)
    if 0 < after.size < before.size { fewer += 1 }
    if after.any(explanation => not before.has(explanation)) { larger += 1 }
    if after.is_empty() and not before.is_empty() { unexplained += 1 }
    if after.any(each => each.suspects.any(it => scenario.trusted.has_any(Set.of(it.converters)))) {
      partly_trusted += 1
    }
  }

  expect fewer >= 20 and larger >= 20 and unexplained >= 20 and partly_trusted >= 20
}

test "the random networks go past their search length, and some would go past their limit" {
  drawn = List.filled_by(strict_count, random_scenario)
  expect drawn.count(scenario => (scenario.search_length else 0) > scenario.max_length) >= 20
  expect drawn.count(scenario => {
    plain.routes(scenario, scenario.samples[0])
      .any(route => route.size > plain.searched_length(scenario))
  }) >= 200
}
