// Compares the package with the plain version, on random networks.

import converters { Network, Rejection, Report }

import ./plain
import ./scenarios {
  Habit, Scenario, Side, check, distance, random_scenario, scenario_count, strict_count,
  trusting_scenario,
}

// A value that says which sample it came from, and by what route.
data Tracked { sample: Size, route: List<Text> }

fn always_alike(_a: Tracked, _b: Tracked) -> Bool { true }

test "each route that's asked for costs one conversion, and no other route is tried" {
  scenario = random_scenario(each(0..scenario_count))
  var network = Network<Tracked>.new()
  network.add_feature("label", always_alike)
  for step in scenario.steps {
    may_lose = step.may_lose.filter(name => name == "label")
    network.add_external_converter(step.name, step.source, step.target, may_lose.map(it => it[..]))
  }

  for at, sample in scenario.samples {
    network.add_sample("{at}", sample.format, Tracked { sample: at, route: [] })
  }

  var tried = scenario.samples.map(_ => [List<Text>()].list())
  _ = network.check_with(scenario.max_length, (name, value) => {
    route = value.route + [name]
    tried[value.sample].push(route)
    if plain.run(scenario, scenario.samples[value.sample], route) is none {
      fail Rejection { reason: "" }
    }

    Tracked { ..value, route }
  }, scenario.search_length)

  for at, sample in scenario.samples {
    expect tried[at].sorted() == plain.routes(scenario, sample).sorted()
    expect tried[at].all(route => route.size <= scenario.max_length)
  }
}

test "the listed disagreements are real and narrowest, and stand for all the others" {
  scenario = random_scenario(each(0..scenario_count))
  (report, pairs) = (check(scenario), plain.pairs(scenario))
  bad_pairs = pairs.filter(pair => not pair.agrees)
  expect report.compared_pairs == pairs.size and report.disagreeing_pairs == bad_pairs.size

  for found in report.disagreements {
    alike = bad_pairs.filter(pair => (pair.sample, pair.feature) == (found.sample, found.feature))
    involved = Set.of(found.involved)
    expect alike.any(pair => {
      Set.of([pair.first, pair.second]) == Set.of([found.first, found.second])
        and pair.involved == involved
    })

    expect found.first.size <= found.second.size
    expect alike
      .map(pair => pair.involved)
      .all(other => other == involved or not involved.has_all(other))
  }

  expect bad_pairs.all(pair => report.disagreements.any(found => {
    (pair.sample, pair.feature) == (found.sample, found.feature)
      and pair.involved.has_all(Set.of(found.involved))
  }))
}

test "a disagreement has its routes' format, distance and margin, and follows any narrower one" {
  scenario = random_scenario(each(0..scenario_count))
  listed = check(scenario).disagreements
  for found in listed {
    sample = scenario.samples[try found.sample.to_int()]
    (first, second) =
      (try plain.run(scenario, sample, found.first), try plain.run(scenario, sample, found.second))
    expect found.format == first.format and found.distance == distance(first, second, found.feature)
    expect found.margin
      == plain.margin(scenario, found.feature, plain.parted(found.first, found.second))
    expect found.involved.is_sorted()
  }

  keys = listed.map(found => (found.sample, found.feature, found.involved.size))
  expect keys.is_sorted()
  expect Set.of(listed.map(found => (found.sample, found.feature, found.involved))).size
    == listed.size
}

test "a comparison that sees a difference in only one order gives the very same report" {
  scenario = random_scenario(each(0..scenario_count))
  report = check(scenario)
  for side in [Side.rising, :falling, :mixed] { expect check(scenario, side) == report }
}

test "the explanations are the small sets of untrusted converters, or one guess if any will do" {
  set_time_limit(120s)
  seed = each(0..scenario_count)
  scenario = each(random_scenario(seed), trusting_scenario(seed))
  (report, pairs) = (check(scenario), plain.pairs(scenario))
  expect report.explanations.all(explanation => plain.culprits(scenario, explanation).size > 0)

  expected = plain.small_explanations(scenario, pairs)
  suggested = report.explanations.flat_map(explanation => plain.culprits(scenario, explanation))
  if expected.is_empty()
      and not plain.explains([], pairs)
      and plain.explains(plain.blamable(scenario), pairs) {
    expect report.explanations.size == 1
      and suggested.all(names => plain.is_minimal_explanation(names, pairs))
    expect report.explanations[0].is_guess
    expect not suggested.any(names => plain.could_swap(scenario, names, report, pairs))
  } else {
    expect not report.explanations.any(explanation => explanation.is_guess)
    expect suggested.sorted() == expected.sorted()
  }

  expect suggested.map(names => names.size).is_sorted()
}

test "a summary with a disagreement has suspects, or else says why not" {
  scenario = trusting_scenario(each(0..scenario_count))
  report = check(scenario)
  summary = report.summary()
  among_trusted =
    report.disagreements.filter(found => plain.untrusted(scenario, found.involved) == [])
  expect report.trusted_disagreement == among_trusted.first()
  if among_trusted.first() is some(found) {
    expect summary.contains(
      "only trusted converters:\n  {found.involved.join(", ")}\n\nDisagreements:"
    )
    expect not summary.contains("Suspects")
  } else {
    expect summary.contains("Suspects") == summary.contains("Disagreements")
    expect not summary.contains("trusted")
  }
}

test "trust changes only the explanations or why there are none, and keeps those that don't need it" {
  seed = each(0..scenario_count)
  scenario = trusting_scenario(seed)
  (before, after) = (check(random_scenario(seed)), check(scenario))
  expect Report { ..after, explanations: before.explanations, trusted_disagreement: none } == before
  expect after.is_clean() == before.is_clean()

  left = before.explanations.filter(explanation => plain.culprits(scenario, explanation).size > 0)
  if left.is_empty() {
    expect after.explanations.all(each => each.suspects.size > scenario.max_suspects)
  } else {
    expect after.explanations == left
  }
}

test "converters that no comparison tells apart are in one suspect" {
  scenario = random_scenario(each(0..scenario_count))
  (report, pairs) = (check(scenario), plain.pairs(scenario))
  for suspect in report.explanations.flat_map(explanation => explanation.suspects) {
    for step in scenario.steps {
      if plain.are_confounded(step.name, suspect.converters[0], pairs) {
        expect suspect.converters.has(step.name)
      }
    }
  }
}

test "a suspect's agreements are those of each of its converters, and order the explanations" {
  scenario = random_scenario(each(0..scenario_count))
  (report, pairs) = (check(scenario), plain.pairs(scenario))
  counts =
    Map.of(scenario.steps, step => (step.name, plain.agreements_for(step.name, report, pairs)))
  for suspect in report.explanations.flat_map(explanation => explanation.suspects) {
    member = suspect.converters[0]
    expect suspect.agreements == counts[member]
    expect suspect.converters.sorted() == plain.alike(scenario, member, report, pairs)
  }

  expect report.explanations
    .map(each => (each.suspects.size, each.suspects.sum(suspect => counts[suspect.converters[0]])))
    .is_sorted()
}

test "a converter is untested if it's in no listed disagreement, and no agreement speaks for it" {
  scenario = random_scenario(each(0..scenario_count))
  (report, pairs) = (check(scenario), plain.pairs(scenario))
  expect report.untested == plain.untested(scenario, report, pairs)
  expect report.is_clean() == plain.is_clean(scenario, report, pairs)
}

test "a promise is untested if that's so of its converter in its own feature" {
  scenario = random_scenario(each(0..scenario_count))
  report = check(scenario)
  expect report.untested_promises
    == plain.untested_promises(scenario, report, plain.pairs(scenario))
}

test "a lone converter that spoils labels is always suggested by itself, and an honest network never" {
  var scenario = random_scenario(each(0..scenario_count))
  for edit step in scenario.steps {
    step.habit = match step.may_lose.first() else "" {
      "label" => :blank
      "weight" => :add_nine
      else => :honest
    }
  }

  honest = check(scenario)
  expect honest.disagreements == [] and honest.loops == [] and honest.explanations == []

  scenario.steps[0].habit = :escape
  report = check(scenario)
  expect report.disagreements.is_empty() or report.explanations.any(explanation => {
    explanation.suspects is [only] and only.converters.has("c0")
  })
}

test "a report is never clean if a lone converter breaks a promise, whatever the others may lose" {
  var scenario = random_scenario(each(0..scenario_count))
  for edit step in scenario.steps { step.habit = :honest }

  (feature, habit) = each(("label", Habit.blank), ("weight", :add_nine))
  edit culprit = scenario.steps[0]
  culprit.may_lose.retain(name => name != feature)
  culprit.habit = habit

  // Allowances in the weight could excuse or hide a fault in it.
  if feature == "weight" {
    for edit step in scenario.steps { step.allowance = 0.0 }
  }

  expect not check(scenario).is_clean()
}

// The most that a habit changes a weight, or none if it does other harm or has no limit.
fn most_change(habit: Habit) -> F64? {
  match habit {
    :honest | :picky => 0.0
    :add_one => 1.0
    :add_nine | :round_down => 9.0
    :recover => 20.0
    :blank | :escape | :rotate | :scramble | :weigh_label | :make_nan => none
  }
}

test "every disagreement involves a converter that went beyond its allowance" {
  var scenario = random_scenario(each(strict_count..scenario_count))
  for edit step in scenario.steps {
    if most_change(step.habit) is none { step.habit = :round_down }
    if not step.may_lose.has("weight") { step.allowance = try most_change(step.habit) }
  }

  expect check(scenario).disagreements == []

  scenario.steps[0].habit = :recover
  expect check(scenario).disagreements.all(found => found.involved.has("c0"))
}

test "a degrading loop really goes on doing harm after its first lap" {
  scenario = random_scenario(each(0..scenario_count))
  report = check(scenario)
  for found in report.loops {
    sample = scenario.samples[try found.sample.to_int()]
    var laps = [try plain.run(scenario, sample, found.entry)].list()
    for _ in found.distances {
      laps.push(try plain.run(scenario, try laps.last(), found.converters))
    }

    (start, once, last) = (laps[0], laps[1], laps[laps.size - 1])
    expect found.distances == laps[1..].map(item => distance(start, item, found.feature))
    expect found.entry.size + found.distances.size * found.converters.size <= scenario.max_length
    expect not plain.agree(start, last, found.feature, found.margin)
      and distance(once, last, found.feature) > 0.0
    expect not report.is_clean()
  }
}

test "the listed loops degrade a value, and stand for all the others that do" {
  scenario = random_scenario(each(0..scenario_count))
  (listed, all_loops) = (check(scenario).loops, plain.degrading_loops(scenario))
  expect all_loops.all(missed => listed.any(found => plain.stands_for(found, missed)))
  for found in listed {
    expect all_loops.has(found)
    expect listed.count(other => plain.stands_for(other, found)) == 1

    // Of the loops with just these converters, it has the shortest lap.
    expect all_loops.all(other => {
      not plain.stands_for(other, found)
        or not plain.stands_for(found, other)
        or found.converters.size <= other.converters.size
    })
  }
}

test "a route's rating is its worst sample's best way home" {
  scenario = random_scenario(each(0..scenario_count))
  for ranking in check(scenario).rankings {
    samples = scenario.samples.filter(sample => sample.format == ranking.source)
    for rated in ranking.routes {
      carried = samples.filter(sample => plain.run(scenario, sample, rated.converters) is not none)
      expect rated.samples == carried.size
      expect rated.preservation
        == plain.preservation(scenario, carried, ranking.feature, rated.converters)
    }
  }
}

test "each direct route that promises a feature is ranked once, with its rivals' dissent" {
  scenario = random_scenario(each(0..scenario_count))
  (report, pairs) = (check(scenario), plain.pairs(scenario))
  ranked = report.rankings.flat_map(ranking => {
    report.ranked_routes(ranking.feature, ranking.source, ranking.target).map(rated => {
      (ranking.feature, ranking.source, ranking.target, rated.converters, rated.dissent)
    })
  })

  expect ranked.sorted() == plain.ranked_routes(scenario, pairs).keys().sorted()
}

test "routes are ranked by standing, samples converted, distance, suspicion, dissent and length" {
  report = check(random_scenario(each(0..scenario_count)))
  for ranking in report.rankings {
    for rated in ranking.routes {
      expect plain.suspicion(rated.converters, ranking.feature, report) == rated.suspicion
    }

    expect ranking.routes.map(plain.rank).is_sorted()
  }
}

test "a rejection is listed once for each sample, converter and reason" {
  scenario = random_scenario(each(0..scenario_count))
  (listed, all_rejected) = (check(scenario).rejections, plain.rejected_routes(scenario))
  expect listed.map(plain.cause_of).sorted()
    == Set.of(all_rejected.map(plain.cause_of)).keys().sorted()
  for found in listed {
    expect all_rejected.has(found)

    // The search tries short routes first. The laps that follow it are in no such order.
    expect all_rejected.all(other => {
      plain.cause_of(other) != plain.cause_of(found)
        or other.converters.size >= min(found.converters.size, plain.searched_length(scenario) + 1)
    })
  }
}

test "the random networks have all the kinds of finding that these tests look at" {
  reports = List.filled_by(strict_count, seed => check(random_scenario(seed)))
  expect reports.count(report => report.is_clean()) >= 5
  expect reports.count(report => {
    report.untested_promises.any(promise => not report.untested.has(promise.converter))
  }) >= 20

  expect reports.count(report => report.disagreements.any(found => {
    Set.of(found.involved) != Set.of(plain.parted(found.first, found.second))
  })) >= 5

  expect reports.count(report => report.loops.size > 0) >= 20
  expect reports.count(report => report.loops.any(a => report.loops.any(b => {
    (a.sample, a.feature) == (b.sample, b.feature)
      and a != b
      and a.converters.any(name => b.converters.has(name))
  }))) >= 10

  expect reports.count(report => report.rejections.size > 0) >= 5
  expect reports.count(report => report.rejections.any(a => report.rejections.any(b => {
    (a.sample, a.converters.last()) == (b.sample, b.converters.last()) and a.reason != b.reason
  }))) >= 5

  expect reports.count(report => report.rankings.any(ranking => {
    ranking.routes.any(rated => rated.samples > 1 and rated.dissent > 0)
  })) >= 20

  expect reports.count(report => report.explanations.size > 1) >= 20
  expect reports.count(report => report.explanations.any(each => each.suspects.size > 1)) >= 20
  expect reports.count(report => {
    report.explanations.any(each => each.suspects.any(suspect => suspect.converters.size > 1))
  }) >= 10

  expect reports.count(report => report.explanations.any(each => {
    each.suspects.any(suspect => suspect.converters.size > 1 and suspect.agreements > 0)
  })) >= 10
}

// Whether some ranked route's nearest way home is too rough to count.
fn could_flatter(scenario: Scenario) -> Bool {
  scenario.samples.any(sample => plain.routes(scenario, sample).any(route => {
    plain.is_direct(scenario, route)
      and plain.best_way_home(scenario, sample, "weight", route) is some(best)
      and plain.ways_home(scenario, sample, "weight", route).any(it => it.distance < best.distance)
  }))
}

test "those with allowances have the findings that only allowances make" {
  drawn = List.filled_by(scenario_count - strict_count, at => random_scenario(strict_count + at))
  reports = drawn.map(scenario => check(scenario))
  expect reports.count(report => report.disagreements.any(found => found.margin > 2.0)) >= 20
  expect reports.count(report => report.loops.any(found => found.margin > 2.0)) >= 20
  expect reports.count(report => report.loops.size > 0 and report.disagreements.is_empty()) >= 5
  expect drawn.count(scenario => could_flatter(scenario)) >= 5
}

test "those with trust lose some explanations, all of the small ones, or all that there are" {
  set_time_limit(120s)
  var fewer = 0, larger = 0, unexplained = 0, partly_trusted = 0
  for seed in 0..scenario_count {
    scenario = trusting_scenario(seed)
    (before, after) = (check(random_scenario(seed)).explanations, check(scenario).explanations)
    if 0 < after.size < before.size { fewer += 1 }
    if after.any(explanation => not before.has(explanation)) { larger += 1 }
    if after.is_empty() and not before.is_empty() { unexplained += 1 }
    if after.any(each => each.suspects.any(it => scenario.trusted.has_any(Set.of(it.converters)))) {
      partly_trusted += 1
    }
  }

  expect fewer >= 20 and larger >= 20 and unexplained >= 20 and partly_trusted >= 20
}

test "the random networks go past their search length, and some would go past their limit" {
  drawn = List.filled_by(strict_count, random_scenario)
  expect drawn.count(scenario => (scenario.search_length else 0) > scenario.max_length) >= 20
  expect drawn.count(scenario => {
    plain.routes(scenario, scenario.samples[0])
      .any(route => route.size > plain.searched_length(scenario))
  }) >= 200
}
