// Compares the package with the plain version, on random networks.

import converters { Network, Rejection }

import ./plain
import ./scenarios { check, distance, random_scenario, scenario_count, trusting_scenario }

// A value that says which sample it came from, and by what route.
data Tracked { sample: Size, route: List<Text> }

fn always_alike(_a: Tracked, _b: Tracked) -> Bool { true }

test "each route that's asked for costs one conversion, and no other route is tried" {
  scenario = random_scenario(each(0..scenario_count))
  var network = Network<Tracked>.new()
  network.add_feature("label", always_alike)
  for step in scenario.steps {
    may_lose = step.may_lose.filter(name => name == "label")
    network.add_external_converter(step.name, step.source, step.target, may_lose.map(it => it[..]))
  }

  for at, sample in scenario.samples {
    network.add_sample("{at}", sample.format, Tracked { sample: at, route: [] })
  }

  var tried = scenario.samples.map(_ => [List<Text>()].list())
  _ = network.check_with(scenario.max_length, (name, value) => {
    route = value.route + [name]
    tried[value.sample].push(route)
    if plain.run(scenario, scenario.samples[value.sample], route) is none {
      fail Rejection { reason: "" }
    }

    Tracked { ..value, route }
  }, scenario.search_length)

  for at, sample in scenario.samples {
    expect tried[at].sorted() == plain.routes(scenario, sample).sorted()
    expect tried[at].all(route => route.size <= scenario.max_length)
  }
}

test "the listed disagreements are real and narrowest, and stand for all the others" {
  scenario = random_scenario(each(0..scenario_count))
  (report, pairs) = (check(scenario), plain.pairs(scenario))
  bad_pairs = pairs.filter(pair => not pair.agrees)
  expect report.compared_pairs == pairs.size and report.disagreeing_pairs == bad_pairs.size

  for found in report.disagreements {
    alike = bad_pairs.filter(pair => (pair.sample, pair.feature) == (found.sample, found.feature))
    involved = Set.of(found.involved)
    expect alike.any(pair => {
      Set.of([pair.first, pair.second]) == Set.of([found.first, found.second])
        and pair.involved == involved
    })

    expect found.first.size <= found.second.size
    expect alike
      .map(pair => pair.involved)
      .all(other => other == involved or not involved.has_all(other))
  }

  expect bad_pairs.all(pair => report.disagreements.any(found => {
    (pair.sample, pair.feature) == (found.sample, found.feature)
      and pair.involved.has_all(Set.of(found.involved))
  }))
}

test "a disagreement has its routes' format, distance and margin, and follows any narrower one" {
  scenario = random_scenario(each(0..scenario_count))
  listed = check(scenario).disagreements
  for found in listed {
    sample = scenario.samples[try found.sample.to_int()]
    (first, second) =
      (try plain.run(scenario, sample, found.first), try plain.run(scenario, sample, found.second))
    expect found.format == first.format and found.distance == distance(first, second, found.feature)
    expect found.margin
      == plain.margin(scenario, found.feature, plain.parted(found.first, found.second))
    expect found.involved.is_sorted()
  }

  keys = listed.map(found => (found.sample, found.feature, found.involved.size))
  expect keys.is_sorted()
  expect Set.of(listed.map(found => (found.sample, found.feature, found.involved))).size
    == listed.size
}

test "the explanations are the small sets of untrusted converters, or one guess if any will do" {
  set_time_limit(120s)
  seed = each(0..scenario_count)
  scenario = each(random_scenario(seed), trusting_scenario(seed))
  (report, pairs) = (check(scenario), plain.pairs(scenario))
  expect report.explanations.all(explanation => plain.culprits(scenario, explanation).size > 0)

  expected = plain.small_explanations(scenario, pairs)
  suggested = report.explanations.flat_map(explanation => plain.culprits(scenario, explanation))
  if expected.is_empty()
      and not plain.explains([], pairs)
      and plain.explains(plain.blamable(scenario), pairs) {
    expect report.explanations.size == 1
      and suggested.all(names => plain.is_minimal_explanation(names, pairs))
    expect report.explanations[0].is_guess
    expect not suggested.any(names => plain.could_swap(scenario, names, report, pairs))
  } else {
    expect not report.explanations.any(explanation => explanation.is_guess)
    expect suggested.sorted() == expected.sorted()
  }

  expect suggested.map(names => names.size).is_sorted()
}

test "converters that no comparison tells apart are in one suspect" {
  scenario = random_scenario(each(0..scenario_count))
  (report, pairs) = (check(scenario), plain.pairs(scenario))
  for suspect in report.explanations.flat_map(explanation => explanation.suspects) {
    for step in scenario.steps {
      if plain.are_confounded(step.name, suspect.converters[0], pairs) {
        expect suspect.converters.has(step.name)
      }
    }
  }
}

test "a suspect's agreements are those of each of its converters, and order the explanations" {
  scenario = random_scenario(each(0..scenario_count))
  (report, pairs) = (check(scenario), plain.pairs(scenario))
  counts =
    Map.of(scenario.steps, step => (step.name, plain.agreements_for(step.name, report, pairs)))
  for suspect in report.explanations.flat_map(explanation => explanation.suspects) {
    member = suspect.converters[0]
    expect suspect.agreements == counts[member]
    expect suspect.converters.sorted() == plain.alike(scenario, member, report, pairs)
  }

  expect report.explanations
    .map(each => (each.suspects.size, each.suspects.sum(suspect => counts[suspect.converters[0]])))
    .is_sorted()
}

test "a converter is untested if it's in no listed disagreement, and no agreement speaks for it" {
  scenario = random_scenario(each(0..scenario_count))
  (report, pairs) = (check(scenario), plain.pairs(scenario))
  expect report.untested == plain.untested(scenario, report, pairs)
  expect report.is_clean() == plain.is_clean(scenario, report, pairs)
}

test "a promise is untested if that's so of its converter in its own feature" {
  scenario = random_scenario(each(0..scenario_count))
  report = check(scenario)
  expect report.untested_promises
    == plain.untested_promises(scenario, report, plain.pairs(scenario))
}

test "a degrading loop really goes on doing harm after its first lap" {
  scenario = random_scenario(each(0..scenario_count))
  report = check(scenario)
  for found in report.loops {
    sample = scenario.samples[try found.sample.to_int()]
    var laps = [try plain.run(scenario, sample, found.entry)].list()
    for _ in found.distances {
      laps.push(try plain.run(scenario, try laps.last(), found.converters))
    }

    (start, once, last) = (laps[0], laps[1], laps[laps.size - 1])
    expect found.distances == laps[1..].map(item => distance(start, item, found.feature))
    expect found.entry.size + found.distances.size * found.converters.size <= scenario.max_length
    expect not plain.agree(start, last, found.feature, found.margin)
      and distance(once, last, found.feature) > 0.0
    expect not report.is_clean()
  }
}

test "the listed loops degrade a value, and stand for all the others that do" {
  scenario = random_scenario(each(0..scenario_count))
  (listed, all_loops) = (check(scenario).loops, plain.degrading_loops(scenario))
  expect all_loops.all(missed => listed.any(found => plain.stands_for(found, missed)))
  for found in listed {
    expect all_loops.has(found)
    expect listed.count(other => plain.stands_for(other, found)) == 1

    // Of the loops with just these converters, it has the shortest lap.
    expect all_loops.all(other => {
      not plain.stands_for(other, found)
        or not plain.stands_for(found, other)
        or found.converters.size <= other.converters.size
    })
  }
}

test "a route's rating is its worst sample's best way home" {
  scenario = random_scenario(each(0..scenario_count))
  for ranking in check(scenario).rankings {
    samples = scenario.samples.filter(sample => sample.format == ranking.source)
    for rated in ranking.routes {
      carried = samples.filter(sample => plain.run(scenario, sample, rated.converters) is not none)
      expect rated.samples == carried.size
      expect rated.preservation
        == plain.preservation(scenario, carried, ranking.feature, rated.converters)
    }
  }
}

test "each direct route that promises a feature is ranked once, with its rivals' dissent" {
  scenario = random_scenario(each(0..scenario_count))
  (report, pairs) = (check(scenario), plain.pairs(scenario))
  ranked = report.rankings.flat_map(ranking => {
    report.ranked_routes(ranking.feature, ranking.source, ranking.target).map(rated => {
      (ranking.feature, ranking.source, ranking.target, rated.converters, rated.dissent)
    })
  })

  expect ranked.sorted() == plain.ranked_routes(scenario, pairs).keys().sorted()
}

test "routes are ranked by standing, samples converted, distance, suspicion, dissent and length" {
  report = check(random_scenario(each(0..scenario_count)))
  for ranking in report.rankings {
    for rated in ranking.routes {
      expect plain.suspicion(rated.converters, ranking.feature, report) == rated.suspicion
    }

    expect ranking.routes.map(plain.rank).is_sorted()
  }
}

test "a rejection is listed once for each sample, converter and reason" {
  scenario = random_scenario(each(0..scenario_count))
  (listed, all_rejected) = (check(scenario).rejections, plain.rejected_routes(scenario))
  expect listed.map(plain.cause_of).sorted()
    == Set.of(all_rejected.map(plain.cause_of)).keys().sorted()
  for found in listed {
    expect all_rejected.has(found)

    // The search tries short routes first. The laps that follow it are in no such order.
    expect all_rejected.all(other => {
      plain.cause_of(other) != plain.cause_of(found)
        or other.converters.size >= min(found.converters.size, plain.searched_length(scenario) + 1)
    })
  }
}
