// Compares the package with a slow, plain version, on random networks. The plain version shares no
// work, leaves out no disagreement, and finds suspects by trying every set of converters.

import converters {
  DegradingLoop, Explanation, Network, Preservation, Promise, RejectedRoute, Rejection, Report,
}

import ./scenarios {
  Habit, Item, Scenario, Side, Step, apply, check, distance, features, random_scenario, refusal,
  scenario_count, strict_count, trusting_scenario,
}

fn tolerance(feature: Str) -> F64 {
  if feature == "weight" { 2.0 } else { 0.0 }
}

fn agree(a: Item, b: Item, feature: Str, margin: F64) -> Bool { distance(a, b, feature) <= margin }

fn agrees_with_itself(item: Item, feature: Str) -> Bool {
  agree(item, item, feature, tolerance(feature))
}

// Returns none if the steps don't join up, or one of them rejects the value.
fn Scenario.run(self, sample: Item, route: [Text]) -> Item? {
  var item = sample
  for name in route {
    step = try @steps.first_where(step => step.name == name and step.source == item.format)
    item = apply(item, step) catch _ { return none }
  }

  item
}

fn Scenario.step(self, name: Str) -> Step {
  @steps.first_where(step => step.name == name) else panic("no converter is called {name}")
}

// The tolerance, plus the allowance of each of these steps. Only the weight has allowances.
fn Scenario.margin(self, feature: Str, steps: [Text]) -> F64 {
  if feature == "weight" { 2.0 + steps.sum(name => @step(name).allowance) } else { 0.0 }
}

fn Scenario.searched_length(self) -> Int { min(@search_length else @max_length, @max_length) }

fn Scenario.is_loop(self, lap: [Text]) -> Bool {
  @step(lap[0]).source == @step(lap[lap.size - 1]).target
}

// A route is asked for if it's within the search, or if it only goes on round a loop that is, on a
// lap that will fit.
fn Scenario.asks_for(self, route: [Text]) -> Bool {
  if route.size <= @searched_length() { return true }
  for end in 1..=@searched_length() {
    for start in 0..end {
      lap = route[start..end]
      laps = route[start..].chunks(lap.size).list()
      if @is_loop(lap)
          and laps.all(each => each == lap[..each.size])
          and start + laps.size * lap.size <= @max_length {
        return true
      }
    }
  }

  false
}

// Returns the routes that should be tried, with those that a rejection ends but not what follows.
fn Scenario.routes(self, sample: Item, route: [Text] = []) -> List<List<Text>> {
  if not @asks_for(route) { return [] }
  item = @run(sample, route) else return [copy route]
  exits = @steps.filter(step => step.source == item.format)
  [copy route] + exits.flat_map(step => @routes(sample, route + [step.name]))
}

// Whether a route has at any point come back to the sample's format, and disagreed with the sample.
fn Scenario.is_spoiled(self, sample: Item, feature: Str, route: [Text]) -> Bool {
  if route.is_empty() { return false }
  item = @run(sample, route) else panic("the route was rejected")
  (item.format == sample.format and not agree(sample, item, feature, @margin(feature, route)))
    or @is_spoiled(sample, feature, route[..route.size - 1])
}

data Arrival { route: List<Text>, item: Item }

fn Scenario.arrivals(self, sample: Item, feature: Str) -> List<Arrival> {
  @routes(sample)
    .filter_map(route => Arrival { route, item: try @run(sample, route) })
    .filter(arrival => not arrival.item.excused.has(feature))
}

data Pair {
  sample: Text,
  feature: Text,
  first: List<Text>,
  second: List<Text>,
  agrees: Bool,
  involved: Set<Text>,
}

fn Scenario.pairs(self) -> List<Pair> {
  var pairs = List<Pair>()
  for at, sample in @samples {
    for feature in features {
      arrivals = @arrivals(sample, feature)
      spoiled = Set.of(arrivals.map(it => it.route).filter(it => @is_spoiled(sample, feature, it)))
      for position, a in arrivals {
        for b in arrivals[..position].filter(b => b.item.format == a.item.format) {
          steps = parted(a.route, b.route)
          agrees = agree(a.item, b.item, feature, @margin(feature, steps))
          are_nan = feature == "weight" and a.item.is_nan and b.item.is_nan
          is_spoiled = spoiled.has(a.route) or spoiled.has(b.route)
          involved = Set.of(if are_nan or is_spoiled { a.route + b.route } else { steps })
          pairs.push(Pair {
            sample: "{at}",
            feature,
            first: a.route,
            second: b.route,
            agrees,
            involved,
          })
        }
      }
    }
  }

  pairs
}

fn parted(first: [Text], second: [Text]) -> List<Text> {
  if first.size > 0 and first.first() == second.first() { return parted(first[1..], second[1..]) }
  first + second
}

fn explains(names: [Text], pairs: [Pair]) -> Bool {
  pairs.all(pair => pair.agrees or pair.involved.has_any(Set.of(names)))
}

fn is_minimal_explanation(names: [Text], pairs: [Pair]) -> Bool {
  explains(names, pairs)
    and not names.any(spare => explains(names.filter(name => name != spare), pairs))
}

// Every way of taking one name from each list, in order of their names.
fn choices(lists: [List<Text>]) -> List<List<Text>> {
  [names, ..] = lists else return [[]]
  names.flat_map(name => choices(lists[1..]).map(rest => (rest + [name]).sorted()))
}

fn Scenario.untrusted(self, names: [Text]) -> List<Text> {
  names.filter(name => not @trusted.has(name))
}

fn Scenario.blamable(self) -> List<Text> { @untrusted(@steps.map(step => step.name)) }

fn Scenario.small_explanations(self, pairs: [Pair]) -> List<List<Text>> {
  choices(@blamable().map(name => ["", name]))
    .map(names => names.filter(name => name != ""))
    .filter(names => 1 <= names.size <= @max_suspects and is_minimal_explanation(names, pairs))
}

// A value that says which sample it came from, and by what route.
data Tracked { sample: Size, route: List<Text> }

fn always_alike(_a: Tracked, _b: Tracked) -> Bool { true }

test "each route that's asked for costs one conversion, and no other route is tried" {
  scenario = random_scenario(each(0..scenario_count))
  var network = Network<Tracked>.new()
  network.add_feature("label", always_alike)
  for step in scenario.steps {
    may_lose = step.may_lose.filter(name => name == "label")
    network.add_external_converter(step.name, step.source, step.target, may_lose.map(it => it[..]))
  }

  for at, sample in scenario.samples {
    network.add_sample("{at}", sample.format, Tracked { sample: at, route: [] })
  }

  var tried = scenario.samples.map(_ => [List<Text>()].list())
  _ = network.check_with(scenario.max_length, (name, value) => {
    route = value.route + [name]
    tried[value.sample].push(route)
    if scenario.run(scenario.samples[value.sample], route) is none { fail Rejection { reason: "" } }
    Tracked { ..value, route }
  }, scenario.search_length)

  for at, sample in scenario.samples {
    expect tried[at].sorted() == scenario.routes(sample).sorted()
    expect tried[at].all(route => route.size <= scenario.max_length)
  }
}

test "the listed disagreements are real and narrowest, and stand for all the others" {
  scenario = random_scenario(each(0..scenario_count))
  (report, pairs) = (check(scenario), scenario.pairs())
  bad_pairs = pairs.filter(pair => not pair.agrees)
  expect report.compared_pairs == pairs.size and report.disagreeing_pairs == bad_pairs.size

  for found in report.disagreements {
    alike = bad_pairs.filter(pair => (pair.sample, pair.feature) == (found.sample, found.feature))
    involved = Set.of(found.involved)
    expect alike.any(pair => {
      Set.of([pair.first, pair.second]) == Set.of([found.first, found.second])
        and pair.involved == involved
    })

    expect found.first.size <= found.second.size
    expect alike
      .map(pair => pair.involved)
      .all(other => other == involved or not involved.has_all(other))
  }

  expect bad_pairs.all(pair => report.disagreements.any(found => {
    (pair.sample, pair.feature) == (found.sample, found.feature)
      and pair.involved.has_all(Set.of(found.involved))
  }))
}

test "a disagreement has its routes' format, distance and margin, and follows any narrower one" {
  scenario = random_scenario(each(0..scenario_count))
  listed = check(scenario).disagreements
  for found in listed {
    sample = scenario.samples[try found.sample.to_int()]
    (first, second) =
      (try scenario.run(sample, found.first), try scenario.run(sample, found.second))
    expect found.format == first.format and found.distance == distance(first, second, found.feature)
    expect found.margin == scenario.margin(found.feature, parted(found.first, found.second))
    expect found.involved.is_sorted()
  }

  keys = listed.map(found => (found.sample, found.feature, found.involved.size))
  expect keys.is_sorted()
  expect Set.of(listed.map(found => (found.sample, found.feature, found.involved))).size
    == listed.size
}

test "a comparison that sees a difference in only one order gives the very same report" {
  scenario = random_scenario(each(0..scenario_count))
  report = check(scenario)
  for side in [Side.rising, :falling, :mixed] { expect check(scenario, side) == report }
}

// Whether some untrusted converter that was less often seen to work could stand in for one of
// these.
fn Scenario.could_swap(self, names: [Text], report: Report, pairs: [Pair]) -> Bool {
  counts = Map.of(@blamable(), name => (name, agreements_for(name, report, pairs)))
  names.any(suspect => counts.any((other, count) => {
    count < counts[suspect] and explains(names.filter(name => name != suspect) + [other], pairs)
  }))
}

// Every way of taking an untrusted converter from each suspect.
fn Scenario.culprits(self, explanation: Explanation) -> List<List<Text>> {
  choices(explanation.suspects.map(suspect => @untrusted(suspect.converters)))
}

test "the explanations are the small sets of untrusted converters, or one guess if any will do" {
  set_time_limit(120s)
  seed = each(0..scenario_count)
  scenario = each(random_scenario(seed), trusting_scenario(seed))
  (report, pairs) = (check(scenario), scenario.pairs())
  expect report.explanations.all(explanation => scenario.culprits(explanation).size > 0)

  expected = scenario.small_explanations(pairs)
  suggested = report.explanations.flat_map(explanation => scenario.culprits(explanation))
  if expected.is_empty() and not explains([], pairs) and explains(scenario.blamable(), pairs) {
    expect report.explanations.size == 1
      and suggested.all(names => is_minimal_explanation(names, pairs))
    expect report.explanations[0].is_guess
    expect not suggested.any(names => scenario.could_swap(names, report, pairs))
  } else {
    expect not report.explanations.any(explanation => explanation.is_guess)
    expect suggested.sorted() == expected.sorted()
  }

  expect suggested.map(names => names.size).is_sorted()
}

test "a summary with a disagreement has suspects, or else says why not" {
  scenario = trusting_scenario(each(0..scenario_count))
  report = check(scenario)
  summary = report.summary()
  among_trusted = report.disagreements.filter(found => scenario.untrusted(found.involved) == [])
  expect report.trusted_disagreement == among_trusted.first()
  if among_trusted.first() is some(found) {
    expect summary.contains(
      "only trusted converters:\n  {found.involved.join(", ")}\n\nDisagreements:"
    )
    expect not summary.contains("Suspects")
  } else {
    expect summary.contains("Suspects") == summary.contains("Disagreements")
    expect not summary.contains("trusted")
  }
}

test "trust changes only the explanations or why there are none, and keeps those that don't need it" {
  seed = each(0..scenario_count)
  scenario = trusting_scenario(seed)
  (before, after) = (check(random_scenario(seed)), check(scenario))
  expect Report { ..after, explanations: before.explanations, trusted_disagreement: none } == before
  expect after.is_clean() == before.is_clean()

  left = before.explanations.filter(explanation => scenario.culprits(explanation).size > 0)
  if left.is_empty() {
    expect after.explanations.all(each => each.suspects.size > scenario.max_suspects)
  } else {
    expect after.explanations == left
  }
}

// What a comparison says about a converter: that it may be at fault, or that it worked.
fn Pair.bears_on(self, name: Text) -> Bool {
  if not @agrees { return @involved.has(name) }
  @first.count(step => step == name) != @second.count(step => step == name)
}

test "converters that no comparison tells apart are in one suspect" {
  scenario = random_scenario(each(0..scenario_count))
  (report, pairs) = (check(scenario), scenario.pairs())
  for suspect in report.explanations.flat_map(explanation => explanation.suspects) {
    for step in scenario.steps {
      if pairs.all(pair => pair.bears_on(step.name) == pair.bears_on(suspect.converters[0])) {
        expect suspect.converters.has(step.name)
      }
    }
  }
}

// Counts the agreements that speak for a converter, on the samples and features that it's
// suspected of spoiling.
fn agreements_for(name: Text, report: Report, pairs: [Pair]) -> Int {
  suspected = report.disagreements.filter(found => found.involved.has(name))
  pairs.count(pair => {
    pair.agrees
      and pair.bears_on(name)
      and suspected.any(found => (found.sample, found.feature) == (pair.sample, pair.feature))
  })
}

test "a suspect's agreements are those of each of its converters, and order the explanations" {
  scenario = random_scenario(each(0..scenario_count))
  (report, pairs) = (check(scenario), scenario.pairs())
  counts = Map.of(scenario.steps, step => (step.name, agreements_for(step.name, report, pairs)))
  for suspect in report.explanations.flat_map(explanation => explanation.suspects) {
    // It has just the converters that are in the same disagreements and were as often seen to work.
    member = suspect.converters[0]
    alike = counts.keys().filter(name => {
      counts[name] == suspect.agreements
        and report.disagreements.all(
          found => found.involved.has(name) == found.involved.has(member)
        )
    })

    expect suspect.converters.sorted() == alike
  }

  expect report.explanations
    .map(each => (each.suspects.size, each.suspects.sum(suspect => counts[suspect.converters[0]])))
    .is_sorted()
}

test "a converter is untested if it's in no listed disagreement, and no agreement speaks for it" {
  scenario = random_scenario(each(0..scenario_count))
  (report, pairs) = (check(scenario), scenario.pairs())
  untested = scenario.steps.map(step => step.name).filter(name => {
    not report.disagreements.any(found => found.involved.has(name))
      and not pairs.any(pair => pair.agrees and pair.bears_on(name))
  })

  expect report.untested == untested
  expect report.is_clean()
    == (untested.is_empty()
      and scenario.untested_promises(report, pairs).is_empty()
      and pairs.all(pair => pair.agrees)
      and scenario.degrading_loops().is_empty()
      and report.rejections.is_empty())
}

fn Scenario.untested_promises(self, report: Report, pairs: [Pair]) -> List<Promise> {
  var untested = List<Promise>()
  for step in @steps {
    for feature in features.filter(feature => not step.may_lose.has(feature)) {
      is_listed = report.disagreements.any(
        found => found.feature == feature and found.involved.has(step.name)
      )
      is_spoken_for =
        pairs.any(pair => pair.feature == feature and pair.agrees and pair.bears_on(step.name))
      if not is_listed and not is_spoken_for {
        untested.push(Promise { converter: step.name, feature })
      }
    }
  }

  untested
}

test "a promise is untested if that's so of its converter in its own feature" {
  scenario = random_scenario(each(0..scenario_count))
  report = check(scenario)
  expect report.untested_promises == scenario.untested_promises(report, scenario.pairs())
}

test "a lone converter that spoils labels is always suggested by itself, and an honest network never" {
  var scenario = random_scenario(each(0..scenario_count))
  for edit step in scenario.steps {
    step.habit = match step.may_lose.first() else "" {
      "label" => :blank
      "weight" => :add_nine
      else => :honest
    }
  }

  honest = check(scenario)
  expect honest.disagreements == [] and honest.loops == [] and honest.explanations == []

  scenario.steps[0].habit = :escape
  report = check(scenario)
  expect report.disagreements.is_empty() or report.explanations.any(explanation => {
    explanation.suspects is [only] and only.converters.has("c0")
  })
}

test "a report is never clean if a lone converter breaks a promise, whatever the others may lose" {
  var scenario = random_scenario(each(0..scenario_count))
  for edit step in scenario.steps { step.habit = :honest }

  (feature, habit) = each(("label", Habit.blank), ("weight", :add_nine))
  edit culprit = scenario.steps[0]
  culprit.may_lose.retain(name => name != feature)
  culprit.habit = habit

  // Allowances in the weight could excuse or hide a fault in it.
  if feature == "weight" {
    for edit step in scenario.steps { step.allowance = 0.0 }
  }

  expect not check(scenario).is_clean()
}

// The most that a habit changes a weight, or none if it does other harm or has no limit.
fn most_change(habit: Habit) -> F64? {
  match habit {
    :honest | :picky => 0.0
    :add_one => 1.0
    :add_nine | :round_down => 9.0
    :recover => 20.0
    :blank | :escape | :rotate | :scramble | :weigh_label | :make_nan => none
  }
}

test "every disagreement involves a converter that went beyond its allowance" {
  var scenario = random_scenario(each(strict_count..scenario_count))
  for edit step in scenario.steps {
    if most_change(step.habit) is none { step.habit = :round_down }
    if not step.may_lose.has("weight") { step.allowance = try most_change(step.habit) }
  }

  expect check(scenario).disagreements == []

  scenario.steps[0].habit = :recover
  expect check(scenario).disagreements.all(found => found.involved.has("c0"))
}

test "a degrading loop really goes on doing harm after its first lap" {
  scenario = random_scenario(each(0..scenario_count))
  report = check(scenario)
  for found in report.loops {
    sample = scenario.samples[try found.sample.to_int()]
    var laps = [try scenario.run(sample, found.entry)].list()
    for _ in found.distances {
      laps.push(try scenario.run(try laps.last(), found.converters))
    }

    (start, once, last) = (laps[0], laps[1], laps[laps.size - 1])
    expect found.distances == laps[1..].map(item => distance(start, item, found.feature))
    expect found.entry.size + found.distances.size * found.converters.size <= scenario.max_length
    expect not agree(start, last, found.feature, found.margin)
      and distance(once, last, found.feature) > 0.0
    expect not report.is_clean()
  }
}

// Returns the value that enters a loop, and then the one after each lap that fits and works.
fn Scenario.laps(self, sample: Item, entry: [Text], lap: [Text]) -> List<Item> {
  if entry.size > @max_length { return [] }
  item = @run(sample, entry) else return []
  [item] + @laps(sample, entry + lap, lap)
}

fn degrades(laps: [Item], feature: Str, margin: F64) -> Bool {
  if laps.size < 3 or laps.any(item => item.excused.has(feature)) { return false }
  if agree(laps[0], laps[1], feature, margin) {
    return laps[2..].any(later => not agree(laps[0], later, feature, margin))
  }

  for back in 0..laps.size {
    if not laps[..=back].any(seen => agree(seen, laps[laps.size - 1], feature, margin)) { continue }
    for away in 0..back {
      if laps[..away].first_items(2).any(left => {
        agree(left, laps[back], feature, margin) and not agree(left, laps[away], feature, margin)
      }) {
        return false
      }
    }
  }

  (start, once, last) = (laps[0], laps[1], laps[laps.size - 1])
  not agree(start, last, feature, margin)
    and distance(start, last, feature) >= distance(start, once, feature)
    and agrees_with_itself(once, feature)
    and not agree(once, last, feature, margin)
}

// How far each lap is from the start, without those after the last that's beyond the margin.
fn lap_distances(laps: [Item], feature: Str, margin: F64) -> List<F64> {
  var distances = laps[1..].map(item => distance(laps[0], item, feature))
  while distances.last() is some(last) and last <= margin { _ = distances.pop() }
  distances
}

// Returns every loop that degrades a feature, however many others have the same converters.
fn Scenario.degrading_loops(self) -> List<DegradingLoop> {
  var loops = List<DegradingLoop>()
  for at, sample in @samples {
    for route in @routes(sample).filter(route => route.size <= @searched_length()) {
      for start in 0..route.size {
        (entry, lap) = (route[..start], route[start..])
        is_later_lap = entry.last_items(lap.size) == lap
        is_several_laps = List
          .filled_by(lap.size - 1, last => lap[..=last].list())
          .any(part => lap.chunks(part.size).all(each => each == part))
        if not @is_loop(lap) or is_later_lap or is_several_laps { continue }

        laps = @laps(sample, entry, lap)
        for feature in features.filter(feature => degrades(laps, feature, @margin(feature, lap))) {
          loops.push(DegradingLoop {
            sample: "{at}",
            feature,
            entry,
            format: laps[0].format,
            converters: lap,
            distances: lap_distances(laps, feature, @margin(feature, lap)),
            margin: @margin(feature, lap),
          })
        }
      }
    }
  }

  loops
}

fn stands_for(narrow: DegradingLoop, wide: DegradingLoop) -> Bool {
  (narrow.sample, narrow.feature) == (wide.sample, wide.feature)
    and narrow.converters.all(name => wide.converters.has(name))
}

test "the listed loops degrade a value, and stand for all the others that do" {
  scenario = random_scenario(each(0..scenario_count))
  (listed, all_loops) = (check(scenario).loops, scenario.degrading_loops())
  expect all_loops.all(missed => listed.any(found => stands_for(found, missed)))
  for found in listed {
    expect all_loops.has(found)
    expect listed.count(other => stands_for(other, found)) == 1

    // Of the loops with just these converters, it has the shortest lap.
    expect all_loops.all(other => {
      not stands_for(other, found)
        or not stands_for(found, other)
        or found.converters.size <= other.converters.size
    })
  }
}

test "a route's rating is its worst sample's best way home" {
  scenario = random_scenario(each(0..scenario_count))
  for ranking in check(scenario).rankings {
    samples = scenario.samples.filter(sample => sample.format == ranking.source)
    for rated in ranking.routes {
      carried = samples.filter(sample => scenario.run(sample, rated.converters) is not none)
      bests =
        carried.map(sample => best_way_home(scenario, sample, ranking.feature, rated.converters))
      ways = bests.filter_map(best => best)
      expect rated.samples == carried.size
      expect rated.preservation
        == if ways.filter(way => not way.is_kept).map(way => way.distance).max() is some(worst) {
          :changed(worst)
        } else if bests.has(none) {
          :unknown
        } else {
          :kept(ways.map(way => way.distance).max() else 0.0)
        }
    }
  }
}

data WayHome { allowance: F64, distance: F64, is_kept: Bool }

fn best_way_home(scenario: Scenario, sample: Item, feature: Str, out: [Text]) -> WayHome? {
  ways = ways_home(scenario, sample, feature, out)
  least = try ways.map(way => way.allowance).min()
  ways.filter(way => way.allowance == least).min_by(way => way.distance)
}

fn ways_home(
  scenario: Scenario,
  sample: Item,
  feature: Str,
  out: [Text],
  back: [Text] = [],
) -> List<WayHome> {
  route = out + back
  item = scenario.run(sample, route) else return []
  if not scenario.asks_for(route) or item.excused.has(feature) { return [] }
  if item.format == sample.format {
    return [
      WayHome {
        allowance: scenario.margin(feature, back) - tolerance(feature),
        distance: distance(sample, item, feature),
        is_kept: agree(sample, item, feature, scenario.margin(feature, route)),
      },
    ]
  }

  scenario.steps
    .filter(step => not out.has(step.name))
    .flat_map(step => ways_home(scenario, sample, feature, out, back + [step.name]))
}

// Whether a route visits no format twice, unless it ends where it began.
fn Scenario.is_direct(self, route: [Text]) -> Bool {
  if route.is_empty() { return false }
  visited = [@step(route[0]).source] + route.map(name => @step(name).target)
  is_round_trip = visited.first() == visited.last()
  Set.of(visited).size == if is_round_trip { route.size } else { route.size + 1 }
}

test "each direct route that promises a feature is ranked once, with its rivals' dissent" {
  scenario = random_scenario(each(0..scenario_count))
  (report, pairs) = (check(scenario), scenario.pairs())
  disputes = pairs.filter(pair => {
    not pair.agrees and scenario.is_direct(pair.first) and scenario.is_direct(pair.second)
  })

  var expected = Set<(Text, Text, Text, List<Text>, Int)>()
  for sample in scenario.samples {
    for feature in features {
      for arrival in scenario.arrivals(sample, feature).filter(it => scenario.is_direct(it.route)) {
        dissent = disputes.count(pair => {
          pair.feature == feature and (pair.first == arrival.route or pair.second == arrival.route)
        })

        expected.add((feature, sample.format, arrival.item.format, arrival.route, dissent))
      }
    }
  }

  ranked = report.rankings.flat_map(ranking => {
    report.ranked_routes(ranking.feature, ranking.source, ranking.target).map(rated => {
      (ranking.feature, ranking.source, ranking.target, rated.converters, rated.dissent)
    })
  })

  expect ranked.sorted() == expected.keys().sorted()
}

test "routes are ranked by standing, samples converted, distance, suspicion, dissent and length" {
  report = check(random_scenario(each(0..scenario_count)))
  for ranking in report.rankings {
    listed = report.disagreements.filter(found => found.feature == ranking.feature)
    for rated in ranking.routes {
      counts = rated.converters.map(name => listed.count(found => found.involved.has(name)))
      expect counts.max() == rated.suspicion
    }

    expect ranking.routes
      .map(rated => {
        (standing, grams) = standing_of(rated.preservation)
        (standing, -rated.samples, grams, rated.suspicion, rated.dissent, rated.converters.size)
      })
      .is_sorted()
  }
}

fn standing_of(preservation: Preservation) -> (Int, F64) {
  match preservation {
    :kept(grams) => (1, grams)
    :unknown => (2, 0.0)
    :changed(grams) => (3, grams)
  }
}

// Returns every route that a rejection ends.
fn Scenario.rejected_routes(self) -> List<RejectedRoute> {
  var rejected = List<RejectedRoute>()
  for at, sample in @samples {
    for route in @routes(sample).filter(route => @run(sample, route) is none) {
      reason = @run(sample, route[..route.size - 1]).map(refusal) else none
      rejected.push(RejectedRoute {
        sample: "{at}",
        converters: route,
        reason: reason else panic("only a picky converter rejects a value"),
      })
    }
  }

  rejected
}

fn cause_of(rejected: RejectedRoute) -> (Text, Text, Text) {
  (rejected.sample, rejected.converters[rejected.converters.size - 1], rejected.reason)
}

test "a rejection is listed once for each sample, converter and reason" {
  scenario = random_scenario(each(0..scenario_count))
  (listed, all_rejected) = (check(scenario).rejections, scenario.rejected_routes())
  expect listed.map(cause_of).sorted() == Set.of(all_rejected.map(cause_of)).keys().sorted()
  for found in listed {
    expect all_rejected.has(found)

    // The search tries short routes first. The laps that follow it are in no such order.
    expect all_rejected.all(other => {
      cause_of(other) != cause_of(found)
        or other.converters.size >= min(found.converters.size, scenario.searched_length() + 1)
    })
  }
}

test "the random networks have all the kinds of finding that these tests look at" {
  reports = List.filled_by(strict_count, seed => check(random_scenario(seed)))
  expect reports.count(report => report.is_clean()) >= 5
  expect reports.count(report => {
    report.untested_promises.any(promise => not report.untested.has(promise.converter))
  }) >= 20

  expect reports.count(report => report.disagreements.any(found => {
    Set.of(found.involved) != Set.of(parted(found.first, found.second))
  })) >= 5

  expect reports.count(report => report.loops.size > 0) >= 20
  expect reports.count(report => report.loops.any(a => report.loops.any(b => {
    (a.sample, a.feature) == (b.sample, b.feature)
      and a != b
      and a.converters.any(name => b.converters.has(name))
  }))) >= 10

  expect reports.count(report => report.rejections.size > 0) >= 5
  expect reports.count(report => report.rejections.any(a => report.rejections.any(b => {
    (a.sample, a.converters.last()) == (b.sample, b.converters.last()) and a.reason != b.reason
  }))) >= 5

  expect reports.count(report => report.rankings.any(ranking => {
    ranking.routes.any(rated => rated.samples > 1 and rated.dissent > 0)
  })) >= 20

  expect reports.count(report => report.explanations.size > 1) >= 20
  expect reports.count(report => report.explanations.any(each => each.suspects.size > 1)) >= 20
  expect reports.count(report => {
    report.explanations.any(each => each.suspects.any(suspect => suspect.converters.size > 1))
  }) >= 10

  expect reports.count(report => report.explanations.any(each => {
    each.suspects.any(suspect => suspect.converters.size > 1 and suspect.agreements > 0)
  })) >= 10
}

// Whether some ranked route's nearest way home is too rough to count.
fn Scenario.could_flatter(self) -> Bool {
  @samples.any(sample => @routes(sample).filter(route => @is_direct(route)).any(route => {
    ways = ways_home(self, sample, "weight", route)
    best_way_home(self, sample, "weight", route) is some(best)
      and ways.any(way => way.distance < best.distance)
  }))
}

test "those with allowances have the findings that only allowances make" {
  drawn = List.filled_by(scenario_count - strict_count, at => random_scenario(strict_count + at))
  reports = drawn.map(scenario => check(scenario))
  expect reports.count(report => report.disagreements.any(found => found.margin > 2.0)) >= 20
  expect reports.count(report => report.loops.any(found => found.margin > 2.0)) >= 20
  expect reports.count(report => report.loops.size > 0 and report.disagreements.is_empty()) >= 5
  expect drawn.count(scenario => scenario.could_flatter()) >= 5
}

test "those with trust lose some explanations, all of the small ones, or all that there are" {
  set_time_limit(120s)
  var fewer = 0, larger = 0, unexplained = 0, partly_trusted = 0
  for seed in 0..scenario_count {
    scenario = trusting_scenario(seed)
    (before, after) = (check(random_scenario(seed)).explanations, check(scenario).explanations)
    if 0 < after.size < before.size { fewer += 1 }
    if after.any(explanation => not before.has(explanation)) { larger += 1 }
    if after.is_empty() and not before.is_empty() { unexplained += 1 }
    if after.any(each => each.suspects.any(it => scenario.trusted.has_any(Set.of(it.converters)))) {
      partly_trusted += 1
    }
  }

  expect fewer >= 20 and larger >= 20 and unexplained >= 20 and partly_trusted >= 20
}

test "the random networks go past their search length, and some would go past their limit" {
  drawn = List.filled_by(strict_count, random_scenario)
  expect drawn.count(scenario => (scenario.search_length else 0) > scenario.max_length) >= 20
  expect drawn.count(scenario => {
    scenario.routes(scenario.samples[0]).any(route => route.size > scenario.searched_length())
  }) >= 200
}
