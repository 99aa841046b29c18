// A slow, plain version of the package, in the order of the rules in NOTES.md. It shares no work,
// leaves out no disagreement, and finds suspects by trying every set of converters. It has to use
// none of the package's code, or one slip would change both. Where a rule is about the listed
// disagreements, it reads those from the report.

import converters {
  DegradingLoop, Explanation, Preservation, Promise, RatedRoute, RejectedRoute, Report,
}

import ./scenarios { Item, Scenario, Step, apply, distance, features, refusal }

// ---- Routes (rule 1)

fn step_called(scenario: Scenario, name: Str) -> Step {
  scenario.steps.first_where(step => step.name == name) else panic("no converter is called {name}")
}

// Returns none if the steps don't join up, or one of them rejects the value.
pub fn run(scenario: Scenario, sample: Item, route: [Text]) -> Item? {
  var item = sample
  for name in route {
    step = try scenario.steps.first_where(step => step.name == name and step.source == item.format)
    item = apply(item, step) catch _ { return none }
  }

  item
}

pub fn searched_length(scenario: Scenario) -> Int {
  min(scenario.search_length else scenario.max_length, scenario.max_length)
}

fn is_loop(scenario: Scenario, lap: [Text]) -> Bool {
  step_called(scenario, lap[0]).source == step_called(scenario, lap[lap.size - 1]).target
}

// A route is asked for if it's within the search, or if it only goes on round a loop that is, on a
// lap that will fit.
fn asks_for(scenario: Scenario, route: [Text]) -> Bool {
  if route.size <= searched_length(scenario) { return true }
  for end in 1..=searched_length(scenario) {
    for start in 0..end {
      lap = route[start..end]
      laps = route[start..].chunks(lap.size).list()
      if is_loop(scenario, lap)
          and laps.all(each => each == lap[..each.size])
          and start + laps.size * lap.size <= scenario.max_length {
        return true
      }
    }
  }

  false
}

// Returns the routes that should be tried, with those that a rejection ends but not what follows.
pub fn routes(scenario: Scenario, sample: Item, route: [Text] = []) -> List<List<Text>> {
  if not asks_for(scenario, route) { return [] }
  item = run(scenario, sample, route) else return [copy route]
  exits = scenario.steps.filter(step => step.source == item.format)
  [copy route] + exits.flat_map(step => routes(scenario, sample, route + [step.name]))
}

// Returns every route that a rejection ends.
pub fn rejected_routes(scenario: Scenario) -> List<RejectedRoute> {
  var rejected = List<RejectedRoute>()
  for at, sample in scenario.samples {
    for route in routes(scenario, sample).filter(route => run(scenario, sample, route) is none) {
      reason = run(scenario, sample, route[..route.size - 1]).map(refusal) else none
      rejected.push(RejectedRoute {
        sample: "{at}",
        converters: route,
        reason: reason else panic("only a picky converter rejects a value"),
      })
    }
  }

  rejected
}

pub fn cause_of(rejected: RejectedRoute) -> (Text, Text, Text) {
  (rejected.sample, rejected.converters[rejected.converters.size - 1], rejected.reason)
}

// ---- Promises, agreeing and spoiled routes (rules 3 to 5)

fn tolerance(feature: Str) -> F64 {
  if feature == "weight" { 2.0 } else { 0.0 }
}

// The tolerance, plus the allowance of each of these steps. Only the weight has allowances.
pub fn margin(scenario: Scenario, feature: Str, steps: [Text]) -> F64 {
  if feature == "weight" {
    2.0 + steps.sum(name => step_called(scenario, name).allowance)
  } else {
    0.0
  }
}

pub fn parted(first: [Text], second: [Text]) -> List<Text> {
  if first.size > 0 and first.first() == second.first() { return parted(first[1..], second[1..]) }
  first + second
}

pub fn agree(a: Item, b: Item, feature: Str, margin: F64) -> Bool {
  distance(a, b, feature) <= margin
}

fn agrees_with_itself(item: Item, feature: Str) -> Bool {
  agree(item, item, feature, tolerance(feature))
}

// Whether a route has at any point come back to the sample's format, and disagreed with the sample.
fn is_spoiled(scenario: Scenario, sample: Item, feature: Str, route: [Text]) -> Bool {
  if route.is_empty() { return false }
  item = run(scenario, sample, route) else panic("the route was rejected")
  (item.format == sample.format
      and not agree(sample, item, feature, margin(scenario, feature, route)))
    or is_spoiled(scenario, sample, feature, route[..route.size - 1])
}

data Arrival { route: List<Text>, item: Item }

fn arrivals(scenario: Scenario, sample: Item, feature: Str) -> List<Arrival> {
  routes(scenario, sample)
    .filter_map(route => Arrival { route, item: try run(scenario, sample, route) })
    .filter(arrival => not arrival.item.excused.has(feature))
}

pub data Pair {
  sample: Text,
  feature: Text,
  first: List<Text>,
  second: List<Text>,
  agrees: Bool,
  involved: Set<Text>,
}

pub fn pairs(scenario: Scenario) -> List<Pair> {
  var pairs = List<Pair>()
  for at, sample in scenario.samples {
    for feature in features {
      arrivals = arrivals(scenario, sample, feature)
      spoiled =
        Set.of(arrivals.map(it => it.route).filter(it => is_spoiled(scenario, sample, feature, it)))
      for position, a in arrivals {
        for b in arrivals[..position].filter(b => b.item.format == a.item.format) {
          steps = parted(a.route, b.route)
          agrees = agree(a.item, b.item, feature, margin(scenario, feature, steps))
          are_nan = feature == "weight" and a.item.is_nan and b.item.is_nan
          is_spoiled = spoiled.has(a.route) or spoiled.has(b.route)
          involved = Set.of(if are_nan or is_spoiled { a.route + b.route } else { steps })
          pairs.push(Pair {
            sample: "{at}",
            feature,
            first: a.route,
            second: b.route,
            agrees,
            involved,
          })
        }
      }
    }
  }

  pairs
}

// ---- Explanations, suspects and trust (rules 6 to 8)

pub fn explains(names: [Text], pairs: [Pair]) -> Bool {
  pairs.all(pair => pair.agrees or pair.involved.has_any(Set.of(names)))
}

pub fn is_minimal_explanation(names: [Text], pairs: [Pair]) -> Bool {
  explains(names, pairs)
    and not names.any(spare => explains(names.filter(name => name != spare), pairs))
}

// Every way of taking one name from each list, in order of their names.
fn choices(lists: [List<Text>]) -> List<List<Text>> {
  [names, ..] = lists else return [[]]
  names.flat_map(name => choices(lists[1..]).map(rest => (rest + [name]).sorted()))
}

pub fn untrusted(scenario: Scenario, names: [Text]) -> List<Text> {
  names.filter(name => not scenario.trusted.has(name))
}

pub fn blamable(scenario: Scenario) -> List<Text> {
  untrusted(scenario, scenario.steps.map(step => step.name))
}

pub fn small_explanations(scenario: Scenario, pairs: [Pair]) -> List<List<Text>> {
  choices(blamable(scenario).map(name => ["", name]))
    .map(names => names.filter(name => name != ""))
    .filter(names => 1 <= names.size <= scenario.max_suspects)
    .filter(names => is_minimal_explanation(names, pairs))
}

// Every way of taking an untrusted converter from each suspect.
pub fn culprits(scenario: Scenario, explanation: Explanation) -> List<List<Text>> {
  choices(explanation.suspects.map(suspect => untrusted(scenario, suspect.converters)))
}

// What a comparison says about a converter: that it may be at fault, or that it worked.
fn bears_on(pair: Pair, name: Text) -> Bool {
  if not pair.agrees { return pair.involved.has(name) }
  pair.first.count(step => step == name) != pair.second.count(step => step == name)
}

// Counts the agreements that speak for a converter, on the samples and features that it's
// suspected of spoiling.
pub fn agreements_for(name: Text, report: Report, pairs: [Pair]) -> Int {
  suspected = report.disagreements.filter(found => found.involved.has(name))
  pairs.count(pair => {
    pair.agrees
      and bears_on(pair, name)
      and suspected.any(found => (found.sample, found.feature) == (pair.sample, pair.feature))
  })
}

// Whether some untrusted converter that was less often seen to work could stand in for one of
// these.
pub fn could_swap(scenario: Scenario, names: [Text], report: Report, pairs: [Pair]) -> Bool {
  counts = Map.of(blamable(scenario), name => (name, agreements_for(name, report, pairs)))
  names.any(suspect => counts.any((other, count) => {
    count < counts[suspect] and explains(names.filter(name => name != suspect) + [other], pairs)
  }))
}

// Whether no comparison tells two converters apart.
pub fn are_confounded(a: Text, b: Text, pairs: [Pair]) -> Bool {
  pairs.all(pair => bears_on(pair, a) == bears_on(pair, b))
}

// Returns the converters that are in the same disagreements as one, and were as often seen to work.
pub fn alike(scenario: Scenario, member: Text, report: Report, pairs: [Pair]) -> List<Text> {
  count = agreements_for(member, report, pairs)
  scenario.steps.map(step => step.name).filter(name => {
    report.disagreements.all(found => found.involved.has(name) == found.involved.has(member))
      and agreements_for(name, report, pairs) == count
  })
}

// ---- Loops (rule 9)

// Returns the value that enters a loop, and then the one after each lap that fits and works.
fn lap_values(scenario: Scenario, sample: Item, entry: [Text], lap: [Text]) -> List<Item> {
  if entry.size > scenario.max_length { return [] }
  item = run(scenario, sample, entry) else return []
  [item] + lap_values(scenario, sample, entry + lap, lap)
}

fn degrades(laps: [Item], feature: Str, margin: F64) -> Bool {
  if laps.size < 3 or laps.any(item => item.excused.has(feature)) { return false }
  if agree(laps[0], laps[1], feature, margin) {
    return laps[2..].any(later => not agree(laps[0], later, feature, margin))
  }

  for back in 0..laps.size {
    if not laps[..=back].any(seen => agree(seen, laps[laps.size - 1], feature, margin)) { continue }
    for away in 0..back {
      if laps[..away].first_items(2).any(left => {
        agree(left, laps[back], feature, margin) and not agree(left, laps[away], feature, margin)
      }) {
        return false
      }
    }
  }

  (start, once, last) = (laps[0], laps[1], laps[laps.size - 1])
  not agree(start, last, feature, margin)
    and distance(start, last, feature) >= distance(start, once, feature)
    and agrees_with_itself(once, feature)
    and not agree(once, last, feature, margin)
}

// How far each lap is from the start, without those after the last that's beyond the margin.
fn lap_distances(laps: [Item], feature: Str, margin: F64) -> List<F64> {
  var distances = laps[1..].map(item => distance(laps[0], item, feature))
  while distances.last() is some(last) and last <= margin { _ = distances.pop() }
  distances
}

// Returns every loop that degrades a feature, however many others have the same converters.
pub fn degrading_loops(scenario: Scenario) -> List<DegradingLoop> {
  var loops = List<DegradingLoop>()
  for at, sample in scenario.samples {
    for route in routes(scenario, sample).filter(route => route.size <= searched_length(scenario)) {
      for start in 0..route.size {
        (entry, lap) = (route[..start], route[start..])
        is_later_lap = entry.last_items(lap.size) == lap
        is_several_laps = List
          .filled_by(lap.size - 1, last => lap[..=last].list())
          .any(part => lap.chunks(part.size).all(each => each == part))
        if not is_loop(scenario, lap) or is_later_lap or is_several_laps { continue }

        laps = lap_values(scenario, sample, entry, lap)
        for feature in features {
          allowed = margin(scenario, feature, lap)
          if not degrades(laps, feature, allowed) { continue }
          loops.push(DegradingLoop {
            sample: "{at}",
            feature,
            entry,
            format: laps[0].format,
            converters: lap,
            distances: lap_distances(laps, feature, allowed),
            margin: allowed,
          })
        }
      }
    }
  }

  loops
}

pub fn stands_for(narrow: DegradingLoop, wide: DegradingLoop) -> Bool {
  (narrow.sample, narrow.feature) == (wide.sample, wide.feature)
    and narrow.converters.all(name => wide.converters.has(name))
}

// ---- Rankings (rule 10)

pub data WayHome { allowance: F64, distance: F64, is_kept: Bool }

pub fn ways_home(
  scenario: Scenario,
  sample: Item,
  feature: Str,
  out: [Text],
  back: [Text] = [],
) -> List<WayHome> {
  route = out + back
  item = run(scenario, sample, route) else return []
  if not asks_for(scenario, route) or item.excused.has(feature) { return [] }
  if item.format == sample.format {
    return [
      WayHome {
        allowance: margin(scenario, feature, back) - tolerance(feature),
        distance: distance(sample, item, feature),
        is_kept: agree(sample, item, feature, margin(scenario, feature, route)),
      },
    ]
  }

  scenario.steps
    .filter(step => not out.has(step.name))
    .flat_map(step => ways_home(scenario, sample, feature, out, back + [step.name]))
}

pub fn best_way_home(scenario: Scenario, sample: Item, feature: Str, out: [Text]) -> WayHome? {
  ways = ways_home(scenario, sample, feature, out)
  least = try ways.map(way => way.allowance).min()
  ways.filter(way => way.allowance == least).min_by(way => way.distance)
}

// A route is as good as the best way home of the worst sample that it carried.
pub fn preservation(
  scenario: Scenario,
  carried: [Item],
  feature: Str,
  route: [Text],
) -> Preservation {
  bests = carried.map(sample => best_way_home(scenario, sample, feature, route))
  ways = bests.filter_map(best => best)
  if ways.filter(way => not way.is_kept).map(way => way.distance).max() is some(worst) {
    :changed(worst)
  } else if bests.has(none) {
    :unknown
  } else {
    :kept(ways.map(way => way.distance).max() else 0.0)
  }
}

// Whether a route visits no format twice, unless it ends where it began.
pub fn is_direct(scenario: Scenario, route: [Text]) -> Bool {
  if route.is_empty() { return false }
  visited =
    [step_called(scenario, route[0]).source] + route.map(name => step_called(scenario, name).target)
  is_round_trip = visited.first() == visited.last()
  Set.of(visited).size == if is_round_trip { route.size } else { route.size + 1 }
}

// Returns the feature, source, target, converters and dissent of each route that should be ranked.
pub fn ranked_routes(
  scenario: Scenario,
  pairs: [Pair],
) -> Set<(Text, Text, Text, List<Text>, Int)> {
  disputes = pairs.filter(pair => {
    not pair.agrees and is_direct(scenario, pair.first) and is_direct(scenario, pair.second)
  })

  var ranked = Set<(Text, Text, Text, List<Text>, Int)>()
  for sample in scenario.samples {
    for feature in features {
      for arrival in arrivals(scenario, sample, feature) {
        if not is_direct(scenario, arrival.route) { continue }
        dissent = disputes.count(pair => {
          pair.feature == feature and (pair.first == arrival.route or pair.second == arrival.route)
        })

        ranked.add((feature, sample.format, arrival.item.format, arrival.route, dissent))
      }
    }
  }

  ranked
}

// The most listed disagreements in a feature that any one of a route's converters is involved in.
pub fn suspicion(route: [Text], feature: Str, report: Report) -> Int? {
  listed = report.disagreements.filter(found => found.feature == feature)
  route.map(name => listed.count(found => found.involved.has(name))).max()
}

// A route with a lower rank comes first.
pub fn rank(rated: RatedRoute) -> (Int, Int, F64, Int, Int, Int) {
  (standing, grams) = standing_of(rated.preservation)
  (standing, -rated.samples, grams, rated.suspicion, rated.dissent, rated.converters.size)
}

fn standing_of(preservation: Preservation) -> (Int, F64) {
  match preservation {
    :kept(grams) => (1, grams)
    :unknown => (2, 0.0)
    :changed(grams) => (3, grams)
  }
}

// ---- Clean reports (rule 11)

// Returns the converters that are in no listed disagreement, and that no agreement speaks for.
pub fn untested(scenario: Scenario, report: Report, pairs: [Pair]) -> List<Text> {
  scenario.steps.map(step => step.name).filter(name => {
    not report.disagreements.any(found => found.involved.has(name))
      and not pairs.any(pair => pair.agrees and bears_on(pair, name))
  })
}

pub fn untested_promises(scenario: Scenario, report: Report, pairs: [Pair]) -> List<Promise> {
  var untested = List<Promise>()
  for step in scenario.steps {
    for feature in features.filter(feature => not step.may_lose.has(feature)) {
      is_listed = report.disagreements.any(
        found => found.feature == feature and found.involved.has(step.name)
      )
      is_spoken_for =
        pairs.any(pair => pair.feature == feature and pair.agrees and bears_on(pair, step.name))
      if not is_listed and not is_spoken_for {
        untested.push(Promise { converter: step.name, feature })
      }
    }
  }

  untested
}

pub fn is_clean(scenario: Scenario, report: Report, pairs: [Pair]) -> Bool {
  untested(scenario, report, pairs).is_empty()
    and untested_promises(scenario, report, pairs).is_empty()
    and pairs.all(pair => pair.agrees)
    and degrading_loops(scenario).is_empty()
    and report.rejections.is_empty()
}
