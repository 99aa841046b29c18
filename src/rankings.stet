// Ranks the routes between two formats by how well they preserved a feature.

import math

import ./disagreements { Disagreement }
import ./routes { Route }
import ./trials { Gap, Trial }

// How near to the sample a route's result came when it was converted back, by the best of the ways
// with the least allowance. A way back has to promise the feature, and use none of the route's own
// converters. It's `unknown` if no such way was both short enough and worked.
pub type Preservation = kept(F64) | unknown | changed(F64)

// A route known to be bad comes after one that couldn't be measured.
fn Preservation.badness(self) -> (Int, F64) {
  match self {
    :kept(distance) => (0, distance)
    :unknown => (1, 0.0)
    :changed(distance) => (2, distance)
  }
}

pub data RatedRoute {
  converters: List<Text>,

  // How it did on its worst sample. It starts as the best that there is, so that each sample can
  // only make it worse. A route in a report has always had a sample.
  preservation: Preservation = :kept(0.0),

  // How many samples it converted without a rejection.
  samples: Int = 0,

  // How many times another route in its ranking disagreed with it.
  dissent: Int = 0,

  // The most listed disagreements in this feature that any one of its converters is involved in.
  suspicion: Int = 0,
}

// The routes from one format to another that promise a feature and visit no format twice, best
// first. If the two formats are the same, the routes are round trips.
pub data Ranking { feature: Text, source: Text, target: Text, routes: List<RatedRoute> }

data Journey { feature: Text, source: Text, target: Text }

// How the routes have done on the samples so far.
pub type Ratings { by_journey: Map<Journey, Map<Route, RatedRoute>> = Map() }

pub fn Ratings.new() -> Ratings { Ratings {} }

pub fn Ratings.gather<Value: Owned>(edit self, trial: Trial<Value>) {
  homecomings = best_homecomings(trial)
  for point in trial.meeting_points() {
    rivals = point.filter(at => is_direct(trial, at))
    for at in rivals {
      outcome = trial.outcomes[at]
      journey = Journey {
        feature: trial.feature.name,
        source: trial.outcomes[0].format,
        target: outcome.format,
      }

      edit rated = @by_journey.get_or_insert(journey, Map()).get_or_insert_by(outcome.route, () => {
        RatedRoute { converters: routes.names(trial.links, outcome.route) }
      })

      preservation = preservation_of(homecomings[at])
      if preservation.badness() > rated.preservation.badness() { rated.preservation = preservation }
      rated.samples += 1
      rated.dissent += rivals.count(other => other != at and not trial.compare(at, other).agrees)
    }
  }
}

// The total allowance of a way back, and how near to the sample its round trip ended.
data Homecoming { allowance: F64, gap: Gap }

// A rough way back could land near the sample by chance, so the least allowance comes first.
fn Homecoming.is_better_than(self, other: Homecoming) -> Bool {
  @allowance < other.allowance
    or (@allowance == other.allowance and @gap.distance < other.gap.distance)
}

// For each outcome, the best way for it to next reach the sample's format.
fn best_homecomings<Value: Owned>(trial: Trial<Value>) -> List<Homecoming?> {
  var best = List<Homecoming?>.filled(trial.outcomes.size, none)

  for home in 1..trial.outcomes.size {
    if not trial.can_compare(0, home) { continue }
    gap = trial.compare(0, home)
    round_trip = trial.outcomes[home].route

    // This is a way back for each outcome on its route since the sample's format was last left.
    var at = home
    loop {
      turn = trial.outcomes[at].route.size
      homecoming = Homecoming { allowance: allowance_of(trial, round_trip[turn..]), gap }
      is_better = best[at] is not some(known) or homecoming.is_better_than(known)
      if is_better and is_independent(round_trip, turn) { best[at] = homecoming }

      at = trial.outcomes[at].parent else break
      if trial.outcomes[at].format == trial.outcomes[home].format { break }
    }
  }

  best
}

// The sum is exact, so that ways back with the same allowances tie in whatever order they come.
fn allowance_of<Value: Owned>(trial: Trial<Value>, way_back: [Size]) -> F64 {
  if not trial.feature.has_allowances() { return 0.0 }
  math.exact_sum(way_back.map(converter => trial.feature.allowance(converter)))
}

// Whether a round trip's way back, which starts at `turn`, uses no converter of its way out. One
// that does could undo its own fault, as a second flip or swap undoes the first.
fn is_independent(round_trip: [Size], turn: Size) -> Bool {
  not round_trip[turn..].any(converter => round_trip[..turn].has(converter))
}

fn preservation_of(homecoming: Homecoming?) -> Preservation {
  gap = homecoming?.gap else return :unknown
  if gap.agrees { :kept(gap.distance) } else { :changed(gap.distance) }
}

// Whether a route goes somewhere and visits no format twice, unless by ending where it began.
fn is_direct<Value: Owned>(trial: Trial<Value>, at: Size) -> Bool {
  route = trial.outcomes[at].route
  not route.is_empty()
    and Set.of(route.map(converter => trial.links[converter].source[..])).size == route.size
    and Set.of(route.map(converter => trial.links[converter].target[..])).size == route.size
}

pub fn Ratings.rankings(self, listed: [Disagreement]) -> List<Ranking> {
  counts = count_involvements(listed)
  @by_journey.map((journey, rated) => {
    var ranked = rated.values()
    if counts.get(journey.feature) is some(by_converter) {
      for edit route in ranked {
        route.suspicion = route.converters.filter_map(name => by_converter.get(name)).max() else 0
      }
    }

    ranked.sort_by(route => {
      (standing, distance) = route.preservation.badness()
      (standing, -route.samples, distance, route.suspicion, route.dissent, route.converters.size)
    })

    Ranking {
      feature: journey.feature,
      source: journey.source,
      target: journey.target,
      routes: ranked,
    }
  })
}

// For each feature and then each converter, how many of the disagreements involve it.
fn count_involvements(listed: [Disagreement]) -> Map<Text, Map<Text, Int>> {
  var counts = Map<Text, Map<Text, Int>>()
  for found in listed {
    edit by_converter = counts.get_or_insert(found.feature, Map())
    for name in found.involved { by_converter.increment(name) }
  }

  counts
}
