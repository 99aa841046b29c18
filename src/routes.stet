// Sends one sample along the routes of a network, and keeps what arrives at the end of each.

// What the user declared about a converter.
pub data Link { name: Text, source: Text, target: Text, may_lose: List<Text> = [] }

pub spec fn have_unique_names(links: [Link]) -> Bool {
  every a, first in links {
    every b, second in links { a == b or first.name != second.name }
  }
}

// The converters that a value goes through, in order, by their positions in the list of links.
pub type Route = List<Size>

// Whether a converter ran on either of two routes after they had parted.
pub spec fn involves(first: [Size], second: [Size], converter: Int) -> Bool {
  runs_alone(first, second, converter) or runs_alone(second, first, converter)
}

spec fn runs_alone(route: [Size], other: [Size], converter: Int) -> Bool {
  any at, step in route {
    step == converter
      and any earlier in 0..=at { earlier >= other.size or other[earlier] != route[earlier] }
  }
}

// What a converter fails with when it can't convert a value.
pub data Rejection { reason: Text }

Rejection is Shown {
  fn text(self) -> Text { @reason }
}

// The value that a route delivered. `parent` is the position of the outcome that it was made from.
pub data Outcome<Value> { route: Route, format: Text, value: Value, parent: Size? }

// A route whose last converter rejected what it was given.
pub data DeadEnd { route: Route, reason: Text }

// A loop that the sample was sent round. `laps` has the outcome at which it entered, and then the
// one after each lap, by their positions.
pub data RoundTrip { converters: Route, laps: List<Size> }

// No route is longer than `max_length`. Every route is tried up to `search_length`, and a route
// only gets longer than that by going round its last loop again.
pub data Reach { max_length: Int, search_length: Int }

pub fn Reach.up_to(max_length: Int) -> Reach { Reach { max_length, search_length: max_length } }

// All that became of one sample. Each outcome is made from an earlier one by a single conversion,
// so routes that begin alike share that work. The first is the sample itself, with an empty route.
pub type Tree<Value: Owned> {
  pub readonly outcomes: List<Outcome<Value>>,
  pub readonly dead_ends: List<DeadEnd> = [],
  pub readonly round_trips: List<RoundTrip> = [],

  // Where an outcome and a converter led, or none if the converter rejected it.
  steps: Map<(Size, Size), Size?> = Map(),
}

pub fn explore<Value: Owned, E>(
  links: [Link],
  format: Str,
  take sample: Value,
  reach: Reach,
  convert: fn(Size, Value) -> Value fails Rejection | E,
) -> Tree<Value> fails E {
  var tree = Tree<Value> { outcomes: [Outcome { route: [], format, value: sample, parent: none }] }
  search_length = min(reach.search_length, reach.max_length)
  var at = 0
  while at < tree.outcomes.size and tree.outcomes[at].route.size < search_length {
    for converter, link in links {
      if link.source == tree.outcomes[at].format { _ = tree.step(links, at, converter, convert) }
    }

    at += 1
  }

  for trip in take tree.first_laps() { tree.repeat(links, trip, reach.max_length, convert) }
  tree
}

// Puts the outcome at `start` through one more converter, unless that's been done already.
fn Tree.step<Value: Owned, E>(
  edit self,
  links: [Link],
  start: Size,
  converter: Size,
  convert: fn(Size, Value) -> Value fails Rejection | E,
) -> Size? fails E {
  if @steps.get((start, converter)) is some(known) { return known }

  route = @outcomes[start].route + [converter]
  value = convert(converter, @outcomes[start].value) catch Rejection(rejection) {
    @dead_ends.push(DeadEnd { route, reason: rejection.reason })
    @steps[(start, converter)] = none
    return none
  }

  end = @outcomes.size
  @outcomes.push(Outcome { route, format: links[converter].target, value, parent: start })
  @steps[(start, converter)] = end
  end
}

// Finds each place where a route has just been round a loop for the first time.
fn Tree.first_laps(self) -> List<RoundTrip> {
  var trips = List<RoundTrip>()
  for end, outcome in @outcomes {
    var earlier = outcome.parent
    while earlier is some(start) {
      entry = @outcomes[start]
      if entry.format == outcome.format and is_first_lap(outcome.route, entry.route.size) {
        trips.push(RoundTrip { converters: outcome.route[entry.route.size..], laps: [start, end] })
      }

      earlier = entry.parent
    }
  }

  trips
}

// Whether the route's steps from `start` on are one lap, and don't follow another just like it.
fn is_first_lap(route: [Size], start: Size) -> Bool {
  lap = route[start..]
  if route[..start].last_items(lap.size) == lap { return false }
  for period in 1..lap.size {
    if lap.size % period == 0 and lap[period..] == lap[..lap.size - period] { return false }
  }

  true
}

// Sends a value round its loop until another lap wouldn't fit, or a converter rejects it.
fn Tree.repeat<Value: Owned, E>(
  edit self,
  links: [Link],
  take trip: RoundTrip,
  max_length: Int,
  convert: fn(Size, Value) -> Value fails Rejection | E,
) fails E {
  var laps = take trip.laps
  var at = laps[laps.size - 1]
  while @outcomes[at].route.size + trip.converters.size <= max_length {
    at = @follow(links, at, trip.converters, convert) else break
    laps.push(at)
  }

  @round_trips.push(RoundTrip { converters: trip.converters, laps })
}

fn Tree.follow<Value: Owned, E>(
  edit self,
  links: [Link],
  start: Size,
  converters: [Size],
  convert: fn(Size, Value) -> Value fails Rejection | E,
) -> Size? fails E {
  var at = start
  for converter in converters { at = try @step(links, at, converter, convert) }
  at
}

pub fn names(links: [Link], route: [Size]) -> List<Text> {
  claim result.size == route.size
  claim every at, converter in route {
    converter < links.size and result[at] == links[converter].name
  }

  route.map(converter => links[converter].name)
}
