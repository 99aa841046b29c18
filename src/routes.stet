// Sends one sample along the routes of a network, and keeps what arrives at the end of each.

part proofs/routes

// What the user declared about a converter.
pub data Link { name: Text, source: Text, target: Text, may_lose: List<Text> = [] }

pub spec fn have_unique_names(links: [Link]) -> Bool {
  every a, first in links {
    every b, second in links { a == b or first.name != second.name }
  }
}

// The converters that a value goes through, in order, by their positions in the list of links.
pub type Route = List<Size>

// Whether a converter ran on either of two routes after they had parted.
pub spec fn runs_after_parting(first: [Size], second: [Size], converter: Int) -> Bool {
  runs_alone(first, second, converter) or runs_alone(second, first, converter)
}

spec fn runs_alone(route: [Size], other: [Size], converter: Int) -> Bool {
  any at, step in route {
    step == converter
      and any earlier in 0..=at { earlier >= other.size or other[earlier] != route[earlier] }
  }
}

// Returns how many steps two routes take together before they part.
pub fn shared_steps(first: [Size], second: [Size]) -> Size {
  var shared = 0
  while shared < min(first.size, second.size) and first[shared] == second[shared] { shared += 1 }

  shared
}

// Whether each converter in a route reads what the one before it wrote, starting from a format.
pub spec fn joins_up(links: [Link], format: Str, route: [Size]) -> Bool {
  every at, converter in route {
    converter < links.size and links[converter].source == format_after(links, format, route[..at])
  }
}

spec fn format_after(links: [Link], format: Str, route: [Size]) -> Str {
  if route.last() is some(last) and last < links.size { links[last].target } else { format }
}

// What a converter fails with when it can't convert a value.
pub data Rejection { reason: Text }

Rejection is Shown {
  fn text(self) -> Text { @reason }
}

// The value that a route delivered. `parent` is the position of the outcome that it was made from.
pub data Outcome<Value> { route: Route, format: Text, value: Value, parent: Size? }

// A route whose last converter rejected what it was given.
pub data DeadEnd { route: Route, reason: Text }

// A loop that the sample was sent round. `laps` has the outcome at which it entered, and then the
// one after each lap, by their positions.
pub data RoundTrip { converters: Route, laps: List<Size> }

// No route is longer than `max_length`. Every route is tried up to `search_length`, and a route
// only gets longer than that by going round its last loop again.
pub data Reach { max_length: Int, search_length: Int } where max_length >= 0

// All that became of one sample. Each outcome is made from an earlier one by a single conversion,
// so routes that begin alike share that work. The first is the sample itself, with an empty route.
pub type Tree<Value: Owned> {
  pub readonly outcomes: List<Outcome<Value>>,
  pub readonly dead_ends: List<DeadEnd> = [],
  pub readonly round_trips: List<RoundTrip> = [],

  // Where an outcome and a converter led, or none if the converter rejected it.
  steps: Map<(Size, Size), Size?> = Map(),
}
  claim every key, end in @steps {
    key.0 < @outcomes.size
      and if end is some(at) {
        at < @outcomes.size and @outcomes[at].route == @outcomes[key.0].route + [key.1]
      } else {
        any dead_end in @dead_ends { dead_end.route == @outcomes[key.0].route + [key.1] }
      }
  }

  claim every at, outcome in @outcomes {
    if outcome.parent is some(parent) {
      parent < at and @outcomes[parent].route.is_prefix_of(outcome.route)
    }
  }

// Whether each route joins up from the sample's format, and its result is filed under its own.
pub spec fn Tree.follows(self, links: [Link], format: Str) -> Bool {
  @outcomes.size > 0
    and @outcomes[0].route == []
    and @outcomes[0].format == format
    and every outcome in @outcomes {
      joins_up(links, format, outcome.route)
        and outcome.format == format_after(links, format, outcome.route)
    }
}

pub spec fn Tree.fits(self, max_length: Int) -> Bool {
  (every outcome in @outcomes { outcome.route.size <= max_length })
    and every end in @dead_ends { end.route.size <= max_length }
}

// Whether a route delivered a value, or was cut short by a rejection.
spec fn Tree.has_tried(self, route: [Size]) -> Bool {
  (any outcome in @outcomes { outcome.route == route })
    or any end in @dead_ends { end.route.is_prefix_of(route) }
}

pub spec fn Tree.has_tried_all(self, links: [Link], format: Str, length: Int) -> Bool {
  every route: Route {
    if route.size <= length and joins_up(links, format, route) { @has_tried(route) }
  }
}

pub fn explore<Value: Owned, E>(
  links: [Link],
  format: Str,
  take sample: Value,
  reach: Reach,
  convert: fn(Size, Value) -> Value fails Rejection | E,
) -> Tree<Value> fails E {
  claim if succeeds {
    result.follows(links, format) and result.fits(reach.max_length)
  }

  claim if succeeds {
    result.has_tried_all(links, format, min(reach.search_length, reach.max_length))
  }

  var tree = Tree<Value> { outcomes: [Outcome { route: [], format, value: sample, parent: none }] }
  search_length = min(reach.search_length, reach.max_length)
  var at = 0
  while at < tree.outcomes.size and tree.outcomes[at].route.size < search_length {
    invariant tree.follows(links, format) and tree.fits(reach.max_length)
    invariant every done in 0..at { tree.has_expanded(links, done) }
    invariant every later in at..tree.outcomes.size {
      every earlier in at..later {
        0 <= tree.outcomes[later].route.size - tree.outcomes[earlier].route.size <= 1
      }
    }

    tree.expand(links, at, convert)
    at += 1
  }

  prove tree.has_tried_all(links, format, search_length) by {
    prove every route: Route {
      if route.size <= search_length and joins_up(links, format, route) { tree.has_tried(route) }
    } by {
      tree.tries(links, format, search_length, route)
    }
  }

  spec searched = tree
  for trip in take tree.first_laps() {
    proof searched.first_lap_repeats(links, trip)
    tree.repeat(links, trip, reach.max_length, convert)
  }

  tree
}

// Puts the outcome at `start` through each converter that reads its format.
fn Tree.expand<Value: Owned, E>(
  edit self,
  links: [Link],
  start: Size,
  convert: fn(Size, Value) -> Value fails Rejection | E,
) fails E {
  proved require @is_sound(links), start < @outcomes.size
  claim if succeeds { @is_sound(links) and @has_grown(old self, start, 1) }
  claim if succeeds {
    @has_expanded(links, start) and @has_branched(old self, start)
  }

  for converter, link in links {
    if link.source == @outcomes[start].format { _ = @step(links, start, converter, convert) }
  }
}

// Puts the outcome at `start` through one more converter, unless that's been done already.
fn Tree.step<Value: Owned, E>(
  edit self,
  links: [Link],
  start: Size,
  converter: Size,
  convert: fn(Size, Value) -> Value fails Rejection | E,
) -> Size? fails E {
  proved require @is_sound(links), start < @outcomes.size, converter < links.size
  proved require links[converter].source == @outcomes[start].format
  claim if succeeds { @is_sound(links) and @has_grown(old self, start, 1) }
  claim if succeeds {
    @steps.has((start, converter)) and @has_branched(old self, start)
  }

  claim if succeeds and result is some(end) {
    end < @outcomes.size and @outcomes[end].route == @outcomes[start].route + [converter]
  }

  if @steps.get((start, converter)) is some(known) { return known }

  route = @outcomes[start].route + [converter]
  value = convert(converter, @outcomes[start].value) catch Rejection(rejection) {
    @dead_ends.push(DeadEnd { route, reason: rejection.reason })
    @steps[(start, converter)] = none
    return none
  }

  end = @outcomes.size
  @outcomes.push(Outcome { route, format: links[converter].target, value, parent: start })
  @steps[(start, converter)] = end
  end
}

// Finds each place where a route has just been round a loop for the first time.
fn Tree.first_laps(self) -> List<RoundTrip> {
  claim every trip in result { @is_first_lap_of(trip) }

  var trips = List<RoundTrip>()
  for end, outcome in @outcomes {
    var earlier = outcome.parent
    while earlier is some(start) {
      invariant if earlier is some(at) {
        at < @outcomes.size and @outcomes[at].route.is_prefix_of(outcome.route)
      }

      entry = @outcomes[start]
      if entry.format == outcome.format and is_first_lap(outcome.route, entry.route.size) {
        trips.push(RoundTrip { converters: outcome.route[entry.route.size..], laps: [start, end] })
      }

      earlier = entry.parent
    }
  }

  trips
}

// Whether the route's steps from `start` on are one lap, and don't follow another just like it.
fn is_first_lap(route: [Size], start: Size) -> Bool {
  lap = route[start..]
  if route[..start].last_items(lap.size) == lap { return false }
  for period in 1..lap.size {
    if lap.size % period == 0 and lap[period..] == lap[..lap.size - period] { return false }
  }

  true
}

// Sends a value round its loop until another lap wouldn't fit, or a converter rejects it.
fn Tree.repeat<Value: Owned, E>(
  edit self,
  links: [Link],
  take trip: RoundTrip,
  max_length: Int,
  convert: fn(Size, Value) -> Value fails Rejection | E,
) fails E {
  proved require @is_sound(links), @fits(max_length), @can_repeat(links, trip)
  claim if succeeds { @is_sound(links) and @extends(old self) }
  claim if succeeds { @fits(max_length) }

  var laps = take trip.laps
  var at = laps[laps.size - 1]
  while @outcomes[at].route.size + trip.converters.size <= max_length {
    at = @follow(links, at, trip.converters, convert) else break
    laps.push(at)
  }

  @round_trips.push(RoundTrip { converters: trip.converters, laps })
}

fn Tree.follow<Value: Owned, E>(
  edit self,
  links: [Link],
  start: Size,
  converters: [Size],
  convert: fn(Size, Value) -> Value fails Rejection | E,
) -> Size? fails E {
  proved require @is_sound(links),
    start < @outcomes.size,
    joins_up(links, @outcomes[start].format, converters)
  claim if succeeds {
    @is_sound(links) and @has_grown(old self, start, converters.size)
  }

  claim if succeeds and result is some(end) {
    end < @outcomes.size
      and @outcomes[end].format == format_after(links, @outcomes[start].format, converters)
  }

  var at = start
  for done, converter in converters {
    invariant @outcomes[at].route.size == @outcomes[start].route.size + done
    invariant @outcomes[at].format
      == format_after(links, @outcomes[start].format, converters[..done])

    at = try @step(links, at, converter, convert)
  }

  at
}

pub fn names(links: [Link], route: [Size]) -> List<Text> {
  claim result.size == route.size
  claim every at, converter in route {
    converter < links.size and result[at] == links[converter].name
  }

  route.map(converter => links[converter].name)
}
