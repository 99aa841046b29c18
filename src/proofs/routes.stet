// The terms and lemmas that only the proofs about exploring need.

part of routes

spec fn Tree.is_sound(self, links: [Link]) -> Bool {
  @outcomes.size > 0 and @follows(links, @outcomes[0].format)
}

// Whether a tree still has all that an earlier one did, in the same places.
spec fn Tree.extends(self, earlier: Tree<Value>) -> Bool {
  earlier.outcomes.size <= @outcomes.size
    and (every at, outcome in earlier.outcomes {
      @outcomes[at].route == outcome.route and @outcomes[at].format == outcome.format
    })
    and earlier.dead_ends.is_prefix_of(@dead_ends)
}

// Whether it has only gained routes that are at most `steps` longer than the one at `start`.
spec fn Tree.has_grown(self, earlier: Tree<Value>, start: Size, steps: Int) -> Bool {
  start < earlier.outcomes.size and @extends(earlier) and every limit: Int {
    if earlier.fits(limit) and earlier.outcomes[start].route.size + steps <= limit { @fits(limit) }
  }
}

// Whether it has forgotten no step, and each new outcome is one step further than that at `start`.
spec fn Tree.has_branched(self, earlier: Tree<Value>, start: Size) -> Bool {
  start < @outcomes.size
    and (every key, _ in earlier.steps { @steps.has(key) })
    and every at in earlier.outcomes.size..@outcomes.size {
      @outcomes[at].route.size == @outcomes[start].route.size + 1
    }
}

// Whether an outcome has been given to each converter that reads its format.
spec fn Tree.has_expanded(self, links: [Link], at: Int) -> Bool {
  0 <= at < @outcomes.size and every converter, link in links {
    if link.source == @outcomes[at].format { @steps.has((at, converter)) }
  }
}

// If every short outcome has been expanded, then each short route has been tried.
proof fn Tree.tries(self, links: [Link], format: Str, length: Int, route: [Size]) {
  require @follows(links, format)
  require every at, outcome in @outcomes {
    if outcome.route.size < length { @has_expanded(links, at) }
  }

  require route.size <= length and joins_up(links, format, route)
  claim @has_tried(route)

  if route.size > 0 { @tries(links, format, length, route[..route.size - 1]) }
}

// Whether a trip is the part of a route between two visits to one format.
spec fn Tree.is_first_lap_of(self, trip: RoundTrip) -> Bool {
  trip.laps is [start, end]
    and start < @outcomes.size
    and end < @outcomes.size
    and @outcomes[start].format == @outcomes[end].format
    and @outcomes[start].route.is_prefix_of(@outcomes[end].route)
    and trip.converters == @outcomes[end].route[@outcomes[start].route.size..]
}

// Whether a trip's converters go from where its last lap ended back to that format.
spec fn Tree.can_repeat(self, links: [Link], trip: RoundTrip) -> Bool {
  trip.laps.last() is some(at)
    and at < @outcomes.size
    and is_loop(links, @outcomes[at].format, trip.converters)
}

spec fn is_loop(links: [Link], format: Str, lap: [Size]) -> Bool {
  joins_up(links, format, lap) and format_after(links, format, lap) == format
}

proof fn Tree.first_lap_repeats(self, links: [Link], trip: RoundTrip) {
  require @is_sound(links), @is_first_lap_of(trip)
  claim @can_repeat(links, trip)
}
