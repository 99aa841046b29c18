// Sends one sample along the routes of a network, and keeps what arrives at the end of each.

// What the user declared about a converter.
pub data Link { name: Text, source: Text, target: Text, may_lose: List<Text> = [] }

// The converters that a value goes through, in order, by their positions in the list of links.
pub type Route = List<Size>

// What a converter fails with when it can't convert a value.
pub data Rejection { reason: Text }

Rejection is Shown {
  fn text(self) -> Text { @reason }
}

// The value that a route delivered.
pub data Outcome<Value> { route: Route, format: Text, value: Value }

// A route whose last converter rejected what it was given.
pub data DeadEnd { route: Route, reason: Text }

// All that became of one sample. Each outcome is made from an earlier one by a single conversion,
// so routes that begin alike share that work. The first is the sample itself, with an empty route.
pub type Tree<Value: Owned> {
  pub readonly outcomes: List<Outcome<Value>>,
  pub readonly dead_ends: List<DeadEnd> = [],
}

// Tries every route of up to `max_length` converters, shortest first.
pub fn explore<Value: Owned, E>(
  links: [Link],
  format: Str,
  take sample: Value,
  max_length: Int,
  convert: fn(Size, Value) -> Value fails Rejection | E,
) -> Tree<Value> fails E {
  var tree = Tree<Value> { outcomes: [Outcome { route: [], format, value: sample }] }
  var at = 0
  while at < tree.outcomes.size and tree.outcomes[at].route.size < max_length {
    for converter, link in links {
      if link.source == tree.outcomes[at].format { tree.step(links, at, converter, convert) }
    }

    at += 1
  }

  tree
}

// Puts the outcome at `start` through one more converter.
fn Tree.step<Value: Owned, E>(
  edit self,
  links: [Link],
  start: Size,
  converter: Size,
  convert: fn(Size, Value) -> Value fails Rejection | E,
) fails E {
  route = @outcomes[start].route + [converter]
  value = convert(converter, @outcomes[start].value) catch Rejection(rejection) {
    @dead_ends.push(DeadEnd { route, reason: rejection.reason })
    return
  }

  @outcomes.push(Outcome { route, format: links[converter].target, value })
}

pub fn names(links: [Link], route: [Size]) -> List<Text> {
  route.map(converter => links[converter].name)
}
