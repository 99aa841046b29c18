const triangle: List<Link> = [
  Link { name: "ab", source: "a", target: "b" },
  Link { name: "bc", source: "b", target: "c" },
  Link { name: "ac", source: "a", target: "c" },
  Link { name: "ca", source: "c", target: "a" },
]

// A reach that tries every route.
pub fn up_to(max_length: Int) -> Reach { Reach { max_length, search_length: max_length } }

// A conversion that writes down where the value has been.
fn stamp(converter: Size, trail: Text) -> Text { "{trail} {triangle[converter].name}" }

test "every route up to the limit is tried, shortest first" {
  tree = explore(triangle, "a", Text("x"), up_to(3), stamp)
  expect tree.outcomes.map(outcome => "{outcome.value} in {outcome.format}") == [
    "x in a",
    "x ab in b",
    "x ac in c",
    "x ab bc in c",
    "x ac ca in a",
    "x ab bc ca in a",
    "x ac ca ab in b",
    "x ac ca ac in c",
  ]

  expect names(triangle, tree.outcomes[5].route) == ["ab", "bc", "ca"]
}

test "each route costs one conversion, however long it is" {
  var conversions = 0
  tree = explore(triangle, "a", Text("x"), up_to(9), (converter, trail) => {
    conversions += 1
    stamp(converter, trail)
  })

  expect conversions == tree.outcomes.size - 1
}

test "a rejection ends its route, and no other" {
  tree = explore(triangle, "a", Text("x"), up_to(3), (converter, trail) => {
    if triangle[converter].name == "ac" { fail Rejection { reason: "too big" } }
    stamp(converter, trail)
  })

  expect tree.outcomes.map(outcome => outcome.value) == ["x", "x ab", "x ab bc", "x ab bc ca"]
  expect tree.dead_ends == [DeadEnd { route: [2], reason: "too big" }]
}

test "past the search length, a route only goes round its loop again, in whole laps" {
  tree = explore(triangle, "a", Text("x"), Reach { max_length: 7, search_length: 2 }, stamp)
  expect tree.outcomes[5..].map(outcome => outcome.value)
    == ["x ac ca ac", "x ac ca ac ca", "x ac ca ac ca ac", "x ac ca ac ca ac ca"]
  expect tree.round_trips == [RoundTrip { converters: [2, 3], laps: [0, 4, 6, 8] }]
}

test "a search length can't take a route past the limit" {
  tree = explore(triangle, "a", Text("x"), Reach { max_length: 1, search_length: 5 }, stamp)
  expect tree.outcomes.map(outcome => outcome.value) == ["x", "x ab", "x ac"]
}

test "a loop is found where it's entered, and not again at each lap or as two laps" {
  links = [
    Link { name: "ab", source: "a", target: "b" },
    Link { name: "bb", source: "b", target: "b" },
  ]

  tree = explore(links, "a", 0, up_to(5), (_, value) => value)
  expect tree.round_trips == [RoundTrip { converters: [1], laps: [1, 2, 3, 4, 5] }]
}

test "a rejection ends a loop, and the converter isn't asked again" {
  links = [Link { name: "aa", source: "a", target: "a" }]
  tree = explore(links, "a", 0, Reach { max_length: 9, search_length: each(1, 9) }, (_, count) => {
    if count == 2 { fail Rejection { reason: "worn out" } }
    count + 1
  })

  expect tree.round_trips == [RoundTrip { converters: [0], laps: [0, 1, 2] }]
  expect tree.dead_ends == [DeadEnd { route: [0, 0, 0], reason: "worn out" }]
}
