const triangle: List<Link> = [
  Link { name: "ab", source: "a", target: "b" },
  Link { name: "bc", source: "b", target: "c" },
  Link { name: "ac", source: "a", target: "c" },
  Link { name: "ca", source: "c", target: "a" },
]

// A conversion that writes down where the value has been.
fn stamp(converter: Size, trail: Text) -> Text { "{trail} {triangle[converter].name}" }

test "every route up to the limit is tried, shortest first" {
  tree = explore(triangle, "a", Text("x"), 3, stamp)
  expect tree.outcomes.map(outcome => "{outcome.value} in {outcome.format}") == [
    "x in a",
    "x ab in b",
    "x ac in c",
    "x ab bc in c",
    "x ac ca in a",
    "x ab bc ca in a",
    "x ac ca ab in b",
    "x ac ca ac in c",
  ]

  expect names(triangle, tree.outcomes[5].route) == ["ab", "bc", "ca"]
}

test "each route costs one conversion, however long it is" {
  var conversions = 0
  tree = explore(triangle, "a", Text("x"), 9, (converter, trail) => {
    conversions += 1
    stamp(converter, trail)
  })

  expect conversions == tree.outcomes.size - 1
}

test "a rejection ends its route, and no other" {
  tree = explore(triangle, "a", Text("x"), 3, (converter, trail) => {
    if triangle[converter].name == "ac" { fail Rejection { reason: "too big" } }
    stamp(converter, trail)
  })

  expect tree.outcomes.map(outcome => outcome.value) == ["x", "x ab", "x ab bc", "x ab bc ca"]
  expect tree.dead_ends == [DeadEnd { route: [2], reason: "too big" }]
}
