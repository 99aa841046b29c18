import ./routes { up_to }

const links: List<Link> = [
  Link { name: "full", source: "a", target: "b" },
  Link { name: "plain", source: "a", target: "b", may_lose: ["color"] },
  Link { name: "back", source: "b", target: "a" },
]

fn is_equal(a: F64, b: F64) -> Bool { a == b }
fn difference(a: F64, b: F64) -> F64 { a - b }

fn meeting_routes(name: Str) -> List<List<Text>> {
  tree = routes.explore(links, "a", 0.0, up_to(2), (_, value) => value)
  feature = Feature<F64>.new(name, :exact(is_equal), 0.0)
  Trial { links, outcomes: tree.outcomes, feature }.meeting_points().map(point => {
    point.map(at => routes.names(links, tree.outcomes[at].route).join(" "))
  })
}

test "a route that may lose a feature anywhere along it is left out for that feature" {
  expect meeting_routes("color") == [["", "full back"], ["full"]]
}

test "that route still takes part for other features" {
  expect meeting_routes("size") == [["", "full back", "plain back"], ["full", "plain"]]
}

fn gap_between(take comparison: Comparison<F64>, tolerance: F64, a: F64, b: F64) -> Gap {
  values = [a, b]
  tree = routes.explore(links, "a", 0.0, up_to(1), (converter, _) => values[converter])
  feature = Feature<F64>.new("size", comparison, tolerance)
  Trial { links, outcomes: tree.outcomes, feature }.compare(1, 2)
}

test "an exact feature is either the same or a distance of 1 away" {
  expect gap_between(:exact(is_equal), 0.0, 7.0, 7.0) == Gap { distance: 0.0, agrees: true }
  expect gap_between(:exact(is_equal), 0.0, 7.0, 9.0) == Gap { distance: 1.0, agrees: false }
}

test "a distance agrees up to and including the tolerance" {
  expect gap_between(:measured(difference), 0.5, 1.5, 1.0) == Gap { distance: 0.5, agrees: true }
  expect gap_between(:measured(difference), 0.5, 1.75, 1.0) == Gap { distance: 0.75, agrees: false }
}

test "neither a negative distance nor NaN passes for a small one" {
  expect gap_between(:measured(difference), 0.5, 1.0, 9.0) == Gap { distance: 8.0, agrees: false }
  expect gap_between(:measured(difference), 0.5, 1.0, 0.0 / 0.0)
    == Gap { distance: F64.infinity(), agrees: false }
}

// It answers with its first value, so a test can choose what it says in each order.
fn first_of(a: F64, _b: F64) -> F64 { a }

test "the distance is the larger of the two orders', even if just one is negative or NaN" {
  (far, distance) = each((3.0, 3.0), (-3.0, 3.0), (0.0 / 0.0, F64.infinity()))
  expect gap_between(:measured(first_of), 0.5, far, 0.25) == Gap { distance, agrees: false }
  expect gap_between(:measured(first_of), 0.5, 0.25, far) == Gap { distance, agrees: false }
}
