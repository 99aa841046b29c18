// Converters that declare how much they may lose.

import converters { Network, Report }

import ./helpers { ranked, unchanged }
import ./parcels { Parcel, add_grams, grams_apart, parcel_network }

const tea = Parcel { label: "tea", grams: 1057.0 }

fn round_down(parcel: Parcel, grid: F64) -> Parcel {
  Parcel { ..parcel, grams: (parcel.grams / grid).floor() * grid }
}

// A network in which `save` takes the tea from A to B, with an allowance in its weight.
fn saving(
  take save: fn(Parcel) -> Parcel fails converters.Rejection,
  allowance: F64,
) -> Network<Parcel> {
  var network = parcel_network()
  network.add_converter("save", "A", "B", save)
  network.add_allowance("save", "weight", allowance)
  network.add_sample("tea", "A", tea)
  network
}

// The same, and `load` takes it back.
fn round_trip(
  take save: fn(Parcel) -> Parcel fails converters.Rejection,
  allowance: F64,
) -> Network<Parcel> {
  var network = saving(save, allowance)
  network.add_converter("load", "B", "A", unchanged)
  network
}

fn disagreements(report: Report) -> List<Text> {
  report.disagreements.map(found => {
    routes = "[{found.first.join(" ")}] [{found.second.join(" ")}]"
    "{found.feature}: {routes} {found.distance} > {found.margin}"
  })
}

fn has_line(report: Report, line: Str) -> Bool { report.summary().lines().has("  {line}") }

test "a converter that rounds is honest if its allowance and the tolerance cover the loss" {
  report = round_trip(round_down(_, 10.0), each(9.0, 5.0)).check(4)
  expect report.is_clean()
  expect ranked(report, "weight", "A", "B") == ["save kept(7)"]
}

test "it's in a disagreement if they don't" {
  report = round_trip(round_down(_, 10.0), 4.0).check(4)
  expect disagreements(report) == ["weight: [] [save load] 7 > 6"]
  expect report.loops == []
  expect has_line(
    report,
    "tea, weight: the sample and [save, load] differ by 7, where 6 is allowed",
  )
}

test "an external converter's allowance counts in just the same way" {
  allowance = each(9.0, 5.0, 4.0)
  var network = parcel_network()
  network.add_external_converter("save", "A", "B")
  network.add_external_converter("load", "B", "A")
  network.add_allowance("save", "weight", allowance)
  network.add_sample("tea", "A", tea)

  report = network.check_with(4, (name, parcel) => if name == "save" {
    round_down(parcel, 10.0)
  } else {
    parcel
  })

  expect report == round_trip(round_down(_, 10.0), allowance).check(4)
}

test "an allowance excuses nothing between routes that share its step, however large it is" {
  var network = saving(round_down(_, 10.0), each(9.0, F64.max_value()))
  network.add_converter("good", "B", "C", unchanged)
  network.add_converter("short", "B", "C", add_grams(_, -5.0))

  report = network.check(2)
  expect disagreements(report) == ["weight: [save good] [save short] 5 > 2"]
  expect has_line(report, "tea, weight: [save, good] and [save, short] differ by 5")
  expect report.explanations.map(each => each.suspects.map(suspect => suspect.converters))
    == [[["good", "short"]]]
}

test "a converter that both routes use after they part counts for each" {
  var network = parcel_network()
  network.add_converter("good", "A", "B", unchanged)
  network.add_converter("short", "A", "B", add_grams(_, -25.0))
  network.add_converter("save", "B", "C", round_down(_, 10.0))
  network.add_allowance("save", "weight", 9.0)
  network.add_sample("tea", "A", tea)

  // The weights in C are 1050 and 1030, which is just what's allowed.
  report = network.check(2)
  expect disagreements(report) == ["weight: [good] [short] 25 > 2"]
  expect report.disagreeing_pairs == 1
}

data Priced { parcel: Parcel, price: F64 }

fn labels_match(a: Priced, b: Priced) -> Bool { a.parcel.label == b.parcel.label }
fn weights_apart(a: Priced, b: Priced) -> F64 { grams_apart(a.parcel, b.parcel) }
fn prices_apart(a: Priced, b: Priced) -> F64 { a.price - b.price }

fn spoil_all(priced: Priced) -> Priced {
  Priced {
    parcel: Parcel { label: "", grams: priced.parcel.grams - 500.0 },
    price: priced.price + 1.0,
  }
}

test "an allowance excuses nothing in another feature" {
  var network = Network<Priced>.new()
  network.add_feature("label", labels_match)
  network.add_measured_feature("weight", weights_apart, tolerance: 2.0)
  network.add_measured_feature("price", prices_apart, tolerance: 0.0)
  network.add_converter("save", "A", "B", spoil_all)
  network.add_converter("load", "B", "A", unchanged)
  network.add_allowance("save", "weight", 1000.0)
  network.add_sample("tea", "A", Priced { parcel: tea, price: 3.0 })

  report = network.check(2)
  expect disagreements(report) == ["label: [] [save load] 1 > 0", "price: [] [save load] 1 > 0"]
  expect has_line(report, "tea, label: the sample and [save, load] differ")
  expect has_line(report, "tea, price: the sample and [save, load] differ by 1")
}

test "no allowance excuses NaN or infinity, even if the margin overflows" {
  var network = round_trip(add_grams(_, each(F64.nan(), F64.infinity())), F64.max_value())
  network.add_allowance("load", "weight", F64.max_value())

  report = network.check(2)
  expect disagreements(report) == ["weight: [] [save load] Infinity > Infinity"]
  expect ranked(report, "weight", "A", "B") == ["save changed(Infinity)"]
}

test "a margin that overflows allows any finite distance" {
  var network = round_trip(add_grams(_, F64.max_value()), F64.max_value())
  network.add_allowance("load", "weight", F64.max_value())
  expect network.check(2).is_clean()
}

// It finds a weight that's below 1057 to be 5 away even from itself.
fn unsteady_subtract(a: Parcel, b: Parcel) -> F64 {
  grams_apart(a, b).abs() + if a.grams < 1057.0 or b.grams < 1057.0 { 5.0 } else { 0.0 }
}

test "whether a sample or a result differs from itself is judged by the tolerance alone" {
  var network = parcel_network(unsteady_subtract)
  network.add_converter("save", "A", "B", round_down(_, 10.0))
  network.add_converter("good", "B", "C", unchanged)
  network.add_converter("short", "B", "C", add_grams(_, -50.0))
  for name in ["save", "good", "short"] { network.add_allowance(name, "weight", 9.0) }

  network.add_sample("tea", "A", tea)
  expect network.check(2).disagreements.map(found => found.involved) == [["save", "good", "short"]]

  network.add_sample("light", "A", add_grams(tea, -1.0))
  expect network.check(2) fails :differs_from_itself("light", "weight")
}

test "a refused allowance leaves the report as it was" {
  var network = round_trip(round_down(_, 10.0), 4.0)
  network.add_converter("print", "A", "B", unchanged, may_lose: ["weight"])
  before = network.check(4)

  (converter, feature, amount) = each(
    ("save", "colour", 1.0),
    ("save", "label", 1.0),
    ("load", "weight", -1.0),
    ("load", "weight", F64.infinity()),
    ("load", "weight", F64.nan()),
    ("print", "weight", 1.0),
    ("save", "weight", 9.0),
  )

  expect network.add_allowance(converter, feature, amount) fails _
  expect network.check(4) == before
}

test "a loop that loses as much again on each lap is degrading, though nothing disagrees" {
  laps = each(2, 10)
  report = round_trip(add_grams(_, -3.0), 3.0).check(2 * laps)
  expect report.disagreements == [] and report.explanations == []
  expect report.loops.map(found => (found.converters, found.distances, found.margin))
    == [(["save", "load"], List.filled_by(laps, lap => 3.0 * F64(lap + 1)), 5.0)]
  expect not report.is_clean()

  harm = "is off by 3 after one lap, and by {3 * laps} after {laps}"
  expect has_line(report, "tea, weight: [save, load] {harm}, where 5 is allowed")
}

test "it isn't while all of its laps are within the allowances of one" {
  expect round_trip(add_grams(_, -3.0), 4.0).check(4).is_clean()
}

test "a loop that rounds only loses something once, however many laps it makes" {
  expect round_trip(round_down(_, 10.0), 9.0).check(40).is_clean()
}

test "the allowances on the way to a loop are no part of its margin" {
  var network = saving(round_down(_, 100.0), 99.0)
  network.add_converter("touch", "B", "B", add_grams(_, -3.0))
  network.add_allowance("touch", "weight", 3.0)
  expect network.check(3).loops.map(found => (found.entry, found.converters, found.margin))
    == [(["save"], ["touch"], 5.0)]
}

test "routes with allowances are ranked by distance, and rivals within their margin don't dissent" {
  var network = parcel_network()
  network.add_converter("coarse", "A", "B", round_down(_, 100.0))
  network.add_converter("fine", "A", "B", round_down(_, 10.0))
  network.add_converter("load", "B", "A", unchanged)
  network.add_allowance("coarse", "weight", 99.0)
  network.add_allowance("fine", "weight", 9.0)
  network.add_sample("tea", "A", tea)

  report = network.check(2)
  expect report.is_clean()
  expect ranked(report, "weight", "A", "B") == ["fine kept(7)", "coarse kept(57)"]
  expect report.ranked_routes("weight", "A", "B").map(route => route.dissent) == [0, 0]
}

fn add_rough_way_back(edit network: Network<Parcel>) {
  network.add_converter("rough", "B", "A", add_grams(_, 45.0))
  network.add_allowance("rough", "weight", 60.0)
}

test "a rough way back doesn't flatter a bad route" {
  var network = round_trip(add_grams(_, -50.0), 0.0)
  add_rough_way_back(edit network)

  report = network.check(2)
  expect disagreements(report) == ["weight: [] [save load] 50 > 2"]
  expect ranked(report, "weight", "A", "B") == ["save changed(50)"]
  expect ranked(report, "weight", "A", "A") == ["save rough kept(5)", "save load changed(50)"]
}

test "it counts if it's the only one" {
  var network = saving(add_grams(_, -50.0), 0.0)
  add_rough_way_back(edit network)

  report = network.check(2)
  expect report.is_clean()
  expect ranked(report, "weight", "A", "B") == ["save kept(5)"]
}

test "a route's own allowance, however large, doesn't hide which way back is rough" {
  var network = saving(add_grams(_, -50.0), 1e300)
  add_rough_way_back(edit network)
  network.add_converter("load", "B", "A", unchanged)
  expect ranked(network.check(2), "weight", "A", "B") == ["save kept(50)"]
}

// Adds a way from B back to A, with one step for each allowance, of which the first adds `error`.
fn add_way_back(edit network: Network<Parcel>, name: Str, allowances: [F64], error: F64) {
  for at, allowance in allowances {
    source: Text = if at == 0 { "B" } else { "{name}{at}" }
    target: Text = if at == allowances.size - 1 { "A" } else { "{name}{at + 1}" }
    network.add_converter(
      "{name}{at}",
      source,
      target,
      add_grams(_, if at == 0 { error } else { 0.0 }),
    )
    network.add_allowance("{name}{at}", "weight", allowance)
  }
}

test "the nearest counts of the ways back whose allowances are the same but for their order" {
  var network = saving(unchanged, 0.0)
  (rising, falling) = each((1.0, 9.0), (9.0, 1.0))
  add_way_back(edit network, "rising", [0.1, 0.2, 0.3], rising)
  add_way_back(edit network, "falling", [0.3, 0.2, 0.1], falling)
  expect ranked(network.check(4), "weight", "A", "B") == ["save kept(1)"]
}

test "a way back counts even if its allowances add up to infinity" {
  var network = saving(unchanged, 0.0)
  add_way_back(edit network, "far", [F64.max_value(), F64.max_value()], 9.0)
  add_way_back(edit network, "near", [F64.max_value(), F64.max_value()], 7.0)
  expect ranked(network.check(3), "weight", "A", "B") == ["save kept(7)"]
}

test "a summary writes a margin as it does a distance" {
  report = round_trip(add_grams(_, -10.0 / 3.0), 1.0 / 3.0).check(2)
  expect has_line(
    report,
    "tea, weight: the sample and [save, load] differ by 3.333, where 2.333 is allowed",
  )
}

test "an allowance of 0 gives the very same report as none" {
  var network = parcel_network()
  network.add_converter("save", "A", "B", add_grams(_, -3.0))
  network.add_converter("load", "B", "A", unchanged)
  network.add_sample("tea", "A", tea)

  report = round_trip(add_grams(_, -3.0), each(0.0, -0.0)).check(4)
  expect report == network.check(4)
  expect has_line(report, "tea, weight: [save, load] is off by 3 after one lap, and by 6 after 2")
}
