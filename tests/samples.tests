// Samples that a comparison can't make sense of.

import converters { Network, Problem }

import ./helpers { unchanged }
import ./parcels { Parcel, grams_apart, parcel_network, tea }

fn add_samples_with_gaps(edit network: Network<Parcel>) {
  network.add_sample("tea", "A", tea)
  for name in ["missing", "absent"] {
    network.add_sample(name, "A", Parcel { ..tea, grams: 0.0 / 0.0 })
  }
}

fn honest_network(take distance: fn(Parcel, Parcel) -> F64) -> Network<Parcel> {
  var network = parcel_network(distance)
  network.add_converter("save", "A", "B", unchanged)
  network.add_converter("load", "B", "A", unchanged)
  add_samples_with_gaps(edit network)
  network
}

test "a sample with a missing reading is refused, and gets no honest converter suspected" {
  expect honest_network(grams_apart).check(4) fails :differs_from_itself("missing", "weight")
  expect "{Problem.differs_from_itself("missing", "weight")}"
    == "the sample missing doesn't agree with itself in weight"
}

test "it's refused before any external converter runs, though a good sample comes first" {
  var network = parcel_network(), runs = 0
  network.add_external_converter("save", "A", "B")
  network.add_external_converter("load", "B", "A")
  add_samples_with_gaps(edit network)

  expect network.check_with(4, (_, parcel) => {
    runs += 1
    parcel
  }) fails :differs_from_itself("missing", "weight")

  expect runs == 0

  // The other refusals come first.
  expect network.check(4) fails :needs_runner("save")
}

fn is_known_label(a: Parcel, b: Parcel) -> Bool { a.label == b.label and a.label != "?" }

test "the first by sample and then by feature is named, even if every converter may lose it" {
  var network = parcel_network()
  network.add_feature("brand", is_known_label)
  network.add_converter("save", "A", "B", unchanged, may_lose: ["weight", "brand"])

  (grams, feature) = each((1000.0, "brand"), (0.0 / 0.0, "weight"))
  network.add_sample("unknown", "A", Parcel { label: "?", grams })
  add_samples_with_gaps(edit network)
  expect network.check(4) fails :differs_from_itself("unknown", feature)
}

fn subtract_unless_missing(a: Parcel, b: Parcel) -> F64 {
  if a.grams.is_nan() and b.grams.is_nan() { 0.0 } else { grams_apart(a, b) }
}

test "it's checked like any other if the comparison says that two missing readings agree" {
  expect honest_network(subtract_unless_missing).check(4).is_clean()
}

fn noisy_subtract(a: Parcel, b: Parcel, noise: F64) -> F64 { subtract_unless_missing(a, b) + noise }

test "a sample agrees with itself if it's within the tolerance" {
  expect honest_network(noisy_subtract(_, _, 2.0)).check(4).is_clean()
  expect honest_network(noisy_subtract(_, _, -2.5)).check(4) fails :differs_from_itself(
    "tea",
    "weight",
  )
}
