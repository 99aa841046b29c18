import converters { Network }

import ./parcels { Parcel, faithful, grams_apart, parcel_network, same_label, tea }

test "a name can't be used twice for one kind of thing" {
  var network = parcel_network()
  network.add_converter("label", "a", "b", faithful)
  network.add_sample("label", "a", tea)
  expect network.add_feature("weight", same_label) fails :duplicate_name("weight")
  expect network.add_converter("label", "b", "a", faithful) fails :duplicate_name("label")
  expect network.add_sample("label", "a", tea) fails :duplicate_name("label")
}

test "a misspelled feature is refused, and its converter isn't added" {
  var network = parcel_network()
  expect network.add_converter("ab", "a", "b", faithful, may_lose: [
    "label", "wieght",
  ]) fails :unknown_feature("wieght")
  expect network.add_sample("tea", "a", tea) fails :no_converter_from("a")
}

test "a tolerance that would pass everything or nothing is refused" {
  var network = Network<Parcel>.new()
  tolerance = each(-1.0, 0.0 / 0.0, F64.infinity())
  expect network.add_measured_feature("weight", grams_apart, tolerance) fails :bad_tolerance(
    "weight"
  )
  network.add_measured_feature("weight", grams_apart, 0.0)
}

test "a check with nothing to go on fails, and doesn't look clean" {
  expect Network<Parcel>.new().check(3) fails :no_features
  expect parcel_network().check(3) fails :no_samples
}

test "a sample in a format that's written but never read is refused" {
  var network = parcel_network()
  network.add_converter("ab", "a", "b", faithful)
  expect network.add_sample("tea", "b", tea) fails :no_converter_from("b")
}
