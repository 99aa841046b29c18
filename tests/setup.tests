import converters { Network, Problem }

import ./helpers { unchanged }
import ./numbers { are_equal, difference }
import ./parcels { Parcel, grams_apart, parcel_network, same_label, tea }

test "a name can't be used twice for one kind of thing" {
  var network = parcel_network()
  network.add_converter("label", "a", "b", unchanged)
  network.add_sample("label", "a", tea)
  expect network.add_feature("weight", same_label) fails :duplicate_name("weight")
  expect network.add_converter("label", "b", "a", unchanged) fails :duplicate_name("label")
  expect network.add_sample("label", "a", tea) fails :duplicate_name("label")
}

test "a misspelled feature is refused, and its converter isn't added" {
  var network = parcel_network()
  expect network.add_converter("ab", "a", "b", unchanged, may_lose: [
    "label", "wieght",
  ]) fails :unknown_feature("wieght")
  expect network.add_sample("tea", "a", tea) fails :no_converter_from("a")
}

test "a tolerance that would pass everything or nothing is refused" {
  var network = Network<Parcel>.new()
  tolerance = each(-1.0, 0.0 / 0.0, F64.infinity())
  expect network.add_measured_feature("weight", grams_apart, tolerance) fails :bad_tolerance(
    "weight"
  )
  network.add_measured_feature("weight", grams_apart, 0.0)
}

test "a check with nothing to go on fails, and doesn't look clean" {
  expect Network<Parcel>.new().check(3) fails :no_features
  expect parcel_network().check(3) fails :no_samples
}

test "a sample in a format that's written but never read is refused" {
  var network = parcel_network()
  network.add_converter("ab", "a", "b", unchanged)
  expect network.add_sample("tea", "b", tea) fails :no_converter_from("b")
}

// Has a converter of each kind, the second of which may lose the weight.
fn saving_network() -> Network<Parcel> {
  var network = parcel_network()
  network.add_converter("save", "a", "b", unchanged)
  network.add_external_converter("print", "a", "b", may_lose: ["weight"])
  network.add_external_converter("load", "b", "a")
  network
}

test "an allowance has to be in a measured feature that a known converter promises" {
  var network = saving_network()
  amount = each(1.0, 0.0)
  expect network.add_allowance("svae", "weight", amount) fails :unknown_converter("svae")
  expect network.add_allowance("save", "colour", amount) fails :unknown_feature("colour")
  expect network.add_allowance("save", "label", amount) fails :not_measured("label")
  expect network.add_allowance("print", "weight", amount) fails :not_promised("print", "weight")
}

test "an allowance that's negative, infinite or NaN is refused, and takes no other's place" {
  var network = saving_network()
  amount = each(-1.0, F64.infinity(), -F64.infinity(), F64.nan())
  expect network.add_allowance("save", "weight", amount) fails :bad_allowance("save", "weight")
  network.add_allowance("save", "weight", F64.max_value())
}

test "a converter has one allowance in each feature, and one of 0 doesn't count" {
  var network = saving_network()
  network.add_measured_feature("price", grams_apart, 0.0)
  for name in each(["save", "load"], ["load", "save"]) {
    for feature in ["weight", "price"] {
      network.add_allowance(name, feature, 0.0)
      network.add_allowance(name, feature, 9.0)
      for amount in [0.0, 9.0, 20.0] {
        expect network.add_allowance(name, feature, amount) fails :duplicate_allowance(
          name, feature,
        )
      }
    }
  }
}

test "the problem with an allowance names its feature" {
  expect "{Problem.not_measured("name")}"
    == "name is an exact feature, so it can't have an allowance"
  expect "{Problem.not_promised("save", "weight")}"
    == "save may lose weight outright, so it can't have an allowance in it"
  expect "{Problem.bad_allowance("save", "weight")}"
    == "the allowance for save in weight has to be finite, and not negative"
  expect "{Problem.duplicate_allowance("save", "weight")}"
    == "save already has an allowance in weight"
}

test "each of the other problems says what's wrong" {
  expect "{Problem.duplicate_name("x")}" == "the name x is already in use"
  expect "{Problem.unknown_feature("x")}" == "no feature called x has been added"
  expect "{Problem.unknown_sample("x")}" == "no sample called x has been added"
  expect "{Problem.wrong_format("x")}" == "the route gives x a format that it doesn't read"
  expect "{Problem.needs_runner("x")}"
    == "x is an external converter, so only check_with can run it"
  expect "{Problem.bad_tolerance("x")}" == "the tolerance for x has to be finite, and not negative"
  expect "{Problem.no_converter_from("x")}" == "no converter that has been added reads the format x"
  expect "{Problem.no_features}" == "there are no features to compare"
  expect "{Problem.no_samples}" == "there are no samples to convert"
}

fn three_features() -> Network<F64> {
  var network = Network<F64>.new()
  network.add_feature("label", are_equal)
  network.add_measured_feature("weight", difference, tolerance: 2.0)
  network.add_measured_feature("price", difference, tolerance: 0.0)
  network.add_converter("save", "A", "B", unchanged)
  network.add_converter("print", "A", "B", unchanged, may_lose: ["label", "weight"])
  network.add_allowance("save", "weight", 9.0)
  network.add_sample("ten", "A", 10.0)
  network
}

test "an allowance with several faults is refused for the first of them" {
  var network = three_features()
  expect network.add_allowance("svae", "colour", -1.0) fails :unknown_converter("svae")
  expect network.add_allowance("save", "colour", -1.0) fails :unknown_feature("colour")
  expect network.add_allowance("print", "label", -1.0) fails :not_measured("label")
  expect network.add_allowance("print", "weight", -1.0) fails :not_promised("print", "weight")
  expect network.add_allowance("save", "weight", -1.0) fails :bad_allowance("save", "weight")
}

test "a report says which features are measured, and gives each one's tolerance" {
  report = three_features().check(1)
  expect report.measured_features == ["weight", "price"]
  expect report.tolerances.map((name, tolerance) => (name, tolerance))
    == [("label", 0.0), ("weight", 2.0), ("price", 0.0)]
}
