import converters { Network, Rejection }

import ./helpers { unchanged }
import ./parcels { Parcel, parcel_network, tea }

// Stands for a program or a service that does a conversion.
port Scales {
  weigh(grams: F64) -> weighed(F64) | overloaded | unplugged
}

data Unplugged {}

fn run(name: Str, parcel: Parcel) -> Parcel {
  match Scales.weigh(parcel.grams) {
    :weighed(grams) => Parcel { ..parcel, grams }
    :overloaded => fail Rejection { reason: "{name} is overloaded" }
    else => fail Unplugged {}
  }
}

fn network_with_scales() -> Network<Parcel> {
  var network = parcel_network()
  network.add_converter("guess", "a", "b", unchanged)
  network.add_external_converter("scales", "a", "b", may_lose: ["label"])
  network.add_sample("tea", "a", tea)
  network
}

test "an external converter runs once for all features, and is compared like any other" {
  Scales.weigh.answer_next(:weighed(110.0))
  report = network_with_scales().check_with(3, run)
  expect report.disagreements.map(found => found.distance) == [10.0]
  expect report.compared_pairs == 1 and Scales.weigh.calls.size == 1
}

test "its rejection is reported" {
  Scales.weigh.answer_next(:overloaded)
  report = network_with_scales().check_with(3, run)
  expect report.rejections.map(found => found.reason) == ["scales is overloaded"]
}

test "any other failure stops the check" {
  Scales.weigh.answer_next(:unplugged)
  expect network_with_scales().check_with(3, run) fails Unplugged {}
}

test "it's never skipped for want of something to run it" {
  expect network_with_scales().check(3) fails :needs_runner("scales")
  expect network_with_scales().replay("tea", ["scales"]) fails converters.Problem.needs_runner(
    "scales"
  )
}
