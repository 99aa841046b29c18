// Networks whose values are plain numbers.

import converters { Network }

pub fn shift(value: F64, by: F64) -> F64 { value + by }
pub fn scale(value: F64, factor: F64) -> F64 { value * factor }
pub fn clip(value: F64, most: F64) -> F64 { min(value, most) }

pub fn are_equal(a: F64, b: F64) -> Bool { a == b }
pub fn difference(a: F64, b: F64) -> F64 { a - b }

// A network with the feature "size".
pub fn number_network(tolerance: F64 = 0.001) -> Network<F64> {
  var network = Network<F64>.new()
  network.add_measured_feature("size", difference, tolerance)
  network
}

// Adds a converter for each word, between the two formats that its letters name. Each adds `more`.
pub fn add_lettered(edit network: Network<F64>, names: Str, more: F64 = 0.0) {
  for name in names.words() {
    network.add_converter(name, name[..1], name[1..], shift(_, more))
  }
}
