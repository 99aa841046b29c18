// Networks whose formats all hold one number in the same unit, so the right answer is always known.

import converters { Network }

pub fn scale(value: F64, factor: F64, offset: F64) -> F64 { value * factor + offset }

pub fn difference(a: F64, b: F64) -> F64 { a - b }

// A network with the feature "size".
pub fn number_network(tolerance: F64) -> Network<F64> {
  var network = Network<F64>.new()
  network.add_measured_feature("size", difference, tolerance)
  network
}
