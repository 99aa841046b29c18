// Builds the large networks that the programs in this folder check. Each value is one number, and
// each format is named by a number too.

import converters { Network }

fn shift(value: F64, by: F64) -> F64 { value + by }
fn difference(a: F64, b: F64) -> F64 { a - b }

pub data Arrow { source: Int, target: Int }

// Each format has converters to the next few around a ring, and one back to the format before.
pub fn ring(formats: Int, exits: Int) -> List<Arrow> {
  List.filled_by(formats * exits, at => {
    (source, exit) = (at / exits, at % exits)
    Arrow { source, target: (source + if exit == 0 { -1 } else { exit }).floor_mod(formats) }
  })
}

// A network with the feature "position".
pub fn position_network() -> Network<F64> {
  var network = Network<F64>.new()
  network.add_measured_feature("position", difference, tolerance: 0.001)
  network
}

// Adds a converter that adds `error` to each value.
pub fn add_shift(edit network: Network<F64>, name: Str, arrow: Arrow, error: F64) {
  network.add_converter(name, "{arrow.source}", "{arrow.target}", shift(_, error))
}
