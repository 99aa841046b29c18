// Fails unless the one explanation for 13 faults among 90 converters is just those 13. It compares
// millions of pairs, which is too slow for a test that isn't optimized.

import converters { Network }

fn shift(value: F64, by: F64) -> F64 { value + by }
fn difference(a: F64, b: F64) -> F64 { a - b }

fn main() -> u8 {
  var network = Network<F64>.new(), faulty = List<Text>()
  network.add_measured_feature("position", difference, tolerance: 0.001)
  for at in 0..90 {
    (source, exit) = (at / 9, at % 9)
    target = if exit < source { exit } else { exit + 1 }
    error = if at % 7 == 0 { F64(at + 1) } else { 0.0 }
    network.add_converter("{at}", "{source}", "{target}", shift(_, error))
    if error > 0.0 { faulty.push("{at}") }
  }

  network.add_sample("ten", "0", 10.0)

  blamed = network.check(4).explanations
    .map(explanation => { explanation.suspects.flat_map(suspect => suspect.converters) })

  Console.print("blamed {blamed}")
  if blamed == [faulty.sorted()] { 0 } else { 1 }
}
