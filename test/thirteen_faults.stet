// Fails unless the one explanation for 13 faults among 90 converters is just those 13. It compares
// millions of pairs, which is too slow for a test that isn't optimized.

import ./networks { Arrow, add_shift, position_network }

fn main() -> u8 {
  var network = position_network(), faulty = List<Text>()
  for at in 0..90 {
    (source, exit) = (at / 9, at % 9)
    target = if exit < source { exit } else { exit + 1 }
    error = if at % 7 == 0 { F64(at + 1) } else { 0.0 }
    add_shift(edit network, "{at}", Arrow { source, target }, error)
    if error > 0.0 { faulty.push("{at}") }
  }

  network.add_sample("ten", "0", 10.0)

  blamed = network.check(4).explanations
    .map(explanation => { explanation.suspects.flat_map(suspect => suspect.converters) })

  Console.print("blamed {blamed}")
  if blamed == [faulty.sorted()] { 0 } else { 1 }
}
