// Fails if faults make a check far slower than that of the same network without them. The two
// compare just as many pairs, and one time is only judged against the other, to suit any machine.

import ./networks { add_shift, position_network, ring }

// A disagreement costs up to some 30 times what an agreement does. The rest allows for noise.
const most_slowdown = 200

// One converter in every `fault_spacing` is faulty.
data Shape { formats: Int, exits: Int, samples: Int, max_length: Int, fault_spacing: Int }

fn time_check(shape: Shape, has_faults: Bool, trusts_honest: Bool = false) -> Duration {
  var network = position_network()
  for at, arrow in ring(shape.formats, shape.exits) {
    error = if has_faults and at % shape.fault_spacing == 0 { F64(at + 1).sqrt() } else { 0.0 }
    add_shift(edit network, "{at}", arrow, error)
    if trusts_honest and error == 0.0 { network.trust("{at}") }
  }

  for at in 0..shape.samples { network.add_sample("{at}", "{at}", 1.0) }

  start = Clock.monotonic()
  report = network.check(shape.max_length)
  if report.explanations.is_empty() == has_faults { panic("just the faults should be found") }
  Clock.monotonic() - start
}

fn main() -> u8 {
  shapes = [
    Shape { formats: 10, exits: 9, samples: 1, max_length: 4, fault_spacing: 7 },
    Shape { formats: 7, exits: 6, samples: 7, max_length: 4, fault_spacing: 1 },
    Shape { formats: 200, exits: 5, samples: 200, max_length: 4, fault_spacing: 7 },
    Shape { formats: 400, exits: 3, samples: 400, max_length: 4, fault_spacing: 1 },
    Shape { formats: 10, exits: 3, samples: 1, max_length: 8, fault_spacing: 1 },
  ]

  var status: u8 = 0
  for shape in shapes {
    (honest, faulty) = (time_check(shape, false), time_check(shape, true))
    trusting = time_check(shape, true, trusts_honest: true)
    Console.print("{shape}: {honest} without faults, {faulty} with them, and {trusting} with trust")
    if max(faulty, trusting) > honest * most_slowdown { status = 1 }
  }

  status
}
