// Times checks of large networks, each with two faulty converters, and fails if one isn't found.

import converters { Network }

import ./networks { add_shift, position_network, ring }

data Shape { formats: Int, exits: Int, samples: Int, max_length: Int, search_length: Int }

fn faulty_ring(shape: Shape, allowance: F64) -> Network<F64> {
  var network = position_network()
  for arrow in ring(shape.formats, shape.exits) {
    name = "{arrow.source} to {arrow.target}"
    error = if name == "0 to 1" { 1.0 } else if name == "3 to 2" { 0.1 } else { 0.0 }
    add_shift(edit network, name, arrow, error)
    network.add_allowance(name, "position", allowance)
  }

  for at in 0..shape.samples { network.add_sample("{at}", "{at % shape.formats}", F64(at)) }
  network
}

fn main() -> u8 {
  shapes = [
    Shape { formats: 10, exits: 3, samples: 1000, max_length: 5, search_length: 5 },
    Shape { formats: 10, exits: 3, samples: 2, max_length: 8, search_length: 8 },
    Shape { formats: 10, exits: 3, samples: 10, max_length: 40, search_length: 4 },
    Shape { formats: 8, exits: 7, samples: 8, max_length: 4, search_length: 4 },
    Shape { formats: 200, exits: 5, samples: 200, max_length: 4, search_length: 4 },
    Shape { formats: 4, exits: 2, samples: 100_000, max_length: 3, search_length: 3 },
    Shape { formats: 4, exits: 2, samples: 1, max_length: 100, search_length: 5 },
  ]

  for shape in shapes {
    for allowance in [0.0, 0.0001] {
      start = Clock.monotonic()
      report = faulty_ring(shape, allowance).check(shape.max_length, shape.search_length)
      time = Clock.monotonic() - start
      Console.print("{shape}, allowing {allowance}: {report.compared_pairs} pairs in {time}")
      blamed = report.explanations[0].suspects.flat_map(suspect => suspect.converters)
      if blamed != ["0 to 1", "3 to 2"] {
        Log.line("the wrong converters were blamed: {blamed}")
        return 1
      }
    }
  }

  0
}
