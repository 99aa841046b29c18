// This file is only here for the proofs, and the package's users can't import it. Generic code is
// proved for the functions that some caller gives it, so these callers give it ones that could
// answer anything: tables of any size, and a port.

import ./converters { Limit, Network, Rejection, Report }

fn convert_by(value: Int, answers: Map<Int, Int>, reasons: Map<Int, Text>) -> Int {
  answers.get(value) else fail Rejection { reason: reasons.get(value) else "" }
}

fn is_same_by(a: Int, b: Int, same: Set<(Int, Int)>) -> Bool { same.has((a, b)) }

fn distance_by(a: Int, b: Int, distances: Map<(Int, Int), F64>) -> F64 {
  distances.get((a, b)) else 0.0
}

pub fn add_any_converter(
  edit network: Network<Int>,
  name: Str,
  source: Str,
  target: Str,
  answers: Map<Int, Int>,
  reasons: Map<Int, Text>,
  may_lose: [Str],
) {
  network.add_converter(name, source, target, convert_by(_, answers, reasons), may_lose)
}

pub fn add_any_feature(edit network: Network<Int>, name: Str, same: Set<(Int, Int)>) {
  network.add_feature(name, is_same_by(_, _, same))
}

pub fn add_any_measured_feature(
  edit network: Network<Int>,
  name: Str,
  distances: Map<(Int, Int), F64>,
  tolerance: F64,
) {
  network.add_measured_feature(name, distance_by(_, _, distances), tolerance)
}

pub fn add_any_allowance(edit network: Network<Int>, converter: Str, feature: Str, amount: F64) {
  network.add_allowance(converter, feature, amount)
}

pub fn trust_any(edit network: Network<Int>, converter: Str) { network.trust(converter) }

pub fn check_any(network: Network<Int>, length: Limit, search: Limit?, suspects: Limit) -> Report {
  network.check(length, search, suspects)
}

// External converters, which needn't even give the same answer twice.
pub port Outside {
  convert(name: Str, value: Int) -> converted(Int) | rejected(Text) | broken
}

pub data Broken {}

pub fn check_any_external(
  network: Network<Int>,
  length: Limit,
  search: Limit?,
  suspects: Limit,
) -> Report {
  network.check_with(length, (name, value) => {
    match Outside.convert(name, value) {
      :converted(converted) => converted
      :rejected(reason) => fail Rejection { reason }
      :broken => fail Broken {}
    }
  }, search, suspects)
}
