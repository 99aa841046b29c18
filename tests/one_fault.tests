// Plants one faulty converter in a random network of honest ones. The right answer is then known
// without any of the package's rules, so these tests can show that a rule itself is wrong.

import random

import converters { Network, Report }

import ./helpers { unchanged }
import ./numbers { difference }

type Fault = offset | doubled | flipped | truncated | zeroed | infinite | not_a_number

// Ordinary ways to compare numbers. By each of them, some value differs from itself.
type Yardstick = equality | absolute | relative

const seed_count = 60
const culprit = "c0"

fn spoil(value: F64, fault: Fault) -> F64 {
  match fault {
    :offset => value + 1.0
    :doubled => value * 2.0
    :flipped => -value
    :truncated => value.floor()
    :zeroed => 0.0
    :infinite => F64.infinity()
    :not_a_number => (-1.0).sqrt()
  }
}

fn are_equal(a: F64, b: F64) -> Bool { a == b }
fn relative_difference(a: F64, b: F64) -> F64 { (a - b) / (a.abs() + b.abs()) }

fn network_measured_by(yardstick: Yardstick) -> Network<F64> {
  var network = Network<F64>.new()
  match yardstick {
    :equality => network.add_feature("size", are_equal)
    :absolute => network.add_measured_feature("size", difference, tolerance: 0.001)
    :relative => network.add_measured_feature("size", relative_difference, tolerance: 0.001)
  }

  network
}

fn check_with_fault(
  seed: Int,
  fault: Fault,
  yardstick: Yardstick,
  trusts_honest: Bool = false,
) -> Report {
  var network = network_measured_by(yardstick), rng = random.new(u64(seed))
  sources = List.filled_by(4 + rng.below(5), _ => rng.below(4))
  for at, source in sources {
    (name, target) = ("c{at}", (source + 1 + rng.below(3)) % 4)
    if name == culprit {
      network.add_converter(name, "{source}", "{target}", spoil(_, fault))
    } else {
      network.add_converter(name, "{source}", "{target}", unchanged)
      if trusts_honest { network.trust(name) }
    }
  }

  network.add_sample("sample", "{sources[rng.below(sources.size)]}", 4.5)
  network.check(4 + rng.below(3))
}

fn each_report() -> Report {
  check_with_fault(each(0..seed_count), each(Fault.all), each(Yardstick.all))
}

test "the faulty converter is in every disagreement, and is suggested by itself" {
  report = each_report()
  expect report.disagreements.all(found => found.involved.has(culprit))
  expect report.disagreements.is_empty() or report.explanations.any(explanation => {
    explanation.suspects is [only] and only.converters.has(culprit)
  })
}

test "if all the honest converters are trusted, the faulty one is the only explanation" {
  report =
    check_with_fault(each(0..seed_count), each(Fault.all), each(Yardstick.all), trusts_honest: true)
  expect report.disagreements.is_empty()
    or (report.explanations is [explanation]
      and explanation.suspects is [only]
      and only.converters.has(culprit))
}

test "no loop of honest converters is called degrading" {
  expect each_report().loops.all(found => found.converters.has(culprit))
}

test "a fault that has done all its harm in one lap makes no loop degrading" {
  fault = each(Fault.truncated, :zeroed, :infinite, :not_a_number)
  expect check_with_fault(each(0..seed_count), fault, each(Yardstick.all)).loops == []
}

test "a route through the faulty converter is never said to have kept the feature" {
  for ranking in each_report().rankings {
    expect not ranking.routes.any(route => {
      route.converters.has(culprit) and route.preservation is :kept(_)
    })
  }
}

test "a route through the faulty converter never beats one as well measured that has no lone suspect" {
  report = each_report()
  accused = Set.of(
    report.explanations
      .filter(explanation => explanation.suspects.size == 1)
      .flat_map(explanation => explanation.suspects[0].converters)
  )
  for ranking in report.rankings {
    for at, route in ranking.routes {
      if not route.converters.has(culprit) { continue }
      for lower in ranking.routes[at + 1..].filter(it => it.preservation == route.preservation) {
        expect accused.is_empty() or accused.has_any(Set.of(lower.converters))
      }
    }
  }
}

test "an honest route with an honest way back that fits has kept the feature" {
  report = each_report()
  for ranking in report.rankings {
    // Each start of an honest round trip has the rest as its way back.
    trips = report.ranked_routes("size", ranking.source, ranking.source)
      .filter(trip => not trip.converters.has(culprit))
    for route in ranking.routes {
      if trips.any(trip => trip.converters.first_items(route.converters.size) == route.converters) {
        expect route.preservation == :kept(0.0)
      }
    }
  }
}

test "each kind of fault is found in many of the networks" {
  (fault, yardstick) = (each(Fault.all), each(Yardstick.all))
  reports = List.filled_by(seed_count, seed => check_with_fault(seed, fault, yardstick))
  expect reports.count(report => report.disagreements.size > 0) >= seed_count / 2
}

fn differs_from_itself(value: F64, yardstick: Yardstick) -> Bool {
  match yardstick {
    :equality => value.is_nan()
    :absolute => not value.is_finite()
    :relative => not value.is_finite() or value == 0.0
  }
}

test "whatever the samples, honest converters get a clean report or the check is refused" {
  yardstick = each(Yardstick.all)
  var network = network_measured_by(yardstick)
  network.add_converter("save", "a", "b", unchanged)
  network.add_converter("load", "b", "a", unchanged)

  // The odd values are those that a fault could make.
  values = List.filled_by(2, _ => spoil(4.5, each(Fault.all)))
  for at, value in values { network.add_sample("{at}", each("a", "b"), value) }

  if values.find_where(value => differs_from_itself(value, yardstick)) is some(first) {
    expect network.check(4) fails :differs_from_itself("{first}", "size")
  } else {
    expect network.check(4).is_clean()
  }
}
