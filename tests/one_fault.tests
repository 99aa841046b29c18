// Plants one faulty converter in a random network of sound ones. The right answer is then known
// without any of the package's rules, so these tests can show that a rule itself is wrong.

import random

import converters { Network, Report }

import ./helpers { unchanged }
import ./numbers { are_equal, difference }

const sample = 4.5
const culprit = "c0"

type Fault =
  | offset
  | doubled
  | scaled
  | flipped
  | truncated
  | clipped
  | zeroed
  | infinite
  | not_a_number

// None of these makes the sample out of anything else, so one can't undo another.
const lasting_faults: List<Fault> = [:offset, :scaled, :clipped, :zeroed, :infinite, :not_a_number]

fn spoil(value: F64, fault: Fault) -> F64 {
  match fault {
    :offset => value + 1.0
    :doubled => value * 2.0
    :scaled => value * 1e9
    :flipped => -value
    :truncated => value.floor()
    :clipped => if value > 4.0 { 4.0 } else { 3.0 }
    :zeroed => 0.0
    :infinite => F64.infinity()
    :not_a_number => (-1.0).sqrt()
  }
}

fn spoil_if_bad(value: F64, fault: Fault) -> F64 {
  if value == sample { value } else { spoil(value, fault) }
}

// Ordinary ways to compare numbers. By each of them, some value differs from itself.
type Yardstick = equality | absolute | relative

fn relative_difference(a: F64, b: F64) -> F64 { (a - b) / (a.abs() + b.abs()) }

fn network_measured_by(yardstick: Yardstick) -> Network<F64> {
  var network = Network<F64>.new()
  match yardstick {
    :equality => network.add_feature("size", are_equal)
    :absolute => network.add_measured_feature("size", difference, tolerance: 0.001)
    :relative => network.add_measured_feature("size", relative_difference, tolerance: 0.001)
  }

  network
}

// What the sound converters do with a bad value. Honest ones pass it on. Fragile ones mangle it,
// but only on its way into or out of the sample's format, where the check sees that it's bad. So
// whatever they make of it, the blame has to stay with the faulty one.
table Others | network_count: Int | fewest_converters: Int | shortest_limit: Int {
  honest     | 60                 | 4                      | 4
  fragile    | 150                | 5                      | 3
}

data Plan { fault: Fault, yardstick: Yardstick, others: Others }

fn among_honest(fault: Fault) -> Plan {
  Plan { fault, yardstick: each(Yardstick.all), others: :honest }
}

fn each_plan() -> Plan {
  match each(Others.all) {
    :honest => among_honest(each(Fault.all))
    :fragile => Plan { fault: each(lasting_faults), yardstick: :absolute, others: :fragile }
  }
}

fn check_with_fault(plan: Plan, seed: Int, trusts_others: Bool = false) -> Report {
  Plan { fault, yardstick, others } = plan
  var network = network_measured_by(yardstick), rng = random.new(u64(seed))
  sources = List.filled_by(others.fewest_converters + rng.below(5), _ => rng.below(4))
  home = sources[rng.below(sources.size)]
  for at, source in sources {
    (name, target) = ("c{at}", (source + 1 + rng.below(3)) % 4)
    if name == culprit {
      network.add_converter(name, "{source}", "{target}", spoil(_, fault))
    } else if others == :fragile and (source == home or target == home) {
      harm = lasting_faults[rng.below(lasting_faults.size)]
      network.add_converter(name, "{source}", "{target}", spoil_if_bad(_, harm))
    } else {
      network.add_converter(name, "{source}", "{target}", unchanged)
    }

    if trusts_others and name != culprit { network.trust(name) }
  }

  network.add_sample("sample", "{home}", sample)
  network.check(others.shortest_limit + rng.below(7 - others.shortest_limit))
}

fn each_report(plan: Plan, trusts_others: Bool = false) -> Report {
  check_with_fault(plan, each(0..plan.others.network_count), trusts_others)
}

test "the faulty converter is in every disagreement, and is suggested by itself" {
  report = each_report(each_plan())
  expect report.disagreements.all(found => found.involved.has(culprit))
  expect report.disagreements.is_empty() or report.explanations.any(explanation => {
    explanation.suspects is [only] and only.converters.has(culprit)
  })
}

test "if all the sound converters are trusted, the faulty one is the only explanation" {
  report = each_report(each_plan(), trusts_others: true)
  expect report.disagreements.is_empty()
    or (report.explanations is [explanation]
      and explanation.suspects is [only]
      and only.converters.has(culprit))
}

test "no loop of honest converters is called degrading" {
  expect each_report(among_honest(each(Fault.all))).loops
    .all(found => found.converters.has(culprit))
}

test "a fault that has done all its harm in one lap makes no loop degrading" {
  fault = each(Fault.truncated, :zeroed, :infinite, :not_a_number)
  expect each_report(among_honest(fault)).loops == []
}

test "a route through the faulty converter is never said to have kept the feature" {
  for ranking in each_report(among_honest(each(Fault.all))).rankings {
    expect not ranking.routes.any(route => {
      route.converters.has(culprit) and route.preservation is :kept(_)
    })
  }
}

test "a route through the faulty converter never beats one as well measured that has no lone suspect" {
  report = each_report(among_honest(each(Fault.all)))
  accused = Set.of(
    report.explanations
      .filter(explanation => explanation.suspects.size == 1)
      .flat_map(explanation => explanation.suspects[0].converters)
  )
  for ranking in report.rankings {
    for at, route in ranking.routes {
      if not route.converters.has(culprit) { continue }
      for lower in ranking.routes[at + 1..].filter(it => it.preservation == route.preservation) {
        expect accused.is_empty() or accused.has_any(Set.of(lower.converters))
      }
    }
  }
}

test "an honest route with an honest way back that fits has kept the feature" {
  report = each_report(among_honest(each(Fault.all)))
  for ranking in report.rankings {
    // Each start of an honest round trip has the rest as its way back.
    trips = report.ranked_routes("size", ranking.source, ranking.source)
      .filter(trip => not trip.converters.has(culprit))
    for route in ranking.routes {
      if trips.any(trip => trip.converters.first_items(route.converters.size) == route.converters) {
        expect route.preservation == :kept(0.0)
      }
    }
  }
}

test "each kind of fault is found in many of the networks" {
  plan = each_plan()
  reports = List.filled_by(plan.others.network_count, seed => check_with_fault(plan, seed))
  expect reports.count(report => report.disagreements.size > 0) >= reports.size / 2
}

fn differs_from_itself(value: F64, yardstick: Yardstick) -> Bool {
  match yardstick {
    :equality => value.is_nan()
    :absolute => not value.is_finite()
    :relative => not value.is_finite() or value == 0.0
  }
}

test "whatever the samples, honest converters get a clean report or the check is refused" {
  yardstick = each(Yardstick.all)
  var network = network_measured_by(yardstick)
  network.add_converter("save", "a", "b", unchanged)
  network.add_converter("load", "b", "a", unchanged)

  // The odd values are those that a fault could make.
  values = List.filled_by(2, _ => spoil(sample, each(Fault.all)))
  for at, value in values { network.add_sample("{at}", each("a", "b"), value) }

  if values.find_where(value => differs_from_itself(value, yardstick)) is some(first) {
    expect network.check(4) fails :differs_from_itself("{first}", "size")
  } else {
    expect network.check(4).is_clean()
  }
}
