// Plants one faulty converter among sound ones that only promise anything for a sensible value. A
// bad value can only reach those on its way into or out of the sample's format, where the check
// sees that it's bad. So whatever they make of it, the blame has to stay with the faulty one.

import random

import converters { Report }

import ./helpers { unchanged }
import ./numbers { number_network }

const sample = 4.5
const culprit = "c0"

// What a converter may do to a value. None of these makes the sample out of anything else.
type Harm = offset | scaled | clipped | zeroed | infinite | not_a_number

fn harm(value: F64, kind: Harm) -> F64 {
  match kind {
    :offset => value + 1.0
    :scaled => value * 1e9
    :clipped => if value > 4.0 { 4.0 } else { 3.0 }
    :zeroed => 0.0
    :infinite => F64.infinity()
    :not_a_number => F64.nan()
  }
}

fn keep_if_sensible(value: F64, otherwise: Harm) -> F64 {
  if value == sample { value } else { harm(value, otherwise) }
}

fn check_with_fault(seed: Int, fault: Harm, trusts_sound: Bool = false) -> Report {
  var network = number_network(), rng = random.new(u64(seed))
  sources = List.filled_by(5 + rng.below(5), _ => rng.below(4))
  home = sources[rng.below(sources.size)]
  for at, source in sources {
    (name, target) = ("c{at}", (source + 1 + rng.below(3)) % 4)
    if name == culprit {
      network.add_converter(name, "{source}", "{target}", harm(_, fault))
    } else if source == home or target == home {
      otherwise = Harm.all[rng.below(Harm.all.size)]
      network.add_converter(name, "{source}", "{target}", keep_if_sensible(_, otherwise))
    } else {
      network.add_converter(name, "{source}", "{target}", unchanged)
    }

    if trusts_sound and name != culprit { network.trust(name) }
  }

  network.add_sample("sample", "{home}", sample)
  network.check(3 + rng.below(4))
}

const seed_count = 150

test "the faulty converter is in every disagreement, and is suggested by itself" {
  report = check_with_fault(each(0..seed_count), each(Harm.all))
  expect report.disagreements.all(found => found.involved.has(culprit))
  expect report.disagreements.is_empty() or report.explanations.any(explanation => {
    explanation.suspects is [only] and only.converters.has(culprit)
  })
}

test "if all the sound converters are trusted, the faulty one is the only explanation" {
  report = check_with_fault(each(0..seed_count), each(Harm.all), trusts_sound: true)
  expect report.disagreements.is_empty()
    or (report.explanations is [explanation]
      and explanation.suspects is [only]
      and only.converters.has(culprit))
}

test "each kind of fault is found in many of the networks" {
  fault = each(Harm.all)
  reports = List.filled_by(seed_count, seed => check_with_fault(seed, fault))
  expect reports.count(report => report.disagreements.size > 0) >= seed_count / 2
}
