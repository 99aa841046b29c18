// Draws the random networks that the tests in this folder use, and gives them to the package.

import random

import converters { Limit, Network, Rejection, Report }

const formats: List<Text> = ["a", "b", "c"]
pub const features: List<Text> = ["label", "weight"]

// A value remembers what its route may have lost, so a forbidden comparison can't go unnoticed.
pub data Item {
  format: Text,
  label: Text,
  grams: Int,
  is_nan: Bool = false,
  excused: List<Text> = [],
}

pub type Habit =
  | honest
  | blank
  | escape
  | rotate
  | add_one
  | add_nine
  | recover
  | scramble
  | round_down
  | weigh_label
  | make_nan
  | picky

pub data Step {
  name: Text,
  source: Text,
  target: Text,
  may_lose: List<Text>,
  habit: Habit,
  salt: Int,
  allowance: F64 = 0.0,
}

pub fn refusal(item: Item) -> Text? {
  if item.grams > 105 { "too heavy" } else if item.label != "tea" { "not tea" } else { none }
}

pub fn apply(item: Item, step: Step) -> Item {
  if item.format != step.source { panic("a converter got the wrong format") }
  var out = Item { ..item, format: step.target, excused: item.excused + step.may_lose }
  match step.habit {
    :honest => {}
    :blank => out.label = ""
    :escape => out.label = "&{item.label}"
    :rotate => if not item.label.is_empty() { out.label = item.label[1..] + item.label[..1] }
    :add_one => out.grams += 1
    :add_nine => out.grams += 9
    :recover => out.grams += if item.grams < 108 { 20 } else { -3 }
    :scramble => out.grams = 100 + (item.grams + step.salt).pow(3) % 1009 % 12
    :round_down => out.grams -= item.grams % 10
    :weigh_label => if item.label.is_empty() { out.grams = 0 }
    :make_nan => out.is_nan = true
    :picky => if refusal(item) is some(reason) { fail Rejection { reason } }
  }

  out
}

pub fn distance(a: Item, b: Item, feature: Str) -> F64 {
  if a.format != b.format { panic("two formats were compared") }
  if (a.excused + b.excused).has(feature) { panic("a feature that may be lost was compared") }
  if feature == "weight" {
    if a.is_nan or b.is_nan { F64.infinity() } else { F64((a.grams - b.grams).abs()) }
  } else if a.label == b.label {
    0.0
  } else {
    1.0
  }
}

pub data Scenario {
  steps: List<Step>,
  samples: List<Item>,
  max_length: Int,
  search_length: Limit? = none,
  max_suspects: Int,
  trusted: Set<Text> = Set(),
}

// The order in which a comparison sees all of a difference. In the other it sees less, or none.
pub type Side = both | rising | falling | mixed

fn is_blind(a: Item, b: Item, side: Side) -> Bool {
  first = (a.is_nan, a.grams, a.label)
  second = (b.is_nan, b.grams, b.label)
  match side {
    :both => false
    :rising => first > second
    :falling => first < second
    :mixed => if (a.grams + b.grams) % 2 == 0 { first > second } else { first < second }
  }
}

fn same_label_from(a: Item, b: Item, side: Side) -> Bool {
  distance(a, b, "label") == 0.0 or is_blind(a, b, side)
}

fn grams_apart_from(a: Item, b: Item, side: Side) -> F64 {
  grams = distance(a, b, "weight")
  if not is_blind(a, b, side) { grams } else if side == :mixed { grams / 2.0 } else { 0.0 }
}

// Has the package check a scenario.
pub fn check(scenario: Scenario, side: Side = :both) -> Report {
  var network = Network<Item>.new()
  network.add_feature("label", same_label_from(_, _, side))
  network.add_measured_feature("weight", grams_apart_from(_, _, side), tolerance: 2.0)
  for step in scenario.steps {
    may_lose = step.may_lose.map(name => name[..])
    network.add_converter(step.name, step.source, step.target, apply(_, step), may_lose)
    if step.allowance > 0.0 { network.add_allowance(step.name, "weight", step.allowance) }
    if scenario.trusted.has(step.name) { network.trust(step.name) }
  }

  for at, sample in scenario.samples { network.add_sample("{at}", sample.format, sample) }
  network.check(scenario.max_length, scenario.search_length, scenario.max_suspects)
}

// The first `strict_count` networks declare no allowances.
pub const strict_count = 2400
pub const scenario_count = 3200

// There are as many networks of each kind. All but the plain ones have a `search_length`.
type Kind =
  | plain
  | searched
  | crossing  // Each converter changes the format, since a loop of one often hides all longer ones.
  | chaotic   // Each converter scrambles the weight, so a long loop may degrade where no part does.

pub fn random_scenario(seed: Int) -> Scenario {
  is_strict = seed < strict_count
  kind =
    Kind.all[if is_strict { Kind.all.size * seed / strict_count } else { seed % Kind.all.size }]
  var rng = random.new(u64(seed)), steps = List<Step>()
  (most_steps, format_count) = if kind == :chaotic { (3, 1) } else { (8, 3) }
  for at in 0..2 + rng.below(most_steps - 1) {
    source = rng.below(format_count)
    target = if kind == :crossing {
      (source + 1 + rng.below(2)) % 3
    } else {
      rng.below(format_count)
    }

    steps.push(Step {
      name: "c{at}",
      source: formats[source],
      target: formats[target],
      may_lose: features.filter(_ => rng.below(6) == 0),
      habit: if kind == :chaotic {
        :scramble
      } else if rng.below(2) == 0 {
        :honest
      } else {
        Habit.all[rng.below(Habit.all.size)]
      },
      salt: rng.below(1000),
    })
  }

  samples = List.filled_by(1 + rng.below(2), _ => Item {
    format: steps[rng.below(steps.size)].source,
    label: "tea",
    grams: 100 + rng.below(8),
  })

  var scenario = Scenario {
    steps,
    samples,
    max_length: 1 + rng.below(if steps.size < 6 { 4 } else { 3 }),
    max_suspects: 1 + rng.below(3),
  }

  if kind != :plain {
    // Now and then this is more than the limit.
    shortest = if kind == :crossing { 2 } else { 1 }
    search_length = shortest + rng.below(if steps.size < 6 { 3 } else { 2 })
    scenario.search_length = search_length
    scenario.max_length = max(search_length - 1 + rng.below(7), 1)
  }

  if not is_strict {
    for edit step in scenario.steps {
      if not step.may_lose.has("weight") {
        step.allowance = [0.0, 1.0, 3.0, 9.0, 20.0][rng.below(5)]
      }
    }
  }

  scenario
}

// The same network, with about a third of its converters trusted, whether or not they're honest.
pub fn trusting_scenario(seed: Int) -> Scenario {
  var scenario = random_scenario(seed), rng = random.new(u64(scenario_count + seed))
  scenario.trusted = Set.of(scenario.steps.map(step => step.name).filter(_ => rng.below(3) == 0))
  scenario
}
