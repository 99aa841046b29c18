// Converters that are beyond doubt.

import converters { Network, Problem, Report }

import ./helpers { explanations, unchanged }
import ./numbers { add_lettered, number_network, shift }

// A converter that adds `more` to the value.
data Step { name: Str, source: Str, target: Str, more: F64 = 0.0 }

const small_network = [
  Step { name: "reference", source: "A", target: "B" },
  Step { name: "save", source: "A", target: "B", more: 50.0 },
  Step { name: "load", source: "B", target: "A", more: -50.0 },
]

fn network_of(steps: [Step], trusting: Str = "") -> Network<F64> {
  var network = number_network(2.0)
  for step in steps {
    network.add_converter(step.name, step.source, step.target, shift(_, step.more))
  }

  network.add_sample("tea", "A", 1057.0)
  for name in trusting.words() { network.trust(name) }
  network
}

// The report as it would be if all of the converters in one of its disagreements were trusted.
fn without_blame(report: Report, at: Size) -> Report {
  Report { ..report, explanations: [], trusted_disagreement: report.disagreements[at] }
}

test "matching mistakes get the reference blamed first, unless it's trusted" {
  doubting = network_of(small_network).check(2)
  trusting = network_of(small_network, trusting: "reference").check(2)
  expect explanations(doubting) == ["reference", "load and save"]
  expect explanations(trusting) == ["load and save"]

  for report in [doubting, trusting] {
    expect report.disagreements.map(found => (found.first, found.second, found.distance))
      == [([], ["reference", "load"], 50.0), (["reference"], ["save"], 50.0)]
    expect report.disagreements.all(found => found.involved.has("reference"))
    expect not report.is_clean()
  }
}

test "an explanation is left out whole if one of its suspects is trusted" {
  expect explanations(network_of(small_network, trusting: "load").check(2)) == ["reference"]
}

test "if the only small explanation needs a trusted converter, there's one larger one" {
  expect explanations(network_of(small_network).check(2, max_suspects: 1)) == ["reference"]
  expect explanations(network_of(small_network, trusting: "reference").check(2, max_suspects: 1))
    == ["load and save"]
}

test "the explanations that are left keep their order" {
  steps = [
    Step { name: "ab", source: "A", target: "B" },
    Step { name: "ba", source: "B", target: "A" },
    Step { name: "ac", source: "A", target: "C" },
    Step { name: "ca", source: "C", target: "A" },
    Step { name: "cb", source: "C", target: "B", more: -50.0 },
  ]

  expect explanations(network_of(steps).check(4)) == ["cb", "ac and ca", "ab and ac", "ab and ba"]
  expect explanations(network_of(steps, trusting: "ca").check(4))
    == ["cb", "ab and ac", "ab and ba"]
  expect explanations(network_of(steps, trusting: "ab ac").check(4)) == ["cb"]
  expect explanations(network_of(steps, trusting: "cb").check(4))
    == ["ac and ca", "ab and ac", "ab and ba"]
}

test "a trusted converter still has to be tested" {
  steps = small_network.list() + [Step { name: "export", source: "A", target: "C" }]
  report = network_of(steps, trusting: "export").check(2)
  expect report == network_of(steps).check(2)
  expect report.untested == ["export"]
}

test "a loop of trusted converters is still listed" {
  var network = network_of(
    [
      Step { name: "save", source: "A", target: "B", more: -3.0 },
      Step { name: "load", source: "B", target: "A" },
    ],
    trusting: "save load",
  )
  network.add_allowance("save", "size", 3.0)

  report = network.check(4)
  expect report.disagreements == [] and report.explanations == []
  expect report.loops.map(found => (found.converters, found.distances))
    == [(["save", "load"], [3.0, 6.0])]
  expect not report.is_clean()
}

test "trusting a converter twice is the same as trusting it once" {
  expect network_of(small_network, trusting: "reference reference").check(2)
    == network_of(small_network, trusting: "reference").check(2)
}

test "a converter can be trusted as soon as it's added, before the others and the sample" {
  var network = number_network(2.0)
  network.add_converter("reference", "A", "B", unchanged)
  network.trust("reference")
  network.add_converter("save", "A", "B", shift(_, 50.0))
  network.add_converter("load", "B", "A", shift(_, -50.0))
  network.add_sample("tea", "A", 1057.0)
  expect network.check(2) == network_of(small_network, trusting: "reference").check(2)
}

test "an external converter is trusted in just the same way" {
  var network = number_network(2.0)
  for step in small_network {
    network.add_external_converter(step.name, step.source, step.target)
  }

  network.add_sample("tea", "A", 1057.0)
  network.trust("reference")

  report = network.check_with(2, (name, value) => {
    value + small_network.filter(step => step.name == name)[0].more
  })

  expect report == network_of(small_network, trusting: "reference").check(2)
}

test "an unknown name is refused, and isn't trusted if a converter takes it later" {
  var network = network_of(small_network)
  expect network.trust("refrence") fails :unknown_converter("refrence")
  expect "{Problem.unknown_converter("refrence")}" == "no converter called refrence has been added"
  expect network.check(2) == network_of(small_network).check(2)

  network.add_converter("refrence", "A", "A", shift(_, 9.0))
  expect explanations(network.check(1, max_suspects: 2)) == ["(reference or save) and refrence"]
}

test "a trusted converter stays with an untrusted one that the routes can't tell from it" {
  report = network_of(small_network[..2], trusting: each("reference", "save")).check(2)
  expect explanations(report) == ["(reference or save)"]
}

test "nothing explains a disagreement among trusted converters, and the report isn't clean" {
  // The other disagreement could be put down to `load`, but an explanation has to touch both.
  (trusting, first) = each(("reference save", 1), ("reference save load", 0))
  report = network_of(small_network, trusting).check(2, max_suspects: each(1, 3))
  expect explanations(report) == []
  expect report == without_blame(network_of(small_network).check(2), first)
  expect report.summary().contains("[reference] and [save] differ by 50")
  expect not report.is_clean()
}

const two_faults = [
  Step { name: "save", source: "A", target: "B", more: 50.0 },
  Step { name: "load", source: "B", target: "A" },
  Step { name: "pack", source: "A", target: "C", more: 9.0 },
  Step { name: "unpack", source: "C", target: "A" },
]

test "the summary says why there are no suspects, and names the first such disagreement's converters" {
  (trusting, named) = each(
    ("save load", "save, load"),
    ("pack unpack load", "pack, unpack"),
    ("unpack pack load save", "save, load"),
  )

  report = network_of(two_faults, trusting).check(2)
  expect report.disagreements.size == 2 and report.explanations == []
  expect report.summary(max_items: each(0, 5)).starts_with("""
    Compared 3 pairs of routes, and 3 disagreed.

    No suspects, because a disagreement involves only trusted converters:
      {named}

    Disagreements:
    """)
}

test "it has no such note while each disagreement has a converter that isn't trusted" {
  report = network_of(two_faults, trusting: "load").check(2)
  expect explanations(report) == ["(pack or unpack) and (save or load)"]
  expect not report.summary().contains("trusted")
}

// A guess that was made without `ab` from the start would be "ac and ad".
test "a guess stays as it was if it doesn't need the trusted converter" {
  var network = number_network()
  add_lettered(edit network, "ab", more: 1.0)
  add_lettered(edit network, "ac ad bc cd")
  add_lettered(edit network, "da", more: 1.0)
  add_lettered(edit network, "db", more: 2.0)
  network.add_sample("ten", "a", 10.0)
  if each(false, true) { network.trust("ab") }

  report = network.check(3, max_suspects: 1)
  expect explanations(report) == ["bc and da and db"]
  expect report.explanations[0].is_guess
}
