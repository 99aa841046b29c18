import converters { Network }

import ./helpers { explanations, unchanged }
import ./numbers { add_lettered, clip, number_network, scale, shift }
import ./parcels { add_grams, parcel_network, relabel, spoil_both, tea }

test "a fault is pinned on one converter when other routes go around it" {
  var network = parcel_network()
  network.add_converter("ab", "a", "b", unchanged)
  network.add_converter("bad", "a", "b", add_grams(_, 9.0))
  network.add_converter("ba", "b", "a", unchanged)
  network.add_sample("tea", "a", tea)
  expect explanations(network.check(4)) == ["bad", "ab and ba"]
}

test "a reader and a writer that are only ever tested together are reported together" {
  var network = parcel_network()
  network.add_converter("write", "a", "b", relabel(_, "?"))
  network.add_converter("read", "b", "a", unchanged)
  network.add_converter("bc", "b", "c", unchanged)
  network.add_converter("cb", "c", "b", unchanged)
  network.add_sample("tea", "a", tea)
  expect explanations(network.check(each(2..=8))) == ["(write or read)"]
}

test "an explanation covers the faults in all features and samples" {
  var network = parcel_network()
  network.add_converter("tidy", "a", "a", relabel(_, "?"))
  network.add_converter("pad", "b", "b", add_grams(_, 9.0))
  network.add_sample("first", "a", tea)
  network.add_sample("second", "b", tea)
  expect explanations(network.check(3, max_suspects: each(1, 2))) == ["pad and tidy"]
}

test "a suspect that was seen to work comes after one that wasn't" {
  var network = parcel_network()
  network.add_converter("ab", "a", "b", unchanged)
  network.add_converter("ab2", "a", "b", unchanged)
  network.add_converter("ac", "a", "c", unchanged)
  network.add_converter("cb", "c", "b", unchanged)
  network.add_converter("ad", "a", "d", unchanged)
  network.add_converter("cd", "c", "d", add_grams(_, 9.0))
  network.add_sample("tea", "a", tea)

  // All three are in the one disagreement, but "ac" also leads to "b", and does no harm there.
  report = network.check(2)
  expect report.disagreements.map(found => found.involved.join(" ")) == ["ac ad cd"]
  expect explanations(report) == ["(ad or cd)", "ac"]

  // Only its agreements about the weight count, since that's what it's suspected of spoiling.
  expect report.explanations.map(explanation => explanation.suspects[0].agreements) == [0, 2]
}

test "a suspect's agreements add up over samples and features, but not over its converters" {
  var network = parcel_network()
  network.add_converter("ab", "a", "b", unchanged)
  network.add_converter("bc", "b", "c", unchanged)
  network.add_converter("ac", "a", "c", unchanged)
  network.add_converter("bad", "a", "c", spoil_both)
  network.add_sample("tea", "a", tea)
  network.add_sample("crate", "a", add_grams(tea, 500.0))

  // For each of two samples and two features, [ab, bc] agrees with [ac].
  report = network.check(2)
  expect explanations(report) == ["bad", "(ab or bc) and ac"]
  expect report.explanations.flat_map(each => each.suspects).map(it => it.agreements) == [0, 4, 4]
}

test "a converter that nothing could be compared with is called untested" {
  var network = parcel_network()
  network.add_converter("ab", "a", "b", unchanged)
  network.add_converter("ba", "b", "a", unchanged)
  network.add_converter("one way", "b", "c", relabel(_, "?"), may_lose: ["label", "weight"])
  network.add_converter("unreached", "d", "a", unchanged)
  network.add_sample("tea", "a", tea)
  expect network.check(4).untested == ["one way", "unreached"]
  expect network.check(1).untested.size == 4
}

test "a converter that's at the end of both routes isn't tested by their agreeing" {
  var network = parcel_network()
  network.add_converter("ab", "a", "b", unchanged)
  network.add_converter("ab2", "a", "b", unchanged)
  network.add_converter("bc", "b", "c", relabel(_, "?"))
  network.add_sample("tea", "a", tea)

  report = network.check(2)
  expect report.disagreements == [] and report.untested == ["bc"]
}

test "explanations have up to three suspects unless the caller says otherwise" {
  (others, expected) = each((3, "bad; 0 and 1 and 2"), (4, "bad"))
  var network = parcel_network()
  network.add_converter("bad", "a", "b", add_grams(_, 9.0))
  for at in 0..others { network.add_converter("{at}", "a", "b", unchanged) }
  network.add_sample("tea", "a", tea)
  expect explanations(network.check(1)).join("; ") == expected
  expect explanations(network.check_with(1, (_, parcel) => parcel)).join("; ") == expected
}

fn root(value: F64) -> F64 { value.sqrt() }

test "a converter that makes NaN is blamed, and not those that only pass it on" {
  var network = number_network()
  network.add_converter("bad", "a", "b", root)
  add_lettered(edit network, "ab ba bc cb")
  network.add_sample("frost", "a", -4.0)

  report = network.check(5)
  expect explanations(report)[0] == "bad"
  expect report.loops == []
}

// Only `m_to_km` is wrong. Its results grow until the others' rounding is beyond the tolerance.
fn unit_network() -> Network<F64> {
  var network = number_network()
  network.add_converter("m_to_km", "m", "km", scale(_, 1000.0))
  network.add_converter("km_to_m", "km", "m", scale(_, 1000.0))
  network.add_converter("m_to_ft", "m", "ft", scale(_, 1.0 / 0.3048))
  network.add_converter("ft_to_m", "ft", "m", scale(_, 0.3048))
  network.add_converter("km_to_ft", "km", "ft", scale(_, 1000.0 / 0.3048))
  network.add_converter("ft_to_km", "ft", "km", scale(_, 0.0003048))
  network.add_sample("marathon", "m", 42195.0)
  network
}

test "one wrong factor is blamed alone, however large it makes the values on longer routes" {
  var network = unit_network()
  length = each(4, 5, 6)
  report = network.check(length)
  expect explanations(report)[0] == "m_to_km"
  expect report.disagreements.size == 5
  expect report.disagreements.all(found => found.involved.has("m_to_km"))

  for name in ["km_to_m", "m_to_ft", "ft_to_m", "km_to_ft", "ft_to_km"] { network.trust(name) }
  expect explanations(network.check(length)) == ["m_to_km"]
}

test "a converter isn't blamed for clipping a value that came back wrongly scaled" {
  var network = number_network()
  network.add_converter("bad", "A", "B", scale(_, 255.0))
  network.add_converter("good", "A", "B", unchanged)
  network.add_converter("load", "B", "A", unchanged)
  network.add_converter("clip", "B", "A", clip(_, 255.0))
  network.add_sample("gray", "A", 128.0)
  expect explanations(network.check(each(2, 4))) == ["bad", "clip and good and load"]

  report = network.check(2)
  expect report.compared_pairs == 11 and report.disagreeing_pairs == 8
  expect report.disagreements.map(found => (found.first, found.second))
    == [([], ["bad", "load"]), ([], ["bad", "clip"]), (["bad"], ["good"])]
}

test "where no route is spoiled, the steps that two routes share aren't involved" {
  var network = number_network()
  network.add_converter("ab", "A", "B", unchanged)
  network.add_converter("good", "B", "C", unchanged)
  network.add_converter("bad", "B", "C", shift(_, 50.0))
  network.add_sample("gray", "A", 128.0)
  expect network.check(2).disagreements.map(found => found.involved) == [["good", "bad"]]
}

// Each fault is in one disagreement, with two honest converters, of which one is seen to work.
fn four_faults() -> Network<F64> {
  var network = number_network()
  for i in 0..4 {
    network.add_converter("bad{i}", "B{i}", "C{i}", shift(_, 9.0))
    network.add_converter("ac{i}", "A", "C{i}", unchanged)
    network.add_converter("ab{i}", "A", "B{i}", unchanged)
    network.add_converter("ba{i}", "B{i}", "A", unchanged)
  }

  network.add_sample("ten", "A", 10.0)
  network
}

test "with more faults than the limit, the suspects are those least often seen to work" {
  expect explanations(four_faults().check(2))
    == ["(bad0 or ac0) and (bad1 or ac1) and (bad2 or ac2) and (bad3 or ac3)"]
}

test "the summary calls that a guess, unless the limit is raised to fit it" {
  expect four_faults().check(2).summary().contains("""
    Suspects, likeliest first:
      (bad0 or ac0) and (bad1 or ac1) and (bad2 or ac2) and (bad3 or ac3)

    That's one guess, given because no explanation fits the limit on suspects.

    Disagreements:
    """)

  report = four_faults().check(2, max_suspects: 4)
  expect report.explanations.size == 16 and not report.summary(max_items: 16).contains("guess")
}

test "trust moves a guess only as far as it has to" {
  var network = four_faults()
  others = "(bad1 or ac1) and (bad2 or ac2) and (bad3 or ac3)"
  network.trust("bad0")
  expect explanations(network.check(2)) == ["(bad0 or ac0) and {others}"]
  expect network.check(2).explanations[0].is_guess

  network.trust("ac0")
  expect explanations(network.check(2)) == ["ab0 and {others}"]
  expect network.check(2).explanations[0].is_guess

  network.trust("ab0")
  report = network.check(2)
  expect explanations(report) == []
  expect report.summary().contains("only trusted converters:\n  bad0, ac0, ab0\n")
  expect not report.summary().contains("guess")
}
