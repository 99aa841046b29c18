// Checks that a set of converters agree with each other. It sends samples along every route through
// them, and reports the routes that disagree, the loops that keep degrading a value, the
// converters that are most likely responsible and the routes that best preserved each feature.

pub module

part src/checking, src/terms

import ./src/disagreements { Evidence }
import ./src/explanations
import ./src/findings { Findings }
import ./src/loops
import ./src/rankings
import ./src/report
import ./src/routes { Link, Reach, Tree }
import ./src/suspects
import ./src/trials { Allowance, Comparison, Feature, Trial }

pub type DegradingLoop = loops.DegradingLoop
pub type Disagreement = disagreements.Disagreement
pub type Explanation = explanations.Explanation
pub type Preservation = rankings.Preservation
pub type Promise = disagreements.Promise
pub type Ranking = rankings.Ranking
pub type RatedRoute = rankings.RatedRoute
pub type RejectedRoute = report.RejectedRoute
pub type Rejection = routes.Rejection
pub type Report = report.Report
pub type Suspect = suspects.Suspect

// The most that there may be of something, such as the converters in a route.
pub type Limit = Int where it >= 1

// A mistake in how a network was described or used. A call that fails with one changes nothing.
pub type Problem =
  | duplicate_name(Text)
  | unknown_feature(Text)
  | unknown_converter(Text)
  | unknown_sample(Text)
  | wrong_format(Text)
  | needs_runner(Text)
  | bad_tolerance(Text)
  | no_converter_from(Text)
  | no_features
  | no_samples
  | differs_from_itself(sample: Text, feature: Text)
  | not_measured(Text)
  | not_promised(converter: Text, feature: Text)
  | bad_allowance(converter: Text, feature: Text)
  | duplicate_allowance(converter: Text, feature: Text)

Problem is Shown {
  fn text(self) -> Text {
    match self {
      :duplicate_name(name) => "the name {name} is already in use"
      :unknown_feature(name) => "no feature called {name} has been added"
      :unknown_converter(name) => "no converter called {name} has been added"
      :unknown_sample(name) => "no sample called {name} has been added"
      :wrong_format(name) => "the route gives {name} a format that it doesn't read"
      :needs_runner(name) => "{name} is an external converter, so only check_with can run it"
      :bad_tolerance(name) => "the tolerance for {name} has to be finite, and not negative"
      :no_converter_from(format) => "no converter that has been added reads the format {format}"
      :no_features => "there are no features to compare"
      :no_samples => "there are no samples to convert"
      :differs_from_itself(sample, feature) =>
        "the sample {sample} doesn't agree with itself in {feature}"
      :not_measured(name) => "{name} is an exact feature, so it can't have an allowance"
      :not_promised(converter, feature) =>
        "{converter} may lose {feature} outright, so it can't have an allowance in it"
      :bad_allowance(converter, feature) =>
        "the allowance for {converter} in {feature} has to be finite, and not negative"
      :duplicate_allowance(converter, feature) =>
        "{converter} already has an allowance in {feature}"
    }
  }
}

// Features, converters and samples, which are added in that order. Value has to be able to hold a
// value in any of the formats, so it's usually a variant with a case for each.
pub type Network<Value: Owned + Copy> {
  features: List<Feature<Value>> = [],
  converters: List<Converter<Value>> = [],
  samples: Map<Text, Sample<Value>> = Map(),
  trusted: Set<Text> = Set(),
}
  claim routes.have_unique_names(@converters.map(converter => converter.link))
  claim every a, first in @features {
    every b, second in @features { a == b or first.name != second.name }
  }
  claim every pub method except [trust] { identical(@trusted, old @trusted) }

type Converter<Value: Owned> { link: Link, code: Code<Value> }
type Code<Value: Owned> = stored(fn(Value) -> Value fails Rejection) | external
type Sample<Value: Owned> { format: Text, value: Value }

pub fn Network.new() -> Network<Value> { Network {} }

// Adds a feature that two values either share or don't. `is_same` is only given two values in the
// same format, and they agree only if it accepts them in both orders.
pub fn Network.add_feature(edit self, name: Str, take is_same: fn(Value, Value) -> Bool)
    fails Problem {
  claim if fails { identical(self, old self) }

  @add_comparison(name, :exact(is_same), 0.0)
}

// Adds a feature that can be more or less wrong. Two values agree if the distance between them is
// no more than the tolerance, plus any allowances. It's measured in both orders, and the larger
// counts. A distance's sign is ignored, and NaN counts as infinitely far.
pub fn Network.add_measured_feature(
  edit self,
  name: Str,
  take distance: fn(Value, Value) -> F64,
  tolerance: F64,
) fails Problem {
  claim if fails { identical(self, old self) }

  if not (tolerance.is_finite() and tolerance >= 0.0) { fail :bad_tolerance(name) }
  @add_comparison(name, :measured(distance), tolerance)
}

fn Network.add_comparison(edit self, name: Str, take comparison: Comparison<Value>, tolerance: F64)
    fails Problem {
  if @has_feature(name) { fail :duplicate_name(name) }
  @features.push(Feature.new(name, comparison, tolerance))
}

fn Network.has_feature(self, name: Str) -> Bool { @features.any(feature => feature.name == name) }

// Adds a converter from one format to another, or to the same one. It promises to keep every
// feature that isn't in `may_lose`.
pub fn Network.add_converter(
  edit self,
  name: Str,
  source: Str,
  target: Str,
  take convert: fn(Value) -> Value fails Rejection,
  may_lose: [Str] = [],
) fails Problem {
  claim if fails { identical(self, old self) }
  claim if succeeds { @has_added(old self, name, source, target, may_lose) }

  @add_link(name, source, target, :stored(convert), may_lose)
}

// Adds a converter that uses files, programs or other ports, which a stored function can't. The
// closure that you give `check_with` runs it.
pub fn Network.add_external_converter(
  edit self,
  name: Str,
  source: Str,
  target: Str,
  may_lose: [Str] = [],
) fails Problem {
  claim if fails { identical(self, old self) }
  claim if succeeds { @has_added(old self, name, source, target, may_lose) }

  @add_link(name, source, target, :external, may_lose)
}

fn Network.add_link(
  edit self,
  name: Str,
  source: Str,
  target: Str,
  take code: Code<Value>,
  may_lose: [Str],
) fails Problem {
  if @has_converter(name) { fail :duplicate_name(name) }
  for feature in may_lose {
    if not @has_feature(feature) { fail :unknown_feature(feature) }
  }

  link = Link { name, source, target, may_lose: may_lose.map(Text) }
  @converters.push(Converter { link, code })
}

fn Network.has_converter(self, name: Str) -> Bool {
  @converters.any(converter => converter.link.name == name)
}

// Declares the most that one conversion may change a measured feature, as when it rounds. The
// converter still promises the feature. An allowance of 0 acts as none.
pub fn Network.add_allowance(edit self, converter: Str, feature: Str, amount: F64) fails Problem {
  claim succeeds
    == (amount.is_finite() and amount >= 0.0 and (old self).may_allow(converter, feature))
  claim if fails { identical(self, old self) }
  claim if succeeds { @has_allowed(old self, converter, feature, amount) }

  at = @converters.find_where(each => each.link.name == converter)
    else fail :unknown_converter(converter)
  edit allowed =
    @features.first_where(each => each.name == feature) else fail :unknown_feature(feature)
  if not allowed.is_measured() { fail :not_measured(feature) }
  if @converters[at].link.may_lose.has(feature) { fail :not_promised(converter, feature) }
  allowance = Allowance.of(amount) else fail :bad_allowance(converter, feature)
  if allowed.allowance(at) > 0.0 { fail :duplicate_allowance(converter, feature) }
  allowed.allow(at, allowance)
}

// Marks a converter as beyond doubt, so that a report leaves out the explanations that need it to
// be at fault. It's still run and tested like any other. The only other change to a report is that
// it says so if a disagreement involves only trusted converters.
pub fn Network.trust(edit self, converter: Str) fails Problem {
  claim succeeds == any each in @converters { each.link.name == converter }
  claim if fails { identical(self, old self) }
  claim identical(self, Network { ..old self, trusted: @trusted })
  claim if succeeds {
    every name: Text {
      @trusted.has(name) == (name == converter or (old @trusted).has(name))
    }
  }

  if not @has_converter(converter) { fail :unknown_converter(converter) }
  @trusted.add(converter)
}

pub fn Network.add_sample(edit self, name: Str, format: Str, take value: Value) fails Problem {
  claim if fails { identical(self, old self) }

  if @samples.has(name) { fail :duplicate_name(name) }

  // With a misspelled format the sample would go nowhere, and the report would look clean.
  if not @converters.any(converter => converter.link.source == format) {
    fail :no_converter_from(format)
  }

  @samples[name] = Sample { format, value }
}

// Sends each sample along every route of up to `max_length` converters, and compares the results.
// The report has every explanation of up to `max_suspects` suspects that doesn't need a trusted
// converter to be at fault. If a sample doesn't agree with itself in some feature, the check is
// refused before any converter runs.
//
// The number of routes grows exponentially with their length. To look for slow drift in a large
// network, give a long `max_length` and a short `search_length`. Every route is then tried up to
// the shorter one, and only the loops among those are repeated up to the longer.
pub fn Network.check(
  self,
  max_length: Limit,
  search_length: Limit? = none,
  max_suspects: Limit = 3,
) -> Report fails Problem {
  claim fails
    == (@features.is_empty()
      or @samples.is_empty()
      or @converters.any(converter => converter.code is :external)
      or not @has_sound_samples())
  claim if succeeds {
    @sent_every_sample(max_length, search_length else max_length)
  }

  claim if succeeds {
    result.is_explained(@trusted) and @explains_all_observed(result)
  }

  claim if succeeds { explanations.respect_trust(result.explanations, @trusted) }
  claim if succeeds { result.says_why_unexplained(@trusted) }
  claim if succeeds { @groups_all_confounded(result) }
  claim if succeeds { @lists_all_degrading(result.loops) }
  claim if succeeds and result.is_clean() { @saw_every_promise_kept() }

  if @converters.first_where(converter => converter.code is :external) is some(converter) {
    fail :needs_runner(converter.link.name)
  }

  @check_with(max_length, (_, _) => panic("no converter is external"), search_length, max_suspects)
}

// Does the same as `check`, and calls `run` with an external converter's name and its input. If
// `run` fails with anything but a Rejection, the check stops and fails with that.
pub fn Network.check_with<Value: Owned + Copy, E>(
  self,
  max_length: Limit,
  run: fn(Str, Value) -> Value fails Rejection | E,
  search_length: Limit? = none,
  max_suspects: Limit = 3,
) -> Report fails Problem | E {
  claim if succeeds {
    @sent_every_sample(max_length, search_length else max_length)
  }

  claim if succeeds {
    result.is_explained(@trusted) and @explains_all_observed(result)
  }

  claim if succeeds { explanations.respect_trust(result.explanations, @trusted) }
  claim if succeeds { result.says_why_unexplained(@trusted) }
  claim if succeeds { @groups_all_confounded(result) }
  claim if succeeds { @lists_all_degrading(result.loops) }
  claim if succeeds and result.is_clean() { @saw_every_promise_kept() }
  claim if succeeds { @has_sound_samples() }
  claim before Network.send(_) { @has_sound_samples() }

  @refuse_if_unfit()
  links = @converters.map(converter => converter.link)
  reach = Reach { max_length, search_length: search_length else max_length }
  @send_all(links, reach, run).into_report(links, @features, @trusted, max_suspects)
}

// Sends a sample along one route, such as a disagreement's, so that you can look at the result.
pub fn Network.replay(self, sample: Str, route: [Text]) -> Value fails Problem | Rejection {
  start = @samples.get(sample) else fail :unknown_sample(sample)
  var value = start.value, format = start.format
  for name in route {
    converter =
      @converters.first_where(each => each.link.name == name) else fail :unknown_converter(name)
    if converter.link.source != format { fail :wrong_format(name) }
    :stored(convert) = converter.code else fail :needs_runner(name)
    value = convert(value)
    format = converter.link.target
  }

  value
}
