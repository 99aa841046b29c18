// The steps of a check that need the Network itself: refusing it, and sending its samples.

part of converters

fn Network.refuse_if_unfit(self) fails Problem {
  claim fails == (@features.is_empty() or @samples.is_empty() or not @has_sound_samples())

  if @features.is_empty() { fail :no_features }
  if @samples.is_empty() { fail :no_samples }

  // Every route would disagree on a sample that differs from itself, however honest its converters.
  for name, sample in @samples {
    for feature in @features {
      if not feature.accepts_itself(sample.value) { fail :differs_from_itself(name, feature.name) }
    }
  }
}

// Sends the samples one at a time, so that only one's results are in memory at once.
fn Network.send_all<Value: Owned + Copy, E>(
  self,
  links: [Link],
  reach: Reach,
  run: fn(Str, Value) -> Value fails Rejection | E,
) -> Findings fails E {
  proved require identical(links, @converters.map(converter => converter.link))
  claim if succeeds { @sent_every_sample(reach.max_length, reach.search_length) }
  claim if succeeds { @is_true_to_trees(result) }

  var found = Findings.new()
  for name, _ in @samples {
    invariant @sent_within(reach.max_length, reach.search_length) and @is_true_to_trees(found)

    found.add_sample(name, @send(name, links, reach, run), links, @features)
  }

  found
}

// The claims on a check are about the trees that this returns, which are all that it observes.
fn Network.send<Value: Owned + Copy, E>(
  self,
  sample: Text,
  links: [Link],
  reach: Reach,
  run: fn(Str, Value) -> Value fails Rejection | E,
) -> Tree<Value> fails E {
  start = @samples[sample]
  routes.explore(links, start.format, start.value, reach, (converter, value) => {
    match @converters[converter].code {
      :stored(convert) => convert(value)
      :external => run(links[converter].name, value)
    }
  })
}
