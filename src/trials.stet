// Compares one sample's outcomes in one feature. With its parts, this is the only module that calls
// the user's comparison functions, so that it alone has to see that a feature is compared only
// across routes that promise to keep it.

part features, involvement, margins, proofs/trials

import bitset { BitSet }

import ./routes { Link, Outcome }

// One sample's outcomes, seen through one feature. An outcome is named by its position.
pub data Trial<Value: Owned> {
  links: [Link],
  outcomes: [Outcome<Value>],
  feature: read Feature<Value>,
}

// Whether an outcome exists, and no converter on the way to it may lose the feature.
pub spec fn Trial.promises(self, at: Int) -> Bool {
  0 <= at < @outcomes.size and every converter in @outcomes[at].route {
    converter < @links.size and not @links[converter].may_lose.has(@feature.name)
  }
}

pub spec fn Trial.may_compare(self, first: Int, second: Int) -> Bool {
  @promises(first) and @promises(second) and @outcomes[first].format == @outcomes[second].format
}

pub spec fn Trial.may_compare_all(self, positions: [Size]) -> Bool {
  every at in positions { @may_compare(positions[0], at) }
}

// Whether two outcomes may be compared, and differ.
pub spec fn Trial.differs(self, first: Int, second: Int) -> Bool {
  @may_compare(first, second)
    and @compare(first, second) returns _
    and not @compare(first, second).agrees
}

// The same for two laps of a loop, whose converters are `lap`.
pub spec fn Trial.laps_differ(self, lap: [Size], first: Int, second: Int) -> Bool {
  @may_compare(first, second)
    and @compare_laps(lap, first, second) returns _
    and not @compare_laps(lap, first, second).agrees
}

pub spec fn Trial.disagree(self, first: Int, second: Int) -> Bool {
  first != second and @differs(first, second)
}

// Whether comparing two outcomes says something about a converter. If they agree, it speaks for one
// that the two routes use a different number of times. If not, it casts doubt on those involved.
pub spec fn Trial.bears_on(self, first: Int, second: Int, converter: Int) -> Bool {
  @may_compare(first, second)
    and if @differs(first, second) {
      @involves(first, second, converter)
    } else {
      @outcomes[first].route.count(step => step == converter)
        != @outcomes[second].route.count(step => step == converter)
    }
}

// Whether two outcomes agree, though their routes use a converter a different number of times.
pub spec fn Trial.speaks_for(self, converter: Int) -> Bool {
  any first in 0..@outcomes.size {
    any second in 0..@outcomes.size {
      @bears_on(first, second, converter) and not @differs(first, second)
    }
  }
}

// Whether each comparison says the same about two converters.
pub spec fn Trial.confounds(self, a: Int, b: Int) -> Bool {
  opaque
  every first in 0..@outcomes.size {
    every second in 0..@outcomes.size { @bears_on(first, second, a) == @bears_on(first, second, b) }
  }
}

pub fn Trial.can_compare(self, first: Size, second: Size) -> Bool {
  claim result == @may_compare(first, second)

  @outcomes[first].format == @outcomes[second].format
    and @is_promised(first)
    and @is_promised(second)
}

fn Trial.is_promised(self, at: Size) -> Bool {
  claim result == @promises(at)

  @outcomes[at].route.all(converter => not @links[converter].may_lose.has(@feature.name))
}

// Returns the outcomes that may be compared with each other, as one list for each format, with the
// shortest routes first.
pub fn Trial.meeting_points(self) -> List<List<Size>> {
  claim every point in result { @may_compare_all(point) }

  // Nothing but a declared loss of this very feature keeps two routes to one format apart.
  claim every first in 0..@outcomes.size {
    every second in 0..@outcomes.size {
      if @may_compare(first, second) {
        any point in result { point.has(first) and point.has(second) }
      }
    }
  }

  var promised = List<Size>()
  for at in 0..@outcomes.size {
    invariant every earlier in promised { @promises(earlier) }

    if @is_promised(at) { promised.push(at) }
  }

  promised.sort_by(at => @outcomes[at].route.size)
  by_format = promised.group_by(at => @outcomes[at].format[..])
  points = by_format.values()

  // Each list has only promised outcomes of one format. Without this the proof takes a longer
  // search than an importer's `stet prove` makes.
  prove every format, point in by_format {
    point.size > 0 and every at in point { promised.has(at) and @outcomes[at].format == format }
  }

  // So any of them may be compared with the first.
  prove every _, point in by_format { @may_compare_all(point) }

  // Sorting loses no outcome, and then each is in the list for its format.
  prove every at in 0..@outcomes.size {
    if @promises(at) { promised.has(at) }
  }

  prove every at in promised {
    by_format.get(@outcomes[at].format[..]) is some(point) and point.has(at) and points.has(point)
  }

  points
}

pub fn Trial.margin(self, first: Size, second: Size) -> F64 {
  @feature.margin(@outcomes[first].route, @outcomes[second].route)
}

// This runs for each of millions of pairs, and is too long to be inlined unasked.
pub inline fn Trial.compare(self, first: Size, second: Size) -> Gap {
  proved require @may_compare(first, second)
  claim result.agrees == @feature.accepts(
    @outcomes[first].value,
    @outcomes[second].value,
    @feature.margin(@outcomes[first].route, @outcomes[second].route),
  )

  @feature.gap(@outcomes[first].value, @outcomes[second].value, @margin(first, second))
}

pub fn Trial.compare_laps(self, lap: [Size], first: Size, second: Size) -> Gap {
  proved require @may_compare(first, second)
  claim result.agrees
    == @feature.accepts(@outcomes[first].value, @outcomes[second].value, @feature.loop_margin(lap))

  @feature.gap(@outcomes[first].value, @outcomes[second].value, @feature.loop_margin(lap))
}

// Whether a value differs even from itself, as NaN does. Then its differing from a later value
// doesn't show that anything changed it.
pub fn Trial.differs_from_itself(self, at: Size) -> Bool {
  proved require @promises(at)
  claim result == @differs(at, at)

  not @compare(at, at).agrees
}
