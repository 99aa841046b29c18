// The lemmas that only the proofs about loops need.

part of loops

// Listing more loops loses none.
pub proof fn still_account_for<Value: Owned>(
  listed: [DegradingLoop],
  more: [DegradingLoop],
  sample: Str,
  trial: Trial<Value>,
  trips: [RoundTrip],
) {
  about account_for(listed, sample, trial, trips), account_for(more, sample, trial, trips)
  claim if account_for(listed, sample, trial, trips) and every found in listed {
    any kept in more { identical(kept, found) }
  } {
    account_for(more, sample, trial, trips)
  }
}

proof fn accounts_in_any_order<Value: Owned>(
  listed: [DegradingLoop],
  sample: Str,
  trial: Trial<Value>,
  sorted: [RoundTrip],
  trips: [RoundTrip],
) {
  require every trip in trips { sorted.has(trip) }
  require account_for(listed, sample, trial, sorted)
  claim account_for(listed, sample, trial, trips)
}
