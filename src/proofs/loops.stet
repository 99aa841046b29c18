// The lemma that only the proofs about loops need.

part of loops

// Listing more loops loses none.
pub proof fn still_account_for<Value: Owned>(
  listed: [DegradingLoop],
  more: [DegradingLoop],
  sample: Str,
  trial: Trial<Value>,
  trips: [RoundTrip],
) {
  about account_for(listed, sample, trial, trips), account_for(more, sample, trial, trips)
  claim if account_for(listed, sample, trial, trips) and every found in listed {
    any kept in more { identical(kept, found) }
  } {
    account_for(more, sample, trial, trips)
  }
}
