// A small value for the tests to convert, and converters that treat it badly.

import converters { Network, Rejection }

pub data Parcel { label: Text, grams: F64 }

pub const tea = Parcel { label: "tea", grams: 100.0 }

pub fn add_grams(parcel: Parcel, more: F64) -> Parcel {
  Parcel { ..parcel, grams: parcel.grams + more }
}

pub fn relabel(parcel: Parcel, label: Str) -> Parcel { Parcel { ..parcel, label } }

pub fn spoil_both(parcel: Parcel) -> Parcel { add_grams(relabel(parcel, ""), 50.0) }

pub fn light_only(parcel: Parcel) -> Parcel {
  if parcel.grams > 500.0 { fail Rejection { reason: "too heavy" } }
  parcel
}

pub fn same_label(a: Parcel, b: Parcel) -> Bool { a.label == b.label }
pub fn grams_apart(a: Parcel, b: Parcel) -> F64 { a.grams - b.grams }

// A network with the features "label" and "weight", in which a weight may be off by 2 grams.
pub fn parcel_network(take distance: fn(Parcel, Parcel) -> F64 = grams_apart) -> Network<Parcel> {
  var network = Network<Parcel>.new()
  network.add_feature("label", same_label)
  network.add_measured_feature("weight", distance, tolerance: 2.0)
  network
}
