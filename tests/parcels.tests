// A small value for the tests to convert, and converters that treat it well or badly.

import converters { Network, Rejection }

pub data Parcel { label: Text, grams: Int }

pub const tea = Parcel { label: "tea", grams: 100 }

pub fn faithful(parcel: Parcel) -> Parcel { parcel }

pub fn add_grams(parcel: Parcel, more: Int) -> Parcel {
  Parcel { ..parcel, grams: parcel.grams + more }
}

pub fn relabel(parcel: Parcel, label: Str) -> Parcel { Parcel { ..parcel, label } }

pub fn spoil_both(parcel: Parcel) -> Parcel { add_grams(relabel(parcel, ""), 50) }

pub fn light_only(parcel: Parcel) -> Parcel {
  if parcel.grams > 500 { fail Rejection { reason: "too heavy" } }
  parcel
}

pub fn same_label(a: Parcel, b: Parcel) -> Bool { a.label == b.label }
pub fn grams_apart(a: Parcel, b: Parcel) -> F64 { F64(a.grams - b.grams) }

// A network with the features "label" and "weight", in which a weight may be off by 2 grams.
pub fn parcel_network() -> Network<Parcel> {
  var network = Network<Parcel>.new()
  network.add_feature("label", same_label)
  network.add_measured_feature("weight", grams_apart, tolerance: 2.0)
  network
}
