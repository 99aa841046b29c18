// A value whose weight can be NaN, and networks that compare weights in any way that a test likes.

import converters { Network }

pub data Goods { name: Text, weight: F64 }

pub const tea = Goods { name: "tea", weight: 1000.0 }

pub fn unchanged(goods: Goods) -> Goods { goods }

pub fn blank_name(goods: Goods) -> Goods { Goods { ..goods, name: "" } }

pub fn add_weight(goods: Goods, more: F64) -> Goods {
  Goods { ..goods, weight: goods.weight + more }
}

pub fn same_name(a: Goods, b: Goods) -> Bool { a.name == b.name }
pub fn subtract(a: Goods, b: Goods) -> F64 { a.weight - b.weight }

// A network with the features "name" and "weight", in which a weight may be off by 2.
pub fn goods_network(take distance: fn(Goods, Goods) -> F64) -> Network<Goods> {
  var network = Network<Goods>.new()
  network.add_feature("name", same_name)
  network.add_measured_feature("weight", distance, tolerance: 2.0)
  network
}
