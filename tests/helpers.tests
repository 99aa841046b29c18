// What the tests share, whatever kind of value they convert.

// An honest converter.
pub fn unchanged<Value: Owned + Copy>(value: Value) -> Value { value }
