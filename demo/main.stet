// Checks the converters of a small mapping program, which holds places in four forms. Two of its
// converters have bugs, and the check finds both without being told any right answers.

import math { pi }

import converters { Network, Rejection }

data Place { name: Text, east: F64, north: F64 }

// One type has to hold a value in any of the formats.
type Value = degrees(Place) | radians(Place) | mercator(Place) | csv(Text)

const earth_radius = 6_378_137.0

fn degrees_to_radians(value: Value) -> Value {
  place = place_in(value)
  :radians(Place { ..place, east: place.east.to_radians(), north: place.north.to_radians() })
}

fn radians_to_degrees(value: Value) -> Value {
  place = place_in(value)
  :degrees(Place { ..place, east: place.east.to_degrees(), north: place.north.to_degrees() })
}

fn radians_to_mercator(value: Value) -> Value { project(place_in(value), earth_radius) }

// The first bug: this shortcut uses the Earth's mean radius, and not the equator's.
fn degrees_to_mercator(value: Value) -> Value {
  project(place_in(degrees_to_radians(value)), 6_371_000.0)
}

fn project(place: Place, radius: F64) -> Value {
  if place.north.abs() >= pi / 2.0 { fail Rejection { reason: "a pole isn't on the map" } }
  north = (pi / 4.0 + place.north / 2.0).tan().ln()
  :mercator(Place { ..place, east: place.east * radius, north: north * radius })
}

// This one drops the name, and says so when it's added.
fn mercator_to_radians(value: Value) -> Value {
  place = place_in(value)
  north = 2.0 * (place.north / earth_radius).exp().atan() - pi / 2.0
  :radians(Place { name: "", east: place.east / earth_radius, north })
}

fn write_csv(value: Value) -> Value {
  place = place_in(value)
  :csv("{place.east.to_fixed(6)},{place.north.to_fixed(6)},\"{place.name.replace("\"", "\"\"")}\"")
}

// The second bug: this forgets to undo the doubling of quotation marks.
fn read_csv(value: Value) -> Value {
  :csv(line) = value else panic("the checker only gives a converter its own format")
  :degrees(parse_line(line) else fail Rejection { reason: "not a place: {line}" })
}

fn parse_line(line: Str) -> Place? {
  (east, rest) = line.cut(',')
  (north, quoted) = (try rest).cut(',')
  name = try (try (try quoted).strip_prefix("\"")).strip_suffix("\"")
  Place { name, east: try east.to_float(), north: try north.to_float() }
}

fn place_in(value: Value) -> Place {
  match value {
    :degrees(place) | :radians(place) | :mercator(place) => place
    :csv(line) => parse_line(line) else panic("write_csv made this line")
  }
}

// A comparison always gets two values in the same format.
fn same_name(a: Value, b: Value) -> Bool { place_in(a).name == place_in(b).name }

// This is rough away from the equator, which is good enough to tell rounding from a bug.
fn meters_apart(a: Value, b: Value) -> F64 {
  meters_per_unit = match a {
    :degrees(_) | :csv(_) => earth_radius * pi / 180.0
    :radians(_) => earth_radius
    :mercator(_) => 1.0
  }

  (first, second) = (place_in(a), place_in(b))
  (first.east - second.east).hypot(first.north - second.north) * meters_per_unit
}

fn main() {
  var network = Network<Value>.new()
  network.add_feature("name", same_name)
  network.add_measured_feature("position", meters_apart, tolerance: 1.0)

  network.add_converter("degrees_to_radians", "degrees", "radians", degrees_to_radians)
  network.add_converter("radians_to_degrees", "radians", "degrees", radians_to_degrees)
  network.add_converter("degrees_to_mercator", "degrees", "mercator", degrees_to_mercator)
  network.add_converter("radians_to_mercator", "radians", "mercator", radians_to_mercator)
  network.add_converter(
    "mercator_to_radians",
    "mercator",
    "radians",
    mercator_to_radians,
    may_lose: ["name"],
  )
  network.add_converter("write_csv", "degrees", "csv", write_csv)
  network.add_converter("read_csv", "csv", "degrees", read_csv)

  network.add_sample("tower", "degrees", :degrees(Place {
    name: "\"Big Ben\"",
    east: -0.124625,
    north: 51.500729,
  }))

  network.add_sample("pole", "degrees", :degrees(Place {
    name: "South Pole",
    east: 0.0,
    north: -90.0,
  }))

  Console.print(network.check(max_length: 6).summary(max_items: 8).trim_end())
}
