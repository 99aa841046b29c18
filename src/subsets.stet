// Finds one of many small sets that's within a given set, without looking at each of them.

// A tree in which each set is the path of its members, in ascending order. A node is named by its
// position in `ends`, and the first is the root.
pub type SubsetIndex {
  // The node that a node and a member lead to.
  branches: Map<(Size, Size), Size> = Map(),

  // For each node, the id of the set that ends there.
  ends: List<Size?> = [none],
}

pub fn SubsetIndex.new() -> SubsetIndex { SubsetIndex {} }

// Here and below, a set's members have to be in ascending order.
pub fn SubsetIndex.add(edit self, members: [Size], id: Size) {
  var node = 0
  for member in members {
    node = @branches.get_or_insert((node, member), @ends.size)
    if node == @ends.size { @ends.push(none) }
  }

  @ends[node] = id
}

// Returns the id of some set that has none but these members.
pub fn SubsetIndex.find_within(self, members: [Size]) -> Size? { @find_below(0, members) }

fn SubsetIndex.find_below(self, node: Size, members: [Size]) -> Size? {
  claim terminates
  decreases members.size

  if @ends[node] is some(id) { return id }

  for at, member in members {
    next = @branches.get((node, member)) else continue

    // allow(deep-input): each level takes another of the converters in two routes.
    if @find_below(next, members[at + 1..]) is some(id) { return id }
  }

  none
}
