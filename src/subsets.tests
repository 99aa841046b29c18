type Member = Int where 0 <= it < 6

fn ascending(members: [Member]) -> List<Size> { Set.of(members.map(Size)).keys().sorted() }

test "it finds a set within the given one, just if there is one" (
  sets: List<List<Member>>,
  wanted: List<Member>,
) {
  var index = SubsetIndex.new()
  for id, members in sets { index.add(ascending(members), id) }

  within = sets.map(members => members.all(member => wanted.has(member)))
  match index.find_within(ascending(wanted)) {
    some(id) => expect within[id]
    none => expect not within.has(true)
  }
}
