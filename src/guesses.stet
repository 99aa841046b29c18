// Finds one cover of a lineup, in little time however many suspects that takes.

import bitset { BitSet }

import ./covers { first_missed, is_cover }
import ./suspects { Conflict, Lineup }

// Returns a cover that uses none of `ruled_out`. It has few suspects, though not always the fewest,
// and none can be left out, or swapped for one that was less often seen to work.
pub fn guess(lineup: Lineup, ruled_out: BitSet) -> List<Size> {
  claim is_cover(lineup, result) and every at in result { not ruled_out.has(at) }

  // Ruling suspects out could change even a guess that has none of them, and trust mustn't.
  var chosen = choose_without(lineup, BitSet.new())
  if chosen.any(at => ruled_out.has(at)) { chosen = choose_without(lineup, ruled_out) }

  if first_missed(lineup, chosen) is not none {
    panic("each conflict has a suspect that may be chosen")
  }

  chosen
}

type Guess {
  lineup: read Lineup,

  // The suspects that may be chosen. Here and in `rivals`, the fewest agreements come first.
  allowed: List<Size>,

  // For each conflict, the allowed suspects that are in it, and how many of those are chosen.
  rivals: List<List<Size>>,
  touches: List<Int>,

  chosen: Set<Size> = Set(),
}
  claim every at in @chosen { @allowed.has(at) }
  claim every rivals in @rivals {
    every at in rivals { @allowed.has(at) }
  }

fn choose_without(lineup: Lineup, ruled_out: BitSet) -> List<Size> {
  claim every at in result { not ruled_out.has(at) }

  allowed = List<Size>
    .filled_by(lineup.suspects.size, at => at)
    .filter(at => not ruled_out.has(at))
    .sorted_by(at => lineup.suspects[at].agreements)
  var rivals = List.filled(lineup.involved.size, List<Size>())
  for at in allowed {
    for conflict in lineup.conflicts[at].iter() { rivals[conflict].push(at) }
  }

  var draft = Guess { lineup, allowed, rivals, touches: List.filled(lineup.involved.size, 0) }
  draft.add_greedily()

  // Each swap lowers the total of the agreements, so this ends.
  draft.drop_spares()
  while draft.swap_for_likelier() { draft.drop_spares() }

  draft.chosen.keys()
}

// Keeps adding the first suspect of those that are in most of the conflicts that are still missed.
fn Guess.add_greedily(edit self) {
  var gains = @lineup.conflicts.map(conflicts => Int(conflicts.count()))
  while @allowed.min_by(at => -gains[at]) is some(best) and gains[best] > 0 {
    @add(best)
    for conflict in @left_to(best) {
      for rival in @rivals[conflict] { gains[rival] -= 1 }
    }
  }
}

fn Guess.drop_spares(edit self) {
  for at in @least_likely_first() {
    if @left_to(at).is_empty() { @remove(at) }
  }
}

// Tries to replace each chosen suspect, and returns whether any was.
fn Guess.swap_for_likelier(edit self) -> Bool {
  var has_swapped = false
  for at in @least_likely_first() {
    needs = @left_to(at)

    // An earlier swap may have made this one spare.
    first = needs.first() else continue
    likeliest = @rivals[first].first_where(rival => {
      needs.all(conflict => @lineup.conflicts[rival].has(conflict))
    })

    if likeliest is some(rival) and @agreements(rival) < @agreements(at) {
      @remove(at)
      @add(rival)
      has_swapped = true
    }
  }

  has_swapped
}

fn Guess.agreements(self, at: Size) -> Int { @lineup.suspects[at].agreements }

fn Guess.least_likely_first(self) -> List<Size> { @chosen.keys().sorted_by(at => -@agreements(at)) }

// Returns the conflicts that a chosen suspect is in, and no other chosen one is.
fn Guess.left_to(self, at: Size) -> List<Conflict> {
  @lineup.conflicts[at].list().filter(conflict => @touches[conflict] == 1)
}

fn Guess.add(edit self, at: Size) {
  proved require @allowed.has(at)

  @chosen.add(at)
  for conflict in @lineup.conflicts[at].iter() { @touches[conflict] += 1 }
}

fn Guess.remove(edit self, at: Size) {
  @chosen.swap_remove(at)
  for conflict in @lineup.conflicts[at].iter() { @touches[conflict] -= 1 }
}
