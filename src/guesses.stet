// Chooses a few options that touch every conflict, in little time however many that takes. Options
// and conflicts are named by their positions.

// The conflicts that an option touches, and how much there is against choosing it.
pub data Option { conflicts: List<Size>, cost: Int }

type Guess {
  options: [Option],

  // For each conflict, the options that touch it, and how many of those are chosen.
  rivals: List<List<Size>>,
  touches: List<Int>,

  chosen: Set<Size> = Set(),
}

// Returns few options, though not always the fewest. None can be left out, or swapped for one that
// costs less.
pub fn choose(options: [Option], conflict_count: Size) -> List<Size> {
  var rivals = List.filled(conflict_count, List<Size>())
  for at, option in options {
    for conflict in option.conflicts { rivals[conflict].push(at) }
  }

  var guess = Guess { options, rivals, touches: List.filled(conflict_count, 0) }
  guess.add_greedily()

  // Each swap lowers the total cost, so this ends.
  guess.drop_spares()
  while guess.swap_for_cheaper() { guess.drop_spares() }

  guess.chosen.keys()
}

// Keeps adding the option that touches most of the conflicts that are still missed.
fn Guess.add_greedily(edit self) {
  everyone = List<Size>.filled_by(@options.size, at => at)
  var gains = @options.map(option => option.conflicts.size)
  while everyone.min_by(at => (-gains[at], @options[at].cost)) is some(best) and gains[best] > 0 {
    @add(best)
    for conflict in @left_to(best) {
      for rival in @rivals[conflict] { gains[rival] -= 1 }
    }
  }
}

fn Guess.drop_spares(edit self) {
  for at in @costliest_first() {
    if @left_to(at).is_empty() { @remove(at) }
  }
}

// Tries to replace each chosen option, and returns whether any was.
fn Guess.swap_for_cheaper(edit self) -> Bool {
  var has_swapped = false
  for at in @costliest_first() {
    needs = @left_to(at)

    // An earlier swap may have made this one spare.
    first = needs.first() else continue
    cheapest = @rivals[first]
      .filter(rival => needs.all(conflict => @rivals[conflict].has(rival)))
      .min_by(rival => @options[rival].cost)
    if cheapest is some(rival) and @options[rival].cost < @options[at].cost {
      @remove(at)
      @add(rival)
      has_swapped = true
    }
  }

  has_swapped
}

fn Guess.costliest_first(self) -> List<Size> { @chosen.keys().sorted_by(at => -@options[at].cost) }

// Returns the conflicts that a chosen option touches, and no other chosen one does.
fn Guess.left_to(self, at: Size) -> List<Size> {
  @options[at].conflicts.filter(conflict => @touches[conflict] == 1)
}

fn Guess.add(edit self, at: Size) {
  @chosen.add(at)
  for conflict in @options[at].conflicts { @touches[conflict] += 1 }
}

fn Guess.remove(edit self, at: Size) {
  @chosen.swap_remove(at)
  for conflict in @options[at].conflicts { @touches[conflict] -= 1 }
}
