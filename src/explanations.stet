// Finds small sets of suspects that would explain all of the disagreements.

import bitset { BitSet }

import ./covers { is_cover, small_covers }
import ./disagreements { Disagreement }
import ./guesses
import ./suspects { Lineup, Suspect }
import ./trust { can_explain, first_among_trusted, may_be_blamed, wholly_trusted }

// One faulty converter from each of these suspects would explain every disagreement, and that isn't
// so if a suspect is left out.
pub data Explanation {
  suspects: List<Suspect>,

  // Whether it's given only because no explanation fits the limit on suspects. Then it's the only
  // one, and there may be a better.
  is_guess: Bool = false,
}

// Whether whichever converter is picked from each suspect, one of the picks is among `involved`.
pub spec fn Explanation.touches(self, involved: [Text]) -> Bool {
  any suspect in @suspects { suspect.is_within(involved) }
}

// Whether each suspect has both of two converters, or neither.
pub spec fn keep_together(explanations: [Explanation], a: Text, b: Text) -> Bool {
  every explanation in explanations {
    every suspect in explanation.suspects { suspect.converters.has(a) == suspect.converters.has(b) }
  }
}

// Whether each suspect has a converter that isn't trusted.
pub spec fn respect_trust(explanations: [Explanation], trusted: Set<Text>) -> Bool {
  every explanation in explanations {
    every suspect in explanation.suspects { may_be_blamed(suspect, trusted) }
  }
}

// Returns every explanation with up to `max_suspects` suspects, or one larger guess if that's
// too few. The smallest come first, and among those the ones with the least in their defense. None
// needs a trusted converter to be at fault, so there may be none at all.
pub fn explain(
  found: [Disagreement],
  agreements: Map<Text, Int>,
  trusted: Set<Text>,
  max_suspects: Int,
) -> List<Explanation> {
  claim (result.size > 0) == can_explain(found, trusted)
  claim respect_trust(result, trusted)
  claim every explanation in result {
    every disagreement in found { explanation.touches(disagreement.involved) }
  }

  claim every a: Text {
    every b: Text {
      if agreements.get(a) == agreements.get(b)
          and every each in found { each.involved.has(a) == each.involved.has(b) } {
        keep_together(result, a, b)
      }
    }
  }

  if found.is_empty() or first_among_trusted(found, trusted) is not none { return [] }

  lineup = Lineup.new(found, agreements)
  likeliest(lineup, wholly_trusted(lineup, trusted), max_suspects)
}

// Returns the explanations that use none of the suspects in `ruled_out`, or a guess at one.
fn likeliest(lineup: Lineup, ruled_out: BitSet, max_suspects: Int) -> List<Explanation> {
  claim result.size > 0
  claim every explanation in result { explanation.is_drawn_from(lineup, ruled_out) }

  small = small_covers(lineup, ruled_out, max_suspects)
  if small.is_empty() {
    return [describe(lineup, guesses.guess(lineup, ruled_out), is_guess: true)]
  }

  small.map(cover => describe(lineup, cover, is_guess: false)).sorted_by(explanation => {
    (explanation.suspects.size, explanation.suspects.sum(suspect => suspect.agreements))
  })
}

// Whether it touches every conflict, with suspects of the lineup that aren't ruled out.
spec fn Explanation.is_drawn_from(self, lineup: Lineup, ruled_out: BitSet) -> Bool {
  (every names in lineup.involved { @touches(names) }) and every suspect in @suspects {
    any at, known in lineup.suspects { known == suspect and not ruled_out.has(at) }
  }
}

fn describe(lineup: Lineup, cover: [Size], is_guess: Bool) -> Explanation {
  proved require is_cover(lineup, cover)
  claim every names in lineup.involved { result.touches(names) }
  claim every suspect in result.suspects {
    any at in cover { at < lineup.suspects.size and lineup.suspects[at] == suspect }
  }

  chosen = cover.map(at => lineup.suspects[at])
  Explanation { suspects: chosen.sorted_by(suspect => suspect.converters[..]), is_guess }
}
