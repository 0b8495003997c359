// Chooses a token for each literal: the nearest that suits it and harms no pair.
import ./color { Contrast }
import ./literals { Literal }
import ./pair { Pair }
import ./palette { Palette, Value }

// Using the token at position `token` would take the pair at position `pair` down to `contrast`.
pub data Harm { token: Size, pair: Size, contrast: Contrast }

pub type Outcome =
  | replaced(token: Size)
  | held(Harm)  // Every close token would harm a pair, and this is what the nearest would do.
  | no_close_token

// Returns an outcome for each literal.
pub fn decide(palette: Palette, literals: [Literal], pairs: [Pair]) -> List<Outcome> {
  claim result.size == literals.size

  // A token is used only for its purpose, and only within the allowed distance.
  claim every at, literal in literals {
    if result[at] is :replaced(token) { palette.suits(token, literal.purpose, literal.value) }
  }

  candidates = literals.map(literal => palette.candidates(literal.purpose, literal.value))
  pairs_of = index_pairs(literals.size, pairs)
  var outcomes: List<Outcome> = List.filled(literals.size, Outcome.no_close_token)
  var replacements = List<Value?>.filled(literals.size, none)

  // One replacement can make room for another, as when a background gets lighter and its text can
  // follow. A literal only ever moves to a nearer token, so this ends.
  loop {
    var has_moved = false
    for literal in 0..literals.size {
      for rank, token in candidates[literal] {
        if outcomes[literal] == :replaced(token) { break }

        previous = replace(edit replacements[literal], palette.tokens[token].value)
        harmed = first_harmed(
          pairs,
          pairs_of[literal],
          replacements,
          palette.limits.contrast,
        ) else {
          outcomes[literal] = :replaced(token)
          has_moved = true
          break
        }

        if rank == 0 and outcomes[literal] is not :replaced(_) {
          contrast = pairs[harmed].lowest_contrast(replacements)
          outcomes[literal] = :held(Harm { token, pair: harmed, contrast })
        }

        replacements[literal] = previous
      }
    }

    if not has_moved { return outcomes }
  }
}

// For each literal, the positions of the pairs that it's in.
fn index_pairs(literal_count: Size, pairs: [Pair]) -> List<List<Size>> {
  var pairs_of = List.filled(literal_count, List<Size>())
  for position, pair in pairs {
    if pair.text.literal is some(literal) { pairs_of[literal].push(position) }
    for paint in pair.backgrounds {
      if paint.literal is some(literal) { pairs_of[literal].push(position) }
    }
  }

  pairs_of
}

fn first_harmed(
  pairs: [Pair],
  positions: [Size],
  replacements: [Value?],
  threshold: Contrast,
) -> Size? {
  for position in positions {
    if not pairs[position].is_safe(replacements, threshold) { return position }
  }

  none
}
