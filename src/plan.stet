// Chooses a token for each literal: the nearest that suits it and harms no pair. An assigned value
// is only suited by its own token.
import ./color { Contrast }
import ./literals { Literal }
import ./pair { Pair, only_its_literals_matter, untouched_pair_is_safe }
import ./palette { Palette, Value, is_listed, is_same_kind, is_within }

// Using the token at position `token` would take the pair at position `pair` down to `contrast`.
pub data Harm { token: Size, pair: Size, contrast: Contrast }

pub type Outcome =
  | replaced(token: Size)
  | held(Harm)  // Every close token would harm a pair, and this is what the nearest would do.
  | no_close_token

// Returns an outcome for each literal.
pub fn decide(palette: Palette, literals: [Literal], pairs: [Pair]) -> List<Outcome> {
  claim result.size == literals.size

  // A token is used only for its purpose, and only within the allowed distance or as assigned.
  claim every at, literal in literals {
    if result[at] is :replaced(token) { palette.suits(token, literal.purpose, literal.value) }
  }

  // Nothing moves further than she allows unless she asked for it, nothing that she assigned goes
  // elsewhere, and not even an assignment crosses kinds.
  claim every at, literal in literals {
    if result[at] is :replaced(position) {
      token = palette.tokens[position]
      is_asked = is_listed(token, literal.purpose, literal.value)
      (is_asked or is_within(palette.limits, literal.value, token.value))
        and (is_asked or not palette.lists(literal.purpose, literal.value))
        and is_same_kind(literal.value, token.value)
    }
  }

  // No pair is harmed.
  claim all_safe(pairs, replacements_of(palette, result), palette.limits.contrast)

  // Each literal gets the nearest token that's safe, given what all the others got. Of two that are
  // equally near, it gets the one that's listed first.
  claim every at, literal in literals {
    is_best(palette, pairs, replacements_of(palette, result), at, literal, result[at])
  }

  candidates = literals.map(literal => palette.candidates(literal.purpose, literal.value))
  pairs_of = index_pairs(literals.size, pairs)
  var outcomes: List<Outcome> = List.filled(literals.size, Outcome.no_close_token)
  var replacements = List<Value?>.filled(literals.size, none)
  prove every pair in pairs { pair.is_safe(replacements, palette.limits.contrast) } by {
    untouched_pair_is_safe(pair, replacements, palette.limits.contrast)
  }

  is_assigned =
    literals.map(literal => palette.assigned(literal.purpose, literal.value) is not none)
  assign_at_once(
    palette,
    candidates,
    is_assigned,
    pairs,
    pairs_of,
    edit outcomes,
    edit replacements,
  )

  // The assigned values settle first, so that one that's merely close can't use up their room.
  var only_assigned = true

  // One replacement can make room for another, as when a background gets lighter and its text can
  // follow. A literal's token stays safe, so it only ever moves to a nearer one, and this ends.
  loop {
    invariant outcomes.size == literals.size
      and is_sound(palette, candidates, pairs, outcomes, replacements)

    var has_moved = false
    for at in 0..literals.size {
      invariant outcomes.size == literals.size
        and is_sound(palette, candidates, pairs, outcomes, replacements)
      invariant has_moved or only_assigned or every done in 0..at {
        is_best(palette, pairs, replacements, done, literals[done], outcomes[done])
      }

      if only_assigned and not is_assigned[at] { continue }

      outcome = choose(palette, candidates[at], pairs, pairs_of[at], at, edit replacements)
      if outcome is :replaced(_) and outcome != outcomes[at] { has_moved = true }
      outcomes[at] = outcome
    }

    if has_moved { continue }
    if not only_assigned { return outcomes }
    only_assigned = false
  }
}

// Makes every assignment, and then takes back those in a harmed pair until there's none. One at a
// time, light text on dark could never become dark on light.
fn assign_at_once(
  palette: Palette,
  candidates: [List<Size>],
  is_assigned: [Bool],
  pairs: [Pair],
  pairs_of: [List<Size>],
  edit outcomes: List<Outcome>,
  edit replacements: List<Value?>,
) {
  spec threshold = palette.limits.contrast
  proved require is_sound(palette, candidates, pairs, outcomes, replacements)
  proved require is_index(pairs_of, outcomes.size, pairs)
  proved require every own in candidates {
    every token in own { token < palette.tokens.size }
  }

  claim is_sound(palette, candidates, pairs, outcomes, replacements)

  var unchecked = List<Size>()
  for at in 0..outcomes.size {
    if is_assigned[at] and candidates[at].first() is some(token) {
      outcomes[at] = :replaced(token)
      replacements[at] = palette.tokens[token].value
      unchecked.extend(pairs_of[at])
    }
  }

  prove every position, pair in pairs {
    unchecked.has(position) or pair.is_safe(replacements, threshold)
  } by {
    if not unchecked.has(position) {
      only_its_literals_matter(pair, old replacements, replacements, threshold)
    }
  }

  while not unchecked.is_empty() {
    invariant every position, pair in pairs {
      unchecked.has(position) or pair.is_safe(replacements, threshold)
    }

    spec before = replacements
    harmed =
      unchecked.filter(pair => not pairs[pair].is_safe(replacements, palette.limits.contrast))
    unchecked.clear()
    prove every position, pair in pairs { pair.is_safe(before, threshold) or harmed.has(position) }

    doomed = literals_in(pairs, harmed)
    for turn, at in doomed {
      invariant are_in_step(palette, candidates, outcomes, replacements)
      invariant every done in doomed[..turn] {
        done < replacements.size and replacements[done] is none
      }

      invariant every position, pair in pairs {
        unchecked.has(position) or pair.is_unchanged(before, replacements)
      }

      if replacements[at] is none { continue }

      outcomes[at] = :no_close_token
      replacements[at] = none
      unchecked.extend(pairs_of[at])
    }

    prove every position, pair in pairs {
      unchecked.has(position) or pair.is_safe(replacements, threshold)
    } by {
      // A pair that was harmed has its old colors back.
      if not pair.is_safe(before, threshold) {
        untouched_pair_is_safe(pair, replacements, threshold)
      }
    }
  }
}

fn literals_in(pairs: [Pair], positions: [Size]) -> List<Size> {
  claim every position in positions {
    every literal: Size {
      if pairs[position].has(literal) { result.has(literal) }
    }
  }

  var all = List<Size>()
  for position in positions { all.extend(pairs[position].literals()) }
  all
}

// Gives the literal at `at` the first of its candidates that harms none of its pairs, if any.
fn choose(
  palette: Palette,
  candidates: [Size],
  pairs: [Pair],
  own_pairs: [Size],
  at: Size,
  edit replacements: List<Value?>,
) -> Outcome {
  spec threshold = palette.limits.contrast
  proved require at < replacements.size and all_safe(pairs, replacements, threshold)
  proved require every position, pair in pairs {
    if pair.has(at) { own_pairs.has(position) }
  }

  proved require every token in candidates { token < palette.tokens.size }
  claim all_safe(pairs, replacements, threshold)
  claim (result is :no_close_token) == candidates.is_empty()
  claim if result is :replaced(token) {
    replacements == (old replacements).with_item_at(at, palette.tokens[token].value)
      and any rank in 0..candidates.size {
        candidates[rank] == token and every earlier in candidates[..rank] {
          is_harmful(palette, pairs, old replacements, at, earlier)
        }
      }
  } else {
    replacements == old replacements
      and every token in candidates { is_harmful(palette, pairs, old replacements, at, token) }
  }

  var outcome = Outcome.no_close_token
  for rank, token in candidates {
    previous = replace(edit replacements[at], palette.tokens[token].value)
    prove every pair in pairs { pair.has(at) or pair.is_safe(replacements, threshold) } by {
      if not pair.has(at) {
        only_its_literals_matter(pair, old replacements, replacements, threshold)
      }
    }

    harmed = own_pairs.first_where(
      position => not pairs[position].is_safe(replacements, palette.limits.contrast)
    ) else return :replaced(token)
    if rank == 0 {
      outcome =
        :held(Harm { token, pair: harmed, contrast: pairs[harmed].lowest_contrast(replacements) })
    }

    replacements[at] = previous
  }

  outcome
}

// For each literal, the positions of the pairs that it's in.
fn index_pairs(literal_count: Size, pairs: [Pair]) -> List<List<Size>> {
  claim is_index(result, literal_count, pairs)

  var pairs_of = List.filled(literal_count, List<Size>())
  for position, pair in pairs {
    if pair.text.literal is some(literal) { pairs_of[literal].push(position) }
    for paint in pair.backgrounds {
      if paint.literal is some(literal) { pairs_of[literal].push(position) }
    }
  }

  pairs_of
}

spec fn is_index(pairs_of: [List<Size>], literal_count: Int, pairs: [Pair]) -> Bool {
  pairs_of.size == literal_count and every literal in 0..literal_count {
    every position, pair in pairs {
      if pair.has(literal) { pairs_of[literal].has(position) }
    }
  }
}

spec fn replacements_of(palette: Palette, outcomes: [Outcome]) -> [Value?] {
  outcomes.map(outcome => replacement_of(palette, outcome))
}

spec fn replacement_of(palette: Palette, outcome: Outcome) -> Value? {
  if outcome is :replaced(token) and token < palette.tokens.size {
    palette.tokens[token].value
  } else {
    none
  }
}

spec fn all_safe(pairs: [Pair], replacements: [Value?], threshold: Contrast) -> Bool {
  every pair in pairs { pair.is_safe(replacements, threshold) }
}

// Whether some pair would be harmed if the literal at `at` had this token.
spec fn is_harmful(
  palette: Palette,
  pairs: [Pair],
  replacements: [Value?],
  at: Int,
  token: Int,
) -> Bool {
  0 <= at < replacements.size
    and 0 <= token < palette.tokens.size
    and not all_safe(
      pairs,
      replacements.with_item_at(at, palette.tokens[token].value),
      palette.limits.contrast,
    )
}

// Every suitable token that's nearer than the outcome, or as near and listed before it, is harmful.
// A literal is only said to have no close token if that's so.
spec fn is_best(
  palette: Palette,
  pairs: [Pair],
  replacements: [Value?],
  at: Int,
  literal: Literal,
  outcome: Outcome,
) -> Bool {
  (outcome is :no_close_token) == (every token in 0..palette.tokens.size {
    not palette.suits(token, literal.purpose, literal.value)
  })
    and every token in 0..palette.tokens.size {
      if palette.suits(token, literal.purpose, literal.value) {
        (outcome is :replaced(chosen) and palette.prefers(chosen, token, literal.value))
          or is_harmful(palette, pairs, replacements, at, token)
      }
    }
}

// What stays true while the literals move: the replacements match the outcomes, and harm no pair.
spec fn is_sound(
  palette: Palette,
  candidates: [List<Size>],
  pairs: [Pair],
  outcomes: [Outcome],
  replacements: [Value?],
) -> Bool {
  are_in_step(palette, candidates, outcomes, replacements)
    and all_safe(pairs, replacements, palette.limits.contrast)
}

spec fn are_in_step(
  palette: Palette,
  candidates: [List<Size>],
  outcomes: [Outcome],
  replacements: [Value?],
) -> Bool {
  replacements.size == outcomes.size == candidates.size and every at, outcome in outcomes {
    replacements[at] == replacement_of(palette, outcome)
      and if outcome is :replaced(token) { candidates[at].has(token) }
  }
}
