// The limits on finding pairs, and where they left something untried. Without them, a few lines of
// CSS could stand for more combinations than there's time to try.

pub table Limit | most: Size | what: Str {
  joined        | 8          | "text colors and as many backgrounds that each need a state, theme or media query"
  ways          | 8          | "ways for a selector to fit an element's ancestors"
  forms         | 500_000    | "combinations of narrower forms and the selectors inside them"
  alternatives  | 1_024      | "combinations of a selector's :is() and :where() lists"
  list_depth    | 64         | "levels of :is() and :where() inside each other"
  definitions   | 256        | "combinations of the variables in a color"
  pieces        | 1_000      | "numbers, signs and variables in a color"
  meetings      | 1_024      | "combinations of colors that have variables and lie on each other"
  translucent   | 3          | "translucent backgrounds on each other"
  blends        | 60_000_000 | "steps in blending translucent backgrounds with those beneath them"
  films         | 3          | "see-through gradients that are blended in one declaration"
}

// The positions of a stylesheet, and of a block in it.
pub type RulePlace = (Size, Size)

// Has the first rule that each limit cut short.
pub data Shortfalls { by_limit: Map<Limit, RulePlace> = Map() }

pub fn Shortfalls.add(edit self, limit: Limit, rule: RulePlace) {
  if not @by_limit.has(limit) { @by_limit[limit] = rule }
}

pub fn Shortfalls.add_all(edit self, others: Shortfalls) {
  for limit, rule in others.by_limit { @add(limit, rule) }
}
