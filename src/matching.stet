// Works out which selectors apply to an element, when all that's known of it is another selector.
// Both have to be written out first.
import ./selectors { Selector, Step, chain_start }
import ./shortfalls { Limit }

// An element and its ancestors, outermost first, beginning with html and body.
pub type Lineage = List<Step>

// A state, such as ":hover", of the element at this position in a lineage.
pub data State { level: Size, part: Text }

// Some steps, put on a lineage from the level `top` down, and the states that they need there.
pub data Way { top: Size, states: List<State> }

// `has_more` says that the limit left some out.
pub data Ways { all: List<Way> = [], has_more: Bool = false }

const combinators = ascii_set("+~")
const operators = ascii_set("~|^$*")

pub fn lineage_of(selector: Selector) -> Lineage {
  var steps = copy selector.steps
  if not steps[0].parts.has("html") { steps.insert(0, Step { parts: ["html"] }) }

  has_body = steps.any(step => step.parts.has("body"))
  if not has_body and steps.size > 1 and not steps[1].is_child {
    steps.insert(1, Step { parts: ["body"] })
  }

  if steps.size > 1 and steps[1].parts.has("body") { steps[1].is_child = true }
  for edit step in steps { add_implied(edit step.parts) }
  steps
}

// The sibling just before is an earlier sibling, and an attribute that has a value is there.
fn add_implied(edit parts: List<Text>) {
  parts.append(parts.filter_map(part => "~{try part.strip_prefix("+")}"))
  parts.append(parts.filter_map(part => {
    (name, some(_)) = part.cut('=') else return none
    if not name.trim_chars(combinators).starts_with("[") { return none }
    "{name[..if operators.has(name[name.size - 1]) { name.size - 1 } else { name.size }]}]"
  }))
}

// Whether any element that the rest of the last step matches could come to match this part of it
// too. A pseudo-class needs a name in its own step or above, or a bare :hover would meet
// everything.
pub fn is_state(steps: [Step], part: Str) -> Bool {
  is_theme(steps[steps.size - 1], part)
    or (is_pseudo_class(part)
      and steps.any(step => not step.parts.all(other => is_pseudo_class(other))))
}

// A page has just one html and one body, so a class on those is a state as well.
fn is_theme(step: Step, part: Str) -> Bool { is_root(step) and part is not "html" | "body" }

fn is_root(step: Step) -> Bool { step.parts.has("html") or step.parts.has("body") }
fn is_pseudo_class(part: Str) -> Bool { part.starts_with(":") and not part.starts_with("::") }

fn is_bare_state(step: Step) -> Bool {
  not step.parts.is_empty() and step.parts.all(part => is_pseudo_class(part))
}

// The steps without their states, their siblings' states and their themes, so that
// `body.sale .footer a:hover` becomes `.footer a`. Bare states at the top are left out, since a `*`
// there would stand for every component. It's none if that leaves no element.
pub fn at_rest(written: [Step]) -> List<Step>? {
  first = try written.find_where(step => not is_bare_state(step))
  if written[first].parts.any(part => part.starts_with("::")) { return none }

  var steps = written[first..].map(step => Step {
    parts: step.parts.filter(
      part => not is_theme(step, part) and not is_pseudo_class(part.trim_chars(combinators))
    ),
    is_child: step.is_child,
  })

  // Every page has html and body, so those that were only named for a theme's sake can go.
  if written.any(step => step.parts.any(part => is_theme(step, part))) {
    while steps is [top, next, ..] and is_root(top) and (is_root(next) or not next.is_child) {
      _ = steps.remove(0)
    }
  }

  steps[0].is_child = false
  steps
}

// Whether the last of these steps can match the element.
fn can_match(steps: [Step], element: Step) -> Bool {
  step = steps[steps.size - 1]
  step.parts.all(part => element.parts.has(part) or is_state(steps, part))
    and element.parts.all(part => not part.starts_with("::") or step.parts.has(part))
}

// The ways in which the selector applies to the element at `level`. There's none if it isn't known
// to apply, and there are several if a state could be that of different ancestors.
pub fn ways_to_apply(selector: Selector, lineage: [Step], level: Size) -> Ways {
  // This turns most selectors away, and costs less than fitting a chain.
  if not can_match(selector.steps, lineage[level]) { return Ways {} }

  var first = chain_start(selector.steps)
  last_chain = fit(selector.steps, lineage, level) else return Ways {}
  var ways = Ways { all: [last_chain] }
  while first > 0 and not ways.all.is_empty() {
    ways = extended(ways, selector.steps[..first], lineage)
    first = chain_start(selector.steps[..first])
  }

  ways
}

// Puts the last chain of these steps on the lineage, with its last step at `level`.
fn fit(steps: [Step], lineage: [Step], level: Size) -> Way? {
  first = chain_start(steps)
  chain = steps[first..]
  top = try Size.of(level + 1 - chain.size)
  var states = List<State>()
  for position, step in reverse chain {
    at = top + position
    if not can_match(steps[..first + position + 1], lineage[at])
        or (at > top and not lineage[at].is_child) {
      return none
    }

    for part in step.parts {
      if not lineage[at].parts.has(part) { states.push(State { level: at, part }) }
    }
  }

  Way { top, states }
}

// Puts the last chain of these steps above each way. The nearest places come first. They leave the
// most room for the chains that remain, so a selector that applies at all still does if the later
// ways are dropped.
fn extended(ways: Ways, steps: [Step], lineage: [Step]) -> Ways {
  first = chain_start(steps)
  var longer = Ways { has_more: ways.has_more }
  for way in ways.all {
    for level in reverse 0..way.top {
      above = fit(steps, lineage, level) else continue
      if longer.all.size == Limit.ways.most {
        longer.has_more = longer.has_more or has_room(steps[..first], lineage[..above.top])
        break
      }

      longer.all.push(Way { top: above.top, states: way.states + above.states })

      // No place further out could need less than this one.
      if above.states.is_empty() { break }
    }
  }

  longer
}

fn has_room(steps: [Step], ancestors: [Step]) -> Bool {
  if steps.is_empty() { return true }

  first = chain_start(steps)
  for level in reverse 0..ancestors.size {
    nearest = fit(steps, ancestors, level) else continue
    return has_room(steps[..first], ancestors[..nearest.top])
  }

  false
}

// Whether the lineage's element matches these steps as it is, in no further state. Any of its
// ancestors may stand for a step, and not just the nearest that could.
pub fn asks_all_of(lineage: [Step], steps: [Step]) -> Bool {
  var levels: List<Size> = [lineage.size - 1]
  for position, step in reverse steps {
    levels.retain(at => {
      step.parts.all(part => lineage[at].parts.has(part))
        and can_match(steps[..position + 1], lineage[at])
    })

    nearest = levels.last() else return false
    if position == 0 { break }
    levels = if step.is_child {
      levels.filter(at => at > 0 and lineage[at].is_child).map(at => at - 1)
    } else {
      List.filled_by(nearest, at => at)
    }
  }

  true
}

// `required` has the bits of all the parts that the selector can't match without.
data Filed { id: Size, required: u64 }

// Files each selector under one part that it can't match without, so that an element is tried
// against few of them. One that has no such part is under "".
pub data Index { by_part: Map<Text, List<Filed>> = Map() }

pub fn Index.add(edit self, selector: Selector, id: Size) {
  var required = List<Text>()
  for at, step in selector.steps {
    required.append(step.parts.filter(part => not is_state(selector.steps[..at + 1], part)))
  }

  rarest: Text = required.min_by(part => @by_part.get(part)?.size else 0) else ""
  @by_part.get_or_insert(rarest, []).push(Filed { id, required: bits_of(required) })
}

// The ids of all the selectors that might apply somewhere in this lineage, in order.
pub fn Index.lookup(self, lineage: [Step]) -> List<Size> {
  parts = lineage.flat_map(step => copy step.parts)
  missing = ~bits_of(parts)
  var ids = List<Size>()
  for part in Set.of(parts + [""]) {
    filed = @by_part.get(part) else continue
    for Filed { id, required } in filed {
      if (required & missing) == 0 { ids.push(id) }
    }
  }

  ids.sorted()
}

// A Bloom filter: each part sets one bit, which its hash picks.
fn bits_of(parts: [Text]) -> u64 {
  var bits: u64 = 0
  for part in parts {
    var hash: u64 = 0
    for byte in part.bytes { hash = (hash +% u64(byte)) *% 0x9e37_79b9_7f4a_7c15 }
    bits |= u64(1) << (hash >> 58)
  }

  bits
}
