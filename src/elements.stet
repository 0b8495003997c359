// The elements that the selectors stand for. Each is taken as it's written, and at rest: without
// its rule's states, themes and media queries, where that rule's colors hide no others.
import ./coats
import ./matching { Lineage }
import ./narrowing { Inner }
import ./project { Project }
import ./selectors { Selector }
import ./shortfalls { RulePlace, Shortfalls }

// Each element is with the at-rules that are known to hold. `inners` has the selectors that name an
// ancestor, each with the first rule that has it.
pub data Elements {
  all: Set<(Lineage, List<Text>)> = Set(),
  inners: Map<Inner, RulePlace> = Map(),
  shortfalls: Shortfalls = Shortfalls {},
}

// Those at rest come last, since the report names the first pair that a token would harm.
pub fn Elements.of(project: Project) -> Elements {
  var elements = Elements {}, resting = Map<(Selector, List<Text>), RulePlace>()
  for position, sheet in project.sheets {
    for block, list in project.selectors[position] {
      scope = coats.scope_of(sheet, block)
      elements.add(list, scope.conditions, (position, block))
      for selector in list.flat_map(each => each.written_out()) {
        steps = matching.at_rest(selector.steps) else continue
        if steps == selector.steps and scope.lasting == scope.conditions { continue }

        key = (Selector { steps, specificity: none }, copy scope.lasting)
        _ = resting.get_or_insert(key, (position, block))
      }
    }
  }

  for (selector, conditions), rule in resting { elements.add([selector], conditions, rule) }
  elements
}

fn Elements.add(edit self, written: [Selector], conditions: [Text], rule: RulePlace) {
  list = written + written.flat_map(each => each.on_fields())
  for selector in list.flat_map(each => each.written_out()) {
    @all.add((matching.lineage_of(selector), copy conditions))
  }

  for selector in list.flat_map(each => each.expanded()) {
    if selector.steps.size > 1 {
      _ = @inners.get_or_insert(Inner { steps: selector.steps, conditions: copy conditions }, rule)
    }
  }

  for limit in list.flat_map(each => each.limits_passed()) { @shortfalls.add(limit, rule) }
}
