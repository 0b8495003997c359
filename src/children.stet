// Finds the elements that a rule for every child reaches. With `.card > *`, the paragraph in
// `.card p` is either `.card > p` or `.card > * p`.
import ./matching { Index, Lineage }
import ./selectors { Selector, Step }

// What comes before each `> *` or `> :hover` in the selectors that color an element.
pub type Parents { all: List<Selector> = [], index: Index = Index {} }

pub fn Parents.of(colored: Set<List<Step>>) -> Parents {
  var distinct = Set<List<Step>>(), parents = Parents {}
  for steps in colored {
    for position, step in steps {
      is_any = step.parts.all(part => matching.is_state(steps[..position + 1], part))
      if step.is_child and is_any { distinct.add(copy steps[..position]) }
    }
  }

  for steps in distinct {
    parent = Selector { steps, specificity: none }
    parents.index.add(parent, parents.all.size)
    parents.all.push(parent)
  }

  parents
}

// Visits the lineage as it is, and then with a child for one such parent at a time.
pub fn Parents.each_place<E>(self, lineage: [Step], visit: fn([Step]) fails E) {
  visit(lineage)
  if @all.is_empty() { return }

  candidates = @index.lookup(lineage)
  for level in 1..lineage.size {
    is_reached = not lineage[level].is_child
      and candidates.any(
        id => not matching.ways_to_apply(@all[id], lineage, level - 1).all.is_empty()
      )
    if not is_reached { continue }

    visit(
      lineage[..level]
        + [Step { parts: copy lineage[level].parts, is_child: true }]
        + lineage[level + 1..]
    )
    visit(lineage[..level] + [Step { is_child: true }] + lineage[level..])
  }
}
