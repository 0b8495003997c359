// Finds the elements that no selector spells out. `.dark .card` is a narrower form of the ancestor
// in `.card p`, so together they stand for `.dark .card p`.
import ./matching { Lineage }
import ./selectors { Selector, Step }

// A selector that has ancestors and no choices, and the at-rules that it's under.
pub data Inner { steps: List<Step>, conditions: List<Text> }

// A selector that colors its element, and has been written out.
data Form { steps: List<Step>, lineage: Lineage }

// `by_part` has the positions of all the forms whose lineage has a part.
pub type Forms { all: List<Form> = [], by_part: Map<Text, List<Size>> = Map() }

// The first `depth` steps of the inner selectors at these positions, and their narrower forms.
data Ancestor { depth: Size, inners: List<Size> = [], forms: List<Size> = [] }

pub fn Forms.of(colored: Set<List<Step>>) -> Forms {
  var forms = Forms {}
  for steps in colored {
    lineage = matching.lineage_of(Selector { steps, specificity: none })
    for step in lineage {
      for part in step.parts {
        edit filed = forms.by_part.get_or_insert(part, [])
        if filed.last() != forms.all.size { filed.push(forms.all.size) }
      }
    }

    forms.all.push(Form { steps, lineage })
  }

  forms
}

// Visits each inner selector's element with one ancestor at a time in each of its narrower forms.
pub fn Forms.each_element(self, inners: [Inner], visit: fn([Step], [Text])) {
  var ancestors = ancestors_in(inners)
  for edit ancestor in ancestors {
    ancestor.forms = @narrower_than(inners[ancestor.inners[0]].steps[..ancestor.depth])
  }

  for ancestor in ancestors {
    for position in ancestor.inners {
      Inner { steps, conditions } = inners[position]
      for form in ancestor.forms {
        visit(@all[form].lineage_with(steps[ancestor.depth..]), conditions)
      }
    }
  }
}

// Each ancestor is filed under the one above it and its own step, so that no steps are repeated.
fn ancestors_in(inners: [Inner]) -> List<Ancestor> {
  var ancestors = List<Ancestor>(), positions = Map<(Size?, Step), Size>()
  for position, inner in inners {
    var above: Size? = none
    for depth in 1..inner.steps.size {
      at = positions.get_or_insert((above, inner.steps[depth - 1]), ancestors.size)
      if at == ancestors.size { ancestors.push(Ancestor { depth }) }
      if depth > 1 or inner.names_first_step() { ancestors[at].inners.push(position) }
      above = at
    }
  }

  ancestors.retain(ancestor => not ancestor.inners.is_empty())
  ancestors
}

// `::selection` and `* body` begin with a step that asks nothing, and that stands for no component.
fn Inner.names_first_step(self) -> Bool {
  not @steps[0].parts.is_empty()
    or not @steps[1].parts.any(part => part == "body" or part.starts_with("::"))
}

// Only the forms that have the ancestor's rarest part are tried. Every lineage has html.
fn Forms.narrower_than(self, ancestor: [Step]) -> List<Size> {
  parts = ancestor.flat_map(step => copy step.parts)
  rarest: Text = parts.min_by(part => @by_part.get(part)?.size else 0) else "html"
  candidates = @by_part.get(rarest) else return []
  candidates.filter(form => {
    matching.asks_all_of(@all[form].lineage, ancestor) and @all[form].steps != ancestor
  })
}

fn Form.lineage_with(self, inside: [Step]) -> Lineage {
  var selector = Selector { steps: @steps + inside, specificity: none }
  selector.name_root()
  matching.lineage_of(selector)
}
