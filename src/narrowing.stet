// Finds the elements that no selector spells out. `.dark .card` is a narrower form of the ancestor
// in `.card p`, so together they stand for `.dark .card p`.
import ./combinations
import ./matching { Lineage }
import ./selectors { Selector, Step }
import ./shortfalls { Limit }

// A selector that has ancestors and no choices, and the at-rules that it's under.
pub data Inner { steps: List<Step>, conditions: List<Text> }

// A selector that colors its element, and has been written out.
data Form { steps: List<Step>, lineage: Lineage }

// `by_part` has the positions of all the forms whose lineage has a part.
pub type Forms { all: List<Form> = [], by_part: Map<Text, List<Size>> = Map() }

// The steps from `first` up to `end` of the inner selector at position `inner`.
data Place { inner: Size, first: Size, end: Size }

// The places that name one ancestor, and its narrower forms.
data Ancestor { places: List<Place>, forms: List<Size> }

pub fn Forms.of(colored: Set<List<Step>>) -> Forms {
  var forms = Forms {}
  for steps in colored {
    lineage = matching.lineage_of(Selector { steps, specificity: none })
    for step in lineage {
      for part in step.parts {
        edit filed = forms.by_part.get_or_insert(part, [])
        if filed.last() != forms.all.size { filed.push(forms.all.size) }
      }
    }

    forms.all.push(Form { steps, lineage })
  }

  forms
}

// Visits each inner selector's element with one ancestor at a time in each of its narrower forms.
// The ancestors with the fewest combinations go first, so that a huge one costs the others nothing.
// Returns the position of an inner selector that missed some of its forms, if any did.
pub fn Forms.each_element<E>(
  self,
  inners: [Inner],
  visit: fn([Step], [Text]) fails E,
  limit: Int = Limit.forms.most,
) -> Size? {
  var ancestors = List<Ancestor>()
  for places in take places_by_ancestor(inners) {
    if @nested_in_itself(inners, places) is some(nested) { ancestors.push(nested) }

    forms = @fitting(inners[places[0].inner], places[0])
    if not forms.is_empty() { ancestors.push(Ancestor { places, forms }) }
  }

  ancestors.sort_by(ancestor => ancestor.places.size * ancestor.forms.size)

  var total = 0, cut_short: Size? = none
  for Ancestor { places, forms } in ancestors {
    total += places.size * forms.size
    for turn, place in places {
      tried = if total <= limit {
        copy forms
      } else {
        combinations.spread(turn, places.size, forms.size).map(pick => forms[pick])
      }

      if tried.size < forms.size { cut_short = cut_short else place.inner }

      inner = inners[place.inner]
      for form in tried {
        visit(inner.lineage_with(place, @all[form]), inner.conditions)
      }
    }
  }

  cut_short
}

// An ancestor is named both with all that's above it and by its own step alone. The first kind is
// filed under the ancestor above it, so that a long selector's steps aren't repeated.
fn places_by_ancestor(inners: [Inner]) -> List<List<Place>> {
  var whole = List<List<Place>>(), positions = Map<(Size?, Step), Size>()
  var alone = Map<List<Text>, List<Place>>()
  for position, inner in inners {
    var above: Size? = none
    for level, step in inner.steps[..inner.steps.size - 1] {
      at = positions.get_or_insert((above, step), whole.size)
      if at == whole.size { whole.push([]) }
      above = at

      place = Place { inner: position, first: 0, end: level + 1 }
      if level > 0 or inner.names_first_step() { whole[at].push(place) }
      if level > 0 and not step.parts.is_empty() {
        alone.get_or_insert(step.parts, []).push(Place { ..place, first: level })
      }
    }
  }

  whole.retain(places => not places.is_empty())
  whole + alone.values()
}

// `::selection` and `* body` begin with a step that asks nothing, and that stands for no component.
fn Inner.names_first_step(self) -> Bool {
  not @steps[0].parts.is_empty()
    or not @steps[1].parts.any(part => part == "body" or part.starts_with("::"))
}

// Below other steps, a form may have no ancestors of its own, since `.night .card` isn't known to
// meet `.day .card p`.
fn Forms.fitting(self, inner: Inner, place: Place) -> List<Size> {
  if place.first == 0 { return @narrower_than(inner.steps[..place.end]) }

  alone = Step { parts: inner.steps[place.first].parts }
  @narrower_than([alone]).filter(form => @all[form].steps.size == 1)
}

// `.nav > ul ul` doesn't ask that its list be a child of `.nav`, but it's inside one that is. So
// `.nav > ul a` reaches into it, just as `.nav ul a` does, although `.nav > ul > a` doesn't.
fn Forms.nested_in_itself(self, inners: [Inner], places: [Place]) -> Ancestor? {
  outer = inners[places[0].inner].steps[..places[0].end]
  own = outer[outer.size - 1]
  if places[0].first > 0 or not own.is_child { return none }

  reaching = places.filter(place => not inners[place.inner].steps[place.end].is_child)
  if reaching.is_empty() { return none }

  forms = @asking_all_of(outer + [Step { parts: own.parts }])
    .filter(form => not matching.asks_all_of(@all[form].lineage, outer))
  if forms.is_empty() { none } else { Ancestor { places: reaching, forms } }
}

fn Forms.narrower_than(self, ancestor: [Step]) -> List<Size> {
  @asking_all_of(ancestor).filter(form => @all[form].steps != ancestor)
}

// Only the forms that have the ancestor's rarest part are tried. Every lineage has html.
fn Forms.asking_all_of(self, ancestor: [Step]) -> List<Size> {
  parts = ancestor.flat_map(step => copy step.parts)
  rarest: Text = parts.min_by(part => @by_part.get(part)?.size else 0) else "html"
  candidates = @by_part.get(rarest) else return []
  candidates.filter(form => matching.asks_all_of(@all[form].lineage, ancestor))
}

fn Inner.lineage_with(self, place: Place, form: Form) -> Lineage {
  steps = @steps[..place.first] + form.steps + @steps[place.end..]
  var selector = Selector { steps, specificity: none }
  selector.steps[place.first].is_child = @steps[place.first].is_child
  selector.name_root()
  matching.lineage_of(selector)
}
