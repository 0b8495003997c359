// Collects the pairs as they're found, and decides which text stays on the white page.

// These are positions in the list of paints. The stack goes from the bottom up.
pub data Sighting { text: Size, stack: List<Size> }

// A faint pair may never show, so it doesn't cover the white page for its text.
pub type Belief = believed | faint

// A page has all the stylesheets, or only some. Then `covers` is the number of a list of the
// element's backgrounds that it lacks.
pub type Loading = whole | partial(covers: Size)

pub type Sightings {
  whole: Set<Sighting> = Set(),
  partial: Set<Sighting> = Set(),
  covers: Set<List<Size>> = Set(),

  // The paints that were found just beneath some text, or beneath text and translucent backgrounds.
  beneath: Map<Sighting, Set<Size>> = Map(),

  // Each of these is on the white page, and counts if it never shows on one list of covers.
  waiting: Map<Sighting, Set<Size>> = Map(),

  // Each of these is with its covers, if it has any. They aren't in `waiting`, where a sighting
  // takes its place even from a page that turns out to be covered. That would change their order,
  // and so the pair that the report names.
  faint: Set<(Sighting, Size?)> = Set(),
}

pub fn Sightings.new() -> Sightings { Sightings {} }

pub fn Sightings.lacking(edit self, covers: List<Size>) -> Loading {
  @covers.add(covers)
  :partial(@covers.position(covers) else panic("it's been added"))
}

pub fn Sightings.count(self) -> Int { @whole.size + @partial.size + @waiting.size + @faint.size }

pub fn Sightings.has(self, sighting: Sighting, page: Loading) -> Bool {
  (page is :partial(_) and @partial.has(sighting)) or @whole.has(sighting)
}

pub fn Sightings.add(
  edit self,
  take sighting: Sighting,
  belief: Belief,
  page: Loading,
  is_on_white: Bool,
) {
  covers: Size? = if is_on_white and page is :partial(list) { list } else { none }
  match (belief, covers) {
    (:faint, _) => @faint.put((sighting, covers))
    (:believed, some(list)) => if not @is_covered(sighting, list) {
      @waiting.get_or_insert(sighting, Set()).add(list)
    }
    (:believed, none) => {
      @note_layers(sighting)
      if page is :whole { @whole.put(sighting) } else { @partial.put(sighting) }
    }
  }
}

fn Sightings.note_layers(edit self, sighting: Sighting) {
  for at, paint in sighting.stack {
    above = Sighting { text: sighting.text, stack: copy sighting.stack[at + 1..] }
    @beneath.get_or_insert(above, Set()).add(paint)
  }
}

fn Sightings.is_covered(self, sighting: Sighting, covers: Size) -> Bool {
  found = @beneath.get(sighting) else return false
  @covers.key_at(covers).any(cover => found.has(cover))
}

// Returns those that are believed, and the faint ones. Those on whole pages come first, since the
// report names the first pair that a token would harm.
pub fn Sightings.finish(take self) -> (List<Sighting>, List<Sighting>) {
  // A translucent background on the white page may be what covers that for a shorter stack.
  for sighting in @waiting.keys().sorted_by(each => -each.stack.size) {
    if @waiting[sighting].all(covers => @is_covered(sighting, covers)) { continue }
    @note_layers(sighting)
    @partial.add(sighting)
  }

  var faint = Set<Sighting>()
  for (sighting, covers) in @faint {
    if covers is not some(list) or not @is_covered(sighting, list) { faint.add(sighting) }
  }

  @partial.retain(sighting => not @whole.has(sighting))
  ((take @whole).into_list() + (take @partial).into_list(), faint.into_list())
}
