// Traces a color that comes from a variable back to the definitions that give it.
//
// The search for pairs takes a variable's equal colors for one paint, with or without --variables.
// They're only told apart here, afterwards, so that the option can't cost a pair at some limit.
import ./pair { Paint, Pair }
import ./sightings { Sighting }
import ./variables { Origin }

// The paints of one variable's color share a list. The first list is for those that aren't traced.
pub type Origins { lists: List<List<Origin>> = [[Origin {}]], by_paint: List<Size> = [] }

pub const untraced: Size = 0

pub fn Origins.new() -> Origins { Origins {} }

// Returns the list's number.
pub fn Origins.add_list(edit self, take list: List<Origin>) -> Size {
  if list.is_empty() { return untraced }

  @lists.push(list)
  @lists.size - 1
}

pub fn Origins.add_paint(edit self, list: Size) { @by_paint.push(list) }

fn Origins.of(self, paint: Size) -> [Origin] { @lists[@by_paint[paint]] }

pub fn Origins.has_literal(self, paint: Size) -> Bool {
  @of(paint).any(origin => origin.literal is not none)
}

// The pairs that these stand for. Where the same colors meet again, they make no more.
pub fn Origins.pairs(self, paints: [Paint], sightings: [Sighting]) -> List<Pair> {
  var pairs = List<Pair>(), seen = Set<List<(Size, Size?)>>()
  for sighting in sightings {
    members = [sighting.text] + sighting.stack
    if members.all(paint => @by_paint[paint] == untraced) {
      backgrounds = sighting.stack.map(paint => paints[paint])
      pairs.push(Pair { text: paints[sighting.text], backgrounds })
    } else if seen.put(members.map(paint => @identity(paint))) {
      pairs.append(@pairs_of(paints, sighting))
    }
  }

  pairs
}

fn Origins.identity(self, paint: Size) -> (Size, Size?) {
  if @by_paint[paint] == untraced { (untraced, paint) } else { (@by_paint[paint], none) }
}

// One for each choice of its paints' origins, if something in that can be replaced.
fn Origins.pairs_of(self, paints: [Paint], sighting: Sighting) -> List<Pair> {
  var pairs = List<Pair>()
  for origin in @of(sighting.text) {
    var stacks: List<List<Paint>> = [[]]
    for paint in sighting.stack {
      options = Set.of(@of(paint).map(other => traced(paints[paint], other)))
      stacks = stacks.flat_map(stack => options.map(option => stack + [option]))
    }

    text = traced(paints[sighting.text], origin)
    for backgrounds in take stacks {
      pair = Pair { text, backgrounds }
      if pair.has_literal() { pairs.push(pair) }
    }
  }

  pairs
}

fn traced(paint: Paint, origin: Origin) -> Paint {
  if origin.literal is none {
    paint
  } else {
    Paint { ..paint, literal: origin.literal, sheet: origin.sheet }
  }
}
