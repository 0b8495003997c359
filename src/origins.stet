// Traces a color that comes from a variable back to the definitions that give it.
//
// The search for pairs takes a variable's equal colors for one paint, with or without --variables.
// They're only told apart here, afterwards, so that the option can't cost a pair at some limit.
import ./blends { Approach, Blends }
import ./pair { Paint, Pair }
import ./sightings { Sighting }
import ./themes { Themes }
import ./variables { Origin }

// The paints of one variable's color share a list. The first list is for those that aren't traced.
pub type Origins {
  themes: Themes,
  lists: List<List<Origin>> = [[Origin {}]],
  by_paint: List<Size> = [],
}

// What tells a paint from others, wherever it's used: its list of origins, or else its position.
pub type Identity = shared(list: Size) | own(paint: Size)

pub const untraced: Size = 0

pub fn Origins.new(take themes: Themes) -> Origins { Origins { themes } }

// Returns the list's number.
pub fn Origins.add_list(edit self, take list: List<Origin>) -> Size {
  if list.is_empty() { return untraced }

  @lists.push(list)
  @lists.size - 1
}

pub fn Origins.add_paint(edit self, list: Size) { @by_paint.push(list) }

// The same paints, as they are without --variables, or none if they're no different.
pub fn Origins.forgotten(self) -> Origins? {
  if @lists.size == 1 { return none }
  Origins { themes: Themes.new(), by_paint: List.filled(@by_paint.size, untraced) }
}

fn Origins.of(self, paint: Size) -> [Origin] { @lists[@by_paint[paint]] }

// Whether a paint is a wanted literal, or comes from one under some definition.
pub fn Origins.has_literal(
  self,
  paints: [Paint],
  paint: Size,
  is_wanted: fn(Size) -> Bool,
) -> Bool {
  (paints[paint].literal is some(own) and is_wanted(own))
    or @of(paint).any(origin => origin.literal is some(defined) and is_wanted(defined))
}

// Whether this text and these backgrounds are always kept apart by their themes.
pub fn Origins.are_apart(self, paints: [Paint], text: Size, stack: [Size]) -> Bool {
  follows_themes(paints, text, stack) and not @of(text).any(own => {
    stack.all(paint => @of(paint).any(other => not @themes.are_apart(own.route, other.route)))
  })
}

// A pair that has a literal outside the variables is known without --variables, and isn't lost.
fn follows_themes(paints: [Paint], text: Size, stack: [Size]) -> Bool {
  paints[text].literal is none and stack.all(paint => paints[paint].literal is none)
}

// The pairs that these stand for, given that each has a wanted literal. Where the same colors meet
// again, they make no more.
pub fn Origins.pairs(
  self,
  paints: [Paint],
  sightings: [Sighting],
  edit blends: Blends<any Approach>,
  is_wanted: fn(Size) -> Bool,
) -> List<Pair> {
  var pairs = List<Pair>(), seen = Set<List<Identity>>()
  for sighting in sightings {
    members = [sighting.text] + sighting.stack
    if not members.any(paint => @is_traced(paint)) {
      backgrounds = sighting.stack.map(paint => paints[paint])
      pairs.push(Pair { text: paints[sighting.text], backgrounds })
    } else if seen.put(@identities(members)) {
      pairs.append(@pairs_of(paints, sighting, edit blends, is_wanted))
    }
  }

  pairs
}

pub fn Origins.is_traced(self, paint: Size) -> Bool { @by_paint[paint] != untraced }

pub fn Origins.identities(self, paints: [Size]) -> List<Identity> {
  paints.map(paint => if @is_traced(paint) { :shared(@by_paint[paint]) } else { :own(paint) })
}

// One for each choice of its paints' origins that go together, if that has a wanted literal.
fn Origins.pairs_of(
  self,
  paints: [Paint],
  sighting: Sighting,
  edit blends: Blends<any Approach>,
  is_wanted: fn(Size) -> Bool,
) -> List<Pair> {
  is_themed = follows_themes(paints, sighting.text, sighting.stack)
  var pairs = List<Pair>()
  for origin in @of(sighting.text) {
    layers = sighting.stack.map(paint => {
      var options = Set<Paint>()
      for other in @of(paint) {
        if is_themed and @themes.are_apart(origin.route, other.route) { continue }
        options.add(traced(paints[paint], other))
      }

      options
    })

    if layers.any(options => options.is_empty()) { continue }

    text = traced(paints[sighting.text], origin)
    for picks in blends.picks(sighting.stack, layers.map(options => options.size)) {
      pair = Pair {
        text,
        backgrounds: List.filled_by(picks.size, at => layers[at].key_at(picks[at])),
      }

      if pair.has_literal(is_wanted) { pairs.push(pair) }
    }
  }

  pairs
}

fn traced(paint: Paint, origin: Origin) -> Paint {
  if origin.literal is none {
    paint
  } else {
    Paint { ..paint, literal: origin.literal, sheet: origin.sheet }
  }
}
