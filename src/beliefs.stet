// Judges whether a pair that's been sighted is believed, is faint or isn't worth keeping.
import ./blends { Approach, Blends }
import ./coats { Coats }
import ./color { Contrast }
import ./pair { Pair, least_visible }
import ./project { Project }
import ./sightings { Belief, Sighting }

// A selector's element may hold no text, or sit on a background that only the markup reveals. So a
// pair that's pieced together from several rules, and that nobody could read, is taken for one that
// never shows. An assigned color can move far, so its pair is still kept visible.
pub table Source | least_believable: Contrast {
  own_text       | 1_500_000
  inherited_text | 3_000_000
}

// `is_assigned` has an entry for each literal.
pub type Beliefs { coats: read Coats, threshold: Contrast, is_assigned: List<Bool> }

pub fn Beliefs.of(project: Project, coats: read Coats) -> Beliefs {
  Beliefs {
    coats,
    threshold: project.palette.limits.contrast,
    is_assigned: project.found.literals.map(
      literal => project.palette.assigned(literal.purpose, literal.value) is not none
    ),
  }
}

// A believed pair is kept for the sake of any literal in it, and a faint one for an assigned one.
fn Beliefs.is_at_stake(self, belief: Belief, literal: Size) -> Bool {
  belief is :believed or @is_assigned[literal]
}

// Whether one of these paints is such a literal, or is in some definition of its variable.
pub fn Beliefs.has_stake(self, belief: Belief, paints: [Size]) -> Bool {
  paints.any(paint => {
    @coats.origins.has_literal(@coats.paints, paint, literal => @is_at_stake(belief, literal))
  })
}

// Returns none if it isn't worth keeping.
pub fn Beliefs.judge(self, sighting: Sighting, source: Source) -> Belief? {
  if not @is_worth(:believed, sighting) { return none }

  layers = sighting.stack.map(paint => @coats.paints[paint].rgba)
  contrast = color.contrast_on_layers(@coats.paints[sighting.text].rgba, layers)
  is_one_rule =
    sighting.stack.last() is some(top) and @coats.rules[sighting.text] == @coats.rules[top]
  if is_one_rule or contrast >= min(source.least_believable, @threshold) { return :believed }
  if contrast >= least_visible and @is_worth(:faint, sighting) { :faint } else { none }
}

fn Beliefs.is_worth(self, belief: Belief, sighting: Sighting) -> Bool {
  @has_stake(belief, [sighting.text]) or @has_stake(belief, sighting.stack)
}

// The pairs that these stand for, under the definitions that put something at stake.
pub fn Beliefs.pairs(
  self,
  belief: Belief,
  sightings: [Sighting],
  edit blends: Blends<any Approach>,
) -> List<Pair> {
  var pairs =
    @coats.origins.pairs(@coats.paints, sightings, edit blends, each => @is_at_stake(belief, each))
  for edit pair in pairs { pair.is_faint = belief is :faint }
  pairs
}
