// A text color on its background, and the rule that protects their contrast.
import colors
import ./color { Contrast }
import ./literals { Span }
import ./palette { Value }

// A color in a stylesheet. `literal` is its position among the literals, if it can be replaced, and
// it changes when the stylesheet at position `sheet` is saved. For a color that comes from a
// variable, those two go by the definition, while `span` is the var().
// `is_varying` says that it's one of the combinations of a color such as rgb(var(--channels)).
pub data Paint {
  span: Span,
  rgba: colors.Color,
  literal: Size?,
  sheet: Size,
  is_varying: Bool = false,
}

// The backgrounds go from the bottom up. There's more than one if the top one is translucent, and
// none if the text is on the white page. A faint pair is inherited text that may never show, and
// only has to stay visible.
pub data Pair { text: Paint, backgrounds: List<Paint>, is_faint: Bool = false }

pub const least_visible: Contrast = 1_500_000

// The color once the stylesheets up to position `last_saved` have been rewritten.
// `replacements` has the value that each literal is replaced by, if any.
fn Paint.shown(self, replacements: [Value?], last_saved: Int) -> colors.Color {
  if @sheet > last_saved { return @rgba }

  literal = @literal else return @rgba
  if replacements.get(literal) is some(some(:color(token))) { token.rgba } else { @rgba }
}

pub fn Pair.has_literal(self, is_wanted: fn(Size) -> Bool) -> Bool {
  (@text.literal is some(own) and is_wanted(own))
    or @backgrounds.any(paint => paint.literal is some(other) and is_wanted(other))
}

pub fn Pair.literals(self) -> List<Size> {
  claim every literal: Size {
    if @has(literal) { result.has(literal) }
  }

  ([@text] + @backgrounds).filter_map(paint => paint.literal)
}

pub fn Pair.contrast_before(self) -> Contrast {
  color.contrast_on_layers(@text.rgba, @backgrounds.map(paint => paint.rgba))
}

pub fn Pair.contrast_after(self, replacements: [Value?], last_saved: Int) -> Contrast {
  layers = @backgrounds.map(paint => paint.shown(replacements, last_saved))
  color.contrast_on_layers(@text.shown(replacements, last_saved), layers)
}

// The stylesheets are saved one at a time and in order, and a run may stop after any of them. So
// the pair has to hold after each one that has any of its colors.
pub fn Pair.is_safe(self, replacements: [Value?], threshold: Contrast) -> Bool {
  @holds(replacements, threshold, @text.sheet)
    and @backgrounds.all(paint => @holds(replacements, threshold, paint.sheet))
}

// A pair that's below its least contrast to begin with may not get worse.
fn Pair.holds(self, replacements: [Value?], threshold: Contrast, last_saved: Int) -> Bool {
  after = @contrast_after(replacements, last_saved)
  least = if @is_faint { least_visible } else { threshold }
  after >= least or after >= @contrast_before()
}

// The contrast at the worst of those points.
pub fn Pair.lowest_contrast(self, replacements: [Value?]) -> Contrast {
  var lowest = @contrast_after(replacements, @text.sheet)
  for paint in @backgrounds {
    lowest = min(lowest, @contrast_after(replacements, paint.sheet))
  }

  lowest
}

pub spec fn Pair.has(self, literal: Int) -> Bool {
  (@text.literal is some(own) and own == literal)
    or any paint in @backgrounds { paint.literal is some(other) and other == literal }
}

pub spec fn Pair.is_unchanged(self, before: [Value?], after: [Value?]) -> Bool {
  before.size == after.size and every literal in 0..before.size {
    if @has(literal) { before[literal] == after[literal] }
  }
}

pub proof fn untouched_pair_is_safe(pair: Pair, replacements: [Value?], threshold: Contrast) {
  require every literal, replacement in replacements {
    if pair.has(literal) { replacement is none }
  }

  claim pair.is_safe(replacements, threshold)
}

pub proof fn only_its_literals_matter(
  pair: Pair,
  before: [Value?],
  after: [Value?],
  threshold: Contrast,
) {
  require pair.is_unchanged(before, after)
  claim pair.is_safe(after, threshold) == pair.is_safe(before, threshold)
}

// What is_safe means: however many stylesheets have been saved, including all of them, the pair is
// at or above the threshold, or else no worse than it was. A faint one isn't taken under 1.5.
pub proof fn holds_after_every_save(
  pair: Pair,
  replacements: [Value?],
  threshold: Contrast,
  last_saved: Int,
) {
  require pair.is_safe(replacements, threshold)

  spec (before, after) = (pair.contrast_before(), pair.contrast_after(replacements, last_saved))
  claim if not pair.is_faint { after >= min(threshold, before) }
  claim if pair.is_faint and before >= 1_500_000 { after >= 1_500_000 }

  decreases max(last_saved + 1, 0)

  // Saving a stylesheet that has none of the pair's colors changes nothing.
  if last_saved >= 0
      and pair.text.sheet != last_saved
      and every paint in pair.backgrounds { paint.sheet != last_saved } {
    holds_after_every_save(pair, replacements, threshold, last_saved - 1)
  }
}
