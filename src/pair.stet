// A text color on its background, and the rule that protects their contrast.
import colors
import ./color { Contrast }
import ./literals { Span }
import ./palette { Value }

// A color in a stylesheet. `literal` is its position among the literals, if it can be replaced.
pub data Paint { span: Span, rgba: colors.Color, literal: Size? }

// The backgrounds go from the bottom up. There's more than one if the top one is translucent.
pub data Pair { text: Paint, backgrounds: List<Paint> }

// The color once the stylesheets up to position `last_saved` have been rewritten.
// `replacements` has the value that each literal is replaced by, if any.
fn Paint.shown(self, replacements: [Value?], last_saved: Int) -> colors.Color {
  if @span.sheet > last_saved { return @rgba }

  literal = @literal else return @rgba
  if replacements.get(literal) is some(some(:color(token))) { token.rgba } else { @rgba }
}

pub fn Pair.contrast_before(self) -> Contrast {
  color.contrast_on_layers(@text.rgba, @backgrounds.map(paint => paint.rgba))
}

pub fn Pair.contrast_after(self, replacements: [Value?], last_saved: Int) -> Contrast {
  layers = @backgrounds.map(paint => paint.shown(replacements, last_saved))
  color.contrast_on_layers(@text.shown(replacements, last_saved), layers)
}

// The stylesheets are saved one at a time and in order, and a run may stop after any of them. So a
// pair that spans several is only as good as it is at the worst of those points.
pub fn Pair.lowest_contrast(self, replacements: [Value?]) -> Contrast {
  var lowest = @contrast_after(replacements, @text.span.sheet)
  for paint in @backgrounds {
    if paint.span.sheet == @text.span.sheet { continue }
    lowest = min(lowest, @contrast_after(replacements, paint.span.sheet))
  }

  lowest
}

// A pair that's below the threshold to begin with may not get worse.
pub fn Pair.is_safe(self, replacements: [Value?], threshold: Contrast) -> Bool {
  lowest = @lowest_contrast(replacements)
  lowest >= threshold or lowest >= @contrast_before()
}
