// The declarations that color an element's text or background, and which of two of them wins.
import ./literals { Span }
import ./mentions { Mention }
import ./pair { Paint }
import ./project { Project }
import ./selectors { Specificity }
import ./stylesheet { Declaration, Stylesheet }
import ./variables

// From the top down. A gradient is an image.
pub type Surface = text | image | fill

// What the at-rules around a block say: when it applies, and which cascade layer it's in.
pub data Scope { conditions: List<Text> = [], layer: Text = "" }

// One declaration's effect on one surface. `paints` are positions in the list of paints. If a coat
// is see-through, the color may come from further down, or from an ancestor.
pub data Coat {
  sheet: Size,
  block: Size,
  order: Size,
  scope: Scope,
  is_important: Bool,
  surface: Surface,
  paints: List<Size> = [],
  is_see_through: Bool = false,
}

// `rules` has the stylesheet and the block that each paint is in.
pub data Coats { all: List<Coat> = [], paints: List<Paint> = [], rules: List<(Size, Size)> = [] }

table surfaces_set_by(property: Str) -> List<Surface> {
  "color"            => [:text]
  "background"       => [:image, :fill]
  "background-image" => [:image]
  "background-color" => [:fill]
  else               => []
}

pub fn Coats.of(project: Project) -> Coats {
  var coats = Coats {}, literal_at = Map<Span, Size>()
  for position, literal in project.found.literals { literal_at[literal.span] = position }

  for position, sheet in project.sheets {
    for order, declaration in sheet.declarations {
      Declaration { block, is_important, .. } = declaration
      if not sheet.blocks[block].is_style { continue }

      for surface in surfaces_set_by(declaration.property) {
        scope = scope_of(sheet, block)
        var coat = Coat { sheet: position, block, order, scope, is_important, surface }
        for mention in mentions.find(sheet, declaration.value, project.rem) {
          if not shows_on(surface, declaration.property, mention) { continue }

          span = literals.span_of(position, sheet, mention.piece)
          coats.add_paints(edit coat, paints_of(project, mention, span, literal_at.get(span)))
        }

        // That includes a color that can't be worked out, so that no pair is lost behind it.
        if coat.paints.is_empty() { coat.is_see_through = true }
        coats.all.push(coat)
      }
    }
  }

  coats
}

fn shows_on(surface: Surface, property: Str, mention: Mention) -> Bool {
  mention.context is not :formula
    and (property != "background" or mention.is_in_gradient == (surface is :image))
}

fn paints_of(project: Project, mention: Mention, span: Span, literal: Size?) -> List<Paint> {
  name = match mention.subject {
    :color(shade) => return [Paint { span, rgba: shade.rgba, literal }]
    :varying_color => variables.name_of(project.sheets[span.sheet], mention.piece)
    :variable(variable) => variable
    :size(_) => return []
  }

  project.variables.colors_of(name).map(known => {
    Paint { span, rgba: known.rgba, literal: none, is_varying: known.is_varying }
  })
}

fn Coats.add_paints(edit self, edit coat: Coat, paints: [Paint]) {
  for paint in paints {
    if paint.rgba.alpha() == 0 {
      coat.is_see_through = true
    } else {
      coat.paints.push(@paints.size)
      @paints.push(paint)
      @rules.push((coat.sheet, coat.block))
    }
  }
}

pub fn scope_of(sheet: Stylesheet, block: Size) -> Scope {
  var scope = Scope {}, at: Size? = block
  while at is some(current) {
    around = sheet.blocks[current]
    if around.at_rule == "@layer" {
      scope.layer.add(sheet.tidy(around.prelude))
    } else if around.at_rule is not none {
      scope.conditions.push(sheet.tidy(around.prelude))
    }

    at = around.parent
  }

  scope
}

// Whether this coat is sure to hide another on the same surface of the same element. The order of
// the files and of cascade layers isn't known, and within one block the earlier is a fallback.
pub fn Coat.beats(
  self,
  specificity: Specificity?,
  other: Coat,
  other_specificity: Specificity?,
) -> Bool {
  if @is_important != other.is_important { return @is_important }
  if @scope.layer != other.scope.layer or (@sheet, @block) == (other.sheet, other.block) {
    return false
  }

  (some(mine), some(theirs)) = (specificity, other_specificity) else return false
  mine > theirs or (mine == theirs and @sheet == other.sheet and @order > other.order)
}
