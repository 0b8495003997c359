// The declarations that color an element's text or background, and which of two of them wins.
import ./hacks { Hacks }
import ./literals { Span }
import ./mentions { Mention }
import ./origins { Origins }
import ./pair { Paint }
import ./project { Project }
import ./selectors { Specificity }
import ./shortfalls { Limit, RulePlace, Shortfalls }
import ./stylesheet { Declaration, Run, Stylesheet }
import ./suppliers { Suppliers }
import ./tiling { Tiling }
import ./variables { Known, Reference }

// From the top down. A gradient is an image.
pub type Surface = text | image | fill

// What the at-rules around a block say: when it applies, which cascade layer it's in, and the
// preludes of any @scope. `lasting` has the conditions that hold wherever its selectors match,
// which are the scopes that name their root and have no lower limit.
pub data Scope {
  conditions: List<Text> = [],
  lasting: List<Text> = [],
  layer: Text = "",
  roots: Text = "",
}

// One color or gradient of a declaration. Any of its `paints` may show, which are positions in the
// list of paints. If it's see-through, the color may come from further down, or from an ancestor.
// It's also see-through on a page that has none of the stylesheets in one of `relies_on`.
pub data Film {
  paints: List<Size> = [],
  is_see_through: Bool = false,
  relies_on: List<List<Size>> = [],
}

// One declaration's effect on one surface. Its films go from the top down. A reset is an `all`.
// Only one that every browser reads can hide other colors, by overriding or covering them.
pub data Coat {
  sheet: Size,
  block: Size,
  order: Size,
  scope: Scope,
  is_important: Bool,
  is_reset: Bool,
  can_hide: Bool,
  surface: Surface,
  films: List<Film> = [],
}

pub fn Coat.rule(self) -> RulePlace { (@sheet, @block) }
pub fn Coat.paints(self) -> List<Size> { @films.flat_map(film => copy film.paints) }

// `rules` has the stylesheet and the block that each paint is in. `by_reference` keeps the colors
// that have been looked up, each with the number of its origins.
pub data Coats {
  all: List<Coat> = [],
  paints: List<Paint> = [],
  rules: List<RulePlace> = [],
  origins: Origins,
  literal_at: Map<Span, Size>,
  by_reference: Map<Reference, List<(Known, Size)>> = Map(),
  shortfalls: Shortfalls = Shortfalls {},
}

pub fn Coats.is_opaque(self, paint: Size) -> Bool { @paints[paint].rgba.alpha() == 255 }

table surfaces_set_by(property: Str) -> List<Surface> {
  "all"              => [:text, :image, :fill]
  "color"            => [:text]
  "background"       => [:image, :fill]
  "background-image" => [:image]
  "background-color" => [:fill]
  else               => []
}

pub fn Coats.of(project: Project) -> Coats {
  var coats = Coats {
    origins: Origins.new(project.variables.themes),
    literal_at: project.found.positions(),
  }

  var suppliers = Suppliers.of(project)
  for position, sheet in project.sheets {
    tilings = tiling.of_blocks(sheet)
    hacks = Hacks.of(sheet, :hiding)
    for order, declaration in sheet.declarations {
      Declaration { block, is_important, .. } = declaration
      if not sheet.blocks[block].is_style { continue }

      for surface in surfaces_set_by(declaration.property) {
        coat = Coat {
          sheet: position,
          block,
          order,
          scope: scope_of(sheet, block),
          is_important,
          is_reset: declaration.property == "all",
          can_hide: not hacks.are_in(declaration),
          surface,
        }

        coats.add(project, edit suppliers, coat, tilings[block])
      }
    }
  }

  coats
}

// Adds a coat, with a film for each of its declaration's colors or gradients.
fn Coats.add(
  edit self,
  project: Project,
  edit suppliers: Suppliers,
  take coat: Coat,
  by_longhands: Tiling,
) {
  sheet = project.sheets[coat.sheet]
  for part in sheet.split_at_commas(sheet.declarations[coat.order].value) {
    for piece in sheet.outermost(part) {
      var film = @film_of(project, coat, piece)
      film.relies_on = suppliers.behind(project, coat.sheet, sheet.group(piece))
      if coat.surface is :image and not film.paints.is_empty() {
        others = sheet.outermost(part).filter(other => other != piece)
        if by_longhands.along_with(sheet, others).may_leave_gaps() { film.is_see_through = true }
      }

      @add_film(edit coat, film)
    }
  }

  @all.push(coat)
}

// Adds the paints of the value that starts at `piece`.
fn Coats.film_of(edit self, project: Project, coat: Coat, piece: Size) -> Film {
  sheet = project.sheets[coat.sheet]
  var film = Film {}
  for mention in mentions.find(sheet, sheet.group(piece), project.rem) {
    span = literals.span_of(coat.sheet, sheet, mention.piece)
    for (known, list) in @colors_of(project, sheet, mention) {
      if not shows_on(coat.surface, sheet.declarations[coat.order].property, known) {
        film.is_see_through = true
        continue
      }

      Known { rgba, is_varying, .. } = known
      film.paints.push(@paints.size)
      @paints.push(Paint {
        span,
        rgba,
        literal: @literal_at.get(span),
        sheet: coat.sheet,
        is_varying,
      })

      @origins.add_paint(list)
      @rules.push(coat.rule())
    }
  }

  film
}

// Every color that a mention is known to stand for somewhere, with the number of its origins.
fn Coats.colors_of(
  edit self,
  project: Project,
  sheet: Stylesheet,
  mention: Mention,
) -> List<(Known, Size)> {
  if variables.color_in(mention) is some(known) { return [(known, origins.untraced)] }

  reference = variables.reference_in(sheet, mention) else return []
  if not @by_reference.has(reference) {
    found = project.variables.colors_of(reference)
    @by_reference[reference] = found.map(((known, list)) => (known, @origins.add_list(list)))
  }

  @by_reference[reference]
}

fn shows_on(surface: Surface, property: Str, known: Known) -> Bool {
  known.rgba.alpha() > 0
    and (property != "background" or known.is_in_gradient == (surface is :image))
}

// One with no known color is left out, so that no pair is lost behind it.
fn Coats.add_film(edit self, edit coat: Coat, take film: Film) {
  if film.paints.is_empty() { return }

  // Beyond the limit, neighbors that are see-through count as one. A sky of a hundred stars, each a
  // gradient, would otherwise be tried with every three of them on top of each other.
  if coat.films.size >= Limit.films.most and film.is_see_through {
    rule = coat.rule()
    edit above = coat.films[coat.films.size - 1]
    if above.is_see_through {
      if not above.paints.all(paint => @is_opaque(paint)) { @shortfalls.add(:films, rule) }
      return above.paints.extend(film.paints)
    }
  }

  coat.films.push(film)
}

pub fn scope_of(sheet: Stylesheet, block: Size) -> Scope {
  var scope = Scope {}, at: Size? = block
  while at is some(current) {
    around = sheet.blocks[current]
    if around.at_rule == "@layer" {
      // Each layer that has no name is a new one.
      Run { first, end } = around.prelude
      scope.layer.add(
        if end == first + 1 {
          sheet.place(sheet.pieces[first].start)
        } else {
          sheet.tidy(around.prelude)
        }
      )
    } else if around.at_rule is not none {
      scope.conditions.push(sheet.tidy(around.prelude))
      if around.at_rule == "@scope" {
        scope.roots.add(sheet.tidy(around.prelude))
        if sheet.outermost(around.prelude) is [_, root] and sheet.has_at(root, "(") {
          scope.lasting.push(sheet.tidy(around.prelude))
        }
      }
    }

    at = around.parent
  }

  scope
}

// Whether this coat is sure to hide another on the same surface of the same element. The order of
// the files and of cascade layers isn't known, and within one block the earlier is a fallback,
// unless it's a reset.
pub fn Coat.beats(
  self,
  specificity: Specificity?,
  other: Coat,
  other_specificity: Specificity?,
) -> Bool {
  if not @can_hide { return false }
  if @is_important != other.is_important { return @is_important }
  if @scope.layer != other.scope.layer { return false }
  if (@sheet, @block) == (other.sheet, other.block) {
    return other.is_reset and @order > other.order
  }

  (some(mine), some(theirs)) = (specificity, other_specificity) else return false
  if mine != theirs { return mine > theirs }

  // The nearer root wins, which only the markup shows if both have one.
  if @scope.roots != other.scope.roots { return other.scope.roots.is_empty() }
  @sheet == other.sheet and @order > other.order
}
