// What the stylesheets' own custom properties hold.
import colors
import ./color
import ./hacks { Hacks }
import ./length { Length }
import ./literals { Span }
import ./mentions { Mention }
import ./palette { Token, Value }
import ./properties
import ./shortfalls { Shortfalls }
import ./stylesheet { Stylesheet }
import ./themes { Route, Themes }
import ./varying { Excerpt }

// `is_varying` says that it's one of a varying color's combinations.
pub data Known { rgba: colors.Color, is_varying: Bool = false, is_in_gradient: Bool = false }

// A color that can't be worked out is looked through.
const unknown: Known = Known { rgba: varying.transparent }

pub data Reference { name: Text, is_in_gradient: Bool, has_fallback: Bool = false }

// One way for a variable to have a color. If that can be replaced, `literal` is its position among
// the literals, and `sheet` is that of the stylesheet which it's written in.
pub data Origin { literal: Size? = none, sheet: Size = 0, route: Route = Map() }

// Every color and variable that's in any definition of one variable. A color has no origins if they
// aren't traced.
data Definitions { colors: Map<Known, List<Origin>> = Map(), variables: List<Reference> = [] }

// A varying color is filed under its text, as if that were a variable's name.
pub type Variables {
  by_name: Map<Text, Definitions>,
  pub readonly themes: Themes,
  pub readonly shortfalls: Shortfalls,
}

// The colors' origins are only traced if the literals' positions are given.
pub fn Variables.of(
  sheets: [Stylesheet],
  tokens: [Token],
  rem: Length,
  literal_at: Map<Span, Size>?,
) -> Variables {
  var shortfalls = Shortfalls {}, themes = Themes.new()
  is_traced = literal_at is not none
  var by_name = varying_colors(sheets, rem, is_traced, edit shortfalls)
  for token in tokens {
    edit definitions = by_name.get_or_insert("--{token.name}", Definitions {})
    if token.value is :color(shade) {
      definitions.colors[Known { rgba: shade.rgba }] = if is_traced { [Origin {}] } else { [] }
    }
  }

  for position, sheet in sheets {
    hacks = Hacks.of(sheet, :substituting)
    for declaration in sheet.declarations {
      name = sheet.variable_set_by(declaration) else continue
      rule = (position, declaration.block)
      if is_traced { themes.add_definition(name, rule) }

      edit definitions = by_name.get_or_insert(name, Definitions {})
      for mention in mentions.find(sheet, declaration.value, rem) {
        if reference_in(sheet, mention) is some(reference) {
          _ = definitions.variables.push_unique(reference)
          if is_traced { themes.add_link(name, rule, reference.name) }
        }

        known = color_in(mention) else continue
        edit origins = definitions.colors.get_or_insert(known, [])
        if literal_at is some(positions) {
          origins.push(Origin {
            literal: positions.get(literals.span_of(position, sheet, mention.piece)),
            sheet: position,
            route: Map.of_pairs([(name, Set.of([rule]))]),
          })
        }
      }

      // A hack gives the other browsers no color, just as `none` doesn't, so what's behind the
      // variable may show.
      if mentions.has_unknown_color(sheet, declaration.value) or hacks.are_in(declaration) {
        _ = definitions.colors.get_or_insert(unknown, [])
      }
    }
  }

  Variables { by_name, themes, shortfalls }
}

// The color that a mention is, if it's written out.
pub fn color_in(mention: Mention) -> Known? {
  if mention.context is :formula { return none }

  match mention.subject {
    :color(shade) => Known { rgba: shade.rgba, is_in_gradient: mention.is_in_gradient }
    :unknown_color => unknown
    :varying_color | :variable(_, _) | :size(_) => none
  }
}

// The variable or the varying color that a mention gets its colors from.
pub fn reference_in(sheet: Stylesheet, mention: Mention) -> Reference? {
  if mention.context is :formula { return none }

  Mention { piece, is_in_gradient, .. } = mention
  match mention.subject {
    :varying_color => Reference { name: name_of(sheet, piece), is_in_gradient }
    :variable(name, has_fallback) => Reference { name, is_in_gradient, has_fallback }
    :color(_) | :unknown_color | :size(_) => none
  }
}

// The name that the varying color at `function` is filed under.
fn name_of(sheet: Stylesheet, function: Size) -> Text { sheet.tidy(sheet.group(function)) }

// Works out those that could be in a pair, and each just once.
fn varying_colors(
  sheets: [Stylesheet],
  rem: Length,
  is_traced: Bool,
  edit shortfalls: Shortfalls,
) -> Map<Text, Definitions> {
  definitions = varying.Definitions.of(sheets)
  var by_name = Map<Text, Definitions>()
  for position, sheet in sheets {
    for declaration in sheet.declarations {
      is_paired = properties.usage(declaration.property).color is some(:text | :background)
      if not is_paired and sheet.variable_set_by(declaration) is none { continue }

      for mention in mentions.find(sheet, declaration.value, rem) {
        if mention.subject is not :varying_color or mention.context is :formula { continue }

        name = name_of(sheet, mention.piece)
        if by_name.has(name) { continue }

        function = Excerpt { sheet: position, run: sheet.group(mention.piece) }
        found = definitions.colors_of(sheets, function, is_traced)
        for limit in found.cut_by { shortfalls.add(limit, (position, declaration.block)) }
        by_name[name] = Definitions {
          colors: Map.of(found.all, rgba => {
            routes: List<Route> = found.routes.get(rgba) else []
            (Known { rgba, is_varying: true }, routes.map(route => Origin { route }))
          }),
        }
      }
    }
  }

  by_name
}

// Every color that a reference is known to stand for somewhere, with its origins if they're traced.
pub fn Variables.colors_of(self, first: Reference) -> List<(Known, List<Origin>)> {
  var found = List<(Known, List<Origin>)>()
  var waiting: List<Reference> = [first]
  var seen = Set<Reference>()
  routes = @themes.routes_from(first.name)
  while waiting.pop() is some(next) {
    if seen.has(next) { continue }
    seen.add(next)

    definitions = @by_name.get(next.name) else {
      if not next.has_fallback { found.push((unknown, [])) }
      continue
    }

    for known, origins in definitions.colors {
      is_in_gradient = known.is_in_gradient or next.is_in_gradient
      traced = origins.map(origin => @reached(origin, routes[next.name]))
      found.push((Known { ..known, is_in_gradient }, traced))
    }

    for inner in definitions.variables {
      waiting.push(Reference {
        ..inner,
        is_in_gradient: inner.is_in_gradient or next.is_in_gradient,
      })
    }
  }

  found
}

// An origin in a variable, as it's seen from the start of a route to that variable.
fn Variables.reached(self, origin: Origin, take route: Route) -> Origin {
  for name, rules in origin.route { route = @themes.extended(route, name, rules) }
  Origin { literal: origin.literal, sheet: origin.sheet, route }
}

// Finds the tokens whose names the stylesheets give another meaning, and the first place where each
// is given one. var(--name) might be any distance from such a token's value.
pub fn clashes(
  sheets: [Stylesheet],
  tokens: [Token],
  rem: Length,
  rem_varies: Bool,
) -> Map<Text, Span> {
  values = Map.of(tokens, token => (token.name, token.value))
  var found = Map<Text, Span>()
  for position, sheet in sheets {
    for declaration in sheet.declarations {
      name = declaration.property.strip_prefix("--") else continue
      value = values.get(name) else continue
      if found.has(name) or means(sheet.spaced(declaration.value), value, rem, rem_varies) {
        continue
      }

      found[name] = literals.span_of(position, sheet, declaration.value.first - 2)
    }

    // A registered property may refuse the token's value, or not inherit it.
    for block in sheet.blocks {
      if block.at_rule != "@property" { continue }
      variable = sheet.name_at(block.prelude.first + 1)
      name = variable.trim_prefix("--")
      if not values.has(name) or found.has(name) { continue }
      found[name] = literals.span_of(position, sheet, block.prelude.first + 1)
    }
  }

  found
}

fn means(text: Str, value: Value, rem: Length, rem_varies: Bool) -> Bool {
  match value {
    :color(shade) => color.parse(text) == shade and not color.may_be_clipped(text, shade)
    :size(size, _) if size == 0 => text == "0" or length.parse(text, rem) == size
    :size(size, unit) =>
      length.parse(text, rem) == size and (not rem_varies or length.unit_of(text) == unit)
  }
}
