// Compares the pairs that are found under a low limit with all of them.
import ./cascade
import ./color { Color }
import ./helpers { project_of, top_down }
import ./literals { Span }
import ./project { Project }
import ./search { Findings }

type Source = one_rule | several_rules | variable
type Shade = Int where 0 <= it <= 9
type Shades = List<Shade> where 1 <= it.size <= 5

data Layer { source: Source, shades: Shades }

// The colors are grays, and no pair of them is too faint to be believed.
data Site { page: Layer, outer: Layer, inner: Layer, text: Layer }

// Gives the selector all the layer's colors. A shade goes at each N of `pattern`.
fn Layer.css(self, selector: Str, property: Str, pattern: Str) -> Text {
  values = @shades.map(shade => pattern.replace("N", "{shade}"))
  name = "--{selector.replace(" ", "-")}-{property}"
  match @source {
    :one_rule => "{selector} \{ {values.map(value => "{property}: {value};").join(" ")} }"
    :several_rules =>
      values.map(value => "@layer \{ {selector} \{ {property}: {value} } }").join(" ")
    :variable => "{selector} \{ {property}: var({name}) }"
      + values.map(value => "i \{ {name}: {value} }").join(" ")
  }
}

fn Site.css(self) -> Text {
  @page.css("body", "background", "#fNfNfN")
    + @outer.css("p", "background", "#N0N0N010")
    + @inner.css("p a", "background", "#N8N8N820")
    + @text.css("p a", "color", "#2N2N2N")
}

fn paints_in(found: Findings) -> Set<List<Paint>> {
  Set.of(found.pairs.map(pair => top_down(pair)))
}

// Each text's lowest and highest contrast.
fn ranges_in(found: Findings) -> Map<Paint, (Int, Int)> {
  var ranges = Map<Paint, (Int, Int)>()
  for pair in found.pairs {
    contrast = pair.contrast_before()
    edit range = ranges.get_or_insert(pair.text, (contrast, contrast))
    range = (min(range.0, contrast), max(range.1, contrast))
  }

  ranges
}

test "a lower limit on blending loses no pair without saying so" (site: Site, has_option: Bool) {
  project = project_of([site.css()], edits_variables: has_option)
  all = cascade.known_pairs(project)
  expect all.shortfalls.by_limit.is_empty()

  for blend_limit in [0, 1_000, 10_000] {
    found = cascade.known_pairs(project, blend_limit: blend_limit)
    expect found.shortfalls.by_limit.has(:blends) or paints_in(found) == paints_in(all)
  }
}

test "thinning leaves out no color, and keeps each text on its darkest and lightest background" (
  site: Site,
) {
  project = project_of([site.css()], edits_variables: each(false, true))
  (all, thinned) = (cascade.known_pairs(project), cascade.known_pairs(project, blend_limit: 0))
  expect paints_in(all).has_all(paints_in(thinned))
  expect Set.of(paints_in(thinned).keys().flat_map(paints => copy paints))
    == Set.of(paints_in(all).keys().flat_map(paints => copy paints))
  expect ranges_in(thinned) == ranges_in(all)
}

// The pairs that have a literal outside the variables, as each paint's place and color.
fn outside_pairs(project: Project, blend_limit: Size) -> Set<List<(Span, Color)>> {
  Set.of(
    paints_in(cascade.known_pairs(project, blend_limit: blend_limit))
      .filter(paints => paints.any(paint => not project.text(paint.span).starts_with("var(")))
      .map(paints => paints.map(paint => (paint.span, Color.of(paint.rgba))))
  )
}

test "at any limit, --variables costs the other values no pair" (site: Site) {
  // This only makes pairs with the option.
  source = site.css()
    + `b, b b, b b b { background: var(--veil); color: var(--ink) } i { --ink: #111; --veil: #0001 }`
    + `i { --veil: #0011; --veil: #0101; --veil: #1001; --veil: #1111 }`
  (without, with_option) = (project_of([source]), project_of([source], edits_variables: true))
  for blend_limit in [0, 1_000, 5_000, 25_000] {
    expect outside_pairs(with_option, blend_limit).has_all(outside_pairs(without, blend_limit))
  }
}

test "thinning keeps each theme's colors together" {
  themes = List.filled_by(10, n => {
    ".t{n} \{ --page: #fff{n}f{n}; --veil: #000{n}0{n}10; --ink: #222{n}2{n} }"
  })

  source = themes.join("")
    + `body { background: var(--page) } p, p a { background: var(--veil) }`
    + `p a { color: var(--ink) }`
  project = project_of([source], edits_variables: true)
  (all, thinned) = (cascade.known_pairs(project), cascade.known_pairs(project, blend_limit: 0))
  expect all.pairs.size == 10 and paints_in(thinned) == paints_in(all)
}
