// Compares the pairs on one element with what a browser could paint there.
import ./cascade
import ./color { Color }
import ./helpers { project_of, top_down }

type Stop = solid | translucent | transparent

data Gradient { from: Stop, to: Stop, is_in_variable: Bool }
type Gradients = List<Gradient> where it.size <= 3

// Each color has its own digit.
fn Stop.css(self, digit: Int) -> Text {
  match self {
    :solid => "#ee{digit}"
    :translucent => "#dd{digit}8"
    :transparent => "transparent"
  }
}

fn hex(css: Str) -> Text { helpers.value_of(css).css(16) }

// What may show once this is painted on any of `beneath`, each as its colors from the top down.
fn Stop.over(self, digit: Int, beneath: [Text]) -> List<Text> {
  match self {
    :solid => [hex(@css(digit))]
    :translucent => beneath.map(rest => "{hex(@css(digit))} {rest}")
    :transparent => copy beneath
  }
}

fn backgrounds_in(source: Str) -> Set<Text> {
  Set.of(cascade.known_pairs(project_of([source])).pairs.map(pair => {
    top_down(pair)[1..].map(paint => Color.of(paint.rgba).hex()).join(" ")
  }))
}

test "text is paired with just what its background can show" (gradients: Gradients, fill: Stop) {
  var shown = fill.over(9, ["#cccccc"]), images = List<Text>(), source = `body { background: #ccc }`
  for n, gradient in reverse gradients {
    Gradient { from, to, .. } = gradient
    shown = from.over(2 * n, shown) + to.over(2 * n + 1, shown)
    image = "linear-gradient(to top, {from.css(2 * n)} 9%, 40%, {to.css(2 * n + 1)})"
    source += ":root \{ --alias{n}: var(--image{n}); --image{n}: {image} }"
    images.insert(0, if gradient.is_in_variable { "var(--alias{n})" } else { image })
  }

  source += "a \{ color: #111 } a \{ background: {images.join(", ")} {fill.css(9)} }"
  expect backgrounds_in(source) == Set.of(shown.filter(colors => colors.count("#dd") <= 3))
}

test "a sky of stars lies on its night, and doesn't multiply out of reach" {
  stars =
    List.filled_by(100, n => "radial-gradient(rgb(255 255 {n} / 0.2), transparent), ").join("")
  found = backgrounds_in("a \{ color: #fff; background: {stars} linear-gradient(#000, #000) }")
  expect found.has("#ffff6333 #000000") and found.size == 2 * 2 * 99
}

test "a gradient hides what's behind it just if it fills its element" {
  (repeat, is_tiled) = each(
    ("repeat", true),
    ("round", true),
    ("no-repeat", false),
    ("REPEAT-X", false),
    ("repeat-y", false),
    ("repeat space", false),
  )

  (position, size, is_whole) = each(
    ("center", "auto", true),
    ("top", "cover", true),
    ("bottom", "100% 2px", false),
    ("top", "auto calc(1em / 2)", false),
    ("top", "var(--height)", false),
    ("left 2em", "auto", false),
  )

  image = "linear-gradient(#eee 0 100%)"
  declarations = each(
    "background: url(a.png) no-repeat 1px 1px, {image} {repeat} {position} / {size} transparent",
    "background: {image} {repeat}; background-size: {size}; background-position: {position}",
    "background-repeat: {repeat}; background-size: {size}; background-image: {image}; "
      + "background-position: {position}",
  )

  found = backgrounds_in(`body { background: #ccc }` + "a \{ color: #111; {declarations} }")
  expect found.has("#eeeeee") and found.has("#cccccc") == not (is_tiled or is_whole)
}

test "a choice is looked through just if one of its values isn't a known color" {
  (other, is_known) = each(
    ("#ddd", true),
    ("rgb(var(--channels))", true),
    ("var(--unset, #ddd)", true),
    ("light-dark(#ddd, #dde)", true),
    ("transparent", false),
    ("currentColor", false),
    ("Canvas", false),
    ("color-mix(in srgb, #ddd, transparent)", false),
    ("rgb(calc(1) 2 3)", false),
    ("var(--unset)", false),
    ("var(--unset,)", false),
    ("var(--unset, none)", false),
    ("var(--unset, inherit)", false),
    ("var(--empty)", false),
    ("var(--picture)", false),
  )

  choice = each("var(--either)", "var(--alias)", "var(--one, {other})", "light-dark(#eee, {other})")
  rest = `:root { --channels: 221 221 221; --empty: ; --picture: url(a.png); --one: #eee }`
    + "i \{ --either: #eee; --alias: var(--either) } b \{ --either: {other} }"
  for value in [
    choice,
    "linear-gradient(9deg, #eee, {choice} 9%)",
    "conic-gradient({other}, #eee)",
  ] {
    source = "body \{ background: #ccc } a \{ color: #111; background: {value} }"
    expect backgrounds_in(source + rest).has("#cccccc") == not is_known
  }

  project = project_of(["body \{ color: #ccc } a \{ color: {choice}; background: #111 }" + rest])
  on_link = cascade.known_pairs(project).pairs.filter(pair => not pair.backgrounds.is_empty())
  expect on_link.any(pair => project.text(pair.text.span) == "#ccc") == not is_known
}

test "a gradient's shape isn't a stop" {
  shape = each(
    "to top",
    "9deg",
    "var(--angle)",
    "calc(9deg)",
    "in hsl longer hue",
    "circle 9px",
    "closest-side",
    "at 0 0",
  )
  source = `body { background: #ccc; --angle: 9deg }`
    + "a \{ color: #111; background: radial-gradient({shape}, #eee var(--unset, 9%), 50%, #eee) }"
  expect backgrounds_in(source).keys() == ["#eeeeee"]
}

table Wrapper   | css: Str {
  bare          | "*"
  unnamed_layer | "@layer \{ * }"
  named_layer   | "@layer base \{ * }"
  scoped        | "@scope (.card) \{ * }"
}

data Rival { wrapper: Wrapper, has_class: Bool, is_important: Bool, is_hack: Bool }

fn Rival.css(self, n: Int) -> Text {
  value =
    "#11{n} {if @is_hack { `\9` } else { "" }} {if @is_important { "!important" } else { "" }}"
  @wrapper.css.replace("*", "{if @has_class { "a.b" } else { "a" }} \{ color: {value} }")
}

// As CSS Cascade 6 has it: importance, layer, specificity, scope, and then order.
fn rank(rivals: [Rival], n: Int) -> (Bool, Int, Bool, Bool, Int) {
  Rival { wrapper, has_class, is_important, .. } = rivals[n]
  layer = match wrapper {
    :unnamed_layer => n
    :named_layer => rivals.find_where(rival => rival.wrapper == wrapper) else panic("it's there")
    :bare | :scoped => rivals.size
  }

  (is_important, if is_important { -layer } else { layer }, has_class, wrapper is :scoped, n)
}

test "the color that wins in any browser is paired" (drawn: List<Rival>, reads_hacks: Bool) {
  rivals = drawn.first_items(4)
  numbers = List.filled_by(rivals.size, n => n)
  winner = numbers.filter(n => reads_hacks or not rivals[n].is_hack).max_by(n => rank(rivals, n))
    else return

  source = numbers.map(n => rivals[n].css(n)).join("") + `.card a.b { background: #eee }`
  project = project_of([source])
  expect cascade.known_pairs(project).pairs
    .any(pair => project.text(pair.text.span) == "#11{winner}" and pair.backgrounds.size == 1)
}

// How the link gets a background that only some browsers paint, and any rules that this needs.
const special_backgrounds: List<(Str, Str)> = [
  (`background: #ddd \9`, ""),
  (`background: -o-linear-gradient(#ddd, #ddd)`, ""),
  (`background: var(--x)`, `:root { --x: linear-gradient(left, #ddd, #ddd) }`),
  (`background: var(--x)`, `:root { --x: var(--y) } b { --y: -moz-linear-gradient(#ddd, #ddd) }`),
  (`background: var(--x)`, `_:-ms-lang(x), :root { --x: #ddd }`),
  (`background: rgb(var(--x))`, `_:-ms-lang(x), :root { --x: 221 221 221 }`),
  ("", `a, ::-moz-selection { @media print { background: #ddd } }`),
  ("", `@scope (body, :-moz-any-link) { a { background: #ddd } }`),
]

test "a background for particular browsers is paired, and so is the one behind it" {
  (declaration, rules) = special_backgrounds[each(0..special_backgrounds.size)]
  source = "body \{ background: #ccc } a \{ color: #111; {declaration} } {rules}"
  expect backgrounds_in(source) == Set.of(["#dddddd", "#cccccc"])
}

test "a background that every browser reads still covers the page, even beside a hack" {
  rules = each(
    `a { background: #ddd; background: #ddd \9 }`,
    `a { background: #ddd } _:-ms-lang(x), a { background: #ddd }`,
    `a, .-ms-grid, .no-moz-x, [href=":-o-"] { background: #ddd }`,
    `a { background: var(--x); --x: #ddd } _:-ms-lang(x), a { --x: #ddd }`,
    `a { background: rgb(var(--x)); --x: 221 221 221 } _:-ms-lang(x), a { --x: 221 221 221 }`,
  )

  expect backgrounds_in(`body { background: #ccc } a { color: #111 }` + rules).keys() == ["#dddddd"]
}
