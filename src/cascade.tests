import ./browser { Layer, Medium, Switch }
import ./helpers { as_written, in_words, project_of }
import ./pair { Pair }

fn pairs_across(sources: [Str]) -> Text {
  project = project_of(sources, ["ink text #333"])
  in_words(known_pairs(project).pairs, paint => project.text(paint.span)).join(", ")
}

fn pairs_in(source: Str) -> Text { pairs_across([source]) }

test "text and a background meet through the cascade" {
  source = each(
    `.a { color: #111; background: url(x.png) #eee }`,
    `.a { color: #111 } .b, .a { background-color: #eee }`,
    `.a { background: #eee } .a > p em { color: #111 }`,
    `.a { background: #eee; &::placeholder { color: #111 } }`,
    `body { background: #eee } .a { color: #111 }`,
  )

  expect pairs_in(source) == "#111 on #eee"
}

test "text that isn't always on its background is on the white page too" {
  source = each(
    `.a { color: #111 } .a:hover { background: #eee }`,
    `.a:focus { color: #111 } .a:hover { background: #eee }`,
    `.a { color: #111 } .b { background: #eee } .a.b { margin: 0 }`,
    `.a { color: #111 } .a p { color: inherit; background: #eee }`,
    `.a:hover { background: #eee } .a p { color: #111; background: none }`,
    `.a { color: #111; @media print { background: #eee } }`,
    `@media print { .a { color: #111 } } @media (width > 1px) { .a { background: #eee } }`,
    `body.light { background: #eee } .a { color: #111 }`,
    `:root { color: #111 } .a { background: #eee }`,
  )

  expect pairs_in(source) == "#111 on #eee, #111 on the page"
}

test "the white page shows through whatever isn't a known color, but gives no text color" {
  background = each("none", "transparent", "url(x.png)", "var(--unknown)")
  expect pairs_in("html \{ background: {background} } a \{ color: #111 }") == "#111 on the page"
  expect pairs_in(`a { background: #eee }`) == ""
}

test "unrelated rules make no pair with each other" {
  expect pairs_in(`.a { color: #111 } .b { background: #eee } .b + p { color: #222 }`)
    == "#111 on the page, #222 on the page"
}

test "the nearest background hides the page's" {
  expect pairs_in(`body { background: #fff } .a { background: #eee } .a p { color: #111 }`)
    == "#111 on #eee"
}

test "a rule that wins the cascade hides the one that loses" {
  button = `.a { color: #111; background: #eee } .a.b { color: #fff; background: #06c }`
  expect pairs_in(button + `.a.b:hover { background: #05b }`)
    == "#111 on #eee, #fff on #05b, #fff on #06c"
  expect pairs_in(`.a { color: #111 !important } .a.b { color: #222; background: #eee }`)
    == "#111 on #eee, #111 on the page, #222 on #eee"
}

test "a dark scheme is paired with its own text" {
  light = `body { background: #fff } a { color: #666 } b { color: #777 }`
  dark = `@media (prefers-color-scheme: dark) { body { background: #000 } a { color: #aaa } }`
  expect pairs_in(light + dark) == "#666 on #fff, #777 on #000, #777 on #fff, #aaa on #000"
}

test "where the winner isn't known, both count" {
  expect pairs_across([`a { background: #eee }`, `a { background: #ddd }`, `a b { color: #111 }`])
    == "#111 on #ddd, #111 on #eee"
  expect pairs_in(`a { color: #111 } @layer x { a.b { color: #222; background: #eee } }`)
    == "#111 on #eee, #111 on the page, #222 on #eee"
}

test "gradients, translucent backgrounds and variables count" {
  expect pairs_in(`a { color: #111; background: linear-gradient(#eee, #ddd) }`)
    == "#111 on #ddd, #111 on #eee"
  expect pairs_in(`a { color: #111; background-image: linear-gradient(#eee, #ddd) }`)
    == "#111 on #ddd, #111 on #eee"
  expect pairs_in(`a { background: #000 } a b { color: #eee; background: #fff2 }`)
    == "#eee on #fff2 on #000"
  expect pairs_in(`a { color: var(--ink); background: #eee }`) == "var(--ink) on #eee"
  expect pairs_in(`b { --x: #eee } a { color: #111; background: var(--x) }`) == "#111 on var(--x)"
}

test "an unreadable pair counts only if it's written in one rule" {
  expect pairs_in(`a { color: #fff; background: #fdfdfd }`) == "#fff on #fdfdfd"
  expect pairs_in(`a { color: #fff; background: #0001 }`) == "#fff on #0001"
  expect pairs_in(`body { background: #fdfdfd } a { color: #fff }`) == ""
  expect pairs_in(`body { background: #fff } a { color: #aaa }`) == "#aaa on #fff"
  expect pairs_in(`body { color: #333 } hr { background: #06c }`) == "#333 on the page"
  expect pairs_in(`html { color: #fdfdfd } a { color: #ddd } b { color: #aaa }`)
    == "#aaa on the page"
}

test "a theme above the body has the specificity that it's written with" {
  themed = `a { color: #111 } .light body { background: #eee }`
  expect pairs_in(themed + `html body { background: #ddd }`) == "#111 on #ddd, #111 on #eee"
  expect pairs_in(themed + `:root body { background: #ddd }`) == "#111 on #ddd"
}

test "a varying color hides what's behind it, unless it can't always be worked out" {
  (definitions, expected) = each(
    (`a { --c: 221 221 221 }`, "#111 on rgb(var(--c))"),
    (`a { --c: 221 221 221 } b { --c: calc(1) 2 3 }`, "#111 on #eee, #111 on rgb(var(--c))"),
    ("", "#111 on #eee"),
  )

  background = each("rgb(var(--c))", "linear-gradient(rgb(var(--c)) 0 100%)")
  page = `body { background: #eee }` + "a \{ color: #111; background: {background} }"
  expect pairs_in(page + definitions) == expected
  expect pairs_across([page, definitions])
    == if definitions.is_empty() { "#111 on #eee" } else { "#111 on #eee, #111 on rgb(var(--c))" }
}

test "only varying colors share out their combinations" {
  themes = List.filled_by(40, n => "b \{ --c: {n} 0 0; --whole: rgb({n} 0 0 / 0.9) }").join("")
  (background, count) = each(("rgb(var(--c) / 0.9)", 40), ("var(--whole)", 40 * 40))
  source = themes + "a, a i \{ background: {background} } a i \{ color: #eee }"
  expect known_pairs(project_of([source])).pairs.size == count
}

test "an ancestor is tried in each of its narrower forms" {
  (form, inner) = each(
    (".dark .a", ".a p"),
    (".a:is(.b)", ".a p"),
    (".b + .a", ".a p + p"),
    (".a.b", ":where(.a, .c) > p"),
    (".a.b", ".a::placeholder"),
    (".a > ul.b", ".a ul a"),
    (".a > .b", ".a > * p"),
    (".a.b", ".list > .a p"),
    (".a.b", "body .a p"),
    ("body.dark", ".dark p"),
    (".dark.blue", ".dark body p"),
    ("li:hover li a", "li:hover a b"),
    (".nav > ul ul", ".nav > ul a"),
    (".nav > ul > li > ul.open", ".nav > ul li a"),
  )

  expect pairs_in("{form} \{ background: #eee } {inner} \{ color: #111 }")
    == "#111 on #eee, #111 on the page"
}

test "a selector that isn't a narrower form of an ancestor makes no pair through it" {
  (other, inner) = each(
    (".a.night", ".a.day p"),
    (".night .a", ".day .a p"),
    (".a", ".list > * p"),
    (".list .a.b", ".list > .a p"),
    (".dark", ".a p"),
    (".a .b", ".a p"),
    (".a.b::before", ".a p"),
    (".a.b", ".a + p"),
    (".a", "::selection"),
    (".a", "* body p"),
    (".a.dark", "html.dark body p"),
    (".nav > ul ul", ".nav > ul > a"),
    (".nav ol ul", ".nav > ul a"),
    (".nav > ul ol", ".nav > ul a"),
  )

  expect pairs_in("{other} \{ background: #eee } {inner} \{ color: #111 }") == "#111 on the page"
}

test "a narrower form counts in nested rules and under media queries" {
  source = each(
    `.a { .dark & { background: #eee } p { color: #111 } }`,
    `@media print { .a.b { background: #eee } } .a p { color: #111 }`,
    `@media print { .a.b { background: #eee } } @media (width > 1px) { .a p { color: #111 } }`,
  )

  expect pairs_in(source) == "#111 on #eee, #111 on the page"
}

test "a rival that doesn't always win leaves text to meet a background that needs another state" {
  rival = each(
    `a:focus { color: #222 }`,
    `@media print { a { color: #222 } }`,
    `@media (width > 9px) { .list { color: #222 } }`,
  )

  source = `a:hover { color: #111 } @media print { .card { background: #eee } } .list .card a {}`
  expect pairs_in(source + rival)
    == "#111 on #eee, #111 on the page, #222 on #eee, #222 on the page"
}

test "the eight nearest text colors that need a state meet a background that needs another" {
  states = List.filled_by(8, n => "a:nth-child({n}) \{ color: #11{n} }").join("")
  source = `@media (width > 9px) { .list { color: #222 } } .list .card a {}`
    + `@media print { .card { background: #eee } }`
  expect pairs_in(source).contains("#222 on #eee")
  expect pairs_in(source + states).count("on #eee") == 8
  expect not pairs_in(source + states).contains("#222 on #eee")
}

// A slow model of narrower forms: it compares every two selectors, and writes out the empty rules.
table Compound | css: Str      | asks: Str {
  card         | ".card"       | "card"
  selected     | ".on.card"    | "card on"
  hovered      | ".card:hover" | "card hover"
  paragraph    | "p"           | "p"
  both         | "p.card"      | "card p"
  anything     | "*"           | ""
}

table Page   | css: Str    | html: Str   | body: Str {
  html_theme | "html.dark" | "html dark" | "body"
  body_theme | "body.dark" | "html"      | "body dark"
}

type Coloring = nothing | text | background | translucent | cleared

data Link { compound: Compound, is_child: Bool }
data Asked { words: Str, is_child: Bool }
type Links = List<Link> where 1 <= it.size <= 3

data Drawn {
  page: Page?,
  links: Links,
  coloring: Coloring,
  medium: Medium?,
  is_in_second_file: Bool,
}

fn css_of(links: [Link]) -> Text {
  links.map(link => (if link.is_child { " > " } else { " " }) + link.compound.css).join("")
}

fn Drawn.selector(self) -> Text {
  "{@page?.css else ""} {@links[0].compound.css}{css_of(@links[1..])}"
}

fn Drawn.in_medium(self, rule: Str) -> Text {
  if @medium is some(medium) { "{medium.css} \{ {rule} }\n" } else { "{rule}\n" }
}

fn Drawn.at_rest(self) -> Drawn {
  var resting = Drawn { ..self, page: none, medium: none }
  for at, link in @links {
    if link.compound is :hovered { resting.links[at].compound = :card }
  }

  resting
}

// What the first `count` links ask for.
fn Drawn.asked(self, count: Size) -> List<Asked> {
  List.filled_by(count, at => {
    Asked { words: @links[at].compound.asks, is_child: at > 0 and @links[at].is_child }
  })
}

fn asks_all_of(narrow: [Asked], wide: [Asked]) -> Bool {
  wanted = wide.last() else return true
  given = narrow.last() else return false
  if not wanted.words.words().all(word => given.words.words().has(word)) { return false }

  (above, wanted_above) = (narrow[..narrow.size - 1], wide[..wide.size - 1])
  if wanted.is_child { return given.is_child and asks_all_of(above, wanted_above) }
  List.filled_by(above.size + 1, end => asks_all_of(above[..end], wanted_above)).has(true)
}

fn empty_rules(inner: Drawn, form: Drawn) -> Text {
  if form.coloring is :nothing { return "" }

  page: List<Asked> = [
    Asked { words: form.page?.html else "html", is_child: false },
    Asked { words: form.page?.body else "body", is_child: true },
  ]
  theme: List<Asked> = match inner.page {
    some(:html_theme) => [Asked { words: "html dark", is_child: false }]
    some(:body_theme) => [Asked { words: "body dark", is_child: false }]
    none => []
  }

  var rules = ""
  for count in 1..inner.links.size {
    last = inner.links[count - 1]
    (given, ancestor) = (page + form.asked(form.links.size), theme + inner.asked(count))
    is_nested = not inner.links[count].is_child
      and asks_all_of(given, ancestor + [Asked { words: last.compound.asks, is_child: false }])
    if asks_all_of(given, ancestor) or is_nested {
      rules += inner.in_medium("{form.selector()}{css_of(inner.links[count..])} \{}")
    }

    is_alone = form.page is none and form.links.size == 1 and last.compound is not :anything
    if is_alone
        and asks_all_of(form.asked(1), [Asked { words: last.compound.asks, is_child: false }]) {
      var narrowed = copy inner
      narrowed.links[count - 1].compound = form.links[0].compound
      rules += inner.in_medium("{narrowed.selector()} \{}")
    }
  }

  rules
}

// The pairs on just those elements that some selector spells out in full. If `follows_children`,
// they're also put where a rule for every child reaches them.
fn spelled_out_pairs(project: Project, follows_children: Bool = false) -> List<Pair> {
  all_coats = Coats.of(project)
  var search =
    Search.of(project, all_coats, Limit.joined.most, Counting { steps_left: Limit.blends.most })
  parents = Parents.of(if follows_children { search.contests.colored() } else { Set() })
  for position, sheet in project.sheets {
    for block, list in project.selectors[position] {
      for selector in list {
        parents.each_place(matching.lineage_of(selector), place => {
          search.pair_on_element(place, coats.scope_of(sheet, block).conditions)
        })
      }
    }
  }

  search.finish().pairs
}

test "narrower forms make just the pairs that empty rules for them would" (drawn: List<Drawn>) {
  rules = drawn.first_items(10)
  var first = "", second = "", empty = ""
  for n, rule in rules {
    declaration = match rule.coloring {
      :nothing => "margin: {n}px"
      :text => "color: #11{n}"
      :background => "background: #ee{n}"
      :translucent => "background: #dd{n}8"
      :cleared => "color: #22{n}; background: none"
    }

    edit file = if rule.is_in_second_file { second } else { first }
    file += rule.in_medium("{rule.selector()} \{ {declaration} }")
  }

  all = Set.of(rules + rules.map(rule => rule.at_rest()))
  for rule in all {
    empty += rule.in_medium("{rule.selector()} \{}")
    for form in all { empty += empty_rules(rule, form) }
  }

  (project, spelled_out) = (project_of([first, second]), project_of([first, second, empty]))
  expect as_written(project, known_pairs(project).pairs).sorted()
    == as_written(spelled_out, spelled_out_pairs(spelled_out, follows_children: true)).sorted()
}

// Each rule's number has to be one digit.
type Rules = List<browser.Rule> where it.size <= 7

// A smallest set of switches that makes a rule color one element.
data Need { layer: Layer, switches: List<Switch> }

fn needs_of(page: browser.Page, rule: browser.Rule, value: Text?) -> List<Need> {
  color = value else return []
  worlds = browser.subsets(page.switches()).map(switches => (switches, page.switched(switches)))
  page.named().flat_map(position => {
    enough = worlds.filter(((_, world)) => world.applies(rule, position)).map(each => copy each.0)
    enough
      .filter(all => not enough.any(part => part != all and part.all(each => all.has(each))))
      .map(switches => Need { layer: Layer { position, color }, switches })
  })
}

// What the browser shows on the page as it is, with what each rule needs, and where a text color
// meets a background with just what those two need.
fn promised(page: browser.Page, rules: [browser.Rule], order: [Size]) -> List<List<Text>> {
  inks = order.flat_map(n => needs_of(page, rules[n], rules[n].text_color(n)))
  papers = order.flat_map(n => needs_of(page, rules[n], rules[n].background(n)))
  worlds = [page] + (inks + papers).map(need => page.switched(need.switches))
  var all = worlds.filter_map(world => world.shown(rules, order))
  for ink in inks {
    for paper in papers {
      layers = page.switched(ink.switches + paper.switches).shown(rules, order) else continue
      if layers.has(ink.layer) and layers.has(paper.layer) { all.push(layers) }
    }
  }

  all.map(layers => layers.map(layer => layer.color))
}

test "a theme's text meets its translucent background on another theme's" {
  source = `li.card li:hover { color: #110 } html.dark { background: #dd18 }`
    + `body.dark li:hover { color: #112; background: #dd28 }`
  expect pairs_in(source).contains("#112 on #dd28 on #dd18")
}

test "what a browser shows on a selector's element, as written or at rest, is a known pair" (
  rules: Rules,
  in_first_file: u8,
) {
  numbers = List.filled_by(rules.size, n => Size(n))
  cut = Int(in_first_file) % (rules.size + 1)
  (first, second) = (numbers[..cut], numbers[cut..])
  sources = [first, second].map(file => file.map(n => rules[n].css(n)).join(""))
  project = project_of(sources.map(source => source[..]))
  known = as_written(project, known_pairs(project, join_limit: 1_000).pairs)

  for page in Set.of(rules.map(rule => rule.page()) + rules.map(rule => rule.page().at_rest())) {
    // A page may load the two files in either order.
    for order in [first + second, second + first] {
      for colors in promised(page, rules, order) {
        expect known.has(colors) or colors.count(color => color.starts_with("#dd")) > 3
      }
    }
  }
}

test "a pair on a selector's element is one that a browser can show there" (rules: Rules) {
  numbers = List.filled_by(rules.size, n => Size(n))
  var possible = Set<List<Text>>()
  for rule in rules {
    page = rule.page()
    for switches in browser.subsets(page.switches()) {
      layers = page.switched(switches).shown(rules, numbers) else continue
      possible.add(layers.map(layer => layer.color))
    }
  }

  project = project_of([numbers.map(n => rules[n].css(n)).join("")])
  for colors in as_written(project, spelled_out_pairs(project)) { expect possible.has(colors) }
}

test "a pair across stylesheets is one that a browser can show with some of them" (
  drawn: List<(browser.Rule, u8)>,
) {
  rules = drawn.first_items(5).map(each => copy each.0)
  numbers = List.filled_by(rules.size, n => Size(n))
  files = List.filled_by(3, file => numbers.filter(n => Int(drawn[n].1) % 3 == file))
  sources = files.map(file => file.map(n => rules[n].css(n)).join(""))
  project = project_of(sources.map(source => source[..]))
  worlds = rules.flat_map(rule => {
    browser.subsets(rule.page().switches()).map(switches => rule.page().switched(switches))
  })

  for colors in as_written(project, spelled_out_pairs(project)) {
    expect browser.subsets(files)
      .any(loaded => { worlds.any(world => world.may_show(colors, rules, loaded)) })
  }
}

test "a rule hides a pair from the file of its text or of its background, and from no other" {
  (text, background) = (`.card p { color: #111 }`, `.card { background: #eee }`)
  hider = each(`* { color: #222 !important }`, `p { background: #ddd }`, `p { background: #ddd8 }`)
  expect pairs_across([text, background, hider]).contains("#111 on #eee")
  expect not pairs_across([text + hider, background]).contains("#111 on #eee")
  expect not pairs_across([text, background + hider]).contains("#111 on #eee")
}

test "what one stylesheet reveals, another doesn't hide" {
  source = `body { background: #eee } .card { background: #ddd } .card p { color: #111 }`
  (plain, print) = (`.card { background: none !important }`, `* { color: #222 !important }`)
  expect pairs_across([source, plain, print]).contains("#111 on #eee")
  expect not pairs_across([source, plain + print]).contains("#111 on #eee")
}

test "text on another file's background stays off the white page where that file overrides it" {
  theme = `body { background: #eee } a:hover, .nav a { color: #222 }`
  expect pairs_across([`a { color: #111 }`, theme]) == "#111 on #eee, #222 on #eee"
}

test "text that's too faint to show on another file's background stays on the white page" {
  expect pairs_across([`a { color: #111 }`, `body { background: #000 }`]) == "#111 on the page"
}

test "a variable may be undefined, unless it's a token or a file of the pair defines it" {
  (page, card) = (`body { background: #eee }`, `a { color: #111; background: var(--x) }`)
  definition = `html { --x: #ddd }`
  expect pairs_across([page, card, definition]) == "#111 on #eee, #111 on var(--x)"
  expect pairs_across([page + definition, card]) == "#111 on var(--x)"
  expect pairs_across([card, definition]) == "#111 on var(--x)"
  expect pairs_across([page, card + `html { --x: var(--y) }`, `html { --y: #ddd }`])
    == "#111 on #eee, #111 on var(--x)"
  expect pairs_across([page, card.replace("--x", "--ink"), `html { --ink: #333 }`])
    == "#111 on var(--ink)"
}

test "a minified color is a background too" {
  expect pairs_in(`a{color:#111;background:oklch(90%0 0)}`) == "#111 on oklch(90%0 0)"
}

test "a translucent gradient lies on the one that's listed after it" {
  expect pairs_in(`a { color: #fff } a { background: conic-gradient(#fff6), conic-gradient(#000) }`)
    == "#fff on #fff6 on #000"
}

test "a gradient in a variable isn't hidden by a background color" {
  source = `a { --g: linear-gradient(#ddd 0 100%); background: var(--g) }`
    + `a.b { background-color: #eee } a.b i { color: #111 }`
  expect pairs_in(source) == "#111 on var(--g)"
}

test "a gradient that's drawn as an underline doesn't hide the page" {
  source = `body { background: #eee } a { color: #111 }`
    + `a { background: linear-gradient(#ddd 0 0) no-repeat 0 100% / 100% 1px }`
  expect pairs_in(source) == "#111 on #ddd, #111 on #eee"
}

test "a variable that's none in one theme shows the page there" {
  source = `body { background: #eee; --bg: none } .boxed { --bg: #ddd }`
    + `a { color: #111; background: var(--bg) }`
  expect pairs_in(source) == "#111 on #eee, #111 on var(--bg)"
}

test "a registered variable has its initial value" {
  source = `@property --bg { syntax: "<color>"; inherits: true; initial-value: #eee }`
  expect pairs_in(source + `a { color: #111; background: var(--bg) }`) == "#111 on var(--bg)"
}

test "all: unset takes a button's background away" {
  source = `body { background: #eee } button { background: #ddd }`
    + `.bar button { all: unset; color: #111 }`
  expect pairs_in(source) == "#111 on #eee"
}

test "a rule that only seems to win hides no pair" {
  source = each(
    `@layer { a.b { color: #222 } } @layer { a { color: #111 } }`,
    `@scope (.card) { a { color: #111 } } a { color: #222 }`,
    `a { color: #111 } a { color: #222 \9 }`,
  )

  expect pairs_in(source + `.card a.b { background: #eee }`).contains("#111 on #eee")
}

test "& is its parent's element wherever it's written" {
  source = each(
    `p.x { background: #eee } .a p { .x& { color: #111 } }`,
    `.x { background: #eee } .a { background: #ddd; p { .x > & { color: #111 } } }`,
    `body { background: #eee } .a { background: #ddd; p:has(&) { color: #111 } }`,
  )

  expect pairs_in(source) == "#111 on #eee"
}

test "the root of a scope is an ancestor of its rules" {
  expect pairs_in(`.card { background: #eee } @scope (.card) { p { color: #111 } }`)
    == "#111 on #eee"
}

test "two spellings of a selector meet" {
  (one, other) = each((`[data-x = y]`, `[data-x=y]`), (`.md\:a`, `.md\3a a`))
  expect pairs_in("{one} \{ background: #eee } {other} \{ color: #111 }") == "#111 on #eee"
}

test "a selector meets one that it implies" {
  (wide, narrow) = each(("a[href]", "a[href=x]"), ("h1 ~ p", "h1 + p"), ("body", "html > .app p"))
  expect pairs_in("{wide} \{ background: #eee } {narrow} \{ color: #111 }") == "#111 on #eee"
}

test "text in a card is in one of the card's children" {
  expect pairs_in(`.card > * { background: #eee } .card p { color: #111 }`).contains("#111 on #eee")
}

test "where every child is colored, a descendant is paired as that child and inside it" (
  outer: browser.Path,
  inner: browser.Compound,
  paper: browser.Paper,
  needs_hover: Bool,
  others: Rules,
) {
  if outer.links.is_empty() and outer.root == :dark_html { return }

  (any_child, plain) = (
    browser.Link { compound: :anything, is_child: true },
    browser.Link { compound: inner, is_child: false },
  )

  endings: List<List<browser.Link>> = [
    [browser.Link { ..any_child, compound: if needs_hover { :hovered } else { :anything } }],
    [plain],
    [any_child, plain],
    [browser.Link { ..plain, is_child: true }],
  ]
  paths = endings.map(links => browser.Path { ..outer, links: outer.links.first_items(2) + links })
  rules = others.first_items(5) + [
    browser.Rule { path: paths[0], medium: none, ink: none, paper, is_important: false },
    browser.Rule { path: paths[1], medium: none, ink: :solid, paper: none, is_important: false },
  ]

  numbers = List.filled_by(rules.size, n => Size(n))
  project = project_of([numbers.map(n => rules[n].css(n)).join("")])
  known = as_written(project, known_pairs(project, join_limit: 1_000).pairs)
  for colors in paths[2..].flat_map(path => promised(path.page(), rules, numbers)) {
    expect known.has(colors) or colors.count(color => color.starts_with("#dd")) > 3
  }
}

test "a stylesheet that's absent reveals nothing, however many of its rules would" {
  source = `p { color: var(--x); background: #ddd } body { color: #222 }`
  definition = `html { --x: #111 }`
  plain = `* { color: inherit !important } @layer a { p { color: inherit !important } }`
  expect pairs_across([source, plain + definition, definition]).contains("#222 on #ddd")
}

test "a bare placeholder is on its field's background" {
  expect pairs_in(`input { background: #000 } ::placeholder { color: #757575 }`)
    == "#757575 on #000, #757575 on the page"
}
