// Compares the known pairs with what the model of a browser shows.
import ./browser { Layer, Switch }
import ./cascade { known_pairs }
import ./helpers { as_written, project_of, spelled_out_pairs }

// Each rule's number has to be one digit.
type Rules = List<browser.Rule> where it.size <= 7

// A smallest set of switches that makes a rule color one element.
data Need { layer: Layer, switches: List<Switch> }

fn needs_of(page: browser.Page, rule: browser.Rule, value: Text?) -> List<Need> {
  color = value else return []
  worlds = browser.subsets(page.switches()).map(switches => (switches, page.switched(switches)))
  page.named().flat_map(position => {
    enough = worlds.filter(((_, world)) => world.applies(rule, position)).map(each => copy each.0)
    enough
      .filter(all => not enough.any(part => part != all and part.all(each => all.has(each))))
      .map(switches => Need { layer: Layer { position, color }, switches })
  })
}

// What the browser shows on the page as it is, with what each rule needs, and where a text color
// meets a background with just what those two need.
fn promised(page: browser.Page, rules: [browser.Rule], order: [Size]) -> List<List<Text>> {
  inks = order.flat_map(n => needs_of(page, rules[n], rules[n].text_color(n)))
  papers = order.flat_map(n => needs_of(page, rules[n], rules[n].background(n)))
  worlds = [page] + (inks + papers).map(need => page.switched(need.switches))
  var all = worlds.filter_map(world => world.shown(rules, order))
  for ink in inks {
    for paper in papers {
      layers = page.switched(ink.switches + paper.switches).shown(rules, order) else continue
      if layers.has(ink.layer) and layers.has(paper.layer) { all.push(layers) }
    }
  }

  all.map(layers => layers.map(layer => layer.color))
}

test "what a browser shows on a selector's element, as written or at rest, is a known pair" (
  rules: Rules,
  in_first_file: u8,
) {
  numbers = List.filled_by(rules.size, n => Size(n))
  cut = Int(in_first_file) % (rules.size + 1)
  (first, second) = (numbers[..cut], numbers[cut..])
  sources = [first, second].map(file => file.map(n => rules[n].css(n)).join(""))
  project = project_of(sources.map(source => source[..]))
  known = as_written(project, known_pairs(project, join_limit: 1_000).pairs)

  for page in Set.of(rules.map(rule => rule.page()) + rules.map(rule => rule.page().at_rest())) {
    // A page may load the two files in either order.
    for order in [first + second, second + first] {
      for colors in promised(page, rules, order) {
        expect known.has(colors) or colors.count(color => color.starts_with("#dd")) > 3
      }
    }
  }
}

test "a pair on a selector's element is one that a browser can show there" (rules: Rules) {
  numbers = List.filled_by(rules.size, n => Size(n))
  var possible = Set<List<Text>>()
  for rule in rules {
    page = rule.page()
    for switches in browser.subsets(page.switches()) {
      layers = page.switched(switches).shown(rules, numbers) else continue
      possible.add(layers.map(layer => layer.color))
    }
  }

  project = project_of([numbers.map(n => rules[n].css(n)).join("")])
  for colors in as_written(project, spelled_out_pairs(project)) { expect possible.has(colors) }
}

test "a pair across stylesheets is one that a browser can show with some of them" (
  drawn: List<(browser.Rule, u8)>,
) {
  rules = drawn.first_items(5).map(each => copy each.0)
  numbers = List.filled_by(rules.size, n => Size(n))
  files = List.filled_by(3, file => numbers.filter(n => Int(drawn[n].1) % 3 == file))
  sources = files.map(file => file.map(n => rules[n].css(n)).join(""))
  project = project_of(sources.map(source => source[..]))
  worlds = rules.flat_map(rule => {
    browser.subsets(rule.page().switches()).map(switches => rule.page().switched(switches))
  })

  for colors in as_written(project, spelled_out_pairs(project)) {
    expect browser.subsets(files)
      .any(loaded => { worlds.any(world => world.may_show(colors, rules, loaded)) })
  }
}

test "where every child is colored, a descendant is paired as that child and inside it" (
  outer: browser.Path,
  inner: browser.Compound,
  paper: browser.Paper,
  needs_hover: Bool,
  others: Rules,
) {
  if outer.links.is_empty() and outer.root == :dark_html { return }

  (any_child, plain) = (
    browser.Link { compound: :anything, is_child: true },
    browser.Link { compound: inner, is_child: false },
  )

  endings: List<List<browser.Link>> = [
    [browser.Link { ..any_child, compound: if needs_hover { :hovered } else { :anything } }],
    [plain],
    [any_child, plain],
    [browser.Link { ..plain, is_child: true }],
  ]
  paths = endings.map(links => browser.Path { ..outer, links: outer.links.first_items(2) + links })
  rules = others.first_items(5) + [
    browser.Rule { path: paths[0], medium: none, ink: none, paper, is_important: false },
    browser.Rule { path: paths[1], medium: none, ink: :solid, paper: none, is_important: false },
  ]

  numbers = List.filled_by(rules.size, n => Size(n))
  project = project_of([numbers.map(n => rules[n].css(n)).join("")])
  known = as_written(project, known_pairs(project, join_limit: 1_000).pairs)
  for colors in paths[2..].flat_map(path => promised(path.page(), rules, numbers)) {
    expect known.has(colors) or colors.count(color => color.starts_with("#dd")) > 3
  }
}
