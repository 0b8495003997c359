import ./browser
import ./stylesheet

fn selector_of(text: Str) -> Selector {
  copy selectors.of_blocks(stylesheet.parse("a.css", concat([text, "\{}"])))[0][0].written_out()[0]
}

// The states in which `selector` applies to what `element` selects, or "never".
fn applies(selector: Str, element: Str) -> Text {
  lineage = lineage_of(selector_of(element))
  ways = ways_to_apply(selector_of(selector), lineage, lineage.size - 1).all
  if ways.is_empty() { return "never" }

  var index = Index {}
  index.add(selector_of(selector), 7)
  if index.lookup(lineage) != [7] { return "missing from the index" }
  if ways.any(way => way.states.is_empty()) { return "always" }
  ways.map(way => way.states.map(state => state.part).join(" ")).join(" or ")
}

test "a selector applies to what a narrower one selects" {
  (selector, element) = each(
    (".a", "p.a.b:hover"),
    (".a .c", ".a > .b .c"),
    (".a > .b", ".a:hover > .b"),
    (".menu > li a", ".menu > li li a"),
    ("li:hover a", "li:hover li a"),
    ("input + label", "input:checked + label"),
    (":root body .a", ".a"),
    ("*", ".a"),
    ("::before", ".a:before"),
  )

  expect applies(selector, element) == "always"
}

test "a selector isn't known to apply to anything else" {
  (selector, element) = each(
    (".a.b", ".a"),
    (".a", ".a .b"),
    (".b .a", ".a .b"),
    (".a > .b", ".a .b"),
    (".a > .c", ".a > .b > .c"),
    (".a .b", ".a + .b"),
    (":hover", ".a"),
    ("*", ".a::before"),
    (".a", ".A"),
    (".dark .b body .a", ".a"),
  )

  expect applies(selector, element) == "never"
}

test "a state or a theme may come to apply" {
  expect applies(".a:hover", ".a.b") == ":hover"
  expect applies("tr:nth-child(odd) td:focus", "tr td") == ":focus :nth-child(odd)"
  expect applies("body.dark .a", ".a") == ".dark"
  expect applies(each(".dark body .a", ".dark > body .a", "html.dark > body .a"), ".a") == ".dark"
}

test "a state may be that of any ancestor that fits" {
  ways = ways_to_apply(selector_of("li:hover a"), lineage_of(selector_of("li ul li a")), 5).all
  expect ways.map(way => copy way.states)
    == [[State { level: 4, part: ":hover" }], [State { level: 2, part: ":hover" }]]
}

test "a selector still applies when its ways multiply out of reach" {
  lineage = lineage_of(selector_of(".menu > " + "li ".repeat(60)))
  selector = selector_of(".menu > " + "li:hover ".repeat(30))
  expect 1 <= ways_to_apply(selector, lineage, lineage.size - 1).all.size <= 8
}

table Fragment   | text: Str {
  class          | ".a"
  state          | ":hover"
  body           | " body"
  root           | " :root"
  descendant     | " .a"
  child          | ">*"
  sibling        | "+.a"
  pseudo_element | "::after"
}

test "every selector applies to what it selects" (fragments: List<Fragment>) {
  text = "*" + fragments.map(fragment => fragment.text).join("")
  expect applies(text, text) == "always"
}

// The selectors that leave out any of the path's ancestors, and that ask less or more of the rest.
fn relatives(path: browser.Path, changes: [browser.Link?]) -> List<browser.Path> {
  var links = copy path.links
  for position, change in changes.first_items(links.size) {
    if change is some(link) { links[position] = link }
  }

  browser.subsets(links)
    .filter(kept => path.root is not none or kept.size > 0)
    .map(kept => browser.Path { root: path.root, links: kept })
}

test "a selector applies just where a browser would apply it, in every state" (
  element: browser.Path,
  changes: List<browser.Link?>,
  unrelated: browser.Path,
) {
  page = element.page()
  named = page.named()
  lineage = lineage_of(selector_of(element.css()))
  worlds = browser.subsets(page.switches()).map(switches => page.switched(switches))

  for path in relatives(element, changes) + [unrelated] {
    selector = selector_of(path.css())
    var index = Index {}
    index.add(selector, 7)

    for level, position in named {
      ways = ways_to_apply(selector, lineage, level).all
      expect ways.is_empty() or index.lookup(lineage) == [7]
      expect asks_all_of(lineage[..level + 1], selector.steps) == page.matches(path, position)

      for world in worlds {
        expect world.matches(path, position) == ways.any(
          way => way.states.all(state => world.has(named[state.level], state.part[1..]))
        )
      }
    }
  }
}

// The page that has just the lineage's elements.
fn page_of(lineage: [Step]) -> browser.Page {
  var elements = List<browser.Element>()
  for level, step in lineage {
    if level > 0 and not step.is_child { elements.push(none) }
    elements.push(step.parts.map(part => "{part.trim_prefix(".").trim_prefix(":")}"))
  }

  browser.Page { elements }
}

test "a browser applies a nested rule to the element that it's taken to style" (
  parent: browser.Path,
  links: browser.Links,
  is_wrapped: Bool,
) {
  if parent.links.is_empty() or links.is_empty() { return }

  own = browser.Path { root: none, links }
  source = "{parent.css()} \{ {own.css().trim()}{if is_wrapped { ":is(&)" } else { "&" }} \{} }"
  nested = selectors.of_blocks(stylesheet.parse("a.css", copy source.bytes))[1][0].written_out()
  page = page_of(lineage_of(nested[0]))
  expect page.matches(parent, page.elements.size - 1) and page.matches(own, page.elements.size - 1)
}

// A paragraph's attribute, and the siblings before it, nearest first. Each is h1, h1 with the
// attribute, or h2.
data Paragraph { attribute: Text?, before: List<Text> }

fn selected_by(paragraph: Paragraph) -> List<(Text, Bool)> {
  Paragraph { attribute, before } = paragraph
  [
    ("p", true),
    ("p[a]", attribute is not none),
    ("p[a=b]", attribute == "b"),
    ("p[a='=' i]", attribute == "="),
    ("p[a^=c]", attribute is some("c" | "cd")),
    ("p[a$=d]", attribute is some("d" | "cd")),
    ("h1 ~ p", before.any(sibling => sibling.starts_with("h1"))),
    ("h1[a] ~ p", before.any(sibling => sibling.starts_with("h1 "))),
    ("h1 + p", before[0].starts_with("h1")),
    ("h1[a=b] + p", before[0] == "h1 b"),
    ("h2 + p[a=b]", before[0] == "h2" and attribute == "b"),
  ]
}

test "a selector applies to another's element just if it selects all that the other does" {
  attributes: List<Text?> = [none, "b", "=", "c", "d", "cd", "e"]
  siblings: List<Text> = ["h1", "h1 b", "h1 e", "h2"]
  pages = attributes.flat_map(attribute => siblings.flat_map(near => {
    siblings.map(far => selected_by(Paragraph { attribute, before: [near, far] }))
  }))

  for wide, (selector, _) in pages[0] {
    for narrow, (element, _) in pages[0] {
      is_implied = pages.all(page => page[wide].1 or not page[narrow].1)
      expect applies(selector, element) == if is_implied { "always" } else { "never" }
    }
  }
}

test "a child of html is the body, unless it's said to be something else" {
  expect applies("body", each("html > *", ":root > .a", "html.dark > [a]:hover")) == "always"
  expect applies("body", each("html > head", "html > div.a", "html::before")) == "never"
}

test "below a named ancestor, a bare state meets just what a star does" {
  above = each(".a ", ".a > ", "body ", ":root ", "[x] * > ", ".a:hover :focus ", ":hover .a ")
  below = each("", " p", " > p", "::before")
  element =
    each(".a", ".a p", ".a > p", ".a li > p", "[x] .a > li p", ".a > li::before", ":hover .a p")
  state = each(":active", "*:active", ":nth-child(odd):not(.b)", ":is(:active)")
  expect (applies("{above}{state}{below}", element) is "never" | "missing from the index")
    == (applies("{above}*{below}", element) == "never")
}

test "with no named ancestor, a bare state only meets an element that asks for it" {
  selector = each(":hover", "* > :hover", ":focus :hover")
  expect applies(selector, ":focus > .a") == "never"
  expect applies(selector, ":focus > .a:hover") == "always"
}
