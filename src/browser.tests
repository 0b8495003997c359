// A model of a browser, written from the CSS standards. It builds real pages, matches selectors
// against them and runs the cascade, and shares nothing with the program.

// There are few of these, so that drawn selectors often meet.
pub table Compound | css: Str      | asks: Str {
  item             | "li"          | "li"
  card             | ".card"       | "card"
  card_item        | "li.card"     | "li card"
  hovered_item     | "li:hover"    | "li hover"
  hovered_card     | ".card:hover" | "card hover"
  anything         | "*"           | ""
  hovered          | ":hover"      | "hover"
}

pub table Root | css: Str    | asks: Str {
  body         | "body"      | "body"
  dark_body    | "body.dark" | "body dark"
  dark_html    | "html.dark" | "html dark"
}

pub data Link { compound: Compound, is_child: Bool }
pub type Links = List<Link> where it.size <= 4

// The first link's `is_child` only counts if the root is the body.
pub data Path { root: Root?, links: Links } where root is not none or links.size > 0

data Demand { words: Str, is_child: Bool }

// An element has a word for its tag, and one for each of its classes and states. It's none if no
// selector names it.
pub type Element = List<Text>?

pub table Medium | css: Str {
  print          | "@media print"
  wide           | "@media (width > 9px)"
}

// One element and its ancestors, outermost first, and the media queries that hold.
pub data Page { elements: List<Element>, media: List<Medium> = [] }

// Something that may be so or not, without changing which elements there are.
pub type Switch = word(position: Size, word: Text) | medium(Medium)

// README.md gives a bare :hover with no named ancestor as a limit, so there it's drawn as `*`.
fn Path.compound(self, position: Size) -> Compound {
  is_unnamed =
    @root is none and @links[..position + 1].all(link => link.compound is :anything | :hovered)
  if is_unnamed { :anything } else { @links[position].compound }
}

fn Path.demands(self) -> List<Demand> {
  var demands = List<Demand>()
  if @root is some(root) { demands.push(Demand { words: root.asks, is_child: false }) }
  for position, link in @links {
    is_child = link.is_child and (position > 0 or @root is some(:body | :dark_body))
    demands.push(Demand { words: @compound(position).asks, is_child })
  }

  demands
}

pub fn Path.css(self) -> Text {
  var names = List.filled_by(@links.size, at => @compound(at).css), css = ""
  if @root is some(root) { names.insert(0, root.css) }
  for position, demand in @demands() {
    css += "{if demand.is_child { "> " } else { "" }}{names[position]} "
  }

  css
}

// The page that has all that the selector asks for, and as little else as can be said of it.
pub fn Path.page(self) -> Page {
  html = if @root == :dark_html { "html dark" } else { "html" }
  body = if @root == :dark_body { "body dark" } else { "body" }
  var elements: List<Element> = [element_of(html)]
  if @root != :dark_html or @links.size > 0 { elements.push(element_of(body)) }
  for demand in @demands().last_items(@links.size) {
    if not demand.is_child { elements.push(none) }
    elements.push(element_of(demand.words))
  }

  Page { elements }
}

fn element_of(words: Str) -> Element { words.words().map(word => "{word}") }

// The positions of the elements that a selector names.
pub fn Page.named(self) -> List<Size> {
  List.filled_by(@elements.size, at => Size(at)).filter(at => @elements[at] is not none)
}

// A theme may be set on html or body, and anything inside html may be hovered.
pub fn Page.switches(self) -> List<Switch> {
  var switches =
    Medium.all.filter(medium => not @media.has(medium)).map(each => Switch.medium(each))
  for position in @named() {
    if position < 2 and not @has(position, "dark") { switches.push(:word(position, "dark")) }
    if position > 0 and not @has(position, "hover") { switches.push(:word(position, "hover")) }
  }

  switches
}

pub fn Page.switched(self, switches: [Switch]) -> Page {
  var page = copy self
  for switch in switches {
    match switch {
      :word(position, word) => if edit page.elements[position] is some(words) { words.push(word) }
      :medium(medium) => page.media.push(medium)
    }
  }

  page
}

// The same elements, with every switch off.
pub fn Page.at_rest(self) -> Page {
  Page {
    elements: @elements.map(
      element => element.map(words => words.filter(word => word is not "dark" | "hover"))
    ),
  }
}

pub fn Page.has(self, position: Size, words: Str) -> Bool {
  @elements[position] is some(own) and words.words().all(word => own.has(word))
}

pub fn Page.matches(self, path: Path, position: Size) -> Bool { @meets(path.demands(), position) }

fn Page.meets(self, demands: [Demand], position: Size) -> Bool {
  last = demands[demands.size - 1]
  if not @has(position, last.words) { return false }
  if demands.size == 1 { return true }

  for ancestor in 0..position {
    is_in_reach = not last.is_child or ancestor == position - 1
    if is_in_reach and @meets(demands[..demands.size - 1], ancestor) { return true }
  }

  false
}

// `clear` is `inherit` or `none`.
pub type Ink = solid | clear
pub type Paper = solid | translucent | clear

pub data Rule { path: Path, medium: Medium?, ink: Ink?, paper: Paper?, is_important: Bool }

// Each color ends in its rule's number. Text is dark and backgrounds are light, so that no pair is
// too faint to be believed.
pub fn Rule.text_color(self, number: Int) -> Text? {
  match try @ink {
    :solid => "#11{number}"
    :clear => "inherit"
  }
}

pub fn Rule.background(self, number: Int) -> Text? {
  match try @paper {
    :solid => "#ee{number}"
    :translucent => "#dd{number}8"
    :clear => "none"
  }
}

pub fn Rule.css(self, number: Int) -> Text {
  end = if @is_important { " !important;" } else { ";" }
  ink = @text_color(number).map(value => "color: {value}{end}") else ""
  paper = @background(number).map(value => "background: {value}{end}") else ""
  rule = "{@path.css()}\{ {ink} {paper} }"
  if @medium is some(medium) { "{medium.css} \{ {rule} }\n" } else { "{rule}\n" }
}

pub fn Rule.page(self) -> Page {
  Page { ..@path.page(), media: Medium.all.filter(medium => @medium == medium) }
}

pub fn Page.applies(self, rule: Rule, position: Size) -> Bool {
  (rule.medium is not some(medium) or @media.has(medium)) and @matches(rule.path, position)
}

// Importance comes first, and then the numbers of classes and of tags.
fn Rule.rank(self) -> (Bool, Int, Int) {
  words = @path.demands().flat_map(demand => demand.words.words().list())
  tags = words.count(word => word is "html" | "body" | "li")
  (@is_important, words.size - tags, tags)
}

// The value that wins on one element. `order` has the rules' numbers as the page loads them.
fn Page.winner(
  self,
  rules: [Rule],
  order: [Size],
  position: Size,
  value: fn(Rule, Int) -> Text?,
) -> Text? {
  rivals = order.filter(n => value(rules[n], n) is not none and @applies(rules[n], position))
  best = try rivals.sorted_by(n => rules[n].rank()).last()
  value(rules[best], best)
}

// A color, and the position of the element that it's set on.
pub data Layer { position: Size, color: Text }

// The innermost element's text color, and then the backgrounds that show behind it, nearest first.
// It's none if no rule gives it a text color.
pub fn Page.shown(self, rules: [Rule], order: [Size]) -> List<Layer>? {
  outward = @named().reversed()
  inks = outward.filter_map(position => {
    Layer { position, color: try @winner(rules, order, position, (rule, n) => rule.text_color(n)) }
  })

  var layers: List<Layer> = [try inks.first_where(ink => ink.color != "inherit")]
  for position in outward {
    color = @winner(rules, order, position, (rule, n) => rule.background(n)) else continue
    if color != "none" { layers.push(Layer { position, color }) }
    if color.starts_with("#ee") { break }
  }

  layers
}

// Whether the innermost element may show these colors, as `shown` lists them. `files` has the
// rules' numbers, and any of the files may be the last one on each element.
pub fn Page.may_show(self, colors: [Text], rules: [Rule], files: [List<Size>]) -> Bool {
  orders = files.map(last => files.flat_map(file => copy file) + last)
  var inks: List<Text> = ["inherit"], stacks: List<List<Text>> = [[]]
  for position in @named().reversed() {
    inks = inks.flat_map(ink => if ink != "inherit" {
      [ink]
    } else {
      orders.map(order => @winner(rules, order, position, (rule, n) => rule.text_color(n)) else ink)
    })

    stacks = stacks.flat_map(stack => orders.map(order => {
      paper = @winner(rules, order, position, (rule, n) => rule.background(n)) else "none"
      is_hidden = paper == "none" or stack.any(color => color.starts_with("#ee"))
      if is_hidden { copy stack } else { stack + [paper] }
    }))

    inks = Set.of(inks).keys()
    stacks = Set.of(stacks).keys()
  }

  inks.has(colors[0]) and stacks.any(stack => stack == colors[1..])
}

pub fn subsets<T: Copy>(items: [T]) -> List<List<T>> {
  var all: List<List<T>> = [[]]
  for item in items { all += all.map(subset => subset + [item]) }
  all
}
