// A model of a browser, written from the CSS standards. It builds real pages and matches selectors
// against them, and shares nothing with the program.

// There are few of these, so that drawn selectors often meet.
pub table Compound | css: Str      | asks: Str {
  item             | "li"          | "li"
  card             | ".card"       | "card"
  card_item        | "li.card"     | "li card"
  hovered_item     | "li:hover"    | "li hover"
  hovered_card     | ".card:hover" | "card hover"
  anything         | "*"           | ""
}

pub table Root | css: Str    | asks: Str {
  body         | "body"      | "body"
  dark_body    | "body.dark" | "body dark"
  dark_html    | "html.dark" | "html dark"
}

pub data Link { compound: Compound, is_child: Bool }
pub type Links = List<Link> where 1 <= it.size <= 4

// The first link's `is_child` only counts if the root is the body.
pub data Path { root: Root?, links: Links }

data Demand { words: Str, is_child: Bool }

// An element has a word for its tag, and one for each of its classes and states. It's none if no
// selector names it.
pub type Element = List<Text>?

// One element and its ancestors, outermost first.
pub data Page { elements: List<Element> }

// Something that may be so or not, without changing which elements there are.
pub data Switch { position: Size, word: Text }

fn Path.demands(self) -> List<Demand> {
  var demands = List<Demand>()
  if @root is some(root) { demands.push(Demand { words: root.asks, is_child: false }) }
  for position, link in @links {
    is_child = link.is_child and (position > 0 or @root is some(:body | :dark_body))
    demands.push(Demand { words: link.compound.asks, is_child })
  }

  demands
}

pub fn Path.css(self) -> Text {
  var names = @links.map(link => link.compound.css), css = ""
  if @root is some(root) { names.insert(0, root.css) }
  for position, demand in @demands() {
    css += "{if demand.is_child { "> " } else { "" }}{names[position]} "
  }

  css
}

// The page that has all that the selector asks for, and as little else as can be said of it.
pub fn Path.page(self) -> Page {
  html = if @root == :dark_html { "html dark" } else { "html" }
  body = if @root == :dark_body { "body dark" } else { "body" }
  var elements: List<Element> = [element_of(html), element_of(body)]
  for demand in @demands().last_items(@links.size) {
    if not demand.is_child { elements.push(none) }
    elements.push(element_of(demand.words))
  }

  Page { elements }
}

fn element_of(words: Str) -> Element { words.words().map(word => "{word}") }

// The positions of the elements that a selector names.
pub fn Page.named(self) -> List<Size> {
  List.filled_by(@elements.size, at => Size(at)).filter(at => @elements[at] is not none)
}

// A theme may be set on html or body, and anything inside them may be hovered.
pub fn Page.switches(self) -> List<Switch> {
  @named()
    .map(position => Switch { position, word: if position < 2 { "dark" } else { "hover" } })
    .filter(switch => not @has(switch.position, switch.word))
}

pub fn Page.switched(self, switches: [Switch]) -> Page {
  var page = copy self
  for Switch { position, word } in switches {
    if edit page.elements[position] is some(words) { words.push(word) }
  }

  page
}

pub fn Page.has(self, position: Size, words: Str) -> Bool {
  @elements[position] is some(own) and words.words().all(word => own.has(word))
}

pub fn Page.matches(self, path: Path, position: Size) -> Bool { @meets(path.demands(), position) }

fn Page.meets(self, demands: [Demand], position: Size) -> Bool {
  last = demands[demands.size - 1]
  if not @has(position, last.words) { return false }
  if demands.size == 1 { return true }

  for ancestor in 0..position {
    is_in_reach = not last.is_child or ancestor == position - 1
    if is_in_reach and @meets(demands[..demands.size - 1], ancestor) { return true }
  }

  false
}

pub fn subsets<T: Copy>(items: [T]) -> List<List<T>> {
  var all: List<List<T>> = [[]]
  for item in items { all += all.map(subset => subset + [item]) }
  all
}
