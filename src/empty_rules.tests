// A slow model of narrower forms: it compares every two selectors, and writes out the empty rules.
import ./browser { Medium }
import ./cascade { known_pairs }
import ./helpers { as_written, project_of, spelled_out_pairs }

table Compound | css: Str      | asks: Str {
  card         | ".card"       | "card"
  selected     | ".on.card"    | "card on"
  hovered      | ".card:hover" | "card hover"
  paragraph    | "p"           | "p"
  both         | "p.card"      | "card p"
  anything     | "*"           | ""
}

table Page   | css: Str    | html: Str   | body: Str {
  html_theme | "html.dark" | "html dark" | "body"
  body_theme | "body.dark" | "html"      | "body dark"
}

type Coloring = nothing | text | background | translucent | cleared

data Link { compound: Compound, is_child: Bool }
data Asked { words: Str, is_child: Bool }
type Links = List<Link> where 1 <= it.size <= 3

data Drawn {
  page: Page?,
  links: Links,
  coloring: Coloring,
  medium: Medium?,
  is_in_second_file: Bool,
}

fn css_of(links: [Link]) -> Text {
  links.map(link => (if link.is_child { " > " } else { " " }) + link.compound.css).join("")
}

fn Drawn.selector(self) -> Text {
  "{@page?.css else ""} {@links[0].compound.css}{css_of(@links[1..])}"
}

fn Drawn.in_medium(self, rule: Str) -> Text {
  if @medium is some(medium) { "{medium.css} \{ {rule} }\n" } else { "{rule}\n" }
}

fn Drawn.at_rest(self) -> Drawn {
  var resting = Drawn { ..self, page: none, medium: none }
  for at, link in @links {
    if link.compound is :hovered { resting.links[at].compound = :card }
  }

  resting
}

// What the first `count` links ask for.
fn Drawn.asked(self, count: Size) -> List<Asked> {
  List.filled_by(count, at => {
    Asked { words: @links[at].compound.asks, is_child: at > 0 and @links[at].is_child }
  })
}

fn asks_all_of(narrow: [Asked], wide: [Asked]) -> Bool {
  wanted = wide.last() else return true
  given = narrow.last() else return false
  if not wanted.words.words().all(word => given.words.words().has(word)) { return false }

  (above, wanted_above) = (narrow[..narrow.size - 1], wide[..wide.size - 1])
  if wanted.is_child { return given.is_child and asks_all_of(above, wanted_above) }
  List.filled_by(above.size + 1, end => asks_all_of(above[..end], wanted_above)).has(true)
}

fn empty_rules(inner: Drawn, form: Drawn) -> Text {
  if form.coloring is :nothing { return "" }

  page: List<Asked> = [
    Asked { words: form.page?.html else "html", is_child: false },
    Asked { words: form.page?.body else "body", is_child: true },
  ]
  theme: List<Asked> = match inner.page {
    some(:html_theme) => [Asked { words: "html dark", is_child: false }]
    some(:body_theme) => [Asked { words: "body dark", is_child: false }]
    none => []
  }

  var rules = ""
  for count in 1..inner.links.size {
    last = inner.links[count - 1]
    (given, ancestor) = (page + form.asked(form.links.size), theme + inner.asked(count))
    is_nested = not inner.links[count].is_child
      and asks_all_of(given, ancestor + [Asked { words: last.compound.asks, is_child: false }])
    if asks_all_of(given, ancestor) or is_nested {
      rules += inner.in_medium("{form.selector()}{css_of(inner.links[count..])} \{}")
    }

    is_alone = form.page is none and form.links.size == 1 and last.compound is not :anything
    if is_alone
        and asks_all_of(form.asked(1), [Asked { words: last.compound.asks, is_child: false }]) {
      var narrowed = copy inner
      narrowed.links[count - 1].compound = form.links[0].compound
      rules += inner.in_medium("{narrowed.selector()} \{}")
    }
  }

  rules
}

test "narrower forms make just the pairs that empty rules for them would" (drawn: List<Drawn>) {
  rules = drawn.first_items(10)
  var first = "", second = "", empty = ""
  for n, rule in rules {
    declaration = match rule.coloring {
      :nothing => "margin: {n}px"
      :text => "color: #11{n}"
      :background => "background: #ee{n}"
      :translucent => "background: #dd{n}8"
      :cleared => "color: #22{n}; background: none"
    }

    edit file = if rule.is_in_second_file { second } else { first }
    file += rule.in_medium("{rule.selector()} \{ {declaration} }")
  }

  all = Set.of(rules + rules.map(rule => rule.at_rest()))
  for rule in all {
    empty += rule.in_medium("{rule.selector()} \{}")
    for form in all { empty += empty_rules(rule, form) }
  }

  (project, spelled_out) = (project_of([first, second]), project_of([first, second, empty]))
  expect as_written(project, known_pairs(project).pairs).sorted()
    == as_written(spelled_out, spelled_out_pairs(spelled_out, follows_children: true)).sorted()
}
