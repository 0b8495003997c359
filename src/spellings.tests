// Writes a generated stylesheet in two ways that a browser shows alike, and expects the same pairs
// from both.
import ./cascade
import ./color { Color }
import ./helpers { project_of }

table Shade | channels: Str | opacity: Str {
  black     | "0 0 0"       | "1"
  gray      | "118 118 118" | "1"
  silver    | "170 170 170" | "1"
  snow      | "253 253 253" | "1"
  smoke     | "20 20 20"    | "0.5"
  clear     | "9 9 9"       | "0"
}

fn Shade.css(self) -> Text { "rgb({@channels} / {@opacity})" }

// What a selector asks for below the body.
table Target | css: Str {
  body       | ""
  card       | ".card"
  hovered    | ".card:hover"
  paragraph  | "p"
  in_card    | ".card p"
}

data Rule { target: Target, ink: Shade?, paper: Shade? }

// A longer list only repeats what these few names can say.
type Rules = List<Rule> where it.size <= 8

fn Rule.css(self, selector: Str) -> Text {
  ink = @ink.map(shade => "color: {shade.css()};") else ""
  paper = @paper.map(shade => "background: {shade.css()}") else ""
  "{selector} \{ {ink} {paper} }\n"
}

// Each pair's colors, with the text first. No shade is white, so white is always the page's.
fn pairs_in(source: Str) -> List<Text> {
  pairs = cascade.known_pairs(project_of([source])).map(pair => {
    colors = ([pair.text] + pair.backgrounds).map(paint => Color.of(paint.rgba).hex())
    colors.filter(hex => hex != "#ffffff").join(" ")
  })

  Set.of(pairs).keys().sorted()
}

test "a page is judged as if html had a white background" (rules: Rules, for_print: Rules) {
  source = rules.map(rule => rule.css("body {rule.target.css}")).join("")
    + for_print.map(rule => "@media print \{ {rule.css("body {rule.target.css}")} }").join("")
  expect pairs_in(source) == pairs_in(`html { --page: #fff; background: var(--page) }` + source)
}

table Theme | css: Str {
  plain     | ""
  class     | ".dark"
  attribute | "[data-theme=light]"
  both      | ".dark[data-theme=light]"
  negated   | ":not(.dark)"
}

// Naming html in every rule adds the same to each one's specificity.
test "what's asked of the body's ancestor is asked of html" (rules: List<(Theme, Bool, Rule)>) {
  var implied = "", named = ""
  for (theme, is_child, rule) in rules.first_items(8) {
    combinator = if is_child { ">" } else { "" }
    implied += rule.css("*{theme.css} {combinator} body {rule.target.css}")
    named += rule.css("html{theme.css} body {rule.target.css}")
  }

  expect pairs_in(implied) == pairs_in(named)
}
