// Any stylesheet may be absent from a page, so naming one more may not cost a pair.
import ./browser
import ./cascade
import ./helpers { project_of }
import ./pair { Paint, Pair }
import ./project { Project }

type File = Int where 0 <= it <= 3

// These all meet on one element.
table Target | css: Str {
  anything   | "*"
  body       | "body"
  theme      | "body.dark"
  card       | ".card"
  unranked   | ".card:not(.a)"
  themed     | ".dark .card"
  paragraph  | "p"
  hovered    | "p:hover"
  in_card    | ".card p"
}

table Wrapper | css: Str {
  print       | "@media print"
  layer       | "@layer base"
}

// The background's color goes at the $.
table Gradient | css: Str {
  whole        | "linear-gradient($ 0 100%)"
  fading       | "linear-gradient($, transparent)"
  on_fill      | "linear-gradient($, transparent) #ccc"
}

// `defined_in` has the files that define a variable for each of the rule's solid colors, if any do.
data Rule {
  file: File,
  target: Target,
  ink: browser.Ink?,
  paper: browser.Paper?,
  is_important: Bool,
  wrapper: Wrapper?,
  defined_in: (File, File)?,
  has_channels: Bool,
  gradient: Gradient?,
}

fn Rule.solid(self, edit files: [Text], name: Str, channels: Str) -> Text {
  (one, other) = @defined_in else return "rgb({channels})"
  for file in [one, other] {
    files[file] += "html \{ {name}: {if @has_channels { channels } else { "rgb({channels})" }} }\n"
  }

  if @has_channels { "rgb(var({name}))" } else { "var({name})" }
}

fn Rule.background(self, color: Str) -> Text {
  "background: {(@gradient?.css else "$").replace("$", color)}"
}

fn files_of(rules: [Rule]) -> List<Text> {
  var files = List<Text>.filled(4, "")
  for n, rule in rules.first_items(8) {
    ink: Text? = match rule.ink {
      some(:solid) => "color: {rule.solid(edit files, "--ink{n}", "9 9 {n}")}"
      some(:clear) => "color: inherit"
      none => none
    }

    paper: Text? = match rule.paper {
      some(:solid) => rule.background(rule.solid(edit files, "--paper{n}", "240 240 {n}"))
      some(:translucent) => rule.background("#dd{n}8")
      some(:clear) => "background: none"
      none => none
    }

    end = if rule.is_important { " !important;" } else { ";" }
    css = "{rule.target.css} \{ {[ink, paper].filter_map(each => "{try each}{end}").join(" ")} }\n"
    files[rule.file] += if rule.wrapper is some(around) { "{around.css} \{ {css} }" } else { css }
  }

  files
}

// The literals are left out, since their numbers depend on the other files.
fn pairs_of(project: Project) -> List<Pair> {
  cascade.known_pairs(project, join_limit: 1_000).pairs.map(pair => Pair {
    text: Paint { ..pair.text, literal: none },
    backgrounds: pair.backgrounds.map(paint => Paint { ..paint, literal: none }),
  })
}

// Whether `other` has the pair's text and backgrounds, on a color that comes from another file.
fn covers_page_of(project: Project, pair: Pair, other: Pair) -> Bool {
  beneath = Size.of(other.backgrounds.size - pair.backgrounds.size - 1) else return false
  cover = other.backgrounds[beneath].span
  other.text == pair.text
    and other.backgrounds[beneath + 1..] == pair.backgrounds
    and (cover.sheet != pair.text.span.sheet or project.text(cover).contains("var("))
}

test "one more stylesheet takes no pair away, except the white page that it covers" (
  rules: List<Rule>,
) {
  files = files_of(rules)
  project = project_of(files.map(file => file[..]))
  known = pairs_of(project)
  for absent in 0..4 {
    fewer = project_of(List.filled_by(4, file => if file == absent { "" } else { files[file][..] }))
    for pair in pairs_of(fewer) {
      expect known.has(pair) or known.any(other => covers_page_of(project, pair, other))
    }
  }
}

// Ways to write a rule so that only some browsers read it. Its selector goes at the @, and its
// declaration at the %, with the value at the $.
table Hack          | css: Str {
  backslash         | `@ { %: $ \9 }`
  important         | `@ { %: $ \9 !important }`
  old_gradient      | `@ { background-image: linear-gradient(top, #ddf, #ddf) }`
  prefixed_gradient | `@ { background: -moz-linear-gradient(#ddf, #ddf) }`
  listed            | `_:-ms-lang(x), @ { %: $ }`
  listed_after      | `@, _::-WEBKIT-full-page-media { %: $ !important }`
  inside_list       | `@, :not(:-moz-any-link) { %: $ }`
  nested            | `html, _:-o-prefocus { @ { %: $ } }`
}

test "what only some browsers read takes no pair away from the others" (
  rules: List<Rule>,
  target: Target,
  file: File,
  is_text: Bool,
) {
  (property, value) = if is_text { ("color", "#113") } else { ("background-color", "#ddf") }
  hack = each(Hack.all).css.replace("@", target.css).replace("%", property).replace("$", value)

  var files = files_of(rules)
  plain = pairs_of(project_of(files.map(each => each[..])))
  start = files[file].size
  files[file] += hack
  project = project_of(files.map(each => each[..]))
  known = pairs_of(project)

  // The hack's selector may show text on another rule's background, which covers the white page.
  others = known.filter(pair => pair.backgrounds.all(paint => {
    paint.span.sheet != file or paint.span.start < start
  }))

  for pair in plain {
    expect known.has(pair) or others.any(other => covers_page_of(project, pair, other))
  }
}

test "a lower limit on joined colors loses no pair without saying so" (rules: List<Rule>) {
  files = files_of(rules)
  project = project_of(files.map(file => file[..]))
  all = cascade.known_pairs(project, join_limit: 1_000)
  expect not all.shortfalls.by_limit.has(:joined)

  for join_limit in 0..3 {
    found = cascade.known_pairs(project, join_limit)
    expect found.shortfalls.by_limit.has(:joined) or all.pairs.all(pair => found.pairs.has(pair))
  }
}
