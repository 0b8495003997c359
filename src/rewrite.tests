import tasks
import ./cascade
import ./helpers { project_of }
import ./length

const entries: List<Text> = ["ink text #333", "line border #ccc", "gap spacing 8px"]

fn rewritten(source: Str) -> Text {
  project = project_of([source], entries.map(entry => entry[..]))
  outcomes =
    plan.decide(project.palette, project.found.literals, cascade.known_pairs(project).pairs)
  apply(project, outcomes)[0].utf8_lossy()
}

test "only the values change" {
  before = "\u{feff}#333 /* #333 */ \{\r\n\tCOLOR : #343434/**/!important;background:url(#333)}"
  expect rewritten(before) == before.replace("#343434", "var(--ink)")
}

test "a replacement doesn't run into what's before it" {
  expect rewritten(`a{border:1px solid#ccc;margin:0-8px.5rem}`)
    == `a{border:1px solid var(--line);margin:0 calc(-1 * var(--gap)) var(--gap)}`
}

test "the check on the result sees a change to a selector, a comment or an address" {
  source = `#333 { a: url(#333) "#333" /* #333 */ } /* #333 */`
  sheet = stylesheet.parse("a.css", copy source.bytes)
  start = each(0, 14, 21, 30, 43)
  expect source[start..].starts_with("#333")

  contents = splice(source, [Edit { start, end: start + 4, text: copy "#444".bytes }])
  expect protected_parts(stylesheet.parse("a.css", contents)) != protected_parts(sheet)
}

// Text that looks like a value, in each place where it isn't one.
table Decoy | css: Str {
  selector  | `#333, [a="color: #333;"] { }`
  comment   | `/* a { color: #333 } */`
  address   | `background: url(data:a;color:#333;/*);`
  quoted    | `background: URL( "a);color:#333" );`
  string    | `content: '\';color:#333';`
  escape    | `.a\;color\:#333 { }`
  nested    | `color:hover #333 { }`
  prelude   | `@supports (color: #333) { }`
  custom    | `--a: { color: #333 };`
}

test "decoys stay as they are, and the values among them are replaced" (decoys: List<Decoy>) {
  parts = ["a \{"] + decoys.map(decoy => decoy.css) + ["}"]
  expect rewritten(parts.join("color:#333;")) == parts.join("color:var(--ink);")
}

test "a damaged stylesheet is refused or rewritten, with no panic or hang" (
  damage: List<(u8, u8?)>,
) {
  var source = concat([
    `@property --gap{} @media a{html>.b+c,d{color:rgb(51,51,51)!important;--e:var(--f,red);`,
    `&:hover{background:url(g) linear-gradient(#fff8,#eee);font:8px/1 "h"}margin:-8px/**/}}`,
  ])

  alphabet = "\{}();:,&>+*/\\\"'!#@.-8a "
  for (position, choice) in damage.first_items(4) {
    at = Int(position) % source.size
    if choice is some(byte) {
      source[at] = alphabet[Int(byte) % alphabet.size]
    } else {
      _ = source.remove(at)
    }
  }

  _ = tasks.isolated(
    limits: tasks.Limits { cpu: :total(5s), memory: 1 << 28 },
    () => rewritten(source.utf8_lossy()).size catch stylesheet.Refused(_) { 0 },
  )
}

test "a negative margin that becomes zero is still a length" {
  project = project_of([`a{margin:24px -1px}`], ["flush spacing 0"], `"size_distance": "2px"`)
  outcomes = plan.decide(project.palette, project.found.literals, [])
  expect apply(project, outcomes)[0].utf8_lossy() == `a{margin:24px var(--flush)}`
}

// The length that a browser makes of a value. A bare 0 is one, except inside calc().
fn as_length(css: Str) -> length.Pixels? {
  if css == "0" { return 0 }
  negated = css.strip_prefix("calc(-1 * ") else return length.parse(css, 16)
  -(try length.parse(negated.trim_suffix(")"), 16))
}

test "with its token's definition put in, a margin is a length near the old one" {
  token = each("0", "0px", "-0px", "0rem", "+1px", ".125rem", "2e0PX")
  margin = each("-2px", "-.0625rem", "1px", "+2px")
  project = project_of(["a\{margin:{margin}}"], ["gap spacing {token}"], `"size_distance": "2px"`)
  outcomes = plan.decide(project.palette, project.found.literals, [])
  after = apply(project, outcomes)[0].utf8_lossy()
  value = after.trim_prefix("a\{margin:").trim_suffix("}")
  expect value.contains("var(--gap)") and project.palette.definitions().contains("--gap: {token};")
  expect as_length(value.replace("var(--gap)", token)) is some(now)
    and as_length(margin) is some(was)
    and (now - was).abs() <= 2
}
