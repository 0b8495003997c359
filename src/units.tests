// Runs the whole command under several root font sizes, and judges what becomes of px and rem.
import server/scenarios { CommandResult, read_file, run_command, write_file }
import ./helpers { token_json }
import ./main
import ./runs { expect_run, with_site }

test "px and rem are two kinds where a media query changes 1rem" with scenarios {
  source = """
    @media (min-width: 60em) \{ html \{ font-size: 20px } }
    .a \{ margin: 16px 1.0625rem 1.5rem 24px }
    """
  report = """
    Replaced:
      a.css:2:19 1.0625rem -> var(--small), 1px away
      a.css:2:36 24px -> var(--large), exact

    Skipped:
      a.css:1:46 20px: it sets the size of 1rem

    Missing from the palette:
      \{"name": "spacing-16px", "purpose": "spacing", "value": "16px"}
        is close to 1 use. The nearest token is --large, 8px away.
        16px at a.css:2:14
      \{"name": "spacing-1_5rem", "purpose": "spacing", "value": "1.5rem"}
        is close to 1 use. The nearest token is --small, 8px away.
        1.5rem at a.css:2:29

    Replaced 2 values. Kept for contrast: 0. No close token: 2. Skipped: 1.
    """
  entries = ["small spacing 1rem", "large spacing 24px"]
  expect_run(entries, [("a.css", source)], report, settings: `"root_font_size": "16px"`)
}

test "px and rem replace each other where 1rem is always what the token file says" with scenarios {
  source = """
    html \{ font-size: 62.5% }
    .a \{ margin: 10px 2.4rem }
    """
  report = """
    Replaced:
      a.css:2:14 10px -> var(--small), exact
      a.css:2:19 2.4rem -> var(--large), exact

    Replaced 2 values. Kept for contrast: 0. No close token: 0. Skipped: 0.
    """
  entries = ["small spacing 1rem", "large spacing 24px"]
  expect_run(entries, [("a.css", source)], report, settings: `"root_font_size": "10px"`)
}

table RootSize | css: Str                            | pixels: Int? {
  usual        | "font-size: 16px"                   | some(16)
  whole        | "font-size: 100%"                   | some(16)
  inherited    | "font: inherit"                     | some(16)
  small        | "font-size: 10PX !important"        | some(10)
  share        | "font-size: 62.5%"                  | some(10)
  in_em        | "font: bold .625em/16px Medium"     | some(10)
  in_rem       | "font-size: 0.625rem"               | some(10)
  in_points    | "font-size: 7.5pt"                  | some(10)
  large        | "font-size: 20px"                   | some(20)
  fluid        | "font-size: clamp(10px, 1vw, 16px)" | none
  variable     | "font: var(--font)"                 | none
  keyword      | "font-size: large"                  | none
}

// The declaration goes at the $.
table Place | css: Str                              | is_conditional: Bool {
  html      | `html { $ }`                          | false
  listed    | `html.a, :where(:root) { $ }`         | false
  layered   | `@layer base { :root { $ } }`         | false
  query     | `@media (width > 9em) { html { $ } }` | true
  nested    | `html { @supports (a: b) { $ } }`     | true
  theme     | `:root[data-large] { $ }`             | true
}

type Roots = List<(Place, RootSize)> where it.size <= 3

fn varies(roots: Roots, given: Int) -> Bool {
  roots.any(((_, size)) => size.pixels != given)
    or (given != 16 and not roots.is_empty() and roots.all(((place, _)) => place.is_conditional))
}

fn report_on(source: Str, entries: [Str], given: Int) -> Text {
  write_file("tokens.json", token_json(entries, "\"root_font_size\": \"{given}px\""))
  write_file("a.css", source)
  run_command("apply tokens.json a.css").stdout
}

test "px and rem are one kind just if 1rem doesn't vary" (roots: Roots, is_small: Bool)
    with scenarios {
  given = if is_small { 10 } else { 16 }
  is_one_kind = not varies(roots, given)
  root = roots.map(((place, size)) => place.css.replace("$", size.css)).join("\n")
  scenarios.run(main.main, autostart: false, () => {
    sizes: List<Text> = ["{given * 3 / 2}px", "1.5rem"]
    for at, value in sizes {
      other = sizes[1 - at]
      both = "{root} a \{ margin: {value} -{other} }"
      replaced = report_on(both, ["gap spacing {value}"], given)
      expect replaced.contains(" {value} -> var(--gap), exact")
      expect replaced.contains(" -{other} -> ") == is_one_kind

      missing = report_on(both, ["far spacing 9{value}"], given)
      expect missing.contains("\"value\": \"{sizes[0]}\"")
      expect missing.contains(`"value": "1.5rem"`) == not is_one_kind
      expect missing.count("The nearest token is --far") == 1
      expect missing.contains("no token of this kind") == not is_one_kind

      // Through this definition, the token would bring the other unit.
      redefined = report_on("{both} b \{ --gap: {other} }", ["gap spacing {value}"], given)
      expect redefined.contains(" -> ") == is_one_kind
    }
  })
}

test "any stylesheet of the run can make 1rem vary for the others" {
  other = each(`html { font-size: 20px }`, `@media print { html { font-size: 10px } }`)
  source = `html { font-size: 10px } a { margin: 10px }`
  project = helpers.project_of([source, other], ["gap spacing 1rem"], `"root_font_size": "10px"`)
  expect project.palette.candidates(:spacing, project.found.literals[0].value) == []
}

test "a token that's a bare 0 is of both kinds" {
  source = `html { font-size: 2vw } a { margin: 1px .0625rem; --flush: 0px }`
  settings = `"root_font_size": "16px", "size_distance": "1px"`
  project = helpers.project_of([source], ["flush spacing 0"], settings)
  expect project.found.literals.map(each => project.palette.candidates(:spacing, each.value))
    == [[0], [0]]
}

test "where 1rem varies, an assigned size only gets its token, and only in that token's unit" {
  source = `html { font-size: 2vw } a { margin: 20px 1.25rem }`
  (own, expected) = each(("16px", "ours, "), ("1rem", ", ours"), ("0", "ours, ours"))
  entries: List<Str> = ["px spacing 20px", "rem spacing 1.25rem"]
  ours = "ours spacing {own} for {each("20px", "1.25rem")}"
  project = helpers.project_of([source], entries + [ours[..]], `"root_font_size": "16px"`)
  names = project.found.literals.map(literal => {
    project.palette.candidates(:spacing, literal.value)
      .map(at => project.palette.tokens[at].name)
      .join(" ")
  })

  expect names.join(", ") == expected
}

test "another root font size has to be given, or no file is changed" with scenarios {
  (text, root) = (`p { color: #333 }`, `html { font-size: 62.5% }`)
  with_site(["ink text #333333"], [("a.css", text), ("b.css", root)], () => {
    stderr =
      "retoken: b.css:1:19: 1rem may not be 16px here, so give root_font_size in the token file\n"
    expect run_command("apply tokens.json a.css b.css") == CommandResult { exit_code: 2, stderr }
    expect read_file("a.css") == text and read_file("b.css") == root
  })
}
