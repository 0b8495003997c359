// Runs the whole command on generated stylesheets of grays, and judges the files that it leaves by
// the spec's rules. The arithmetic here is from the standards, and shares nothing with the program.
import server/scenarios { read_file, run_command, write_file }
import ./helpers { token_json }
import ./main

// These ranges put most pairs close to 4.5:1, on both sides of it.
type Ink = Int where 104 <= it <= 124
type Paper = Int where 238 <= it <= 255

data Rule { ink: Ink?, paper: Paper? }

fn light(gray: Int) -> F64 {
  share = F64(gray) / 255.0
  if share <= 0.04045 { share / 12.92 } else { ((share + 0.055) / 1.055).pow(2.4) }
}

fn ratio(ink: Int, paper: Int) -> F64 { (light(paper) + 0.05) / (light(ink) + 0.05) }
fn distance(a: Int, b: Int) -> F64 { 116.0 * (light(a).cbrt() - light(b).cbrt()).abs() }
fn hex(gray: Int) -> Text { "#" + gray.hex(2).repeat(3) }

fn css(selector: Str, rule: Rule) -> Text {
  ink = if rule.ink is some(gray) { hex(gray) } else { "inherit" }
  paper = if rule.paper is some(gray) { hex(gray) } else { "none" }
  "{selector} \{ color: {ink} ; background: {paper} }\n"
}

// The gray that a word of the output stands for. It's the old one, or a close token of this
// purpose.
fn judged(word: Str, before: Int, purpose: Str, tokens: [Int]) -> Int {
  if word == hex(before) { return before }

  after = tokens.first_where(gray => word == "var(--{purpose}{gray})")
    else panic("{word} isn't a {purpose} token")
  if distance(before, after) > 3.001 { panic("{word} is too far from {hex(before)}") }
  after
}

test "purpose, distance and contrast hold in the files that are written" (
  page_ink: Ink,
  body_paper: Paper?,
  rules: List<Rule>,
  inks: List<Ink>,
  papers: List<Paper>,
) with scenarios {
  page_paper = body_paper else 255  // A browser's page is white.
  texts = Set.of(inks.map(gray => Int(gray))).keys()
  backgrounds = Set.of(papers.map(gray => Int(gray))).keys()
  entries = texts.map(gray => "text{gray} text {hex(gray)}")
    + backgrounds.map(gray => "background{gray} background {hex(gray)}")
    + ["decoy border {hex(page_ink)}"]

  var source = css("body", Rule { ink: page_ink, paper: body_paper })
  for position, rule in rules { source += css(".c{position}", rule) }

  scenarios.run(main.main, autostart: false, () => {
    write_file("tokens.json", token_json(entries.map(entry => entry[..])))
    write_file("a.css", source)
    expect run_command("apply tokens.json a.css").exit_code == 0

    written = read_file("a.css") else panic("it's there")
    lines = written.lines().map(line => line.words().list())
    new_page_ink = judged(lines[0][3], page_ink, "text", texts)
    new_page_paper =
      body_paper.map(gray => judged(lines[0][6], gray, "background", backgrounds)) else page_paper
    expect ratio(new_page_ink, new_page_paper) >= min(ratio(page_ink, page_paper), 4.5) - 1e-6

    for position, rule in rules {
      words = lines[position + 1]
      ink = rule.ink.map(gray => judged(words[3], gray, "text", texts)) else new_page_ink
      paper = rule.paper.map(gray => judged(words[6], gray, "background", backgrounds))
        else new_page_paper
      before = ratio(rule.ink else page_ink, rule.paper else page_paper)
      expect ratio(ink, paper) >= min(before, 4.5) - 1e-6

      // A text color that stays has no close token that would keep it readable.
      if rule.ink is some(gray) and words[3] == hex(gray) {
        expect not texts.any(token => distance(gray, token) < 2.999 and ratio(token, paper) > 4.501)
      }
    }

    expect run_command("apply tokens.json a.css").exit_code == 0
    expect read_file("a.css") == written
  })
}

// Ways to restyle .card, and to select something inside it.
table Restyling | css: Str {
  class         | ".card.selected"
  attribute     | "[aria-selected=true].card"
  id            | "#first.card"
  tag           | "section.card"
  listed        | ".card:is(.open, .picked)"
  theme         | "[data-theme=dark] .card"
  parent        | ".sidebar > .card:hover"
}

table Inside     | css: Str {
  descendant     | ".card p"
  child          | ".card > p"
  deep           | ".card ul a"
  pseudo_element | ".card::after"
}

test "text stays readable however its component is restyled" (
  restyling: Restyling,
  inside: Inside,
  is_inherited: Bool,
  grays: (Ink, Paper),
  tokens: (Ink, Paper),
) with scenarios {
  (ink, paper) = grays
  var outer = Rule { ink: none, paper }, inner = Rule { ink, paper: none }
  if is_inherited { swap(edit outer, edit inner) }

  scenarios.run(main.main, autostart: false, () => {
    text = "text{tokens.0} text {hex(tokens.0)}"
    background = "background{tokens.1} background {hex(tokens.1)}"
    write_file("tokens.json", token_json([text, background]))
    write_file("a.css", css(restyling.css, outer) + css(inside.css, inner))
    expect run_command("apply tokens.json a.css").exit_code == 0

    written = read_file("a.css") else panic("it's there")
    blocks = written.lines().map(line => line.words().list().reversed())
    new_ink = judged(blocks[if is_inherited { 0 } else { 1 }][4], ink, "text", [tokens.0])
    new_paper = judged(blocks[if is_inherited { 1 } else { 0 }][1], paper, "background", [tokens.1])
    expect ratio(new_ink, new_paper) >= min(ratio(ink, paper), 4.5) - 1e-6
  })
}
