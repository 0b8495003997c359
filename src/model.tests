// Runs the whole command on generated stylesheets of grays, and judges the files that it leaves by
// the spec's rules. The arithmetic here is from the standards, and shares nothing with the program.
import server/scenarios { read_file, run_command, write_file }
import ./helpers { token_json }
import ./main

// These ranges put most pairs close to 4.5:1, on both sides of it.
type Ink = Int where 104 <= it <= 124
type Paper = Int where 238 <= it <= 255

data Rule { ink: Ink?, paper: Paper? }

fn light(gray: Int) -> F64 {
  share = F64(gray) / 255.0
  if share <= 0.04045 { share / 12.92 } else { ((share + 0.055) / 1.055).pow(2.4) }
}

fn ratio(ink: Int, paper: Int) -> F64 { (light(paper) + 0.05) / (light(ink) + 0.05) }
fn distance(a: Int, b: Int) -> F64 { 116.0 * (light(a).cbrt() - light(b).cbrt()).abs() }
fn hex(gray: Int) -> Text { "#" + gray.hex(2).repeat(3) }

fn css(selector: Str, rule: Rule) -> Text {
  ink = if rule.ink is some(gray) { hex(gray) } else { "inherit" }
  paper = if rule.paper is some(gray) { hex(gray) } else { "none" }
  "{selector} \{ color: {ink} ; background: {paper} }\n"
}

// The gray that a word of the output stands for. It's the old one, or a close token of this
// purpose.
fn judged(word: Str, before: Int, purpose: Str, tokens: [Int]) -> Int {
  if word == hex(before) { return before }

  after = tokens.first_where(gray => word == "var(--{purpose}{gray})")
    else panic("{word} isn't a {purpose} token")
  if distance(before, after) > 3.001 { panic("{word} is too far from {hex(before)}") }
  after
}

test "purpose, distance and contrast hold in the files that are written" (
  page_ink: Ink,
  body_paper: Paper?,
  rules: List<Rule>,
  inks: List<Ink>,
  papers: List<Paper>,
) with scenarios {
  page_paper = body_paper else 255  // A browser's page is white.
  texts = Set.of(inks.map(gray => Int(gray))).keys()
  backgrounds = Set.of(papers.map(gray => Int(gray))).keys()
  entries = texts.map(gray => "text{gray} text {hex(gray)}")
    + backgrounds.map(gray => "background{gray} background {hex(gray)}")
    + ["decoy border {hex(page_ink)}"]

  var source = css("body", Rule { ink: page_ink, paper: body_paper })
  for position, rule in rules { source += css(".c{position}", rule) }

  scenarios.run(main.main, autostart: false, () => {
    write_file("tokens.json", token_json(entries.map(entry => entry[..])))
    write_file("a.css", source)
    expect run_command("apply tokens.json a.css").exit_code == 0

    written = read_file("a.css") else panic("it's there")
    lines = written.lines().map(line => line.words().list())
    new_page_ink = judged(lines[0][3], page_ink, "text", texts)
    new_page_paper =
      body_paper.map(gray => judged(lines[0][6], gray, "background", backgrounds)) else page_paper
    expect ratio(new_page_ink, new_page_paper) >= min(ratio(page_ink, page_paper), 4.5) - 1e-6

    for position, rule in rules {
      words = lines[position + 1]
      ink = rule.ink.map(gray => judged(words[3], gray, "text", texts)) else new_page_ink
      paper = rule.paper.map(gray => judged(words[6], gray, "background", backgrounds))
        else new_page_paper
      before = ratio(rule.ink else page_ink, rule.paper else page_paper)
      expect ratio(ink, paper) >= min(before, 4.5) - 1e-6

      // A text color that stays has no close token that would keep it readable.
      if rule.ink is some(gray) and words[3] == hex(gray) {
        expect not texts.any(token => distance(gray, token) < 2.999 and ratio(token, paper) > 4.501)
      }
    }

    expect run_command("apply tokens.json a.css").exit_code == 0
    expect read_file("a.css") == written
  })
}

// On the card's gray, the inherited text is from about 1.1 to 3.4.
type Faint = Int where 128 <= it <= 200
type Pale = Int where 208 <= it <= 250
type Target = Int where 120 <= it <= 255

test "faint inherited text stops an assignment just if it would go under 1.5" (
  ink: Faint,
  paper: Pale,
  target: Target,
  is_in_variable: Bool,
) with scenarios {
  card: Str = if is_in_variable { "var(--card); --card: PAPER" } else { "PAPER" }
  source = "body \{ color: INK } .card \{ background: {card} }"

  scenarios.run(main.main, autostart: false, () => {
    write_file("tokens.json", token_json(["panel background {hex(target)} for {hex(paper)}"]))
    write_file("a.css", source.replace("INK", hex(ink)).replace("PAPER", hex(paper)))
    expect run_command("apply --variables tokens.json a.css").exit_code == 0

    (before, after) = (ratio(ink, paper), max(ratio(ink, target), ratio(target, ink)))
    least = if before >= 3.0 { min(before, 4.5) } else if before >= 1.5 { 1.5 } else { 1.0 }
    written = read_file("a.css") else panic("it's there")
    expect written.contains("var(--panel)") == (after >= least)
  })
}

// Ways to restyle .card, and to select something inside it.
table Restyling | css: Str {
  class         | ".card.selected"
  attribute     | "[aria-selected=true].card"
  id            | "#first.card"
  tag           | "section.card"
  listed        | ".card:is(.open, .picked)"
  theme         | "[data-theme=dark] .card"
  parent        | ".sidebar > .card:hover"
}

table Inside     | css: Str {
  descendant     | ".card p"
  child          | ".card > p"
  deep           | ".card ul a"
  pseudo_element | ".card::after"
}

test "text stays readable however its component is restyled" (
  restyling: Restyling,
  inside: Inside,
  is_inherited: Bool,
  grays: (Ink, Paper),
  tokens: (Ink, Paper),
) with scenarios {
  (ink, paper) = grays
  var outer = Rule { ink: none, paper }, inner = Rule { ink, paper: none }
  if is_inherited { swap(edit outer, edit inner) }

  scenarios.run(main.main, autostart: false, () => {
    text = "text{tokens.0} text {hex(tokens.0)}"
    background = "background{tokens.1} background {hex(tokens.1)}"
    write_file("tokens.json", token_json([text, background]))
    write_file("a.css", css(restyling.css, outer) + css(inside.css, inner))
    expect run_command("apply tokens.json a.css").exit_code == 0

    written = read_file("a.css") else panic("it's there")
    blocks = written.lines().map(line => line.words().list().reversed())
    new_ink = judged(blocks[if is_inherited { 0 } else { 1 }][4], ink, "text", [tokens.0])
    new_paper = judged(blocks[if is_inherited { 1 } else { 0 }][1], paper, "background", [tokens.1])
    expect ratio(new_ink, new_paper) >= min(ratio(ink, paper), 4.5) - 1e-6
  })
}

type File = Int where 0 <= it <= 2

// A rule may give --fg a gray or var(--a), and --a a gray. The same goes for --bg and --b.
type InkSource = gray(Ink) | inner
type PaperSource = gray(Paper) | inner
data Theme { file: File, fg: InkSource?, a: Ink?, bg: PaperSource?, b: Paper? }
type Themes = List<Theme> where it.size <= 4

// One definition. It's var(--a) or var(--b) if it has no gray.
data Defined { theme: Size, file: File, name: Text, gray: Int? }

fn definitions_of(themes: [Theme]) -> List<Defined> {
  var all = List<Defined>()
  for theme, Theme { file, fg, a, bg, b } in themes {
    if fg is some(source) {
      all.push(Defined {
        theme,
        file,
        name: "fg",
        gray: if source is :gray(ink) { Int(ink) } else { none },
      })
    }

    if bg is some(source) {
      all.push(Defined {
        theme,
        file,
        name: "bg",
        gray: if source is :gray(paper) { Int(paper) } else { none },
      })
    }

    if a is some(gray) { all.push(Defined { theme, file, name: "a", gray }) }
    if b is some(gray) { all.push(Defined { theme, file, name: "b", gray }) }
  }

  all
}

// Each list of definitions that leads from `outer` to this one's gray.
fn ways_to(end: Defined, outer: Str, all: [Defined]) -> List<List<Defined>> {
  if end.name == outer { return [[end]] }
  all
    .filter(each => each.name == outer and each.gray is none)
    .map(each => List.filled(1, each) + [end])
}

// Two themes are mixed if each defines both variables, and each gives one of the colors.
fn are_mixed(text: Defined, background: Defined, all: [Defined]) -> Bool {
  text.theme != background.theme
    and all.any(each => each.theme == text.theme and each.name == background.name)
    and all.any(each => each.theme == background.theme and each.name == text.name)
}

// As README.md says, the same two variables have to keep them apart whichever way they come.
fn are_paired(text: Defined, background: Defined, all: [Defined]) -> Bool {
  (texts, backgrounds) = (ways_to(text, "fg", all), ways_to(background, "bg", all))
  for one in 0..texts[0].size {
    for other in 0..backgrounds[0].size {
      if texts.all(own => backgrounds.all(others => are_mixed(own[one], others[other], all))) {
        return false
      }
    }
  }

  true
}

test "colors in variables take a token just if their themes' pairs hold after each save" (
  base: (File, Ink, Paper),
  more: Themes,
  tokens: (Ink, Paper),
) with scenarios {
  first = Theme { file: base.0, fg: :inner, a: base.1, bg: :inner, b: base.2 }
  themes = [first] + more
  all = definitions_of(themes)
  var files = List<Text>.filled(3, "")
  files[base.0] = "p \{ color: var(--fg); background: var(--bg) }\n"
  for n, theme in themes {
    lines = all.filter(each => each.theme == n).map(each => {
      value: Text = each.gray.map(gray => hex(gray))
        else if each.name == "fg" { "var(--a)" } else { "var(--b)" }
      "--{each.name}: {value} /*{n}{each.name}*/;\n"
    })

    files[theme.file] += ".t{n} \{\n{lines.join("")}}\n"
  }

  scenarios.run(main.main, autostart: false, () => {
    text = "text{tokens.0} text {hex(tokens.0)}"
    background = "background{tokens.1} background {hex(tokens.1)}"
    write_file("tokens.json", token_json([text, background]))
    for n, css in files { write_file("{n}.css", css) }
    expect run_command("apply --variables tokens.json 0.css 1.css 2.css").exit_code == 0

    grays = all.filter(each => each.gray is not none)
    before = grays.map(each => each.gray else panic("it has one"))
    is_text = grays.map(each => each.name is "fg" | "a")
    offered = is_text.map(is_ink => if is_ink { Int(tokens.0) } else { Int(tokens.1) })
    after = List.filled_by(grays.size, n => {
      written = read_file("{grays[n].file}.css") else panic("it's there")
      word = written.cut_text(" /*{grays[n].theme}{grays[n].name}*/").0.cut_last(' ').1
        else panic("it has a value")
      judged(word, before[n], if is_text[n] { "text" } else { "background" }, [offered[n]])
    })

    var pairs = List<(Size, Size)>()
    for ink in 0..grays.size {
      for paper in 0..grays.size {
        if is_text[ink] and not is_text[paper] and are_paired(grays[ink], grays[paper], all) {
          pairs.push((ink, paper))
        }
      }
    }

    expect holds_after_each_save(pairs, grays, after)

    // A gray that stays has no close token that would keep its pairs.
    for n in 0..grays.size {
      if after[n] == offered[n] or distance(before[n], offered[n]) > 2.999 { continue }

      var bolder = copy after
      bolder[n] = offered[n]
      expect not holds_after_each_save(pairs, grays, bolder)
    }
  })
}

fn holds_after_each_save(pairs: [(Size, Size)], grays: [Defined], after: [Int]) -> Bool {
  before = grays.map(each => each.gray else panic("it has one"))
  [0, 1, 2].all(last_saved => {
    now = List.filled_by(grays.size, n => if grays[n].file <= last_saved {
      after[n]
    } else {
      before[n]
    })

    pairs.all(
      ((ink, paper)) => ratio(now[ink], now[paper])
        >= min(ratio(before[ink], before[paper]), 4.5) - 1e-6
    )
  })
}
