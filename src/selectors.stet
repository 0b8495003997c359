// Reads selectors, and writes nested ones out in full.
import ./stylesheet { Run, Stylesheet }

// One element that a selector mentions. `parts` are such as "a", ".card" and ":hover". What's asked
// of an earlier sibling is a part too, as in "+.card". A pseudo-element is a step of its own, as a
// child of its element.
pub data Step { parts: List<Text> = [], is_child: Bool = false }

// The numbers of ids, classes and types.
pub type Specificity = (Int, Int, Int)

// The steps go from the outermost ancestor to the element that's styled. `specificity` is none if
// it depends on other selectors, as with :is().
pub data Selector { steps: List<Step>, specificity: Specificity? }

// Nested lists multiply, so a few lines can stand for more selectors than fit in memory.
const max_nesting = 64
const max_nested_parts = 10_000

// Returns each block's selectors. An at-rule has those of the block around it, if there is one.
pub fn of_blocks(sheet: Stylesheet) -> List<List<Selector>> {
  var lists = List<List<Selector>>(), depths = List<Int>()
  for block in sheet.blocks {
    depth = if block.parent is some(parent) { depths[parent] + 1 } else { 1 }
    if depth > max_nesting { fail too_nested(sheet, block.prelude) }
    depths.push(depth)

    outer: List<Selector> = if block.parent is some(parent) { copy lists[parent] } else { [] }
    lists.push(if block.at_rule is none { parse_list(sheet, block.prelude, outer) } else { outer })
  }

  lists
}

fn too_nested(sheet: Stylesheet, prelude: Run) -> stylesheet.Refused {
  sheet.refusal(sheet.pieces[prelude.first].start, "this rule has too much nesting to follow")
}

fn parse_list(sheet: Stylesheet, prelude: Run, outer: [Selector]) -> List<Selector> {
  runs = split_at_commas(sheet, prelude)
  if outer.is_empty() { return runs.map(run => parse(sheet, run, none)) }

  var list = List<Selector>(), parts = 0
  for run in runs {
    for parent in outer {
      parts += run.end - run.first + max(ampersands(sheet, run), 1) * parent.part_count()
      if parts > max_nested_parts { fail too_nested(sheet, prelude) }

      var nested = parse(sheet, run, parent)
      if outer.size > 1 { nested.specificity = none }  // CSS takes the highest in the list.
      list.push(nested)
    }
  }

  list
}

fn Selector.part_count(self) -> Int { @steps.sum(step => step.parts.size + 1) }

fn split_at_commas(sheet: Stylesheet, list: Run) -> List<Run> {
  var runs = List<Run>(), first = list.first
  for piece in sheet.outermost(list) {
    if not sheet.has_at(piece, ",") { continue }
    runs.push(Run { first, end: piece })
    first = piece + 1
  }

  runs.push(Run { first, end: list.end })
  runs.filter(run => run.first < run.end)
}

fn ampersands(sheet: Stylesheet, run: Run) -> Int {
  sheet.outermost(run).count(piece => sheet.has_at(piece, "&"))
}

fn parse(sheet: Stylesheet, run: Run, parent: read Selector?) -> Selector {
  var selector = Selector { steps: [Step {}], specificity: (0, 0, 0) }
  var combinator: u8? = none, prefix = ""
  if parent is some(outer) and ampersands(sheet, run) == 0 {
    selector.add_parent(outer)
    combinator = ' '
  }

  for piece in sheet.outermost(run) {
    if piece > run.first and sheet.pieces[piece].follows_space { combinator = combinator else ' ' }

    text = sheet.tidy(sheet.group(piece))
    if text is ">" | "+" | "~" {
      combinator = text[0]
      continue
    }

    if combinator.take() is some(kind) { selector.combine(kind) }
    match text {
      "." | ":" => prefix.add(text)
      "*" => {}
      "&" => if parent is some(outer) { selector.add_parent(outer) }
      else => selector.add_part(replace(edit prefix, "") + text)
    }
  }

  selector.name_root()
  selector
}

// The body's only ancestor is html, whether or not a selector calls it that.
fn Selector.name_root(edit self) {
  if @steps is [_, second, ..] and second.parts.has("body") {
    _ = @steps[0].parts.push_unique("html")
  }
}

fn Selector.subject(self) -> edit Step { @steps[@steps.size - 1] }

fn Selector.combine(edit self, combinator: u8) {
  if combinator is ' ' | '>' { return @steps.push(Step { is_child: combinator == '>' }) }

  edit step = @subject()
  step.parts = step.parts.map(part => "{Char(combinator)}{part}")
  step.parts.push("{Char(combinator)}")
}

fn Selector.add_parent(edit self, parent: Selector) {
  @subject().parts.extend(parent.steps[0].parts)
  @steps.extend(parent.steps[1..])
  @add_specificity(parent.specificity)
}

fn Selector.add_part(edit self, written: Str) {
  keeps_case = written.get(0) is some('.' | '#' | '[') or written.has('(')
  var part: Text = if keeps_case { written } else { written.lower_ascii() }
  if part is ":before" | ":after" | ":first-line" | ":first-letter" { part = ":{part}" }
  if part.starts_with("[") { part = part.replace("\"", "").replace("'", "") }
  @add_specificity(specificity_of(part))

  if part.starts_with("::") { @combine('>') }
  @subject().parts.push(if part == ":root" { "html" } else { part })
}

fn specificity_of(part: Str) -> Specificity? {
  if part.starts_with(":") and part.has('(') { return none }
  if part.starts_with("::") { return (0, 0, 1) }

  match part[0] {
    '#' => (1, 0, 0)
    '.' | '[' | ':' => (0, 1, 0)
    else => (0, 0, 1)
  }
}

fn Selector.add_specificity(edit self, more: Specificity?) {
  @specificity = match (@specificity, more) {
    (some(a), some(b)) => (a.0 + b.0, a.1 + b.1, a.2 + b.2)
    else => none
  }
}

// Whether this styles the root element, whose font size is what 1rem means.
pub fn Selector.styles_root(self) -> Bool {
  @steps is [only] and (only.parts.is_empty() or only.parts.has("html"))
}
