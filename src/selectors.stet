// Reads selectors, and writes out in full those that are nested or have alternatives.
import ./combinations
import ./shortfalls { Limit }
import ./stylesheet { Run, Stylesheet }
import ./lexer

// One element that a selector mentions. `parts` are such as "a", ".card" and ":hover". What's asked
// of an earlier sibling is a part too, as in "+.card". A pseudo-element is a step of its own, as a
// child of its element. `choices` has one entry for each :is() or :where().
pub data Step { parts: List<Text> = [], choices: List<Alternatives> = [], is_child: Bool = false }

// These have no choices of their own.
pub type Alternatives = List<Selector>

// The numbers of ids, classes and types.
pub type Specificity = (Int, Int, Int)

// The steps go from the outermost ancestor to the element that's styled. `specificity` is none if
// it depends on other selectors, as with :not(). If it's the root of an @scope, :scope stands for
// it. `cut_by` has the limits that were passed as its own lists were read.
pub data Selector {
  steps: List<Step>,
  specificity: Specificity?,
  is_scope_root: Bool = false,
  cut_by: List<Limit> = [],
}

// Nested lists multiply, so a few lines can stand for more selectors than fit in memory.
const max_nesting = 64
const max_nested_parts = 10_000

// Returns each block's selectors. An @scope has its roots, and any other at-rule has those of the
// block around it, if there is one.
pub fn of_blocks(sheet: Stylesheet) -> List<List<Selector>> {
  var lists = List<List<Selector>>(), depths = List<Int>()
  for block in sheet.blocks {
    depth = if block.parent is some(parent) { depths[parent] + 1 } else { 1 }
    if depth > max_nesting { fail too_nested(sheet, block.prelude) }
    depths.push(depth)

    outer: List<Selector> = if block.parent is some(parent) { copy lists[parent] } else { [] }
    lists.push(match block.at_rule {
      none => parse_list(sheet, block.prelude, outer)
      some("@scope") => scope_roots(sheet, block.prelude, outer)
      else => outer
    })
  }

  lists
}

// They add nothing to the specificity of the rules inside. If none is given, the markup decides.
fn scope_roots(sheet: Stylesheet, prelude: Run, outer: [Selector]) -> List<Selector> {
  bracket = prelude.first + 1
  if not sheet.has_at(bracket, "(") { return copy outer }

  parse_list(sheet, sheet.inside(bracket), outer)
    .map(root => Selector { ..root, specificity: (0, 0, 0), is_scope_root: true })
}

fn too_nested(sheet: Stylesheet, prelude: Run) -> stylesheet.Refused {
  sheet.refusal(sheet.pieces[prelude.first].start, "this rule has too much nesting to follow")
}

fn parse_list(sheet: Stylesheet, prelude: Run, outer: [Selector]) -> List<Selector> {
  runs = sheet.split_at_commas(prelude)
  if outer.is_empty() { return runs.map(run => parse(sheet, run, none)) }

  var list = List<Selector>(), parts = 0
  for run in runs {
    for parent in outer {
      parts += run.end - run.first + max(parent_count(sheet, run, parent), 1) * parent.part_count()
      if parts > max_nested_parts { fail too_nested(sheet, prelude) }

      var nested = parse(sheet, run, parent)
      if outer.size > 1 { nested.specificity = none }  // CSS takes the highest in the list.
      list.push(nested)
    }
  }

  list
}

fn Selector.part_count(self) -> Int {
  @steps.sum(
    step => step.parts.size + 1 + step.choices.sum(choice => choice.sum(each => each.part_count()))
  )
}

fn opens_choice(sheet: Stylesheet, piece: Size) -> Bool {
  sheet.has_at(piece, "is(") or sheet.has_at(piece, "where(")
}

fn names_parent(sheet: Stylesheet, piece: Size, parent: read Selector?) -> Bool {
  outer = parent else return false
  sheet.has_at(piece, "&")
    or (outer.is_scope_root and sheet.has_at(piece, "scope") and sheet.has_at(piece - 1, ":"))
}

fn parent_count(sheet: Stylesheet, run: Run, parent: read Selector?) -> Int {
  var count = 0
  for piece in run.first..run.end {
    if names_parent(sheet, piece, parent) { count += 1 }
  }

  count
}

// The text of a piece and of any bracket that it opens, in one spelling.
fn part_text(sheet: Stylesheet, piece: Size, parent: read Selector?) -> Text {
  if sheet.has_at(piece, "[") { return attribute_text(sheet, sheet.inside(piece)) }
  if sheet.pieces[piece].kind is not :function | :open { return sheet.name_at(piece) }

  // With & inside, as in :not(&), it means something else in each rule, so it's told by its place.
  inside = sheet.inside(piece)
  has_parent = parent_count(sheet, inside, parent) > 0
  argument = if has_parent { sheet.place(sheet.pieces[piece].start) } else { sheet.tidy(inside) }
  "{sheet.lower(piece)}{argument})"
}

// Writes [name=value] with no spaces or quotes, and any flag after the bracket.
fn attribute_text(sheet: Stylesheet, inside: Run) -> Text {
  var text = "[", value: Text? = none, flag = ""
  for piece in inside.first..inside.end {
    written = sheet.bytes(piece)
    if value is not none {
      flag += sheet.lower(piece)
    } else if not text.ends_with("=") {
      text += sheet.name_at(piece).lower_ascii()
    } else if sheet.pieces[piece].kind is :string {
      value = lexer.unescape(written[1..written.size - 1])
    } else {
      value = lexer.unescape(written)
    }
  }

  "{text}{value else ""}]{flag}"
}

// `depth` is the number of choices that the run is inside.
fn parse(sheet: Stylesheet, run: Run, parent: read Selector?, depth: Int = 0) -> Selector {
  var selector = Selector { steps: [Step {}], specificity: (0, 0, 0) }
  var combinator: u8? = none, prefix = ""
  if parent is some(outer) and depth == 0 and parent_count(sheet, run, parent) == 0 {
    selector.add_parent(outer)
    combinator = ' '
  }

  for piece in sheet.outermost(run) {
    if piece > run.first and sheet.pieces[piece].follows_space { combinator = combinator else ' ' }

    text = part_text(sheet, piece, parent)
    if text is ">" | "+" | "~" {
      combinator = text[0]
      continue
    }

    if combinator.take() is some(kind) { selector.combine(kind) }
    if prefix == ":" and opens_choice(sheet, piece) {
      if depth < Limit.list_depth.most {
        prefix.clear()
        selector.add_choice(sheet, piece, parent, depth)
        continue
      }

      _ = selector.cut_by.push_unique(:list_depth)
    }

    if parent is some(outer) and names_parent(sheet, piece, parent) {
      selector.add_parent(outer)
      if replace(edit prefix, "") == ":" { selector.add_specificity(specificity_of(":scope")) }
      continue
    }

    match text {
      "." | ":" => prefix.add(text)
      "*" | "&" => {}
      else => selector.add_part(replace(edit prefix, "") + text)
    }
  }

  selector
}

fn Selector.add_choice(
  edit self,
  sheet: Stylesheet,
  function: Size,
  parent: read Selector?,
  depth: Int,
) {
  inside = sheet.inside(function)
  var alternatives = List<Selector>(), highest: Specificity? = (0, 0, 0)
  for run in sheet.split_at_commas(inside) {
    alternative = parse(sheet, run, parent, depth + 1)
    highest = match (highest, alternative.specificity) {
      (some(a), some(b)) => if a > b { a } else { b }
      else => none
    }

    is_followed = alternative.steps.size == 1 or parent_count(sheet, run, parent) > 0
    alternatives.append(if is_followed { alternative.expanded() } else { [unknown(sheet, run)] })
    if is_followed {
      for limit in alternative.limits_passed() { _ = @cut_by.push_unique(limit) }
    }
  }

  if alternatives.is_empty() { alternatives.push(unknown(sheet, inside)) }
  @subject().choices.push(alternatives)
  if sheet.has_at(function, "is(") { @add_specificity(highest) }
}

// An alternative's ancestors could be anywhere among the selector's own, so one that has any stays
// a pseudo-class, which may or may not apply.
fn unknown(sheet: Stylesheet, alternative: Run) -> Selector {
  Selector { steps: [Step { parts: [":is({sheet.tidy(alternative)})"] }], specificity: none }
}

// The selectors without choices that this one stands for. They all have its specificity.
pub fn Selector.written_out(self) -> List<Selector> {
  var all = @expanded()
  for edit selector in all { selector.name_root() }
  all
}

// The same, except that the body's ancestor stays as it's written.
pub fn Selector.expanded(self) -> List<Selector> {
  combinations.of(@counts()).map(picks => @picked(picks))
}

fn Selector.counts(self) -> List<Size> {
  @steps.flat_map(step => step.choices.map(alternatives => alternatives.size))
}

// The limits that keep it from being written out in full.
pub fn Selector.limits_passed(self) -> List<Limit> {
  if combinations.are_all_made(@counts()) { @cut_by } else { @cut_by + [Limit.alternatives] }
}

// `picks` has the position of one alternative for each choice.
fn Selector.picked(self, picks: [Size]) -> Selector {
  var selector = Selector { steps: [], specificity: @specificity }, choice = 0
  for step in @steps {
    selector.steps.push(Step { is_child: step.is_child })
    for alternatives in step.choices {
      selector.add_steps(alternatives[picks[choice]].steps)
      choice += 1
    }

    selector.subject().parts.extend(step.parts)
  }

  selector
}

// The body's only ancestor is html, whether or not a selector calls it that. Likewise a child of
// html is the body, unless it has another tag or is a pseudo-element.
pub fn Selector.name_root(edit self) {
  if @steps is [root, child, ..] and child.is_child and root.parts.has("html") {
    has_type = child.parts.any(part => lexer.is_name_byte(part[0]) or part.starts_with("::"))
    if not has_type { @steps[1].parts.push("body") }
  }

  if @steps is [_, second, ..] and second.parts.has("body") {
    _ = @steps[0].parts.push_unique("html")
  }
}

fn Selector.subject(self) -> edit Step { @steps[@steps.size - 1] }

fn Selector.combine(edit self, combinator: u8) {
  if combinator is ' ' | '>' { return @steps.push(Step { is_child: combinator == '>' }) }

  @subject().ask_of_sibling(combinator)
  @subject().parts.push("{Char(combinator)}")
}

fn Step.ask_of_sibling(edit self, combinator: u8) {
  @parts = @parts.map(part => "{Char(combinator)}{part}")
  for edit alternatives in @choices {
    for edit alternative in alternatives { alternative.subject().ask_of_sibling(combinator) }
  }
}

fn Selector.add_parent(edit self, parent: Selector) {
  @add_steps(parent.steps)
  @add_specificity(parent.specificity)
}

// Asks that the subject match these steps too. Where both name its parent, that's one element.
// Their other ancestors could be anywhere among this selector's, and are put as near as they can
// be.
fn Selector.add_steps(edit self, steps: [Step]) {
  var own = @steps.size - 1, other = steps.size - 1
  loop {
    @steps[own].parts.extend(steps[other].parts)
    @steps[own].choices.extend(steps[other].choices)
    if not (@steps[own].is_child and steps[other].is_child) { break }
    own -= 1
    other -= 1
  }

  top = chain_start(@steps[..own + 1])
  @steps[top].is_child = steps[other].is_child
  @steps = @steps[..top] + steps[..other] + @steps[top..]
}

// Where the last chain of these steps starts. A chain's steps are each the child of the one before.
pub fn chain_start(steps: [Step]) -> Size {
  steps.find_last_where(step => not step.is_child) else 0
}

fn Selector.add_part(edit self, written: Str) {
  keeps_case = written.get(0) is some('.' | '#' | '[') or written.has('(')
  var part: Text = if keeps_case { written } else { written.lower_ascii() }
  if part is ":before" | ":after" | ":first-line" | ":first-letter" { part = ":{part}" }
  @add_specificity(specificity_of(part))

  if part.starts_with("::") { @combine('>') }
  @subject().parts.push(if part == ":root" { "html" } else { part })
}

fn specificity_of(part: Str) -> Specificity? {
  if part.starts_with(":") and part.has('(') { return none }
  if part.starts_with("::") { return (0, 0, 1) }

  match part[0] {
    '#' => (1, 0, 0)
    '.' | '[' | ':' => (0, 1, 0)
    else => (0, 0, 1)
  }
}

fn Selector.add_specificity(edit self, more: Specificity?) {
  @specificity = match (@specificity, more) {
    (some(a), some(b)) => (a.0 + b.0, a.1 + b.1, a.2 + b.2)
    else => none
  }
}

// If this is for a ::placeholder whose element isn't named, the same for each field that has one.
pub fn Selector.on_fields(self) -> List<Selector> {
  [.., field, last] = @steps else return []
  if field.parts.size + field.choices.size > 0 or not last.parts.has("::placeholder") { return [] }

  ["input", "textarea"].map(tag => {
    var named = copy self
    named.steps[@steps.size - 2].parts.push(tag)
    named
  })
}

// Whether this styles the root element, whose font size is what 1rem means.
pub fn Selector.styles_root(self) -> Bool {
  @expanded()
    .any(each => each.steps is [only] and (only.parts.is_empty() or only.parts.has("html")))
}
