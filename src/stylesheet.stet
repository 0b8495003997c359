// A stylesheet's blocks and declarations, as positions in its unchanged bytes.
import ./lexer { Piece }

// The pieces from `first` up to `end`.
pub data Run { first: Size, end: Size }

// `at_rule` is a name such as "@media", or none if the prelude is a list of selectors. `is_style`
// says that the block's declarations style elements. Elsewhere, as in @font-face, var() doesn't
// work.
pub data Block { parent: Size?, prelude: Run, at_rule: Text?, is_style: Bool }

// `property` is in lower case, unless it's a custom property. `value` leaves out !important.
pub data Declaration { block: Size, property: Text, value: Run, is_important: Bool }

pub data Stylesheet {
  name: Text,
  source: List<u8>,
  pieces: List<Piece>,
  line_starts: List<Size>,
  blocks: List<Block> = [],
  declarations: List<Declaration> = [],
}

// A stylesheet that can't be worked on. The message starts with the file and the line.
pub data Refused { message: Text }

const grouping_rules: List<Text> = [
  "@media",
  "@supports",
  "@container",
  "@layer",
  "@scope",
  "@starting-style",
  "@keyframes",
  "@-webkit-keyframes",
]

pub fn parse(name: Str, take source: List<u8>) -> Stylesheet {
  claim if succeeds { result.name == name and result.source == old source }

  var line_starts: List<Size> = [0]
  for offset, byte in source {
    if byte == '\n' { line_starts.push(offset + 1) }
  }

  var sheet = Stylesheet { name, source, pieces: [], line_starts }
  sheet.pieces = lexer.split(sheet.source) catch e { fail sheet.refusal(e.offset, e.fault.message) }
  sheet.read_statements()
  sheet
}

fn Stylesheet.read_statements(edit self) {
  var at: Size = 0, block: Size? = none
  while at < @pieces.size {
    statement = Run { first: at, end: @statement_end(at) }
    closer = if statement.end < @pieces.size { @bytes(statement.end)[0] } else { ';' }
    if closer == '{' {
      @add_block(block, statement)
      block = @blocks.size - 1
    } else if block is some(current) {
      @add_declaration(current, statement)
      if closer == '}' { block = @blocks[current].parent }
    }

    at = statement.end + 1
  }
}

// Finds the semicolon or brace that ends a statement. A custom property's value may hold braces.
fn Stylesheet.statement_end(self, first: Size) -> Size {
  is_custom = @bytes(first).starts_with("--") and @has_at(first + 1, ":")
  var at = first
  while at < @pieces.size {
    if @has_at(at, ";") or @has_at(at, "}") or (@has_at(at, "\{") and not is_custom) { break }
    at = @pieces[at].next
  }

  at
}

fn Stylesheet.add_block(edit self, parent: Size?, prelude: Run) {
  is_at_rule = @pieces[prelude.first].kind is :at_word
  at_rule: Text? = if is_at_rule { @lower(prelude.first) } else { none }
  is_style = (parent is not some(outer) or @blocks[outer].is_style)
    and (at_rule is not some(name) or grouping_rules.has(name))
  @blocks.push(Block { parent, prelude, at_rule, is_style })
}

// Anything that isn't a name, a colon and a value is passed over, as it is by a browser. Only a
// custom property's value may be empty.
fn Stylesheet.add_declaration(edit self, block: Size, statement: Run) {
  Run { first, end } = statement
  if end - first < 2 or @pieces[first].kind is not :word or not @has_at(first + 1, ":") { return }

  is_custom = @bytes(first).starts_with("--")
  if end - first == 2 and not is_custom { return }

  is_important = @has_at(end - 2, "!") and @has_at(end - 1, "important")
  property = if is_custom { @name_at(first) } else { @lower(first) }
  value = Run { first: first + 2, end: if is_important { end - 2 } else { end } }
  @declarations.push(Declaration { block, property, value, is_important })
}

// The custom property that a declaration gives a value, which @property does by `initial-value`.
pub fn Stylesheet.variable_set_by(self, declaration: Declaration) -> Text? {
  if declaration.property.starts_with("--") { return declaration.property }

  block = @blocks[declaration.block]
  is_initial = declaration.property == "initial-value" and block.at_rule == "@property"
  if is_initial { @name_at(block.prelude.first + 1) } else { none }
}

pub fn Stylesheet.bytes(self, piece: Size) -> [u8] {
  @source[@pieces[piece].start..@pieces[piece].end]
}

pub fn Stylesheet.text(self, piece: Size) -> Text { @bytes(piece).utf8_lossy() }
pub fn Stylesheet.lower(self, piece: Size) -> Text { @text(piece).lower_ascii() }

// A name's text, the same however it's spelled. Only punctuation is escaped, each by a backslash.
pub fn Stylesheet.name_at(self, piece: Size) -> Text {
  (written, kind) = (@bytes(piece), @pieces[piece].kind)
  if kind is not :word | :hash or (written.is_ascii() and not written.has('\\')) {
    return @text(piece)
  }

  var name: Text = if kind is :hash { "#" } else { "" }
  unescaped = lexer.unescape(written[name.size..])
  for char in unescaped.chars {
    if Int(char) < 0x80 and not lexer.is_name_byte(u8(Int(char))) { name.push('\\') }
    name.push_char(char)
  }

  name
}

// Whether there's a piece at this position, and it reads as `expected` in either case.
pub fn Stylesheet.has_at(self, piece: Size, expected: Str) -> Bool {
  piece < @pieces.size and @bytes(piece).equals_no_case_ascii(expected)
}

// A piece, and if it opens a bracket, everything up to the one that closes it.
pub fn Stylesheet.group(self, piece: Size) -> Run { Run { first: piece, end: @pieces[piece].next } }

// What's between a bracket and the one that closes it.
pub fn Stylesheet.inside(self, bracket: Size) -> Run {
  Run { first: bracket + 1, end: @pieces[bracket].next - 1 }
}

// The pieces of a run that aren't inside its brackets.
pub fn Stylesheet.outermost(self, run: Run) -> List<Size> {
  var found = List<Size>(), piece = run.first
  while piece < run.end {
    found.push(piece)
    piece = @pieces[piece].next
  }

  found
}

// Leaves out the parts that are empty.
pub fn Stylesheet.split_at_commas(self, list: Run) -> List<Run> {
  var runs = List<Run>(), first = list.first
  for piece in @outermost(list) {
    if not @has_at(piece, ",") { continue }
    runs.push(Run { first, end: piece })
    first = piece + 1
  }

  runs.push(Run { first, end: list.end })
  runs.filter(run => run.first < run.end)
}

// The text of a run without its comments, and with one space wherever it has any.
pub fn Stylesheet.tidy(self, run: Run) -> Text {
  var text = ""
  for piece in run.first..run.end {
    if piece > run.first and @pieces[piece].follows_space { text.push(' ') }
    text.add(@text(piece))
  }

  text
}

// The text of a run with a space between every two pieces, as the parser of colors needs.
pub fn Stylesheet.spaced(self, run: Run) -> Text {
  List.filled_by(run.end - run.first, offset => @text(run.first + offset)).join(" ")
}

// Names the place of a byte as FILE:LINE:COLUMN, where the column counts bytes.
pub fn Stylesheet.place(self, offset: Size) -> Text {
  line = @line_starts.partition_point(start => start <= offset)
  "{@name}:{line}:{offset - @line_starts[line - 1] + 1}"
}

pub fn Stylesheet.refusal(self, offset: Size, message: Str) -> Refused {
  Refused { message: "{@place(offset)}: {message}" }
}
