// Puts the chosen tokens into the stylesheets' bytes.
import ./literals { Literal }
import ./palette { Token }
import ./plan { Outcome }
import ./project { Project }
import ./stylesheet { Stylesheet }

// Replaces the bytes from `start` up to `end`.
data Edit { start: Size, end: Size, text: List<u8> }

// Returns each stylesheet's new contents.
pub fn apply(project: Project, outcomes: [Outcome]) -> List<List<u8>> {
  // Each chosen token is written over its own value in its own stylesheet, and that's all.
  claim result.size == project.sheets.size
  claim every sheet, before in project.sheets {
    result[sheet]
      == with_tokens(project, outcomes, sheet, project.found.literals.size, before.source.size)
  }

  var edits = List.filled(project.sheets.size, List<Edit>())
  for position, literal in project.found.literals {
    invariant every sheet in 0..edits.size {
      every end: Size {
        with_edits(project.sheets[sheet].source, edits[sheet], end)
          == with_tokens(project, outcomes, sheet, position, end)
      }
    }

    :replaced(token) = outcomes[position] else continue
    sheet = literal.span.sheet
    edits[sheet].push(
      edit_for(project.sheets[sheet].source, literal, project.palette.tokens[token])
    )
  }

  List.filled_by(project.sheets.size, sheet => edited(project.sheets[sheet], edits[sheet]))
}

// A stylesheet's bytes up to `end`, where those of the first `count` literals that are in it and
// have a token are replaced.
spec fn with_tokens(
  project: Project,
  outcomes: [Outcome],
  sheet: Int,
  count: Int,
  end: Int,
) -> [u8] {
  before = project.sheets.get(sheet) else return []
  source = before.source
  if count <= 0 { return between(source, 0, end) }

  if project.found.literals.get(count - 1) is some(literal)
      and literal.span.sheet == sheet
      and outcomes.get(count - 1) is some(:replaced(position))
      and project.palette.tokens.get(position) is some(token) {
    return with_tokens(project, outcomes, sheet, count - 1, literal.span.start)
      + written_for(source, literal, token)
      + between(source, literal.span.end, end)
  }

  with_tokens(project, outcomes, sheet, count - 1, end)
}

// What takes a literal's place, as NOTES.md gives it.
spec fn written_for(source: [u8], literal: Literal, token: Token) -> [u8] {
  variable = "var(--".bytes + token.name.bytes + ")".bytes
  is_negated = literal.is_negative and token.value is :size(size, _) and size != 0
  signed = if is_negated { "calc(-1 * ".bytes + variable + ")".bytes } else { variable }
  is_apart = source.get(literal.span.start - 1)
    is some(' ' | '\t' | '\r' | '\n' | ':' | ',' | '(' | '/' | ')')
  if is_apart { signed } else { " ".bytes + signed }
}

spec fn between(source: [u8], start: Int, end: Int) -> [u8] {
  if 0 <= start <= end <= source.size { source[start..end] } else { [] }
}

// A zero token may be defined as a bare 0, which isn't a length inside calc().
pub fn reference(literal: Literal, token: Token) -> Text {
  is_negated = literal.is_negative and token.value is :size(size, _) and size != 0
  if is_negated { "calc(-1 * var(--{token.name}))" } else { "var(--{token.name})" }
}

const separators = ascii_set(" \t\r\n:,(/)")

// Minified CSS may have nothing before a value, and "solid#ccc" mustn't become "solidvar(…)".
fn edit_for(source: [u8], literal: Literal, token: Token) -> Edit {
  claim result.start == literal.span.start and result.end == literal.span.end
  claim result.text == written_for(source, literal, token)

  start = literal.span.start
  space = if separators.has(source[start - 1]) { "" } else { " " }
  Edit { start, end: literal.span.end, text: concat([space, reference(literal, token)]) }
}

// Reads the result back, so that a mistake in finding the values stops the run before any save.
fn edited(sheet: Stylesheet, edits: [Edit]) -> List<u8> {
  claim result == with_edits(sheet.source, edits, sheet.source.size)
  claim protected_parts(stylesheet.parse(sheet.name, result)) == protected_parts(sheet)

  contents = splice(sheet.source, edits)
  after = stylesheet.parse(sheet.name, contents) catch _ { panic("an edit broke the stylesheet") }
  if protected_parts(after) != protected_parts(sheet) { panic("an edit strayed from its value") }
  contents
}

fn end_of(edits: [Edit]) -> Size { edits.last()?.end else 0 }

// The text as far as the last edit: each edit's text, after the source's own bytes since the one
// before.
spec fn through_edits(source: [u8], edits: [Edit]) -> [u8] {
  last = edits.last() else return []
  earlier = edits[..edits.size - 1]
  through_edits(source, earlier) + between(source, end_of(earlier), last.start) + last.text
}

spec fn with_edits(source: [u8], edits: [Edit], end: Int) -> [u8] {
  through_edits(source, edits) + between(source, end_of(edits), end)
}

fn splice(source: [u8], edits: [Edit]) -> List<u8> {
  require every at, change in edits {
    end_of(edits[..at]) <= change.start <= change.end <= source.size
  }

  claim result == through_edits(source, edits) + source[end_of(edits)..]

  var contents = List<u8>(), done: Size = 0
  for at, change in edits {
    invariant done == end_of(edits[..at]) and contents == through_edits(source, edits[..at])

    contents.extend(source[done..change.start])
    contents.extend(change.text)
    done = change.end
  }

  contents.extend(source[done..])
  contents
}

// Every selector and at-rule's prelude, and then every comment, string and address.
fn protected_parts(sheet: Stylesheet) -> List<List<u8>> {
  var parts = List<List<u8>>(), done: Size = 0
  for block in sheet.blocks {
    start = sheet.pieces[block.prelude.first].start
    parts.push(copy sheet.source[start..sheet.pieces[block.prelude.end].start])
  }

  for piece in sheet.pieces {
    filler = sheet.source[done..piece.start].trim()
    if filler.contains("/*") { parts.push(copy filler) }
    if piece.kind is :string | :address { parts.push(copy sheet.source[piece.start..piece.end]) }
    done = piece.end
  }

  parts.push(copy sheet.source[done..])
  parts
}
