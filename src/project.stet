// The stylesheets of one run, which are taken to style the same pages, and the tokens they can use.
import ./length { Length }
import ./literals { Found, Span }
import ./palette { Palette }
import ./selectors { Selector }
import ./stylesheet { Declaration, Stylesheet }
import ./variables { Variables }

pub data Project {
  sheets: List<Stylesheet>,
  selectors: List<List<List<Selector>>>,  // by stylesheet, and then by block
  rem: Length,
  found: Found,
  variables: Variables,
  clashes: Map<Text, Span>,
  palette: Palette,  // without the tokens that clash
}

pub fn Project.of(take sheets: List<Stylesheet>, given: Palette) -> Project {
  claim if succeeds { identical(result.sheets, old sheets) }

  // The plan gets the designer's own limits and tokens, in her order.
  claim if succeeds {
    result.palette.limits == given.limits
      and result.palette.tokens == given.tokens.filter(token => not result.clashes.has(token.name))
  }

  rem = given.rem else length.default_rem
  var lists = List<List<List<Selector>>>(), found = Found {}
  for position, sheet in sheets {
    lists.push(selectors.of_blocks(sheet))
    if given.rem is none { require_default_rem(sheet, lists[position]) }
    found.add_sheet(position, sheet, lists[position], rem)
  }

  clashes = variables.clashes(sheets, given.tokens, rem)
  palette = Palette { ..given, tokens: given.tokens.filter(token => not clashes.has(token.name)) }
  variables = Variables.of(sheets, given.tokens, rem)
  Project { sheets, selectors: lists, rem, found, variables, clashes, palette }
}

// Taking 1rem for 16px on a page where it's 10px would put every size far from its token.
fn require_default_rem(sheet: Stylesheet, lists: [List<Selector>]) {
  for declaration in sheet.declarations {
    if not literals.sets_rem(declaration, lists[declaration.block]) { continue }
    if keeps_default_rem(sheet, declaration) { continue }

    fail sheet.refusal(
      sheet.pieces[declaration.value.first].start,
      "1rem may not be 16px here, so give root_font_size in the token file",
    )
  }
}

// In the font shorthand, the size may follow a style or a weight. What comes after it is a line
// height or a family, however it reads.
fn keeps_default_rem(sheet: Stylesheet, declaration: Declaration) -> Bool {
  for piece in sheet.outermost(declaration.value) {
    is_default = sheet.lower(piece) is "16px" | "100%" | "1rem" | "1em" | "12pt" | "medium"
      | "inherit" | "initial" | "unset"
    if is_default or not may_precede_size(sheet, piece) { return is_default }
  }

  false
}

fn may_precede_size(sheet: Stylesheet, piece: Size) -> Bool {
  text = sheet.lower(piece)
  match sheet.pieces[piece].kind {
    :number => text.to_float() is not none or text.ends_with("deg")
    :word => text.cut_last('-') is not (_, some("small" | "large"))
      and text is not "small" | "large" | "smaller" | "larger" | "math"
    else => false
  }
}

pub fn Project.place(self, span: Span) -> Text { @sheets[span.sheet].place(span.start) }

pub fn Project.text(self, span: Span) -> Text {
  @sheets[span.sheet].source[span.start..span.end].utf8_lossy()
}
