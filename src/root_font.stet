// What the stylesheets say of the root's font size, which is the size of 1rem.
import ./coats
import ./hacks { Hacks }
import ./length { Length }
import ./literals
import ./selectors { Selector }
import ./stylesheet { Declaration, Stylesheet }

// Taking 1rem for 16px on a page where it's 10px would put every size far from its token.
pub fn require_default_rem(sheet: Stylesheet, lists: [List<Selector>]) {
  for declaration in sheet.declarations {
    if not literals.sets_rem(declaration, lists[declaration.block]) { continue }
    if keeps_default_rem(sheet, declaration) { continue }

    fail sheet.refusal(
      sheet.pieces[declaration.value.first].start,
      "1rem may not be 16px here, so give root_font_size in the token file",
    )
  }
}

fn keeps_default_rem(sheet: Stylesheet, declaration: Declaration) -> Bool {
  size_in(sheet, declaration) is some(size) and is_default(size)
}

fn is_default(size: Str) -> Bool {
  size is "16px" | "100%" | "1rem" | "1em" | "12pt" | "medium" | "inherit" | "initial" | "unset"
}

// Whether 1rem may be anything but `rem` on a page that has this stylesheet.
pub fn makes_rem_vary(sheet: Stylesheet, lists: [List<Selector>], rem: Length) -> Bool {
  settings = sheet.declarations.filter(each => literals.sets_rem(each, lists[each.block]))
  may_stay_default =
    not settings.is_empty() and settings.all(each => is_conditional(sheet, each, lists[each.block]))
  settings.any(each => pixels_in(sheet, each) != rem)
    or (may_stay_default and rem != length.default_rem)
}

fn is_conditional(sheet: Stylesheet, declaration: Declaration, list: [Selector]) -> Bool {
  fits_every_root = list
    .flat_map(selector => selector.expanded())
    .any(each => each.steps is [only] and only.parts.all(part => part == "html"))
  not fits_every_root
    or not coats.scope_of(sheet, declaration.block).conditions.is_empty()
    or (declaration.property == "font-size" and Hacks.of(sheet, :sizing_root).are_in(declaration))
}

// Each unit in pixels. On the root, the relative ones go by the browser's default.
const units: List<(Text, F64)> = [
  ("px", 1.0),
  ("rem", 16.0),
  ("em", 16.0),
  ("%", 0.16),
  ("pt", 96.0 / 72.0),
  ("pc", 16.0),
  ("in", 96.0),
]

fn pixels_in(sheet: Stylesheet, declaration: Declaration) -> length.Pixels? {
  size = try size_in(sheet, declaration)
  if is_default(size) { return length.default_rem }

  (unit, pixels) = try units.first_where(((name, _)) => size.ends_with(name))
  length.Pixels.from_float(try size.trim_suffix(unit).to_float() * pixels, :half_even)
}

// In the font shorthand, the size may follow a style or a weight. What comes after it is a line
// height or a family, however it reads.
fn size_in(sheet: Stylesheet, declaration: Declaration) -> Text? {
  for piece in sheet.outermost(declaration.value) {
    text = sheet.lower(piece)
    if is_default(text) or not may_precede_size(sheet, piece) { return text }
  }

  none
}

fn may_precede_size(sheet: Stylesheet, piece: Size) -> Bool {
  text = sheet.lower(piece)
  match sheet.pieces[piece].kind {
    :number => text.to_float() is not none or text.ends_with("deg")
    :word => text.cut_last('-') is not (_, some("small" | "large"))
      and text is not "small" | "large" | "smaller" | "larger" | "math"
    else => false
  }
}
