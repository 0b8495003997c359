// Finds the hard-coded values that a token could replace.
import ./color
import ./length { Length }
import ./mentions { Mention }
import ./palette { Purpose, Value }
import ./properties
import ./selectors { Selector }
import ./stylesheet { Declaration, Run, Stylesheet }

// The bytes from `start` up to `end` of the stylesheet at position `sheet`.
pub data Span { sheet: Size, start: Size, end: Size }

// A size is held without its sign.
pub data Literal { span: Span, purpose: Purpose, value: Value, is_negative: Bool = false }

// A browser drops a declaration that it can't read and keeps the one before, but with var() in it,
// the declaration is always kept. So one that's meant for a particular browser can't be edited.
pub table Obstacle | reason: Str {
  no_purpose       | "a custom property has no known purpose"
  other_property   | "its property has no known purpose"
  in_function      | "it's inside a function"
  browser_specific | "its declaration is for particular browsers"
  beyond_srgb      | "it may be outside sRGB"
  has_comment      | "it has a comment inside"
  sets_rem         | "it sets the size of 1rem"
  variable_opacity | "its opacity is a variable"
}

pub data Skipped { span: Span, obstacle: Obstacle }

// Both lists are in the order of the stylesheets and of their text.
pub data Found { literals: List<Literal> = [], skipped: List<Skipped> = [] }

pub fn Found.add_sheet(
  edit self,
  position: Size,
  sheet: Stylesheet,
  lists: [List<Selector>],
  rem: Length,
  rem_varies: Bool,
) {
  for declaration in sheet.declarations {
    if not sheet.blocks[declaration.block].is_style { continue }

    hindrance = declaration_obstacle(sheet, declaration, lists[declaration.block])
    for mention in mentions.find(sheet, declaration.value, rem) {
      span = span_of(position, sheet, mention.piece)
      if declaration.property.starts_with("--") and mention.subject is :color(shade) {
        if not shade.is_invisible() { @skipped.push(Skipped { span, obstacle: :no_purpose }) }
        continue
      }

      if properties.has_colors_without_purpose(declaration.property) {
        is_visible = mention.subject is :color(shade) and not shade.is_invisible()
        if is_visible or has_variable_opacity(sheet, mention) {
          @skipped.push(Skipped { span, obstacle: :other_property })
        }

        continue
      }

      if has_variable_opacity(sheet, mention)
          and properties.usage(declaration.property).color is not none {
        @skipped.push(Skipped { span, obstacle: :variable_opacity })
        continue
      }

      literal = as_literal(sheet, declaration.property, mention, span, rem_varies) else continue
      match hindrance else mention_obstacle(sheet, mention, span) {
        some(obstacle) => @skipped.push(Skipped { span, obstacle })
        none => @literals.push(literal)
      }
    }
  }
}

pub fn span_of(position: Size, sheet: Stylesheet, piece: Size) -> Span {
  last = sheet.pieces[piece].next - 1
  Span { sheet: position, start: sheet.pieces[piece].start, end: sheet.pieces[last].end }
}

fn has_variable_opacity(sheet: Stylesheet, mention: Mention) -> Bool {
  mention.subject is :varying_color and mentions.has_fixed_channels(sheet, mention.piece)
}

// Zero and transparent mean "nothing", and aren't design choices.
fn as_literal(
  sheet: Stylesheet,
  property: Str,
  mention: Mention,
  span: Span,
  rem_varies: Bool,
) -> Literal? {
  usage = properties.usage(property)
  match mention.subject {
    :color(shade) if not shade.is_invisible() => {
      Literal { span, purpose: try usage.color, value: :color(shade) }
    }
    :size(size) if size > 0 or (size < 0 and property.starts_with("margin")) => {
      is_line_height = property == "font" and sheet.has_at(mention.piece - 1, "/")
      if is_line_height { return none }

      unit = if rem_varies { length.unit_of(sheet.text(mention.piece)) } else { :either }
      Literal {
        span,
        purpose: try usage.size,
        value: :size(size.abs(), unit),
        is_negative: size < 0,
      }
    }
    else => none
  }
}

fn declaration_obstacle(
  sheet: Stylesheet,
  declaration: Declaration,
  list: [Selector],
) -> Obstacle? {
  if sets_rem(declaration, list) { return :sets_rem }
  if is_browser_specific(sheet, declaration.value) { :browser_specific } else { none }
}

pub fn sets_rem(declaration: Declaration, list: [Selector]) -> Bool {
  declaration.property is "font" | "font-size" and list.any(selector => selector.styles_root())
}

// Looks for a vendor's prefix, a hack such as \9 or !ie, and the old linear-gradient(top, …).
pub fn is_browser_specific(sheet: Stylesheet, value: Run) -> Bool {
  for piece in value.first..value.end {
    if sheet.pieces[piece].kind is :string | :address { continue }

    text = sheet.lower(piece)
    has_prefix = ["-webkit-", "-moz-", "-ms-", "-o-"].any(prefix => text.starts_with(prefix))
    is_old_gradient = text.ends_with("linear-gradient(")
      and sheet.lower(piece + 1) is "top" | "right" | "bottom" | "left" | "center"
    if has_prefix or is_old_gradient or text.has('\\') or text == "!" { return true }
  }

  false
}

fn mention_obstacle(sheet: Stylesheet, mention: Mention, span: Span) -> Obstacle? {
  if mention.context is not :plain { return :in_function }

  written = sheet.source[span.start..span.end]
  if written.contains("/*") { return :has_comment }
  if mention.subject is :color(shade) and color.may_be_clipped(written.utf8_lossy(), shade) {
    return :beyond_srgb
  }

  none
}
