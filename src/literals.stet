// Finds the hard-coded values that a token could replace.
import ./color
import ./hacks { Hacks }
import ./length { Length }
import ./mentions { Mention, Subject }
import ./palette { Purpose, Value }
import ./properties { Usage }
import ./selectors { Selector }
import ./stylesheet { Declaration, Stylesheet }
import ./uses { Use, Uses, Verdict }

// The bytes from `start` up to `end` of the stylesheet at position `sheet`.
pub data Span { sheet: Size, start: Size, end: Size }

// A size is held without its sign.
pub data Literal { span: Span, purpose: Purpose, value: Value, is_negative: Bool = false }

pub table Obstacle | reason: Str {
  no_purpose       | "a custom property has no known purpose"
  other_property   | "its property has no known purpose"
  in_function      | "it's inside a function"
  browser_specific | "its declaration is for particular browsers"
  beyond_srgb      | "it may be outside sRGB"
  has_comment      | "it has a comment inside"
  sets_rem         | "it sets the size of 1rem"
  variable_opacity | "its opacity is a variable"
  unused           | "its variable isn't used"
}

pub type Reason = obstacle(Obstacle) | unfit_use(Span) | several_purposes(List<Purpose>)

pub data Skipped { span: Span, reason: Reason }

// Where a value is written, as far as that decides what it's for.
pub data Setting {
  usage: Usage = Usage {},
  is_margin: Bool = false,
  is_font: Bool = false,
  follows_slash: Bool = false,
}

// What it takes to replace the values in variables. The tokens' own names are left alone.
pub data InVariables { uses: Uses, token_names: Set<Text> }

// Both lists are in the order of the stylesheets and of their text.
pub data Found { literals: List<Literal> = [], skipped: List<Skipped> = [] }

// Each literal's position, by where it's written.
pub fn Found.positions(self) -> Map<Span, Size> {
  var all = Map<Span, Size>()
  for position, literal in @literals { all[literal.span] = position }
  all
}

pub fn Found.add_sheet(
  edit self,
  position: Size,
  sheet: Stylesheet,
  lists: [List<Selector>],
  rem: Length,
  rem_varies: Bool,
  variables: read InVariables? = none,
) {
  hacks = Hacks.of(sheet, :editing)
  for declaration in sheet.declarations {
    if not sheet.blocks[declaration.block].is_style { continue }

    hindrance = declaration_obstacle(hacks, declaration, lists[declaration.block])
    for mention in mentions.find(sheet, declaration.value, rem) {
      span = span_of(position, sheet, mention.piece)
      if variables is some(known) and declaration.property.strip_prefix("--") is some(name) {
        if known.token_names.has(name) { continue }

        own_uses = known.uses.of_value(sheet, declaration, mention)
        match verdict_in_variable(sheet, mention, span, hindrance, own_uses) else continue {
          :purpose(purpose) => @literals.push(as_literal(sheet, mention, span, purpose, rem_varies))
          :skipped(reason) => @skipped.push(Skipped { span, reason })
        }

        continue
      }

      if declaration.property.starts_with("--") and mention.subject is :color(shade) {
        if not shade.is_invisible() { @skip(span, :no_purpose) }
        continue
      }

      if properties.has_colors_without_purpose(declaration.property) {
        is_visible = mention.subject is :color(shade) and not shade.is_invisible()
        if is_visible or has_variable_opacity(sheet, mention) { @skip(span, :other_property) }
        continue
      }

      if has_variable_opacity(sheet, mention)
          and properties.usage(declaration.property).color is not none {
        @skip(span, :variable_opacity)
        continue
      }

      setting = Setting {
        ..Setting.of(sheet, declaration),
        follows_slash: sheet.has_at(mention.piece - 1, "/"),
      }

      purpose = setting.purpose_of(mention.subject) else continue
      match hindrance else mention_obstacle(sheet, mention, span) {
        some(obstacle) => @skip(span, obstacle)
        none => @literals.push(as_literal(sheet, mention, span, purpose, rem_varies))
      }
    }
  }
}

fn Found.skip(edit self, span: Span, obstacle: Obstacle) {
  @skipped.push(Skipped { span, reason: :obstacle(obstacle) })
}

// Returns none for a value that isn't listed.
fn verdict_in_variable(
  sheet: Stylesheet,
  mention: Mention,
  span: Span,
  hindrance: Obstacle?,
  own_uses: [Use],
) -> Verdict? {
  if has_variable_opacity(sheet, mention) { return :skipped(:obstacle(:variable_opacity)) }

  is_listed = (mention.subject is :color(shade) and not shade.is_invisible())
    or own_uses.any(use => use.setting.purpose_of(mention.subject) is not none)
  if not is_listed { return none }

  match hindrance else mention_obstacle(sheet, mention, span) {
    some(obstacle) => :skipped(:obstacle(obstacle))
    none => uses.judge(own_uses, mention.subject)
  }
}

pub fn span_of(position: Size, sheet: Stylesheet, piece: Size) -> Span {
  last = sheet.pieces[piece].next - 1
  Span { sheet: position, start: sheet.pieces[piece].start, end: sheet.pieces[last].end }
}

fn has_variable_opacity(sheet: Stylesheet, mention: Mention) -> Bool {
  mention.subject is :varying_color and mentions.has_fixed_channels(sheet, mention.piece)
}

// The setting of what begins a declaration's value. Outside the style rules, nothing has a purpose.
pub fn Setting.of(sheet: Stylesheet, declaration: Declaration) -> Setting {
  if not sheet.blocks[declaration.block].is_style { return Setting {} }

  property = declaration.property
  Setting {
    usage: properties.usage(property),
    is_margin: property.starts_with("margin"),
    is_font: property == "font",
  }
}

// Zero and transparent mean "nothing", and aren't design choices.
pub fn Setting.purpose_of(self, subject: Subject) -> Purpose? {
  is_line_height = @is_font and @follows_slash
  match subject {
    :color(shade) if not shade.is_invisible() => @usage.color
    :size(size) if not is_line_height and (size > 0 or (size < 0 and @is_margin)) => @usage.size
    else => none
  }
}

fn as_literal(
  sheet: Stylesheet,
  mention: Mention,
  span: Span,
  purpose: Purpose,
  rem_varies: Bool,
) -> Literal {
  match mention.subject {
    :color(shade) => Literal { span, purpose, value: :color(shade) }
    :size(size) => {
      unit = if rem_varies { length.unit_of(sheet.text(mention.piece)) } else { :either }
      Literal { span, purpose, value: :size(size.abs(), unit), is_negative: size < 0 }
    }
    else => panic("only a color or a size has a purpose")
  }
}

fn declaration_obstacle(hacks: Hacks, declaration: Declaration, list: [Selector]) -> Obstacle? {
  if sets_rem(declaration, list) { return :sets_rem }
  if hacks.are_in(declaration) { :browser_specific } else { none }
}

pub fn sets_rem(declaration: Declaration, list: [Selector]) -> Bool {
  declaration.property is "font" | "font-size" and list.any(selector => selector.styles_root())
}

fn mention_obstacle(sheet: Stylesheet, mention: Mention, span: Span) -> Obstacle? {
  if mention.context is not :plain { return :in_function }

  written = sheet.source[span.start..span.end]
  if written.contains("/*") { return :has_comment }
  if mention.subject is :color(shade) and color.may_be_clipped(written.utf8_lossy(), shade) {
    return :beyond_srgb
  }

  none
}
