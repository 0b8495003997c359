// Finds the hard-coded values that a token could replace.
import ./color
import ./hacks { Hacks }
import ./length { Length }
import ./mentions { Mention, Subject }
import ./palette { Purpose, Value }
import ./properties { Usage }
import ./selectors { Selector }
import ./stylesheet { Declaration, Stylesheet }
import ./uses { Uses, Verdict }

// The bytes from `start` up to `end` of the stylesheet at position `sheet`.
pub data Span { sheet: Size, start: Size, end: Size }

// A size is held without its sign.
pub data Literal { span: Span, purpose: Purpose, value: Value, is_negative: Bool = false }

// A value is skipped for the first of these that applies.
pub table Obstacle     | reason: Str {
  custom_property      | "a custom property has no known purpose"
  purposeless_property | "its property has no known purpose"
  variable_opacity     | "its opacity is a variable"
  sets_rem             | "it sets the size of 1rem"
  browser_specific     | "its declaration is for particular browsers"
  in_function          | "it's inside a function"
  has_comment          | "it has a comment inside"
  beyond_srgb          | "it may be outside sRGB"
  unused               | "its variable isn't used"
}

pub type Reason = obstacle(Obstacle) | unfit_use(Span) | several_purposes(List<Purpose>)

pub data Skipped { span: Span, reason: Reason }

// Where a value is written, as far as that decides what it's for.
pub data Setting {
  usage: Usage = Usage {},
  is_margin: Bool = false,
  is_font: Bool = false,
  follows_slash: Bool = false,
}

// What it takes to replace the values in variables. The tokens' own names are left alone.
pub data InVariables { uses: Uses, token_names: Set<Text> }

// The kind of property that a value is in.
type Holder =
  | ordinary(Setting)
  | purposeless          // one that has colors but no purpose, such as `filter`
  | custom               // a custom property, without --variables
  | variable(read Uses)  // one with --variables

// A color may be worth listing as skipped even where it has no purpose.
type Look = visible_color | variable_opacity | other

// A declaration whose values are being judged. `hindrance` is in the way of them all.
data Reading {
  sheet: read Stylesheet,
  declaration: read Declaration,
  holder: Holder,
  hindrance: Obstacle?,
}

// Both lists are in the order of the stylesheets and of their text.
pub data Found { literals: List<Literal> = [], skipped: List<Skipped> = [] }

// Each literal's position, by where it's written.
pub fn Found.positions(self) -> Map<Span, Size> {
  var all = Map<Span, Size>()
  for position, literal in @literals { all[literal.span] = position }
  all
}

pub fn Found.add_sheet(
  edit self,
  position: Size,
  sheet: Stylesheet,
  lists: [List<Selector>],
  rem: Length,
  rem_varies: Bool,
  variables: read InVariables? = none,
) {
  hacks = Hacks.of(sheet, :editing)
  for declaration in sheet.declarations {
    holder = Holder.of(sheet, declaration, variables) else continue
    hindrance = declaration_obstacle(hacks, declaration, lists[declaration.block])
    reading = Reading { sheet, declaration, holder, hindrance }
    for mention in mentions.find(sheet, declaration.value, rem) {
      span = span_of(position, sheet, mention.piece)
      match reading.verdict(mention, span) else continue {
        :purpose(purpose) => @literals.push(as_literal(sheet, mention, span, purpose, rem_varies))
        :skipped(reason) => @skipped.push(Skipped { span, reason })
      }
    }
  }
}

// Returns none if the declaration is left alone, being outside the style rules or a token's own.
fn Holder.of(sheet: Stylesheet, declaration: Declaration, variables: read InVariables?) -> Holder? {
  if not sheet.blocks[declaration.block].is_style { return none }

  if declaration.property.strip_prefix("--") is some(name) {
    known = variables else return :custom
    return if known.token_names.has(name) { none } else { :variable(known.uses) }
  }

  if properties.has_colors_without_purpose(declaration.property) { return :purposeless }
  :ordinary(Setting.of(sheet, declaration))
}

fn Look.of(sheet: Stylesheet, mention: Mention) -> Look {
  match mention.subject {
    :color(shade) if not shade.is_invisible() => :visible_color
    :varying_color if mentions.has_fixed_channels(sheet, mention.piece) => :variable_opacity
    else => :other
  }
}

// Returns none for a value that isn't listed. The reasons come in the order of Obstacle.
fn Reading.verdict(self, mention: Mention, span: Span) -> Verdict? {
  look = Look.of(@sheet, mention)
  match (@holder, look) {
    (:custom, :visible_color) => skip(:custom_property)
    (:purposeless, :visible_color | :variable_opacity) => skip(:purposeless_property)
    (:custom | :purposeless, _) => none
    (:ordinary(setting), :variable_opacity) if setting.usage.color is none => none
    (_, :variable_opacity) => skip(:variable_opacity)
    (:ordinary(first), _) => {
      setting = Setting { ..first, follows_slash: @sheet.has_at(mention.piece - 1, "/") }
      purpose = try setting.purpose_of(mention.subject)
      @obstructed(mention, span) else :purpose(purpose)
    }
    (:variable(all), _) => {
      own = all.of_value(@sheet, @declaration, mention)
      is_listed = look is :visible_color
        or own.any(use => use.setting.purpose_of(mention.subject) is not none)
      if is_listed {
        @obstructed(mention, span) else uses.judge(own, mention.subject)
      } else {
        none
      }
    }
  }
}

// Skips a value if something in how it's written would stop it in any property.
fn Reading.obstructed(self, mention: Mention, span: Span) -> Verdict? {
  skip(try (@hindrance else mention_obstacle(@sheet, mention, span)))
}

fn skip(obstacle: Obstacle) -> Verdict { :skipped(:obstacle(obstacle)) }

pub fn span_of(position: Size, sheet: Stylesheet, piece: Size) -> Span {
  last = sheet.pieces[piece].next - 1
  Span { sheet: position, start: sheet.pieces[piece].start, end: sheet.pieces[last].end }
}

// The setting of what begins a declaration's value. Outside the style rules, nothing has a purpose.
pub fn Setting.of(sheet: Stylesheet, declaration: Declaration) -> Setting {
  if not sheet.blocks[declaration.block].is_style { return Setting {} }

  property = declaration.property
  Setting {
    usage: properties.usage(property),
    is_margin: property.starts_with("margin"),
    is_font: property == "font",
  }
}

// Zero and transparent mean "nothing", and aren't design choices.
pub fn Setting.purpose_of(self, subject: Subject) -> Purpose? {
  is_line_height = @is_font and @follows_slash
  match subject {
    :color(shade) if not shade.is_invisible() => @usage.color
    :size(size) if not is_line_height and (size > 0 or (size < 0 and @is_margin)) => @usage.size
    else => none
  }
}

fn as_literal(
  sheet: Stylesheet,
  mention: Mention,
  span: Span,
  purpose: Purpose,
  rem_varies: Bool,
) -> Literal {
  match mention.subject {
    :color(shade) => Literal { span, purpose, value: :color(shade) }
    :size(size) => {
      unit = if rem_varies { length.unit_of(sheet.text(mention.piece)) } else { :either }
      Literal { span, purpose, value: :size(size.abs(), unit), is_negative: size < 0 }
    }
    else => panic("only a color or a size has a purpose")
  }
}

fn declaration_obstacle(hacks: Hacks, declaration: Declaration, list: [Selector]) -> Obstacle? {
  if sets_rem(declaration, list) { return :sets_rem }
  if hacks.are_in(declaration) { :browser_specific } else { none }
}

pub fn sets_rem(declaration: Declaration, list: [Selector]) -> Bool {
  declaration.property is "font" | "font-size" and list.any(selector => selector.styles_root())
}

fn mention_obstacle(sheet: Stylesheet, mention: Mention, span: Span) -> Obstacle? {
  if mention.context is not :plain { return :in_function }

  written = sheet.source[span.start..span.end]
  if written.contains("/*") { return :has_comment }
  if mention.subject is :color(shade) and color.may_be_clipped(written.utf8_lossy(), shade) {
    return :beyond_srgb
  }

  none
}
