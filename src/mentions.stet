// Finds the colors, sizes and variables in a declaration's value.
import ./color { Color }
import ./length { Length }
import ./stylesheet { Run, Stylesheet }

// A varying color has a variable inside, as rgb(var(--channels)) does. An unknown color is
// mentioned at a gradient or a choice that has one, as var(--bg, none) has.
pub type Subject =
  | color(Color)
  | varying_color
  | unknown_color
  | size(Length)
  | variable(name: Text, has_fallback: Bool)

pub type Context =
  | plain    // in the value itself, or a stop of its gradient
  | choice   // one of several that may show, as in light-dark() or a fallback of var()
  | formula  // an input to something else, as in calc() or color-mix()

pub data Mention { piece: Size, subject: Subject, context: Context, is_in_gradient: Bool }

// A bracket that's open up to the piece `end`.
data Bracket { end: Size, context: Context, is_in_gradient: Bool }

pub fn find(sheet: Stylesheet, value: Run, rem: Length) -> List<Mention> {
  var found = List<Mention>(), piece = value.first
  var brackets: List<Bracket> = [Bracket { end: value.end, context: :plain, is_in_gradient: false }]
  while piece < value.end {
    while brackets[brackets.size - 1].end <= piece { _ = brackets.pop() }
    around = brackets[brackets.size - 1]

    if subject_at(sheet, piece, rem) is some(subject) {
      Bracket { context, is_in_gradient, .. } = around
      found.push(Mention { piece, subject, context, is_in_gradient })
    }

    if sheet.pieces[piece].kind is :function | :open {
      inside = enter(sheet, piece, around)
      Bracket { context, is_in_gradient, .. } = inside
      if context is not :formula
          and options_in(sheet, piece) is some(options)
          and has_unknown_color(sheet, options) {
        found.push(Mention { piece, subject: :unknown_color, context, is_in_gradient })
      }

      brackets.push(inside)
    }

    piece += 1
  }

  found
}

fn enter(sheet: Stylesheet, piece: Size, around: Bracket) -> Bracket {
  name = sheet.lower(piece)
  is_gradient = name.ends_with("gradient(")
  context: Context = if is_gradient or around.context is :formula {
    around.context
  } else if name is "var(" | "light-dark(" {
    :choice
  } else {
    :formula
  }

  Bracket {
    end: sheet.pieces[piece].next,
    context,
    is_in_gradient: is_gradient or around.is_in_gradient,
  }
}

fn subject_at(sheet: Stylesheet, piece: Size, rem: Length) -> Subject? {
  match sheet.pieces[piece].kind {
    :number => :size(try length.parse(sheet.text(piece), rem))
    :word | :hash => :color(try color.parse(sheet.text(piece)))
    :function if sheet.has_at(piece, "var(") =>
      :variable(sheet.name_at(piece + 1), options_in(sheet, piece) is not none)
    :function if is_flat(sheet, piece) => :color(try color.parse(sheet.spaced(sheet.group(piece))))
    :function if is_varying_color(sheet, piece) => :varying_color
    else => none
  }
}

// A function's arguments, or for var() its fallback if it has one.
fn options_in(sheet: Stylesheet, function: Size) -> Run? {
  end = sheet.pieces[function].next - 1
  if not sheet.has_at(function, "var(") { return Run { first: function + 1, end } }
  if function + 2 < end
      and sheet.pieces[function + 1].kind is :word
      and sheet.has_at(function + 2, ",") {
    Run { first: function + 3, end }
  } else {
    none
  }
}

// Whether a list of values is empty, or has one such as `none`, `inherit` or color-mix().
pub fn has_unknown_color(sheet: Stylesheet, list: Run) -> Bool {
  values = sheet.split_at_commas(list).map(value => sheet.outermost(value))
  values.is_empty() or values.any(pieces => {
    not pieces.any(piece => holds_color(sheet, piece)) and not is_geometry(sheet, pieces)
  })
}

fn holds_color(sheet: Stylesheet, piece: Size) -> Bool {
  subject_at(sheet, piece, length.default_rem) is some(:color(_) | :varying_color | :variable(_, _))
    or sheet.has_at(piece, "light-dark(")
    or sheet.lower(piece).ends_with("gradient(")
}

// A gradient's direction or shape, or a position along it.
fn is_geometry(sheet: Stylesheet, pieces: [Size]) -> Bool {
  pieces.any(piece => sheet.lower(piece) is "to" | "at" | "from" | "in") or pieces.all(piece => {
    sheet.pieces[piece].kind is :number
      or sheet.lower(piece) is "calc(" | "min(" | "max(" | "clamp(" | "circle" | "ellipse"
        | "closest-side" | "closest-corner" | "farthest-side" | "farthest-corner" | "top" | "right"
        | "bottom" | "left" | "center" | "cover" | "contain"
  })
}

fn is_varying_color(sheet: Stylesheet, function: Size) -> Bool {
  if not opens_color(sheet, function) { return false }

  for piece in function + 1..sheet.pieces[function].next {
    if sheet.has_at(piece, "var(") { return true }
    if opens_color(sheet, piece) { break }
  }

  false
}

fn opens_color(sheet: Stylesheet, piece: Size) -> Bool {
  sheet.lower(piece) is "rgb(" | "rgba(" | "hsl(" | "hsla(" | "hwb(" | "lab(" | "lch(" | "oklab("
    | "oklch(" | "color("
}

// Whether a varying color has all three channels written out, so that only its opacity varies.
pub fn has_fixed_channels(sheet: Stylesheet, function: Size) -> Bool {
  var last = function
  while sheet.pieces[last + 1].kind is not :function { last += 1 }

  channels = sheet.spaced(Run { first: function, end: last })
  sheet.text(last) is "/" | "," and color.parse("{channels})") is not none
}

// Whether a function holds no other, as a color's never does.
fn is_flat(sheet: Stylesheet, function: Size) -> Bool {
  inside = sheet.pieces[function + 1..sheet.pieces[function].next]
  not inside.any(piece => piece.kind is :function | :open)
}
