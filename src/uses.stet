// Finds where each variable's values end up, and from that what they're for.
import ./hacks { Hacks }
import ./length { Length }
import ./literals { Reason, Setting, Span }
import ./mentions { Mention, Subject }
import ./palette { Purpose }
import ./selectors { Selector }
import ./stylesheet { Declaration, Stylesheet }

// A var() in an ordinary property, or a name in a style() query, with the setting that it puts a
// variable's values in. If it's hindered, they'd be skipped there.
pub data Use { span: Span, setting: Setting, is_hindered: Bool = false }

// Where a color, a size or a var() stands in its declaration's value.
data Spot { is_hindered: Bool, follows_slash: Bool, is_first: Bool }

// For each variable, the others that are in its definitions.
type Links = Map<Text, Set<(Text, Spot)>>

// Each variable's uses, in the order of the files and their text. Of those that treat its values
// alike, it only has the first.
pub type Uses { by_name: Map<Text, List<Use>> }

pub type Verdict = purpose(Purpose) | skipped(Reason)

pub fn Uses.of(sheets: [Stylesheet], lists: [List<List<Selector>>], rem: Length) -> Uses {
  var direct = List<(Text, Use)>(), links: Links = Map()
  for position, sheet in sheets {
    direct.append(in_queries(position, sheet))
    hacks = Hacks.of(sheet, :substituting)
    for declaration in sheet.declarations {
      is_hindered = literals.sets_rem(declaration, lists[position][declaration.block])
        or hacks.are_in(declaration)
      for mention in mentions.find(sheet, declaration.value, rem) {
        :variable(name, _) = mention.subject else continue
        spot = Spot.of(sheet, declaration, mention, is_hindered)
        if declaration.property.starts_with("--") {
          links.get_or_insert(declaration.property, Set()).add((name, spot))
        } else {
          span = literals.span_of(position, sheet, mention.piece)
          direct.push((name, spot.under(Use { span, setting: Setting.of(sheet, declaration) })))
        }
      }
    }
  }

  in_order = direct.sorted_by(((_, each)) => (each.span.sheet, each.span.start))
  Uses { by_name: spread(in_order, links) }
}

// The uses of a variable, as they are for one value in a definition of it.
pub fn Uses.of_value(
  self,
  sheet: Stylesheet,
  definition: Declaration,
  value: Mention,
) -> List<Use> {
  all = @by_name.get(definition.property) else return []
  spot = Spot.of(sheet, definition, value, is_hindered: false)
  all.map(use => spot.under(use))
}

// Gives each use to the variable that it names, and to each one that this leads to.
fn spread(direct: [(Text, Use)], links: Links) -> Map<Text, List<Use>> {
  // No use is lost, however long the chain.
  claim every entry in direct { has_use(result, entry.0, entry.1) }
  claim is_passed_on(result, links, [])

  var by_name = Map<Text, List<Use>>()
  for at, first in direct {
    invariant every entry in direct[..at] { has_use(by_name, entry.0, entry.1) }
    invariant is_passed_on(by_name, links, [])

    var waiting: List<(Text, Use)> = [first]
    while waiting.pop() is some((name, use)) {
      invariant every entry in direct[..at] { has_use(by_name, entry.0, entry.1) }
      invariant has_use(by_name, first.0, first.1) or waiting.has(first)
      invariant is_passed_on(by_name, links, waiting)

      if by_name.get(name) is some(own) and own.any(earlier => earlier.is_like(use)) { continue }

      by_name.get_or_insert(name, []).push(use)
      inner = links.get(name) else continue
      waiting.append(inner.map(((other, spot)) => (copy other, spot.under(use))))
    }
  }

  by_name
}

fn Use.is_like(self, other: Use) -> Bool {
  @setting == other.setting and @is_hindered == other.is_hindered
}

spec fn has_use(by_name: Map<Text, List<Use>>, name: Text, use: Use) -> Bool {
  by_name.get(name) is some(own) and any known in own { known.is_like(use) }
}

// Each variable's uses have reached the variables in its definitions, or are waiting to.
spec fn is_passed_on(by_name: Map<Text, List<Use>>, links: Links, waiting: [(Text, Use)]) -> Bool {
  every name, own in by_name {
    every use in own {
      if links.get(name) is some(inner) {
        every link in inner {
          has_use(by_name, link.0, link.1.under(use)) or waiting.has((link.0, link.1.under(use)))
        }
      }
    }
  }
}

fn Spot.of(
  sheet: Stylesheet,
  declaration: Declaration,
  mention: Mention,
  is_hindered: Bool,
) -> Spot {
  Spot {
    is_hindered: is_hindered or mention.context is not :plain,
    follows_slash: sheet.has_at(mention.piece - 1, "/"),
    is_first: mention.piece == declaration.value.first,
  }
}

// What a use of the whole value comes to at this spot.
fn Spot.under(self, use: Use) -> Use {
  follows_slash = @follows_slash or (@is_first and use.setting.follows_slash)
  Use {
    span: use.span,
    setting: Setting { ..use.setting, follows_slash },
    is_hindered: use.is_hindered or @is_hindered,
  }
}

// A query may be in @container or in if().
fn in_queries(position: Size, sheet: Stylesheet) -> List<(Text, Use)> {
  var found = List<(Text, Use)>(), query_end: Size = 0
  for piece in 0..sheet.pieces.size {
    if sheet.has_at(piece, "style(") { query_end = max(query_end, sheet.pieces[piece].next) }
    if piece >= query_end { continue }

    name = sheet.name_at(piece)
    if not name.starts_with("--") or sheet.has_at(piece - 1, ":") { continue }

    start = if sheet.has_at(piece - 1, "var(") { piece - 1 } else { piece }
    found.push((name, Use { span: literals.span_of(position, sheet, start), setting: Setting {} }))
  }

  found
}

// Judges a value in a variable, given the variable's uses as they are for that value.
pub fn judge(uses: [Use], subject: Subject) -> Verdict {
  // It gets a purpose just if it's used, and would be replaceable for that purpose at every use.
  claim every purpose: Purpose {
    (result == :purpose(purpose))
      == (uses.size > 0 and every use in uses { use.takes(subject, purpose) })
  }

  if uses.is_empty() { return :skipped(:obstacle(:unused)) }

  var purposes = List<Purpose>()
  for at, use in uses {
    invariant every done in uses[..at] {
      any purpose in purposes { done.takes(subject, purpose) }
    }

    purpose = use.setting.purpose_of(subject) else return :skipped(:unfit_use(use.span))
    if use.is_hindered { return :skipped(:unfit_use(use.span)) }
    _ = purposes.push_unique(purpose)
  }

  if purposes is [only] { return :purpose(only) }
  :skipped(:several_purposes(Purpose.all.filter(purpose => purposes.has(purpose))))
}

// Whether a token of this purpose could stand for the value, if that were written out at this use.
spec fn Use.takes(self, subject: Subject, purpose: Purpose) -> Bool {
  not @is_hindered and match subject {
    :color(shade) => shade.rgba.alpha() > 0 and @setting.usage.color == purpose
    :size(size) => {
      @setting.usage.size == purpose
        and size != 0
        and (size > 0 or @setting.is_margin)
        and not (@setting.is_font and @setting.follows_slash)
    }
    else => false
  }
}
