// Finds where each variable's values end up, and from that what they're for.
import ./length { Length }
import ./literals { Reason, Setting, Span }
import ./mentions { Mention, Subject }
import ./palette { Purpose }
import ./selectors { Selector }
import ./stylesheet { Declaration, Stylesheet }

// A var() in an ordinary property, or a name in a style() query, with the setting that it puts a
// variable's values in. If it's hindered, they'd be skipped there.
pub data Use { span: Span, setting: Setting, is_hindered: Bool = false }

// Where a color, a size or a var() stands in its declaration's value.
data Spot { is_hindered: Bool, follows_slash: Bool, is_first: Bool }

// For each variable, the others that are in its definitions.
type Links = Map<Text, Set<(Text, Spot)>>

// Each variable's uses, in the order of the files and their text. Of those that treat its values
// alike, it only has the first.
pub type Uses { by_name: Map<Text, List<Use>> = Map() }

pub type Verdict = purpose(Purpose) | skipped(Reason)

pub fn Uses.of(sheets: [Stylesheet], lists: [List<List<Selector>>], rem: Length) -> Uses {
  var direct = List<(Text, Use)>(), links: Links = Map()
  for position, sheet in sheets {
    direct.append(in_queries(position, sheet))
    for declaration in sheet.declarations {
      // An escape in a variable's name is no hack, and is gone once the variable is written out.
      is_hindered = literals.sets_rem(declaration, lists[position][declaration.block])
        or literals.is_browser_specific(sheet, declaration.value, skips_names: true)
      for mention in mentions.find(sheet, declaration.value, rem) {
        :variable(name, _) = mention.subject else continue
        spot = Spot.of(sheet, declaration, mention, is_hindered)
        if declaration.property.starts_with("--") {
          links.get_or_insert(declaration.property, Set()).add((name, spot))
        } else {
          span = literals.span_of(position, sheet, mention.piece)
          direct.push((name, spot.under(Use { span, setting: Setting.of(sheet, declaration) })))
        }
      }
    }
  }

  var uses = Uses {}
  for (name, use) in direct.sorted_by(((_, each)) => (each.span.sheet, each.span.start)) {
    uses.spread(name, use, links)
  }

  uses
}

// The uses of a variable, as they are for one value in a definition of it.
pub fn Uses.of_value(
  self,
  sheet: Stylesheet,
  definition: Declaration,
  value: Mention,
) -> List<Use> {
  all = @by_name.get(definition.property) else return []
  spot = Spot.of(sheet, definition, value, is_hindered: false)
  all.map(use => spot.under(use))
}

// Gives a use to a variable, and to each one that it leads to.
fn Uses.spread(edit self, name: Text, first: Use, links: Links) {
  var waiting: List<(Text, Use)> = [(name, first)]
  while waiting.pop() is some((next, use)) {
    edit own = @by_name.get_or_insert(next, [])
    if own.any(earlier => Use { ..earlier, span: use.span } == use) { continue }

    own.push(use)
    inner = links.get(next) else continue
    for (other, spot) in inner { waiting.push((other, spot.under(use))) }
  }
}

fn Spot.of(
  sheet: Stylesheet,
  declaration: Declaration,
  mention: Mention,
  is_hindered: Bool,
) -> Spot {
  Spot {
    is_hindered: is_hindered or mention.context is not :plain,
    follows_slash: sheet.has_at(mention.piece - 1, "/"),
    is_first: mention.piece == declaration.value.first,
  }
}

// What a use of the whole value comes to at this spot.
fn Spot.under(self, use: Use) -> Use {
  follows_slash = @follows_slash or (@is_first and use.setting.follows_slash)
  Use {
    span: use.span,
    setting: Setting { ..use.setting, follows_slash },
    is_hindered: use.is_hindered or @is_hindered,
  }
}

// A query may be in @container or in if().
fn in_queries(position: Size, sheet: Stylesheet) -> List<(Text, Use)> {
  var found = List<(Text, Use)>(), query_end: Size = 0
  for piece in 0..sheet.pieces.size {
    if sheet.has_at(piece, "style(") { query_end = max(query_end, sheet.pieces[piece].next) }
    if piece >= query_end { continue }

    name = sheet.name_at(piece)
    if not name.starts_with("--") or sheet.has_at(piece - 1, ":") { continue }

    start = if sheet.has_at(piece - 1, "var(") { piece - 1 } else { piece }
    found.push((name, Use { span: literals.span_of(position, sheet, start), setting: Setting {} }))
  }

  found
}

// Judges a value in a variable, given the variable's uses as they are for that value.
pub fn judge(uses: [Use], subject: Subject) -> Verdict {
  if uses.is_empty() { return :skipped(:obstacle(:unused)) }

  var purposes = List<Purpose>()
  for use in uses {
    purpose = use.setting.purpose_of(subject) else return :skipped(:unfit_use(use.span))
    if use.is_hindered { return :skipped(:unfit_use(use.span)) }
    _ = purposes.push_unique(purpose)
  }

  if purposes is [only] { return :purpose(only) }
  :skipped(:several_purposes(Purpose.all.filter(purpose => purposes.has(purpose))))
}
