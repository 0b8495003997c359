// Chooses the circumstances that an element is tried in.
import ./coats { Coats }
import ./contests { Contests, Match, Needs, no_needs }
import ./selectors { Specificity }
import ./shortfalls { Shortfalls }

// This many colors past the limit are looked at, to see whether it left anything untried. If there
// are more, it's taken that it did.
const most_examined = 120

// `limit` text colors that need something are each tried with that many such backgrounds.
pub type Joins {
  coats: read Coats,
  limit: Size,
  examined: Set<(List<Match>, List<Match>)> = Set(),
  pub readonly shortfalls: Shortfalls = Shortfalls {},
}

pub fn Joins.new(coats: read Coats, limit: Size) -> Joins { Joins { coats, limit } }

// No circumstances, then those that each rule needs, and then those that a text color and a
// background need between them, as when a link is hovered while its card is dark.
pub fn Joins.worth_trying(edit self, edit all: Contests, contests: [Size]) -> Set<Needs> {
  var tried = Set.of([no_needs])
  for contest in contests {
    for each in all.matches(contest) { tried.add(each.needs) }
  }

  if tried.size < 3 { return tried }

  texts = @to_join(all, contests, is_text: true)
  if texts.is_empty() { return tried }

  backgrounds = @to_join(all, contests, is_text: false)
  for (text, background) in joins(all, texts.first_items(@limit), backgrounds.first_items(@limit)) {
    tried.add(all.joined(text.needs, background.needs))
  }

  is_in_doubt = max(texts.size, backgrounds.size) > @limit and not backgrounds.is_empty()
  if is_in_doubt
      and @examined.add((texts, backgrounds))
      and @left_out(all, texts, backgrounds) is some(late) {
    @shortfalls.add(:joined, all.coat_of(late.entry).rule())
  }

  tried
}

fn joins(all: Contests, texts: [Match], backgrounds: [Match]) -> List<(Match, Match)> {
  texts.flat_map(text => backgrounds.filter_map(background => {
    is_pointless = text.needs == background.needs
      or is_overridden(all, text, texts, background)
      or is_overridden(all, background, backgrounds, text)
    if is_pointless { none } else { some((text, background)) }
  }))
}

// This spares trying one theme's text on another's background, where each theme sets both.
fn is_overridden(all: Contests, loser: Match, rivals: [Match], partner: Match) -> Bool {
  rivals.any(rival => {
    rival.needs == partner.needs
      and (rival.level, rival.surface) == (loser.level, loser.surface)
      and [loser, partner].any(each => all.sheet_of(each.entry) == all.sheet_of(rival.entry))
      and all.beats(rival.entry, loser.entry)
  })
}

// A color past the limit that would have led to some other circumstances being tried.
fn Joins.left_out(self, all: Contests, texts: [Match], backgrounds: [Match]) -> Match? {
  for colors in [texts, backgrounds] {
    if colors.size > @limit + most_examined { return colors[@limit] }
  }

  made = joins(all, texts.first_items(@limit), backgrounds.first_items(@limit))
    + (texts + backgrounds).map(each => (each, each))
  tried = Set.of(made.map(((one, other)) => all.union(one.needs, other.needs)))
  (text, background) = try joins(all, texts, backgrounds)
    .first_where(((one, other)) => not tried.has(all.union(one.needs, other.needs)))
  if texts.first_items(@limit).has(text) { background } else { text }
}

// The nearest text colors, or backgrounds, that only show in some circumstances.
fn Joins.to_join(self, all: Contests, contests: [Size], is_text: Bool) -> List<Match> {
  wanted = if @shortfalls.by_limit.is_empty() { @limit + most_examined + 1 } else { @limit }
  var found = List<Match>(), seen = Set<(Size, Specificity?, Size, Needs)>(), covered = Set<Size>()
  for contest in contests {
    rivals = all.matches(contest)
    if (rivals[0].surface is :text) != is_text { continue }

    for each in rivals {
      if found.size == wanted { return found }

      coat = all.coat_of(each.entry)
      if each.needs == no_needs or coat.films.is_empty() or covered.has(coat.sheet) { continue }

      // Several of a rule's selectors or alternatives may come to the same thing on one element.
      entry = all.entries[each.entry]
      if seen.add((entry.coat, entry.selector.specificity, each.level, each.needs)) {
        found.push(each)
      }
    }

    covered.extend(@covering_sheets(all, rivals))
  }

  found
}

// The stylesheets whose colors further out never show, because one of their rivals here always
// applies, and nothing can show through any rival.
fn Joins.covering_sheets(self, all: Contests, rivals: [Match]) -> List<Size> {
  sheets = rivals
    .filter(each => each.needs == no_needs and all.can_hide(each.entry))
    .map(each => all.sheet_of(each.entry))
  is_solid = rivals.all(each => all.coat_of(each.entry).films.any(film => {
    not film.is_see_through
      and film.relies_on.is_empty()
      and film.paints.all(paint => @coats.is_opaque(paint))
  }))

  if is_solid { sheets } else { [] }
}
