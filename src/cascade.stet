// Finds the known pairs. Each selector stands for an element, which gets its text color and its
// background from the rules that are known to apply to it or to its ancestors.
import ./children { Parents }
import ./coats { Coat, Coats, Film, Surface }
import ./color { Contrast }
import ./combinations
import ./matching { Index, State }
import ./narrowing { Forms, Inner }
import ./pair { Paint, Pair }
import ./project { Project }
import ./selectors { Selector, Step }

// Each further one multiplies the combinations.
const most_translucent_layers = 3

// This many text colors that need something are each tried with this many such backgrounds.
const most_joined = 8

// A coat, under one of its rule's selectors.
data Entry { coat: Size, selector: Selector }

// Something that isn't always so: a state such as :hover, or an at-rule such as @media print.
type Circumstance = state(State) | condition(Text)

// An entry that applies to the element or ancestor at `level`, in some circumstances.
data Match { entry: Size, surface: Surface, level: Size, needs: List<Circumstance> }

// The paints that may show at one depth of one surface of one element.
data Shown { level: Size, surface: Surface, paints: List<Size>, is_see_through: Bool }

// Deals out stacks of backgrounds to the paints that go on top. Each paint gets them all, except
// that the varying paints share the varying stacks if there are too many of both.
data Meetings {
  varying_paints: Size,
  done: Size = 0,
  fixed: List<Size> = [],
  varying: List<Size> = [],
}

// A selector's element may hold no text, or sit on a background that only the markup reveals. So a
// pair that's pieced together from several rules, and that nobody could read, is taken for one that
// never shows.
table Source     | least_believable: Contrast {
  own_text       | 1_500_000
  inherited_text | 3_000_000
}

type Search {
  coats: Coats,
  threshold: Contrast,
  join_limit: Size = most_joined,
  entries: List<Entry> = [],
  index: Index = Index {},
  seen: Set<(Size, List<Size>)> = Set(),
  pairs: List<Pair> = [],

  // Every element meets the page's own rules, of which each stylesheet may have one. These keep
  // that work from being done again: the winners among some rivals, and the colors already paired.
  contests: Map<List<Size>, List<Size>> = Map(),
  combined: Set<(List<Size>, List<List<Size>>, Source)> = Set(),
}

// Leaves out the pairs in which nothing can be replaced.
pub fn known_pairs(project: Project, join_limit: Size = most_joined) -> List<Pair> {
  threshold = project.palette.limits.contrast
  var search = Search { coats: Coats.of(project), threshold, join_limit }
  search.index_coats(project)
  search.pair_within_rules()

  var elements = Set<(List<Step>, List<Text>)>(), inners = Set<Inner>()
  for position, sheet in project.sheets {
    for block, list in project.selectors[position] {
      conditions = coats.scope_of(sheet, block).conditions
      for selector in list.flat_map(each => each.written_out()) {
        elements.add((matching.lineage_of(selector), conditions))
      }

      for selector in list.flat_map(each => each.expanded()) {
        if selector.steps.size > 1 { inners.add(Inner { steps: selector.steps, conditions }) }
      }
    }
  }

  colored = search.colored()
  parents = Parents.of(colored)
  for (lineage, conditions) in elements {
    parents.each_place(lineage, place => search.pair_on_element(place, conditions))
  }

  Forms.of(colored).each_element(inners.keys(), (lineage, conditions) => {
    parents.each_place(lineage, place => search.pair_on_element(place, conditions))
  })

  search.pairs
}

fn Search.colored(self) -> Set<List<Step>> {
  Set.of(@entries.map(entry => copy entry.selector.steps))
}

fn Search.index_coats(edit self, project: Project) {
  for position, coat in @coats.all {
    for selector in project.selectors[coat.sheet][coat.block].flat_map(each => each.written_out()) {
      @index.add(selector, @entries.size)
      @entries.push(Entry { coat: position, selector })
    }
  }
}

// Colors that are written in one rule are a pair even if another rule overrides one of them.
fn Search.pair_within_rules(edit self) {
  for _, rule in @coats.all.group_by(coat => (coat.sheet, coat.block)) {
    texts = rule.filter(coat => coat.surface is :text).flat_map(coat => coat.paints())
    backgrounds = rule.filter(coat => coat.surface is not :text).flat_map(coat => coat.paints())
    opaque = backgrounds.filter(paint => @is_opaque(paint))
    @add_all(texts, opaque.map(paint => List.filled(1, paint)), :own_text)
  }
}

fn Search.is_opaque(self, paint: Size) -> Bool { @coats.paints[paint].rgba.alpha() == 255 }

fn Search.pair_on_element(edit self, lineage: [Step], conditions: [Text]) {
  matches = @matches(lineage, conditions)
  var by_need = Map<Circumstance?, List<Size>>()
  for position, each in matches { by_need.get_or_insert(each.needs.last(), []).push(position) }

  for circumstances in @worth_trying(matches) {
    shown = @resolve(active_in(circumstances, matches, by_need))
    stacks = @stacks(shown.filter(each => each.surface is not :text), most_translucent_layers)
    for texts in shown.filter(each => each.surface is :text) {
      source: Source = if texts.level == lineage.size - 1 { :own_text } else { :inherited_text }
      @add_all(texts.paints, stacks, source)
      if not texts.is_see_through { break }
    }
  }
}

// No circumstances, then those that each rule needs, and then those that a text color and a
// background need between them, as when a link is hovered while its card is dark.
fn Search.worth_trying(self, matches: [Match]) -> Set<List<Circumstance>> {
  var tried = Set.of([List<Circumstance>()] + matches.map(each => copy each.needs))
  if tried.size < 3 { return tried }

  (texts, backgrounds) = (@to_join(matches, is_text: true), @to_join(matches, is_text: false))
  for text in texts {
    for background in backgrounds {
      is_pointless = text.needs == background.needs
        or @is_overridden(text, texts, background.needs)
        or @is_overridden(background, backgrounds, text.needs)
      if not is_pointless { tried.add(copy text.needs + background.needs) }
    }
  }

  tried
}

// The nearest text colors, or backgrounds, that only show in some circumstances.
fn Search.to_join(self, matches: [Match], is_text: Bool) -> List<Match> {
  var found = List<Match>()
  for rivals in matches.chunks_by(each => (each.level, each.surface)) {
    if (rivals[0].surface is :text) != is_text { continue }

    for each in rivals {
      if found.size == @join_limit { return found }
      if each.needs.is_empty() or @coat_of(each.entry).films.is_empty() { continue }
      if not found.any(earlier => @repeats(each, earlier)) { found.push(each) }
    }

    if @always_cover(rivals) { break }
  }

  found
}

// Several of a rule's selectors or alternatives may come to the same thing on one element.
fn Search.repeats(self, one: Match, other: Match) -> Bool {
  (first, second) = (@entries[one.entry], @entries[other.entry])
  first.coat == second.coat
    and first.selector.specificity == second.selector.specificity
    and one.level == other.level
    and one.needs == other.needs
}

// Whether one of them always applies, and nothing further out can show through any of them.
fn Search.always_cover(self, rivals: [Match]) -> Bool {
  rivals.any(each => each.needs.is_empty()) and rivals.all(each => {
    @coat_of(each.entry).films
      .any(film => not film.is_see_through and film.paints.all(paint => @is_opaque(paint)))
  })
}

// This spares trying one theme's text on another's background, where each theme sets both.
fn Search.is_overridden(self, loser: Match, rivals: [Match], needs: [Circumstance]) -> Bool {
  rivals.any(rival => {
    (rival.level, rival.surface) == (loser.level, loser.surface)
      and rival.needs == needs
      and @beats(rival.entry, loser.entry)
  })
}

// From the element outward, and on each element from the top surface down.
fn Search.matches(self, lineage: [Step], conditions: [Text]) -> List<Match> {
  var found = List<Match>()
  for id in @index.lookup(lineage) {
    Entry { coat, selector } = @entries[id]
    for level in 0..lineage.size {
      for way in matching.ways_to_apply(selector, lineage, level) {
        unmet = @coats.all[coat].scope.conditions.filter(each => not conditions.has(each))
        needs = way.states.map(each => Circumstance.state(each))
          + unmet.map(each => Circumstance.condition(each))
        found.push(Match { entry: id, surface: @coats.all[coat].surface, level, needs })
      }
    }
  }

  found.sorted_by(each => (-each.level, Int(each.surface)))
}

// `by_need` has each match's position under one of its needs, so that few have to be looked at.
fn active_in(
  circumstances: [Circumstance],
  matches: [Match],
  by_need: Map<Circumstance?, List<Size>>,
) -> List<Match> {
  var positions: List<Size> = by_need.get(none) else []
  for circumstance in circumstances {
    if by_need.get(circumstance) is some(filed) { positions.extend(filed) }
  }

  positions.sort()
  positions.dedup()
  positions.retain(at => matches[at].needs.all(need => circumstances.has(need)))
  positions.map(at => copy matches[at])
}

fn Search.resolve(edit self, active: [Match]) -> List<Shown> {
  var all = List<Shown>()
  for rivals in active.chunks_by(each => (each.level, each.surface)) {
    var entries = rivals.map(each => each.entry)
    entries.dedup()  // One entry may apply in several ways.
    winners = @winners(entries)
    var depth = 0
    while @film_at(depth, winners) is some(Film { paints, is_see_through }) {
      all.push(Shown { level: rivals[0].level, surface: rivals[0].surface, paints, is_see_through })
      depth += 1
    }
  }

  all
}

// What any of these entries has at this depth, or none if they all end above it.
fn Search.film_at(self, depth: Int, entries: [Size]) -> Film? {
  var joined = Film {}
  for entry in entries {
    film: read Film? = @coat_of(entry).films.get(depth)
    if film is some(own) { joined.paints.extend(own.paints) }
    if film?.is_see_through else true { joined.is_see_through = true }
  }

  if joined.paints.is_empty() { none } else { joined }
}

fn Search.coat_of(self, entry: Size) -> read Coat { @coats.all[@entries[entry].coat] }

// The entries that no rival beats.
fn Search.winners(edit self, take rivals: List<Size>) -> List<Size> {
  if rivals.size == 1 { return rivals }
  if @contests.get(rivals) is some(known) { return known }

  var winners = List<Size>()
  for rival in rivals {
    if winners.any(winner => @beats(winner, rival)) { continue }
    winners.retain(winner => not @beats(rival, winner))
    winners.push(rival)
  }

  @contests[rivals] = winners
  winners
}

fn Search.beats(self, one: Size, other: Size) -> Bool {
  @coat_of(one).beats(
    @entries[one].selector.specificity,
    @coat_of(other),
    @entries[other].selector.specificity,
  )
}

// Each way in which these backgrounds can show, as its paints from the bottom up. Where they all
// can be seen through, one way has no paints, and is the white page.
fn Search.stacks(self, backgrounds: [Shown], translucent_left: Int) -> List<List<Size>> {
  var stacks = List<List<Size>>()
  for position, shown in backgrounds {
    is_blended = translucent_left > 0 and not shown.paints.all(paint => @is_opaque(paint))
    beneath = if is_blended {
      @stacks(backgrounds[position + 1..], translucent_left - 1)
    } else {
      []
    }

    var meetings = @meetings(shown.paints.filter(paint => not @is_opaque(paint)), beneath)
    for paint in shown.paints {
      if @is_opaque(paint) {
        stacks.push([paint])
      } else {
        for stack in meetings.next(@coats.paints[paint]) { stacks.push(beneath[stack] + [paint]) }
      }
    }

    if not shown.is_see_through { return stacks }
  }

  stacks.push([])
  stacks
}

fn Search.meetings(self, paints: [Size], stacks: [List<Size>]) -> Meetings {
  var meetings = Meetings { varying_paints: paints.count(paint => @coats.paints[paint].is_varying) }
  for position, stack in stacks {
    is_varying = stack.any(paint => @coats.paints[paint].is_varying)
    if is_varying { meetings.varying.push(position) } else { meetings.fixed.push(position) }
  }

  meetings
}

// The positions of the stacks that the next paint is tried on.
fn Meetings.next(edit self, paint: Paint) -> List<Size> {
  if not paint.is_varying {
    return List.filled_by(@fixed.size + @varying.size, stack => stack)
  }

  partners = combinations.partners(@done, @varying_paints, @varying.size)
  @done += 1
  @fixed + partners.map(partner => @varying[partner])
}

fn Search.has_literal(self, paints: [Size]) -> Bool {
  paints.any(paint => @coats.paints[paint].literal is not none)
}

fn Search.add_all(edit self, texts: List<Size>, stacks: List<List<Size>>, source: Source) {
  if not @has_literal(texts) and not stacks.any(stack => @has_literal(stack)) { return }

  if texts.size > 1 and stacks.size > 1 {
    if @combined.has((texts, stacks, source)) { return }
    @combined.add((texts, stacks, source))
  }

  var meetings = @meetings(texts, stacks)
  for text in texts {
    for stack in meetings.next(@coats.paints[text]) { @add(text, stacks[stack], source) }
  }
}

fn Search.add(edit self, text: Size, stack: [Size], source: Source) {
  if @seen.has((text, copy stack)) { return }

  pair = Pair { text: @coats.paints[text], backgrounds: stack.map(paint => @coats.paints[paint]) }
  if pair.text.literal is none and pair.backgrounds.all(paint => paint.literal is none) { return }

  is_one_rule = stack.last() is some(top) and @coats.rules[text] == @coats.rules[top]
  if not is_one_rule and pair.contrast_before() < min(source.least_believable, @threshold) {
    return
  }

  @seen.add((text, copy stack))
  @pairs.push(pair)
}
