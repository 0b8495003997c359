// Finds the known pairs. Each selector stands for an element, which gets its text color and its
// background from the rules that are known to apply to it or to its ancestors.
import ./children { Parents }
import ./coats { Coats, Film }
import ./color { Contrast }
import ./combinations
import ./contests { Contests, Match, Needs, no_needs }
import ./matching
import ./narrowing { Forms, Inner }
import ./pair { Paint, Pair }
import ./project { Project }
import ./selectors { Step }

// Each further one multiplies the combinations.
const most_translucent_layers = 3

// This many text colors that need something are each tried with this many such backgrounds.
const most_joined = 8

// Past this many scenes they're all forgotten. That costs time, and loses no pair.
const most_scenes = 100_000

// The outcomes of the contests that give an element its colors in some circumstances, from the
// element outward. The first may be for its own text.
data Scene { texts: List<Size> = [], backgrounds: List<Size> = [], has_own_text: Bool = false }

// Deals out stacks of backgrounds to the paints that go on top. Each paint gets them all, except
// that the varying paints share the varying stacks if there are too many of both.
data Meetings {
  varying_paints: Size,
  done: Size = 0,
  fixed: List<Size> = [],
  varying: List<Size> = [],
}

// A selector's element may hold no text, or sit on a background that only the markup reveals. So a
// pair that's pieced together from several rules, and that nobody could read, is taken for one that
// never shows.
table Source     | least_believable: Contrast {
  own_text       | 1_500_000
  inherited_text | 3_000_000
}

type Search {
  coats: read Coats,
  contests: Contests,
  threshold: Contrast,
  join_limit: Size,
  seen: Set<(Size, List<Size>)> = Set(),
  pairs: List<Pair> = [],

  // Every element meets the page's own rules and themes. These keep that work from being done
  // again: the scenes and the colors that are already paired.
  scenes: Set<Scene> = Set(),
  combined: Set<(List<Size>, List<List<Size>>, Source)> = Set(),
}

// Leaves out the pairs in which nothing can be replaced.
pub fn known_pairs(project: Project, join_limit: Size = most_joined) -> List<Pair> {
  all_coats = Coats.of(project)
  var search = Search.of(project, all_coats, join_limit)
  search.pair_within_rules()

  var elements = Set<(List<Step>, List<Text>)>(), inners = Set<Inner>()
  for position, sheet in project.sheets {
    for block, list in project.selectors[position] {
      conditions = coats.scope_of(sheet, block).conditions
      for selector in list.flat_map(each => each.written_out()) {
        elements.add((matching.lineage_of(selector), conditions))
      }

      for selector in list.flat_map(each => each.expanded()) {
        if selector.steps.size > 1 { inners.add(Inner { steps: selector.steps, conditions }) }
      }
    }
  }

  colored = search.contests.colored()
  parents = Parents.of(colored)
  for (lineage, conditions) in elements {
    parents.each_place(lineage, place => search.pair_on_element(place, conditions))
  }

  Forms.of(colored).each_element(inners.keys(), (lineage, conditions) => {
    parents.each_place(lineage, place => search.pair_on_element(place, conditions))
  })

  search.pairs
}

fn Search.of(project: Project, all: read Coats, join_limit: Size = most_joined) -> Search {
  threshold = project.palette.limits.contrast
  Search { coats: all, contests: Contests.of(project, all), threshold, join_limit }
}

// Colors that are written in one rule are a pair even if another rule overrides one of them.
fn Search.pair_within_rules(edit self) {
  for _, rule in @coats.all.group_by(coat => (coat.sheet, coat.block)) {
    texts = rule.filter(coat => coat.surface is :text).flat_map(coat => coat.paints())
    backgrounds = rule.filter(coat => coat.surface is not :text).flat_map(coat => coat.paints())
    opaque = backgrounds.filter(paint => @is_opaque(paint))
    @add_all(texts, opaque.map(paint => List.filled(1, paint)), :own_text)
  }
}

fn Search.is_opaque(self, paint: Size) -> Bool { @coats.paints[paint].rgba.alpha() == 255 }

fn Search.pair_on_element(edit self, lineage: [Step], conditions: [Text]) {
  if @scenes.size > most_scenes { @scenes.clear() }

  contests = @contests.on_element(lineage, conditions)
  var scene = Scene {}
  for circumstances in @worth_trying(contests) {
    scene.clear()
    for contest in contests {
      outcome = @contests.outcome(contest, circumstances) else continue
      Match { surface, level, .. } = @contests.matches(contest)[0]
      if surface is :text { scene.texts.push(outcome) } else { scene.backgrounds.push(outcome) }
      if surface is :text and level == lineage.size - 1 { scene.has_own_text = true }
    }

    if not scene.texts.is_empty() and @scenes.add(scene) { @pair_in(scene) }
  }
}

fn Scene.clear(edit self) {
  @texts.clear()
  @backgrounds.clear()
  @has_own_text = false
}

fn Search.pair_in(edit self, scene: Scene) {
  backgrounds = scene.backgrounds.flat_map(outcome => @films_of(outcome))
  stacks = @stacks(backgrounds, most_translucent_layers)
  for position, outcome in scene.texts {
    source: Source = if position == 0 and scene.has_own_text { :own_text } else { :inherited_text }
    for texts in @films_of(outcome) {
      @add_all(texts.paints, stacks, source)
      if not texts.is_see_through { return }
    }
  }
}

// No circumstances, then those that each rule needs, and then those that a text color and a
// background need between them, as when a link is hovered while its card is dark.
fn Search.worth_trying(edit self, contests: [Size]) -> Set<Needs> {
  var tried = Set.of([no_needs])
  for contest in contests {
    for each in @contests.matches(contest) { tried.add(each.needs) }
  }

  if tried.size < 3 { return tried }

  (texts, backgrounds) = (@to_join(contests, is_text: true), @to_join(contests, is_text: false))
  for text in texts {
    for background in backgrounds {
      is_pointless = text.needs == background.needs
        or @is_overridden(text, texts, background.needs)
        or @is_overridden(background, backgrounds, text.needs)
      if not is_pointless { tried.add(@contests.joined(text.needs, background.needs)) }
    }
  }

  tried
}

// The nearest text colors, or backgrounds, that only show in some circumstances.
fn Search.to_join(self, contests: [Size], is_text: Bool) -> List<Match> {
  var found = List<Match>()
  for contest in contests {
    rivals = @contests.matches(contest)
    if (rivals[0].surface is :text) != is_text { continue }

    for each in rivals {
      if found.size == @join_limit { return found }
      if each.needs == no_needs or @contests.coat_of(each.entry).films.is_empty() { continue }
      if not found.any(earlier => @repeats(each, earlier)) { found.push(each) }
    }

    if @always_cover(rivals) { break }
  }

  found
}

// Several of a rule's selectors or alternatives may come to the same thing on one element.
fn Search.repeats(self, one: Match, other: Match) -> Bool {
  (first, second) = (@contests.entries[one.entry], @contests.entries[other.entry])
  first.coat == second.coat
    and first.selector.specificity == second.selector.specificity
    and one.level == other.level
    and one.needs == other.needs
}

// Whether one of them always applies, and nothing further out can show through any of them.
fn Search.always_cover(self, rivals: [Match]) -> Bool {
  rivals.any(each => each.needs == no_needs) and rivals.all(each => {
    @contests.coat_of(each.entry).films
      .any(film => not film.is_see_through and film.paints.all(paint => @is_opaque(paint)))
  })
}

// This spares trying one theme's text on another's background, where each theme sets both.
fn Search.is_overridden(self, loser: Match, rivals: [Match], needs: Needs) -> Bool {
  rivals.any(rival => {
    (rival.level, rival.surface) == (loser.level, loser.surface)
      and rival.needs == needs
      and @contests.beats(rival.entry, loser.entry)
  })
}

// The paints that may show at each depth of one surface of one element, from the top down.
fn Search.films_of(self, outcome: Size) -> List<Film> {
  var films = List<Film>()
  while @film_at(films.size, @contests.winners(outcome)) is some(film) { films.push(film) }
  films
}

// What any of these entries has at this depth, or none if they all end above it.
fn Search.film_at(self, depth: Int, entries: [Size]) -> Film? {
  var joined = Film {}
  for entry in entries {
    film: read Film? = @contests.coat_of(entry).films.get(depth)
    if film is some(own) { joined.paints.extend(own.paints) }
    if film?.is_see_through else true { joined.is_see_through = true }
  }

  if joined.paints.is_empty() { none } else { joined }
}

// Each way in which these backgrounds can show, as its paints from the bottom up. Where they all
// can be seen through, one way has no paints, and is the white page.
fn Search.stacks(self, backgrounds: [Film], translucent_left: Int) -> List<List<Size>> {
  var stacks = List<List<Size>>()
  for position, shown in backgrounds {
    is_blended = translucent_left > 0 and not shown.paints.all(paint => @is_opaque(paint))
    beneath = if is_blended {
      @stacks(backgrounds[position + 1..], translucent_left - 1)
    } else {
      []
    }

    var meetings = @meetings(shown.paints.filter(paint => not @is_opaque(paint)), beneath)
    for paint in shown.paints {
      if @is_opaque(paint) {
        stacks.push([paint])
      } else {
        for stack in meetings.next(@coats.paints[paint]) { stacks.push(beneath[stack] + [paint]) }
      }
    }

    if not shown.is_see_through { return stacks }
  }

  stacks.push([])
  stacks
}

fn Search.meetings(self, paints: [Size], stacks: [List<Size>]) -> Meetings {
  var meetings = Meetings { varying_paints: paints.count(paint => @coats.paints[paint].is_varying) }
  for position, stack in stacks {
    is_varying = stack.any(paint => @coats.paints[paint].is_varying)
    if is_varying { meetings.varying.push(position) } else { meetings.fixed.push(position) }
  }

  meetings
}

// The positions of the stacks that the next paint is tried on.
fn Meetings.next(edit self, paint: Paint) -> List<Size> {
  if not paint.is_varying {
    return List.filled_by(@fixed.size + @varying.size, stack => stack)
  }

  partners = combinations.partners(@done, @varying_paints, @varying.size)
  @done += 1
  @fixed + partners.map(partner => @varying[partner])
}

fn Search.has_literal(self, paints: [Size]) -> Bool {
  paints.any(paint => @coats.paints[paint].literal is not none)
}

fn Search.add_all(edit self, texts: List<Size>, stacks: List<List<Size>>, source: Source) {
  if not @has_literal(texts) and not stacks.any(stack => @has_literal(stack)) { return }

  if texts.size > 1 and stacks.size > 1 {
    if @combined.has((texts, stacks, source)) { return }
    @combined.add((texts, stacks, source))
  }

  var meetings = @meetings(texts, stacks)
  for text in texts {
    for stack in meetings.next(@coats.paints[text]) { @add(text, stacks[stack], source) }
  }
}

fn Search.add(edit self, text: Size, stack: [Size], source: Source) {
  if @seen.has((text, copy stack)) { return }

  pair = Pair { text: @coats.paints[text], backgrounds: stack.map(paint => @coats.paints[paint]) }
  if pair.text.literal is none and pair.backgrounds.all(paint => paint.literal is none) { return }

  is_one_rule = stack.last() is some(top) and @coats.rules[text] == @coats.rules[top]
  if not is_one_rule and pair.contrast_before() < min(source.least_believable, @threshold) {
    return
  }

  @seen.add((text, copy stack))
  @pairs.push(pair)
}
