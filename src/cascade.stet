// Finds the known pairs. Each selector stands for an element, which gets its text color and its
// background from the rules that are known to apply to it or to its ancestors.
import ./beliefs { Beliefs, Source }
import ./blends { Approach, Counting, OverLimit, Thinning }
import ./children { Parents }
import ./coats { Coats, Film }
import ./contests { Contests, Match }
import ./dealer { Dealer }
import ./elements { Elements }
import ./films
import ./joins { Joins }
import ./matching
import ./narrowing { Forms }
import ./origins { Identity }
import ./pages { Absences, Sheets }
import ./pair { Pair }
import ./project { Project }
import ./selectors { Step }
import ./shortfalls { Limit, Shortfalls }
import ./sightings { Loading, Sighting, Sightings }
import ./stacks

// Past this many, what's been paired is forgotten. That costs time, and loses no pair.
const most_scenes = 100_000
const most_combined = 20_000

// Up to this many, it's as quick to try texts with stacks again as to look up how that went.
const many_partners = 100

// The outcomes of the contests that give an element its colors in some circumstances, from the
// element outward. The first may be for its own text.
data Scene { texts: List<Size> = [], backgrounds: List<Size> = [], has_own_text: Bool = false }

type Search<A: Approach> {
  coats: read Coats,
  contests: Contests,
  beliefs: Beliefs,
  joins: Joins,
  absences: Absences = Absences.new(),
  dealer: Dealer<A>,
  sightings: Sightings = Sightings.new(),

  // Every element meets the page's own rules and themes. These keep that work from being done
  // again: the scenes and the colors that are already paired, and the
  // partners of many variables' colors.
  scenes: Set<Scene> = Set(),
  combined: Set<(List<Size>, List<List<Size>>, Source, Loading)> = Set(),
  kept_partners: Map<(List<Identity>, List<List<Identity>>), List<List<Size>>> = Map(),
}

// `pairs` leaves out those in which nothing can be replaced.
pub data Findings { pairs: List<Pair>, shortfalls: Shortfalls }

pub fn known_pairs(
  project: Project,
  join_limit: Size = Limit.joined.most,
  blend_limit: Size = Limit.blends.most,
) -> Findings {
  var all = Coats.of(project)
  if find_all(project, all, join_limit, blend_limit) is some(found) { return found }

  var thinned = find(project, all, join_limit, Thinning {})
  if not thinned.shortfalls.by_limit.has(:blends) { return thinned }

  // If only --variables passed the limit, that mustn't cost the other values a pair.
  all.origins = all.origins.forgotten() else return thinned
  plain = find_all(project, all, join_limit, blend_limit) else return thinned
  thinned.shortfalls.add_all(plain.shortfalls)
  Findings { pairs: plain.pairs + thinned.pairs, shortfalls: thinned.shortfalls }
}

// Returns none if trying every blend would take more than `blend_limit` steps.
fn find_all(project: Project, all_coats: Coats, join_limit: Size, blend_limit: Size) -> Findings? {
  find(project, all_coats, join_limit, Counting { steps_left: blend_limit }) catch OverLimit(_) {
    return none
  }
}

fn find(
  project: Project,
  all_coats: Coats,
  join_limit: Size,
  take approach: any Approach,
) -> Findings {
  var search = Search.of(project, all_coats, join_limit, approach)
  search.pair_within_rules()

  Elements { all, inners, shortfalls } = Elements.of(project)
  search.dealer.shortfalls.add_all(shortfalls)

  colored = search.contests.colored()
  parents = Parents.of(colored)
  for (lineage, conditions) in all {
    parents.each_place(lineage, place => search.pair_on_element(place, conditions))
  }

  forms = Forms.of(Set.of(colored.keys() + colored.filter_map(steps => matching.at_rest(steps))))
  cut_short = forms.each_element(inners.keys(), (lineage, conditions) => {
    parents.each_place(lineage, place => search.pair_on_element(place, conditions))
  })

  if cut_short is some(inner) { search.dealer.shortfalls.add(:forms, inners.value_at(inner)) }
  search.dealer.shortfalls.add_all(project.variables.shortfalls)
  search.finish()
}

fn Search.finish(edit self) -> Findings {
  (believed, faint) = replace(edit @sightings, Sightings.new()).finish()
  var pairs = @beliefs.pairs(:believed, believed, edit @dealer.blends)
  pairs.append(@beliefs.pairs(:faint, faint, edit @dealer.blends))

  @dealer.shortfalls.add_all(@coats.shortfalls)
  @dealer.shortfalls.add_all(@contests.shortfalls)
  @dealer.shortfalls.add_all(@joins.shortfalls)
  @dealer.shortfalls.add_all(@dealer.blends.shortfalls)
  Findings { pairs, shortfalls: @dealer.shortfalls }
}

fn Search.of(project: Project, all: read Coats, join_limit: Size, take approach: A) -> Search<A> {
  Search {
    coats: all,
    contests: Contests.of(project, all),
    beliefs: Beliefs.of(project, all),
    joins: Joins.new(all, join_limit),
    dealer: Dealer.new(all, approach),
  }
}

// Colors that are written in one rule are a pair even if another rule overrides one of them.
fn Search.pair_within_rules(edit self) {
  for _, rule in @coats.all.group_by(coat => (coat.sheet, coat.block)) {
    texts = rule.filter(coat => coat.surface is :text).flat_map(coat => coat.paints())
    backgrounds = rule.filter(coat => coat.surface is not :text).flat_map(coat => coat.paints())
    opaque = backgrounds.filter(paint => @coats.is_opaque(paint))
    @add_all(texts, opaque.map(paint => List.filled(1, paint)), :own_text, :whole)
  }
}

fn Search.pair_on_element(edit self, lineage: [Step], conditions: [Text]) {
  if @scenes.size > most_scenes { @scenes.clear() }
  if @combined.size > most_combined { @combined.clear() }

  contests = @contests.on_element(lineage, conditions)
  var scene = Scene {}
  for circumstances in @joins.worth_trying(edit @contests, contests) {
    scene.clear()
    for contest in contests {
      outcome = @contests.outcome(contest, circumstances) else continue
      Match { surface, level, .. } = @contests.matches(contest)[0]
      if surface is :text { scene.texts.push(outcome) } else { scene.backgrounds.push(outcome) }
      if surface is :text and level == lineage.size - 1 { scene.has_own_text = true }
    }

    if not scene.texts.is_empty() and @scenes.add(scene) { @pair_in(scene) }
  }
}

fn Scene.clear(edit self) {
  @texts.clear()
  @backgrounds.clear()
  @has_own_text = false
}

// On the page that has every stylesheet, and then on those where other colors show.
fn Search.pair_in(edit self, scene: Scene) {
  @pair_on_page(scene, [])
  for absent in @absences.of(@coats, @contests, scene.texts, scene.backgrounds) {
    @pair_on_page(scene, absent)
  }
}

fn Search.pair_on_page(edit self, scene: Scene, absent: Sheets) {
  backgrounds = scene.backgrounds.flat_map(outcome => films.of(edit @contests, outcome, absent))
  texts = @texts_of(scene, absent)
  if not backgrounds.any(film => @has_literal(film.paints))
      and not texts.any(((paints, _)) => @has_literal(paints)) {
    return stacks.check_limits(edit @dealer, backgrounds)
  }

  laid = stacks.of(edit @dealer, backgrounds)
  page: Loading = if absent.is_empty() {
    :whole
  } else if laid.any(stack => @is_on_white(stack)) {
    @sightings.lacking(
      scene.backgrounds.flat_map(outcome => films.lost_paints(@contests, outcome, absent))
    )
  } else {
    @sightings.lacking([])
  }

  for (paints, source) in texts { @add_all(paints, laid, source, page) }
}

// The paints that the text may have, from the element outward.
fn Search.texts_of(edit self, scene: Scene, absent: Sheets) -> List<(List<Size>, Source)> {
  var texts = List<(List<Size>, Source)>()
  for position, outcome in scene.texts {
    source: Source = if position == 0 and scene.has_own_text { :own_text } else { :inherited_text }
    for Film { paints, is_see_through, .. } in take films.of(edit @contests, outcome, absent) {
      texts.push((paints, source))
      if not is_see_through { return texts }
    }
  }

  texts
}

fn Search.is_on_white(self, stack: [Size]) -> Bool {
  not stack.any(paint => @coats.is_opaque(paint))
}

fn Search.has_literal(self, paints: [Size]) -> Bool { @beliefs.has_stake(:believed, paints) }

fn Search.add_all(
  edit self,
  texts: List<Size>,
  stacks: List<List<Size>>,
  source: Source,
  page: Loading,
) {
  if not @has_literal(texts) and not stacks.any(stack => @has_literal(stack)) { return }

  if texts.size > 1 and stacks.size > 1 {
    if @combined.has((texts, stacks, source, page)) { return }
    @combined.add((texts, stacks, source, page))
  }

  for at, own in @partners(texts, stacks) {
    for stack in own {
      @add(Sighting { text: texts[at], stack: stacks[stack] }, source, page)
    }
  }
}

// For each text, the positions of the stacks that it's dealt, less those of other themes. With many
// themes that's slow to work out, so it's kept for the other rules that use the same variables.
fn Search.partners(edit self, texts: [Size], stacks: [List<Size>]) -> List<List<Size>> {
  is_worth_keeping =
    texts.size * stacks.size > many_partners and texts.any(text => @coats.origins.is_traced(text))
  if not is_worth_keeping { return @find_partners(texts, stacks) }

  if @kept_partners.size > most_combined { @kept_partners.clear() }
  key = (@identities(texts), stacks.map(stack => @identities(stack)))
  if not @kept_partners.has(key) { @kept_partners[key] = @find_partners(texts, stacks) }
  @kept_partners[key]
}

fn Search.find_partners(edit self, texts: [Size], stacks: [List<Size>]) -> List<List<Size>> {
  var dealt = @dealer.deal(:text, texts, stacks)
  for at, text in texts {
    if @coats.origins.is_traced(text) {
      dealt[at].retain(stack => not @coats.origins.are_apart(@coats.paints, text, stacks[stack]))
    }
  }

  dealt
}

fn Search.identities(self, paints: [Size]) -> List<Identity> {
  paints.map(paint => @coats.origins.identity(paint))
}

fn Search.add(edit self, take sighting: Sighting, source: Source, page: Loading) {
  if @sightings.has(sighting, page) { return }

  belief = @beliefs.judge(sighting, source) else return
  (is_on_white, is_blended) = (@is_on_white(sighting.stack), sighting.stack.size > 1)
  before = @sightings.count()
  @sightings.add(sighting, belief, page, is_on_white)
  if is_blended { @dealer.blends.afford_pairs(@sightings.count() - before) }
}
