// Tries text colors on the backgrounds that they meet, and collects the pairs.
import ./beliefs { Beliefs, Source }
import ./blends { Approach }
import ./coats { Coats, Film }
import ./dealer { Dealer }
import ./pair { Pair }
import ./partners { Partners }
import ./project { Project }
import ./sightings { Loading, Sighting, Sightings }
import ./stacks

// Past this many, what's been combined is forgotten. That costs time, and loses no pair.
const most_combined = 20_000

// The paints that text may get from one element.
pub data Ink { paints: List<Size>, source: Source }

// Every element meets the page's own rules and themes, so `combined` has the colors that are
// already paired.
pub type Pairing<A: Approach> {
  coats: read Coats,
  beliefs: Beliefs,
  pub dealer: Dealer<A>,
  partners: Partners = Partners.new(),
  sightings: Sightings = Sightings.new(),
  combined: Set<(List<Size>, List<List<Size>>, Source, Loading)> = Set(),
}

pub fn Pairing.new(project: Project, coats: read Coats, take approach: A) -> Pairing<A> {
  Pairing { coats, beliefs: Beliefs.of(project, coats), dealer: Dealer.new(coats, approach) }
}

pub fn Pairing.forget_if_full(edit self) {
  if @combined.size > most_combined { @combined.clear() }
}

// Colors that are written in one rule are a pair even if another rule overrides one of them.
pub fn Pairing.add_within_rules(edit self) {
  for _, rule in @coats.all.group_by(coat => (coat.sheet, coat.block)) {
    texts = rule.filter(coat => coat.surface is :text).flat_map(coat => coat.paints())
    backgrounds = rule.filter(coat => coat.surface is not :text).flat_map(coat => coat.paints())
    opaque = backgrounds.filter(paint => @coats.is_opaque(paint))
    @add_all(texts, opaque.map(paint => List.filled(1, paint)), :own_text, :whole)
  }
}

// Pairs what one element shows on one page. Unless that has every stylesheet, `lost_paints` gives
// the backgrounds that it lacks.
pub fn Pairing.add_page(
  edit self,
  inks: [Ink],
  backgrounds: [Film],
  is_whole: Bool,
  lost_paints: fn() -> List<Size>,
) {
  if not backgrounds.any(film => @has_literal(film.paints))
      and not inks.any(ink => @has_literal(ink.paints)) {
    return stacks.check_limits(edit @dealer, backgrounds)
  }

  laid = stacks.of(edit @dealer, backgrounds)
  page: Loading = if is_whole {
    :whole
  } else if laid.any(stack => @is_on_white(stack)) {
    @sightings.lacking(lost_paints())
  } else {
    @sightings.lacking([])
  }

  for ink in inks { @add_all(ink.paints, laid, ink.source, page) }
}

fn Pairing.add_all(
  edit self,
  texts: List<Size>,
  laid: List<List<Size>>,
  source: Source,
  page: Loading,
) {
  if not @has_literal(texts) and not laid.any(stack => @has_literal(stack)) { return }

  if texts.size > 1 and laid.size > 1 {
    if @combined.has((texts, laid, source, page)) { return }
    @combined.add((texts, laid, source, page))
  }

  for at, own in @partners.of(edit @dealer, texts, laid) {
    for stack in own {
      @add(Sighting { text: texts[at], stack: laid[stack] }, source, page)
    }
  }
}

fn Pairing.add(edit self, take sighting: Sighting, source: Source, page: Loading) {
  if @sightings.has(sighting, page) { return }

  belief = @beliefs.judge(sighting, source) else return
  (is_on_white, is_blended) = (@is_on_white(sighting.stack), sighting.stack.size > 1)
  before = @sightings.count()
  @sightings.add(sighting, belief, page, is_on_white)
  if is_blended { @dealer.blends.afford_pairs(@sightings.count() - before) }
}

fn Pairing.has_literal(self, paints: [Size]) -> Bool { @beliefs.has_stake(:believed, paints) }

fn Pairing.is_on_white(self, stack: [Size]) -> Bool {
  not stack.any(paint => @coats.is_opaque(paint))
}

// The believed pairs, and then the faint ones.
pub fn Pairing.take_pairs(edit self) -> List<Pair> {
  (believed, faint) = replace(edit @sightings, Sightings.new()).finish()
  var pairs = @beliefs.pairs(:believed, believed, edit @dealer.blends)
  pairs.append(@beliefs.pairs(:faint, faint, edit @dealer.blends))
  pairs
}
