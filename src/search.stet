// Follows the cascade on one element at a time: in each of the circumstances that it's tried in,
// and on each page where other colors show.
import ./beliefs { Source }
import ./blends { Approach }
import ./coats { Coats, Film }
import ./contests { Contests, Match }
import ./films
import ./joins { Joins }
import ./pages { Absences, Sheets }
import ./pair { Pair }
import ./pairing { Ink, Pairing }
import ./project { Project }
import ./selectors { Step }
import ./shortfalls { Shortfalls }

// Past this many, the scenes are forgotten. That costs time, and loses no pair.
const most_scenes = 100_000

// The outcomes of the contests that give an element its colors in some circumstances, from the
// element outward. The first may be for its own text.
data Scene { texts: List<Size> = [], backgrounds: List<Size> = [], has_own_text: Bool = false }

// Many elements come to the same scene, so `scenes` has those that are already paired.
pub type Search<A: Approach> {
  coats: read Coats,
  pub readonly contests: Contests,
  joins: Joins,
  absences: Absences = Absences.new(),
  pairing: Pairing<A>,
  scenes: Set<Scene> = Set(),
}

// `pairs` leaves out those in which nothing can be replaced.
pub data Findings { pairs: List<Pair>, shortfalls: Shortfalls }

pub fn Search.of(
  project: Project,
  all: read Coats,
  join_limit: Size,
  take approach: A,
) -> Search<A> {
  Search {
    coats: all,
    contests: Contests.of(project, all),
    joins: Joins.new(all, join_limit),
    pairing: Pairing.new(project, all, approach),
  }
}

// The limits that have been passed so far, in the order of their warnings.
pub fn Search.shortfalls(self) -> edit Shortfalls { @pairing.dealer.shortfalls }

pub fn Search.pair_within_rules(edit self) { @pairing.add_within_rules() }

pub fn Search.pair_on_element(edit self, lineage: [Step], conditions: [Text]) {
  if @scenes.size > most_scenes { @scenes.clear() }
  @pairing.forget_if_full()

  contests = @contests.on_element(lineage, conditions)
  var scene = Scene {}
  for circumstances in @joins.worth_trying(edit @contests, contests) {
    scene.clear()
    for contest in contests {
      outcome = @contests.outcome(contest, circumstances) else continue
      Match { surface, level, .. } = @contests.matches(contest)[0]
      if surface is :text { scene.texts.push(outcome) } else { scene.backgrounds.push(outcome) }
      if surface is :text and level == lineage.size - 1 { scene.has_own_text = true }
    }

    if not scene.texts.is_empty() and @scenes.add(scene) { @pair_in(scene) }
  }
}

fn Scene.clear(edit self) {
  @texts.clear()
  @backgrounds.clear()
  @has_own_text = false
}

// On the page that has every stylesheet, and then on those where other colors show.
fn Search.pair_in(edit self, scene: Scene) {
  @pair_on_page(scene, [])
  for absent in @absences.of(@coats, @contests, scene.texts, scene.backgrounds) {
    @pair_on_page(scene, absent)
  }
}

fn Search.pair_on_page(edit self, scene: Scene, absent: Sheets) {
  backgrounds = scene.backgrounds.flat_map(outcome => films.of(edit @contests, outcome, absent))
  inks = @inks_of(scene, absent)
  @pairing.add_page(inks, backgrounds, absent.is_empty(), () => {
    scene.backgrounds.flat_map(outcome => films.lost_paints(@contests, outcome, absent))
  })
}

// The paints that the text may have, from the element outward.
fn Search.inks_of(edit self, scene: Scene, absent: Sheets) -> List<Ink> {
  var inks = List<Ink>()
  for position, outcome in scene.texts {
    source: Source = if position == 0 and scene.has_own_text { :own_text } else { :inherited_text }
    for Film { paints, is_see_through, .. } in take films.of(edit @contests, outcome, absent) {
      inks.push(Ink { paints, source })
      if not is_see_through { return inks }
    }
  }

  inks
}

pub fn Search.finish(edit self) -> Findings {
  pairs = @pairing.take_pairs()
  var shortfalls = copy @shortfalls()
  shortfalls.add_all(@coats.shortfalls)
  shortfalls.add_all(@contests.shortfalls)
  shortfalls.add_all(@joins.shortfalls)
  shortfalls.add_all(@pairing.dealer.blends.shortfalls)
  Findings { pairs, shortfalls }
}
