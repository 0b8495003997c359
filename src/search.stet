// Follows the cascade on one element at a time: in each of the circumstances that it's tried in,
// and on each page where other colors show.
import ./beliefs { Source }
import ./blends { Approach }
import ./coats { Coats, Film }
import ./contests { Contests }
import ./films
import ./pages { Absences, Sheets }
import ./pair { Pair }
import ./pairing { Ink, Pairing }
import ./project { Project }
import ./scenes { Scene, Scenes }
import ./selectors { Step }
import ./shortfalls { Shortfalls }

pub type Search<A: Approach> {
  coats: read Coats,
  pub readonly contests: Contests,
  scenes: Scenes,
  absences: Absences = Absences.new(),
  pairing: Pairing<A>,
}

// `pairs` leaves out those in which nothing can be replaced.
pub data Findings { pairs: List<Pair>, shortfalls: Shortfalls }

pub fn Search.of(
  project: Project,
  all: read Coats,
  join_limit: Size,
  take approach: A,
) -> Search<A> {
  Search {
    coats: all,
    contests: Contests.of(project, all),
    scenes: Scenes.new(all, join_limit),
    pairing: Pairing.new(project, all, approach),
  }
}

// The limits that have been passed so far, in the order of their warnings.
pub fn Search.shortfalls(self) -> edit Shortfalls { @pairing.dealer.shortfalls }

pub fn Search.pair_within_rules(edit self) { @pairing.add_within_rules() }

// Pairs each scene on the page that has every stylesheet, and then on those where other colors
// show.
pub fn Search.pair_on_element(edit self, lineage: [Step], conditions: [Text]) {
  @pairing.forget_if_full()
  for scene in @scenes.new_on(edit @contests, lineage, conditions) {
    @pair_on_page(scene, [])
    for absent in @absences.of(@coats, @contests, scene.texts, scene.backgrounds) {
      @pair_on_page(scene, absent)
    }
  }
}

fn Search.pair_on_page(edit self, scene: Scene, absent: Sheets) {
  backgrounds = scene.backgrounds.flat_map(outcome => films.of(edit @contests, outcome, absent))
  inks = @inks_of(scene, absent)
  @pairing.add_page(inks, backgrounds, absent.is_empty(), () => {
    scene.backgrounds.flat_map(outcome => films.lost_paints(@contests, outcome, absent))
  })
}

// The paints that the text may have, from the element outward.
fn Search.inks_of(edit self, scene: Scene, absent: Sheets) -> List<Ink> {
  var inks = List<Ink>()
  for position, outcome in scene.texts {
    source: Source = if position == 0 and scene.has_own_text { :own_text } else { :inherited_text }
    for Film { paints, is_see_through, .. } in take films.of(edit @contests, outcome, absent) {
      inks.push(Ink { paints, source })
      if not is_see_through { return inks }
    }
  }

  inks
}

pub fn Search.finish(edit self) -> Findings {
  pairs = @pairing.take_pairs()
  var shortfalls = copy @shortfalls()
  shortfalls.add_all(@coats.shortfalls)
  shortfalls.add_all(@contests.shortfalls)
  shortfalls.add_all(@scenes.joins.shortfalls)
  shortfalls.add_all(@pairing.dealer.blends.shortfalls)
  Findings { pairs, shortfalls }
}
