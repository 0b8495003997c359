// Finds what colors an element in each of the circumstances that it's tried in.
import ./coats { Coats }
import ./contests { Contests, Match }
import ./joins { Joins }
import ./selectors { Step }

// Past this many, the scenes are forgotten. That costs time, and loses no pair.
const most_scenes = 100_000

// The outcomes of the contests that give an element its colors in some circumstances, from the
// element outward. The first may be for its own text.
pub data Scene { texts: List<Size> = [], backgrounds: List<Size> = [], has_own_text: Bool = false }

// Many elements come to the same scene, so `seen` has those that have been found already.
pub type Scenes { pub readonly joins: Joins, seen: Set<Scene> = Set() }

pub fn Scenes.new(coats: read Coats, join_limit: Size) -> Scenes {
  Scenes { joins: Joins.new(coats, join_limit) }
}

// The element's scenes that have a text color, and haven't been seen before.
pub fn Scenes.new_on(
  edit self,
  edit all: Contests,
  lineage: [Step],
  conditions: [Text],
) -> List<Scene> {
  if @seen.size > most_scenes { @seen.clear() }

  contests = all.on_element(lineage, conditions)
  var found = List<Scene>(), scene = Scene {}
  for circumstances in @joins.worth_trying(edit all, contests) {
    scene.clear()
    for contest in contests {
      outcome = all.outcome(contest, circumstances) else continue
      Match { surface, level, .. } = all.matches(contest)[0]
      if surface is :text { scene.texts.push(outcome) } else { scene.backgrounds.push(outcome) }
      if surface is :text and level == lineage.size - 1 { scene.has_own_text = true }
    }

    if not scene.texts.is_empty() and @seen.add(scene) { found.push(scene) }
  }

  found
}

fn Scene.clear(edit self) {
  @texts.clear()
  @backgrounds.clear()
  @has_own_text = false
}
