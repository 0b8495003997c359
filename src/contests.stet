// Finds the rules that compete to color an element and its ancestors, and which of them win.
//
// Each theme makes an element with each rule inside it, and each of those meets every theme. So
// what's known of an ancestor is kept for the next element that has it, and sets of circumstances
// and of winners go by number.
import ./coats { Coat, Coats, Surface }
import ./matching { Index, State }
import ./project { Project }
import ./selectors { Selector, Step }
import ./shortfalls { Shortfalls }

// Past this many matches and outcomes they're all forgotten. That costs time, and loses no pair. An
// element or an ancestor takes about as much memory as 30 of them.
const most_kept = 1_000_000
const level_weight = 30

// A coat, under one of its rule's selectors.
pub data Entry { coat: Size, selector: Selector }

// Something that isn't always so: a state such as :hover, or an at-rule such as @media print.
type Circumstance = state(State) | condition(Text)

// The number of a list of circumstances.
pub type Needs = Size
pub const no_needs: Needs = 0

// An entry that applies to the element or ancestor at `level`, in some circumstances.
pub data Match { entry: Size, surface: Surface, level: Size, needs: Needs }

// The matches on one surface of one element. `by_need` has each one's position under one of its
// needs, so that few have to be looked at. If it's fixed, it ends alike in all circumstances.
data Contest {
  matches: List<Match>,
  is_fixed: Bool,
  by_need: Map<Size?, List<Size>> = Map(),
  outcomes: Map<Needs, Size?> = Map(),
}

// An ancestor, below the one with the number `parent`, where these at-rules are known to hold.
data Ancestor { parent: Size?, step: Step, conditions: List<Text> }

pub type Contests {
  coats: read Coats,
  pub readonly entries: List<Entry> = [],
  pub readonly shortfalls: Shortfalls = Shortfalls {},
  index: Index = Index {},

  // Each of these is numbered by its position. An outcome has the entries that win within their own
  // stylesheets, since any other may be absent.
  circumstances: Set<Circumstance> = Set(),
  needs: Set<List<Size>> = Set(),
  outcomes: Set<List<Size>> = Set(),

  all: List<Contest> = [],
  by_ancestor: Map<Ancestor, List<Size>> = Map(),
  by_rivals: Map<List<Size>, Size?> = Map(),
  winners_among: Map<List<Size>, List<Size>> = Map(),
  kept: Size = 0,
}

pub fn Contests.of(project: Project, coats: read Coats) -> Contests {
  var contests = Contests { coats }
  contests.needs.put([])
  for position, coat in coats.all {
    for selector in project.selectors[coat.sheet][coat.block].flat_map(each => each.written_out()) {
      contests.index.add(selector, contests.entries.size)
      contests.entries.push(Entry { coat: position, selector })
    }
  }

  contests
}

fn number_in<T: Key + Copy + Owned>(edit numbered: Set<T>, item: T) -> Size {
  numbered.position(item) else {
    numbered.add(item)
    return numbered.size - 1
  }
}

pub fn Contests.colored(self) -> Set<List<Step>> {
  Set.of(@entries.map(entry => copy entry.selector.steps))
}

pub fn Contests.coat_of(self, entry: Size) -> read Coat { @coats.all[@entries[entry].coat] }
pub fn Contests.sheet_of(self, entry: Size) -> Size { @coat_of(entry).sheet }
pub fn Contests.can_hide(self, entry: Size) -> Bool { @coat_of(entry).can_hide }
pub fn Contests.matches(self, contest: Size) -> [Match] { @all[contest].matches }
pub fn Contests.contenders(self, outcome: Size) -> [Size] { @outcomes.key_at(outcome) }

pub fn Contests.joined(edit self, one: Needs, other: Needs) -> Needs {
  number_in(edit @needs, @needs.key_at(one) + @needs.key_at(other))
}

// The circumstances of both, the same in whichever order they're asked for.
pub fn Contests.union(self, one: Needs, other: Needs) -> List<Size> {
  Set.of(@needs.key_at(one) + @needs.key_at(other)).into_list().sorted()
}

// The contests from the element outward, and on each element from the top surface down. Their
// numbers are good until the next call.
pub fn Contests.on_element(edit self, lineage: [Step], conditions: [Text]) -> List<Size> {
  if @kept > most_kept { @forget() }

  candidates = @index.lookup(lineage)
  var found = List<List<Size>>(), parent: Size? = none
  for level, step in lineage[..lineage.size - 1] {
    ancestor = Ancestor { parent, step, conditions: copy conditions }
    if not @by_ancestor.has(ancestor) {
      @by_ancestor[ancestor] = @add_level(candidates, lineage[..level + 1], conditions)
    }

    at = @by_ancestor.position(ancestor) else panic("it's been added")
    found.push(@by_ancestor.value_at(at))
    parent = at
  }

  found.push(@add_level(candidates, lineage, conditions))
  found.reversed().flat_map(contests => copy contests)
}

fn Contests.forget(edit self) {
  @all.clear()
  @by_ancestor.clear()
  @by_rivals.clear()
  @winners_among.clear()
  @kept = 0
}

// Adds the contests on the lineage's last element.
fn Contests.add_level(
  edit self,
  candidates: [Size],
  lineage: [Step],
  conditions: [Text],
) -> List<Size> {
  level = lineage.size - 1
  var found = List<Match>()
  for entry in candidates {
    ways = matching.ways_to_apply(@entries[entry].selector, lineage, level)
    if ways.has_more { @shortfalls.add(:ways, @coat_of(entry).rule()) }

    for way in ways.all {
      unmet = @coat_of(entry).scope.conditions.filter(each => not conditions.has(each))
      needed = way.states.map(each => Circumstance.state(each))
        + unmet.map(each => Circumstance.condition(each))
      numbers = needed.map(each => number_in(edit @circumstances, each))
      needs = number_in(edit @needs, numbers)
      found.push(Match { entry, surface: @coat_of(entry).surface, level, needs })
    }
  }

  @kept += level_weight + found.size
  found.sort_by(each => Int(each.surface))
  found.chunks_by(each => each.surface).map(matches => @add_contest(matches))
}

fn Contests.add_contest(edit self, matches: [Match]) -> Size {
  is_fixed = matches.all(each => each.needs == no_needs)
    or matches.all(each => @coat_of(each.entry).films.is_empty())
  var contest = Contest { matches, is_fixed }
  for position, each in matches {
    contest.by_need.get_or_insert(@needs.key_at(each.needs).last(), []).push(position)
  }

  @all.push(contest)
  @all.size - 1
}

// How a contest ends in these circumstances, or none if it gives no color.
pub fn Contests.outcome(edit self, contest: Size, given: Needs) -> Size? {
  circumstances = if @all[contest].is_fixed { no_needs } else { given }
  if @all[contest].outcomes.get(circumstances) is some(known) { return known }

  rivals = @active_in(@all[contest], @needs.key_at(circumstances))
  if not @by_rivals.has(rivals) { @by_rivals[rivals] = @decide(rivals) }
  @all[contest].outcomes[circumstances] = @by_rivals[rivals]
  @kept += 1
  @by_rivals[rivals]
}

fn Contests.active_in(self, contest: Contest, circumstances: [Size]) -> List<Size> {
  var positions: List<Size> = contest.by_need.get(none) else []
  for circumstance in circumstances {
    if contest.by_need.get(circumstance) is some(filed) { positions.extend(filed) }
  }

  positions.sort()
  positions.retain(at => {
    @needs.key_at(contest.matches[at].needs).all(need => circumstances.has(need))
  })

  var entries = positions.map(at => contest.matches[at].entry)
  entries.dedup()  // One entry may apply in several ways.
  entries
}

fn Contests.decide(edit self, rivals: [Size]) -> Size? {
  contenders =
    rivals.chunks_by(entry => @coat_of(entry).sheet).list().flat_map(own => @unbeaten(own))
  if contenders.all(entry => @coat_of(entry).films.is_empty()) { return none }
  number_in(edit @outcomes, contenders)
}

// The entries that no rival beats.
pub fn Contests.winners(edit self, rivals: List<Size>) -> List<Size> {
  if rivals.size <= 2 { return @unbeaten(rivals) }

  if not @winners_among.has(rivals) {
    @winners_among[rivals] = @unbeaten(rivals)
    @kept += rivals.size
  }

  @winners_among[rivals]
}

fn Contests.unbeaten(self, rivals: [Size]) -> List<Size> {
  var winners = List<Size>()
  for rival in rivals {
    if winners.any(winner => @beats(winner, rival)) { continue }
    winners.retain(winner => not @beats(rival, winner))
    winners.push(rival)
  }

  winners
}

pub fn Contests.beats(self, one: Size, other: Size) -> Bool {
  @coat_of(one).beats(
    @entries[one].selector.specificity,
    @coat_of(other),
    @entries[other].selector.specificity,
  )
}
