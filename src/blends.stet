// A translucent background is blended with each stack beneath it, so a few lines can stand for
// billions of combinations. A search first tries them all, and counts its work. If that passes the
// limit, it's given up for one that thins them out.
import ./color
import ./combinations
import ./pair { Paint }
import ./shortfalls { Limit, RulePlace, Shortfalls }

// The steps that each kind of work counts as, going by its time and memory. A stack is made by
// laying each of its colors.
pub table Work | steps: Int {
  trying_text  | 1
  laying_color | 2
  keeping_pair | 32
}

// Up to this many combinations are never thinned out.
const few = 16

// What goes on a stack: a translucent background, or text.
pub type Top = veil | text

// A veil is blended with whatever is beneath it, even the white page.
fn Top.makes_blend(self, stack: [Size]) -> Bool { self is :veil or stack.size > 1 }

// How a search keeps its blending within reach. It calls `afford` before doing some work.
pub trait Approach {
  type Failure
  const thins: Bool
  afford(edit self, work: Work, count: Int) fails Self.Failure
}

// Tries every blend, and fails if that would take too many steps.
pub data Counting { steps_left: Size }
pub data OverLimit {}

pub Counting is Approach {
  thins = false

  fn afford(edit self, work: Work, count: Int) fails OverLimit {
    @steps_left = Size.of(@steps_left - work.steps * count) else fail OverLimit {}
  }
}

// Tries so few that it needn't count them, and so can't fail.
pub data Thinning {}

pub Thinning is Approach {
  thins = true

  fn afford(edit self, _work: Work, _count: Int) fails nothing {}
}

// `rules` has the rule that each paint is in.
pub type Blends<A: Approach> {
  paints: [Paint],
  rules: [RulePlace],
  approach: A,
  pub readonly shortfalls: Shortfalls = Shortfalls {},
}

pub fn Blends.new(paints: [Paint], rules: [RulePlace], take approach: A) -> Blends<A> {
  Blends { paints, rules, approach }
}

pub fn Blends.afford_pairs(edit self, count: Int) { @approach.afford(:keeping_pair, count) }

// Text is free if none of the stacks is a blend.
pub fn Blends.afford_meetings(edit self, top: Top, stacks: [List<Size>], meetings: Int) {
  if not stacks.any(stack => top.makes_blend(stack)) { return }

  match top {
    :veil => {
      height = (stacks.map(stack => stack.size).max() else panic("there's a stack")) + 1
      @approach.afford(:laying_color, meetings * height)
    }
    :text => @approach.afford(:trying_text, meetings)
  }
}

// For each paint on top, the positions of the stacks that it's tried on, or none if these meetings
// aren't thinned out. Only the blends are, and each paint is still tried on all the other stacks.
pub fn Blends.thinned(
  edit self,
  top: Top,
  paints: [Size],
  stacks: [List<Size>],
  meetings: Int,
) -> List<List<Size>>? {
  if not A.thins { return none }

  count = stacks.count(stack => top.makes_blend(stack))
  if min(paints.size, count) <= 2 or min(meetings, paints.size * count) <= few { return none }

  @shortfalls.add(:blends, @rules[paints[0]])
  var plain = List<Size>(), blended = List<Size>()
  for at, stack in stacks {
    if top.makes_blend(stack) { blended.push(at) } else { plain.push(at) }
  }

  @samples(paints, blended.map(at => @light_of(stacks[at])))
    .map(sample => plain + sample.map(at => blended[at]))
}

// For each paint on top, some positions among blends that give this much light. It's tried on the
// darkest and the lightest, where contrast is likeliest to be lost, and no blend is left out.
fn Blends.samples(self, tops: [Size], lights: [Int]) -> List<List<Size>> {
  ends = extremes(lights)

  // One rule's colors are likely a variable's, and a share in order keeps each with its own theme.
  if tops.all(top => @rules[top] == @rules[tops[0]]) {
    return List.filled_by(tops.size, at => ends + share(at, tops.size, lights.size))
  }

  // Shares would shift with each stylesheet that's absent, and so add up to all the combinations.
  top_ends = extremes(tops.map(top => @light_of([top])))
  List.filled_by(tops.size, at => if top_ends.has(at) {
    share(0, 1, lights.size)
  } else {
    copy ends
  })
}

fn Blends.light_of(self, stack: [Size]) -> Int {
  color.light_of_layers(stack.map(paint => @paints[paint].rgba))
}

fn extremes(lights: [Int]) -> List<Size> {
  ends = [lights.find_min_by(light => light), lights.find_max_by(light => light)]
  Set.of(ends.map(at => Size(at else panic("there's a stack")))).into_list()
}

// One of `count` even runs of the positions below `total`. None is empty.
fn share(turn: Size, count: Size, total: Size) -> List<Size> {
  first = turn * total / count
  List.filled_by(max((turn + 1) * total / count - first, 1), offset => first + offset)
}

// The ways to pick one origin for each paint of a stack, given how many each has.
pub fn Blends.picks(edit self, stack: [Size], counts: [Size]) -> List<List<Size>> {
  require every count in counts { count > 0 }

  if A.thins and not combinations.are_all_made(counts, few) {
    @shortfalls.add(:blends, @rules[stack[stack.size - 1]])
    return combinations.of(counts, few)
  }

  var total = 1
  for count in counts { total = min(total * count, Limit.blends.most) }
  if stack.size > 1 { @afford_pairs(total) }
  combinations.of(counts, total)
}
