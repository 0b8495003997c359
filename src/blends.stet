// A translucent background is blended with each stack beneath it, so a few lines can stand for
// billions of combinations. A search first tries them all, and counts its work. If that passes the
// limit, it's given up for one that thins them out.
import ./color
import ./combinations
import ./pair { Paint }
import ./shortfalls { Limit, RulePlace, Shortfalls }

// The steps that each kind of work counts as, going by its time and memory. A stack is made by
// laying each of its colors.
pub table Work | steps: Int {
  trying_text  | 1
  laying_color | 2
  keeping_pair | 32
}

// Up to this many combinations are never thinned out.
pub const few = 16

// `rules` has the rule that each paint is in. `steps_left` is none if the search thins out.
pub type Blends {
  paints: [Paint],
  rules: [RulePlace],
  steps_left: Int?,
  pub readonly shortfalls: Shortfalls = Shortfalls {},
}

pub fn Blends.new(paints: [Paint], rules: [RulePlace], steps: Size?) -> Blends {
  Blends { paints, rules, steps_left: steps }
}

pub fn Blends.thins(self) -> Bool { @steps_left is none }
pub fn Blends.is_given_up(self) -> Bool { @steps_left is some(left) and left < 0 }

// Counts some work before it's done. Returns false if the search is given up instead.
pub fn Blends.afford(edit self, work: Work, count: Int) -> ignorable Bool {
  if edit @steps_left is some(left) and left >= 0 { left -= work.steps * count }
  not @is_given_up()
}

// For each paint on top, the positions of the stacks that it's tried on, or none if they aren't
// thinned out. It's tried on the darkest and the lightest, where contrast is likeliest to be lost,
// and no stack is left out.
pub fn Blends.thinned(edit self, tops: [Size], stacks: [List<Size>]) -> List<List<Size>>? {
  if not @thins() or min(tops.size, stacks.size) <= 2 or tops.size * stacks.size <= few {
    return none
  }

  @shortfalls.add(:blends, @rules[tops[0]])
  ends = @extremes(stacks)

  // One rule's colors are likely a variable's, and a share in order keeps each with its own theme.
  if tops.all(top => @rules[top] == @rules[tops[0]]) {
    return List.filled_by(tops.size, at => ends + share(at, tops.size, stacks.size))
  }

  // Shares would shift with each stylesheet that's absent, and so add up to all the combinations.
  top_ends = @extremes(tops.map(top => List.filled(1, top)))
  List.filled_by(tops.size, at => if top_ends.has(at) {
    share(0, 1, stacks.size)
  } else {
    copy ends
  })
}

fn Blends.extremes(self, stacks: [List<Size>]) -> List<Size> {
  lights = stacks.map(stack => color.light_of_layers(stack.map(paint => @paints[paint].rgba)))
  ends = [lights.find_min_by(light => light), lights.find_max_by(light => light)]
  Set.of(ends.map(at => Size(at else panic("there's a stack")))).into_list()
}

// One of `count` even runs of the positions below `total`. None is empty.
fn share(turn: Size, count: Size, total: Size) -> List<Size> {
  first = turn * total / count
  List.filled_by(max((turn + 1) * total / count - first, 1), offset => first + offset)
}

// The ways to pick one origin for each paint of a stack, given how many each has.
pub fn Blends.picks(edit self, stack: [Size], counts: [Size]) -> List<List<Size>> {
  require every count in counts { count > 0 }

  if @thins() and not combinations.are_all_made(counts, few) {
    @shortfalls.add(:blends, @rules[stack[stack.size - 1]])
    return combinations.of(counts, few)
  }

  var total = 1
  for count in counts { total = min(total * count, Limit.blends.most) }
  if stack.size > 1 and not @afford(:keeping_pair, total) { return [] }
  combinations.of(counts, total)
}
