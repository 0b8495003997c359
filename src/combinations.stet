// Keeps lists of alternatives from multiplying out of reach.
import ./shortfalls { Limit }

// The ways to pick one position in each of several lists, which have these sizes. If there are more
// than `most`, it returns just enough that no position is missed.
pub fn of(counts: [Size], most: Int = Limit.alternatives.most) -> List<List<Size>> {
  require every count in counts { count > 0 }

  var all: List<List<Size>> = [[]]
  for count in counts {
    if all.size * count > most {
      longest = counts.max() else panic("there's a list")
      return List.filled_by(longest, turn => counts.map(each => turn % each))
    }

    all = all.flat_map(picks => List.filled_by(count, pick => picks + [pick]))
  }

  all
}

// Whether `of` returns them all.
pub fn are_all_made(counts: [Size], most: Int = Limit.alternatives.most) -> Bool {
  if counts.count(count => count > 1) < 2 { return true }

  var product = 1
  for count in counts {
    product *= count
    if product > most { return false }
  }

  true
}

// Which of `other_count` items to combine with the item at `position` among `count`. That's all of
// them, unless it would make too many.
pub fn partners(position: Size, count: Size, other_count: Size) -> List<Size> {
  require position < count

  if count * other_count <= Limit.meetings.most {
    return List.filled_by(other_count, other => other)
  }

  spread(position, count, other_count)
}

// Just enough partners for the item at `position` that no item of either list is missed.
pub fn spread(position: Size, count: Size, other_count: Size) -> List<Size> {
  require position < count and other_count > 0

  first = position % other_count
  List.filled_by((other_count - first).ceil_div(count), turn => first + turn * count)
}

expect of([]) == [[]]
expect of([2, 1, 2]) == [[0, 0, 0], [0, 0, 1], [1, 0, 0], [1, 0, 1]]

test "every item has a partner, and up to the limit it has them all" {
  count = each(1, 2, 32, 33, 2_000)
  other_count = each(1, 2, 32, 33, 2_000)
  lists = List.filled_by(count, position => partners(position, count, other_count))
  expect lists.all(list => list.size > 0 and Set.of(list).size == list.size)
  expect Set.of(lists.flat_map(list => copy list)).keys().sorted()
    == List.filled_by(other_count, n => n)

  is_few = count * other_count <= 1_024
  expect lists.sum(list => list.size)
    == if is_few { count * other_count } else { max(count, other_count) }
}

test "it's known just when some combinations aren't made" {
  counts: List<Size> = [each(1, 2, 32, 1_025), 1, each(1, 32, 33)]
  expect are_all_made(counts) == (Set.of(of(counts)).size == counts[0] * counts[2])
}
