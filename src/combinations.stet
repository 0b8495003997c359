// Keeps lists of alternatives from multiplying out of reach.

const most_combinations = 1_024

// The ways to pick one position in each of several lists, which have these sizes. If there are too
// many, it returns just enough that no position is missed.
pub fn of(counts: [Size]) -> List<List<Size>> {
  require every count in counts { count > 0 }

  var all: List<List<Size>> = [[]]
  for count in counts {
    if all.size * count > most_combinations {
      longest = counts.max() else panic("there's a list")
      return List.filled_by(longest, turn => counts.map(each => turn % each))
    }

    all = all.flat_map(picks => List.filled_by(count, pick => picks + [pick]))
  }

  all
}

// Which of `other_count` items to combine with the item at `position` among `count`. That's all of
// them, unless it would make too many.
pub fn partners(position: Size, count: Size, other_count: Size) -> List<Size> {
  require position < count

  if count * other_count <= most_combinations { return List.filled_by(other_count, other => other) }
  spread(position, count, other_count)
}

// Just enough partners for the item at `position` that no item of either list is missed.
pub fn spread(position: Size, count: Size, other_count: Size) -> List<Size> {
  require position < count and other_count > 0

  first = position % other_count
  List.filled_by((other_count - first).ceil_div(count), turn => first + turn * count)
}

expect of([]) == [[]]
expect of([2, 1, 2]) == [[0, 0, 0], [0, 0, 1], [1, 0, 0], [1, 0, 1]]

test "every item has a partner, and up to the limit it has them all" {
  count = each(1, 2, 32, 33, 2_000)
  other_count = each(1, 2, 32, 33, 2_000)
  lists = List.filled_by(count, position => partners(position, count, other_count))
  expect lists.all(list => list.size > 0 and Set.of(list).size == list.size)
  expect Set.of(lists.flat_map(list => copy list)).keys().sorted()
    == List.filled_by(other_count, n => n)

  is_few = count * other_count <= 1_024
  expect lists.sum(list => list.size)
    == if is_few { count * other_count } else { max(count, other_count) }
}
