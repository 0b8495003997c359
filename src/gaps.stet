// Groups the values that have no close token, so that one new token would cover each group.
import ./literals { Literal }
import ./palette { Limits, Purpose, Value }
import ./plan { Outcome }

// One value for one purpose, however it's written, and the positions of the literals that have it.
pub data Stray { purpose: Purpose, value: Value, uses: List<Size> }

// The first stray is the most used. It's the suggested token, and is close enough to all the rest.
pub data Gap { strays: List<Stray> }

pub fn Gap.suggestion(self) -> read Stray { @strays[0] }
pub fn Gap.use_count(self) -> Int { @strays.sum(stray => stray.uses.size) }

// The gaps that would cover the most uses come first.
pub fn find(literals: [Literal], outcomes: [Outcome], limits: Limits) -> List<Gap> {
  var gaps = List<Gap>(), suggested = Map<Purpose, List<(Value, Size)>>()
  for stray in strays(literals, outcomes).sorted_by(each => -each.uses.size) {
    edit rivals = suggested.get_or_insert(stray.purpose, [])
    if rivals.first_where(((value, _)) => limits.allow(stray.value, value)) is some((_, gap)) {
      gaps[gap].strays.push(stray)
    } else {
      rivals.push((stray.value, gaps.size))
      gaps.push(Gap { strays: [stray] })
    }
  }

  gaps.sorted_by(gap => -gap.use_count())
}

fn strays(literals: [Literal], outcomes: [Outcome]) -> List<Stray> {
  var by_value = Map<(Purpose, Text), Stray>()
  for position, literal in literals {
    if outcomes[position] is not :no_close_token { continue }

    Literal { purpose, value, .. } = literal
    edit stray = by_value.get_or_insert((purpose, value.css()), Stray { purpose, value, uses: [] })
    stray.uses.push(position)
  }

  by_value.values()
}
