// Groups the values that have no close token, so that one new token would cover each group.
import ./literals { Literal }
import ./palette { Limits, Purpose, Value, is_within }
import ./plan { Outcome }

// One value for one purpose, however it's written, and the positions of the literals that have it.
pub data Stray { purpose: Purpose, value: Value, uses: List<Size> }

// The first stray is the most used. It's the suggested token, and is close enough to all the rest.
pub data Gap { strays: List<Stray> }

pub fn Gap.suggestion(self) -> read Stray { @strays[0] }
pub fn Gap.use_count(self) -> Int { @strays.sum(stray => stray.uses.size) }

spec fn Stray.lists(self, position: Int, literal: Literal) -> Bool {
  @purpose == literal.purpose and @value == literal.value and any use in @uses { use == position }
}

spec fn Gap.is_covered(self, limits: Limits) -> Bool {
  @strays.size > 0 and every at in 1..@strays.size {
    @strays[at].purpose == @strays[0].purpose
      and is_within(limits, @strays[at].value, @strays[0].value)
  }
}

// The gaps that would cover the most uses come first.
pub fn find(literals: [Literal], outcomes: [Outcome], limits: Limits) -> List<Gap> {
  // Every value with no close token is in a gap, as that value and under its own purpose.
  claim every position, literal in literals {
    if outcomes.get(position) is some(:no_close_token) {
      any gap in result {
        any stray in gap.strays { stray.lists(position, literal) }
      }
    }
  }

  // A suggestion could replace each of the other values in its gap.
  claim every gap in result { gap.is_covered(limits) }

  var gaps = List<Gap>(), suggested = Map<Purpose, List<(Value, Size)>>()
  by_use = strays(literals, outcomes).sorted_by(each => -each.uses.size)
  for at, stray in by_use {
    invariant every done in by_use[..at] {
      any gap in gaps { gap.strays.has(done) }
    }

    invariant every gap in gaps { gap.is_covered(limits) }
    invariant every purpose, entries in suggested {
      every entry in entries {
        entry.1 < gaps.size
          and gaps[entry.1].strays[0].purpose == purpose
          and gaps[entry.1].strays[0].value == entry.0
      }
    }

    edit rivals = suggested.get_or_insert(stray.purpose, [])
    if rivals.first_where(((value, _)) => limits.allow(stray.value, value)) is some((_, gap)) {
      gaps[gap].strays.push(stray)
    } else {
      rivals.push((stray.value, gaps.size))
      gaps.push(Gap { strays: [stray] })
    }
  }

  gaps.sorted_by(gap => -gap.use_count())
}

fn strays(literals: [Literal], outcomes: [Outcome]) -> List<Stray> {
  claim every position, literal in literals {
    if outcomes.get(position) is some(:no_close_token) {
      any stray in result { stray.lists(position, literal) }
    }
  }

  var by_value = Map<(Purpose, Value), Stray>()
  for position, literal in literals {
    invariant every key, stray in by_value { stray.purpose == key.0 and stray.value == key.1 }
    invariant every done in 0..position {
      if outcomes.get(done) is some(:no_close_token) {
        any _, stray in by_value { stray.lists(done, literals[done]) }
      }
    }

    if outcomes[position] is not :no_close_token { continue }

    Literal { purpose, value, .. } = literal
    edit stray = by_value.get_or_insert((purpose, value), Stray { purpose, value, uses: [] })
    stray.uses.push(position)
  }

  by_value.values()
}
