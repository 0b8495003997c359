// Deals out stacks of backgrounds to the paints that go on top. Each paint gets them all, unless
// the blends are thinned out, or there are so many varying paints and varying stacks that they
// share.
import ./blends { Approach, Blends, Top }
import ./coats { Coats }
import ./combinations
import ./shortfalls { Shortfalls }

pub data Dealer<A: Approach> {
  coats: read Coats,
  blends: Blends<A>,
  shortfalls: Shortfalls = Shortfalls {},
}

// Some paints and the stacks that they meet. `fixed` and `varying` have the stacks' positions.
data Meetings {
  paints: Size,
  varying_paints: Size,
  fixed: List<Size> = [],
  varying: List<Size> = [],
}

pub fn Dealer.new(coats: read Coats, take approach: A) -> Dealer<A> {
  Dealer { coats, blends: Blends.new(coats.paints, coats.rules, approach) }
}

// For each paint, the positions of the stacks that it's tried on.
pub fn Dealer.deal(edit self, top: Top, paints: [Size], stacks: [List<Size>]) -> List<List<Size>> {
  meetings = Meetings.of(@coats, paints, stacks)
  @blends.afford_meetings(top, stacks, meetings.unshared())
  if @blends.thinned(top, paints, stacks, meetings.unshared()) is some(lists) { return lists }

  var turn: Size = 0
  paints.map(paint => {
    if not @coats.paints[paint].is_varying { return List.filled_by(stacks.size, stack => stack) }

    partners = combinations.partners(turn, meetings.varying_paints, meetings.varying.size)
    if partners.size < meetings.varying.size { @shortfalls.add(:meetings, @coats.rules[paint]) }
    turn += 1
    meetings.fixed + partners.map(partner => meetings.varying[partner])
  })
}

fn Meetings.of(coats: Coats, paints: [Size], stacks: [List<Size>]) -> Meetings {
  var meetings = Meetings {
    paints: paints.size,
    varying_paints: paints.count(paint => coats.paints[paint].is_varying),
  }

  for position, stack in stacks {
    is_varying = stack.any(paint => coats.paints[paint].is_varying)
    if is_varying { meetings.varying.push(position) } else { meetings.fixed.push(position) }
  }

  meetings
}

// The number of meetings, apart from those that the varying paints share.
fn Meetings.unshared(self) -> Int {
  @paints * @fixed.size + (@paints - @varying_paints) * @varying.size
}
