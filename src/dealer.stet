// Deals out stacks of backgrounds to the paints that go on top. Each paint gets them all, unless
// the blends are thinned out, or there are so many varying paints and varying stacks that they
// share.
import ./blends { Approach, Blends, Top }
import ./coats { Coats }
import ./combinations
import ./shortfalls { Shortfalls }

pub data Dealer<A: Approach> {
  coats: read Coats,
  blends: Blends<A>,
  shortfalls: Shortfalls = Shortfalls {},
}

pub fn Dealer.new(coats: read Coats, take approach: A) -> Dealer<A> {
  Dealer { coats, blends: Blends.new(coats.paints, coats.rules, approach) }
}

// For each paint, the positions of the stacks that it's tried on.
pub fn Dealer.deal(edit self, top: Top, paints: [Size], stacks: [List<Size>]) -> List<List<Size>> {
  sharers = paints.count(paint => @is_varying(paint))
  var fixed = List<Size>(), varying = List<Size>()
  if sharers > 0 {
    for at, stack in stacks {
      if stack.any(paint => @is_varying(paint)) { varying.push(at) } else { fixed.push(at) }
    }
  }

  // The meetings that the varying paints share have a limit of their own.
  meetings = paints.size * stacks.size - sharers * varying.size
  @blends.afford_meetings(top, stacks, meetings)
  if @blends.thinned(top, paints, stacks, meetings) is some(lists) { return lists }

  var turn: Size = 0
  paints.map(paint => {
    if not @is_varying(paint) { return List.filled_by(stacks.size, stack => stack) }

    partners = combinations.partners(turn, sharers, varying.size)
    if partners.size < varying.size { @shortfalls.add(:meetings, @coats.rules[paint]) }
    turn += 1
    fixed + partners.map(partner => varying[partner])
  })
}

fn Dealer.is_varying(self, paint: Size) -> Bool { @coats.paints[paint].is_varying }
