// Lays an element's backgrounds on each other. A stack is one way in which they can show, as its
// paints from the bottom up. Where they all can be seen through, one has no paints, and is the
// white page.
import ./coats { Film }
import ./dealer { Dealer }
import ./shortfalls { Limit }

// The backgrounds go from the top down.
pub fn of(edit dealer: Dealer, backgrounds: [Film]) -> List<List<Size>> {
  lay(edit dealer, backgrounds, Limit.translucent.most)
}

fn lay(edit dealer: Dealer, backgrounds: [Film], translucent_left: Int) -> List<List<Size>> {
  var stacks = List<List<Size>>()
  for position, shown in backgrounds {
    veils = shown.paints.filter(paint => not dealer.coats.is_opaque(paint))
    beneath = if translucent_left > 0 and not veils.is_empty() {
      lay(edit dealer, backgrounds[position + 1..], translucent_left - 1)
    } else {
      []
    }

    if translucent_left == 0 and veils.first() is some(veil) {
      dealer.shortfalls.add(:translucent, dealer.coats.rules[veil])
    }

    dealt = dealer.deal(:veil, veils, beneath)
    var turn = 0
    for paint in shown.paints {
      if dealer.coats.is_opaque(paint) {
        stacks.push([paint])
      } else {
        for stack in dealt[turn] { stacks.push(beneath[stack] + [paint]) }
        turn += 1
      }
    }

    if not shown.is_see_through { return stacks }
  }

  stacks.push([])
  stacks
}
