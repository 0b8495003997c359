// Lays an element's backgrounds on each other. A stack is one way in which they can show, as its
// paints from the bottom up. Where they all can be seen through, one has no paints, and is the
// white page. A veil is a translucent paint.
import ./blends { Approach, Thinning }
import ./coats { Coats, Film }
import ./dealer { Dealer }
import ./shortfalls { Limit }

// The backgrounds go from the top down.
pub fn of(edit dealer: Dealer<any Approach>, backgrounds: [Film]) -> List<List<Size>> {
  check_depth(edit dealer, backgrounds)
  lay(edit dealer, backgrounds, Limit.translucent.most)
}

// Notes the limits that these backgrounds pass, on a page that needs no stacks since it has nothing
// to replace. That doesn't count toward the limit on blending.
pub fn check_limits(edit dealer: Dealer<any Approach>, backgrounds: [Film]) {
  check_depth(edit dealer, backgrounds)

  // Whether varying veils have to share depends on the stacks that thinning leaves beneath them,
  // which only laying them can tell.
  coats = dealer.coats
  if backgrounds.any(film => veils_in(coats, film).any(veil => coats.paints[veil].is_varying)) {
    var trial = Dealer.new(coats, Thinning {})
    _ = lay(edit trial, backgrounds, Limit.translucent.most)
    dealer.shortfalls.add_all(trial.shortfalls)
  }
}

// Notes the first veil that lies too deep to be blended.
fn check_depth(edit dealer: Dealer<any Approach>, backgrounds: [Film]) {
  var depth = 0
  for film in backgrounds {
    match film.paints.first_where(paint => not dealer.coats.is_opaque(paint)) {
      some(veil) if depth == Limit.translucent.most =>
        return dealer.shortfalls.add(:translucent, dealer.coats.rules[veil])
      some(_) => depth += 1
      none => if not film.is_see_through { return }
    }
  }
}

fn veils_in(coats: Coats, film: Film) -> List<Size> {
  film.paints.filter(paint => not coats.is_opaque(paint))
}

fn lay(
  edit dealer: Dealer<any Approach>,
  backgrounds: [Film],
  translucent_left: Int,
) -> List<List<Size>> {
  var stacks = List<List<Size>>()
  for position, shown in backgrounds {
    veils = veils_in(dealer.coats, shown)
    is_blended = translucent_left > 0 and not veils.is_empty()
    beneath = if is_blended {
      lay(edit dealer, backgrounds[position + 1..], translucent_left - 1)
    } else {
      []
    }

    dealt = if is_blended { dealer.deal(:veil, veils, beneath) } else { [] }
    var turn = 0
    for paint in shown.paints {
      if dealer.coats.is_opaque(paint) {
        stacks.push([paint])
      } else if is_blended {
        for stack in dealt[turn] { stacks.push(beneath[stack] + [paint]) }
        turn += 1
      }
    }

    if not shown.is_see_through { return stacks }
  }

  stacks.push([])
  stacks
}
