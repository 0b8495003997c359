// Chooses the stacks that each text color is tried on: those that it's dealt, less those of other
// themes.
import ./blends { Approach }
import ./dealer { Dealer }
import ./origins { Identity }

// Up to this many meetings, it's as quick to choose again as to look up how that went.
const many_meetings = 100

// Past this many, the choices are forgotten. That costs time, and loses no pair.
const most_kept = 20_000

// With many themes choosing is slow, so it's kept for the other rules that use the same variables.
pub type Partners { kept: Map<(List<Identity>, List<List<Identity>>), List<List<Size>>> = Map() }

pub fn Partners.new() -> Partners { Partners {} }

// For each text, the positions of its stacks.
pub fn Partners.of(
  edit self,
  edit dealer: Dealer<any Approach>,
  texts: [Size],
  stacks: [List<Size>],
) -> List<List<Size>> {
  coats = dealer.coats
  is_worth_keeping =
    texts.size * stacks.size > many_meetings and texts.any(text => coats.origins.is_traced(text))
  if not is_worth_keeping { return choose(edit dealer, texts, stacks) }

  if @kept.size > most_kept { @kept.clear() }
  key = (coats.origins.identities(texts), stacks.map(stack => coats.origins.identities(stack)))
  if not @kept.has(key) { @kept[key] = choose(edit dealer, texts, stacks) }
  @kept[key]
}

fn choose(
  edit dealer: Dealer<any Approach>,
  texts: [Size],
  stacks: [List<Size>],
) -> List<List<Size>> {
  var dealt = dealer.deal(:text, texts, stacks)
  coats = dealer.coats
  for at, text in texts {
    if coats.origins.is_traced(text) {
      dealt[at].retain(stack => not coats.origins.are_apart(coats.paints, text, stacks[stack]))
    }
  }

  dealt
}
