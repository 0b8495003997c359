// Joins the films of the rules that win, on a page that lacks some stylesheets.
import ./coats { Film }
import ./contests { Contests }
import ./pages { Sheets }

// The paints that may show at each depth of one surface of one element, from the top down.
pub fn of(edit contests: Contests, outcome: Size, absent: Sheets) -> List<Film> {
  present = contests.contenders(outcome).filter(entry => not absent.has(contests.sheet_of(entry)))
  winners = contests.winners(present)
  var films = List<Film>()
  while joined_at(contests, films.size, winners, absent) is some(film) { films.push(film) }
  films
}

// What any of these entries has at this depth, or none if they all end above it.
fn joined_at(contests: Contests, depth: Int, entries: [Size], absent: Sheets) -> Film? {
  var joined = Film { is_see_through: not entries.any(entry => contests.can_hide(entry)) }
  for entry in entries {
    film = contests.coat_of(entry).films.get(depth) else {
      joined.is_see_through = true
      continue
    }

    joined.paints.extend(film.paints)
    if film.is_see_through or is_undefined(film, absent) { joined.is_see_through = true }
  }

  if joined.paints.is_empty() { none } else { joined }
}

// The paints that are in absent stylesheets, or get their color from those, and could cover the
// page.
pub fn lost_paints(contests: Contests, outcome: Size, absent: Sheets) -> List<Size> {
  var paints = List<Size>()
  for entry in contests.contenders(outcome) {
    if not contests.can_hide(entry) { continue }

    for film in contests.coat_of(entry).films {
      if absent.has(contests.sheet_of(entry)) or is_undefined(film, absent) {
        paints.extend(film.paints)
      }
    }
  }

  paints
}

fn is_undefined(film: Film, absent: Sheets) -> Bool {
  film.relies_on.any(sheets => pages.has_all(absent, sheets))
}
