// Works out a varying color, which is one with variables inside, such as rgb(var(--c) / var(--o)).
import colors
import ./shortfalls { Limit }
import ./stylesheet { Run, Stylesheet }
import ./themes { Route, Rules }

pub const transparent: colors.Color = colors.parse("transparent") else panic("it's a color")

pub data Excerpt { sheet: Size, run: Run }

// The definition that each variable is taken to have, or none if its fallback is taken.
type Chosen = Map<Text, Excerpt?>

// The custom properties. Of one variable's definitions that read alike, `by_name` has the first,
// and `alike` has all their rules under that one.
pub type Definitions {
  by_name: Map<Text, List<Excerpt>> = Map(),
  alike: Map<Excerpt, Rules> = Map(),
  by_rule: Map<(Size, Size), Map<Text, Excerpt>> = Map(),
}

// `choices` has those that gave each color, if it's traced. `met` has the variables that the color
// has turned out to depend on.
data Search {
  function: Excerpt,
  is_traced: Bool,
  chosen: Chosen = Map(),
  found: Set<colors.Color> = Set(),
  choices: Map<colors.Color, List<Chosen>> = Map(),
  met: Set<Text> = Set(),
  cut_by: List<Limit> = [],
}

type Attempt = color(colors.Color) | needs(name: Text, has_fallback: Bool) | too_long

// `cut_by` has the limits that may have left some out. `routes` has all the ways to get each color,
// or is empty if they aren't known.
pub data Colors {
  all: List<colors.Color>,
  routes: Map<colors.Color, List<Route>>,
  cut_by: List<Limit>,
}

pub fn Definitions.of(sheets: [Stylesheet]) -> Definitions {
  var all = Definitions {}, firsts = Map<(Text, Text), Excerpt>()
  for position, sheet in sheets {
    for declaration in sheet.declarations {
      name = sheet.variable_set_by(declaration) else continue
      value = Excerpt { sheet: position, run: declaration.value }
      first = firsts.get_or_insert((name, sheet.tidy(value.run)), value)
      if first == value { all.by_name.get_or_insert(name, []).push(value) }
      all.alike.get_or_insert(first, Set()).add((position, declaration.block))
      all.by_rule.get_or_insert((position, declaration.block), Map())[name] = value
    }
  }

  all
}

// The function's colors under its variables' definitions and fallbacks. One that can't be worked
// out is transparent, so that it's looked through.
pub fn Definitions.colors_of(
  self,
  sheets: [Stylesheet],
  function: Excerpt,
  is_traced: Bool = false,
) -> Colors {
  var search = Search { function, is_traced }
  var tried = @explore(sheets, edit search, Limit.definitions.most)
  if tried < Limit.definitions.most { return @colors(search) }

  // There are too many to try, so try what each rule defines together, as a theme does.
  for _, rule in @by_rule {
    if not rule.any((name, _) => search.met.has(name)) { continue }

    search.chosen =
      Map.of(search.met.keys(), name => (name, rule.get(name) else @first(name, 1).first()))
    tried += @explore(sheets, edit search, 1)
  }

  // That may have been all of them, as when each rule gives a single variable its value.
  var check = Search { function, is_traced }
  is_complete =
    @explore(sheets, edit check, tried + 1) <= tried and search.found.has_all(check.found)
  if not is_complete { search.cut_by.push(:definitions) }
  search.choices = if is_complete { take check.choices } else { Map() }
  @colors(search)
}

fn Definitions.colors(self, search: Search) -> Colors {
  routes = search.choices.map((rgba, all) => (rgba, all.map(chosen => @route_of(chosen))))
  Colors { all: search.found.keys(), routes: Map.of_pairs(routes), cut_by: search.cut_by }
}

fn Definitions.route_of(self, chosen: Chosen) -> Route {
  Map.of_pairs(chosen.filter_map((name, definition) => (copy name, copy @alike[try definition])))
}

// Tries up to `limit` ways to choose for the remaining variables, and returns how many it tried.
fn Definitions.explore(self, sheets: [Stylesheet], edit search: Search, limit: Int) -> Int {
  match substitute(sheets, search.function, search.chosen) {
    :color(rgba) => {
      search.found.add(rgba)
      if search.is_traced { search.choices.get_or_insert(rgba, []).push(search.chosen) }
      1
    }
    :too_long => {
      search.found.add(transparent)
      _ = search.cut_by.push_unique(:pieces)
      1
    }
    :needs(name, has_fallback) => {
      search.met.add(name)
      var options = @first(name, limit).map(value => some(value)), tried = 0
      if has_fallback or options.is_empty() { options.insert(0, none) }

      for option in options {
        if tried == limit { break }
        search.chosen[name] = option
        tried += @explore(sheets, edit search, limit - tried)
      }

      _ = search.chosen.swap_remove(name)
      tried
    }
  }
}

// A variable's first definitions, up to `count` of them.
fn Definitions.first(self, name: Str, count: Int) -> List<Excerpt> {
  definitions = @by_name.get(name) else return []
  definitions.first_items(count)
}

// Writes the function out, as far as the first variable that has no choice yet.
fn substitute(sheets: [Stylesheet], function: Excerpt, chosen: Chosen) -> Attempt {
  // Each excerpt is with the number of definitions that it's inside.
  var text = "", waiting: List<(Excerpt, Int)> = [(function, 0)], pieces = 0
  while waiting.pop() is some((next, depth)) {
    Run { first, end } = next.run
    if first == end { continue }
    if depth > chosen.size { return :color(transparent) }  // A definition uses itself.

    pieces += 1
    if pieces > Limit.pieces.most { return :too_long }

    sheet = sheets[next.sheet]
    if not sheet.has_at(first, "var(") {
      text.add("{sheet.text(first)} ")
      waiting.push((Excerpt { ..next, run: Run { first: first + 1, end } }, depth))
      continue
    }

    name = sheet.name_at(first + 1)
    has_fallback = sheet.pieces[first + 1].kind is :word and sheet.has_at(first + 2, ",")
    choice = chosen.get(name) else return :needs(name, has_fallback)
    if choice is none and not has_fallback { return :color(transparent) }

    after = sheet.pieces[first].next
    waiting.push((Excerpt { ..next, run: Run { first: after, end } }, depth))
    waiting.push(match choice {
      some(definition) => (definition, depth + 1)
      none => (Excerpt { ..next, run: Run { first: first + 3, end: after - 1 } }, depth)
    })
  }

  :color(colors.parse(text.trim()) else transparent)
}
