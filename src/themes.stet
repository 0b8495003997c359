// A theme's variables go together. Where two rules each define both of two variables, a text color
// that one rule gives isn't paired with a background that the other gives.
import ./shortfalls { RulePlace }

pub type Rules = Set<RulePlace>

// The variables that a color has to come through, each with the rules whose definitions lead to it.
pub type Route = Map<Text, Rules>

// `definers` has the rules that define each variable. `links` has, for each variable, the others
// that are in its definitions, with the rules that put them there.
pub type Themes { definers: Map<Text, Rules> = Map(), links: Map<Text, Map<Text, Rules>> = Map() }

pub fn Themes.new() -> Themes { Themes {} }

pub fn Themes.add_definition(edit self, name: Str, rule: RulePlace) {
  @definers.get_or_insert(name, Set()).add(rule)
}

pub fn Themes.add_link(edit self, name: Str, rule: RulePlace, other: Str) {
  @links.get_or_insert(name, Map()).get_or_insert(other, Set()).add(rule)
}

// A route that goes on through these rules' definitions of a variable. If that's all of them, the
// step could keep nothing apart, and is left out so that long chains stay cheap.
pub fn Themes.extended(self, take route: Route, name: Str, rules: Rules) -> Route {
  if rules.size < @definers[name].size { route[name] = rules }
  route
}

// The route to each variable that this one leads to. Where there are several ways, which can double
// at each step, it has what they all have in common.
pub fn Themes.routes_from(self, first: Str) -> Map<Text, Route> {
  var routes = Map<Text, Route>(), waiting = Deque<Text>()
  routes[first] = Map()
  waiting.push_back(first)
  while waiting.pop_front() is some(name) {
    inner = @links.get(name) else continue
    for other, rules in inner {
      route = @extended(routes[name], name, rules)
      common = if routes.get(other) is some(known) { either(known, route) } else { route }
      if routes.get(other) == common { continue }

      routes[other] = common
      waiting.push_back(other)
    }
  }

  for _, edit route in routes { route = @shortened(route) }
  routes
}

// Steps through variables that the same rules define, and by the same ones of those, keep the same
// colors apart. Two of them are enough, since a variable isn't kept apart from itself.
fn Themes.shortened(self, route: Route) -> Route {
  var kept: Route = Map()
  for name, rules in route {
    alike = kept.count((other, others) => others == rules and @definers[other] == @definers[name])
    if alike < 2 { kept[name] = rules }
  }

  kept
}

// What holds of a color that may come by one route or the other.
fn either(one: Route, other: Route) -> Route {
  Map.of_pairs(one.filter_map((name, rules) => (copy name, rules.union(try other.get(name)))))
}

// Whether a text color and a background that come by these routes belong to different themes.
pub fn Themes.are_apart(self, text: Route, background: Route) -> Bool {
  text.any((one, own) => background.any((other, others) => {
    one != other
      and not own.has_any(others)
      and @definers[other].has_all(own)
      and @definers[one].has_all(others)
  }))
}
