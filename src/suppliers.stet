// Finds the other stylesheets that a color needs, because only they define one of its variables.
import ./hacks { Hacks }
import ./mentions
import ./project { Project }
import ./stylesheet { Run }

// A var() in the stylesheet at position `sheet`. It's spare if it works without a definition.
data Use { name: Text, sheet: Size, is_spare: Bool }

// The stylesheets that define a variable, in order, and the variables in those definitions. A
// rule for particular browsers can't be relied on, so its stylesheet isn't counted.
data Supply { sheets: List<Size> = [], uses: Set<Use> = Set() }

// `answers` saves following a long chain again for each of its uses.
pub type Suppliers {
  by_name: Map<Text, Supply> = Map(),
  answers: Map<List<Use>, List<List<Size>>> = Map(),
}

pub fn Suppliers.of(project: Project) -> Suppliers {
  var all = Suppliers {}
  for position, sheet in project.sheets {
    hacks = Hacks.of(sheet, :defining)
    for declaration in sheet.declarations {
      name = sheet.variable_set_by(declaration) else continue
      edit supply = all.by_name.get_or_insert(name, Supply {})
      if not hacks.are_in(declaration) and supply.sheets.last() != position {
        supply.sheets.push(position)
      }

      supply.uses.extend(uses_in(project, position, declaration.value))
    }
  }

  all
}

// Every page defines the tokens, although not as a color's channels.
fn uses_in(project: Project, sheet: Size, value: Run) -> List<Use> {
  mentions.find(project.sheets[sheet], value, project.rem).filter_map(mention => {
    :variable(name, has_fallback) = mention.subject else return none
    bare = name.trim_prefix("--")
    is_token = project.clashes.has(bare) or project.palette.tokens.any(token => token.name == bare)
    Use { name, sheet, is_spare: has_fallback or (is_token and mention.context is not :formula) }
  })
}

// Without all the stylesheets in any one of these lists, the value may have an undefined variable.
pub fn Suppliers.behind(edit self, project: Project, sheet: Size, value: Run) -> List<List<Size>> {
  uses = uses_in(project, sheet, value)
  if uses.is_empty() { return [] }

  if not @answers.has(uses) { @answers[uses] = @follow(sheet, uses) }
  @answers[uses]
}

fn Suppliers.follow(self, sheet: Size, take waiting: List<Use>) -> List<List<Size>> {
  var found = Set<List<Size>>(), seen = Set<Text>()
  while waiting.pop() is some(use) {
    supply = @by_name.get(use.name) else continue
    if not (use.is_spare or supply.sheets.has(sheet) or supply.sheets.has(use.sheet)) {
      found.add(supply.sheets)
    }

    if seen.add(use.name) { waiting.append(supply.uses.keys()) }
  }

  found.into_list()
}
