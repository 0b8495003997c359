// Finds the known pairs. Each selector stands for an element, which gets its text color and its
// background from the rules that are known to apply to it or to its ancestors.
import ./blends { Approach, Counting, OverLimit, Thinning }
import ./children { Parents }
import ./coats { Coats }
import ./elements { Elements }
import ./matching
import ./narrowing { Forms }
import ./project { Project }
import ./search { Findings, Search }
import ./shortfalls { Limit }

pub fn known_pairs(
  project: Project,
  join_limit: Size = Limit.joined.most,
  blend_limit: Size = Limit.blends.most,
) -> Findings {
  var all = Coats.of(project)
  if find_all(project, all, join_limit, blend_limit) is some(found) { return found }

  var thinned = find(project, all, join_limit, Thinning {})
  if not thinned.shortfalls.by_limit.has(:blends) { return thinned }

  // If only --variables passed the limit, that mustn't cost the other values a pair.
  all.origins = all.origins.forgotten() else return thinned
  plain = find_all(project, all, join_limit, blend_limit) else return thinned
  thinned.shortfalls.add_all(plain.shortfalls)
  Findings { pairs: plain.pairs + thinned.pairs, shortfalls: thinned.shortfalls }
}

// Returns none if trying every blend would take more than `blend_limit` steps.
fn find_all(project: Project, all_coats: Coats, join_limit: Size, blend_limit: Size) -> Findings? {
  find(project, all_coats, join_limit, Counting { steps_left: blend_limit }) catch OverLimit(_) {
    return none
  }
}

fn find(
  project: Project,
  all_coats: Coats,
  join_limit: Size,
  take approach: any Approach,
) -> Findings {
  var search = Search.of(project, all_coats, join_limit, approach)
  search.pair_within_rules()

  Elements { all, inners, shortfalls } = Elements.of(project)
  search.shortfalls().add_all(shortfalls)

  colored = search.contests.colored()
  parents = Parents.of(colored)
  for (lineage, conditions) in all {
    parents.each_place(lineage, place => search.pair_on_element(place, conditions))
  }

  forms = Forms.of(Set.of(colored.keys() + colored.filter_map(steps => matching.at_rest(steps))))
  cut_short = forms.each_element(inners.keys(), (lineage, conditions) => {
    parents.each_place(lineage, place => search.pair_on_element(place, conditions))
  })

  if cut_short is some(inner) { search.shortfalls().add(:forms, inners.value_at(inner)) }
  search.shortfalls().add_all(project.variables.shortfalls)
  search.finish()
}
