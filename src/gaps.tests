import ./helpers { project_of }
import ./palette { Token }

fn gaps_in(source: Str) -> List<Text> {
  project = project_of([source], ["ink text #333"])
  outcomes = plan.decide(project.palette, project.found.literals, [])
  find(project.found.literals, outcomes, project.palette.limits).map(gap => {
    members = gap.strays.map(stray => "{stray.value.css(project.rem)} x{stray.uses.size}")
    "{gap.suggestion().purpose.name}: {members.join(", ")}"
  })
}

test "close values gather around the most used, and each purpose is apart" {
  source = `a { color: #333; color: #8a8a8a; color: #888; color: rgb(136 136 136); color: #aaa;`
    + `border-color: #888; margin: 25px 1.5rem -24px 24px }`
  expect gaps_in(source) == [
    "spacing: 24px x3, 25px x1",
    "text: #888888 x2, #8a8a8a x1",
    "text: #aaaaaa x1",
    "border: #888888 x1",
  ]
}

test "each value is in one gap, and the suggested tokens leave none" (values: List<(u8, Bool)>) {
  declarations = values.map(((n, is_color)) => {
    if is_color { "color: rgb({n} {n} {n});" } else { "margin: {Int(n) + 1}px;" }
  })

  var project = project_of(["a \{ {declarations.join("")} }"])
  found = copy project.found.literals
  gaps = find(found, plan.decide(project.palette, found, []), project.palette.limits)
  listed = gaps.flat_map(gap => gap.strays.flat_map(stray => copy stray.uses))
  expect listed.sorted() == List.filled_by(values.size, position => Size(position))

  for gap in gaps {
    Stray { purpose, value, .. } = gap.suggestion()
    project.palette.tokens.push(Token { name: "new", purpose, value, written: "" })
  }

  expect plan.decide(project.palette, found, []).all(outcome => outcome is :replaced(_))
}
