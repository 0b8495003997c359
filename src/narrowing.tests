fn steps_of(text: Str) -> List<Step> {
  text.words().map(word => Step { parts: word.split('.').map(name => ".{name}") })
}

// Classes are written without their first dot, and the elements without html and body.
fn elements(colored: [Str], inside: [Str], limit: Int) -> Text {
  forms = Forms.of(Set.of(colored.map(text => steps_of(text))))
  inners = inside.map(text => Inner { steps: steps_of(text), conditions: [] })
  var found = List<Text>()
  cut_short = forms.each_element(inners, (lineage, _) => {
    found.push(lineage[2..].map(step => "{step.parts.join("")[1..]}").join(" "))
  }, limit)

  found.join(", ") + (cut_short.map(inner => ", not all of {inside[inner]}") else "")
}

test "past the limit the largest ancestor gets a spread, which leaves out no form or selector" {
  colored: List<Str> = ["a", "a.x", "a.y", "a.z", "b.x", "b.y"]
  inside: List<Str> = ["a p", "a q", "b p", "b q"]
  small = "b.x p, b.y p, b.x q, b.y q"
  expect elements(colored, inside, 10) == "{small}, a.x p, a.y p, a.z p, a.x q, a.y q, a.z q"
  expect elements(colored, inside, 9) == "{small}, a.x p, a.z p, a.y q, not all of a p"
  expect elements(colored, inside[..1], 1) == "a.x p, a.y p, a.z p"
}
