// README.md's table, with its longhands written out.
table Row    | color: Purpose?   | size: Purpose? | properties: Str {
  ink        | some(:text)       | none           | "color caret-color text-decoration text-decoration-color"
  font       | none              | some(:text)    | "font font-size"
  paper      | some(:background) | none           | "background background-color background-image"
  line       | some(:border)     | some(:border)  | "border border-* outline column-rule"
  line_color | some(:border)     | none           | "border-color border-*-color outline-color column-rule-color"
  line_width | none              | some(:border)  | "border-width border-*-width outline-width column-rule-width"
  shadow     | some(:shadow)     | none           | "box-shadow -webkit-box-shadow -moz-box-shadow text-shadow"
  icon       | some(:icon)       | none           | "fill stroke"
  box        | none              | some(:spacing) | "margin margin-* padding padding-* border-spacing"
  gap        | none              | some(:spacing) | "gap row-gap column-gap grid-gap grid-row-gap grid-column-gap"
  radius     | none              | some(:radius)  | "border-radius border-@-radius"
  old_radius | none              | some(:radius)  | "-webkit-border-radius -moz-border-radius"
}

// In the table, * is any side and @ is any corner.
fn written_out(pattern: Str) -> List<Text> {
  sides = "top right bottom left block block-start block-end inline inline-start inline-end"
  corners = "top-left top-right bottom-left bottom-right start-start start-end end-start end-end"
  sides.words().map(side => pattern.replace("*", side)).filter(name => not name.has('@'))
    + corners.words().map(corner => pattern.replace("@", corner)).filter(name => not name.has('*'))
}

test "each property has just the purposes that README.md gives it, and no other has any" {
  var expected = Map<Text, Usage>()
  for row in Row.all {
    for property in row.properties.words().list().flat_map(pattern => written_out(pattern)) {
      expected[property] = Usage { color: row.color, size: row.size }
    }
  }

  expect usages == expected
}
