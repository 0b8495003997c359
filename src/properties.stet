// What the colors and the sizes in each CSS property are for.
import ./palette { Purpose }

// A property that takes no colors, or no sizes, that a token can stand for has none there.
pub data Usage { color: Purpose? = none, size: Purpose? = none }

const usages: Map<Text, Usage> = list_usages()

pub fn usage(property: Str) -> Usage { usages.get(property) else Usage {} }

pub fn has_colors_without_purpose(property: Str) -> Bool {
  (property == "filter" or property.ends_with("-color"))
    and not property.starts_with("--")
    and not usages.has(property)
}

fn list_usages() -> Map<Text, Usage> {
  var all = Map<Text, Usage>()
  add(edit all, "color caret-color text-decoration text-decoration-color", Usage { color: :text })
  add(edit all, "font font-size", Usage { size: :text })
  add(edit all, "background background-color background-image", Usage { color: :background })
  add(edit all, "box-shadow -webkit-box-shadow -moz-box-shadow text-shadow", Usage {
    color: :shadow,
  })

  add(edit all, "fill stroke", Usage { color: :icon })
  add(edit all, "gap row-gap column-gap border-spacing", Usage { size: :spacing })
  add(edit all, "grid-gap grid-row-gap grid-column-gap", Usage { size: :spacing })
  add(edit all, "border-radius -webkit-border-radius -moz-border-radius", Usage { size: :radius })

  corners = "top-left top-right bottom-left bottom-right start-start start-end end-start end-end"
  for corner in corners.words() { all["border-{corner}-radius"] = Usage { size: :radius } }

  for box in with_sides("margin") + with_sides("padding") { all[box] = Usage { size: :spacing } }

  for line in with_sides("border") + ["outline", "column-rule"] {
    all[line] = Usage { color: :border, size: :border }
    all["{line}-color"] = Usage { color: :border }
    all["{line}-width"] = Usage { size: :border }
  }

  all
}

fn add(edit all: Map<Text, Usage>, properties: Str, shared_usage: Usage) {
  for property in properties.words() { all[property] = shared_usage }
}

fn with_sides(property: Str) -> List<Text> {
  sides = "top right bottom left block block-start block-end inline inline-start inline-end"
  sides.words().map(side => "{property}-{side}") + ["{property}"]
}
