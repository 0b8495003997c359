import ./blends { Counting }
import ./children { Parents }
import ./coats { Coats }
import ./color
import ./length
import ./matching
import ./pair { Paint, Pair }
import ./palette { Palette, Value }
import ./project { Project }
import ./search { Search }
import ./shortfalls { Limit }
import ./stylesheet
import ./token_file

// Builds a token file from entries such as "ink text #222" or "ink text #222 for #444; gray", and
// any other members in `settings`.
pub fn token_json(entries: [Str], settings: Str = "") -> Text {
  objects = entries.map(entry => {
    (token, assigned) = entry.cut_text(" for ")
    words = token.words().list()
    [name, purpose, ..] = words else panic("an entry starts with a name and a purpose")
    value = words[2..].join(" ")
    replaces = assigned.map(list => `, "replaces": ["` + list.replace("; ", `", "`) + `"]`) else ""
    "\{\"name\": \"{name}\", \"purpose\": \"{purpose}\", \"value\": \"{value}\"{replaces}}"
  })

  separator = if settings.is_empty() { "" } else { ", " }
  "\{{settings}{separator}\"tokens\": [{objects.join(", ")}]}"
}

pub fn palette_of(entries: [Str], settings: Str = "") -> Palette {
  token_file.parse(token_json(entries, settings)) catch e { panic("{e.message}") }
}

pub fn value_of(text: Str) -> Value {
  if color.parse(text) is some(parsed) { return :color(parsed) }
  :size(length.parse(text, 16) else panic("{text} is a color or a size"), :either)
}

// The stylesheets are named 0.css, 1.css and so on.
pub fn project_of(
  sources: [Str],
  entries: [Str] = [],
  settings: Str = "",
  edits_variables: Bool = false,
) -> Project {
  var sheets = List<stylesheet.Stylesheet>()
  for position, source in sources {
    sheets.push(stylesheet.parse("{position}.css", copy source.bytes))
  }

  Project.of(sheets, palette_of(entries, settings), edits_variables)
}

// The text, and then the backgrounds from the top down. Every test lists a pair in this order.
pub fn top_down(pair: Pair) -> List<Paint> { [pair.text] + pair.backgrounds.reversed() }

// Each pair's colors, as the stylesheets write them.
pub fn as_written(project: Project, pairs: [Pair]) -> List<List<Text>> {
  pairs.map(pair => top_down(pair).map(paint => project.text(paint.span)))
}

// A phrase for each pair, such as "#111 on #fff8 on #eee" or "#111 on the page", in sorted order.
pub fn in_words(pairs: [Pair], name: fn(Paint) -> Text) -> List<Text> {
  phrases = pairs.map(pair => {
    page = if pair.backgrounds.is_empty() { " on the page" } else { "" }
    top_down(pair).map(paint => name(paint)).join(" on ") + page
  })

  phrases.sorted()
}

// The pairs on just those elements that some selector spells out in full. If `follows_children`,
// they're also put where a rule for every child reaches them.
pub fn spelled_out_pairs(project: Project, follows_children: Bool = false) -> List<Pair> {
  all_coats = Coats.of(project)
  var search =
    Search.of(project, all_coats, Limit.joined.most, Counting { steps_left: Limit.blends.most })
  parents = Parents.of(if follows_children { search.contests.colored() } else { Set() })
  for position, sheet in project.sheets {
    for block, list in project.selectors[position] {
      for selector in list {
        parents.each_place(matching.lineage_of(selector), place => {
          search.pair_on_element(place, coats.scope_of(sheet, block).conditions)
        })
      }
    }
  }

  search.finish().pairs
}
