// Tells the designer what was replaced, and what wasn't and why.
import printf
import ./color { Contrast }
import ./gaps { Gap, Stray }
import ./length { Pixels }
import ./literals { Literal, Reason, Span }
import ./pair { Paint, Pair }
import ./palette { Value }
import ./plan { Harm, Outcome }
import ./project { Project }
import ./rewrite
import ./shortfalls { Shortfalls }

// One line for each limit that left something untried.
pub fn warnings(project: Project, shortfalls: Shortfalls) -> List<Text> {
  shortfalls.by_limit.map((limit, (position, block)) => {
    sheet = project.sheets[position]
    "{sheet.place(sheet.pieces[sheet.blocks[block].prelude.first].start)}: a pair may have been "
      + "missed, because of the limit of {limit.most.with_commas()} {limit.what}"
  })
}

// One line for each size that can't have the token which it's assigned to, since 1rem varies. The
// report lists it as missing from the palette, which doesn't tell her why.
pub fn unmet_assignments(project: Project) -> List<Text> {
  var lines = Map<(Size, Value), Text>()
  for Literal { span, purpose, value, .. } in project.found.literals {
    position = project.palette.assigned(purpose, value) else continue
    token = project.palette.tokens[position]
    if value.gap(token.value) is not none or lines.has((position, value)) { continue }

    lines[(position, value)] = "{project.place(span)}: {project.text(span)} is assigned to "
      + "--{token.name}, but 1rem varies, so px and rem can't replace each other"
  }

  lines.values()
}

pub fn describe(project: Project, pairs: [Pair], outcomes: [Outcome], is_dry_run: Bool) -> Text {
  var replaced = List<Text>(), held = List<Text>()
  for position, literal in project.found.literals {
    match outcomes[position] {
      :replaced(token) => replaced.push(replacement_line(project, literal, token))
      :held(harm) => held.push(held_line(project, position, harm, pairs[harm.pair]))
      :no_close_token => {}
    }
  }

  skipped = project.found.skipped.map(
    each => "{quote(project, each.span)}: {explain(project, each.reason)}"
  )
  clashes = project.clashes.map((_, span) => "{quote(project, span)} has another meaning here")
  missing = gaps.find(project.found.literals, outcomes, project.palette.limits)
  verb = if is_dry_run { "Would replace" } else { "Replaced" }
  without_token = outcomes.count(outcome => outcome is :no_close_token)

  section(verb, replaced)
    + section("Kept to protect contrast", held)
    + section("Skipped", skipped)
    + section("Tokens that weren't used", clashes)
    + section("Missing from the palette", missing.flat_map(gap => gap_lines(project, gap)))
    + "{verb} {replaced.size.with_noun("value", "values")}. Kept for contrast: {held.size.with_commas()}. "
    + "No close token: {without_token.with_commas()}. Skipped: {skipped.size.with_commas()}.\n"
}

// The lines quote the stylesheets, which mustn't be able to control the terminal.
fn section(title: Str, lines: [Text]) -> Text {
  if lines.is_empty() { return "" }
  "{title}:\n{lines.map(line => "  {printf.replace_control_chars(line)}\n").join("")}\n"
}

fn quote(project: Project, span: Span) -> Text {
  "{project.place(span)} {project.text(span).words().list().join(" ")}"
}

pub fn explain(project: Project, reason: Reason) -> Text {
  match reason {
    :obstacle(obstacle) => obstacle.reason
    :unfit_use(span) => "its use at {project.place(span)} can't take a token"
    :several_purposes(purposes) => {
      "its variable has several purposes: {purposes.map(purpose => purpose.name).join(", ")}"
    }
  }
}

fn replacement_line(project: Project, literal: Literal, position: Size) -> Text {
  token = project.palette.tokens[position]
  distance = show_distance(literal.value, token.value)
  ending = if token.is_assigned(literal.purpose, literal.value) { ", as assigned" } else { "" }
  "{quote(project, literal.span)} -> {rewrite.reference(literal, token)}, {distance}{ending}"
}

fn held_line(project: Project, position: Size, harm: Harm, pair: Pair) -> Text {
  literal = project.found.literals[position]
  is_text = pair.text.literal == position
  other: Paint? = if is_text { pair.backgrounds.last() } else { pair.text }
  other_name = other.map(paint => quote(project, paint.span)) else "the white page"
  "{quote(project, literal.span)}: --{project.palette.tokens[harm.token].name} would take its "
    + "contrast with {other_name} "
    + "from {show_contrast(pair.contrast_before())} to {show_contrast(harm.contrast)}"
}

// Begins with a token that's ready to paste into the token file.
fn gap_lines(project: Project, gap: Gap) -> List<Text> {
  Stray { purpose, value, .. } = gap.suggestion()
  css = value.css(project.rem)
  name = "{purpose.name}-{css.trim_prefix("#").replace(".", "_")}"
  heading: List<Text> = [
    "\{\"name\": \"{name}\", \"purpose\": \"{purpose.name}\", \"value\": \"{css}\"}",
    "  is close to {gap.use_count().with_noun("use", "uses")}. {nearest_token(project, gap.suggestion())}",
  ]

  heading + gap.strays.map(stray => {
    places = stray.uses.map(literal => project.place(project.found.literals[literal].span))
    "  {stray.value.css(project.rem)} at {places.join(", ")}"
  })
}

fn nearest_token(project: Project, stray: Stray) -> Text {
  comparable = project.palette.tokens.filter(token => {
    token.purpose == stray.purpose and stray.value.gap(token.value) is not none
  })

  nearest = comparable.min_by(token => stray.value.gap(token.value) else panic("it's comparable"))
    else return "There's no token of this kind."
  "The nearest token is --{nearest.name}, {show_distance(stray.value, nearest.value)}."
}

// Rounds down, so that a ratio that misses 4.5 never shows as 4.50.
fn show_contrast(contrast: Contrast) -> Text {
  "{contrast / 1_000_000}.{(contrast / 10_000 % 100).zero_pad(2)}"
}

fn show_distance(found: Value, other: Value) -> Text {
  gap = found.gap(other) else panic("only values of one kind are compared")
  if gap == 0 { return "exact" }

  match found {
    :color(_) => "{(F64(gap).sqrt() / 1000.0).to_fixed(2)} away"
    :size(_, _) => "{length.show(Pixels.units(gap))} away"
  }
}
