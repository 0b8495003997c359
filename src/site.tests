// Draws a site of three stylesheets and its tokens, for a test that judges what the command does to
// it. The arithmetic here is from the standards, and shares nothing with the program.
import ./browser
import ./helpers { token_json }

pub data Rgba { red: Int, green: Int, blue: Int, alpha: Int }

// A size is in pixels. Each is a whole number of eighths, which a float holds exactly.
pub type Amount = color(Rgba) | size(F64)

table Hue | rgba: (Int, Int, Int, Int) {
  gray    | (110, 110, 110, 255)
  silver  | (165, 165, 165, 255)
  snow    | (250, 250, 250, 255)
  red     | (198, 40, 40, 255)
  cream   | (250, 240, 210, 255)
  blue    | (26, 95, 208, 255)
  navy    | (8, 16, 48, 255)
  veil    | (8, 8, 8, 150)
  haze    | (200, 220, 120, 60)
  glass   | (250, 250, 250, 251)
}

type Step = Int where -4 <= it <= 4
type Nudge = (Step, Step, Step, Step)
type File = Int where 0 <= it <= 2

// What goes in a slot: the hue if it takes a color, and otherwise the size.
data Filling { hue: Hue, size: u8, nudge: Nudge, is_respelled: Bool, file: File }

// The purposes are those in README.md's table.
table Slot | before: Str               | after: Str    | purpose: Str | is_color: Bool {
  ink      | "color: "                 | ""            | "text"       | true
  paper    | "background: url(a#fff) " | " /* red */"  | "background" | true
  caret    | "caret-color:"            | "!important"  | "text"       | true
  line     | "border: thin solid "     | ""            | "border"     | true
  outline  | "outline-color: "         | ""            | "border"     | true
  shadow   | "box-shadow: 0 1px 2px "  | ", 0 0"       | "shadow"     | true
  icon     | "fill: "                  | ""            | "icon"       | true
  font     | "font: bold "             | "/20px 'red'" | "text"       | false
  width    | "border-top: "            | " solid"      | "border"     | false
  padding  | "padding: 0 "             | " 1em"        | "spacing"    | false
  pull     | "margin-left: "           | ""            | "spacing"    | false
  gap      | "gap: "                   | ""            | "spacing"    | false
  corner   | "border-radius: 50% / "   | ""            | "radius"     | false
}

data Colors { ink: Filling?, paper: Filling? }

// A token that's near one of the site's values, and has its purpose or else a slot's.
data Offer { near: u8, nudge: Nudge, purpose_of: Slot? }

// One of the site's values, for one of the tokens of its kind. If there are any of its purpose,
// it's one of those, unless `is_any_purpose`.
pub data Assignment { use: u8, token: u8, is_any_purpose: Bool, is_respelled: Bool }

pub type Assignments = List<Assignment> where it.size <= 6
type Components = List<(Colors, Colors)> where it.size <= 3
type Extras = List<(Slot, Filling)> where it.size <= 6
type Offers = List<Offer> where it.size <= 12
type ColorDistance = Int where 1 <= it <= 6
type SizeDistance = pixels(Step) | percent(Step)

// A tight threshold is just under the contrast of one of the site's pairs.
type Threshold = tight(u8) | usual | strict

// The components are a `.c0` with a `p` inside, and so on.
pub data Drawn {
  body: Colors,
  components: Components,
  extras: Extras,
  offers: Offers,
  color_distance: ColorDistance,
  size_distance: SizeDistance,
  threshold: Threshold,
}

// A hard-coded value, and the text of its line on each side of it.
pub data Use {
  file: Size,
  place: Text,
  before: Text,
  written: Text,
  after: Text,
  purpose: Text,
  amount: Amount,
  is_negative: Bool,
}

// `replaces` has each assigned value, and how it's written.
pub data Token { name: Text, purpose: Text, amount: Amount, replaces: List<(Amount, Text)> = [] }

// These are positions among the uses, with the backgrounds from the top down.
pub data Pair { text: Size, backgrounds: List<Size> }

// The colors of an element and its ancestors, nearest first.
data Inherited { texts: List<Size> = [], backgrounds: List<Size> = [] }

// `least` is the least contrast at which it's believed, and `covers` has the backgrounds that would
// cover its white page.
data Meeting { pair: Pair, least: F64, covers: List<Size> }

pub type Site {
  drawn: Drawn,
  met: List<Meeting> = [],
  pub uses: List<Use> = [],
  pub tokens: List<Token> = [],
  pub pairs: List<Pair> = [],
  pub faint_pairs: List<Pair> = [],  // These have to stay at 1.5 or more.
  pub threshold: F64 = 4.5,
}

fn light(channel: Int) -> F64 {
  share = F64(channel) / 255.0
  if share <= 0.04045 { share / 12.92 } else { ((share + 0.055) / 1.055).pow(2.4) }
}

fn Rgba.weighted(self, red: F64, green: F64, blue: F64) -> F64 {
  red * light(@red) + green * light(@green) + blue * light(@blue)
}

fn curve(t: F64) -> F64 {
  if t > (6.0 / 29.0).powi(3) { t.cbrt() } else { t * 841.0 / 108.0 + 4.0 / 29.0 }
}

// CIELAB under D65.
fn Rgba.coordinates(self) -> [F64; 3] {
  x = curve(@weighted(0.4124564, 0.3575761, 0.1804375) / 0.95047)
  y = curve(@weighted(0.2126729, 0.7151522, 0.0721750))
  z = curve(@weighted(0.0193339, 0.1191920, 0.9503041) / 1.08883)
  [116.0 * y - 16.0, 500.0 * (x - y), 200.0 * (y - z)]
}

// A screen shows whole channels.
fn Rgba.mixed(self, top: Int, bottom: Int) -> Int {
  (F64(bottom) + F64((top - bottom) * @alpha) / 255.0).round().to_int_clamped(0, 255)
}

fn Rgba.over(self, beneath: Rgba) -> Rgba {
  Rgba {
    red: @mixed(@red, beneath.red),
    green: @mixed(@green, beneath.green),
    blue: @mixed(@blue, beneath.blue),
    alpha: 255,
  }
}

// WCAG's ratio, where `amounts` has what each use stands for.
pub fn Pair.contrast(self, amounts: [Amount]) -> F64 {
  var behind = Rgba { red: 255, green: 255, blue: 255, alpha: 255 }
  for _, use in reverse @backgrounds { behind = amounts[use].rgba().over(behind) }

  text = amounts[@text].rgba().over(behind).weighted(0.2126, 0.7152, 0.0722) + 0.05
  background = behind.weighted(0.2126, 0.7152, 0.0722) + 0.05
  max(text / background, background / text)
}

fn Amount.rgba(self) -> Rgba {
  :color(rgba) = self else panic("it's a color")
  rgba
}

// It's none if neither could replace the other.
pub fn Amount.distance(self, other: Amount) -> F64? {
  match (self, other) {
    (:size(a), :size(b)) => (a - b).abs()
    (:color(a), :color(b)) if (a.alpha == 255) == (b.alpha == 255) => {
      (from, to) = (a.coordinates(), b.coordinates())
      percents = F64(a.alpha - b.alpha) / 2.55
      (List.filled_by(3, axis => (from[axis] - to[axis]).powi(2)).sum() + percents.powi(2)).sqrt()
    }
    else => none
  }
}

pub fn Amount.css(self) -> Text {
  match self {
    :size(pixels) => "{pixels}px"
    :color(c) => "#{c.red.hex(2)}{c.green.hex(2)}{c.blue.hex(2)}{if c.alpha < 255 { c.alpha.hex(2) } else { "" }}"
  }
}

fn Amount.respelled(self) -> Text {
  match self {
    :size(pixels) => "{pixels / 16.0}rem"
    :color(c) => "rgb({c.red} {c.green} {c.blue} / {(F64(c.alpha) / 255.0).to_fixed(4)})"
  }
}

// An opaque color stays opaque, but one that's nearly so may become it.
fn Amount.nudged(self, nudge: Nudge) -> Amount {
  match self {
    :size(pixels) => :size(pixels + F64(nudge.0) / 2.0 + F64(nudge.1) / 8.0)
    :color(c) => :color(Rgba {
      red: min(c.red + nudge.0, 255),
      green: min(c.green + nudge.1, 255),
      blue: min(c.blue + nudge.2, 255),
      alpha: if c.alpha == 255 { 255 } else { min(c.alpha + nudge.3, 255) },
    })
  }
}

pub fn Site.of(drawn: Drawn, assignments: [Assignment]) -> Site {
  var site = Site { drawn }
  body = site.add_element("body", drawn.body, Inherited {})
  for n, (outer, inner) in drawn.components {
    _ = site.add_element(".c{n} p", inner, site.add_element(".c{n}", outer, body))
  }

  for (slot, filling) in drawn.extras {
    if slot is not :ink | :paper { _ = site.add_use("body", slot, filling) }
  }

  for n, offer in drawn.offers { site.add_token("t{n}", offer) }
  for assignment in assignments { site.assign(assignment) }

  amounts = site.uses.map(use => use.amount)
  site.threshold = match drawn.threshold {
    :tight(n) if site.met.size > 0 => {
      (site.met[Int(n) % site.met.size].pair.contrast(amounts) * 100.0).floor() / 100.0
    }
    :tight(_) | :usual => 4.5
    :strict => 7.0
  }

  // NOTES.md says which pairs are too faint to be believed. Text that shows on a background isn't
  // also tried on the white page which that covers.
  for Meeting { pair, least, covers } in site.met.sorted_by(each => -each.pair.backgrounds.size) {
    is_covered = covers.any(cover => site.pairs.any(other => {
      other.text == pair.text
        and other.backgrounds.first_items(pair.backgrounds.size + 1) == pair.backgrounds + [cover]
    }))

    is_believed = pair.contrast(amounts) >= min(least, site.threshold)
    if is_believed and not is_covered { site.pairs.push(pair) }

    has_assigned = ([pair.text] + pair.backgrounds).any(use => site.assigned(use) is not none)
    if not is_believed and not is_covered and has_assigned and pair.contrast(amounts) >= 1.5 {
      site.faint_pairs.push(pair)
    }
  }

  site
}

// Returns what the element's children inherit.
fn Site.add_element(edit self, selector: Str, colors: Colors, parent: Inherited) -> Inherited {
  var own = copy parent
  if colors.ink is some(filling) { own.texts.insert(0, @add_use(selector, :ink, filling)) }
  if colors.paper is some(filling) {
    own.backgrounds.insert(0, @add_use(selector, :paper, filling))
  }

  // Any of the files may be absent from a page.
  for files in browser.subsets([0, 1, 2]) {
    text = own.texts.first_where(use => files.has(@uses[use].file)) else continue
    loaded = own.backgrounds.filter(use => files.has(@uses[use].file))
    opaque = loaded.find_where(use => @uses[use].amount.rgba().alpha == 255)
    @met.push(Meeting {
      pair: Pair { text, backgrounds: copy loaded[..opaque.map(at => at + 1) else loaded.size] },
      least: if colors.ink is not none and text == own.texts[0] { 1.5 } else { 3.0 },
      covers: own.backgrounds.filter(use => opaque is none and not loaded.has(use)),
    })
  }

  own
}

// Each use is a rule of its own, on a line of its own.
fn Site.add_use(edit self, selector: Str, slot: Slot, filling: Filling) -> Size {
  (red, green, blue, alpha) = filling.hue.rgba
  base: Amount = if slot.is_color {
    :color(Rgba { red, green, blue, alpha })
  } else {
    :size([6.0, 16.0, 40.0][Int(filling.size) % 3])
  }

  amount = base.nudged(filling.nudge)
  is_negative = slot is :pull
  unsigned = if filling.is_respelled { amount.respelled() } else { amount.css() }
  before = "{selector} \{ {slot.before}"
  line = @uses.count(use => use.file == filling.file) + 1
  @uses.push(Use {
    file: filling.file,
    place: "{filling.file}.css:{line}:{before.size + 1}",
    before,
    written: if is_negative { "-{unsigned}" } else { unsigned },
    after: "{slot.after} }",
    purpose: slot.purpose,
    amount,
    is_negative,
  })

  @uses.size - 1
}

fn Site.add_token(edit self, name: Str, offer: Offer) {
  if @uses.is_empty() { return }

  use = @uses[Int(offer.near) % @uses.size]
  purpose: Text = if offer.purpose_of is some(slot) and slot.is_color == (use.amount is :color(_)) {
    slot.purpose
  } else {
    use.purpose
  }

  @tokens.push(Token { name, purpose, amount: use.amount.nudged(offer.nudge) })
}

fn Site.assign(edit self, assignment: Assignment) {
  if @uses.is_empty() { return }

  Use { purpose, amount, .. } = @uses[Int(assignment.use) % @uses.size]
  of_kind = List
    .filled_by(@tokens.size, token => Size(token))
    .filter(token => amount.distance(@tokens[token].amount) is not none)
  of_purpose = of_kind.filter(token => @tokens[token].purpose == purpose)
  choices = if assignment.is_any_purpose or of_purpose.is_empty() { of_kind } else { of_purpose }
  if choices.is_empty() { return }

  // A token file that gives a value to two tokens of one purpose is refused.
  token = choices[Int(assignment.token) % choices.size]
  if @owner(@tokens[token].purpose, amount) is some(owner) and owner != token { return }

  written = if assignment.is_respelled { amount.respelled() } else { amount.css() }
  @tokens[token].replaces.push((amount, written))
}

fn Site.owner(self, purpose: Str, amount: Amount) -> Size? {
  @tokens.find_where(
    token => token.purpose == purpose and token.replaces.any(each => each.0 == amount)
  )
}

// The token that a use is assigned to.
pub fn Site.assigned(self, use: Size) -> Size? { @owner(@uses[use].purpose, @uses[use].amount) }

// The most that this value may move.
pub fn Site.limit(self, amount: Amount) -> F64 {
  match (amount, @drawn.size_distance) {
    (:color(_), _) => F64(@drawn.color_distance)
    (:size(_), :pixels(step)) => F64(step.abs())
    (:size(pixels), :percent(step)) => pixels * F64(step.abs() * 5) / 100.0
  }
}

pub fn Site.token_file(self) -> Text {
  size_distance = match @drawn.size_distance {
    :pixels(step) => "{step.abs()}px"
    :percent(step) => "{step.abs() * 5}%"
  }

  entries = @tokens.map(token => {
    replaces = token.replaces.map(each => copy each.1).join("; ")
    "{token.name} {token.purpose} {token.amount.css()}{if replaces.is_empty() { "" } else { " for " }}{replaces}"
  })

  token_json(
    entries.map(entry => entry[..]),
    "\"color_distance\": {@drawn.color_distance}, \"size_distance\": \"{size_distance}\", "
      + "\"contrast\": {@threshold.to_fixed(2)}",
  )
}

// What a use is written as, once it has this token.
pub fn Site.word(self, use: Size, token: Size?) -> Text {
  name = @tokens[token else return @uses[use].written].name
  if @uses[use].is_negative { "calc(-1 * var(--{name}))" } else { "var(--{name})" }
}

// A stylesheet, where `chosen` has each use's token, if any.
pub fn Site.css(self, file: Size, chosen: [Size?]) -> Text {
  var css = ""
  for n, use in @uses {
    if use.file == file { css += "{use.before}{@word(n, chosen[n])}{use.after}\n" }
  }

  css
}
